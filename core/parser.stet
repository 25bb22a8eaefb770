// Reads a signature's text. README.md has the grammar.

import scan { ParseError }
import ./formula { Formula, Node, Operator }
import ./signature { Axis, Input, Output, OutputPart, Signature, Variadic }

const digits = ascii_set("0123456789")
const name_bytes = ascii_set_where(byte => byte.is_letter() or byte.is_digit() or byte == '_')
const other_bytes = ascii_set_where(byte => not name_bytes.has(byte))
const count_ends = ascii_set("[,:")

pub fn parse(text: Str) -> Signature fails ParseError {
  var parser = Parser { scanner: scan.new(text) }
  inputs = parser.inputs()
  parser.check_groups(inputs)
  outputs = if parser.scanner.eat_token("->") { parser.outputs() } else { [] }
  if parser.scanner.skip_to_token() is not none {
    fail parser.scanner.error(if outputs.is_empty() { "expected , or ->" } else { "expected ," })
  }

  Signature {
    size_names: parser.sizes.keys(),
    group_names: parser.groups.keys(),
    ragged_names: parser.ragged.keys(),
    inputs,
    outputs,
  }
}

type Parser {
  scanner: scan.Scanner,
  sizes: Map<Text, Size> = Map(),
  groups: Map<Text, Size> = Map(),
  ragged: Map<Text, Size> = Map(),
  // Where each group is first named.
  group_offsets: List<Size> = [],
  // Outputs can only use the names that the inputs brought in.
  is_in_outputs: Bool = false,
  // Whether a list's brackets are being read.
  is_in_items: Bool = false,
}

fn Parser.inputs(edit self) -> List<Input> {
  var inputs = List<Input>(), names = Set<Text>()
  loop {
    start = @token_start()
    name = @argument_name(edit names)
    if @scanner.eat_token(":") {
      var input = if @is_at_count() {
        Input { name, kind: :list, axes: [@count()] }
      } else {
        Input { name, kind: :array, axes: [] }
      }

      @is_in_items = input.kind is :list
      @brackets(parser => parser.input_part(edit input))
      @is_in_items = false
      inputs.push(input)
    } else {
      formula = Formula { nodes: [:size(@size_named(name, start))], text: name }
      inputs.push(Input { name, kind: :size, axes: [Axis { formula }] })
    }

    if not @scanner.eat_token(",") { return inputs }
  }
}

// Whether the word `of` comes before the next brackets. Anything else there is a slip, and is best
// reported as the lack of a bracket.
fn Parser.is_at_count(self) -> Bool {
  var ahead = copy @scanner
  var text = Text(ahead.eat_until_one_of(count_ends))

  // A comma in parentheses, as in `ceil(n, 2) of`, is a slip in the count.
  if text.count("(") > text.count(")") and ahead.eat(",") {
    text.add(" {ahead.eat_until_one_of(count_ends)}")
  }

  text.split_in(other_bytes).has("of")
}

// Reads a list's count, and the `of` after it.
fn Parser.count(edit self) -> Axis {
  start = @token_start()
  if @scanner.eat("#") { fail @scanner.error_at(start, "a list's count can't have #") }
  formula = if @scanner.eat_keyword("_", name_bytes) { none } else { @formula() }
  if not @scanner.eat_keyword("of", name_bytes) {
    fail @scanner.error("expected a count, and then of")
  }

  Axis { formula }
}

// A product doesn't say what a group's lengths are, so some input has to have the group itself.
fn Parser.check_groups(self, inputs: [Input]) {
  for name, group in @groups {
    if not inputs.any(input => input.variadic?.group == group) {
      fail @scanner.error_at(@group_offsets[group], "no input has a group named {name}")
    }
  }
}

fn Parser.outputs(edit self) -> List<Output> {
  @is_in_outputs = true
  var outputs = List<Output>(), names = Set<Text>()
  loop {
    name = @argument_name(edit names)
    @scanner.expect_token(":")
    if @is_at_count() {
      start = @token_start()
      fail @scanner.error_at(start, "an output is one array, and can't be a list")
    }

    var parts = List<OutputPart>()
    @brackets(parser => parts.push(parser.output_part()))
    outputs.push(Output { name, parts })
    if not @scanner.eat_token(",") { return outputs }
  }
}

fn Parser.argument_name(edit self, edit taken: Set<Text>) -> Text {
  start = @token_start()
  name = @name("an argument's name")
  if taken.has(name) {
    fail @scanner.error_at(start, "two arguments are named {name}")
  }

  taken.add(name)
  name
}

// Reads parts that are in square brackets, with commas between them.
fn Parser.brackets(edit self, read_part: fn(edit Parser) fails ParseError) {
  @scanner.expect_token("[")
  if @scanner.eat_token("]") { return }
  loop {
    read_part(edit self)
    if @scanner.eat_token("]") { return }
    if not @scanner.eat_token(",") { fail @scanner.error("expected , or ]") }
  }
}

fn Parser.input_part(edit self, edit input: Input) {
  start = @token_start()
  if @scanner.eat_keyword("_", name_bytes) { return input.axes.push(Axis { formula: none }) }

  is_dots = @scanner.eat("...")
  may_stretch = not is_dots and @scanner.eat("#")
  if not is_dots and not @scanner.eat_token("*") {
    return input.axes.push(Axis { formula: @formula(), may_stretch })
  }

  // Nothing would say where one ends and the other begins.
  if input.variadic is not none {
    fail @scanner.error_at(start, "an input can only have one group or ...")
  }

  group = if is_dots { none } else { @group() }
  input.variadic = Variadic { axes_before: input.axes.size, group, may_stretch }
}

fn Parser.output_part(edit self) -> OutputPart {
  if @scanner.eat_token("*") { :group(@group()) } else { :length(@formula()) }
}

// Reads a formula by the shunting-yard method, which needs no recursion.
fn Parser.formula(edit self) -> Formula {
  start = @token_start()
  var builder = FormulaBuilder {}, open_count = 0
  loop {
    while @opening() is some(opening) {
      builder.waiting.push(opening)
      open_count += 1
    }

    builder.push(@operand())
    while open_count > 0 and @scanner.eat_token(")") {
      @close(edit builder)
      open_count -= 1
    }

    operator = @operator() else break
    builder.reduce(precedence(operator))
    builder.waiting.push(:operator(operator))
  }

  if open_count > 0 {
    // The trouble with `ceil(n, 2)` is that it has no division.
    if @scanner.peek() == ',' { @close(edit builder) }
    fail @scanner.error("expected )")
  }

  builder.reduce(0)
  Formula { nodes: builder.nodes, text: @scanner.text_since(start).trim() }
}

// Reads `(`, `floor(` or `ceil(`. Without the parenthesis, those words are names.
fn Parser.opening(edit self) -> Waiting? {
  start = @token_start()
  var ahead = copy @scanner
  opening: Waiting = match ahead.eat_while(name_bytes) {
    "" => :parenthesis
    "floor" => :rounding(:floor, start)
    "ceil" => :rounding(:ceil, start)
    else => return none
  }

  if not ahead.eat_token("(") { return none }
  @scanner = ahead
  opening
}

// Ends the innermost parentheses. If they round, their division becomes a rounded one.
fn Parser.close(self, edit builder: FormulaBuilder) {
  builder.reduce(0)
  some(:rounding(rounded, start)) = builder.waiting.pop() else return
  :operation(:divide, left, right) = builder.nodes[builder.nodes.size - 1] else {
    needs = "a formula whose last step is a division, as in {rounded.name}(a / b)"
    fail @scanner.error_at(start, "{rounded.name} needs {needs}")
  }

  builder.nodes[builder.nodes.size - 1] = :operation(rounded, left, right)
}

fn Parser.operator(edit self) -> Operator? {
  if @scanner.eat_token("+") { return :add }
  if @scanner.eat_token("-") { return :subtract }
  if @scanner.eat_token("*") { return :multiply }
  if @scanner.eat_token("/") { return :divide }
  none
}

fn Parser.operand(edit self) -> Node {
  start = @token_start()
  number = @scanner.eat_while(digits)
  if not number.is_empty() {
    return :number(number.to_int() else fail @scanner.error_at(start, "this number is too large"))
  }

  if @scanner.eat("~") {
    if not @is_in_items {
      fail @scanner.error_at(start, "~ can only be in a list's brackets, so use sum or max here")
    }

    return :ragged(@ragged_name())
  }

  name = @name("a name or a number")
  if name is not "prod" | "sum" | "max" or not @scanner.eat_token("(") {
    return :size(@size_named(name, start))
  }

  node: Node = match name {
    "prod" => :product(@group())
    "sum" => :sum(@ragged_name())
    else => :max(@ragged_name())
  }

  @scanner.expect_token(")")
  node
}

fn Parser.size_named(edit self, name: Str, start: Size) -> Size {
  if @sizes.get(name) is some(size) { return size }
  @check_new_name(name, "size", start)
  size = @sizes.size
  @sizes[name] = size
  size
}

fn Parser.group(edit self) -> Size {
  start = @token_start()
  name = @name("a group's name")
  if @groups.get(name) is some(group) { return group }
  @check_new_name(name, "group", start)
  group = @groups.size
  @groups[name] = group
  @group_offsets.push(start)
  group
}

fn Parser.ragged_name(edit self) -> Size {
  start = @token_start()
  name = @name("a ragged length's name")
  if @ragged.get(name) is some(ragged) { return ragged }
  @check_new_name(name, "ragged length", start)
  ragged = @ragged.size
  @ragged[name] = ragged
  ragged
}

// A name is of just one kind, and only an input can bring one in.
fn Parser.check_new_name(self, name: Str, kind: Str, start: Size) {
  message = if @sizes.has(name) {
    "{name} is a size, and not a {kind}"
  } else if @groups.has(name) {
    "{name} is a group, and not a {kind}"
  } else if @ragged.has(name) {
    "{name} is a ragged length, and not a {kind}"
  } else if @is_in_outputs {
    "no input has a {kind} named {name}"
  } else {
    return
  }

  fail @scanner.error_at(start, message)
}

fn Parser.name(edit self, expected: Str) -> Text {
  start = @token_start()
  name = @scanner.eat_while(name_bytes)
  if name.is_empty() or name == "_" or name[0].is_digit() {
    fail @scanner.error_at(start, "expected {expected}")
  }

  name
}

fn Parser.token_start(edit self) -> Size {
  _ = @scanner.skip_to_token()
  @scanner.offset()
}

table precedence(operator: Operator) -> Int {
  :add or :subtract => 1
  else              => 2
}

// A rounding is the parenthesis after `floor` or `ceil`, with that word's offset.
type Waiting = parenthesis | rounding(Operator, Size) | operator(Operator)

type FormulaBuilder {
  nodes: List<Node> = [],
  // The nodes that aren't yet part of an operation.
  operands: List<Size> = [],
  waiting: List<Waiting> = [],
}

fn FormulaBuilder.push(edit self, node: Node) {
  @operands.push(@nodes.size)
  @nodes.push(node)
}

// Applies the waiting operators that bind at least this tightly, back to the last open parenthesis.
fn FormulaBuilder.reduce(edit self, lowest: Int) {
  while @waiting.last() is some(:operator(operator)) and precedence(operator) >= lowest {
    _ = @waiting.pop()
    right = @operands.pop() else panic("an operator has a right operand")
    left = @operands.pop() else panic("an operator has a left operand")
    @push(:operation(operator, left, right))
  }
}
