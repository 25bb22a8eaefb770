// Says what's wrong with a call that has been refused, and which arguments are to blame.

import ./conformance { axis_fits, group_fits, is_countable, output_shape }
import ./draft { Draft }
import ./formula { Bindings, Fault, Formula, Whole, same_value }
import ./groups { fixed_source }
import ./inverse { invert, is_answer }
import ./meaning
import ./plan { Equation, Plan, are_equations_of }
import ./problem { Cause, Problem }
import ./signature { Argument, ArgumentKind, Input, Output, Signature }

part proofs/explain

// Returns a problem for each argument that its input doesn't admit. No size is needed to tell.
pub fn admission_problems(inputs: [Input], arguments: [Argument]) -> List<Problem> {
  claim result.is_empty() == meaning.are_admitted(inputs, arguments)

  if arguments.size != inputs.size {
    expected = inputs.size.with_noun("argument", "arguments")
    message = "expected {expected}, but got {arguments.size}"
    return [Problem { cause: :wrong_count, arguments: [], message }]
  }

  var problems = List<Problem>()
  for at, input in inputs {
    if input.admits(arguments[at]) { continue }
    for (cause, message) in complaints_about(input, arguments[at]) {
      problems.push(Problem { cause, arguments: [at], message })
    }
  }

  problems
}

fn complaints_about(input: Input, argument: Argument) -> List<(Cause, Text)> {
  match (input.kind, argument) {
    (:size, :size(size)) => [(:negative, "{input.name} is {size}, but can't be negative")]
    (:array, :shape(_)) | (:list, :list(_)) => complaints_about_shapes(input, argument)
    else => [
      (:wrong_kind, "{input.name} is {describe(argument)}, but must be {noun_for(input.kind)}"),
    ]
  }
}

fn describe(argument: Argument) -> Text {
  match argument {
    :size(size) => "{size}"
    :shape(lengths) => "{lengths}"
    :list(items) => "a list of {items.size.with_noun("shape", "shapes")}"
  }
}

table noun_for(kind: ArgumentKind) -> Str {
  :array => "a shape"
  :size  => "a size"
  :list  => "a list of shapes"
}

fn complaints_about_shapes(input: Input, argument: Argument) -> List<(Cause, Text)> {
  var complaints = List<(Cause, Text)>()
  for item in 0..argument.item_count() {
    lengths = argument.shape_of(item)
    found = "{input.name_of_item(item)} is {lengths}"
    if not input.admits_rank(lengths.size) {
      rank = input.least_rank().with_noun("dimension", "dimensions")
      bound = if input.variadic is none { "" } else { "at least " }
      complaints.push((:wrong_rank, "{found}, but must have {bound}{rank}"))
    }

    if lengths.any(length => length < 0) {
      complaints.push((:negative, "{found}, but no length can be negative"))
    }
  }

  complaints
}

// A call whose arguments were admitted, and how far it was solved.
pub data Attempt {
  signature: read Signature,
  plan: read Plan,
  arguments: [Argument],
  draft: read Draft,
}

spec fn Attempt.is_valid(self) -> Bool {
  @plan.is_for(@signature)
    and meaning.are_admitted(@signature.inputs, @arguments)
    and @draft.sources.size == @signature.size_names.size
    and @draft.is_true_to(@signature, @arguments)
}

spec fn Attempt.can_fit(self) -> Bool {
  any truth: Bindings { meaning.is_meant(truth, @signature, @arguments) }
}

// Explains why the inputs don't fit, or else which names they leave open.
pub fn Attempt.input_problems(self) -> List<Problem> {
  proved require @is_valid()
  claim if result.is_empty() {
    @draft.is_complete() and meaning.call_matches(@signature.inputs, @arguments, @draft.bindings)
  }

  claim if @can_fit() {
    every each in result { each.cause is :undetermined }
  }

  equations = @plan.equations.sorted_by(equation => (equation.input, equation.axis))
  var problems = List<Problem>()
  for input in 0..@arguments.size {
    invariant if problems.is_empty() {
      every done in 0..input { @runs_match(done, @draft.bindings) }
    }

    for item in 0..@arguments[input].item_count() {
      if @group_problem(input, item) is some(problem) { problems.push(problem) }
    }
  }

  for at, equation in equations {
    invariant if problems.is_empty() and @draft.is_complete() {
      every done in 0..at { @lengths_match(equations[done], @draft.bindings) }
    }

    if not @draft.can_use(equation) { continue }
    for item in 0..equation.length_count(@signature, @arguments) {
      if @equation_problem(equation, item) is some(problem) { problems.push(problem) }
    }
  }

  if problems.is_empty() { @open_names(equations) } else { problems }
}

fn Attempt.open_names(self, equations: [Equation]) -> List<Problem> {
  proved require @is_valid()
  claim result.is_empty() == @draft.is_complete()
  claim every each in result { each.cause is :undetermined }

  var open = @draft.open_groups.map(group => @open_group_problem(group))
  for size, name in @signature.size_names {
    if @draft.knows(size) { continue }
    uses = equations.filter(equation => equation.sizes.has(size))
    var places = uses.map(equation => {
      if equation.length_count(@signature, @arguments) > 0 {
        equation.place(@signature)
      } else {
        @describe_input(equation.input)
      }
    })

    places.dedup()
    open.push(
      @problem(
        :undetermined,
        "{name} isn't determined by {places.join(" or ")}",
        inputs: uses.map(equation => equation.input),
        formulas: uses.map(equation => equation.formula),
      )
    )
  }

  open
}

fn Attempt.open_group_problem(self, group: Size) -> Problem {
  uses = @plan.group_uses[group]
  places = uses.map(at => @describe_input(at)).join(" or ")
  message = "*{@signature.group_names[group]} isn't determined by {places}"
  Problem { cause: :undetermined, arguments: uses, message }
}

fn Attempt.describe_input(self, at: Size) -> Text {
  name = @signature.inputs[at].name
  if @arguments[at].item_count() == 0 { "the empty list {name}" } else { name }
}

// The lengths that an array, or one item of a list, has for a group.
data Run { input: Size, item: Size }

fn Attempt.group_problem(self, at: Size, item: Size) -> Problem? {
  proved require @is_valid()

  input = @signature.inputs[at]
  group = try input.variadic?.group
  if group_fits(input, @arguments[at], item, @draft.bindings) { return none }

  lengths = @variadic_lengths(Run { input: at, item })
  source = if @fixed_source(group) is some(fixed) {
    Run { input: fixed, item: 0 }
  } else {
    @runs_of(group).first_where(other => clash(lengths, @variadic_lengths(other)))
      else panic("lengths that don't stretch to a broadcast clash with one of its sources")
  }

  found = "{input.name_of_item(item)} has {lengths} for *{@signature.group_names[group]}"
  other = @signature.inputs[source.input].name_of_item(source.item)
  Problem {
    cause: :disagreement,
    arguments: Set.of([at, source.input]).keys().sorted(),
    message: "{found}, but {other} has {@variadic_lengths(source)}",
  }
}

fn Attempt.runs_of(self, group: Size) -> List<Run> {
  @plan.group_uses[group].flat_map(input => {
    List.filled_by(@arguments[input].item_count(), item => Run { input, item })
  })
}

fn Attempt.fixed_source(self, group: Size) -> Size? {
  fixed_source(@plan.group_uses[group], @signature.inputs, @arguments)
}

// Whether two runs of lengths can't both stretch to any one group.
fn clash(left: [Int], right: [Int]) -> Bool {
  for back in 1..=min(left.size, right.size) {
    (a, b) = (left[left.size - back], right[right.size - back])
    if a != b and a != 1 and b != 1 { return true }
  }

  false
}

fn Attempt.variadic_lengths(self, run: Run) -> [Int] {
  @signature.inputs[run.input].variadic_lengths(@arguments[run.input], run.item)
}

fn Attempt.equation_problem(self, equation: Equation, item: Size) -> Problem? {
  proved require @is_valid() and equation.is_written_in(@signature.inputs)
  claim if result is none and @draft.is_complete() {
    @length_matches(equation, item, @draft.bindings)
  }

  claim if @can_fit() { result is none }

  length = equation.length(@signature, @arguments, item)
  prove every truth: Bindings {
    if meaning.is_meant(truth, @signature, @arguments) {
      @has_no_complaint(equation, item, length, truth)
    }
  } by {
    finds_no_complaint(self, equation, item, length, truth)
  }

  (cause, complaint) = try @complaint_about_length(equation, length)
  message = "{equation.place(@signature, item)} is {length}, but {complaint}"
  @problem(cause, message, inputs: [equation.input], formulas: [equation.formula])
}

fn Attempt.complaint_about_length(self, equation: Equation, length: Int) -> (Cause, Text)? {
  formula = equation.formula
  if equation.sizes.all(size => @draft.knows(size)) {
    axis = @signature.inputs[equation.input].axes[equation.axis]
    if axis_fits(axis, length, @draft.bindings) { return none }
    value = formula.evaluate(@draft.bindings) catch fault { return describe_fault(formula, fault) }
    expected = with_value(formula, value)
    if equation.is_silent_at(length) { return (:negative, "can't stretch to {expected}") }
    return (
      :disagreement,
      if axis.may_stretch { "must be 1 or {expected}" } else { "must be {expected}" },
    )
  }

  if equation.is_silent_at(length) { return none }
  unknown = try equation.only_unknown(size => @draft.knows(size))
  var bindings = copy @draft.bindings
  match invert(formula, unknown, length, edit bindings) {
    :impossible => {
      name = @signature.size_names[unknown]
      (:no_solution, "no whole number {name} makes {formula.text} equal that")
    }
    :faulty(fault) => describe_fault(formula, fault)
    :exactly(_) | :ambiguous => none
  }
}

// Explains which of the outputs' dimensions have no length, and which outputs have too many
// elements. Every size has to be known.
pub fn Attempt.output_problems(self) -> List<Problem> {
  spec have_shapes = meaning.outputs_have_shapes(@signature.outputs, @draft.bindings)

  claim result.is_empty()
    == (have_shapes and not meaning.has_too_many_elements(@signature.outputs, @draft.bindings))
  claim if have_shapes {
    every each in result { each.cause is :overflow }
  }

  var problems = List<Problem>()
  for output in @signature.outputs {
    if output_shape(output, @draft.bindings) is some(shape) {
      if not is_countable(shape) { problems.push(@count_problem(output, shape)) }
      continue
    }

    var axis = 0
    for part in output.parts {
      match part {
        :group(group) => axis += @draft.bindings.groups[group].size
        :length(formula) => {
          if @complaint_about_output(formula) is some((cause, complaint)) {
            message = "output {output.name} axis {axis} {complaint}"
            problems.push(@problem(cause, message, inputs: [], formulas: [formula]))
          }

          axis += 1
        }
      }
    }
  }

  problems
}

// A group is a factor of the count even if it's empty, since one with a 0 would have mended it.
fn Attempt.count_problem(self, output: Output, shape: [Whole]) -> Problem {
  factors = output.parts.map(part => match part {
    :length(formula) => formula
    :group(group) => Formula {
      nodes: [:product(group)],
      text: "prod({@signature.group_names[group]})",
    }
  })

  message = "output {output.name} is {shape}, whose number of elements overflows 64 bits"
  @problem(:overflow, message, inputs: [], formulas: factors)
}

fn Attempt.complaint_about_output(self, formula: Formula) -> (Cause, Text)? {
  value = formula.evaluate(@draft.bindings) catch fault { return describe_fault(formula, fault) }
  if value >= 0 { return none }
  (:negative, "must be {with_value(formula, value)}")
}

// Makes a problem that blames some inputs, and all those that the formulas' names were worked out
// from. Its message ends by saying where each of those names came from.
fn Attempt.problem(
  self,
  cause: Cause,
  message: Str,
  inputs: [Size],
  formulas: [Formula],
) -> Problem {
  var blamed = Set.of(inputs), origins = List<Text>()
  (sizes, groups) = @names_behind(formulas)
  for size in sizes {
    source = @draft.sources[size] else continue
    value = @draft.bindings.sizes[size]
    place = @plan.equations[source.equation].place(@signature, source.item)
    origins.push("{@signature.size_names[size]} = {value} from {place}")
    blamed.add(@plan.equations[source.equation].input)

    // A broadcast is only 1 because all of its lengths are.
    if @plan.is_broadcast[size] and value == 1 {
      for equation in @plan.equations {
        if equation.sizes.has(size) { blamed.add(equation.input) }
      }
    }
  }

  for group in groups {
    if @draft.open_groups.has(group) { continue }
    found = "*{@signature.group_names[group]} = {@draft.bindings.groups[group]}"
    if @fixed_source(group) is some(source) {
      origins.push("{found} from {@signature.inputs[source].name_of_item(0)}")
      blamed.add(source)
    } else {
      origins.push("{found} from {@signature.names_of(@plan.group_uses[group])}")
      blamed.extend(@plan.group_uses[group])
    }
  }

  Problem {
    cause,
    arguments: blamed.keys().sorted(),
    message: if origins.is_empty() { message } else { "{message} ({origins.join(", ")})" },
  }
}

// Returns the sizes and groups in the formulas, and then in those that gave the sizes, and so on.
fn Attempt.names_behind(self, formulas: [Formula]) -> (Set<Size>, Set<Size>) {
  var sizes = Set<Size>(), groups = Set<Size>(), queue = Deque<Formula>()
  for formula in formulas { queue.push_back(formula) }
  while queue.pop_front() is some(formula) {
    groups.extend(formula.groups())
    for size in formula.sizes() {
      if sizes.add(size) and @draft.sources[size] is some(source) {
        queue.push_back(@plan.equations[source.equation].formula)
      }
    }
  }

  (sizes, groups)
}

fn with_value(formula: Formula, value: Int) -> Text {
  if formula.nodes is [:number(_) | :size(_)] {
    formula.text
  } else {
    "{formula.text}, which is {value}"
  }
}

fn describe_fault(formula: Formula, fault: Fault) -> (Cause, Text) {
  (cause, trouble): (Cause, Text) = match fault {
    :uneven(left, right) => (:uneven_division, "divides {left} by {right}, leaving a remainder")
    :division_by_zero => (:division_by_zero, "divides by zero")
    :overflow => (:overflow, "overflows 64 bits")
  }

  (cause, "must be {formula.text}, which {trouble}")
}
