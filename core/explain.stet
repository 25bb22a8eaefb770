// Says what's wrong with a call that has been refused, and which arguments are to blame.

import ./clashes { Clashes, Run }
import ./conformance { axis_fits, group_fits, is_countable, output_shape }
import ./draft { Draft }
import ./failure { Failure, add_failure, with_items }
import ./formula { Bindings, Fault, Formula, Node, Whole, same_value }
import ./groups { fits_the_found, fixed_source }
import ./inverse { differs_only_at, invert, is_answer }
import ./meaning
import ./plan { Equation, Plan, are_equations_of }
import ./problem { Cause, Problem }
import ./signature { Argument, Output, Signature }

part proofs/explain

// A call whose arguments were admitted, and how far it was solved.
pub data Attempt {
  signature: read Signature,
  plan: read Plan,
  arguments: [Argument],
  draft: read Draft,
}

spec fn Attempt.is_valid(self) -> Bool {
  @plan.is_for(@signature)
    and meaning.are_admitted(@signature.inputs, @arguments)
    and @draft.is_for(@signature, @arguments)
    and @draft.is_true_to(@signature, @arguments)
}

spec fn Attempt.can_fit(self) -> Bool {
  any truth: Bindings { meaning.is_meant(truth, @signature, @arguments) }
}

// Explains why the inputs don't fit, or else which names they leave open.
pub fn Attempt.input_problems(self) -> List<Problem> {
  proved require @is_valid()
  claim if result.is_empty() {
    @draft.is_complete() and meaning.call_matches(@signature.inputs, @arguments, @draft.bindings)
  }

  claim if @can_fit() {
    every each in result { each.cause is :undetermined }
  }

  equations = @plan.equations.sorted_by(equation => (equation.input, equation.axis))
  var problems = List<Problem>()
  for input in 0..@arguments.size {
    invariant if problems.is_empty() {
      every done in 0..input { @runs_match(done, @draft.bindings) }
    }

    invariant if @can_fit() { problems.is_empty() }

    prove every truth: Bindings {
      if meaning.is_meant(truth, @signature, @arguments) { @runs_match(input, @draft.bindings) }
    } by {
      fits_the_found(@draft.bindings, input, @signature, @arguments, truth)
    }

    if @group_problem(input) is some(problem) { problems.push(problem) }
  }

  uneven = @uneven_lists(equations)
  proof counts_match_if_it_can_fit(self, equations)
  problems.extend(uneven)
  mendable = uneven.filter(problem => @could_share_a_count(problem.arguments[0]))
  for at, equation in equations {
    invariant if problems.is_empty() and @draft.is_complete() {
      every done in 0..at { @lengths_match(equations[done], @draft.bindings) }
    }

    if not @draft.can_use(equation, @signature, @arguments) { continue }
    if mendable.any(problem => @would_repeat(equation, problem)) { continue }
    problems.append(@equation_problems(equation))
  }

  proof is_matched_by_parts(self, equations)
  if problems.is_empty() { @open_names(equations) } else { problems }
}

fn Attempt.open_names(self, equations: [Equation]) -> List<Problem> {
  proved require @is_valid()
  claim result.is_empty() == @draft.is_complete()
  claim every each in result { each.cause is :undetermined }

  var open = @draft.open_groups.map(group => @open_group_problem(group))
  for size, name in @signature.size_names {
    if @draft.knows(size) { continue }
    uses = equations.filter(equation => equation.sizes.has(size))
    var places = uses.map(equation => {
      if equation.length_count(@signature, @arguments) > 0 {
        equation.place(@signature)
      } else {
        @describe_input(equation.input)
      }
    })

    places.dedup()
    open.push(
      @problem(
        :undetermined,
        "{name} isn't determined by {places.join(" or ")}",
        inputs: uses.map(equation => equation.input),
        formulas: uses.map(equation => equation.formula),
      )
    )
  }

  open
}

fn Attempt.open_group_problem(self, group: Size) -> Problem {
  uses = @plan.group_uses[group]
  places = uses.map(at => @describe_input(at)).join(" or ")
  message = "*{@signature.group_names[group]} isn't determined by {places}"
  Problem { cause: :undetermined, arguments: uses, message }
}

fn Attempt.describe_input(self, at: Size) -> Text {
  name = @signature.inputs[at].name
  if @arguments[at].item_count() == 0 { "the empty list {name}" } else { name }
}

fn Attempt.group_problem(self, at: Size) -> Problem? {
  proved require @is_valid()
  claim (result is none) == @runs_match(at, @draft.bindings)

  input = @signature.inputs[at]
  group = try input.variadic?.group
  var items = List<Size>()
  for item in 0..@arguments[at].item_count() {
    if not group_fits(input, @arguments[at], item, @draft.bindings) { items.push(item) }
  }

  first = Run { input: at, item: try items.first() }
  rivals = @rivals_of(at, items, group)
  found = "{@describe_run(first)} for *{@signature.group_names[group]}"
  problem = Problem {
    cause: :disagreement,
    arguments: Set.of([at] + rivals.map(rival => rival.input)).keys().sorted(),
    message: "{found}, but {@describe_run(rivals[0])}",
  }

  if input.kind is :list { with_items(problem, at, items) } else { problem }
}

// Returns the run that each of some items disagrees with, given that they don't fit a group.
fn Attempt.rivals_of(self, at: Size, items: [Size], group: Size) -> List<Run> {
  if @fixed_source(group) is some(input) { return items.map(_ => Run { input, item: 0 }) }

  var clashes = Clashes.new()
  for input in @plan.group_uses[group] {
    for item in 0..@arguments[input].item_count() {
      run = Run { input, item }
      clashes.add(run, @variadic_lengths(run))
    }
  }

  items.map(item => {
    clashes.first_with(@variadic_lengths(Run { input: at, item }))
      else panic("lengths that don't stretch to a broadcast clash with one of its sources")
  })
}

fn Attempt.describe_run(self, run: Run) -> Text {
  "{@signature.inputs[run.input].name_of_item(run.item)} has {@variadic_lengths(run)}"
}

fn Attempt.fixed_source(self, group: Size) -> Size? {
  fixed_source(@plan.group_uses[group], @signature.inputs, @arguments)
}

fn Attempt.variadic_lengths(self, run: Run) -> [Int] {
  @signature.inputs[run.input].variadic_lengths(@arguments[run.input], run.item)
}

// Explains which lists share a ragged length, but differ in count.
fn Attempt.uneven_lists(self, equations: [Equation]) -> List<Problem> {
  proved require @is_valid() and are_equations_of(equations, @signature.inputs)
  claim result.is_empty() == every equation in equations {
    equation.counts_match(@signature, @arguments, @draft.bindings)
  }

  var names = Set<Size>()
  for done, equation in equations {
    invariant names.is_empty() == every each in equations[..done] {
      each.counts_match(@signature, @arguments, @draft.bindings)
    }

    :list(items) = @arguments[equation.input] else continue
    for node in equation.formula.nodes {
      if node is :ragged(name) and @draft.bindings.ragged[name].lengths.size != items.size {
        names.add(name)
      }
    }
  }

  // Lists may share several ragged lengths, and still make one problem.
  each = names.keys().sorted().map(name => @uneven_problem(name, equations))
  var problems = List<Problem>()
  for problem in each.sorted_by(problem => -problem.arguments.size) {
    is_told = problems.any(told => problem.arguments.all(at => told.arguments.has(at)))
    if not is_told { problems.push(problem) }
  }

  problems
}

// Whether an equation is the count of one of some uneven lists, and another's count would fit it.
fn Attempt.would_repeat(self, equation: Equation, uneven: Problem) -> Bool {
  count = @signature.inputs[equation.input].axes[0]
  equation.axis == 0
    and uneven.arguments.has(equation.input)
    and equation.sizes.all(size => @draft.knows(size))
    and uneven.arguments.any(
      at => axis_fits(count, @arguments[at].item_count(), @draft.bindings, item: 0)
    )
}

// Whether some one count would suit a list, and all those that ragged lengths tie it to.
fn Attempt.could_share_a_count(self, list: Size) -> Bool {
  proved require @is_valid()

  lists = @lists_tied_to(list)
  var positions = List<Size>()
  for at, equation in @plan.equations {
    if equation.axis == 0 and lists.has(equation.input) { positions.push(at) }
  }

  // A size that only these counts give would change along with them.
  given = @draft.without(positions, @signature, @plan, @arguments)
  counts = positions
    .map(at => @plan.equations[at])
    .filter(each => given.can_use(each, @signature, @arguments))
  fixed = counts.first_where(each => each.sizes.all(size => given.knows(size))) else return true
  value = fixed.formula.evaluate(given.bindings, item: 0) catch _ { return false }
  count = Whole.of(value) else return false
  var bindings = copy given.bindings, is_known = given.sources.map(source => source is not none)
  var effort = 0
  for each in counts {
    if each.sizes.all(size => is_known[size]) {
      if not axis_fits(@signature.inputs[each.input].axes[0], count, bindings, item: 0) {
        return false
      }
    } else if each.only_unknown(size => is_known[size]) is some(size) {
      match invert(each.formula, size, count, edit bindings, item: 0, edit effort) {
        :exactly(found) => (bindings.sizes[size], is_known[size]) = (found, true)
        :ambiguous => {}
        :impossible | :faulty(_) => return false
      }
    }
  }

  true
}

// Returns all the lists that ragged lengths tie to one, directly or not, and that one too.
fn Attempt.lists_tied_to(self, list: Size) -> Set<Size> {
  var lists = Set.of([list]), names = Set<Size>()
  loop {
    count_before = lists.size + names.size
    for equation in @plan.equations {
      for node in equation.formula.nodes {
        :ragged(name) = node else continue
        if lists.has(equation.input) { names.add(name) }
        if names.has(name) { lists.add(equation.input) }
      }
    }

    if lists.size + names.size == count_before { return lists }
  }
}

// Blames the first list that has a ragged length, and each whose count differs from that one's.
fn Attempt.uneven_problem(self, name: Size, equations: [Equation]) -> Problem {
  var lists =
    equations.filter_map(each => if each.formula.has_ragged(name) { each.input } else { none })
  lists.dedup()
  count = @arguments[lists[0]].item_count()
  others = lists.filter(at => @arguments[at].item_count() != count)
  found =
    "{@signature.inputs[lists[0]].name} has {count} {if count == 1 { "item" } else { "items" }}"
  counts = others.map(at => "{@signature.inputs[at].name} has {@arguments[at].item_count()}")
  Problem {
    cause: :disagreement,
    arguments: [lists[0]] + others,
    message: "{found}, but {counts.join(" and ")}, though they share ~{@signature.ragged_names[name]}",
  }
}

// Returns a problem for each cause that some of an equation's lengths fail for.
fn Attempt.equation_problems(self, equation: Equation) -> List<Problem> {
  proved require @is_valid() and equation.is_written_in(@signature.inputs)
  claim if result.is_empty() and @draft.is_complete() { @lengths_match(equation, @draft.bindings) }
  claim if @can_fit() and @draft.has_groups_of(equation) { result.is_empty() }

  proof finds_no_misfit(self, equation)
  failures = if equation.sizes.all(size => @draft.knows(size)) {
    @misfits(equation)
  } else {
    @dead_ends(equation, equation.only_unknown(size => @draft.knows(size)) else return [])
  }

  is_per_item = @signature.inputs[equation.input].is_per_item(equation.axis)
  failures.map(failure => {
    first = failure.items[0]
    length = equation.length(@signature, @arguments, first)
    message = "{equation.place(@signature, first)} is {length}, but {failure.complaint}"
    problem = @problem(
      failure.cause,
      message,
      inputs: [equation.input],
      formulas: [copy equation.formula],
      item: first,
    )
    if is_per_item { with_items(problem, equation.input, failure.items) } else { problem }
  })
}

// Checks the lengths of an equation whose sizes are all known.
fn Attempt.misfits(self, equation: Equation) -> List<Failure> {
  proved require @is_valid() and equation.is_written_in(@signature.inputs)
  claim result.is_empty() == @lengths_match(equation, @draft.bindings)

  axis = @signature.inputs[equation.input].axes[equation.axis]
  var failures = List<Failure>()
  for item in 0..equation.length_count(@signature, @arguments) {
    invariant failures.is_empty()
      == every done in 0..item { @length_matches(equation, done, @draft.bindings) }

    length = equation.length(@signature, @arguments, item)
    if axis_fits(axis, length, @draft.bindings, item) { continue }
    (cause, complaint) = @complaint_about_length(equation, length, item)
    add_failure(edit failures, item, cause, complaint)
  }

  failures
}

fn Attempt.complaint_about_length(
  self,
  equation: Equation,
  length: Int,
  item: Size,
) -> (Cause, Text) {
  formula = equation.formula
  value = formula.evaluate(@draft.bindings, item) catch fault {
    return describe_fault(formula, fault)
  }

  expected = with_value(formula, value)
  if equation.is_silent_at(length) { return (:negative, "can't stretch to {expected}") }
  (
    :disagreement,
    if equation.may_stretch { "must be 1 or {expected}" } else { "must be {expected}" },
  )
}

// Finds the lengths of an equation that no value of its one unknown size gives.
fn Attempt.dead_ends(self, equation: Equation, unknown: Size) -> List<Failure> {
  proved require @is_valid() and equation.is_written_in(@signature.inputs)
  proved require equation.sizes.has(unknown)
    and every size in equation.sizes { size == unknown or @draft.has_found(size) }
  claim if @can_fit() and @draft.has_groups_of(equation) { result.is_empty() }

  formula = equation.formula
  var failures = List<Failure>(), bindings = copy @draft.bindings, effort = 0
  for item in 0..equation.length_count(@signature, @arguments) {
    invariant differs_only_at(unknown, @draft.bindings, bindings)

    length = equation.length(@signature, @arguments, item)
    if equation.is_silent_at(length) { continue }

    prove every truth: Bindings {
      if meaning.is_meant(truth, @signature, @arguments) and @draft.has_groups_of(equation) {
        is_answer(truth, formula, unknown, length, bindings, item)
      }
    } by {
      finds_no_complaint(self, equation, item, length, truth)
    }

    (cause, complaint): (Cause, Text) = match invert(
      formula,
      unknown,
      length,
      edit bindings,
      item,
      edit effort,
    ) {
      :impossible => {
        name = @signature.size_names[unknown]
        (:no_solution, "no whole number {name} makes {formula.text} equal that")
      }
      :faulty(fault) => describe_fault(formula, fault)
      :exactly(_) | :ambiguous => continue
    }

    add_failure(edit failures, item, cause, complaint)
  }

  failures
}

// Explains which of the outputs' dimensions have no length, and which outputs have too many
// elements. Every size has to be known.
pub fn Attempt.output_problems(self) -> List<Problem> {
  spec have_shapes = meaning.outputs_have_shapes(@signature.outputs, @draft.bindings)

  claim result.is_empty()
    == (have_shapes and not meaning.has_too_many_elements(@signature.outputs, @draft.bindings))
  claim if have_shapes {
    every each in result { each.cause is :overflow }
  }

  var problems = List<Problem>()
  for output in @signature.outputs {
    if output_shape(output, @draft.bindings) is some(shape) {
      if not is_countable(shape) { problems.push(@count_problem(output, shape)) }
      continue
    }

    var axis = 0
    for part in output.parts {
      match part {
        :group(group) => axis += @draft.bindings.groups[group].size
        :length(formula) => {
          if @complaint_about_output(formula) is some((cause, complaint)) {
            message = "output {output.name} axis {axis} {complaint}"
            problems.push(@problem(cause, message, inputs: [], formulas: [formula]))
          }

          axis += 1
        }
      }
    }
  }

  problems
}

// A group is a factor of the count even if it's empty, since one with a 0 would have mended it.
fn Attempt.count_problem(self, output: Output, shape: [Whole]) -> Problem {
  factors = output.parts.map(part => match part {
    :length(formula) => formula
    :group(group) => Formula {
      nodes: [:product(group)],
      text: "prod({@signature.group_names[group]})",
    }
  })

  message = "output {output.name} is {shape}, whose number of elements overflows 64 bits"
  @problem(:overflow, message, inputs: [], formulas: factors)
}

fn Attempt.complaint_about_output(self, formula: Formula) -> (Cause, Text)? {
  value = formula.evaluate(@draft.bindings, item: 0) catch fault {
    return describe_fault(formula, fault)
  }

  if value >= 0 { return none }
  (:negative, "must be {with_value(formula, value)}")
}

// Makes a problem that blames some inputs, and all those that the formulas' names were worked out
// from. Its message ends by saying where each of those names came from, for one item if it's about
// one.
fn Attempt.problem(
  self,
  cause: Cause,
  message: Str,
  inputs: [Size],
  formulas: [Formula],
  item: Size? = none,
) -> Problem {
  var blamed = Set.of(inputs), origins = List<Text>()
  Names { sizes, groups, ragged } = @names_behind(formulas, item)
  for size in sizes {
    source = @draft.sources[size] else continue
    value = @draft.bindings.sizes[size]
    place = @plan.equations[source.equation].place(@signature, source.item)
    origins.push("{@signature.size_names[size]} = {value} from {place}")
    blamed.add(@plan.equations[source.equation].input)

    // A broadcast is only 1 because all of its lengths are.
    if @plan.is_broadcast[size] and value == 1 {
      for equation in @plan.equations {
        if equation.sizes.has(size) { blamed.add(equation.input) }
      }
    }
  }

  for group in groups {
    if @draft.open_groups.has(group) { continue }
    found = "*{@signature.group_names[group]} = {@draft.bindings.groups[group]}"
    if @fixed_source(group) is some(source) {
      origins.push("{found} from {@signature.inputs[source].name_of_item(0)}")
      blamed.add(source)
    } else {
      origins.push("{found} from {@signature.names_of(@plan.group_uses[group])}")
      blamed.extend(@plan.group_uses[group])
    }
  }

  for each in ragged {
    source = @plan.ragged_source(each.name)
    origins.push("{each.text} from {source.place(@signature, each.item)}")
    blamed.add(source.input)
  }

  Problem {
    cause,
    arguments: blamed.keys().sorted(),
    message: if origins.is_empty() { message } else { "{message} ({origins.join(", ")})" },
  }
}

data Names { sizes: Set<Size> = Set(), groups: Set<Size> = Set(), ragged: Set<RaggedUse> = Set() }

// What a formula took from a ragged length, such as "sum(t) = 14", or "~t = 5" for one item.
data RaggedUse { name: Size, text: Text, item: Size? = none }

// Returns the names in the formulas, and then in those that gave the sizes, and so on.
fn Attempt.names_behind(self, formulas: [Formula], item: Size?) -> Names {
  var names = Names {}, queue = Deque<(Formula, Size?)>()
  for formula in formulas { queue.push_back((formula, item)) }
  while queue.pop_front() is some((formula, its_item)) {
    names.groups.extend(formula.groups())
    names.ragged.extend(formula.nodes.filter_map(node => @ragged_use(node, its_item)))
    for size in formula.sizes() {
      if names.sizes.add(size) and @draft.sources[size] is some(source) {
        queue.push_back((@plan.equations[source.equation].formula, source.item))
      }
    }
  }

  names
}

fn Attempt.ragged_use(self, node: Node, item: Size?) -> RaggedUse? {
  :ragged(name) | :sum(name) | :max(name) = node else return none
  (written, ragged) = (@signature.ragged_names[name], @draft.bindings.ragged[name])
  match node {
    :sum(_) if ragged.sum is some(sum) => RaggedUse { name, text: "sum({written}) = {sum}" }
    :sum(_) => RaggedUse { name, text: "sum({written})" }
    :max(_) => RaggedUse { name, text: "max({written}) = {ragged.max}" }
    _ if item is some(at) => RaggedUse { name, text: "~{written} = {ragged.lengths[at]}", item }
    else => RaggedUse { name, text: "~{written}" }
  }
}

fn with_value(formula: Formula, value: Int) -> Text {
  if formula.nodes is [:number(_) | :size(_) | :ragged(_)] {
    formula.text
  } else {
    "{formula.text}, which is {value}"
  }
}

fn describe_fault(formula: Formula, fault: Fault) -> (Cause, Text) {
  (cause, trouble): (Cause, Text) = match fault {
    :uneven(left, right) => (:uneven_division, "divides {left} by {right}, leaving a remainder")
    :division_by_zero => (:division_by_zero, "divides by zero")
    :overflow => (:overflow, "overflows 64 bits")
  }

  (cause, "must be {formula.text}, which {trouble}")
}
