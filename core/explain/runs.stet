// Explains the runs of lengths that don't fit their groups.

part of explain

fn Attempt.group_problems(self) -> List<Problem> {
  proved require @is_valid()
  claim if result.is_empty() {
    every input in 0..@arguments.size { @runs_match(input, @draft.bindings) }
  }

  claim if @can_fit() { result.is_empty() }

  var problems = List<Problem>()
  for input in 0..@arguments.size {
    prove every truth: Bindings {
      if meaning.is_meant(truth, @signature, @arguments) { @runs_match(input, @draft.bindings) }
    } by {
      fits_the_found(@draft.bindings, input, @signature, @arguments, truth)
    }

    if @group_problem(input) is some(problem) { problems.push(problem) }
  }

  problems
}

fn Attempt.group_problem(self, at: Size) -> Problem? {
  proved require @is_valid()
  claim (result is none) == @runs_match(at, @draft.bindings)

  input = @signature.inputs[at]
  group = try input.variadic?.group
  var items = List<Size>()
  for item in 0..@arguments[at].item_count() {
    if not group_fits(input, @arguments[at], item, @draft.bindings) { items.push(item) }
  }

  first = Run { input: at, item: try items.first() }
  rivals = @rivals_of(at, items, group)
  found = "{@describe_run(first)} for *{@signature.group_names[group]}"
  problem = Problem {
    cause: :disagreement,
    arguments: Set.of([at] + rivals.map(rival => rival.input)).keys().sorted(),
    message: "{found}, but {@describe_run(rivals[0])}",
  }

  if input.kind is :list { with_items(problem, at, items) } else { problem }
}

// Returns the run that each of some items disagrees with, given that they don't fit a group.
fn Attempt.rivals_of(self, at: Size, items: [Size], group: Size) -> List<Run> {
  if @fixed_source(group) is some(input) { return items.map(_ => Run { input, item: 0 }) }

  var clashes = Clashes.new()
  for input in @plan.group_uses[group] {
    for item in 0..@arguments[input].item_count() {
      run = Run { input, item }
      clashes.add(run, @variadic_lengths(run))
    }
  }

  items.map(item => {
    clashes.first_with(@variadic_lengths(Run { input: at, item }))
      else panic("lengths that don't stretch to a broadcast clash with one of its sources")
  })
}

fn Attempt.describe_run(self, run: Run) -> Text {
  "{@signature.inputs[run.input].name_of_item(run.item)} has {@variadic_lengths(run)}"
}

fn Attempt.fixed_source(self, group: Size) -> Size? {
  fixed_source(@plan.group_uses[group], @signature.inputs, @arguments)
}

fn Attempt.variadic_lengths(self, run: Run) -> [Int] {
  @signature.inputs[run.input].variadic_lengths(@arguments[run.input], run.item)
}
