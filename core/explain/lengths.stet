// Explains the lengths that don't fit their formulas.

part of explain

// Leaves out the counts of the lists in `covered_counts`, which another problem speaks for.
fn Attempt.length_problems(self, equations: [Equation], covered_counts: [Size]) -> List<Problem> {
  proved require @is_valid() and are_equations_of(equations, @signature.inputs)
  claim if result.is_empty() and covered_counts.is_empty() and @draft.is_complete() {
    every equation in equations {
      if equation.counts_match(@signature, @arguments, @draft.bindings) {
        @lengths_match(equation, @draft.bindings)
      }
    }
  }

  claim if @can_fit() { result.is_empty() }

  var problems = List<Problem>()
  for equation in equations {
    if not @draft.can_use(equation, @signature, @arguments) { continue }
    if covered_counts.has(equation.input) and equation.is_count(@signature) { continue }
    problems.append(@equation_problems(equation))
  }

  problems
}

// Returns a problem for each cause that some of an equation's lengths fail for.
fn Attempt.equation_problems(self, equation: Equation) -> List<Problem> {
  proved require @is_valid() and equation.is_written_in(@signature.inputs)
  claim if result.is_empty() and @draft.is_complete() { @lengths_match(equation, @draft.bindings) }
  claim if @can_fit() and @draft.has_groups_of(equation) { result.is_empty() }

  proof finds_no_misfit(self, equation)
  failures = if @draft.knows_sizes_of(equation) {
    @misfits(equation)
  } else {
    @dead_ends(equation, equation.only_unknown(size => @draft.knows(size)) else return [])
  }

  is_per_item = @signature.inputs[equation.input].is_per_item(equation.axis)
  failures.map(failure => {
    first = failure.items[0]
    length = equation.length(@signature, @arguments, first)
    message = "{equation.place(@signature, first)} is {length}, but {failure.complaint}"
    problem = @problem(
      failure.cause,
      message,
      inputs: [equation.input],
      formulas: [copy equation.formula],
      item: first,
    )
    if is_per_item { with_items(problem, equation.input, failure.items) } else { problem }
  })
}

// Checks the lengths of an equation whose sizes are all known.
fn Attempt.misfits(self, equation: Equation) -> List<Failure> {
  proved require @is_valid() and equation.is_written_in(@signature.inputs)
  claim result.is_empty() == @lengths_match(equation, @draft.bindings)

  axis = @signature.inputs[equation.input].axes[equation.axis]
  var failures = List<Failure>()
  for item in 0..equation.length_count(@signature, @arguments) {
    invariant failures.is_empty()
      == every done in 0..item { @length_matches(equation, done, @draft.bindings) }

    length = equation.length(@signature, @arguments, item)
    if axis_fits(axis, length, @draft.bindings, item) { continue }
    (cause, complaint) = @complaint_about_length(equation, length, item)
    add_failure(edit failures, item, cause, complaint)
  }

  failures
}

fn Attempt.complaint_about_length(
  self,
  equation: Equation,
  length: Int,
  item: Size,
) -> (Cause, Text) {
  formula = equation.formula
  value = formula.evaluate(@draft.bindings, item) catch fault {
    return describe_fault(formula, fault)
  }

  expected = with_value(formula, value)
  if equation.is_silent_at(length) { return (:negative, "can't stretch to {expected}") }
  (
    :disagreement,
    if equation.may_stretch { "must be 1 or {expected}" } else { "must be {expected}" },
  )
}

// Finds the lengths of an equation that no value of its one unknown size gives.
fn Attempt.dead_ends(self, equation: Equation, unknown: Size) -> List<Failure> {
  proved require @is_valid() and equation.is_written_in(@signature.inputs)
  proved require equation.sizes.has(unknown)
    and every size in equation.sizes { size == unknown or @draft.has_found(size) }
  claim if @can_fit() and @draft.has_groups_of(equation) { result.is_empty() }

  formula = equation.formula
  var failures = List<Failure>(), bindings = copy @draft.bindings
  for item in 0..equation.length_count(@signature, @arguments) {
    invariant differs_only_at(unknown, @draft.bindings, bindings)

    length = equation.length(@signature, @arguments, item)
    if equation.is_silent_at(length) { continue }

    prove every truth: Bindings {
      if meaning.is_meant(truth, @signature, @arguments) and @draft.has_groups_of(equation) {
        is_answer(truth, formula, unknown, length, bindings, item)
      }
    } by {
      finds_no_complaint(self, equation, item, length, truth)
    }

    inverse = invert(formula, unknown, length, edit bindings, item).inverse
    (cause, complaint): (Cause, Text) = match inverse {
      :impossible => {
        name = @signature.size_names[unknown]
        (:no_solution, "no whole number {name} makes {formula.text} equal that")
      }
      :faulty(fault) => describe_fault(formula, fault)
      :exactly(_) | :ambiguous => continue
    }

    add_failure(edit failures, item, cause, complaint)
  }

  failures
}

fn with_value(formula: Formula, value: Int) -> Text {
  if formula.nodes is [:number(_) | :size(_) | :ragged(_)] {
    formula.text
  } else {
    "{formula.text}, which is {value}"
  }
}

fn describe_fault(formula: Formula, fault: Fault) -> (Cause, Text) {
  (cause, trouble): (Cause, Text) = match fault {
    :uneven(left, right) => (:uneven_division, "divides {left} by {right}, leaving a remainder")
    :division_by_zero => (:division_by_zero, "divides by zero")
    :overflow => (:overflow, "overflows 64 bits")
  }

  (cause, "must be {formula.text}, which {trouble}")
}
