// Why the explanation agrees with the check that refuses a call.

part of explain

spec fn Attempt.runs_match(self, at: Int, bindings: Bindings) -> Bool {
  @signature.inputs.get(at) is some(input)
    and @arguments.get(at) is some(argument)
    and every item in 0..meaning.item_count(argument) {
      meaning.item_run_matches(input, argument, item, bindings)
    }
}

spec fn Attempt.length_matches(self, equation: Equation, item: Int, bindings: Bindings) -> Bool {
  @signature.inputs.get(equation.input) is some(input)
    and @arguments.get(equation.input) is some(argument)
    and meaning.length_matches(input, equation.axis, argument, item, bindings)
}

spec fn Attempt.length_count(self, equation: Equation) -> Int {
  input = @signature.inputs.get(equation.input) else return 0
  argument = @arguments.get(equation.input) else return 0
  meaning.length_count(input, equation.axis, argument)
}

spec fn Attempt.lengths_match(self, equation: Equation, bindings: Bindings) -> Bool {
  every item in 0..@length_count(equation) { @length_matches(equation, item, bindings) }
}

// Whether each list that has a ragged length has an item for each of its numbers.
spec fn Attempt.are_even(self, name: Int) -> Bool {
  lists = @plan.ragged_uses.get(name) else return true
  every at in lists {
    @arguments.get(at) is not some(:list(items))
      or @draft.bindings.ragged.get(name)?.lengths.size == items.size
  }
}

// Whether a length fits if its sizes have all been found, and has an answer if one is missing.
spec fn Attempt.has_no_complaint(
  self,
  equation: Equation,
  item: Int,
  length: Int,
  truth: Bindings,
) -> Bool {
  (@length_matches(equation, item, @draft.bindings)
      or any size in equation.sizes { not @draft.has_found(size) })
    and every unknown in equation.sizes {
      if not (equation.may_stretch and length == 1)
          and every size in equation.sizes { size == unknown or @draft.has_found(size) } {
        is_answer(truth, equation.formula, unknown, length, @draft.bindings, item)
      }
    }
}

proof fn finds_no_complaint(
  attempt: Attempt,
  equation: Equation,
  item: Int,
  length: Int,
  truth: Bindings,
) {
  spec inputs = attempt.signature.inputs

  require attempt.is_valid() and equation.is_written_in(inputs)
  require meaning.is_meant(truth, attempt.signature, attempt.arguments)
  require attempt.draft.has_groups_of(equation)
  require 0 <= item < attempt.length_count(equation)
  require meaning.length_at(
    inputs[equation.input],
    equation.axis,
    attempt.arguments[equation.input],
    item,
  ) == length

  claim attempt.has_no_complaint(equation, item, length, truth)

  prove attempt.length_matches(equation, item, truth)
  formula.has_its_names(equation.formula, truth, item)
  same_value(equation.formula, attempt.draft.bindings, truth, item)
}

proof fn finds_no_misfit(attempt: Attempt, equation: Equation) {
  spec (input, argument) =
    (attempt.signature.inputs[equation.input], attempt.arguments[equation.input])

  require attempt.is_valid() and equation.is_written_in(attempt.signature.inputs)

  claim every truth: Bindings {
    every item in 0..attempt.length_count(equation) {
      if meaning.is_meant(truth, attempt.signature, attempt.arguments)
          and attempt.draft.has_groups_of(equation)
          and every size in equation.sizes { attempt.draft.has_found(size) } {
        attempt.length_matches(equation, item, attempt.draft.bindings)
      }
    }
  } by {
    finds_no_complaint(
      attempt,
      equation,
      item,
      meaning.length_at(input, equation.axis, argument, item) else 0,
      truth,
    )
  }
}

// A call matches if its groups, its ragged lengths' counts and its equations all do.
proof fn is_matched_by_parts(attempt: Attempt, equations: [Equation]) {
  spec (inputs, arguments, bindings) =
    (attempt.signature.inputs, attempt.arguments, attempt.draft.bindings)

  require attempt.is_valid() and are_equations_of(equations, inputs)

  claim every at in 0..inputs.size {
    if attempt.runs_match(at, bindings) and every equation in equations {
      equation.counts_match(attempt.signature, arguments, bindings)
        and attempt.lengths_match(equation, bindings)
    } {
      meaning.argument_matches(inputs[at], arguments[at], bindings)
    }
  } by {
    meaning.matches_by_parts(inputs[at], arguments[at], bindings)
  }
}
