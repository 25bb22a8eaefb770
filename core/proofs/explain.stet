// Why the explanation agrees with the check that refuses a call.

part of explain

spec fn Attempt.runs_match(self, at: Int, bindings: Bindings) -> Bool {
  @signature.inputs.get(at) is some(input)
    and @arguments.get(at) is some(argument)
    and every item in 0..meaning.item_count(argument) {
      meaning.item_run_matches(input, argument, item, bindings)
    }
}

spec fn Attempt.length_matches(self, equation: Equation, item: Int, bindings: Bindings) -> Bool {
  @signature.inputs.get(equation.input) is some(input)
    and @arguments.get(equation.input) is some(argument)
    and meaning.length_matches(input, equation.axis, argument, item, bindings)
}

spec fn Attempt.length_count(self, equation: Equation) -> Int {
  input = @signature.inputs.get(equation.input) else return 0
  argument = @arguments.get(equation.input) else return 0
  meaning.length_count(input, equation.axis, argument)
}

spec fn Attempt.lengths_match(self, equation: Equation, bindings: Bindings) -> Bool {
  every item in 0..@length_count(equation) { @length_matches(equation, item, bindings) }
}

// Whether a length fits if its sizes have all been found, and has an answer if one is missing.
spec fn Attempt.has_no_complaint(
  self,
  equation: Equation,
  item: Int,
  length: Int,
  truth: Bindings,
) -> Bool {
  (@length_matches(equation, item, @draft.bindings)
      or any size in equation.sizes { not @draft.has_found(size) })
    and every unknown in equation.sizes {
      if not (equation.may_stretch and length == 1)
          and every size in equation.sizes { size == unknown or @draft.has_found(size) } {
        is_answer(truth, equation.formula, unknown, length, @draft.bindings, item)
      }
    }
}

proof fn finds_no_complaint(
  attempt: Attempt,
  equation: Equation,
  item: Int,
  length: Int,
  truth: Bindings,
) {
  spec inputs = attempt.signature.inputs

  require attempt.is_valid() and equation.is_written_in(inputs)
  require meaning.is_meant(truth, attempt.signature, attempt.arguments)
  require 0 <= item < attempt.length_count(equation)
  require meaning.length_at(
    inputs[equation.input],
    equation.axis,
    attempt.arguments[equation.input],
    item,
  ) == length

  claim attempt.has_no_complaint(equation, item, length, truth)

  prove attempt.length_matches(equation, item, truth)
  formula.has_its_names(equation.formula, truth, item)
  same_value(equation.formula, attempt.draft.bindings, truth, item)
}
