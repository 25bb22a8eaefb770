// Why the explanation agrees with the check that refuses a call.

part of explain

spec fn Attempt.run_matches(self, at: Int, bindings: Bindings) -> Bool {
  @signature.inputs.get(at) is some(input)
    and @arguments.get(at) is some(argument)
    and (input.variadic is not some(part)
      or meaning.run_matches(part, meaning.run_in(input, argument), bindings))
}

spec fn Attempt.axis_matches(self, at: Int, position: Int, bindings: Bindings) -> Bool {
  @signature.inputs.get(at) is some(input)
    and @arguments.get(at) is some(argument)
    and input.axes.get(position) is some(axis)
    and meaning.length_at(input, position, argument) is some(length)
    and meaning.axis_matches(axis, length, bindings)
}

// Whether a length fits if its sizes have all been found, and has an answer if one is missing.
spec fn Attempt.has_no_complaint(self, equation: Equation, length: Int, truth: Bindings) -> Bool {
  (@axis_matches(equation.input, equation.axis, @draft.bindings)
      or any size in equation.sizes { not @draft.has_found(size) })
    and every unknown in equation.sizes {
      if not (equation.may_stretch and length == 1)
          and every size in equation.sizes { size == unknown or @draft.has_found(size) } {
        is_answer(truth, equation.formula, unknown, length, @draft.bindings)
      }
    }
}

proof fn finds_no_complaint(attempt: Attempt, equation: Equation, length: Int, truth: Bindings) {
  spec inputs = attempt.signature.inputs

  require attempt.is_valid() and equation.is_written_in(inputs)
  require meaning.is_meant(truth, attempt.signature, attempt.arguments)
  require meaning.length_at(
    inputs[equation.input],
    equation.axis,
    attempt.arguments[equation.input],
  ) == length

  claim attempt.has_no_complaint(equation, length, truth)

  prove attempt.axis_matches(equation.input, equation.axis, truth)
  formula.has_its_names(equation.formula, truth)
  same_value(equation.formula, attempt.draft.bindings, truth)
}
