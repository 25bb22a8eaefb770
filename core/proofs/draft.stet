// What holds of a draft while its sizes are being found.

part of draft

spec fn Draft.is_sound(self, signature: Signature, arguments: [Argument]) -> Bool {
  @is_for(signature, arguments) and every size, value in @bindings.sizes {
    if @has_found(size) { is_forced(size, value, signature, arguments) }
  }
}

spec fn Draft.lacks_only(self, size: Int, equation: Equation) -> Bool {
  equation.formula.has_size(size)
    and not @has_found(size)
    and every other in equation.sizes { other == size or @has_found(other) }
}

spec fn is_telling(
  equation: Equation,
  item: Int,
  signature: Signature,
  arguments: [Argument],
) -> Bool {
  signature.inputs.get(equation.input) is some(input)
    and arguments.get(equation.input) is some(argument)
    and 0 <= item < meaning.length_count(input, equation.axis, argument)
    and meaning.is_telling(input, equation.axis, argument, item)
}

spec fn fixes(
  equation: Equation,
  item: Int,
  size: Int,
  signature: Signature,
  arguments: [Argument],
  truth: Bindings,
) -> Bool {
  signature.inputs.get(equation.input) is some(input)
    and arguments.get(equation.input) is some(argument)
    and meaning.fixes(input, equation.axis, argument, item, size, truth)
}

spec fn has_open_group(signature: Signature, arguments: [Argument]) -> Bool {
  any group in 0..signature.group_names.size {
    meaning.is_group_open(group, signature.inputs, arguments)
  }
}

// Whether one of an equation's lengths can't give a size, even if its other sizes are known. With
// an open group the call is refused anyway, so then only a plain name has to give its size.
spec fn is_no_help(
  equation: Equation,
  item: Int,
  size: Int,
  signature: Signature,
  arguments: [Argument],
) -> Bool {
  if is_telling(equation, item, signature, arguments) {
    equation.formula.nodes is not [:size(_)] and every truth: Bindings {
      not (is_solution(truth, signature, arguments)
        and not has_open_group(signature, arguments)
        and fixes(equation, item, size, signature, arguments, truth))
    }
  }
}

// Whether an equation has no size left to give.
spec fn Draft.is_stuck_at(
  self,
  equation: Equation,
  signature: Signature,
  arguments: [Argument],
) -> Bool {
  every size in 0..@sources.size {
    if @lacks_only(size, equation) {
      every item: Int { is_no_help(equation, item, size, signature, arguments) }
    }
  }
}

// Whether the lengths that a trial has been through can't give any size that's still unknown.
spec fn Draft.has_tried(
  self,
  trial: Trial,
  equation: Equation,
  signature: Signature,
  arguments: [Argument],
) -> Bool {
  every size in 0..@sources.size {
    if equation.formula.has_size(size) and not @has_found(size) {
      every item in 0..trial.item_count { is_no_help(equation, item, size, signature, arguments) }
    }
  }
}

spec fn Draft.has_tried_all(
  self,
  trials: [Trial],
  plan: Plan,
  signature: Signature,
  arguments: [Argument],
) -> Bool {
  trials.size == plan.equations.size
    and every at, trial in trials { @has_tried(trial, plan.equations[at], signature, arguments) }
}

spec fn Draft.only_adds_ones(
  self,
  before: Draft,
  signature: Signature,
  arguments: [Argument],
) -> Bool {
  every size, value in @bindings.sizes {
    if before.has_found(size) {
      @has_found(size) and before.bindings.sizes.get(size) == value
    } else {
      not @has_found(size)
        or (value == 1
          and meaning.is_broadcast_size(signature.inputs, size)
          and meaning.has_a_length(size, signature.inputs, arguments))
    }
  }
}

// Whether an equation's size has been found, if it's a broadcast and the equation has any length.
spec fn Draft.has_taken_broadcast(
  self,
  equation: Equation,
  signature: Signature,
  arguments: [Argument],
) -> Bool {
  if equation.formula.nodes is [:size(size)]
      and meaning.is_broadcast_size(signature.inputs, size)
      and signature.inputs.get(equation.input) is some(input)
      and arguments.get(equation.input) is some(argument)
      and meaning.length_count(input, equation.axis, argument) > 0 {
    @has_found(size)
  }
}

spec fn is_ragged_forced(
  name: Int,
  ragged: Ragged,
  signature: Signature,
  arguments: [Argument],
) -> Bool {
  every truth: Bindings {
    if is_solution(truth, signature, arguments) { truth.ragged.get(name) == ragged }
  }
}

proof fn reads_the_ragged(
  ragged: Ragged,
  name: Int,
  source: Equation,
  signature: Signature,
  arguments: [Argument],
) {
  spec (input, argument) = (signature.inputs[source.input], arguments[source.input])

  require source.is_written_in(signature.inputs) and source.gives_ragged(name, signature.inputs)
  require arguments.size == signature.inputs.size
  require ragged.lengths.size == meaning.item_count(argument)
  require every item, length in ragged.lengths {
    meaning.length_at(input, source.axis, argument, item) == length
  }

  claim is_ragged_forced(name, ragged, signature, arguments)

  prove every truth: Bindings {
    if is_solution(truth, signature, arguments) { truth.ragged.get(name) == ragged }
  } by {
    prove every item in 0..ragged.lengths.size {
      meaning.length_matches(input, source.axis, argument, item, truth)
    }

    prove every item in 0..ragged.lengths.size {
      truth.ragged[name].lengths[item] == ragged.lengths[item]
    }
  }
}

proof fn answers_the_equation(
  truth: Bindings,
  draft: Draft,
  equation: Equation,
  item: Int,
  size: Int,
  signature: Signature,
  arguments: [Argument],
) {
  require is_solution(truth, signature, arguments) and draft.is_sound(signature, arguments)
  require equation.is_written_in(signature.inputs) and draft.lacks_only(size, equation)
  require is_telling(equation, item, signature, arguments) and draft.has_groups_of(equation)
  claim meaning.length_at(
    signature.inputs[equation.input],
    equation.axis,
    arguments[equation.input],
    item,
  ) is some(length) and is_answer(truth, equation.formula, size, length, draft.bindings, item)

  formula.has_its_names(equation.formula, truth, item)
}

proof fn only_ones_are_left(draft: Draft, signature: Signature, plan: Plan, arguments: [Argument]) {
  require plan.is_for(signature)
  require draft.is_complete()
    or every equation in plan.equations { draft.is_stuck_at(equation, signature, arguments) }
  claim every size in 0..draft.sources.size {
    if not draft.has_found(size) and meaning.is_broadcast_size(signature.inputs, size) {
      meaning.has_only_ones(size, signature.inputs, arguments)
    }
  }
}

proof fn finds_in_order(
  draft: Draft,
  order: [Size],
  count: Int,
  signature: Signature,
  plan: Plan,
  arguments: [Argument],
  truth: Bindings,
) {
  require plan.is_for(signature) and draft.is_for(signature, arguments)
  require every equation in plan.equations { draft.is_stuck_at(equation, signature, arguments) }
  require is_solution(truth, signature, arguments) and not has_open_group(signature, arguments)
  require meaning.is_fixed_in_order(order, signature.inputs, arguments, truth)
  require 0 <= count <= order.size
  claim every turn in 0..count { draft.has_found(order[turn]) }

  if count > 0 {
    finds_in_order(draft, order, count - 1, signature, plan, arguments, truth)
    prove meaning.is_fixed_after(
      order[..count - 1],
      order[count - 1],
      signature.inputs,
      arguments,
      truth,
    )
    prove every equation in plan.equations {
      every item: Int {
        if is_telling(equation, item, signature, arguments) {
          every size in equation.sizes { size < truth.sizes.size }
        }
      }
    } by {
      formula.has_its_names(equation.formula, truth, item)
    }

    prove draft.has_found(order[count - 1])
  }
}

proof fn only_broadcasts_are_left(
  draft: Draft,
  signature: Signature,
  plan: Plan,
  arguments: [Argument],
) {
  require plan.is_for(signature) and draft.is_for(signature, arguments)
  require draft.is_complete()
    or every equation in plan.equations { draft.is_stuck_at(equation, signature, arguments) }
  claim every truth: Bindings {
    every order: List<Size> {
      if not draft.is_complete()
          and not has_open_group(signature, arguments)
          and is_solution(truth, signature, arguments)
          and meaning.is_fixed_in_order(order, signature.inputs, arguments, truth) {
        every size in order { draft.has_found(size) }
      }
    }
  } by {
    finds_in_order(draft, order, order.size, signature, plan, arguments, truth)
  }
}
