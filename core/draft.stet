// Proposes a value for each size, by following the plan. Nothing here accepts a call: the check in
// conformance.stet does.

import ./formula { Bindings, Whole }
import ./groups
import ./inverse { invert }
import ./meaning { is_solution }
import ./plan { Plan }
import ./signature { Argument, Signature }

pub type Draft {
  // The value of a size that has no source means nothing.
  pub readonly bindings: Bindings,
  // For each size that's known, the position in the plan of the equation that gave it.
  pub readonly sources: List<Size?>,
}

pub fn Draft.new(signature: Signature, plan: Plan, arguments: [Argument]) -> Draft {
  proved require plan.is_for(signature) and meaning.are_admitted(signature.inputs, arguments)
  claim result.sources.size == signature.size_names.size
  claim groups.are_found(result.bindings.groups, signature, arguments)

  size_count = signature.size_names.size
  var draft = Draft {
    bindings: Bindings {
      sizes: List.filled(size_count, 0),
      groups: groups.find(signature, plan, arguments),
    },
    sources: List.filled(size_count, none),
  }

  for step in plan.steps { _ = draft.solve(signature, plan, step.equation, arguments) }

  // A step can fail to give its size, as a 1 that may stretch does, or `a * b = 0` when a is 0.
  // Another equation may give it.
  while not draft.is_complete() {
    var has_progressed = false
    for equation in 0..plan.equations.size {
      if draft.solve(signature, plan, equation, arguments) { has_progressed = true }
    }

    if not has_progressed { break }
  }

  // No formula of an input has these sizes, so they can't lead to any other.
  for step in plan.steps {
    if plan.is_broadcast[step.size] and not draft.knows(step.size) {
      draft.bind(step.size, 1, step.equation)
    }
  }

  draft
}

pub fn Draft.knows(self, size: Size) -> Bool { @sources[size] is not none }

pub fn Draft.is_complete(self) -> Bool { @sources.all(source => source is not none) }

// Returns whether the equation gave a size that wasn't known.
fn Draft.solve(
  edit self,
  signature: Signature,
  plan: Plan,
  index: Size,
  arguments: [Argument],
) -> Bool {
  equation = plan.equations[index]
  size = equation.only_unknown(size => @knows(size)) else return false
  length = equation.length(signature, arguments)
  if equation.is_silent_at(length) { return false }
  :exactly(value) = invert(equation.formula, size, length, edit @bindings) else return false
  @bind(size, value, index)
  true
}

fn Draft.bind(edit self, size: Size, value: Whole, source: Size) {
  @bindings.sizes[size] = value
  @sources[size] = source
}
