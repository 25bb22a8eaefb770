// Proposes a value for each size, by following the plan. Nothing here accepts a call: the check in
// conformance.stet does.

import ./formula { Bindings, Whole }
import ./inverse { invert }
import ./plan { Plan }
import ./signature { Argument, Signature }

pub type Draft {
  // The value of a size that has no source means nothing.
  pub readonly bindings: Bindings,
  // For each size that's known, the position in the plan of the equation that gave it.
  pub readonly sources: List<Size?>,
}

// Each input has to admit its argument.
pub fn Draft.new(signature: Signature, plan: Plan, arguments: [Argument]) -> Draft {
  size_count = signature.size_names.size
  groups = plan.group_sources.map(source => {
    signature.inputs[source].variadic_lengths(arguments[source]).map(length => Whole(length))
  })

  var draft = Draft {
    bindings: Bindings { sizes: List.filled(size_count, 0), groups },
    sources: List.filled(size_count, none),
  }

  for step in plan.steps { _ = draft.solve(signature, plan, step.equation, arguments) }

  // A step can fail to give its size, as `a * b = 0` does when a is 0. Another equation may give
  // it.
  while not draft.is_complete() {
    var has_progressed = false
    for equation in 0..plan.equations.size {
      if draft.solve(signature, plan, equation, arguments) { has_progressed = true }
    }

    if not has_progressed { break }
  }

  draft
}

pub fn Draft.knows(self, size: Size) -> Bool { @sources[size] is not none }

pub fn Draft.is_complete(self) -> Bool { @sources.all(source => source is not none) }

// Returns whether the equation gave a size that wasn't known.
fn Draft.solve(
  edit self,
  signature: Signature,
  plan: Plan,
  index: Size,
  arguments: [Argument],
) -> Bool {
  equation = plan.equations[index]
  size = equation.only_unknown(size => @knows(size)) else return false
  length = equation.length(signature, arguments)
  :exactly(value) = invert(equation.formula, size, length, edit @bindings) else return false
  @bindings.sizes[size] = value
  @sources[size] = index
  true
}
