// Proposes a value for each size, by following the plan. Nothing here accepts a call: the check in
// conformance.stet does.

import ./formula { Bindings, Whole }
import ./inverse { invert }
import ./plan { Plan }
import ./signature { Argument, Signature }

pub type Draft {
  // The value of a size that has no source means nothing.
  pub readonly bindings: Bindings,
  // For each size that's known, the position in the plan of the equation that gave it.
  pub readonly sources: List<Size?>,
}

// Each input has to admit its argument.
pub fn Draft.new(signature: Signature, plan: Plan, arguments: [Argument]) -> Draft {
  size_count = signature.size_names.size
  groups = plan.group_sources.map(sources => {
    var group = List<Whole>()
    for at in sources {
      broadcast(edit group, signature.inputs[at].variadic_lengths(arguments[at]))
    }

    group
  })

  var draft = Draft {
    bindings: Bindings { sizes: List.filled(size_count, 0), groups },
    sources: List.filled(size_count, none),
  }

  for step in plan.steps { _ = draft.solve(signature, plan, step.equation, arguments) }

  // A step can fail to give its size, as a 1 that may stretch does, or `a * b = 0` when a is 0.
  // Another equation may give it.
  while not draft.is_complete() {
    var has_progressed = false
    for equation in 0..plan.equations.size {
      if draft.solve(signature, plan, equation, arguments) { has_progressed = true }
    }

    if not has_progressed { break }
  }

  // No formula of an input has these sizes, so they can't lead to any other.
  for step in plan.steps {
    if plan.is_broadcast[step.size] and not draft.knows(step.size) {
      draft.bind(step.size, 1, step.equation)
    }
  }

  draft
}

// Widens a group so that the lengths stretch to it. Where they can't, the group's length stays.
fn broadcast(edit group: List<Whole>, lengths: [Int]) {
  if lengths.size > group.size {
    group = List<Whole>.filled(lengths.size - group.size, 1) + group
  }

  offset = group.size - lengths.size
  for at, length in lengths {
    if group[offset + at] == 1 { group[offset + at] = length }
  }
}

pub fn Draft.knows(self, size: Size) -> Bool { @sources[size] is not none }

pub fn Draft.is_complete(self) -> Bool { @sources.all(source => source is not none) }

// Returns whether the equation gave a size that wasn't known.
fn Draft.solve(
  edit self,
  signature: Signature,
  plan: Plan,
  index: Size,
  arguments: [Argument],
) -> Bool {
  equation = plan.equations[index]
  size = equation.only_unknown(size => @knows(size)) else return false
  length = equation.length(signature, arguments)
  if equation.is_silent_at(length) { return false }
  :exactly(value) = invert(equation.formula, size, length, edit @bindings) else return false
  @bind(size, value, index)
  true
}

fn Draft.bind(edit self, size: Size, value: Whole, source: Size) {
  @bindings.sizes[size] = value
  @sources[size] = source
}
