// Proposes a value for each size, by following the plan. Nothing here accepts a call: the check in
// conformance.stet does.

import ./conformance { counts_fit }
import ./formula { Bindings, Whole }
import ./groups
import ./inverse { Inversion, Work, invert, is_answer }
import ./meaning { is_solution }
import ./plan { Equation, Plan }
import ./ragged { Ragged }
import ./signature { Argument, Signature }

part turns, proofs/draft

// The length that gave a size: the position of its equation in the plan, and which item had it.
pub data Source { equation: Size, item: Size }

pub type Draft {
  // The value of a size that has no source means nothing.
  pub readonly bindings: Bindings,
  // Each size that's known has one.
  pub readonly sources: List<Source?>,
  // Empty lists leave these unknown. Each is bound to the broadcast of any lengths that it has.
  pub readonly open_groups: List<Size>,
}

pub spec fn Draft.has_found(self, size: Int) -> Bool { @sources.get(size) is some(some(_)) }

// Whether there's a place for each size, and the groups and ragged lengths have been found.
pub spec fn Draft.is_for(self, signature: Signature, arguments: [Argument]) -> Bool {
  @sources.size == signature.size_names.size
    and @bindings.sizes.size == signature.size_names.size
    and groups.are_found(@bindings.groups, signature, arguments)
    and groups.are_left_open(@open_groups, signature, arguments)
    and are_ragged_found(@bindings.ragged, signature, arguments)
}

spec fn are_ragged_found(ragged: [Ragged], signature: Signature, arguments: [Argument]) -> Bool {
  ragged.size == signature.ragged_names.size and every truth: Bindings {
    if is_solution(truth, signature, arguments) { truth.ragged == ragged }
  }
}

// Whether a size has this value in every solution, and some length tells of it.
spec fn is_forced(size: Int, value: Int, signature: Signature, arguments: [Argument]) -> Bool {
  not meaning.has_only_ones(size, signature.inputs, arguments) and every truth: Bindings {
    if is_solution(truth, signature, arguments) { truth.sizes.get(size) == value }
  }
}

// Whether all that has been found is as `truth` has it.
pub spec fn Draft.is_part_of(self, truth: Bindings) -> Bool {
  @bindings.ragged == truth.ragged
    and @bindings.groups.size == truth.groups.size
    and every group, lengths in truth.groups {
      @open_groups.has(group) or @bindings.groups[group] == lengths
    }
    and @bindings.sizes.size == truth.sizes.size
    and every size, value in truth.sizes {
      if @has_found(size) { @bindings.sizes[size] == value }
    }
}

// Whether all that has been found is what the call means, if it means anything.
pub spec fn Draft.is_true_to(self, signature: Signature, arguments: [Argument]) -> Bool {
  every truth: Bindings {
    if meaning.is_meant(truth, signature, arguments) { @is_part_of(truth) }
  }
}

pub proof fn Draft.is_the_meaning(self, signature: Signature, arguments: [Argument]) {
  require @is_for(signature, arguments) and @is_true_to(signature, arguments)
  claim every truth: Bindings {
    if meaning.is_meant(truth, signature, arguments) and @is_complete() { @bindings == truth }
  }
}

pub fn Draft.new(signature: Signature, plan: Plan, arguments: [Argument]) -> Draft {
  proved require plan.is_for(signature) and meaning.are_admitted(signature.inputs, arguments)
  claim result.is_for(signature, arguments) and result.is_true_to(signature, arguments)
  claim every size, value in result.bindings.sizes {
    if result.has_found(size) {
      is_forced(size, value, signature, arguments)
        or (value == 1 and meaning.is_unstretched(size, signature.inputs, arguments))
    }
  }

  claim every truth: Bindings {
    if is_solution(truth, signature, arguments)
        and meaning.is_fixed_one_at_a_time(truth, signature.inputs, arguments) {
      result.is_complete()
    }
  }

  size_count = signature.size_names.size
  var draft = Draft {
    bindings: Bindings {
      sizes: List.filled(size_count, 0),
      groups: groups.find(signature, plan, arguments),
      ragged: find_ragged(signature, plan, arguments),
    },
    sources: List.filled(size_count, none),
    open_groups: groups.left_open(signature, plan, arguments),
  }

  draft.solve_all(signature, plan, arguments, List.filled(plan.equations.size, Trial {}))
  proof only_ones_are_left(draft, signature, plan, arguments)
  proof only_broadcasts_are_left(draft, signature, plan, arguments)
  prove draft.open_groups.is_empty() or has_open_group(signature, arguments) by {
    prove draft.open_groups.is_empty() or draft.open_groups.has(draft.open_groups[0])
  }

  if not draft.is_complete() { draft.bind_broadcasts(signature, plan, arguments) }
  draft
}

fn find_ragged(signature: Signature, plan: Plan, arguments: [Argument]) -> List<Ragged> {
  proved require plan.is_for(signature) and meaning.are_admitted(signature.inputs, arguments)
  claim are_ragged_found(result, signature, arguments)

  var found = List<Ragged>()
  for name in 0..plan.ragged_sources.size {
    invariant found.size == name
      and every done, each in found { is_ragged_forced(done, each, signature, arguments) }

    source = plan.ragged_source(name)
    count = source.length_count(signature, arguments)
    ragged = Ragged(List.filled_by(count, item => Whole(source.length(signature, arguments, item))))
    proof reads_the_ragged(ragged, name, source, signature, arguments)
    found.push(ragged)
  }

  found
}

// Solves the call again, with no size taken from the equations at some positions in the plan.
pub fn Draft.without(
  self,
  positions: [Size],
  signature: Signature,
  plan: Plan,
  arguments: [Argument],
) -> Draft {
  proved require plan.is_for(signature) and @is_for(signature, arguments)

  // Those equations start with no lengths left to try.
  var trials = List.filled(plan.equations.size, Trial {})
  for at in positions {
    trials[at].item_count = plan.equations[at].length_count(signature, arguments)
  }

  var draft = Draft { ..self, sources: List.filled(@sources.size, none) }
  draft.solve_all(signature, plan, arguments, trials)
  draft
}

// Goes on as if an equation had some other length, and takes any size that it would then give.
// Returns false if the sizes that are known rule that length out.
pub fn Draft.suppose(edit self, plan: Plan, index: Size, length: Whole) -> Bool {
  equation = plan.equations[index]
  if @knows_sizes_of(equation) { return @value_of(equation) == length }

  size = equation.only_unknown(size => @knows(size)) else return true
  match invert(equation.formula, size, length, edit @bindings, item: 0).inverse {
    :exactly(value) => @bind(size, value, Source { equation: index, item: 0 })
    :ambiguous => {}
    :impossible | :faulty(_) => return false
  }

  true
}

// No formula of an input has these sizes, so they can't lead to any other.
fn Draft.bind_broadcasts(edit self, signature: Signature, plan: Plan, arguments: [Argument]) {
  spec before = old self

  proved require plan.is_for(signature)
    and @is_for(signature, arguments)
    and arguments.size == signature.inputs.size
  claim @bindings.groups == before.bindings.groups and @bindings.ragged == before.bindings.ragged
  claim @open_groups == before.open_groups
  claim @sources.size == before.sources.size and @bindings.sizes.size == before.bindings.sizes.size
  claim @only_adds_ones(before, signature, arguments)
  claim every size in 0..@sources.size {
    if meaning.is_broadcast_size(signature.inputs, size)
        and meaning.has_a_length(size, signature.inputs, arguments) {
      @has_found(size)
    }
  }

  for index, equation in plan.equations {
    invariant every done in 0..index {
      @has_taken_broadcast(plan.equations[done], signature, arguments)
    }

    size = equation.formula.bare_size() else continue
    if plan.is_broadcast[size]
        and not @knows(size)
        and equation.length_count(signature, arguments) > 0 {
      @bind(size, 1, Source { equation: index, item: 0 })
    }
  }
}

pub fn Draft.knows(self, size: Size) -> Bool { @sources[size] is not none }

pub fn Draft.knows_sizes_of(self, equation: Equation) -> Bool {
  equation.sizes.all(size => @knows(size))
}

// Returns none if a size isn't known, or the formula has no value. It can't be one for each item.
pub fn Draft.value_of(self, equation: Equation) -> Int? {
  if not @knows_sizes_of(equation) { return none }
  equation.formula.evaluate(@bindings, item: 0) catch _ { return none }
}

pub fn Draft.is_complete(self) -> Bool {
  @open_groups.is_empty() and @sources.all(source => source is not none)
}

pub spec fn Draft.has_groups_of(self, equation: Equation) -> Bool {
  every node in equation.formula.nodes {
    node is not :product(group) or not @open_groups.has(group)
  }
}

// Whether all of an equation's names but its sizes have values. An open group has none, and nor
// does a ragged length that came from a list with another count.
pub fn Draft.can_use(
  self,
  equation: Equation,
  signature: Signature,
  arguments: [Argument],
) -> Bool {
  claim result
    == (equation.counts_match(signature, arguments, @bindings) and @has_groups_of(equation))

  axis = signature.inputs[equation.input].axes[equation.axis]
  counts_fit(axis, arguments[equation.input], @bindings)
    and equation.formula.nodes.all(
      node => node is not :product(group) or not @open_groups.has(group)
    )
}

fn Draft.bind(edit self, size: Size, value: Whole, source: Source) {
  @bindings.sizes[size] = value
  @sources[size] = source
}
