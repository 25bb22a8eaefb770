// Finds each group's lengths, from the arguments that have it.

import ./formula { Bindings, Whole }
import ./meaning { from_end, is_solution, run_in }
import ./plan { Plan, are_uses_of, has_fixed_use }
import ./signature { Argument, Input, Signature }

part proofs/groups

spec fn fits_every_run(lengths: [Int], group: Int, inputs: [Input], arguments: [Argument]) -> Bool {
  every at, input in inputs {
    every item in 0..count_at(at, arguments) {
      if meaning.has_group(input, group) {
        meaning.group_may_stretch(input)
          and stretches_to(run_at(at, item, inputs, arguments), lengths)
      }
    }
  }
}

// Whether the lengths all come from the arguments, and are the group's in every solution. A
// broadcast may be wider in some solutions, but not in one whose lengths also come from the
// arguments. An open group may be anything, but the broadcast of the lengths that it has fits them.
spec fn is_found(
  lengths: [Whole],
  group: Int,
  signature: Signature,
  arguments: [Argument],
) -> Bool {
  meaning.is_group_given(lengths, group, signature.inputs, arguments) and every truth: Bindings {
    if is_solution(truth, signature, arguments)
        and truth.groups.get(group) is some(actual)
        and actual != lengths {
      if meaning.is_group_open(group, signature.inputs, arguments) {
        fits_every_run(lengths, group, signature.inputs, arguments)
      } else {
        meaning.is_broadcast_group(signature.inputs, group)
          and not meaning.is_group_given(actual, group, signature.inputs, arguments)
      }
    }
  }
}

pub spec fn are_found(groups: [List<Whole>], signature: Signature, arguments: [Argument]) -> Bool {
  groups.size == signature.group_names.size
    and every group, lengths in groups { is_found(lengths, group, signature, arguments) }
}

// A run that fits in some solution fits the groups that were found, even those that are open.
pub proof fn fits_the_found(
  found: Bindings,
  at: Int,
  signature: Signature,
  arguments: [Argument],
  truth: Bindings,
) {
  spec (input, argument) = (signature.inputs[at], arguments[at])

  require are_found(found.groups, signature, arguments) and 0 <= at < signature.inputs.size
  require meaning.is_meant(truth, signature, arguments)

  claim every item in 0..meaning.item_count(argument) {
    meaning.item_run_matches(input, argument, item, found)
  } by {
    meaning.matches_by_parts(input, argument, truth)
    prove meaning.item_run_matches(input, argument, item, truth)
    if input.variadic is some(part) and part.group is some(group) {
      prove group < truth.groups.size and is_found(found.groups[group], group, signature, arguments)
      if truth.groups[group] != found.groups[group] {
        prove fits_every_run(found.groups[group], group, signature.inputs, arguments)
        prove stretches_to(run_at(at, item, signature.inputs, arguments), found.groups[group])
      }
    }
  }
}

pub fn find(signature: Signature, plan: Plan, arguments: [Argument]) -> List<List<Whole>> {
  proved require plan.is_for(signature) and meaning.are_admitted(signature.inputs, arguments)
  claim are_found(result, signature, arguments)

  var groups = List<List<Whole>>()
  for group, uses in plan.group_uses {
    invariant groups.size == group
      and every done, lengths in groups { is_found(lengths, done, signature, arguments) }

    if fixed_source(uses, signature.inputs, arguments) is some(at) {
      lengths = signature.inputs[at].variadic_lengths(arguments[at], 0).map(length => Whole(length))
      proof finds_the_fixed_run(lengths, at, group, signature, arguments)
      groups.push(lengths)
    } else {
      lengths = broadcast_of(uses, signature.inputs, arguments)
      proof finds_the_broadcast(lengths, uses, group, signature, arguments)
      groups.push(lengths)
    }
  }

  groups
}

// Returns the first of a group's uses that can't stretch, and isn't an empty list. Its first item
// gives the group.
pub fn fixed_source(uses: [Size], inputs: [Input], arguments: [Argument]) -> Size? {
  uses.first_where(at => not inputs[at].group_may_stretch() and arguments[at].item_count() > 0)
}

pub spec fn are_left_open(open: [Size], signature: Signature, arguments: [Argument]) -> Bool {
  every group in open { group < signature.group_names.size }
    and every group in 0..signature.group_names.size {
      open.has(group) == meaning.is_group_open(group, signature.inputs, arguments)
    }
}

// Returns the groups that empty lists leave with nothing to fix them.
pub fn left_open(signature: Signature, plan: Plan, arguments: [Argument]) -> List<Size> {
  proved require plan.is_for(signature) and arguments.size == signature.inputs.size
  claim are_left_open(result, signature, arguments)

  var open = List<Size>()
  for group, uses in plan.group_uses {
    is_open = has_no_source(uses, signature.inputs, arguments)
    if is_open { open.push(group) }
  }

  open
}

fn has_no_source(uses: [Size], inputs: [Input], arguments: [Argument]) -> Bool {
  claim every group: Int {
    if are_uses_of(uses, group, inputs)
        and arguments.size == inputs.size
        and (has_fixed_use(uses, inputs) or meaning.is_broadcast_group(inputs, group)) {
      result == meaning.is_group_open(group, inputs, arguments)
    }
  }

  if fixed_source(uses, inputs, arguments) is not none { return false }
  is_broadcast = uses.all(at => inputs[at].group_may_stretch())
  not is_broadcast or uses.all(at => arguments[at].item_count() == 0)
}

fn broadcast_of(sources: [Size], inputs: [Input], arguments: [Argument]) -> List<Whole> {
  claim is_broadcast_of(result, sources, inputs, arguments)

  var group = List<Whole>()
  for at in sources {
    for item in 0..arguments[at].item_count() {
      widen(edit group, inputs[at].variadic_lengths(arguments[at], item))
    }
  }

  group
}

// Widens a group so that the lengths stretch to it. Where they can't, the group's length stays.
fn widen(edit group: List<Whole>, lengths: [Int]) {
  claim group.size == max(old group.size, lengths.size)
  claim every back in 0..group.size {
    before = from_end(old group, back) else 1
    from_end(group, back) == if before == 1 { from_end(lengths, back) else 1 } else { before }
  }

  if lengths.size > group.size {
    group = List<Whole>.filled(lengths.size - group.size, 1) + group
  }

  offset = group.size - lengths.size
  for at, length in lengths {
    if group[offset + at] == 1 { group[offset + at] = length }
  }
}
