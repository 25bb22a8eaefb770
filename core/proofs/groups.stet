// Why the broadcast of a group's runs is the group.

part of groups

spec fn stretches_to(lengths: [Int], wider: [Int]) -> Bool {
  lengths.size <= wider.size and every back in 0..lengths.size {
    from_end(lengths, back) == 1 or from_end(lengths, back) == from_end(wider, back)
  }
}

// Whether a group has all of a run's dimensions, and is only 1 where the run is.
spec fn is_as_wide(group: [Int], run: [Int]) -> Bool {
  run.size <= group.size
    and every back in 0..run.size { from_end(group, back) != 1 or from_end(run, back) == 1 }
}

spec fn count_at(at: Int, arguments: [Argument]) -> Int {
  argument = arguments.get(at) else return 0
  meaning.item_count(argument)
}

spec fn run_at(at: Int, item: Int, inputs: [Input], arguments: [Argument]) -> [Int] {
  input = inputs.get(at) else return []
  argument = arguments.get(at) else return []
  run_in(input, argument, item)
}

spec fn is_broadcast_of(
  group: [Int],
  sources: [Size],
  inputs: [Input],
  arguments: [Argument],
) -> Bool {
  every at in sources {
    every item in 0..count_at(at, arguments) {
      is_as_wide(group, run_at(at, item, inputs, arguments))
    }
  }
    and every back in 0..group.size {
      any at in sources {
        any item in 0..count_at(at, arguments) {
          from_end(run_at(at, item, inputs, arguments), back) == from_end(group, back)
        }
      }
    }
}

proof fn same_from_end(left: [Int], right: [Int]) {
  require left.size == right.size
    and every back in 0..left.size { from_end(left, back) == from_end(right, back) }
  claim left == right
}

proof fn run_stretches(input: Input, argument: Argument, group: Int, truth: Bindings) {
  require meaning.argument_matches(input, argument, truth) and meaning.has_group(input, group)
  claim every item in 0..meaning.item_count(argument) {
    truth.groups.get(group) is some(actual)
      and stretches_to(run_in(input, argument, item), actual)
      and (meaning.group_may_stretch(input) or run_in(input, argument, item) == actual)
  }
}

proof fn finds_the_fixed_run(
  lengths: [Whole],
  at: Int,
  group: Int,
  signature: Signature,
  arguments: [Argument],
) {
  require 0 <= at < signature.inputs.size and arguments.size == signature.inputs.size
  require meaning.has_group(signature.inputs[at], group)
    and not meaning.group_may_stretch(signature.inputs[at])
  require count_at(at, arguments) > 0 and lengths == run_at(at, 0, signature.inputs, arguments)
  claim is_found(lengths, group, signature, arguments)
}

// Without a use that can't stretch, a group that has only what the arguments give is the broadcast.
proof fn is_the_true_group(
  lengths: [Whole],
  uses: [Size],
  group: Int,
  inputs: [Input],
  arguments: [Argument],
  truth: Bindings,
) {
  require are_uses_of(uses, group, inputs) and is_broadcast_of(lengths, uses, inputs, arguments)
  require meaning.call_matches(inputs, arguments, truth) and 0 <= group < truth.groups.size
  require meaning.is_group_given(truth.groups[group], group, inputs, arguments)
  claim lengths == truth.groups[group]

  actual = truth.groups[group]

  // Every run stretches to the true group, and each of the two groups has only what some run gave
  // it. So they have the same rank, and the same length at each place from the end.
  prove every at in uses {
    every item in 0..count_at(at, arguments) {
      stretches_to(run_at(at, item, inputs, arguments), actual)
    }
  } by {
    run_stretches(inputs[at], arguments[at], group, truth)
  }

  prove lengths.size == 0 or from_end(lengths, lengths.size - 1) is not none
  prove actual.size == 0 or from_end(actual, actual.size - 1) is not none
  prove lengths.size == actual.size
  same_from_end(lengths, actual)
}

proof fn finds_the_broadcast(
  lengths: [Whole],
  uses: [Size],
  group: Int,
  signature: Signature,
  arguments: [Argument],
) {
  require are_uses_of(uses, group, signature.inputs)
  require every at in uses {
    count_at(at, arguments) == 0 or meaning.group_may_stretch(signature.inputs[at])
  }

  require is_broadcast_of(lengths, uses, signature.inputs, arguments)
  claim is_found(lengths, group, signature, arguments)

  prove every truth: Bindings {
    if is_solution(truth, signature, arguments)
        and 0 <= group < truth.groups.size
        and meaning.is_group_given(truth.groups[group], group, signature.inputs, arguments) {
      lengths == truth.groups[group]
    }
  } by {
    is_the_true_group(lengths, uses, group, signature.inputs, arguments, truth)
  }
}
