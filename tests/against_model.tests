// Compares the library with the model on random signatures and calls.

import random { Rng }
import shapes { Mismatch, Problem, Solution }
import ./blame
import ./model { Call, Part, Use, World }
import ./random_calls { arguments_of, random_call, random_list_call, world_of }

// Returns what the library gets wrong in a call, or else how the call ended.
fn verdict(call: Call) -> Text {
  (uses, everyone) = (call.all_uses(), call.everyone())
  worlds = if call.has_uneven_lists() { [] } else { model.worlds_that_fit(uses, everyone) }
  is_solvable = worlds.any(world => model.is_fixed_one_at_a_time(uses, world))
  contract = shapes.compile(call.signature()) catch error {
    if is_solvable or not error.message.starts_with("can't solve") { return "WRONG: {error}" }
    return "not compiled"
  }

  solution = contract.solve(arguments_of(call)) catch mismatch {
    if flaw_in(mismatch, call, uses, worlds) is some(flaw) { return "WRONG: {flaw}: {mismatch}" }
    return "{mismatch.problems[0].cause}"
  }

  found = world_of(contract, solution)
  if call.has_uneven_lists() { return "WRONG: the lists differ in count" }
  if not uses.all(each => each.fits(found)) { return "WRONG: the inputs don't fit" }
  for at, name in contract.ragged_names() {
    numbers = call.ragged()[model.ragged_names.find(name) else panic("the model has that name")]
    if numbers != solution.ragged[at] { return "WRONG: ~{name} differs" }
  }

  if not model.stretches_no_further(uses, everyone, found) { return "WRONG: it stretched too far" }
  if worlds.any(world => world != found) { return "WRONG: it guessed" }
  if call.output_shape(found) != solution.outputs[0] { return "WRONG: the output differs" }
  "accepted"
}

// Returns what's wrong with a refusal, given the worlds in which all the inputs fit.
fn flaw_in(mismatch: Mismatch, call: Call, uses: [Use], worlds: [World]) -> Text? {
  if not blame.have_right_positions(mismatch.problems, uses) { return "its positions are wrong" }
  if call.has_uneven_lists() != mismatch.problems.any(problem => is_about_counts(problem)) {
    return "it's wrong about the lists' counts"
  }

  for problem in mismatch.problems {
    if is_about_counts(problem) {
      is_tied = [0, 1].any(name => problem.arguments.all(at => call.tied_by(name).has(at)))
      if is_tied and call.is_uneven(problem.arguments) { continue }
      return "{problem.arguments} can have their counts"
    }

    if blame.arguments_needed(problem, call, uses) != problem.arguments {
      return "it shouldn't blame {problem.arguments}"
    }

    if problem.cause is :undetermined { continue }
    var left = model.worlds_that_fit(uses, problem.arguments, call.plain_output())
    if problem.message.starts_with("output") {
      left.retain(world => call.output_shape(world) is not none)
    }

    if not left.is_empty() { return "{problem.arguments} can fit" }
  }

  var blamed = mismatch.problems.flat_map(problem => problem.arguments).sorted()
  blamed.dedup()
  if mismatch.arguments != blamed { return "its problems don't blame {mismatch.arguments}" }

  open = mismatch.problems.filter_map(problem => blame.open_size(problem))
  if not mismatch.problems.any(problem => problem.cause is :undetermined) { return none }
  open_groups = mismatch.problems.filter_map(problem => blame.open_group(problem))
  if open.size + open_groups.size != mismatch.problems.size {
    return "it mixes two kinds of problem"
  }

  if model.groups_left_open(uses) != open_groups.sorted() { return "other groups are open" }
  for world in worlds {
    left_open = model.sizes_left_open(uses, world)
    for size, name in model.names {
      if open.has(size) and not left_open.has(size) { return "{name} is determined" }
      if not open.has(size) and world.sizes[size] != worlds[0].sizes[size] {
        return "{name} is open too"
      }
    }
  }

  none
}

fn is_about_counts(problem: Problem) -> Bool { problem.message.contains("though they share") }

fn random_call_with(edit rng: Rng, has_lists: Bool, may_round: Bool) -> Call {
  if has_lists { random_list_call(edit rng, may_round) } else { random_call(edit rng, may_round) }
}

fn checked_verdict(seed: u64, has_lists: Bool, may_round: Bool) -> Text {
  var rng = random.new(seed)
  call = random_call_with(edit rng, has_lists, may_round)
  result = verdict(call)
  if result.starts_with("WRONG") {
    panic(
      "{call.signature()} with {call.inputs.map(input => (input.lengths, input.items))}: {result}"
    )
  }

  result
}

test "a random call ends as the model says" (seed: u64) {
  for has_lists in [false, true] {
    for may_round in [false, true] { _ = checked_verdict(seed, has_lists, may_round) }
  }
}

test "the random calls end in every way that small numbers can" {
  set_time_limit(120s)
  (has_lists, may_round) = (each(false, true), each(false, true))
  seed_count = if may_round { 12_000 } else { 10_000 }
  var counts = Map<Text, Int>()
  for seed in 0..seed_count {
    counts.increment(checked_verdict(u64(seed), has_lists, may_round))
  }

  expect counts.size == 8 and counts.all((_, count) => count >= 20)
  expect (counts.get("accepted") else 0) >= 3_000
}

test "a solving order has each name once, after those that it's worked out from" {
  set_time_limit(120s)
  var rng = random.new(1), step_count = 0
  for _ in 0..3_000 {
    call = random_call(edit rng)
    contract = shapes.compile(call.signature()) catch _ { continue }
    uses = call.all_uses()
    var known = List<Text>()
    for line in contract.solving_order() {
      (name, places) = line.cut_text(" from ")
      known.push(name)
      for place in (places else panic("a line has a place")).split_text(" and ") {
        expect uses.first_where(each => each.place == place) is some(source)
          and names_in(source.part).has(name)
          and names_in(source.part).all(other => known.has(other))
      }
    }

    expect known.sorted() == Set.of(uses.flat_map(each => names_in(each.part))).keys().sorted()
    step_count += known.size
  }

  expect step_count >= 3_000
}

fn names_in(part: Part) -> List<Text> {
  var names = List<Text>()
  for size, name in model.names {
    if part.has(size) { names.push(name) }
  }

  for group, name in model.group_names {
    if part.is_group(group) or part.has_product(group) { names.push("*{name}") }
  }

  names
}

// This only shows that there's an answer or an explanation. large.tests checks what they are.
test "lengths of any size never cause a panic" (seed: u64, extremes: [Int; 4], rank_change: Int) {
  var rng = random.new(seed)
  var call = random_call(edit rng, may_round: each(false, true))
  for edit input in call.inputs {
    for edit length in input.lengths {
      if rng.below(2) == 0 { length = extremes[rng.below(4)] }
    }
  }

  if rank_change == 1 { call.inputs[0].lengths.push(1) }
  if rank_change == 2 { _ = call.inputs[0].lengths.pop() }

  contract = shapes.compile(call.signature()) catch _ { return }
  _ = contract.solve(arguments_of(call)) catch mismatch {
    expect not mismatch.problems.is_empty()
    return
  }
}

test "nor do they in lists, and the items' order never matters" (seed: u64, extremes: [Int; 4]) {
  var rng = random.new(seed)
  var call = random_list_call(edit rng, may_round: each(false, true))
  for edit input in call.inputs {
    for edit item in input.items {
      for edit length in item {
        if rng.below(4) == 0 { length = extremes[rng.below(4)] }
      }

      if rng.below(20) == 0 { item.push(1) }
    }
  }

  _ = answer_in_any_order(edit rng, call)
}

test "reordering a list's items changes no answer" {
  set_time_limit(120s)
  may_round = each(false, true)
  var rng = random.new(1), accepted_count = 0
  for _ in 0..14_000 {
    call = random_list_call(edit rng, may_round)
    if answer_in_any_order(edit rng, call) is not none { accepted_count += 1 }
  }

  expect accepted_count >= 3_000
}

// Expects the same answer once the items are shuffled. Lists with ragged lengths keep in step.
fn answer_in_any_order(edit rng: Rng, call: Call) -> Solution? {
  var order: List<Size> = [0, 1, 2], shuffled = copy call
  rng.shuffle(edit order)
  for at, edit input in shuffled.inputs {
    if call.tied_by(0).has(at) or call.tied_by(1).has(at) {
      input.items = order.filter_map(item => call.inputs[at].items.get(item))
    } else {
      rng.shuffle(edit input.items)
    }
  }

  answer = answer_to(call)
  expect answer_to(shuffled) == answer
  answer
}

// Leaves out the ragged lengths, which follow the items.
fn answer_to(call: Call) -> Solution? {
  contract = shapes.compile(call.signature()) catch _ { return none }
  solution = contract.solve(arguments_of(call)) catch _ { return none }
  Solution { ..solution, ragged: [] }
}

// Random text hardly ever compiles, but a signature with one slip in it often does.
test "a mistyped signature never causes a panic" {
  set_time_limit(120s)
  slips = "a g t 0 _ ... # ~ * + - / ( ) [ ] , : -> of prod( sum( max( floor( ceil( é 9223372036854775807".words()
    .list()
  (has_lists, may_round) = (each(false, true), each(false, true))
  var rng = random.new(1), solved_count = 0
  for _ in 0..40_000 {
    call = random_call_with(edit rng, has_lists, may_round)
    text = call.signature()
    at = rng.below(text.size)
    mistyped = "{text[..at]}{slips[rng.below(slips.size)]}{text[at + rng.below(2)..]}"
    contract = shapes.compile(mistyped) catch _ { continue }
    _ = contract.solve(arguments_of(call)) catch _ { continue }
    solved_count += 1
  }

  expect solved_count >= 500
}
