// Compares the library with the model on random signatures and calls.

import random
import shapes { Mismatch }
import ./blame
import ./model { Call, Part, Use, World }
import ./random_calls { arguments_of, random_call, world_of }

// Returns what the library gets wrong in a call, or else how the call ended.
fn verdict(call: Call) -> Text {
  (uses, everyone) = (call.all_uses(), call.everyone())
  worlds = model.worlds_that_fit(uses, everyone)
  is_solvable = worlds.any(world => model.is_fixed_one_at_a_time(uses, world))
  contract = shapes.compile(call.signature()) catch error {
    if is_solvable or not error.message.starts_with("can't solve") { return "WRONG: {error}" }
    return "not compiled"
  }

  solution = contract.solve(arguments_of(call)) catch mismatch {
    if flaw_in(mismatch, call, uses, worlds) is some(flaw) { return "WRONG: {flaw}: {mismatch}" }
    return "{mismatch.problems[0].cause}"
  }

  found = world_of(contract, solution)
  if not uses.all(each => each.fits(found)) { return "WRONG: the inputs don't fit" }
  if not model.stretches_no_further(uses, everyone, found) { return "WRONG: it stretched too far" }
  if worlds.any(world => world != found) { return "WRONG: it guessed" }
  if call.output_shape(found) != solution.outputs[0] { return "WRONG: the output differs" }
  "accepted"
}

// Returns what's wrong with a refusal, given the worlds in which all the inputs fit.
fn flaw_in(mismatch: Mismatch, call: Call, uses: [Use], worlds: [World]) -> Text? {
  for problem in mismatch.problems {
    if blame.arguments_needed(problem, call, uses) != problem.arguments {
      return "it shouldn't blame {problem.arguments}"
    }

    if problem.cause is :undetermined { continue }
    var left = model.worlds_that_fit(uses, problem.arguments, call.output)
    if problem.message.starts_with("output") {
      left.retain(world => call.output_shape(world) is not none)
    }

    if not left.is_empty() { return "{problem.arguments} can fit" }
  }

  var blamed = mismatch.problems.flat_map(problem => problem.arguments).sorted()
  blamed.dedup()
  if mismatch.arguments != blamed { return "its problems don't blame {mismatch.arguments}" }

  open = mismatch.problems.filter_map(problem => blame.open_size(problem))
  if not mismatch.problems.any(problem => problem.cause is :undetermined) { return none }
  if open.size != mismatch.problems.size { return "it mixes two kinds of problem" }
  for world in worlds {
    left_open = model.sizes_left_open(uses, world)
    for size, name in model.names {
      if open.has(size) and not left_open.has(size) { return "{name} is determined" }
      if not open.has(size) and world.sizes[size] != worlds[0].sizes[size] {
        return "{name} is open too"
      }
    }
  }

  none
}

fn checked_verdict(seed: u64) -> Text {
  var rng = random.new(seed)
  call = random_call(edit rng)
  result = verdict(call)
  if result.starts_with("WRONG") {
    panic("{call.signature()} with {call.inputs.map(input => input.lengths)}: {result}")
  }

  result
}

test "a random call ends as the model says" (seed: u64) { _ = checked_verdict(seed) }

test "the random calls end in every way that small numbers can" {
  set_time_limit(120s)
  var counts = Map<Text, Int>()
  for seed in 0..10_000 { counts.increment(checked_verdict(u64(seed))) }

  expect counts.size == 8 and counts.all((_, count) => count >= 20)
  expect (counts.get("accepted") else 0) >= 3_000
}

test "a solving order has each name once, after those that it's worked out from" {
  set_time_limit(120s)
  var rng = random.new(1), step_count = 0
  for _ in 0..3_000 {
    call = random_call(edit rng)
    contract = shapes.compile(call.signature()) catch _ { continue }
    uses = call.all_uses()
    var known = List<Text>()
    for line in contract.solving_order() {
      (name, places) = line.cut_text(" from ")
      known.push(name)
      for place in (places else panic("a line has a place")).split_text(" and ") {
        expect uses.first_where(each => each.place == place) is some(source)
          and names_in(source.part).has(name)
          and names_in(source.part).all(other => known.has(other))
      }
    }

    expect known.sorted() == Set.of(uses.flat_map(each => names_in(each.part))).keys().sorted()
    step_count += known.size
  }

  expect step_count >= 3_000
}

fn names_in(part: Part) -> List<Text> {
  var names = List<Text>()
  for size, name in model.names {
    if part.has(size) { names.push(name) }
  }

  for group, name in model.group_names {
    if part.is_group(group) or part.has_product(group) { names.push("*{name}") }
  }

  names
}

// This only shows that there's an answer or an explanation. large.tests checks what they are.
test "lengths of any size never cause a panic" (seed: u64, extremes: [Int; 4], rank_change: Int) {
  var rng = random.new(seed)
  var call = random_call(edit rng)
  for edit input in call.inputs {
    for edit length in input.lengths {
      if rng.below(2) == 0 { length = extremes[rng.below(4)] }
    }
  }

  if rank_change == 1 { call.inputs[0].lengths.push(1) }
  if rank_change == 2 { _ = call.inputs[0].lengths.pop() }

  contract = shapes.compile(call.signature()) catch _ { return }
  _ = contract.solve(arguments_of(call)) catch mismatch {
    expect not mismatch.problems.is_empty()
    return
  }
}

// Random text hardly ever compiles, but a signature with one slip in it often does.
test "a mistyped signature never causes a panic" {
  set_time_limit(120s)
  slips = "a g 0 _ ... # * + - / ( ) [ ] , : -> prod( é 9223372036854775807".words().list()
  var rng = random.new(1), solved_count = 0
  for _ in 0..20_000 {
    call = random_call(edit rng)
    text = call.signature()
    at = rng.below(text.size)
    mistyped = "{text[..at]}{slips[rng.below(slips.size)]}{text[at + rng.below(2)..]}"
    contract = shapes.compile(mistyped) catch _ { continue }
    _ = contract.solve(arguments_of(call)) catch _ { continue }
    solved_count += 1
  }

  expect solved_count >= 500
}
