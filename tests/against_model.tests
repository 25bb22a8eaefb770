// Compares the library with the model on random signatures and calls.

import random { Rng }
import shapes { Argument, Contract, Mismatch, Solution }
import ./blame
import ./model { Call, Expr, Input, Part, Use, World }

// What a random signature may mention.
type Vocabulary { names: List<Size>, group_count: Size }

fn random_expr(edit rng: Rng, words: Vocabulary, depth: Int) -> Expr {
  if depth > 0 and rng.below(3) > 0 {
    sign = ['+', '-', '*', '*', '/'][rng.below(5)]
    left = random_expr(edit rng, words, depth - 1)
    return :binary(sign, left, random_expr(edit rng, words, depth - 1))
  }

  if words.group_count > 0 and rng.below(8) == 0 { return :product(rng.below(words.group_count)) }
  if rng.below(4) > 0 and rng.choice(words.names) is some(name) { return :name(name) }
  :number(rng.below(4))
}

// Returns an input that usually fits the world.
fn random_input(edit rng: Rng, words: Vocabulary, world: World, group: Size?) -> Input {
  var parts = List<Part>(), runs = List<List<Int>>()
  for _ in 0..rng.below(4) {
    expr = random_expr(edit rng, words, rng.below(3))
    may_stretch = rng.below(4) == 0
    if expr.value(world) is some(value) and value >= 0 {
      parts.push(:length(expr, may_stretch))
      runs.push([if may_stretch and rng.below(2) == 0 { 1 } else { value }])
    } else {
      parts.push(if rng.below(4) == 0 { :length(expr, may_stretch) } else { :any_length })
      runs.push([rng.below(3)])
    }
  }

  if group is not none or rng.below(8) == 0 {
    may_stretch = rng.below(2) > 0
    var run = copy world.groups[group else 0]
    if may_stretch {
      run = run[rng.below(run.size + 1)..].map(length => if rng.below(3) == 0 { 1 } else { length })
    }

    at = rng.below(parts.size + 1)
    parts.insert(at, if group is some(index) { :group(index, may_stretch) } else { :dots })
    runs.insert(at, run)
  }

  Input { parts, lengths: runs.flat_map(run => run) }
}

fn random_group(edit rng: Rng) -> List<Int> { List.filled_by(rng.below(3), _ => rng.below(4)) }

fn random_call(edit rng: Rng) -> Call {
  world = World {
    sizes: [rng.below(5), rng.below(5), rng.below(5)],
    groups: [random_group(edit rng), random_group(edit rng)],
  }

  var words = Vocabulary { names: [0, 1, 2], group_count: rng.below(3) }, inputs = List<Input>()
  for at in 0..max(words.group_count, 1) + rng.below(4) {
    choice = if at < words.group_count { at } else { rng.below(3) }
    group: Size? = if choice < words.group_count { choice } else { none }
    inputs.push(random_input(edit rng, words, world, group))
  }

  if rng.below(3) == 0 {
    inputs.push(Input {
      parts: [:length(:name(0), false)],
      lengths: [world.sizes[0]],
      is_size: true,
    })
  }

  rng.shuffle(edit inputs)

  // Some calls get a wrong length.
  edit lengths = inputs[rng.below(inputs.size)].lengths
  if rng.below(2) == 0 and not lengths.is_empty() {
    lengths[rng.below(lengths.size)] = rng.below(5)
  }

  words.names.retain(name => inputs.any(input => input.parts.any(part => part.has(name))))

  Call { inputs, output: random_expr(edit rng, words, 1) }
}

fn arguments_of(call: Call) -> List<Argument> {
  var arguments = List<Argument>()
  for input in call.inputs {
    arguments.push(
      if input.is_size and input.lengths is [size] { :size(size) } else { :shape(input.lengths) }
    )
  }

  arguments
}

// Returns what the library gets wrong in a call, or else how the call ended.
fn verdict(call: Call) -> Text {
  var uses = List<Use>()
  for at in 0..call.inputs.size {
    uses.append(call.uses_in(at) else panic("a random input has the right rank"))
  }

  everyone = List.filled_by(call.inputs.size, at => Size(at))
  worlds = model.worlds_that_fit(uses, everyone)
  is_solvable = worlds.any(world => model.is_fixed_one_at_a_time(uses, world))
  contract = shapes.compile(call.signature()) catch error {
    if is_solvable or not error.message.starts_with("can't solve") { return "WRONG: {error}" }
    return "not compiled"
  }

  solution = contract.solve(arguments_of(call)) catch mismatch {
    if flaw_in(mismatch, call, uses, worlds) is some(flaw) { return "WRONG: {flaw}: {mismatch}" }
    return "{mismatch.problems[0].cause}"
  }

  found = world_of(contract, solution)
  if not uses.all(each => each.fits(found)) { return "WRONG: the inputs don't fit" }
  if not model.stretches_no_further(uses, everyone, found) { return "WRONG: it stretched too far" }
  if worlds.any(world => world != found) { return "WRONG: it guessed" }
  if call.output_shape(found) != solution.outputs[0] { return "WRONG: the output differs" }
  "accepted"
}

// Returns what's wrong with a refusal, given the worlds in which all the inputs fit.
fn flaw_in(mismatch: Mismatch, call: Call, uses: [Use], worlds: [World]) -> Text? {
  for problem in mismatch.problems {
    if blame.arguments_needed(problem, call, uses) != problem.arguments {
      return "it shouldn't blame {problem.arguments}"
    }

    if problem.cause is :undetermined { continue }
    var left = model.worlds_that_fit(uses, problem.arguments, call.output)
    if problem.message.starts_with("output") {
      left.retain(world => call.output_shape(world) is not none)
    }

    if not left.is_empty() { return "{problem.arguments} can fit" }
  }

  var blamed = mismatch.problems.flat_map(problem => problem.arguments).sorted()
  blamed.dedup()
  if mismatch.arguments != blamed { return "its problems don't blame {mismatch.arguments}" }

  open = mismatch.problems.filter_map(problem => blame.open_size(problem))
  if not mismatch.problems.any(problem => problem.cause is :undetermined) { return none }
  if open.size != mismatch.problems.size { return "it mixes two kinds of problem" }
  for world in worlds {
    left_open = model.sizes_left_open(uses, world)
    for size, name in model.names {
      if open.has(size) and not left_open.has(size) { return "{name} is determined" }
      if not open.has(size) and world.sizes[size] != worlds[0].sizes[size] {
        return "{name} is open too"
      }
    }
  }

  none
}

fn world_of(contract: Contract, solution: Solution) -> World {
  var world = World { sizes: [0, 0, 0], groups: [[], []] }
  for at, name in contract.size_names() {
    world.sizes[model.names.find(name) else panic("the model has that name")] = solution.sizes[at]
  }

  for at, name in contract.group_names() {
    group = model.group_names.find(name) else panic("the model has that group")
    world.groups[group] = solution.groups[at].map(length => Int(length))
  }

  world
}

fn checked_verdict(seed: u64) -> Text {
  var rng = random.new(seed)
  call = random_call(edit rng)
  result = verdict(call)
  if result.starts_with("WRONG") {
    panic("{call.signature()} with {call.inputs.map(input => input.lengths)}: {result}")
  }

  result
}

test "a random call ends as the model says" (seed: u64) { _ = checked_verdict(seed) }

test "the random calls end in every way that small numbers can" {
  set_time_limit(120s)
  var counts = Map<Text, Int>()
  for seed in 0..10_000 { counts.increment(checked_verdict(u64(seed))) }

  expect counts.size == 8 and counts.all((_, count) => count >= 20)
  expect (counts.get("accepted") else 0) >= 3_000
}

// The model can't search this far, so this only shows that there's an answer or an explanation.
test "lengths of any size never cause a panic" (seed: u64, extremes: [Int; 4], rank_change: Int) {
  var rng = random.new(seed)
  var call = random_call(edit rng)
  for edit input in call.inputs {
    for edit length in input.lengths {
      if rng.below(2) == 0 { length = extremes[rng.below(4)] }
    }
  }

  if rank_change == 1 { call.inputs[0].lengths.push(1) }
  if rank_change == 2 { _ = call.inputs[0].lengths.pop() }

  contract = shapes.compile(call.signature()) catch _ { return }
  _ = contract.solve(arguments_of(call)) catch mismatch {
    expect not mismatch.problems.is_empty()
    return
  }
}
