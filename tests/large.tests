// Tries lengths that are too large for the model to search. Each call is made from sizes that the
// test chose, so it knows what the answer has to be.

import big { Integer }
import random { Rng }
import shapes
import ./blame
import ./model { Call, Expr, Input, Use, World }
import ./random_calls { arguments_of, random_call_in, world_of }

const largest = Int.max_value()

// These are on each side of where a cube, a square, a product and a sum begin to overflow.
const edges: List<Int> = [
  0,
  1,
  2,
  3,
  (1 << 21) - 1,
  1 << 21,
  1 << 31,
  3_037_000_499,
  3_037_000_500,
  1 << 32,
  largest / 2,
  1 << 62,
  largest - 1,
  largest,
]

fn large_size(edit rng: Rng) -> Int {
  if rng.below(2) == 0 { edges[rng.below(edges.size)] } else { rng.below(largest >> rng.below(63)) }
}

fn large_world(edit rng: Rng) -> World {
  var world = World { sizes: [0, 0, 0], groups: [[], []] }
  for edit size in world.sizes { size = large_size(edit rng) }
  for edit group in world.groups {
    group = List.filled_by(rng.below(5), _ => large_size(edit rng))
  }

  world
}

// Returns the cause of each problem, so there are none if the call is accepted.
fn causes_of(call: Call) -> List<Text> {
  _ = shapes.compile(call.signature()).solve(arguments_of(call)) catch shapes.Mismatch(mismatch) {
    return mismatch.problems.map(problem => "{problem.cause}")
  }

  []
}

fn mentions(expr: Expr, name: Size) -> Int {
  :binary(_, left, right) = expr else return if expr == :name(name) { 1 } else { 0 }
  mentions(left, name) + mentions(right, name)
}

fn only_grows(expr: Expr) -> Bool {
  :binary(sign, left, right) = expr else return true
  sign is '+' | '*' and only_grows(left) and only_grows(right)
}

// Returns a formula's value as a numerator and a denominator, with one of its sizes raised by 1.
fn next_fraction(expr: Expr, name: Size, world: World) -> (Integer, Integer) {
  if expr is :binary('⌊' | '⌈', _, _) {
    return (
      Integer.from_int(expr.value(world) else panic("it fits the world")),
      Integer.from_int(1),
    )
  }

  :binary(sign, left, right) = expr else {
    leaf = Integer.from_int(expr.value(world) else panic("the formula fits the world"))
    return (leaf.add_int(mentions(expr, name)), Integer.from_int(1))
  }

  (a, b) = next_fraction(left, name, world)
  (c, d) = next_fraction(right, name, world)
  match sign {
    '+' => (a.mul(d).add(c.mul(b)), b.mul(d))
    '-' => (a.mul(d).sub(c.mul(b)), b.mul(d))
    '*' => (a.mul(c), b.mul(d))
    else => (a.mul(d), b.mul(c))
  }
}

// A formula that has a size just once, or only adds and multiplies, either ignores that size or
// never gives the same length twice. So one more try tells which.
fn surely_fixes(each: Use, expr: Expr, name: Size, world: World) -> Bool {
  if expr.rounds(name) { return is_alone_on_its_step(expr, name, world) }

  (over, under) = next_fraction(expr, name, world)
  (mentions(expr, name) == 1 or only_grows(expr)) and over != under.mul_int(each.lengths[0])
}

// A rounded formula that has a size just once, and has neither a plain division nor the size in a
// divisor, only rises or only falls. So it's enough to try the size's neighbors.
fn is_alone_on_its_step(expr: Expr, name: Size, world: World) -> Bool {
  mentions(expr, name) == 1 and is_staircase(expr, name) and [-1, 1].all(step => {
    var beside = copy world
    beside.sizes[name] = world.sizes[name].checked_add(step) else return false
    beside.sizes[name] < 0 or (expr.value(beside) is some(value) and value != expr.value(world))
  })
}

fn is_staircase(expr: Expr, name: Size) -> Bool {
  :binary(sign, left, right) = expr else return true
  if sign == '/' or (sign is '⌊' | '⌈' and right.has(name)) { return false }
  is_staircase(left, name) and is_staircase(right, name)
}

// Checks a call that fits the world, and returns how it ended.
fn check_good_call(call: Call, world: World) -> Text {
  uses = call.all_uses()
  open = model.sizes_not_reached(uses, (each, expr, name) => surely_fixes(each, expr, name, world))
  contract = shapes.compile(Call { ..call, output: :number(0) }.signature()) catch _ {
    expect model.has_unsolvable_group(uses) or not open.is_empty()
    return "not compiled"
  }

  solution = contract.solve(arguments_of(call)) catch mismatch {
    for problem in mismatch.problems {
      expect blame.open_size(problem) is some(size) and open.has(size)
      expect blame.arguments_needed(problem, call, uses) == problem.arguments
    }

    return "undetermined"
  }

  found = world_of(contract, solution)
  expect uses.all(each => each.fits(found))
  expect model.stretches_no_further(uses, call.everyone(), found)
  for name, size in world.sizes {
    expect found.sizes[name] == size or model.broadcast_uses(uses, name) is not none
  }

  for group, lengths in world.groups {
    expect found.groups[group] == lengths or model.is_group_broadcast(uses, group)
  }

  // An output's length has the problems that a stretched 1 would, and its elements may overflow.
  var expected = cause_for(call.output, true, 1, found)
  if expected is none and call.output_shape(found) is none { expected = "overflow" }
  expect causes_of(call).join(", ") == (expected else "")
  expected else "accepted"
}

fn cause_for(expr: Expr, may_stretch: Bool, length: Int, world: World) -> Text? {
  value = expr.work_out(world) catch fault { return "{fault}" }
  if may_stretch and length == 1 {
    return if value < 0 { "negative" } else { none }
  }

  if value != length { "disagreement" } else { none }
}

fn try_good_call(seed: u64, may_round: Bool) -> Text? {
  var rng = random.new(seed)
  world = large_world(edit rng)
  call = random_call_in(edit rng, world, may_round)
  if call.all_uses().all(each => each.fits(world)) { check_good_call(call, world) } else { none }
}

test "a good call with large lengths gets its sizes back" (seed: u64, may_round: Bool) {
  _ = try_good_call(seed, may_round)
}

test "the good calls end in every way that they can" {
  set_time_limit(120s)
  may_round = each(false, true)
  var counts = Map<Text, Int>()
  for seed in 0..10_000 {
    counts.increment(try_good_call(u64(seed), may_round) else continue)
  }

  expect counts.size == 7 and counts.all((_, count) => count >= 20)
  expect (counts.get("accepted") else 0) >= 3_000
}

test "once every name is given, each problem has the cause that exact arithmetic finds" {
  set_time_limit(120s)
  may_round = each(false, true)
  var rng = random.new(1), seen = Set<Text>()
  for _ in 0..3_000 {
    var world = large_world(edit rng)
    var call = Call { ..random_call_in(edit rng, world, may_round), output: :number(0) }
    world.sizes[rng.below(3)] = large_size(edit rng)
    call.inputs.retain(input => not input.is_size)
    for name, size in world.sizes {
      call.inputs.push(Input {
        parts: [:length(:name(name), false)],
        lengths: [size],
        is_size: true,
      })
    }

    for group, lengths in world.groups {
      call.inputs.push(Input { parts: [:group(group, false)], lengths })
    }

    expected = call.all_uses().filter_map(each => {
      :length(expr, may_stretch) = each.part else return none
      cause_for(expr, may_stretch, each.lengths[0], world)
    })

    expect causes_of(call) == expected
    seen.extend(expected)
  }

  expect seen.size == 5
}

// Solves a contract for `x: [FORMULA], b, c, d`, given x's length and those three sizes. Returns
// the formula's unknown or else the refusal's causes, which have to be as `by_hand` has them.
fn checked_answer(
  contract: shapes.Contract,
  numbers: [Int],
  by_hand: fn(Int, Int, Int, Int) -> Text,
) -> Text {
  [length, b, c, d] = numbers else panic("there are four")
  arguments: List<shapes.Argument> = [:shape([length]), :size(b), :size(c), :size(d)]
  found = {
    "{contract.solve(arguments).sizes[0]}"
  } catch mismatch {
    mismatch.problems.map(problem => "{problem.cause}").join(", ")
  }

  expect found == by_hand(length, b, c, d)
  found
}

// Solves (n - b) * c / d = length by hand.
fn solved_by_hand(length: i128, b: i128, c: i128, d: i128) -> Text {
  if d == 0 { return "division_by_zero" }
  if c == 0 {
    return if length == 0 { "undetermined" } else { "no_solution" }
  }

  if length * d % c != 0 { return "no_solution" }
  n = length * d / c + b
  if length * d > largest or n > largest { "overflow" } else { "{n}" }
}

test "solving for a size reports an overflow just when its true answer has one" {
  set_time_limit(120s)
  contract = shapes.compile("x: [(n - b) * c / d], b, c, d")
  for code in 0..edges.size.pow(4) {
    numbers = List.filled_by(4, at => edges[code / edges.size.pow(at) % edges.size])
    _ = checked_answer(contract, numbers, (length, b, c, d) => solved_by_hand(length, b, c, d))
  }
}

// Solves floor((n - b) * c / d) = length by hand, or the same with ceil.
fn rounded_by_hand(word: Str, length: i128, b: i128, c: i128, d: i128) -> Text {
  if d == 0 { return "division_by_zero" }
  if c == 0 {
    return if length == 0 { "undetermined" } else { "no_solution" }
  }

  // The dividend is one of the d numbers from `least` up, and so n - b is from `first` to `last`.
  least = if word == "floor" { length * d } else { length * d - d + 1 }
  first = max(if least > 0 { (least + c - 1) / c } else { least / c }, -b)
  last = (least + d - 1) / c
  if first != last {
    return if first < last { "undetermined" } else { "no_solution" }
  }

  if first * c > largest or first + b > largest { "overflow" } else { "{first + b}" }
}

test "a size inside a rounding is solved just when it has one answer, however large" {
  set_time_limit(120s)
  word = each("floor", "ceil")
  contract = shapes.compile("x: [{word}((n - b) * c / d)], b, c, d")
  var rng = random.new(1), solved_count = 0
  for _ in 0..5_000 {
    numbers = List.filled_by(4, _ => large_size(edit rng))
    found =
      checked_answer(contract, numbers, (length, b, c, d) => rounded_by_hand(word, length, b, c, d))
    if found[0].is_digit() { solved_count += 1 }
  }

  expect solved_count >= 100
}
