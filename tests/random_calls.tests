// Makes random calls for the model, and passes them to the library.

import random { Rng }
import shapes { Argument, Contract, Solution }
import ./model { Call, Expr, Input, Part, Reading, World }

// What a random signature may mention.
type Vocabulary {
  names: List<Size>,
  group_count: Size,
  may_round: Bool,
  readings: List<(Size, Reading)> = [],
}

fn random_expr(edit rng: Rng, words: Vocabulary, depth: Int) -> Expr {
  if depth > 0 and rng.below(3) > 0 {
    sign = ['+', '-', '*', '*', '/', '⌊', '⌈'][rng.below(if words.may_round { 7 } else { 5 })]
    left = random_expr(edit rng, words, depth - 1)
    return :binary(sign, left, random_expr(edit rng, words, depth - 1))
  }

  if not words.readings.is_empty() and rng.below(4) == 0 {
    (name, reading) = words.readings[rng.below(words.readings.size)]
    return :ragged(name, reading)
  }

  if words.group_count > 0 and rng.below(8) == 0 { return :product(rng.below(words.group_count)) }
  if rng.below(4) > 0 and rng.choice(words.names) is some(name) { return :name(name) }
  :number(rng.below(4))
}

// Returns an input that usually fits the world.
fn random_input(edit rng: Rng, words: Vocabulary, world: World, group: Size?) -> Input {
  var parts = List<Part>(), runs = List<List<Int>>()
  for _ in 0..rng.below(4) {
    expr = random_expr(edit rng, words, rng.below(3))
    may_stretch = rng.below(4) == 0
    if expr.value(world) is some(value) and value >= 0 {
      parts.push(:length(expr, may_stretch))
      runs.push([if may_stretch and rng.below(2) == 0 { 1 } else { value }])
    } else {
      parts.push(if rng.below(4) == 0 { :length(expr, may_stretch) } else { :any_length })
      runs.push([rng.below(3)])
    }
  }

  if group is not none or rng.below(8) == 0 {
    may_stretch = rng.below(2) > 0
    var run = copy world.groups[group else 0]
    if may_stretch { run = stretched(edit rng, run) }

    at = rng.below(parts.size + 1)
    parts.insert(at, if group is some(index) { :group(index, may_stretch) } else { :dots })
    runs.insert(at, run)
  }

  Input { parts, lengths: runs.flat_map(run => run) }
}

// Returns lengths that stretch to a group.
fn stretched(edit rng: Rng, group: [Int]) -> List<Int> {
  group[rng.below(group.size + 1)..].map(length => if rng.below(3) == 0 { 1 } else { length })
}

fn random_group(edit rng: Rng) -> List<Int> { List.filled_by(rng.below(3), _ => rng.below(4)) }

fn random_world(edit rng: Rng) -> World {
  World {
    sizes: [rng.below(5), rng.below(5), rng.below(5)],
    groups: [random_group(edit rng), random_group(edit rng)],
  }
}

// Returns a call whose sizes are small enough for the model to search.
pub fn random_call(edit rng: Rng, may_round: Bool = false) -> Call {
  world = random_world(edit rng)
  var call = random_call_in(edit rng, world, may_round)

  // Some calls get a wrong length.
  spoil_shape(edit rng, edit call.inputs[rng.below(call.inputs.size)].lengths)
  call
}

// Returns a call that usually fits the world.
pub fn random_call_in(edit rng: Rng, world: World, may_round: Bool = false) -> Call {
  var words = Vocabulary { names: [0, 1, 2], group_count: rng.below(3), may_round }
  var inputs = List<Input>()
  for at in 0..max(words.group_count, 1) + rng.below(4) {
    choice = if at < words.group_count { at } else { rng.below(3) }
    group: Size? = if choice < words.group_count { choice } else { none }
    inputs.push(random_input(edit rng, words, world, group))
  }

  if rng.below(3) == 0 {
    inputs.push(Input {
      parts: [:length(:name(0), false)],
      lengths: [world.sizes[0]],
      is_size: true,
    })
  }

  rng.shuffle(edit inputs)

  words.names.retain(name => inputs.any(input => input.parts.any(part => part.has(name))))

  Call { inputs, output: random_expr(edit rng, words, 1) }
}

// Returns a call with lists, whose sizes are small enough for the model to search.
pub fn random_list_call(edit rng: Rng, may_round: Bool = false) -> Call {
  world = random_world(edit rng)
  count = rng.below(4)
  ragged = List.filled_by(rng.below(3), _ => List.filled_by(count, _ => rng.below(4)))
  var words = Vocabulary { names: [0, 1, 2], group_count: rng.below(3), may_round }
  var inputs = List<Input>()
  for name in 0..ragged.size { words.readings += [(name, :sum), (name, :max)] }

  for at in 0..max(max(words.group_count, ragged.size), 1) + rng.below(3) {
    is_list = at < ragged.size or rng.below(3) > 0
    is_tied = at < ragged.size or (is_list and rng.below(2) == 0)
    var own = copy words
    if is_tied {
      for name in 0..ragged.size { own.readings += [(name, :own), (name, :own)] }
    }

    var parts = List.filled_by(rng.below(3), _ => random_part(edit rng, own))
    if at < ragged.size {
      parts.insert(rng.below(parts.size + 1), :length(:ragged(at, :own), false))
    }

    group = if at < words.group_count { at } else { rng.below(4) }
    if group < words.group_count {
      parts.insert(rng.below(parts.size + 1), :group(group, rng.below(2) > 0))
    }

    if group == 3 { parts.insert(rng.below(parts.size + 1), :dots) }

    item_count = if not is_list { 1 } else if is_tied { count } else { rng.below(4) }
    items = List.filled_by(item_count, item => {
      parts.flat_map(part => lengths_for(edit rng, part, world, ragged, item))
    })

    inputs.push(
      if is_list {
        Input {
          parts,
          lengths: [],
          count: random_count(edit rng, words, world, ragged, item_count),
          items,
        }
      } else {
        Input { parts, lengths: items[0] }
      }
    )
  }

  rng.shuffle(edit inputs)
  for _ in 0..rng.below(4) { spoil(edit rng, edit inputs[rng.below(inputs.size)]) }
  words.names.retain(name => inputs.any(input => input.parts.any(part => part.has(name))))
  Call { inputs, output: random_expr(edit rng, words, 1) }
}

fn random_part(edit rng: Rng, words: Vocabulary) -> Part {
  :length(random_expr(edit rng, words, [0, 0, 1, 1, 2][rng.below(5)]), rng.below(4) == 0)
}

// Returns a count that fits the world.
fn random_count(
  edit rng: Rng,
  words: Vocabulary,
  world: World,
  ragged: [List<Int>],
  count: Int,
) -> Part {
  for _ in 0..5 {
    expr = random_expr(edit rng, words, 1)
    if expr.for_item(0, ragged)?.value(world) == count { return :length(expr, false) }
  }

  :any_length
}

// Returns lengths that fit one item's part, if any can.
fn lengths_for(
  edit rng: Rng,
  part: Part,
  world: World,
  ragged: [List<Int>],
  item: Size,
) -> List<Int> {
  match part {
    :length(_, true) if rng.below(2) == 0 => [1]
    :length(expr, _) => [(expr.for_item(item, ragged)?.value(world) else 0).abs()]
    :any_length => [rng.below(3)]
    :group(group, false) => world.groups[group]
    :group(group, true) => stretched(edit rng, world.groups[group])
    :dots => random_group(edit rng)
  }
}

// Sometimes gives an input a wrong length, or a list an item too few.
fn spoil(edit rng: Rng, edit input: Input) {
  if input.items.is_empty() { return spoil_shape(edit rng, edit input.lengths) }
  at = rng.below(input.items.size)
  if rng.below(6) == 0 {
    _ = input.items.remove(at)
  } else {
    spoil_shape(edit rng, edit input.items[at])
  }
}

fn spoil_shape(edit rng: Rng, edit lengths: List<Int>) {
  if rng.below(2) == 0 and not lengths.is_empty() {
    lengths[rng.below(lengths.size)] = rng.below(5)
  }
}

pub fn arguments_of(call: Call) -> List<Argument> {
  var arguments = List<Argument>()
  for input in call.inputs {
    if input.count is not none {
      arguments.push(:list(input.items))
      continue
    }

    arguments.push(
      if input.is_size and input.lengths is [size] { :size(size) } else { :shape(input.lengths) }
    )
  }

  arguments
}

pub fn world_of(contract: Contract, solution: Solution) -> World {
  var world = World { sizes: [0, 0, 0], groups: [[], []] }
  for at, name in contract.size_names() {
    world.sizes[model.names.find(name) else panic("the model has that name")] = solution.sizes[at]
  }

  for at, name in contract.group_names() {
    group = model.group_names.find(name) else panic("the model has that group")
    world.groups[group] = solution.groups[at].map(length => Int(length))
  }

  world
}
