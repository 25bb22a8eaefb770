// Makes random calls for the model, and passes them to the library.

import random { Rng }
import shapes { Argument, Contract, Solution }
import ./model { Call, Expr, Input, Part, World }

// What a random signature may mention.
type Vocabulary { names: List<Size>, group_count: Size }

fn random_expr(edit rng: Rng, words: Vocabulary, depth: Int) -> Expr {
  if depth > 0 and rng.below(3) > 0 {
    sign = ['+', '-', '*', '*', '/'][rng.below(5)]
    left = random_expr(edit rng, words, depth - 1)
    return :binary(sign, left, random_expr(edit rng, words, depth - 1))
  }

  if words.group_count > 0 and rng.below(8) == 0 { return :product(rng.below(words.group_count)) }
  if rng.below(4) > 0 and rng.choice(words.names) is some(name) { return :name(name) }
  :number(rng.below(4))
}

// Returns an input that usually fits the world.
fn random_input(edit rng: Rng, words: Vocabulary, world: World, group: Size?) -> Input {
  var parts = List<Part>(), runs = List<List<Int>>()
  for _ in 0..rng.below(4) {
    expr = random_expr(edit rng, words, rng.below(3))
    may_stretch = rng.below(4) == 0
    if expr.value(world) is some(value) and value >= 0 {
      parts.push(:length(expr, may_stretch))
      runs.push([if may_stretch and rng.below(2) == 0 { 1 } else { value }])
    } else {
      parts.push(if rng.below(4) == 0 { :length(expr, may_stretch) } else { :any_length })
      runs.push([rng.below(3)])
    }
  }

  if group is not none or rng.below(8) == 0 {
    may_stretch = rng.below(2) > 0
    var run = copy world.groups[group else 0]
    if may_stretch {
      run = run[rng.below(run.size + 1)..].map(length => if rng.below(3) == 0 { 1 } else { length })
    }

    at = rng.below(parts.size + 1)
    parts.insert(at, if group is some(index) { :group(index, may_stretch) } else { :dots })
    runs.insert(at, run)
  }

  Input { parts, lengths: runs.flat_map(run => run) }
}

fn random_group(edit rng: Rng) -> List<Int> { List.filled_by(rng.below(3), _ => rng.below(4)) }

// Returns a call whose sizes are small enough for the model to search.
pub fn random_call(edit rng: Rng) -> Call {
  world = World {
    sizes: [rng.below(5), rng.below(5), rng.below(5)],
    groups: [random_group(edit rng), random_group(edit rng)],
  }

  var call = random_call_in(edit rng, world)

  // Some calls get a wrong length.
  edit lengths = call.inputs[rng.below(call.inputs.size)].lengths
  if rng.below(2) == 0 and not lengths.is_empty() {
    lengths[rng.below(lengths.size)] = rng.below(5)
  }

  call
}

// Returns a call that usually fits the world.
pub fn random_call_in(edit rng: Rng, world: World) -> Call {
  var words = Vocabulary { names: [0, 1, 2], group_count: rng.below(3) }, inputs = List<Input>()
  for at in 0..max(words.group_count, 1) + rng.below(4) {
    choice = if at < words.group_count { at } else { rng.below(3) }
    group: Size? = if choice < words.group_count { choice } else { none }
    inputs.push(random_input(edit rng, words, world, group))
  }

  if rng.below(3) == 0 {
    inputs.push(Input {
      parts: [:length(:name(0), false)],
      lengths: [world.sizes[0]],
      is_size: true,
    })
  }

  rng.shuffle(edit inputs)

  words.names.retain(name => inputs.any(input => input.parts.any(part => part.has(name))))

  Call { inputs, output: random_expr(edit rng, words, 1) }
}

pub fn arguments_of(call: Call) -> List<Argument> {
  var arguments = List<Argument>()
  for input in call.inputs {
    arguments.push(
      if input.is_size and input.lengths is [size] { :size(size) } else { :shape(input.lengths) }
    )
  }

  arguments
}

pub fn world_of(contract: Contract, solution: Solution) -> World {
  var world = World { sizes: [0, 0, 0], groups: [[], []] }
  for at, name in contract.size_names() {
    world.sizes[model.names.find(name) else panic("the model has that name")] = solution.sizes[at]
  }

  for at, name in contract.group_names() {
    group = model.group_names.find(name) else panic("the model has that group")
    world.groups[group] = solution.groups[at].map(length => Int(length))
  }

  world
}
