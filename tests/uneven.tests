// What's said of the counts of lists that share ragged lengths, but differ in count.

import random { Rng }
import shapes { Argument, Problem }

const lengths = [0, 1, 2, 3]

// An input's signature, and what's passed for it. A list's signature ends before its brackets.
type Parameter = other(Text, Argument) | list(Text, Size)

// Three lists, among some sizes and shapes that may give their counts.
fn random_inputs(edit rng: Rng) -> List<Parameter> {
  var inputs = List<Parameter>()
  for name in ["xs", "ys", "zs"] {
    count = ["n", "n", "m", "m", "2 * m", "_"][rng.below(6)]
    inputs.push(:list("{name}: {count} of", rng.below(4)))
  }

  for name in ["n", "m"] {
    count = rng.below(4)
    match rng.below(3) {
      0 => inputs.push(:other(name, :size(count)))
      1 => inputs.push(:other("with_{name}: [{name}]", :shape(lengths[count..count + 1])))
      else => {}
    }
  }

  rng.shuffle(edit inputs)
  inputs
}

// The lists have these dimensions in turn. If there's a `count`, they all have that many items.
fn problems_of(inputs: [Parameter], dimensions: [Str], count: Size? = none) -> List<Problem> {
  var texts = List<Text>(), arguments = List<Argument>(), list_count = 0
  items = inputs.map(input => List.filled(count else count_of(input), List.filled(2, 1)))
  for at, input in inputs {
    match input {
      :other(text, argument) => {
        texts.push(text)
        arguments.push(argument)
      }
      :list(text, _) => {
        texts.push("{text} [{dimensions[list_count]}]")
        arguments.push(:list(items[at]))
        list_count += 1
      }
    }
  }

  contract = shapes.compile(texts.join(", ")) catch error { panic("{error}") }
  _ = contract.solve(arguments) catch mismatch { return mismatch.problems }
  []
}

fn count_of(input: Parameter) -> Size {
  if input is :list(_, count) { count } else { 0 }
}

// Whether a problem is with one of some uneven lists, and asks for the count that another has.
fn only_repeats(problem: Problem, uneven: Problem, inputs: [Parameter]) -> Bool {
  uneven.arguments.any(at => {
    inputs[at] is :list(text, _) and problem.message.starts_with("{text[..2]} count")
  })
    and uneven.arguments.any(at => {
      count = count_of(inputs[at])
      ["be n (n = {count} ", "be m (m = {count} ", "which is {count} "].any(
        words => problem.message.contains(words)
      )
    })
}

test "a problem is only left out if it repeats that lists differ, and one count mends the call" {
  set_time_limit(120s)
  tied = each(["~t, _", "~t, _", "~t, _"], ["~t, _", "~t, ~u", "_, ~u"])
  var rng = random.new(1), left_out_count = 0, kept_count = 0
  for _ in 0..4_000 {
    inputs = random_inputs(edit rng)
    problems = problems_of(inputs, tied)
    uneven = problems.filter(problem => problem.message.contains("though they share"))

    // Lists that share nothing have every other problem.
    var others = problems_of(inputs, ["_, _", "_, _", "_, _"])
    repeats = others.filter(other => uneven.any(problem => only_repeats(other, problem, inputs)))
    if List.filled_by(7, count => problems_of(inputs, tied, count)).has([]) {
      others.retain(other => not repeats.has(other))
      left_out_count += repeats.size
    } else {
      kept_count += repeats.size
    }

    expect problems == uneven + others
  }

  expect left_out_count >= 200 and kept_count >= 200
}
