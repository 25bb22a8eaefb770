import shapes { Argument, Solution }

// Solves a call that's written as text, such as "[2, 3] 8 ([4], [5])", where 8 is a size and the
// last argument is a list.
pub fn solve(signature: Str, call: Str) -> Solution {
  words = call.replace(", ", ",").words().map(word => Text(word))
  numbers = words.map(word => numbers_in(word))
  items = words.map(word => word.split('[').list()[1..].map(item => numbers_in(item)))
  var arguments = List<Argument>()
  for at, word in words {
    arguments.push(match word[0] {
      '(' => :list(items[at])
      '[' => :shape(numbers[at])
      else => :size(numbers[at][0])
    })
  }

  contract = shapes.compile(signature) catch error { panic("{error}") }
  contract.solve(arguments)
}

// Returns each problem of a call on a line, with its cause and the arguments that it blames.
pub fn refusal(signature: Str, call: Str) -> Text {
  _ = solve(signature, call) catch mismatch {
    lines =
      mismatch.problems.map(problem => "{problem.cause} {problem.arguments}: {problem.message}")
    return lines.join("\n")
  }

  "accepted"
}

fn numbers_in(word: Str) -> List<Int> {
  word.split_in(ascii_set("[],")).filter_map(number => number.to_int())
}
