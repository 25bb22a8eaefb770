import shapes { Argument, Problem, Solution }

// Solves a call that's written as text, such as "[2, 3] 8 ([4], [5])", where 8 is a size and the
// last argument is a list.
pub fn solve(signature: Str, call: Str) -> Solution {
  words = call.replace(", ", ",").words().map(word => Text(word))
  numbers = words.map(word => numbers_in(word))
  items = words.map(word => word.split('[').list()[1..].map(item => numbers_in(item)))
  var arguments = List<Argument>()
  for at, word in words {
    arguments.push(match word[0] {
      '(' => :list(items[at])
      '[' => :shape(numbers[at])
      else => :size(numbers[at][0])
    })
  }

  contract = shapes.compile(signature) catch error { panic("{error}") }
  contract.solve(arguments)
}

// There are none if the call is accepted.
pub fn problems(signature: Str, call: Str) -> List<Problem> {
  _ = solve(signature, call) catch mismatch { return mismatch.problems }
  []
}

// Returns each problem of a call on a line, as its heading and then its message.
pub fn refusal(signature: Str, call: Str) -> Text {
  lines = problems(signature, call).map(problem => "{heading(problem)}: {problem.message}")
  if lines.is_empty() { "accepted" } else { lines.join("\n") }
}

pub fn headings(signature: Str, call: Str) -> List<Text> {
  problems(signature, call).map(problem => heading(problem))
}

// Gives a problem's cause, the arguments that it blames, and any list and positions.
fn heading(problem: Problem) -> Text {
  expect (problem.list is none) == problem.positions.is_empty()
  items = if problem.list is some(list) { " at {problem.positions} of {list}" } else { "" }
  "{problem.cause} {problem.arguments}{items}"
}

fn numbers_in(word: Str) -> List<Int> {
  word.split_in(ascii_set("[],")).filter_map(number => number.to_int())
}
