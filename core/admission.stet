// Says which arguments have the wrong kind, the wrong rank or a negative length. A call is only
// solved once it has none of those.

import ./failure { Failure, with_items }
import ./meaning
import ./problem { Cause, Problem }
import ./signature { Argument, ArgumentKind, Input }

// Returns a problem for each argument that its input doesn't admit. No size is needed to tell.
pub fn admission_problems(inputs: [Input], arguments: [Argument]) -> List<Problem> {
  claim result.is_empty() == meaning.are_admitted(inputs, arguments)

  if arguments.size != inputs.size {
    expected = inputs.size.with_noun("argument", "arguments")
    message = "expected {expected}, but got {arguments.size}"
    return [Problem { cause: :wrong_count, arguments: [], message }]
  }

  var problems = List<Problem>()
  for at, input in inputs {
    if not input.admits(arguments[at]) { problems.append(form_problems(input, at, arguments[at])) }
  }

  problems
}

fn form_problems(input: Input, at: Size, argument: Argument) -> List<Problem> {
  claim if not meaning.is_admitted(input, argument) { not result.is_empty() }

  (cause, complaint): (Cause, Text) = match (input.kind, argument) {
    (:array, :shape(_)) | (:list, :list(_)) => return shape_problems(input, at, argument)
    (:size, :size(_)) => (:negative, "can't be negative")
    else => (:wrong_kind, "must be {noun_for(input.kind)}")
  }

  message = "{input.name} is {describe(argument)}, but {complaint}"
  [Problem { cause, arguments: [at], message }]
}

fn describe(argument: Argument) -> Text {
  match argument {
    :size(size) => "{size}"
    :shape(lengths) => "{lengths}"
    :list(items) => "a list of {items.size.with_noun("shape", "shapes")}"
  }
}

table noun_for(kind: ArgumentKind) -> Str {
  :array => "a shape"
  :size  => "a size"
  :list  => "a list of shapes"
}

fn shape_problems(input: Input, at: Size, argument: Argument) -> List<Problem> {
  claim if result.is_empty() {
    every item in 0..meaning.item_count(argument) {
      meaning.has_form(input, meaning.shape_at(argument, item))
    }
  }

  var misranked = List<Size>(), negative = List<Size>()
  for item in 0..argument.item_count() {
    lengths = argument.shape_of(item)
    if not input.admits_rank(lengths.size) { misranked.push(item) }
    if lengths.any(length => length < 0) { negative.push(item) }
  }

  var failures = List<Failure>()
  if not misranked.is_empty() {
    rank = input.least_rank().with_noun("dimension", "dimensions")
    bound = if input.variadic is none { "" } else { "at least " }
    failures.push(Failure {
      cause: :wrong_rank,
      complaint: "must have {bound}{rank}",
      items: misranked,
    })
  }

  if not negative.is_empty() {
    failures.push(Failure {
      cause: :negative,
      complaint: "no length can be negative",
      items: negative,
    })
  }

  failures.map(failure => {
    first = failure.items[0]
    message = "{input.name_of_item(first)} is {argument.shape_of(first)}, but {failure.complaint}"
    problem = Problem { cause: failure.cause, arguments: [at], message }
    if input.kind is :list { with_items(problem, at, failure.items) } else { problem }
  })
}
