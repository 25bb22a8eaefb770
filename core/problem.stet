// What a caller is told about a call that's refused.

pub type Cause =
  // There are too many arguments, or too few.
  | wrong_count
  // A shape, a size or a list was passed for one of the others.
  | wrong_kind
  // A shape has too many dimensions, or too few.
  | wrong_rank
  // A length or a size is below zero.
  | negative
  // A length isn't what the sizes make it.
  | disagreement
  // No whole number for a size gives a length.
  | no_solution
  // The inputs leave a size or a group open.
  | undetermined
  | uneven_division
  | division_by_zero
  // A size, a step of a formula or an output's number of elements doesn't fit in 64 bits.
  | overflow

// `arguments` has the positions of those that cause the problem between them, from the first up.
pub data Problem {
  cause: Cause,
  arguments: List<Size>,
  message: Text,
  // If the problem is with some of a list's items, the list's position among the arguments.
  list: Size? = none,
  // The positions of all those items, from the first up. The message describes the first.
  positions: List<Size> = [],
}

// There's at least one problem. `arguments` has all of theirs, from the first up.
pub data Mismatch { problems: List<Problem>, arguments: List<Size> }

pub fn Mismatch.of(take problems: List<Problem>) -> Mismatch {
  proved require not problems.is_empty()
  claim result.problems == old problems

  arguments = Set.of(problems.flat_map(problem => problem.arguments)).keys().sorted()
  Mismatch { problems, arguments }
}

Mismatch is Shown {
  fn text(self) -> Text { @problems.map(problem => problem.message).join("\n") }
}
