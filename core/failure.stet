// Gathers the items of a list that fail alike, so that they make one problem between them.

import ./problem { Cause, Problem }

// The items that fail in one place for one cause, and what's wrong with the first of them.
pub data Failure { cause: Cause, complaint: Text, items: List<Size> }

pub fn add_failure(edit failures: List<Failure>, item: Size, cause: Cause, complaint: Str) {
  claim not failures.is_empty()

  if failures.find_where(failure => failure.cause == cause) is some(at) {
    failures[at].items.push(item)
  } else {
    failures.push(Failure { cause, complaint, items: [item] })
  }
}

// Makes a problem that describes one of a list's items stand for all that fail as it does.
pub fn with_items(take problem: Problem, list: Size, items: [Size]) -> Problem {
  count = if items.size == 1 { "1 item fails" } else { "{items.size} items fail" }
  Problem { ..problem, message: "{problem.message}; {count} like this", list, positions: items }
}
