// Explains the lists that share a ragged length, but differ in count.
//
// Such lists make one problem. Their counts' formulas then mostly fail too, as one does in
// `xs: n of [~t], ys: n of [~t]`, which would only say the same thing again. So that problem covers
// the count of a list that it blames, if both of these hold:
// - The count's formula asks for as many items as one of the blamed lists has.
// - Some one count would suit all the lists that ragged lengths tie to these. If none would, as
//   when two counts are swapped, making the lists even wouldn't mend the call.

part of explain

fn Attempt.uneven_problems(self) -> List<Problem> {
  proved require @is_valid()
  claim result.is_empty() == every equation in @plan.equations {
    equation.counts_match(@signature, @arguments, @draft.bindings)
  }

  var each = List<Problem>()
  for name, lists in @plan.ragged_uses {
    invariant each.is_empty() == every done in 0..name { @are_even(done) }

    count = @draft.bindings.ragged[name].lengths.size
    if lists.any(at => @arguments[at] is :list(items) and items.size != count) {
      each.push(@uneven_problem(name, lists))
    }
  }

  // Lists may share several ragged lengths, and still make one problem.
  each.sort_by(problem => -problem.arguments.size)
  var problems = List<Problem>()
  for problem in each {
    is_told = problems.any(told => problem.arguments.all(at => told.arguments.has(at)))
    if not is_told { problems.push(problem) }
  }

  problems
}

// Blames the first list that has a ragged length, and each whose count differs from that one's.
fn Attempt.uneven_problem(self, name: Size, lists: [Size]) -> Problem {
  count = @arguments[lists[0]].item_count()
  others = lists.filter(at => @arguments[at].item_count() != count)
  found =
    "{@signature.inputs[lists[0]].name} has {count} {if count == 1 { "item" } else { "items" }}"
  counts = others.map(at => "{@signature.inputs[at].name} has {@arguments[at].item_count()}")
  Problem {
    cause: :disagreement,
    arguments: [lists[0]] + others,
    message: "{found}, but {counts.join(" and ")}, though they share ~{@signature.ragged_names[name]}",
  }
}

// Returns the lists whose counts are covered by the problems of uneven lists.
fn Attempt.counts_covered_by(self, uneven: [Problem]) -> List<Size> {
  proved require @is_valid()
  claim if uneven.is_empty() { result.is_empty() }

  var covered = List<Size>()
  for problem in uneven {
    blamed = problem.arguments
    if not @could_share_a_count(@lists_tied_to(blamed[0])) { continue }
    for position in @count_equations(blamed) {
      count = @plan.equations[position]
      wanted = @draft.value_of(count) else continue
      if blamed.any(at => @arguments[at].item_count() == wanted) { covered.push(count.input) }
    }
  }

  covered
}

// Returns all the lists that ragged lengths tie to one, directly or not, and that one too.
fn Attempt.lists_tied_to(self, list: Size) -> List<Size> {
  var tied = Set.of([list])
  loop {
    size_before = tied.size
    for lists in @plan.ragged_uses {
      if lists.any(at => tied.has(at)) { tied.extend(lists) }
    }

    if tied.size == size_before { return tied.keys() }
  }
}

// Returns the positions in the plan of some lists' counts. One that's `_` has none, and one that
// has an open group's product is left out.
fn Attempt.count_equations(self, lists: [Size]) -> List<Size> {
  var positions = List<Size>()
  for position, equation in @plan.equations {
    if equation.is_count(@signature)
        and lists.has(equation.input)
        and @draft.can_use(equation, @signature, @arguments) {
      positions.push(position)
    }
  }

  positions
}

// Whether some one count would suit all of the lists. It's taken that one would, if the rest of the
// call fixes none of their counts.
fn Attempt.could_share_a_count(self, lists: [Size]) -> Bool {
  proved require @is_valid()

  // A size that only these counts give would change along with them.
  counts = @count_equations(lists)
  var rest = @draft.without(counts, @signature, @plan, @arguments)

  fixed = counts.first_where(at => rest.knows_sizes_of(@plan.equations[at])) else return true
  shared_count = rest.value_of(@plan.equations[fixed]) else return false
  shared_count >= 0 and counts.all(at => rest.suppose(@plan, at, shared_count))
}
