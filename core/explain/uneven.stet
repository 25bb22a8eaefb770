// Explains the lists that share a ragged length, but differ in count.

part of explain

// Explains which lists share a ragged length, but differ in count.
fn Attempt.uneven_lists(self, equations: [Equation]) -> List<Problem> {
  proved require @is_valid() and are_equations_of(equations, @signature.inputs)
  claim result.is_empty() == every equation in equations {
    equation.counts_match(@signature, @arguments, @draft.bindings)
  }

  var names = Set<Size>()
  for done, equation in equations {
    invariant names.is_empty() == every each in equations[..done] {
      each.counts_match(@signature, @arguments, @draft.bindings)
    }

    :list(items) = @arguments[equation.input] else continue
    for node in equation.formula.nodes {
      if node is :ragged(name) and @draft.bindings.ragged[name].lengths.size != items.size {
        names.add(name)
      }
    }
  }

  // Lists may share several ragged lengths, and still make one problem.
  each = names.keys().sorted().map(name => @uneven_problem(name, equations))
  var problems = List<Problem>()
  for problem in each.sorted_by(problem => -problem.arguments.size) {
    is_told = problems.any(told => problem.arguments.all(at => told.arguments.has(at)))
    if not is_told { problems.push(problem) }
  }

  problems
}

// Whether an equation is the count of one of some uneven lists, and another's count would fit it.
fn Attempt.would_repeat(self, equation: Equation, uneven: Problem) -> Bool {
  count = @signature.inputs[equation.input].axes[0]
  equation.axis == 0
    and uneven.arguments.has(equation.input)
    and equation.sizes.all(size => @draft.knows(size))
    and uneven.arguments.any(
      at => axis_fits(count, @arguments[at].item_count(), @draft.bindings, item: 0)
    )
}

// Whether some one count would suit a list, and all those that ragged lengths tie it to.
fn Attempt.could_share_a_count(self, list: Size) -> Bool {
  proved require @is_valid()

  lists = @lists_tied_to(list)
  var positions = List<Size>()
  for at, equation in @plan.equations {
    if equation.axis == 0 and lists.has(equation.input) { positions.push(at) }
  }

  // A size that only these counts give would change along with them.
  given = @draft.without(positions, @signature, @plan, @arguments)
  counts = positions
    .map(at => @plan.equations[at])
    .filter(each => given.can_use(each, @signature, @arguments))
  fixed = counts.first_where(each => each.sizes.all(size => given.knows(size))) else return true
  value = fixed.formula.evaluate(given.bindings, item: 0) catch _ { return false }
  count = Whole.of(value) else return false
  var bindings = copy given.bindings, is_known = given.sources.map(source => source is not none)
  var effort = 0
  for each in counts {
    if each.sizes.all(size => is_known[size]) {
      if not axis_fits(@signature.inputs[each.input].axes[0], count, bindings, item: 0) {
        return false
      }
    } else if each.only_unknown(size => is_known[size]) is some(size) {
      match invert(each.formula, size, count, edit bindings, item: 0, edit effort) {
        :exactly(found) => (bindings.sizes[size], is_known[size]) = (found, true)
        :ambiguous => {}
        :impossible | :faulty(_) => return false
      }
    }
  }

  true
}

// Returns all the lists that ragged lengths tie to one, directly or not, and that one too.
fn Attempt.lists_tied_to(self, list: Size) -> Set<Size> {
  var lists = Set.of([list]), names = Set<Size>()
  loop {
    count_before = lists.size + names.size
    for equation in @plan.equations {
      for node in equation.formula.nodes {
        :ragged(name) = node else continue
        if lists.has(equation.input) { names.add(name) }
        if names.has(name) { lists.add(equation.input) }
      }
    }

    if lists.size + names.size == count_before { return lists }
  }
}

// Blames the first list that has a ragged length, and each whose count differs from that one's.
fn Attempt.uneven_problem(self, name: Size, equations: [Equation]) -> Problem {
  var lists =
    equations.filter_map(each => if each.formula.has_ragged(name) { each.input } else { none })
  lists.dedup()
  count = @arguments[lists[0]].item_count()
  others = lists.filter(at => @arguments[at].item_count() != count)
  found =
    "{@signature.inputs[lists[0]].name} has {count} {if count == 1 { "item" } else { "items" }}"
  counts = others.map(at => "{@signature.inputs[at].name} has {@arguments[at].item_count()}")
  Problem {
    cause: :disagreement,
    arguments: [lists[0]] + others,
    message: "{found}, but {counts.join(" and ")}, though they share ~{@signature.ragged_names[name]}",
  }
}
