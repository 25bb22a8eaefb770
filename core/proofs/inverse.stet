// What the terms of a formula stand for, and what holds during a search.

part of inverse

// Whether `truth` gives the formula some value, and has the known values for its other names.
spec fn may_be(
  truth: Bindings,
  formula: Formula,
  unknown: Int,
  known: Bindings,
  item: Int,
) -> Bool {
  0 <= unknown < truth.sizes.size
    and formula.agrees_on(known, truth, except: unknown)
    and formula.is_computable(truth, item)
}

spec fn Fraction.at(self, point: Point) -> Ratio {
  Ratio { over: @numerator.at(point), under: @denominator.at(point) }
}

// Whether the fraction is one of the nodes, as a function of the unknown.
spec fn Fraction.describes(
  self,
  nodes: [Node],
  at: Int,
  unknown: Int,
  truth: Bindings,
  item: Int,
) -> Bool {
  every point: Point {
    @at(point) == ratio_of(nodes, at, unknown, truth, point, item)
  }
}

proof fn divisor_is_not_zero(divisor: Fraction, formula: Formula, at: Int) {
  claim every truth: Bindings, unknown: Size, item: Size {
    if formula.nodes.get(at) is some(:operation(:divide, _, right))
        and unknown < truth.sizes.size
        and formula.is_computable(truth, item)
        and not formula.has_rounded(unknown)
        and divisor.describes(formula.nodes, right, unknown, truth, item) {
      divisor.at(Point { x: truth.sizes[unknown] }).over != 0
    }
  } by {
    if formula.nodes[at] is :operation(_, _, divided_by) {
      ratio.is_the_value(formula, divided_by, unknown, truth, item)
    }
  }
}

// Whether just the nodes that the unknown isn't in have constants, and each is its node's value.
spec fn are_constants(
  constants: [Int?],
  formula: Formula,
  unknown: Int,
  truth: Bindings,
  item: Int,
) -> Bool {
  constants.size <= formula.nodes.size and every at, constant in constants {
    (constant is none) == depends_on(formula.nodes, at, unknown)
      and (constant is not some(number) or exact_node(formula.nodes, at, truth, item) == number)
  }
}

// Whether `truth` gives the formula some value, with these constants for all of its nodes.
spec fn Constants.are_for(
  self,
  formula: Formula,
  unknown: Int,
  truth: Bindings,
  item: Int,
) -> Bool {
  0 <= unknown < truth.sizes.size
    and formula.is_computable(truth, item)
    and @fault is none
    and @values.size == formula.nodes.size
    and are_constants(@values, formula, unknown, truth, item)
}

// Whether they're the constants whatever the unknown is, given the known values of the other names.
spec fn Constants.follow_from(
  self,
  formula: Formula,
  unknown: Int,
  known: Bindings,
  item: Int,
) -> Bool {
  every truth: Bindings {
    if may_be(truth, formula, unknown, known, item) { @are_for(formula, unknown, truth, item) }
  }
}

// Whether `truth` gives the formula some value, with these constants and its unknown in the range.
spec fn is_in(
  range: Bounds,
  constants: [Int?],
  formula: Formula,
  unknown: Int,
  truth: Bindings,
  item: Int,
) -> Bool {
  truth.sizes.get(unknown) is some(size)
    and range.holds(size)
    and formula.is_computable(truth, item)
    and are_constants(constants, formula, unknown, truth, item)
}

// Whether the ends are in falling order, from the limit down to just above the range.
spec fn lead_to(limit: Int, range: Bounds, ends: [Integer]) -> Bool {
  0 <= range.low.value() <= range.high.value()
    and (ends.first() else range.high).value() == limit
    and every at, end in ends { end.value() > (ends.get(at + 1) else range.high).value() }
}

proof fn answers_solve(formula: Formula, unknown: Int, target: Int, bindings: Bindings, item: Int) {
  claim every truth: Bindings {
    if is_answer(truth, formula, unknown, target, bindings, item) {
      solves(formula, unknown, target, truth, Point { x: truth.sizes[unknown] }, item)
    }
  } by {
    ratio.is_exact_at_its_binding(formula.nodes, formula.nodes.size - 1, unknown, truth, item)
  }
}

proof fn answers_balance(
  formula: Formula,
  unknown: Int,
  target: Int,
  bindings: Bindings,
  item: Int,
) {
  require not formula.has_rounded(unknown)
  claim every truth: Bindings {
    if is_answer(truth, formula, unknown, target, bindings, item) {
      balances(formula, unknown, target, truth, Point { x: truth.sizes[unknown] }, item)
    }
  } by {
    ratio.is_the_value(formula, formula.nodes.size - 1, unknown, truth, item)
  }
}
