// What the terms of a formula stand for.

part of inverse

// Whether `truth` gives the formula some value, and has the known values for its other names.
spec fn may_be(
  truth: Bindings,
  formula: Formula,
  unknown: Int,
  known: Bindings,
  item: Int,
) -> Bool {
  0 <= unknown < truth.sizes.size
    and formula.agrees_on(known, truth, except: unknown)
    and formula.is_computable(truth, item)
}

spec fn Fraction.at(self, point: Point) -> Ratio {
  Ratio { over: @numerator.at(point), under: @denominator.at(point) }
}

spec fn Term.at(self, point: Point) -> Ratio {
  match self {
    :constant(number) => Ratio { over: number, under: 1 }
    :varying(fraction) => fraction.at(point)
  }
}

spec fn describes(
  term: Term,
  nodes: [Node],
  at: Int,
  unknown: Int,
  truth: Bindings,
  item: Int,
) -> Bool {
  (term is :varying(_)) == depends_on(nodes, at, unknown)
    and (term is not :constant(number) or exact_node(nodes, at, truth, item) == number)
    and every point: Point {
      term.at(point) == ratio_of(nodes, at, unknown, truth, point, item)
    }
}

spec fn stands_for(
  term: Term,
  formula: Formula,
  at: Int,
  unknown: Int,
  known: Bindings,
  item: Int,
) -> Bool {
  every truth: Bindings {
    if may_be(truth, formula, unknown, known, item) {
      describes(term, formula.nodes, at, unknown, truth, item)
    }
  }
}

proof fn divisor_is_not_zero(
  divisor: Term,
  formula: Formula,
  at: Int,
  unknown: Int,
  known: Bindings,
  item: Int,
) {
  claim every truth: Bindings {
    if formula.nodes.get(at) is some(:operation(:divide, _, right))
        and may_be(truth, formula, unknown, known, item)
        and describes(divisor, formula.nodes, right, unknown, truth, item) {
      divisor.at(Point { x: truth.sizes[unknown] }).over != 0
    }
  } by {
    if formula.nodes[at] is :operation(_, _, divided_by) {
      ratio.is_the_value(formula.nodes, divided_by, unknown, truth, item)
    }
  }
}
