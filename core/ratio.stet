// What a formula is as a function of one of its sizes, once its divisions are kept as a fraction.
// Only claims use these definitions.

import ./formula { Bindings, Formula, Node, Operator, depends_on, exact_node, exact_result }
import ./polynomial { Point }

pub spec data Ratio { over: Int, under: Int }

// This ignores rounding, so it's only used where the unknown isn't rounded.
pub spec fn combined(operator: Operator, left: Ratio, right: Ratio) -> Ratio {
  under = left.under * right.under
  match operator {
    :add => Ratio { over: left.over * right.under + right.over * left.under, under }
    :subtract => Ratio { over: left.over * right.under - right.over * left.under, under }
    :multiply => Ratio { over: left.over * right.over, under }
    :divide | :floor | :ceil => Ratio {
      over: left.over * right.under,
      under: left.under * right.over,
    }
  }
}

// The value of one node where the unknown is the point, and the other names have their bindings.
pub spec fn ratio_of(
  nodes: [Node],
  at: Int,
  unknown: Int,
  bindings: Bindings,
  point: Point,
  item: Int,
) -> Ratio {
  decreases max(at, 0)

  if not depends_on(nodes, at, unknown) {
    return Ratio { over: exact_node(nodes, at, bindings, item) else 0, under: 1 }
  }

  match nodes.get(at) {
    some(:operation(operator, left, right)) if left < at and right < at => combined(
      operator,
      ratio_of(nodes, left, unknown, bindings, point, item),
      ratio_of(nodes, right, unknown, bindings, point, item),
    )
    else => Ratio { over: point.x, under: 1 }
  }
}

// Whether the point solves `formula = target`, once that's multiplied through by its divisors.
pub spec fn balances(
  formula: Formula,
  unknown: Int,
  target: Int,
  bindings: Bindings,
  point: Point,
  item: Int,
) -> Bool {
  ratio = ratio_of(formula.nodes, formula.nodes.size - 1, unknown, bindings, point, item)
  ratio.over == target * ratio.under
}

// The exact value of one node where the unknown is the point, which may be of any size.
pub spec fn exact_at(
  nodes: [Node],
  at: Int,
  unknown: Int,
  bindings: Bindings,
  point: Point,
  item: Int,
) -> Int? {
  decreases max(at, 0)

  match try nodes.get(at) {
    :size(size) if size == unknown => point.x
    :operation(operator, left, right) if left < at and right < at => exact_result(
      operator,
      try exact_at(nodes, left, unknown, bindings, point, item),
      try exact_at(nodes, right, unknown, bindings, point, item),
    )
    else => exact_node(nodes, at, bindings, item)
  }
}

// Whether the formula is exactly the target at the point, however large its steps are.
pub spec fn solves(
  formula: Formula,
  unknown: Int,
  target: Int,
  bindings: Bindings,
  point: Point,
  item: Int,
) -> Bool {
  exact_at(formula.nodes, formula.nodes.size - 1, unknown, bindings, point, item) == target
}

// Whether no whole number solves `formula = target` but the unknown's own binding. It doesn't count
// if the unknown cancels out, so that only a remainder pins it down, as in `1 / n * n`. An unknown
// that's rounded only counts if it's in the formula just once, and in no plain division.
pub spec fn has_no_other_root(
  formula: Formula,
  unknown: Int,
  target: Int,
  bindings: Bindings,
  item: Int,
) -> Bool {
  is_in_reach = if formula.has_rounded(unknown) {
    formula.nodes.count(node => node is :size(size) and size == unknown) <= 1
      and not formula.has_in(:divide, unknown)
  } else {
    any point: Point {
      not balances(formula, unknown, target, bindings, point, item)
    }
  }

  is_in_reach and every point: Point {
    if point.x >= 0 and solves(formula, unknown, target, bindings, point, item) {
      bindings.sizes.get(unknown) == point.x
    }
  }
}

spec fn Ratio.equals(self, value: Int) -> Bool { @under != 0 and @over == value * @under }

proof fn combines_exactly(operator: Operator, left: Ratio, right: Ratio, a: Int, b: Int) {
  require left.equals(a) and right.equals(b) and operator is not :floor | :ceil
  claim if exact_result(operator, a, b) is some(value) {
    combined(operator, left, right).equals(value)
  }
}

// Where a node has a value, its ratio at the unknown's own binding is that value.
pub proof fn is_the_value(formula: Formula, at: Int, unknown: Int, bindings: Bindings, item: Int) {
  spec nodes = formula.nodes

  require 0 <= unknown < bindings.sizes.size and not formula.has_rounded(unknown)
  decreases max(at, 0)

  claim if exact_node(nodes, at, bindings, item) is some(value) {
    ratio_of(nodes, at, unknown, bindings, Point { x: bindings.sizes[unknown] }, item).equals(value)
  }

  point = Point { x: bindings.sizes[unknown] }
  if nodes.get(at) is some(:operation(operator, left, right))
      and left < at
      and right < at
      and depends_on(nodes, at, unknown) {
    is_the_value(formula, left, unknown, bindings, item)
    is_the_value(formula, right, unknown, bindings, item)
    if exact_node(nodes, left, bindings, item) is some(a)
        and exact_node(nodes, right, bindings, item) is some(b) {
      combines_exactly(
        operator,
        ratio_of(nodes, left, unknown, bindings, point, item),
        ratio_of(nodes, right, unknown, bindings, point, item),
        a,
        b,
      )
    }
  }
}

pub proof fn is_exact_at_its_binding(
  nodes: [Node],
  at: Int,
  unknown: Int,
  bindings: Bindings,
  item: Int,
) {
  require 0 <= unknown < bindings.sizes.size
  decreases max(at, 0)
  claim exact_at(nodes, at, unknown, bindings, Point { x: bindings.sizes[unknown] }, item)
    == exact_node(nodes, at, bindings, item)

  if nodes.get(at) is some(:operation(_, left, right)) and left < at and right < at {
    is_exact_at_its_binding(nodes, left, unknown, bindings, item)
    is_exact_at_its_binding(nodes, right, unknown, bindings, item)
  }
}

// A node that the unknown isn't in has the same value at every point.
pub proof fn is_the_same_everywhere(
  nodes: [Node],
  at: Int,
  unknown: Int,
  bindings: Bindings,
  point: Point,
  item: Int,
) {
  decreases max(at, 0)
  claim if not depends_on(nodes, at, unknown) {
    exact_at(nodes, at, unknown, bindings, point, item) == exact_node(nodes, at, bindings, item)
  }

  if nodes.get(at) is some(:operation(_, left, right)) and left < at and right < at {
    is_the_same_everywhere(nodes, left, unknown, bindings, point, item)
    is_the_same_everywhere(nodes, right, unknown, bindings, point, item)
  }
}
