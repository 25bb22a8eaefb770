// Works out the parts of a formula that its unknown size isn't in. Every way of solving for the
// size starts from these.

part of inverse

// `values` has each node's value, or none if the unknown is in it. If one of the others has no
// value, they stop just before it, and `fault` says why.
data Constants { values: List<Int?>, fault: Fault? = none }

fn constants_in(formula: Formula, unknown: Size, bindings: Bindings, item: Size) -> Constants {
  claim result.follow_from(formula, unknown, bindings, item)

  var values = List<Int?>()
  values.reserve(formula.nodes.size)
  for at, node in formula.nodes {
    invariant values.size == at
    invariant every truth: Bindings {
      if may_be(truth, formula, unknown, bindings, item) {
        are_constants(values, formula, unknown, truth, item)
      }
    }

    value = constant_of(node, values, unknown, bindings, item) catch fault {
      return Constants { values, fault }
    }

    values.push(value)
  }

  Constants { values }
}

fn constant_of(node: Node, earlier: [Int?], unknown: Size, bindings: Bindings, item: Size) -> Int?
    fails Fault {
  match node {
    :size(size) if size == unknown => none
    :operation(operator, left, right) => operator.apply(try earlier[left], try earlier[right])
    else => node.leaf_value(bindings, item)
  }
}
