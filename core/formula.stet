// Formulas over named sizes, such as `(h - k) / s + 1`, and their exact values.

import ./ragged { Ragged }

// `floor` and `ceil` divide too, and round the quotient down or up.
pub type Operator = add | subtract | multiply | divide | floor | ceil

// A size, a group or a ragged length is known by its position in the signature's names for those.
pub type Node =
  | number(Int)
  | size(Size)
  // The product of a group's lengths.
  | product(Size)
  // A ragged length's number for one item. A formula that's outside a list's brackets has none of
  // these, and is worked out for item 0.
  | ragged(Size)
  // The sum and the largest of a ragged length's numbers.
  | sum(Size)
  | max(Size)
  // The operands are the positions of earlier nodes.
  | operation(Operator, Size, Size)

// The nodes are in postfix order, so the last is the whole formula. With a flat tree, nothing
// recurses, and no formula is too deep for the caller's stack.
pub data Formula { nodes: List<Node>, text: Text } where nodes.size > 0

pub type Whole = Int where it >= 0

// What the names stand for in one call. A group is a run of any number of dimensions.
pub data Bindings { sizes: List<Whole>, groups: List<List<Whole>> = [], ragged: List<Ragged> = [] }

// Why a formula has no value.
pub type Fault = uneven(Int, Int) | division_by_zero | overflow

// Returns the size that the formula consists of, if it's just a name.
pub fn Formula.bare_size(self) -> Size? {
  if @nodes is [:size(size)] { size } else { none }
}

pub spec fn Formula.has_size(self, size: Int) -> Bool {
  any node in @nodes { node is :size(named) and named == size }
}

pub spec fn Formula.has_product(self, group: Int) -> Bool {
  any node in @nodes { node is :product(named) and named == group }
}

// Returns the sizes that the formula mentions, once each.
pub fn Formula.sizes(self) -> List<Size> {
  claim every size: Size { result.has(size) == @has_size(size) }

  var sizes = Set<Size>()
  for node in @nodes {
    if node is :size(size) { sizes.add(size) }
  }

  sizes.keys()
}

// Returns the groups whose products the formula has.
pub fn Formula.groups(self) -> List<Size> {
  @nodes.filter_map(node => if node is :product(group) { group } else { none })
}

// Whether the size is in the formula more than once.
pub fn Formula.repeats(self, size: Size) -> Bool { @nodes.count(node => node == :size(size)) > 1 }

// Whether the size is in a division that's rounded.
pub fn Formula.rounds(self, size: Size) -> Bool {
  claim result == @has_rounded(size)

  @uses_in(:floor, size) or @uses_in(:ceil, size)
}

// Whether the size is in either side of an operation of one kind.
pub fn Formula.uses_in(self, operator: Operator, size: Size) -> Bool {
  claim result == @has_in(operator, size)

  // Most formulas have no such operation, and need no list.
  if not @nodes.any(node => node is :operation(each, _, _) and each == operator) { return false }

  for at, has_size in @nodes_with(size) {
    if has_size and @nodes[at] is :operation(each, _, _) and each == operator { return true }
  }

  false
}

// Returns, for each node, whether the size is in it.
pub fn Formula.nodes_with(self, size: Size) -> List<Bool> {
  claim result.size == @nodes.size
  claim every at, has_size in result { has_size == depends_on(@nodes, at, size) }

  var found = List<Bool>()
  for node in @nodes {
    found.push(match node {
      :operation(_, left, right) => [found[left], found[right]].has(true)
      else => node == :size(size)
    })
  }

  found
}

pub spec fn Formula.has_rounded(self, size: Int) -> Bool {
  @has_in(:floor, size) or @has_in(:ceil, size)
}

pub spec fn Formula.has_in(self, operator: Operator, size: Int) -> Bool {
  any at, node in @nodes {
    node is :operation(each, _, _) and each == operator and depends_on(@nodes, at, size)
  }
}

pub spec fn depends_on(nodes: [Node], at: Int, unknown: Int) -> Bool {
  decreases max(at, 0)

  match nodes.get(at) {
    some(:size(size)) => size == unknown
    some(:operation(_, left, right)) if left < at and right < at =>
      depends_on(nodes, left, unknown) or depends_on(nodes, right, unknown)
    else => false
  }
}

pub spec fn exact_product(lengths: [Int]) -> Int {
  claim if every length in lengths { length >= 0 } { result >= 0 }

  last = lengths.last() else return 1
  exact_product(lengths[..lengths.size - 1]) * last
}

// The largest integer that's no more than `left / right`.
pub spec fn exact_floor(left: Int, right: Int) -> Int? {
  claim (result is none) == (right == 0)
  claim if result is some(floor) {
    floor * right <= left < (floor + 1) * right or floor * right >= left > (floor + 1) * right
  }

  if right > 0 {
    left.floor_div(right)
  } else if right < 0 {
    (-left).floor_div(-right)
  } else {
    none
  }
}

// An operation on unbounded integers. A plain division only has a result if it comes out even.
pub spec fn exact_result(operator: Operator, left: Int, right: Int) -> Int? {
  match operator {
    :add => left + right
    :subtract => left - right
    :multiply => left * right
    :divide => if right != 0 and left / right * right == left { left / right } else { none }
    :floor => exact_floor(left, right)
    :ceil => -(try exact_floor(-left, right))
  }
}

// The value of one node, on unbounded integers.
pub spec fn exact_node(nodes: [Node], at: Int, bindings: Bindings, item: Int) -> Int? {
  decreases max(at, 0)

  match try nodes.get(at) {
    :number(number) => number
    :size(size) => try bindings.sizes.get(size)
    :product(group) => exact_product(try bindings.groups.get(group))
    :ragged(name) => try (try bindings.ragged.get(name)).lengths.get(item)
    :sum(name) => (try bindings.ragged.get(name)).lengths.sum()
    :max(name) => (try bindings.ragged.get(name)).lengths.max() else 0
    :operation(operator, left, right) => {
      if left >= at or right >= at { return none }
      exact_result(
        operator,
        try exact_node(nodes, left, bindings, item),
        try exact_node(nodes, right, bindings, item),
      )
    }
  }
}

pub spec fn Formula.exact_value(self, bindings: Bindings, item: Int) -> Int? {
  exact_node(@nodes, @nodes.size - 1, bindings, item)
}

pub spec fn is_in_range(value: Int?) -> Bool {
  value is some(number) and Int.min_value() <= number <= Int.max_value()
}

// Whether every plain division comes out even, and every step fits in 64 bits.
pub spec fn Formula.is_computable(self, bindings: Bindings, item: Int) -> Bool {
  every at in 0..@nodes.size { is_in_range(exact_node(@nodes, at, bindings, item)) }
}

// Whether two bindings are the same for each of the formula's names, apart from the size `except`.
pub spec fn Formula.agrees_on(self, left: Bindings, right: Bindings, except: Int?) -> Bool {
  every node in @nodes {
    match node {
      :size(size) => size == except or left.sizes.get(size) == right.sizes.get(size)
      :product(group) => left.groups.get(group) == right.groups.get(group)
      :ragged(name) | :sum(name) | :max(name) => left.ragged.get(name) == right.ragged.get(name)
      :number(_) | :operation(_, _, _) => true
    }
  }
}

// A formula depends only on the names that it has.
pub proof fn same_value(formula: Formula, left: Bindings, right: Bindings, item: Int) {
  claim if formula.agrees_on(left, right, except: none) {
    formula.exact_value(left, item) == formula.exact_value(right, item)
      and formula.is_computable(left, item) == formula.is_computable(right, item)
  }
}

// A formula only has a value if each of its names does.
pub proof fn has_its_names(formula: Formula, bindings: Bindings, item: Int) {
  require formula.is_computable(bindings, item)
  claim every at, node in formula.nodes {
    match node {
      :size(size) => size < bindings.sizes.size and formula.has_size(size)
      :product(group) => group < bindings.groups.size and formula.has_product(group)
      :ragged(name) | :sum(name) | :max(name) => name < bindings.ragged.size
      :number(_) | :operation(_, _, _) => true
    }
  } by {
    prove exact_node(formula.nodes, at, bindings, item) is not none
  }
}

pub fn Operator.apply(self, left: Int, right: Int) -> Int fails Fault {
  claim succeeds == is_in_range(exact_result(self, left, right))
  claim if succeeds { exact_result(self, left, right) == result }
  claim if fails {
    (fails :overflow) == (exact_result(self, left, right) is not none)
  }

  // No plain division ever loses a remainder.
  claim if succeeds and self is :divide { result * right == left }

  // Rounding goes the way that was asked for, and by less than 1. Both sides are multiplied by the
  // divisor here, and by its sign.
  claim if succeeds and self is :floor | :ceil {
    gain = (result * right - left) * right.sign()
    -right * right.sign() < gain < right * right.sign()
      and if self is :floor { gain <= 0 } else { gain >= 0 }
  }

  // It only fails for a divisor of 0, or for the one quotient that 64 bits can't hold.
  claim if self is :floor | :ceil {
    fails == (right == 0 or (left == Int.min_value() and right == -1))
      and (fails :division_by_zero) == (right == 0)
  }

  match self {
    :add => left.checked_add(right) else fail :overflow
    :subtract => left.checked_sub(right) else fail :overflow
    :multiply => left.checked_mul(right) else fail :overflow
    :divide | :floor | :ceil => {
      if right == 0 { fail :division_by_zero }
      quotient = left.checked_div(right) else fail :overflow
      if quotient * right == left { return quotient }
      if self is :divide { fail :uneven(left, right) }

      below = left.floor_div(right)
      if self is :floor { below } else { below + 1 }
    }
  }
}

pub fn product_of(lengths: [Whole]) -> Int fails Fault {
  claim succeeds == (exact_product(lengths) <= Int.max_value())
  claim if succeeds { result == exact_product(lengths) } else { fails :overflow }

  // An overflow isn't final, since a later length may be zero.
  var product: Int? = 1
  for at, length in lengths {
    invariant match product {
      some(number) => number == exact_product(lengths[..at])
      none => exact_product(lengths[..at]) > Int.max_value()
    }

    product = if length == 0 { 0 } else { product?.checked_mul(length) }
  }

  product else fail :overflow
}

// Returns what a number or a name stands for.
pub fn Node.leaf_value(self, bindings: Bindings, item: Size) -> Int fails Fault {
  match self {
    :number(number) => number
    :size(size) => bindings.sizes[size]
    :product(group) => product_of(bindings.groups[group])
    :ragged(name) => bindings.ragged[name].lengths[item]
    :sum(name) => bindings.ragged[name].sum else fail :overflow
    :max(name) => bindings.ragged[name].max
    :operation(_, _, _) => panic("an operation isn't a leaf")
  }
}

pub fn Formula.evaluate(self, bindings: Bindings, item: Size) -> Int fails Fault {
  claim succeeds == @is_computable(bindings, item)
  claim if succeeds { @exact_value(bindings, item) == result }

  // An overflow is only reported if some step really is too large.
  claim if fails :overflow {
    any at in 0..@nodes.size {
      exact_node(@nodes, at, bindings, item) is some(step) and not is_in_range(step)
    }
  }

  // Most dimensions are just a name, and need no list of values.
  if @bare_size() is some(size) { return bindings.sizes[size] }

  var values = List<Int>()
  values.reserve(@nodes.size)
  for at, node in @nodes {
    invariant values.size == at
    invariant every done in 0..at { exact_node(@nodes, done, bindings, item) == values[done] }

    value = if node is :operation(operator, left, right) {
      operator.apply(values[left], values[right])
    } else {
      node.leaf_value(bindings, item)
    }

    values.push(value)
  }

  values[values.size - 1]
}
