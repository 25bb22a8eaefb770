const largest = Int.max_value()

test "a division has to come out even" {
  expect Operator.divide.apply(12, 4) == 3
  expect Operator.divide.apply(-12, 4) == -3
  expect Operator.divide.apply(13, 4) fails :uneven(13, 4)
  expect Operator.divide.apply(0, 0) fails :division_by_zero
}

test "overflow is an error" {
  expect Operator.add.apply(largest - 1, 1) == largest
  expect Operator.add.apply(largest, 1) fails :overflow
  expect Operator.subtract.apply(-2, largest) fails :overflow
  expect Operator.multiply.apply(1 << 32, 1 << 31) fails :overflow
  expect Operator.divide.apply(Int.min_value(), -1) fails :overflow
}

test "a rounded division goes toward an infinity, whatever the signs" {
  (left, right, floor, ceil) = each(
    (7, 2, 3, 4),
    (-7, 2, -4, -3),
    (7, -2, -4, -3),
    (-7, -2, 3, 4),
    (-6, 2, -3, -3),
    (0, -5, 0, 0),
  )
  expect Operator.floor.apply(left, right) == floor
  expect Operator.ceil.apply(left, right) == ceil
}

test "it only fails for a divisor of 0, or a result beyond 64 bits" {
  (rounded, smallest) = (each(Operator.floor, Operator.ceil), Int.min_value())
  expect rounded.apply(each(0, 7), 0) fails :division_by_zero
  expect rounded.apply(smallest, -1) fails :overflow
  expect rounded.apply(smallest, 1) == smallest and rounded.apply(largest, -1) == -largest
  expect Operator.ceil.apply(largest, 2) == 1 << 62
  expect Operator.floor.apply(smallest, largest) == -2
    and Operator.ceil.apply(smallest, largest) == -1
  expect Operator.floor.apply(largest, smallest) == -1 and Operator.ceil.apply(-1, smallest) == 1
}

test "a formula is worked out from its sizes" {
  formula = Formula {
    nodes: [:size(1), :size(0), :operation(:subtract, 0, 1), :size(1), :operation(:divide, 2, 3)],
    text: "(b - a) / b",
  }

  expect formula.sizes() == [1, 0]
  expect formula.bare_size() is none
  expect formula.evaluate(Bindings { sizes: [6, 2] }, item: 0) == -2
  expect formula.evaluate(Bindings { sizes: [1, 2] }, item: 0) fails :uneven(1, 2)
}

fn ragged_value(node: Node, take lengths: List<Whole>, item: Size) -> Int {
  bindings = Bindings { sizes: [], ragged: [Ragged(lengths)] }
  Formula { nodes: [node], text: "" }.evaluate(bindings, item)
}

test "a ragged length has a number for each item, a sum and a largest" {
  expect ragged_value(:ragged(0), [5, 9, 0], item: 1) == 9
  expect ragged_value(:sum(0), [5, 9, 0], item: 1) == 14
  expect ragged_value(:max(0), [5, 9, 0], item: 2) == 9
  expect ragged_value(each(Node.sum(0), Node.max(0)), [], item: 0) == 0
}

test "a sum beyond 64 bits is an overflow" {
  expect ragged_value(:sum(0), [largest - 1, 1], item: 0) == largest
  expect ragged_value(:sum(0), [largest, 1, 0], item: 0) fails :overflow
  expect ragged_value(:max(0), [largest, 1, 0], item: 0) == largest
}
