const largest = Int.max_value()

test "a division has to come out even" {
  expect Operator.divide.apply(12, 4) == 3
  expect Operator.divide.apply(-12, 4) == -3
  expect Operator.divide.apply(13, 4) fails :uneven(13, 4)
  expect Operator.divide.apply(0, 0) fails :division_by_zero
}

test "overflow is an error" {
  expect Operator.add.apply(largest - 1, 1) == largest
  expect Operator.add.apply(largest, 1) fails :overflow
  expect Operator.subtract.apply(-2, largest) fails :overflow
  expect Operator.multiply.apply(1 << 32, 1 << 31) fails :overflow
  expect Operator.divide.apply(Int.min_value(), -1) fails :overflow
}

test "a formula is worked out from its sizes" {
  formula = Formula {
    nodes: [:size(1), :size(0), :operation(:subtract, 0, 1), :size(1), :operation(:divide, 2, 3)],
    text: "(b - a) / b",
  }

  expect formula.sizes() == [1, 0]
  expect formula.bare_size() is none
  expect formula.evaluate(Bindings { sizes: [6, 2] }) == -2
  expect formula.evaluate(Bindings { sizes: [1, 2] }) fails :uneven(1, 2)
}
