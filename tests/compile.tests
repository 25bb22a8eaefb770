import shapes

// Returns the solving order, or else the error.
fn compiled(signature: [u8]) -> Text {
  contract = shapes.compile(signature) catch error { return error.message }
  contract.solving_order().join("; ")
}

test "a contract lists its names" {
  contract = shapes.compile("x: [n, heads * d], heads -> y: [n, heads, d], z: [n]")
  expect contract.size_names() == ["n", "heads", "d"]
  expect contract.input_names() == ["x", "heads"]
  expect contract.output_names() == ["y", "z"]
}

test "a size is solved after the ones that it depends on" {
  expect compiled("x: [c + b], y: [b * a], z: [_, a]")
    == "a from z axis 1; b from y axis 0; c from x axis 0"
}

test "a size comes from the plainest place that has it" {
  expect compiled("x: [2 * n], y: [n]") == "n from y axis 0"
  expect compiled("x: [n], n") == "n from argument n"
}

test "a rounding gives a size only when nothing else can" {
  expect compiled("x: [floor(n / 2), n + m, m + 1]") == "m from x axis 2; n from x axis 1"
  expect compiled("x: [floor(n / 2), ceil(m / 2), n + m]") == "n from x axis 0; m from x axis 2"
  expect compiled("x: [floor(k / 2) + n, 2 * n], k") == "k from argument k; n from x axis 0"
}

test "a signature with no solving order is refused" {
  reason = "each size needs a dimension where it's the only unknown"
  expect compiled("x: [n, heads * d]") == "can't solve for heads, d: {reason}"
  expect compiled("x: [a + b], y: [a - b]") == "can't solve for a, b: {reason}"
}

test "text that can't be read is refused" {
  expect compiled("x: [n,\n  ]") == "line 2, column 3: expected a name or a number"
  expect compiled([0xff]) == "the signature isn't valid UTF-8"
}
