// An output's number of elements has to fit in 64 bits, since the caller allocates that many.

import ./helpers { refusal, solve }

const one_hot = "labels: [n], classes -> y: [n, classes]"

test "an output with too many elements to count is refused" {
  expect refusal(one_hot, "[4] 4611686018427387904")
    == "overflow [0, 1]: output y is [4, 4611686018427387904], whose number of elements overflows "
      + "64 bits (n = 4 from labels axis 0, classes = 4611686018427387904 from argument classes)"
}

test "an output can have 2^63 - 1 elements, and no more" {
  expect solve(one_hot, "[7] 1317624576693539401").outputs == [[7, 1317624576693539401]]
  expect blame(one_hot, "[7] 1317624576693539402") == ["overflow [0, 1]"]
}

test "a count only blames the arguments that its lengths came from" {
  signature = "x: [n, d], w: [d] -> y: [n, n]"
  expect solve(signature, "[3037000499, 8] [8]").outputs == [[3037000499, 3037000499]]
  expect blame(signature, "[3037000500, 8] [8]") == ["overflow [0]"]
  expect blame("n -> y: [4294967296, 4294967296]", "1") == ["overflow []"]
}

test "an output with a length of 0 has no elements" {
  signature = "x: [n], m -> y: [n, n, m]"
  expect solve(signature, "[4294967296] 0").outputs == [[4294967296, 4294967296, 0]]
  expect blame(signature, "[4294967296] 1") == ["overflow [0, 1]"]
}

test "a group's lengths count like any others" {
  expect refusal("a: [#*b], c: [#*b] -> y: [*b]", "[4294967296, 1] [4294967296]")
    == "overflow [0, 1]: output y is [4294967296, 4294967296], whose number of elements overflows "
      + "64 bits (*b = [4294967296, 4294967296] from a and c)"
}

test "an empty group shares the blame, since another value could have mended the count" {
  signature = "x: [*b], n -> y: [*b, n, n]"
  expect blame(signature, "[] 4294967296") == ["overflow [0, 1]"]
  expect solve(signature, "[0] 4294967296").outputs == [[0, 4294967296, 4294967296]]
}

test "a count is reported with the other outputs' problems, unless it lacks a length" {
  expect blame("x: [n], k -> y: [n, n], z: [n / k]", "[4294967296] 3")
    == ["overflow [0]", "uneven_division [0, 1]"]

  expect blame("x: [n], k -> y: [n, n, n / k]", "[4294967296] 3") == ["uneven_division [0, 1]"]
}

test "neither an input nor the total of the outputs is counted" {
  expect solve("x: [n, m] -> y: [n], z: [m]", "[4611686018427387904, 4611686018427387904]").outputs
    == [[4611686018427387904], [4611686018427387904]]
}

// Returns each problem's cause and the arguments that it blames.
fn blame(signature: Str, call: Str) -> List<Text> {
  refusal(signature, call).lines().map(line => Text(line.cut(':').0))
}
