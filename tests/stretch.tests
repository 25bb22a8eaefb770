import shapes
import ./helpers { refusal, solve }

const add = "x: [#*all], y: [#*all] -> sum: [*all]"

test "a 1 stretches only where that's permitted" {
  signature = "mask: [#n, k], x: [n, k] -> y: [n, k]"
  expect solve(signature, "[1, 3] [5, 3]").outputs == [[5, 3]]
  expect solve(signature, "[1, 3] [0, 3]").outputs == [[0, 3]]
  expect refusal(signature, "[5, 1] [5, 3]")
    == "disagreement [0, 1]: x axis 1 is 3, but must be k (k = 1 from mask axis 1)"

  expect refusal(signature, "[5, 3] [1, 3]")
    == "disagreement [0, 1]: mask axis 0 is 5, but must be 1 or n (n = 1 from x axis 0)"
}

test "a size that may stretch everywhere is the broadcast of its lengths" {
  signature = "x: [#n], y: [#n] -> z: [n / 2]"
  expect solve(signature, "[1] [4]").sizes == [4]
  expect solve("x: [#n], y: [#n]", "[1] [1]").sizes == [1]
  expect refusal(signature, "[1] [1]").starts_with("uneven_division [0, 1]:")
}

test "a 1 that may stretch isn't taken for a size that a formula needs" {
  expect solve("x: [#n], y: [2*n]", "[1] [6]").sizes == [3]
  expect solve("x: [#n], y: [n*m]", "[2] [6]").sizes == [2, 3]
  expect refusal("x: [#n], y: [n*m]", "[1] [6]") == """
    undetermined [0, 1]: n isn't determined by x axis 0 or y axis 0
    undetermined [1]: m isn't determined by y axis 0
    """
}

test "a 1 only stretches to a length" {
  expect solve("x: [#n - 2], n", "[1] 9").sizes == [9]
  expect refusal("x: [#n - 2], n", "[1] 0").starts_with("negative [0, 1]: x axis 0 is 1, but can't")
  expect refusal("x: [#n / 2], n", "[1] 3").starts_with("uneven_division [0, 1]:")
}

test "groups that may stretch are broadcast as in NumPy" {
  expect solve(add, "[8, 1, 6, 1] [7, 1, 5]").outputs == [[8, 7, 6, 5]]
  expect solve(add, "[] [1, 0]").outputs == [[1, 0]]
  expect shapes.compile(add).solving_order() == ["*all from x and y"]
  expect refusal("x: [#*all], y: [#*all], z: [#*all]", "[2, 1] [3] [2, 4]")
    == "disagreement [1, 2]: z has [2, 4] for *all, but y has [3]"
}

test "a group that can't stretch isn't widened by one that can" {
  signature = "bias: [#*all], x: [*all] -> y: [*all]"
  expect solve(signature, "[3] [2, 3]").outputs == [[2, 3]]
  expect refusal(signature, "[2, 3] [1, 3]")
    == "disagreement [0, 1]: bias has [2, 3] for *all, but x has [1, 3]"

  expect refusal(signature, "[1, 3] [3]")
    == "disagreement [0, 1]: bias has [1, 3] for *all, but x has [3]"
}

test "a group that may stretch everywhere isn't taken for one that an input's product needs" {
  // With [1, 5] and [60], b = [1, 5] and d = 12 would fit, but so would b = [3, 5] and d = 4.
  message = "can't solve for *b: an input has prod(b), so one needs *b without #"
  expect shapes.compile("mask: [#*b], flat: [prod(b) * d]") fails error and error.message == message

  // With [3, 5], [5] and [15], b could be [3, 5] or [1, 3, 5].
  expect shapes.compile("x: [#*b], y: [#*b], z: [*a, prod(a), #prod(b)]") fails other
    and other.message == message
}

test "a product can be of a group that one input fixes, or of a broadcast in an output" {
  expect solve("mask: [#*b], flat: [prod(b) * d], x: [*b]", "[1, 5] [60] [3, 5]").sizes == [4]
  expect solve("x: [#*b], y: [#*b] -> flat: [prod(b)]", "[1, 5] [3, 1]").outputs == [[15]]
}
