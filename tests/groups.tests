import shapes
import ./helpers { refusal, solve }

const matmul = "x: [*batch, n, k], w: [*batch, k, m] -> y: [*batch, n, m]"

test "a group takes any number of leading dimensions" {
  expect solve(matmul, "[2, 3] [3, 4]").outputs == [[2, 4]]
  solution = solve(matmul, "[8, 5, 2, 3] [8, 5, 3, 4]")
  expect solution.groups == [[8, 5]] and solution.outputs == [[8, 5, 2, 4]]
}

test "a group can stand anywhere, and an output can have several" {
  signature = "x: [n, *a, c], y: [*b] -> z: [*b, c, *a, n, *b]"
  expect solve(signature, "[2, 3, 4, 5] [9]").outputs == [[9, 5, 3, 4, 2, 9]]
  expect shapes.compile(signature).solving_order()
    == ["*a from x", "*b from y", "n from x axis 0", "c from x axis -1"]
}

test "dots accept any dimensions, and don't have to agree" {
  expect solve("x: [..., d], y: [..., d] -> z: [d]", "[1, 2, 7] [7]").outputs == [[7]]
}

test "a group is the same everywhere" {
  expect refusal(matmul, "[8, 5, 2, 3] [5, 8, 3, 4]")
    == "disagreement [0, 1]: w has [5, 8] for *batch, but x has [8, 5]"

  expect refusal(matmul, "[1, 2, 3] [3, 4]")
    == "disagreement [0, 1]: w has [] for *batch, but x has [1]"
}

test "errors around a group say which axis they mean" {
  expect refusal(matmul, "[3] [3, 4]")
    == "wrong_rank [0]: x is [3], but must have at least 2 dimensions"

  expect refusal(matmul, "[8, 2, 3] [8, 4, 3]")
    == "disagreement [0, 1]: w axis -2 is 4, but must be k (k = 3 from x axis -1)"

  expect refusal("x: [*b, n] -> y: [*b, n - 5]", "[2, 2, 4]")
    == "negative [0]: output y axis 2 must be n - 5, which is -1 (n = 4 from x axis -1)"
}

test "prod multiplies a group's lengths" {
  flatten = "x: [*batch, d] -> y: [prod(batch), d]"
  expect solve(flatten, "[2, 3, 7]").outputs == [[6, 7]]
  expect solve(flatten, "[7]").outputs == [[1, 7]]
  expect solve("flat: [prod(b) * d], x: [*b] -> y: [*b, d]", "[42] [2, 3]").outputs == [[2, 3, 7]]
  expect solve("x: [prod] -> y: [prod * 2]", "[4]").outputs == [[8]]
  expect refusal("x: [*b], flat: [prod(b)]", "[2, 3] [5]")
    == "disagreement [0, 1]: flat axis 0 is 5, but must be prod(b), which is 6 (*b = [2, 3] from x)"
}

test "a product only overflows if its value does" {
  huge = 1 << 32
  expect solve("x: [*b] -> y: [prod(b)]", "[{huge}, {huge}, 0]").outputs == [[0]]
  expect refusal("x: [*b] -> y: [prod(b)]", "[{huge}, {huge}, 1]").starts_with("overflow [0]:")
}
