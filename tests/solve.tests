import shapes { Mismatch, Solution }
import ./helpers { problems, refusal, solve }

const matmul = "x: [n, k], w: [k, m] -> y: [n, m]"

test "a call gives its sizes and output shapes" {
  solution = solve(matmul, "[2, 3] [3, 4]")
  expect solution.sizes == [2, 3, 4] and solution.outputs == [[2, 4]]
}

test "swapped dimensions are refused" {
  expect solve(matmul, "[2, 3] [4, 3]") fails Mismatch { .. }
}

test "sizes are solved from products, sums and quotients" {
  expect solve("x: [t, heads * d], heads -> y: [heads, t, d]", "[10, 512] 8").outputs
    == [[8, 10, 64]]

  expect solve("all: [a + b], x: [a] -> y: [b], z: []", "[10] [3]").outputs == [[7], []]
  expect solve("x: [g*g + 1, _] -> y: [g, g]", "[197, 768]").outputs == [[14, 14]]
  expect solve("y: [(h - k)/s + 1], k, s -> x: [h]", "[4] 3 2").outputs == [[9]]
}

test "a step may be negative on the way to a length that isn't" {
  expect solve("x: [h], k, p -> y: [h - k + 2*p + 1]", "[2] 3 1").outputs == [[2]]
}

test "two negative steps cancel, unless each is a dimension" {
  expect solve("x: [h, w], k -> y: [(h - k + 1) * (w - k + 1)]", "[3, 3] 7").outputs == [[9]]
  expect refusal("x: [h, w], k -> y: [h - k + 1, w - k + 1]", "[3, 3] 7") == """
    negative [0, 1]: output y axis 0 must be h - k + 1, which is -3 (h = 3 from x axis 0, k = 7 from argument k)
    negative [0, 1]: output y axis 1 must be w - k + 1, which is -3 (w = 3 from x axis 1, k = 7 from argument k)
    """
}

test "a size that a zero hides is taken from another dimension, or else refused" {
  expect solve("x: [a * b], a -> y: [b]", "[0] 0") fails Mismatch { .. }
  expect solve("x: [a * b, b + c], y: [b + 1], a -> z: [b, c]", "[0, 9] [5] 0").outputs == [[4, 5]]
}

test "a value that a division rules out doesn't count, even if a step overflows first" {
  // n = k would divide by zero.
  k = 1 << 32
  expect solve("x: [(n - k) / (n - k) * n * k], k", "[{k}] {k}").sizes == [1, k]
  expect solve("x: [n * k * ((n - k) / (n - k))], k", "[{k}] {k}").sizes == [1, k]

  // n = k would leave a remainder, since k is odd.
  expect solve("x: [n*k - n/2 * n*2], k", "[0] 7").sizes == [0, 7]
  expect solve("x: [n*k - n/2 * n*2], k", "[0] {k + 1}").sizes == [0, k + 1]
}

test "a call with one answer that no single step finds is undetermined" {
  // Only n = 3 gives both lengths, but 2 also gives the first, and 4 the second.
  expect leaves_sizes_open("x: [n + 6/n, n + 12/n]", "[5, 7]")

  // Only a remainder rules out every n but 1.
  expect leaves_sizes_open("x: [1 / n * n]", "[1]")

  // The third length gives c only because a is 0, and its formula has b too.
  expect leaves_sizes_open("x: [a, a*b, a*b + c, b + c]", "[0, 0, 5, 7]")
}

test "a second answer counts even if it overflows" {
  // Both 1 and k solve it, and k * k doesn't fit.
  k = 1 << 32
  expect leaves_sizes_open("x: [(n*n + k) / n], k", "[{k + 1}] {k}")
}

fn leaves_sizes_open(signature: Str, call: Str) -> Bool {
  found = problems(signature, call)
  not found.is_empty() and found.all(problem => problem.cause is :undetermined)
}
