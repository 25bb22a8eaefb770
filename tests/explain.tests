import shapes { Mismatch }
import ./helpers { headings, refusal, solve }

const largest = Int.max_value()

test "an argument of the wrong form is named" {
  signature = "x: [n, k], n"
  expect refusal(signature, "[2, 3]") == "wrong_count []: expected 2 arguments, but got 1"
  expect refusal(signature, "[2] 2") == "wrong_rank [0]: x is [2], but must have 2 dimensions"
  expect refusal(signature, "2 [2]") == """
    wrong_kind [0]: x is 2, but must be a shape
    wrong_kind [1]: n is [2], but must be a size
    """

  expect refusal(signature, "[2, -1] -2") == """
    negative [0]: x is [2, -1], but no length can be negative
    negative [1]: n is -2, but can't be negative
    """
}

test "a negative length doesn't hide a wrong rank" {
  expect refusal("x: [n, k]", "[-1]") == """
    wrong_rank [0]: x is [-1], but must have 2 dimensions
    negative [0]: x is [-1], but no length can be negative
    """
}

test "each fault in each shape's form is reported" (first: List<Int>, second: List<Int>) {
  var expected = List<Text>()
  for at, lengths in [first, second] {
    if lengths.size < 2 or (at == 0 and lengths.size > 2) { expected.push("wrong_rank [{at}]") }
    if lengths.any(length => length < 0) { expected.push("negative [{at}]") }
  }

  expect headings("x: [_, _], y: [_, ..., _]", "{first} {second}") == expected
}

test "every dimension that disagrees is reported, and bystanders aren't blamed" {
  signature = "x: [n, k], bias: [m], w: [k, m]"
  expect solve(signature, "[2, 3] [4] [5, 4]") fails Mismatch { arguments: [0, 2], .. }
  expect refusal(signature, "[2, 3] [4] [4, 3]") == """
    disagreement [0, 2]: w axis 0 is 4, but must be k (k = 3 from x axis 1)
    disagreement [1, 2]: w axis 1 is 3, but must be m (m = 4 from bias axis 0)
    """

  expect refusal("rgb: [_, 3]", "[3, 9]") == "disagreement [0]: rgb axis 1 is 9, but must be 3"
}

test "blame follows a size back to all that it was worked out from" {
  expect refusal("x: [h*d], other: [n], h, y: [d + 1]", "[12] [7] 3 [9]")
    == "disagreement [0, 2, 3]: y axis 0 is 9, but must be d + 1, which is 5 "
      + "(d = 4 from x axis 0, h = 3 from argument h)"
}

test "a length that no size gives" {
  expect refusal("x: [h*d], h", "[10] 4")
    == "no_solution [0, 1]: x axis 0 is 10, but no whole number d makes h*d equal that "
      + "(h = 4 from argument h)"
}

test "a size that the inputs leave open" {
  expect refusal("x: [a*b], a", "[0] 0")
    == "undetermined [0, 1]: b isn't determined by x axis 0 (a = 0 from argument a)"

  expect refusal("pairs: [n*(n - 1)/2]", "[0]")
    == "undetermined [0]: n isn't determined by pairs axis 0"
}

test "an input's formula that has no value" {
  expect refusal("x: [n], y: [n/2]", "[5] [2]")
    == "uneven_division [0, 1]: y axis 0 is 2, but must be n/2, which divides 5 by 2, "
      + "leaving a remainder (n = 5 from x axis 0)"

  expect refusal("x: [n/2]", "[{largest}]")
    == "overflow [0]: x axis 0 is {largest}, but must be n/2, which overflows 64 bits"
}

test "an output that has no shape" {
  expect refusal("x: [n], k -> y: [n/k, k - n]", "[3] 0") == """
    division_by_zero [0, 1]: output y axis 0 must be n/k, which divides by zero (n = 3 from x axis 0, k = 0 from argument k)
    negative [0, 1]: output y axis 1 must be k - n, which is -3 (k = 0 from argument k, n = 3 from x axis 0)
    """

  expect refusal("n -> y: [n*n]", "{1 << 32}")
    == "overflow [0]: output y axis 0 must be n*n, which overflows 64 bits "
      + "(n = 4294967296 from argument n)"
}
