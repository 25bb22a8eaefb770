// Divisions that are rounded down or up.

import shapes
import ./helpers { headings, refusal, solve }

const largest = Int.max_value()

const batches =
  "x: [n, d], size -> all: [ceil(n / size), size, d], full: [floor(n / size), size, d]"

test "a strided convolution has as many windows as fit" {
  signature = "x: [n, c, h, w], f: [o, c, k, k], s, p -> "
    + "y: [n, o, floor((h + 2*p - k) / s) + 1, floor((w + 2*p - k) / s) + 1]"
  expect solve(signature, "[8, 3, 224, 225] [64, 3, 7, 7] 2 3").outputs == [[8, 64, 112, 113]]
}

test "the last batch may be short" {
  expect solve(batches, "[1000, 8] 32").outputs == [[32, 32, 8], [31, 32, 8]]
  expect solve(batches, "[1024, 8] 32").outputs == [[32, 32, 8], [32, 32, 8]]
  expect solve(batches, "[0, 8] 32").outputs == [[0, 32, 8], [0, 32, 8]]
}

test "dividing by 0 is still an error" {
  origins = "(n = 1000 from x axis 0, size = 0 from argument size)"
  expect refusal(batches, "[1000, 8] 0").lines().list() == [
    "division_by_zero [0, 1]: output all axis 0 must be ceil(n / size), which divides by zero {origins}",
    "division_by_zero [0, 1]: output full axis 0 must be floor(n / size), which divides by zero {origins}",
  ]
}

test "images are padded to a multiple" {
  signature = "imgs: n of [3, ~h, ~w] -> y: [n, 3, ceil(max(h) / 32) * 32, ceil(max(w) / 32) * 32]"
  expect solve(signature, "([3, 427, 640], [3, 500, 375])").outputs == [[2, 3, 512, 640]]
}

test "each item of a list is rounded for itself" {
  signature = "wave: n of [~s], hop, mel: n of [floor(~s / hop) + 1, 80]"
  wave = "([16000], [16050], [159]) 160"
  expect refusal(signature, "{wave} ([101, 80], [101, 80], [1, 80])") == "accepted"
  expect refusal(signature, "{wave} ([101, 80], [102, 80], [1, 80])")
    == "disagreement [0, 1, 2] at [1] of 2: mel item 1 axis 0 is 102, but must be "
      + "floor(~s / hop) + 1, which is 101 (hop = 160 from argument hop, "
      + "~s = 16050 from wave item 1 axis 0); 1 item fails like this"
}

test "a count may be rounded, and so may a length that stretches" {
  signature = "n, xs: ceil(n / 2) of [#floor(n / 2)]"
  expect refusal(signature, "5 ([2], [1], [2])") == "accepted"
  expect refusal(signature, "5 ([2], [3])").lines().list() == [
    "disagreement [0, 1]: xs count is 2, but must be ceil(n / 2), which is 3 (n = 5 from argument n)",
    "disagreement [0, 1] at [1] of 1: xs item 1 axis 0 is 3, but must be 1 or floor(n / 2), "
      + "which is 2 (n = 5 from argument n); 1 item fails like this",
  ]
}

test "either side may be negative" {
  signature = "a, b -> y: [floor((a - b) / 2) + 5, ceil((a - b) / 2) + 5, "
    + "floor(7 / (a - b)) + 5, ceil(7 / (a - b)) + 5]"
  expect solve(signature, "0 3").outputs == [[3, 4, 2, 3]]
}

test "rounding doesn't overflow, though a later step may" {
  expect solve("n -> y: [ceil(n / 2)]", "{largest}").outputs == [[4611686018427387904]]
  expect refusal("n -> y: [ceil(n / 2) * 2]", "{largest}")
    == "overflow [0]: output y axis 0 must be ceil(n / 2) * 2, which overflows 64 bits "
      + "(n = {largest} from argument n)"
}

test "only the last division is rounded" {
  expect solve("n -> y: [floor(n / 2 / 2)]", "6").outputs == [[1]]
  expect refusal("n -> y: [floor(n / 2 / 2)]", "7")
    == "uneven_division [0]: output y axis 0 must be floor(n / 2 / 2), which divides 7 by 2, "
      + "leaving a remainder (n = 7 from argument n)"

  expect refusal("n -> y: [floor(n / 2) / 2]", "7").starts_with("uneven_division [0]:")
  expect solve("n -> y: [ceil(floor(n / 2) / 2)]", "7").outputs == [[2]]
}

test "a rounding without a division doesn't compile" {
  expect shapes.compile(
    "n -> y: [{each("floor(n)", "floor(n / 2 + 1)", "ceil(n, 2)")}]"
  ) fails error and error.message.contains("needs a formula whose last step is a division")
}

test "floor and ceil are still names" {
  expect shapes.compile("x: [floor, ceil]").size_names() == ["floor", "ceil"]
  expect solve("x: [floor, ceil]", "[2, 3]").sizes == [2, 3]
  expect solve(
    "floor, ceil: floor of [~ceil] -> y: [ceil(sum(ceil) / floor)]",
    "2 ([3], [4])",
  ).outputs == [[4]]
}

test "a size is solved beside a rounding" {
  expect solve("x: [ceil(n / 2) * d], n", "[12] 7").sizes == [7, 3]
  expect refusal("x: [ceil(n / 2) * d], n", "[13] 7").starts_with("no_solution [0, 1]:")
}

test "a size that rounding hides is taken from another dimension, or else refused" {
  expect solve("x: [floor(n / 2)], y: [n + 1]", "[3] [8]").sizes == [7]
  expect refusal("x: [floor(n / 2)]", "[3]") == "undetermined [0]: n isn't determined by x axis 0"
}

test "a size inside a rounding is solved if just one number gives the length" {
  windows = "y: [floor((h + 2*p - k) / s) + 1], k, s, p -> x: [h]"
  expect solve(windows, "[224] 7 1 3").outputs == [[224]]
  expect refusal(windows, "[112] 7 2 3").starts_with("undetermined [0, 1, 2, 3]: h isn't")
  expect solve("x: [n], batches: [ceil(n / size)]", "[1000] [32]").sizes == [1000, 32]
  expect refusal("x: [n], batches: [ceil(n / size)]", "[1000] [4]").starts_with("undetermined")
}

test "a length that no such size gives is reported as for any other formula" {
  expect refusal("x: [ceil(n / 32) * 32]", "[500]")
    == "no_solution [0]: x axis 0 is 500, but no whole number n makes ceil(n / 32) * 32 equal that"

  expect refusal("x: [ceil(n / size)], size", "[4] 0")
    == "division_by_zero [0, 1]: x axis 0 is 4, but must be ceil(n / size), which divides by zero "
      + "(size = 0 from argument size)"
}

test "any item may fix a size inside a rounding, but one has to do it alone" {
  signature = "wave: n of [~s], mel: n of [floor(~s / hop) + 1]"
  expect solve(signature, "([159], [160000]) ([1], [1001])").sizes == [2, 160]
  expect solve(signature, "([160000], [159]) ([1001], [1])").sizes == [2, 160]

  // The first item allows 160 and up, and the second allows 159 and 160.
  expect refusal(signature, "([159], [16000]) ([1], [101])").starts_with("undetermined")
}

test "a bad item that gives a size gets the good ones reported, unless the size is passed" {
  signature = "wave: n of [~s], mel: n of [floor(~s / hop) + 1]"
  lists = "([32000], [32000], [480000]) ([63], [201], [938])"
  expect headings(signature, lists) == ["disagreement [0, 1] at [0, 2] of 1"]
  expect refusal(signature, lists).contains("hop = 160 from mel item 1 axis 0")
  expect headings("{signature}, hop", "{lists} 512") == ["disagreement [0, 1, 2] at [1] of 1"]
}

test "rounded lengths neither fix a size together, nor disagree about one" {
  expect refusal("x: [floor(n / 2), ceil(n / 2)]", each("[3, 4]", "[3, 9]"))
    == "undetermined [0]: n isn't determined by x axis 0 or x axis 1"
}
