// An input that takes any number of shapes.

import shapes
import ./helpers { refusal, solve }

const stack = "imgs: n of [c, h, w], labels: [n] -> y: [n, c, h, w]"
const four_images = "([3, 32, 32], [3, 32, 32], [3, 32, 32], [3, 32, 32])"

test "a list's count is solved and checked like a dimension" {
  expect solve(stack, "{four_images} [4]").outputs == [[4, 3, 32, 32]]
  expect refusal(stack, "{four_images} [5]")
    == "disagreement [0, 1]: labels axis 0 is 5, but must be n (n = 4 from imgs count)"

  expect solve("xs: 2 * pairs of []", "([], [], [], [])").sizes == [2]
  expect refusal("xs: 2 * pairs of []", "([])")
    == "no_solution [0]: xs count is 1, but no whole number pairs makes 2 * pairs equal that"

  expect refusal("xs: n of [_], n", "([7], [8]) 3")
    == "disagreement [0, 1]: xs count is 2, but must be n (n = 3 from argument n)"
}

test "a list is neither a shape nor a size" {
  expect refusal(stack, "[4, 3, 32, 32] [4]")
    == "wrong_kind [0]: imgs is [4, 3, 32, 32], but must be a list of shapes"

  expect refusal("xs: _ of [], x: [n], n", "2 ([2]) ()") == """
    wrong_kind [0]: xs is 2, but must be a list of shapes
    wrong_kind [1]: x is a list of 1 shape, but must be a shape
    wrong_kind [2]: n is a list of 0 shapes, but must be a size
    """
}

test "sizes and groups are the same in every item, and _ and ... needn't be" {
  expect solve("xs: _ of [_, ..., d]", "([1, 7], [2, 3, 4, 7])").sizes == [7]
  expect solve("xs: _ of [c, *b, d]", "([1, 2, 3, 4], [1, 2, 3, 4])").groups == [[2, 3]]
  expect refusal("xs: _ of [..., d]", "([1, 7], [7], [7, 1])")
    == "disagreement [0] at [2] of 0: xs item 2 axis -1 is 1, but must be d "
      + "(d = 7 from xs item 0 axis -1); 1 item fails like this"

  expect refusal("xs: _ of [*b]", "([2], [2, 1])")
    == "disagreement [0] at [1] of 0: xs item 1 has [2, 1] for *b, but xs item 0 has [2]; "
      + "1 item fails like this"

  expect refusal("xs: _ of [*b], flat: [prod(b)]", "([2], [2]) [3]")
    == "disagreement [0, 1]: flat axis 0 is 3, but must be prod(b), which is 2 "
      + "(*b = [2] from xs item 0)"
}

test "a broadcast takes in every item" {
  expect solve("xs: _ of [#*b] -> y: [*b]", "([3, 1], [5], [1])").outputs == [[3, 5]]
  expect solve("xs: _ of [#n]", "([1], [1])").sizes == [1]
  expect refusal("xs: _ of [#n]", "([1], [4], [1], [5])")
    == "disagreement [0] at [3] of 0: xs item 3 axis 0 is 5, but must be 1 or n "
      + "(n = 4 from xs item 1 axis 0); 1 item fails like this"
}

test "a list's names are in the solving order" {
  expect shapes.compile("xs: n of [c, *b, d]").solving_order()
    == ["*b from xs", "n from xs count", "c from xs axis 0", "d from xs axis -1"]
}

test "of is still a name" { expect solve("of: of of [of]", "([2], [2])").sizes == [2] }

test "an empty list says nothing about what's in its brackets" {
  expect refusal("xs: n of [d, d] -> y: [n, d]", "()")
    == "undetermined [0]: d isn't determined by the empty list xs"

  expect solve("xs: n of [d / 2], d -> y: [n, d]", "() 81").outputs == [[0, 81]]
  expect solve("xs: _ of [*b, d], ys: _ of [*b, 2 * d]", "() ([7, 6])").groups == [[7]]
  expect refusal("xs: _ of [*b], flat: [prod(b) * d]", "() [6]") == """
    undetermined [0]: *b isn't determined by the empty list xs
    undetermined [1]: d isn't determined by flat axis 0
    """
}

test "an empty list has no broadcast of its own" {
  expect refusal("xs: _ of [#*b] -> y: [*b]", "()")
    == "undetermined [0]: *b isn't determined by the empty list xs"

  expect refusal("xs: _ of [#n]", "()")
    == "undetermined [0]: n isn't determined by the empty list xs"

  expect solve("xs: _ of [#*b], mask: [#*b] -> y: [*b]", "() [3]").outputs == [[3]]
  expect refusal("xs: _ of [#n], mask: [#n] -> y: [n - 2]", "() [1]")
    == "negative [0, 1]: output y axis 0 must be n - 2, which is -1 (n = 1 from mask axis 0)"
}

test "what may stretch doesn't fix a name that an empty list has without #" {
  expect refusal("xs: _ of [*b], mask: [#*b]", "() [3]")
    == "undetermined [0, 1]: *b isn't determined by the empty list xs or mask"

  expect refusal("xs: _ of [n], mask: [#n]", "() [1]")
    == "undetermined [0, 1]: n isn't determined by the empty list xs or mask axis 0"

  expect refusal("xs: _ of [*b], masks: _ of [#*b]", "() ([2], [3])")
    == "disagreement [1] at [1] of 1: masks item 1 has [3] for *b, but masks item 0 has [2]; "
      + "1 item fails like this"
}

test "the items that fail at one dimension make one problem" {
  expect refusal("xs: _ of [t, d]", "([10, 80], [10, 80], [80, 10], [10, 80], [80, 10])") == """
    disagreement [0] at [2, 4] of 0: xs item 2 axis 0 is 80, but must be t (t = 10 from xs item 0 axis 0); 2 items fail like this
    disagreement [0] at [2, 4] of 0: xs item 2 axis 1 is 10, but must be d (d = 80 from xs item 0 axis 1); 2 items fail like this
    """
}

test "so do a list's wrong ranks, and so do its negative lengths" {
  expect refusal("xs: _ of [t, d]", "([10, 80], [80], [10, 80, 1])")
    == "wrong_rank [0] at [1, 2] of 0: xs item 1 is [80], but must have 2 dimensions; "
      + "2 items fail like this"

  expect refusal("n, xs: n of [_, ...]", "9 ([-1], [2], [], [3, -4])") == """
    wrong_rank [1] at [2] of 1: xs item 2 is [], but must have at least 1 dimension; 1 item fails like this
    negative [1] at [0, 3] of 1: xs item 0 is [-1], but no length can be negative; 2 items fail like this
    """
}

test "each cause at a dimension has its own problem" {
  expect refusal("n, xs: _ of [#n - 2]", "0 ([5], [1], [6], [1])") == """
    disagreement [0, 1] at [0, 2] of 1: xs item 0 axis 0 is 5, but must be 1 or n - 2, which is -2 (n = 0 from argument n); 2 items fail like this
    negative [0, 1] at [1, 3] of 1: xs item 1 axis 0 is 1, but can't stretch to n - 2, which is -2 (n = 0 from argument n); 2 items fail like this
    """

  expect refusal("xs: _ of [2 * n]", "([3], [5])")
    == "no_solution [0] at [0, 1] of 0: xs item 0 axis 0 is 3, but no whole number n makes 2 * n "
      + "equal that; 2 items fail like this"
}

test "a problem blames every argument that any of its items would" {
  signature = "p: [#*b], spare: [#*b], q: [#*b], xs: _ of [#*b]"
  expect refusal(signature, "[2, 1] [1] [3] ([2, 3], [4], [5, 1])")
    == "disagreement [0, 2, 3] at [1, 2] of 3: xs item 1 has [4] for *b, but q has [3]; "
      + "2 items fail like this"
}

// Dimensions take turns on a list this long, and each has to go on from where it stopped.
test "one item gives a size, wherever it stands in a long list" {
  set_time_limit(120s)
  contract = shapes.compile("xs: _ of [~t, (~t - k) * (~t - k), floor(~t / (k * 9))]")
  for at in 0..210 {
    var items: List<List<Int>> = List.filled(210, [9, 4, 0])
    items[at] = [7, 0, 0]
    expect contract.solve([:list(items)]).sizes == [7]
  }
}

test "a size comes from a later argument, if a list uses up its turn before it gives one" {
  signature = "xs: _ of [~s, (~s - k) * (~s - k)], y: [k * k]"
  expect refusal(signature, "({"[9, 4], ".repeat(10)}[7, 0]) [121]")
    == "disagreement [0, 1]: y axis 0 is 121, but must be k * k, which is 49 "
      + "(k = 7 from xs item 10 axis 1, ~s = 7 from xs item 10 axis 0)"

  expect refusal(signature, "({"[9, 4], ".repeat(1000)}[7, 0]) [121]")
    == "disagreement [0, 1] at [1000] of 0: xs item 1000 axis 1 is 0, but must be "
      + "(~s - k) * (~s - k), which is 16 (k = 11 from y axis 0, ~s = 7 from xs item 1000 axis 0); "
      + "1 item fails like this"
}
