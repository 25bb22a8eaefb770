// Lengths that may differ from item to item.

import shapes
import ./helpers { refusal, solve }

const collate = "xs: n of [~t, d], tags: n of [~t] -> padded: [n, max(t), d], packed: [sum(t), d]"
const samples = "([5, 80], [0, 80], [9, 80])"
const frames = "wave: n of [~f * hop], mel: n of [~f, m]"

test "a ragged length has a number for each item" {
  solution = solve(collate, "{samples} ([5], [0], [9])")
  expect solution.sizes == [3, 80] and solution.ragged == [[5, 0, 9]]
  expect solution.outputs == [[3, 9, 80], [14, 80]]
}

test "a contract lists its ragged lengths, and finds them before its sizes" {
  contract = shapes.compile("flat: [sum(u) * d], xs: _ of [#~t, ~u + 1], ys: _ of [~t, *b, ~u]")
  expect contract.ragged_names() == ["u", "t"]
  expect contract.solving_order()
    == ["*b from ys", "~u from ys axis -1", "~t from ys axis 0", "d from flat axis 0"]
}

test "a ragged length has to stand alone somewhere" {
  signature = each("xs: _ of [~t + 1]", "xs: _ of [#~t]", "x: [sum(t)]")
  expect shapes.compile(signature) fails error
    and error.message
      == "can't solve for ~t: it has to stand alone, without #, as a dimension of some list"
}

test "sum and max are still names" {
  expect solve("of: [sum, max]", "[2, 3]").sizes == [2, 3]
  expect solve("xs: sum of [~max] -> y: [sum * sum(max), max(max)]", "([2], [3])").outputs
    == [[10, 3]]
}

test "lists that share a ragged length agree item by item" {
  expect refusal(collate, "{samples} ([9], [0], [5])")
    == "disagreement [0, 1] at [0, 2] of 1: tags item 0 axis 0 is 9, but must be ~t "
      + "(~t = 5 from xs item 0 axis 0); 2 items fail like this"

  expect solve("masks: _ of [#~t], xs: _ of [~t]", "([1], [4]) ([7], [4])").ragged == [[7, 4]]
}

test "they need the same count, even if one is empty" {
  signature = "xs: _ of [~t], tags: _ of [#~t]"
  expect refusal(signature, "([5]) ([9], [5])")
    == "disagreement [0, 1]: xs has 1 item, but tags has 2, though they share ~t"

  expect refusal(signature, "([5], [9]) ()")
    == "disagreement [0, 1]: xs has 2 items, but tags has 0, though they share ~t"
}

test "that's one problem, though their counts have a name, or they share several lengths" {
  expect refusal(collate, "{samples} ([5], [9])")
    == "disagreement [0, 1]: xs has 3 items, but tags has 2, though they share ~t"

  expect refusal("n, xs: n of [~t], tags: n of [~t]", "{each(2, 3)} ([5], [0], [9]) ([5], [9])")
    == "disagreement [1, 2]: xs has 3 items, but tags has 2, though they share ~t"

  expect refusal("xs: _ of [~h, ~w], ys: _ of [~w, ~h]", "([1, 2]) ()")
    == "disagreement [0, 1]: xs has 1 item, but ys has 0, though they share ~h"
}

test "a count that none of those lists has is a problem of its own" {
  expect refusal("n, xs: n of [~t], tags: n of [~t]", "5 ([5]) ()").lines().list() == [
    "disagreement [1, 2]: xs has 1 item, but tags has 0, though they share ~t",
    "disagreement [0, 1]: xs count is 1, but must be n (n = 5 from argument n)",
    "disagreement [0, 2]: tags count is 0, but must be n (n = 5 from argument n)",
  ]
}

test "so is each count, if no one count would suit both lists" {
  (signature, lists) = ("n, m, xs: n of [~t], ys: m of [~t]", "([1], [1], [1]) ([1], [1])")
  uneven = "disagreement [2, 3]: xs has 3 items, but ys has 2, though they share ~t"
  expect refusal(signature, "2 3 {lists}").lines().list() == [
    uneven,
    "disagreement [0, 2]: xs count is 3, but must be n (n = 2 from argument n)",
    "disagreement [1, 3]: ys count is 2, but must be m (m = 3 from argument m)",
  ]

  expect refusal(signature, "3 3 {lists}") == uneven
}

test "of three lists, those with the same count are still compared" {
  signature = "xs: n of [~t], ys: n of [~t], zs: n of [~t]"
  expect refusal(signature, "([1], [2]) ([3]) ([4])")
    == "disagreement [0, 1, 2]: xs has 2 items, but ys has 1 and zs has 1, though they share ~t"

  expect refusal(signature, "([1]) ([3]) ()").lines().list() == [
    "disagreement [0, 2]: xs has 1 item, but zs has 0, though they share ~t",
    "disagreement [0, 1] at [0] of 1: ys item 0 axis 0 is 3, but must be ~t "
      + "(~t = 1 from xs item 0 axis 0); 1 item fails like this",
  ]
}

test "a list that isn't blamed for being uneven still has its count reported" {
  signature = "n, xs: _ of [~t], ys: n of [~t], zs: n of [~t]"
  expect refusal(signature, "1 ([5], [6]) ([5], [6]) ([5])") == """
    disagreement [1, 3]: xs has 2 items, but zs has 1, though they share ~t
    disagreement [0, 2]: ys count is 2, but must be n (n = 1 from argument n)
    """
}

test "any item may fix a size" {
  mel = "([0, 80], [3, 80], [2, 80])"
  solution = solve(frames, "([0], [480], [320]) {mel}")
  expect solution.sizes == [3, 160, 80] and solution.ragged == [[0, 3, 2]]
  expect refusal(frames, "([0], [480], [322]) {mel}")
    == "disagreement [0, 1] at [2] of 0: wave item 2 axis 0 is 322, but must be ~f * hop, which is "
      + "320 (hop = 160 from wave item 1 axis 0, ~f = 2 from mel item 2 axis 0, "
      + "~f = 3 from mel item 1 axis 0); 1 item fails like this"

  expect refusal(frames, "([0]) ([0, 80])")
    == "undetermined [0, 1]: hop isn't determined by wave axis 0 (~f from mel axis 0)"
}

test "an empty list's sum and largest are 0" {
  expect refusal("xs: n of [~t, d] -> y: [n, max(t), d]", "()")
    == "undetermined [0]: d isn't determined by the empty list xs"

  expect solve("xs: n of [~t, d], d -> y: [n, max(t), d]", "() 80").outputs == [[0, 0, 80]]
  expect solve("xs: _ of [~t] -> y: [sum(t)]", "()").outputs == [[0]]
}

test "a sum or a largest can be in an input's formula" {
  expect solve("xs: _ of [~t], flat: [sum(t) * d]", "([2], [3]) [40]").sizes == [8]
  expect solve(
    "xs: _ of [~t, max(t) - ~t], ys: sum(t) of []",
    "([2, 0], [1, 1]) ([], [], [])",
  ).ragged == [[2, 1]]

  expect refusal("xs: _ of [~t], padded: [max(t)]", "([2], [3]) [4]")
    == "disagreement [0, 1]: padded axis 0 is 4, but must be max(t), which is 3 "
      + "(max(t) = 3 from xs axis 0)"
}

test "a sum beyond 64 bits is an overflow, if a formula has it" {
  (signature, half) = ("xs: _ of [~t] -> y: [sum(t)]", 4611686018427387904)
  expect solve(signature, "([{half}], [{half - 1}])").outputs == [[9223372036854775807]]
  expect refusal(signature, "([{half}], [{half}])")
    == "overflow [0]: output y axis 0 must be sum(t), which overflows 64 bits (sum(t) from xs axis 0)"

  expect refusal("xs: _ of [~t], flat: [sum(t) * d]", "([{half}], [{half}]) [0]")
    .starts_with("overflow [0, 1]:")
  expect solve("xs: _ of [~t] -> y: [max(t)]", "([{half}], [{half}])").outputs == [[half]]
}
