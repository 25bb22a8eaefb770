// Lengths that are padded or cut to a multiple of a block that the call doesn't give.

import ./helpers { refusal }

const largest = Int.max_value()

const padded = "wave: n of [~s], padded: n of [ceil(~s / block) * block]"
const cut = "wave: n of [~s], cut: n of [floor(~s / block) * block]"

test "a long recording is among the positions, along with the short ones" {
  expect refusal(padded, "([160256], [57600512], [160256]) ([160000], [57600001], [160001])")
    == "no_solution [0, 1] at [0, 1, 2] of 1: padded item 0 axis 0 is 160000, but no whole number "
      + "block makes ceil(~s / block) * block equal that (~s = 160256 from wave item 0 axis 0); "
      + "3 items fail like this"
}

test "no block pads a recording to less, or cuts it to more" {
  (signature, recording, length) = each(
    (padded, 10_000_000, 9_999_999),
    (padded, largest, largest - 1),
    (cut, 57_600_001, 57_600_512),
  )

  expect refusal(signature, "([{recording}]) ([{length}])").lines() is [line]
    and line.starts_with("no_solution [0, 1] at [0] of 1:")
}
