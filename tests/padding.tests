// Lengths that are padded or cut to a multiple of a block that the call doesn't give.

import random
import shapes
import ./helpers { headings, refusal, solve }

const largest = Int.max_value()

const padded = "wave: n of [~s], padded: n of [ceil(~s / block) * block]"
const cut = "wave: n of [~s], cut: n of [floor(~s / block) * block]"

test "a long recording is among the positions, along with the short ones" {
  expect refusal(padded, "([160256], [57600512], [160256]) ([160000], [57600001], [160001])")
    == "no_solution [0, 1] at [0, 1, 2] of 1: padded item 0 axis 0 is 160000, but no whole number "
      + "block makes ceil(~s / block) * block equal that (~s = 160256 from wave item 0 axis 0); "
      + "3 items fail like this"
}

test "no block pads a recording to less, or cuts it to more" {
  (signature, recording, length) = each(
    (padded, 10_000_000, 9_999_999),
    (padded, largest, largest - 1),
    (cut, 57_600_001, 57_600_512),
  )

  expect headings(signature, "([{recording}]) ([{length}])") == ["no_solution [0, 1] at [0] of 1"]
}

// Ways to write a length that's never below the recording's, and some for one that's never above
// it.
const paddings: List<Text> = [
  "ceil(~s / block) * block",
  "block * ceil(~s / block)",
  "floor((~s + block - 1) / block) * block",
  "(floor(~s / block) + 1) * block",
  "ceil(~s / (2 * block)) * 2 * block",
  "ceil((~s - 400) / block) * block + 400",
]

const cuts: List<Text> = [
  "floor(~s / block) * block",
  "(ceil(~s / block) - 1) * block",
  "400 + block * floor((~s - 400) / block)",
]

test "the positions are just the lengths on the wrong side of their recordings" (seed: u64) {
  formula = each(paddings + cuts)
  var rng = random.new(seed), waves = List<List<Int>>(), lengths = List<List<Int>>()
  var wrong = List<Size>()
  for item in 0..4 {
    // With this many blocks in a recording, a good length doesn't fix the block.
    recording = 4_000 + rng.below((largest >> 2) >> rng.below(60))
    waves.push([recording])
    if item == 3 or rng.below(2) == 0 {
      gap = 1 + rng.below(max(recording >> rng.below(62), 1))
      lengths.push([if cuts.has(formula) { recording + gap } else { recording - gap }])
      wrong.push(item)
    } else {
      signature = "s, block -> y: [{formula.replace("~", "")}]"
      lengths.push([solve(signature, "{recording} 512").outputs[0][0]])
    }
  }

  contract = shapes.compile("wave: n of [~s], blocks: n of [{formula}]")
  expect contract.solve([:list(waves), :list(lengths)]) fails mismatch
    and mismatch.problems is [problem]
    and problem.cause is :no_solution
    and problem.positions == wrong
}

test "an item whose search gives up isn't among the positions" {
  signature = "wave: n of [~s], padded: n of [ceil(~s / block) * block * 2]"
  expect headings(signature, "([1000], [10000000000]) ([2049], [20000000001])")
    == ["no_solution [0, 1] at [0] of 1"]

  expect headings(signature, "([10000000000]) ([20000000001])") == ["undetermined [0, 1]"]
}
