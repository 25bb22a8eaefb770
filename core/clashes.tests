import random

fn clash(left: [Int], right: [Int]) -> Bool {
  for back in 1..=min(left.size, right.size) {
    (a, b) = (left[left.size - back], right[right.size - back])
    if a != b and a != 1 and b != 1 { return true }
  }

  false
}

test "the first clash is the one that trying each run finds" (seed: u64) {
  var rng = random.new(seed), clashes = Clashes.new()
  runs = List.filled_by(8, _ => List.filled_by(rng.below(4), _ => [1, 1, 1, 0, 2, 3][rng.below(6)]))
  for at, lengths in runs { clashes.add(Run { input: at / 3, item: at % 3 }, lengths) }
  for lengths in runs {
    first = runs.find_where(other => clash(lengths, other))
    expect clashes.first_with(lengths) == first.map(at => Run { input: at / 3, item: at % 3 })
  }
}
