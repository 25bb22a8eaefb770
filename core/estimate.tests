import random { Rng }

const sizes = [3, 4, 5, 6, 7, 8, 9, 10, 11]

// Returns a random formula's estimate, and its value for each of the sizes.
fn random_formula(edit rng: Rng, range: Bounds, depth: Int) -> (Estimate?, List<Int?>) {
  if depth == 0 or rng.below(4) == 0 {
    if rng.below(2) == 0 {
      return (Estimate.of_size(range, is_repeated: true), sizes.map(size => some(size)))
    }

    number = rng.below(11) - 5
    return (Estimate { bounds: Bounds.of(number) }, sizes.map(_ => some(number)))
  }

  operator = Operator.all[rng.below(Operator.all.size)]
  (left, lefts) = random_formula(edit rng, range, depth - 1)
  (right, rights) = random_formula(edit rng, range, depth - 1)
  values = List.filled_by(sizes.size, at => result_of(operator, lefts[at], rights[at]))
  (if left is some(a) and right is some(b) { a.apply(operator, b, range) } else { none }, values)
}

fn result_of(operator: Operator, left: Int?, right: Int?) -> Int? {
  operator.apply(try left, try right) catch _ { return none }
}

test "an estimate has every value that its formula takes" {
  var rng = random.new(1), value_count = 0
  range = Bounds { low: Integer.from_int(3), high: Integer.from_int(11) }
  for _ in 0..20_000 {
    (estimate, values) = random_formula(edit rng, range, 4)
    for value in values {
      number = Integer.from_int(value else continue)
      expect estimate is some(found) and found.bounds.has(number)
      value_count += 1
    }
  }

  expect value_count >= 50_000
}
