// Finds an unknown size that's in a rounded division, where no polynomial describes the formula.
// There are three stages, and the first two are shortcuts past the third:
// 1. If bounds on the formula for all sizes at once rule the target out, there's no answer.
// 2. If the formula is a product, and two of the target's factors are answers, the size is
//    ambiguous (factors.stet).
// 3. The whole numbers are tried a range at a time, from 0 up. A range is passed over if bounds on
//    the formula rule the target out, and is otherwise split, down to single numbers that are tried
//    exactly. This ends at a second answer, after the last range, or by giving up.
//
// The first and the third get their bounds from `bounds_in`, which makes an estimate of each node.
// An estimate has up to three parts, and the last two are only there to narrow the first:
// - Plain bounds (bounds.stet) are enough where the size is in the formula just once.
// - Where it's repeated, a line (estimate.stet) shows that it cancels out, as it does in
//   `n - floor(n / k) * k`.
// - In a range that starts at 0, a wedge (wedge.stet) shows that `ceil(k / n) * n` is never below
//   k. That's how the first stage rules out a padded length that's too short, however large k is.

part of inverse

// Rounding can ask for a number's factors, as `k - n * floor(k / n)` does, so no search is always
// quick. One that may be slow gives up after this many ranges.
const most_ranges = 20_000

// Also returns how many ranges it tried.
fn search(
  formula: Formula,
  constants: Constants,
  unknown: Size,
  target: Whole,
  edit bindings: Bindings,
  item: Size,
) -> (Inverse, Int) {
  proved require formula.has_rounded(unknown)
    and constants.follow_from(formula, unknown, bindings, item)
  claim differs_only_at(unknown, old bindings, bindings)
  claim result.0.misses_no_answer(formula, unknown, target, old bindings, item)

  proof answers_solve(formula, unknown, target, bindings, item)
  if constants.fault is some(fault) { return (:faulty(fault), 0) }

  var range = Bounds {
    low: Integer.from_int(0),
    high: search_limit(formula, constants.values, target),
  }

  spec limit = range.high.value()
  is_repeated = formula.repeats(unknown)

  // A divisor that's 0 for every size is a fault of its own.
  overall = bounds_in(range, formula, constants.values, is_repeated) catch fault {
    return (:faulty(fault), 0)
  }

  wanted = Integer.from_int(target)
  if overall is not some(bounds) or not bounds.has(wanted) { return (:impossible, 0) }
  if has_two_factors_as_answers(formula, constants.values, target) { return (:ambiguous, 0) }

  // Any other formula only rises or falls between the points where a divisor changes sign. Its
  // bounds are then exact, so the search closes in as fast as halving does.
  may_give_up = is_repeated or formula.uses_in(:divide, unknown)

  // `later_ends` has the end of each range that's waiting, with the next one last.
  var answer: Integer? = none, later_ends = List<Integer>(), range_count = 0
  loop {
    invariant lead_to(limit, range, later_ends)
    invariant answer is not some(found) or 0 <= found.value() < range.low.value()
    invariant every truth: Bindings {
      if is_answer(truth, formula, unknown, target, bindings, item) {
        (truth.sizes[unknown] >= range.low.value() or answer?.value() == truth.sizes[unknown])
          and (answer is not some(found)
            or solves(formula, unknown, target, truth, Point { x: found.value() }, item))
      }
    }

    range_count += 1
    if may_give_up and range_count > most_ranges { return (:ambiguous, range_count) }

    if range.is_single() {
      if is_solved_by(range.low, formula, constants.values, target) {
        if answer is not none { return (:ambiguous, range_count) }
        answer = range.low
      }
    } else if may_give(wanted, range, formula, constants.values, is_repeated) {
      middle = split_point(range)
      later_ends.push(replace(edit range.high, middle))
      continue
    }

    range = Bounds { low: range.high.add_int(1), high: later_ends.pop() else break }
  }

  only_answer = answer else return (:impossible, range_count)
  (within_64_bits(formula, unknown, only_answer, edit bindings, item), range_count)
}

// Returns the last number to try. An answer counts even if it overflows, so this is beyond 64 bits
// by twice Cauchy's bound on the equation's roots, taking each rounding to move its quotient by 1.
fn search_limit(formula: Formula, constants: [Int?], target: Whole) -> Integer {
  claim result.value() >= Int.max_value()

  // Each is a node's numerator and denominator, with the unknown as 1 and no term negative.
  var heights = List<(Size, (Nat, Nat))>()
  for at, node in formula.nodes {
    :operation(operator, left, right) = node else {
      number = Integer.from_int(constants[at] else 1).magnitude
      heights.push((at, (number.add(Nat.from_u64(1)), Nat.from_u64(1))))
      continue
    }

    (c, d) = pop_term(edit heights, right)
    (a, b) = pop_term(edit heights, left)
    heights.push(
      (
        at,
        match operator {
          :add | :subtract => (a.mul(d).add(c.mul(b)), b.mul(d))
          :multiply => (a.mul(c), b.mul(d))
          :divide | :floor | :ceil => (a.mul(d).add(b.mul(c)), b.mul(c))
        },
      )
    )
  }

  (over, under) = pop_term(edit heights, formula.nodes.size - 1)
  over.add(under.mul(Nat.from_u64(u64(target)))).shl(1).to_integer().add_int(Int.max_value())
}

// Returns where a range's first part ends. Sizes are mostly small, so that's no further than about
// twice its start.
fn split_point(range: Bounds) -> Integer {
  claim if 0 <= range.low.value() < range.high.value() {
    range.low.value() <= result.value() < range.high.value()
  }

  (middle, double) = (range.low.add(range.high).shr(1), range.low.add(range.low).add_int(1))
  if double.compare(middle) < 0 { double } else { middle }
}

fn may_give(
  wanted: Integer,
  range: Bounds,
  formula: Formula,
  constants: [Int?],
  is_repeated: Bool,
) -> Bool {
  bounds = bounds_in(range, formula, constants, is_repeated) catch _ { return false }
  bounds is some(found) and found.has(wanted)
}

// Returns bounds on the formula while the unknown is in a range, or none if it has no value there.
fn bounds_in(range: Bounds, formula: Formula, constants: [Int?], is_repeated: Bool) -> Bounds?
    fails Fault {
  claim every truth: Bindings, unknown: Size, item: Size {
    if is_in(range, constants, formula, unknown, truth, item) {
      succeeds
        and result is some(bounds)
        and formula.exact_value(truth, item) is some(value)
        and bounds.holds(value)
    }
  }

  var found = List<(Size, Estimate)>()
  for at, node in formula.nodes {
    invariant every truth: Bindings, unknown: Size, item: Size {
      if is_in(range, constants, formula, unknown, truth, item) {
        every entry in found {
          entry.0 < at
            and exact_node(formula.nodes, entry.0, truth, item) is some(value)
            and entry.1.holds(truth.sizes[unknown], value)
        }
      }
    }

    estimate = if node is :operation(operator, left, right) {
      second = pop_term(edit found, right)
      first = pop_term(edit found, left)
      if operator is :divide | :floor | :ceil and second.bounds.is_zero() { fail :division_by_zero }
      try first.apply(operator, second, range)
    } else if constants[at] is some(constant) {
      Estimate { bounds: Bounds.of(constant) }
    } else {
      Estimate.of_size(range, is_repeated)
    }

    found.push((at, estimate))
  }

  pop_term(edit found, formula.nodes.size - 1).bounds
}
