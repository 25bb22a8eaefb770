// Finds an unknown size that's in a rounded division, where no polynomial describes the formula.
// The whole numbers are tried a range at a time, from 0 up. A range is passed over if bounds on the
// formula rule the target out, and is otherwise split.

part of inverse

// Rounding can ask for a number's factors, as `k - n * floor(k / n)` does, so no search is always
// quick. One that may be slow gives up after this many ranges.
const most_ranges = 20_000

// Also returns how many ranges it tried.
fn search(
  formula: Formula,
  parts: Constants,
  unknown: Size,
  target: Whole,
  edit bindings: Bindings,
  item: Size,
) -> (Inverse, Int) {
  proved require formula.has_rounded(unknown)
    and parts.follow_from(formula, unknown, bindings, item)
  claim differs_only_at(unknown, old bindings, bindings)
  claim result.0.misses_no_answer(formula, unknown, target, old bindings, item)

  proof answers_solve(formula, unknown, target, bindings, item)
  if parts.fault is some(fault) { return (:faulty(fault), 0) }

  constants = parts.values
  var range = Bounds { low: Integer.from_int(0), high: search_limit(formula, constants, target) }
  spec limit = range.high.value()
  is_repeated = formula.repeats(unknown)

  // A divisor that's 0 for every size is a fault of its own.
  overall = bounds_in(range, formula, constants, is_repeated) catch fault {
    return (:faulty(fault), 0)
  }

  wanted = Integer.from_int(target)
  if overall is not some(bounds) or not bounds.has(wanted) { return (:impossible, 0) }
  if has_two_factors_as_answers(formula, constants, target) { return (:ambiguous, 0) }

  // Any other formula only rises or falls between the points where a divisor changes sign. Its
  // bounds are then exact, so the search closes in as fast as halving does.
  may_give_up = is_repeated or formula.uses_in(:divide, unknown)

  // `later_ends` has the end of each range that's waiting, with the next one last.
  var answer: Integer? = none, later_ends = List<Integer>(), range_count = 0
  loop {
    invariant lead_to(limit, range, later_ends)
    invariant answer is not some(found) or 0 <= found.value() < range.low.value()
    invariant every truth: Bindings {
      if is_answer(truth, formula, unknown, target, bindings, item) {
        (truth.sizes[unknown] >= range.low.value() or answer?.value() == truth.sizes[unknown])
          and (answer is not some(found)
            or solves(formula, unknown, target, truth, Point { x: found.value() }, item))
      }
    }

    range_count += 1
    if may_give_up and range_count > most_ranges { return (:ambiguous, range_count) }

    if range.is_single() {
      if is_solved_by(range.low, formula, constants, target) {
        if answer is not none { return (:ambiguous, range_count) }
        answer = range.low
      }
    } else if may_give(wanted, range, formula, constants, is_repeated) {
      middle = split_point(range)
      later_ends.push(replace(edit range.high, middle))
      continue
    }

    range = Bounds { low: range.high.add_int(1), high: later_ends.pop() else break }
  }

  only_answer = answer else return (:impossible, range_count)
  (within_64_bits(formula, unknown, only_answer, edit bindings, item), range_count)
}

// Every block that gives a padded length is a factor of it. Bounds can't tell factors from their
// neighbors, so the search would take hundreds of ranges to find two that this finds at once. If
// this doesn't find two, the search decides.
fn has_two_factors_as_answers(formula: Formula, constants: [Int?], target: Whole) -> Bool {
  // A size that has just one answer is never taken for one that has two.
  claim every truth: Bindings, unknown: Size, item: Size {
    if result
        and unknown < truth.sizes.size
        and are_constants(constants, formula, unknown, truth, item) {
      any other: Point {
        other.x >= 0
          and other.x != truth.sizes[unknown]
          and solves(formula, unknown, target, truth, other, item)
      }
    }
  }

  product = product_needed(formula, constants, target) else return false
  var answer: Whole? = none
  for small in 1..min(product.isqrt(), most_ranges) + 1 {
    invariant every truth: Bindings, unknown: Size, item: Size {
      if answer is some(found) and are_constants(constants, formula, unknown, truth, item) {
        solves(formula, unknown, target, truth, Point { x: found }, item)
      }
    }

    if product % small != 0 { continue }
    for factor in [product / small, small] {
      if is_solved_by(Integer.from_int(factor), formula, constants, target) {
        if answer is some(other) and other != factor { return true }
        answer = factor
      }
    }
  }

  false
}

// Undoes a formula's last steps as far as a product that has the unknown on both sides, and returns
// what that has to be. It only suggests sizes to try, so a remainder doesn't matter.
fn product_needed(formula: Formula, constants: [Int?], target: Whole) -> Whole? {
  var at = formula.nodes.size - 1, needed: Int = target
  loop {
    :operation(operator, left, right) = formula.nodes[at] else return none
    (at, needed) = match (operator, constants[left], constants[right]) {
      (:multiply, none, none) => return Whole.of(needed)
      (:multiply, some(known), none) => (right, try needed.checked_div(known))
      (:multiply, none, some(known)) => (left, try needed.checked_div(known))
      (:add, some(known), none) => (right, try needed.checked_sub(known))
      (:add, none, some(known)) => (left, try needed.checked_sub(known))
      (:subtract, none, some(known)) => (left, try needed.checked_add(known))
      else => return none
    }
  }
}

// Returns the last number to try. An answer counts even if it overflows, so this is beyond 64 bits
// by twice Cauchy's bound on the equation's roots, taking each rounding to move its quotient by 1.
fn search_limit(formula: Formula, constants: [Int?], target: Whole) -> Integer {
  claim result.value() >= Int.max_value()

  // Each is a node's numerator and denominator, with the unknown as 1 and no term negative.
  var heights = List<(Size, (Nat, Nat))>()
  for at, node in formula.nodes {
    :operation(operator, left, right) = node else {
      number = Integer.from_int(constants[at] else 1).magnitude
      heights.push((at, (number.add(Nat.from_u64(1)), Nat.from_u64(1))))
      continue
    }

    (c, d) = pop_term(edit heights, right)
    (a, b) = pop_term(edit heights, left)
    heights.push(
      (
        at,
        match operator {
          :add | :subtract => (a.mul(d).add(c.mul(b)), b.mul(d))
          :multiply => (a.mul(c), b.mul(d))
          :divide | :floor | :ceil => (a.mul(d).add(b.mul(c)), b.mul(c))
        },
      )
    )
  }

  (over, under) = pop_term(edit heights, formula.nodes.size - 1)
  over.add(under.mul(Nat.from_u64(u64(target)))).shl(1).to_integer().add_int(Int.max_value())
}

// Returns where a range's first part ends. Sizes are mostly small, so that's no further than about
// twice its start.
fn split_point(range: Bounds) -> Integer {
  claim if 0 <= range.low.value() < range.high.value() {
    range.low.value() <= result.value() < range.high.value()
  }

  (middle, double) = (range.low.add(range.high).shr(1), range.low.add(range.low).add_int(1))
  if double.compare(middle) < 0 { double } else { middle }
}

fn may_give(
  wanted: Integer,
  range: Bounds,
  formula: Formula,
  constants: [Int?],
  is_repeated: Bool,
) -> Bool {
  bounds = bounds_in(range, formula, constants, is_repeated) catch _ { return false }
  bounds is some(found) and found.has(wanted)
}

// Returns bounds on the formula while the unknown is in a range, or none if it has no value there.
fn bounds_in(range: Bounds, formula: Formula, constants: [Int?], is_repeated: Bool) -> Bounds?
    fails Fault {
  claim every truth: Bindings, unknown: Size, item: Size {
    if is_in(range, constants, formula, unknown, truth, item) {
      succeeds
        and result is some(bounds)
        and formula.exact_value(truth, item) is some(value)
        and bounds.holds(value)
    }
  }

  var found = List<(Size, Estimate)>()
  for at, node in formula.nodes {
    invariant every truth: Bindings, unknown: Size, item: Size {
      if is_in(range, constants, formula, unknown, truth, item) {
        every entry in found {
          entry.0 < at
            and exact_node(formula.nodes, entry.0, truth, item) is some(value)
            and entry.1.holds(truth.sizes[unknown], value)
        }
      }
    }

    estimate = if node is :operation(operator, left, right) {
      second = pop_term(edit found, right)
      first = pop_term(edit found, left)
      if operator is :divide | :floor | :ceil and second.bounds.is_zero() { fail :division_by_zero }
      try first.apply(operator, second, range)
    } else if constants[at] is some(constant) {
      Estimate { bounds: Bounds.of(constant) }
    } else {
      Estimate.of_size(range, is_repeated)
    }

    found.push((at, estimate))
  }

  pop_term(edit found, formula.nodes.size - 1).bounds
}
