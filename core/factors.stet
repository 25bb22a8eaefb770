// A shortcut for the search. Every block that gives a padded length, such as `ceil(k / n) * n`, is
// a factor of it. Bounds can't tell factors from their neighbors, so the search would take hundreds
// of ranges to find two answers that division finds at once.

part of inverse

// Trying every divisor up to a 64-bit length's square root could take billions of divisions. This
// many take tens of microseconds, and find every factor of a length up to 400 million.
const largest_divisor = 20_000

// If this doesn't find two, the search decides.
fn has_two_factors_as_answers(formula: Formula, constants: [Int?], target: Whole) -> Bool {
  // A size that has just one answer is never taken for one that has two.
  claim every truth: Bindings, unknown: Size, item: Size {
    if result
        and unknown < truth.sizes.size
        and are_constants(constants, formula, unknown, truth, item) {
      any other: Point {
        other.x >= 0
          and other.x != truth.sizes[unknown]
          and solves(formula, unknown, target, truth, other, item)
      }
    }
  }

  product = product_needed(formula, constants, target) else return false
  var answer: Whole? = none
  for small in 1..min(product.isqrt(), largest_divisor) + 1 {
    invariant every truth: Bindings, unknown: Size, item: Size {
      if answer is some(found) and are_constants(constants, formula, unknown, truth, item) {
        solves(formula, unknown, target, truth, Point { x: found }, item)
      }
    }

    if product % small != 0 { continue }
    for factor in [product / small, small] {
      if is_solved_by(Integer.from_int(factor), formula, constants, target) {
        if answer is some(other) and other != factor { return true }
        answer = factor
      }
    }
  }

  false
}

// Undoes a formula's last steps as far as a product that has the unknown on both sides, and returns
// what that has to be. It only suggests sizes to try, so a remainder doesn't matter.
fn product_needed(formula: Formula, constants: [Int?], target: Whole) -> Whole? {
  var at = formula.nodes.size - 1, needed: Int = target
  loop {
    :operation(operator, left, right) = formula.nodes[at] else return none
    (at, needed) = match (operator, constants[left], constants[right]) {
      (:multiply, none, none) => return Whole.of(needed)
      (:multiply, some(known), none) => (right, try needed.checked_div(known))
      (:multiply, none, some(known)) => (left, try needed.checked_div(known))
      (:add, some(known), none) => (right, try needed.checked_sub(known))
      (:add, none, some(known)) => (left, try needed.checked_sub(known))
      (:subtract, none, some(known)) => (left, try needed.checked_add(known))
      else => return none
    }
  }
}
