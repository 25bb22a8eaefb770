// Polynomials in one unknown, and their roots among the whole numbers. The coefficients have no
// limit, so that solving can't overflow on the way to an answer that fits.

import big { Integer }

part proofs/polynomial

// The constant term comes first, and the last coefficient is never zero.
pub type Polynomial { coefficients: List<Integer> }

// Lets a claim speak of every integer, and not just those of 64 bits.
pub spec data Point { x: Int }

spec fn value_of(coefficients: [Integer], x: Int) -> Int {
  first = coefficients.first() else return 0
  first.value() + x * value_of(coefficients[1..], x)
}

pub spec fn Polynomial.at(self, point: Point) -> Int { value_of(@coefficients, point.x) }

pub fn Polynomial.of(coefficients: [Int]) -> Polynomial {
  claim if coefficients is [constant] {
    every point: Point { result.at(point) == constant }
  }

  claim if coefficients is [constant, slope] {
    every point: Point { result.at(point) == constant + slope * point.x }
  }

  trimmed(coefficients.map(coefficient => Integer.from_int(coefficient)))
}

fn trimmed(take coefficients: List<Integer>) -> Polynomial {
  claim every point: Point { result.at(point) == value_of(old coefficients, point.x) }

  while coefficients.last() is some(last) and last.is_zero() {
    proof adds_a_term(coefficients, coefficients.size - 1)
    _ = coefficients.pop()
  }

  Polynomial { coefficients }
}

pub fn Polynomial.is_zero(self) -> Bool {
  claim if result {
    every point: Point { @at(point) == 0 }
  }

  @coefficients.is_empty()
}

fn add_term(edit coefficients: List<Integer>, power: Size, coefficient: Integer) {
  claim coefficients.size == old coefficients.size
  claim every point: Point {
    value_of(coefficients, point.x)
      == value_of(old coefficients, point.x) + coefficient.value() * point.x.power(power)
  }

  coefficients[power] = coefficients[power].add(coefficient)
  prove every point: Point {
    value_of(coefficients, point.x)
      == value_of(old coefficients, point.x) + coefficient.value() * point.x.power(power)
  } by {
    changes_a_term(old coefficients, power, coefficients[power], point.x)
  }
}

pub fn Polynomial.plus(take self, other: Polynomial) -> Polynomial {
  claim every point: Point { result.at(point) == (old self).at(point) + other.at(point) }

  var sum = take @coefficients
  spec before = sum
  sum.grow_to(other.coefficients.size, Integer.from_int(0))
  prove every point: Point { value_of(sum, point.x) == value_of(before, point.x) } by {
    zeros_add_nothing(before, sum, point.x)
  }

  for power, coefficient in other.coefficients {
    proof adds_a_term(other.coefficients, power)
    add_term(edit sum, power, coefficient)
  }

  trimmed(sum)
}

pub fn Polynomial.minus(take self, other: Polynomial) -> Polynomial {
  claim every point: Point { result.at(point) == (old self).at(point) - other.at(point) }

  negated = Polynomial { coefficients: other.coefficients.map(coefficient => coefficient.neg()) }
  prove every point: Point { negated.at(point) == -other.at(point) } by {
    negates(other.coefficients, negated.coefficients, point.x)
  }

  @plus(negated)
}

pub fn Polynomial.times(self, other: Polynomial) -> Polynomial {
  claim every point: Point { result.at(point) == @at(point) * other.at(point) }

  var product = List.filled(@coefficients.size + other.coefficients.size, Integer.from_int(0))
  prove every point: Point { value_of(product, point.x) == 0 } by {
    zeros_add_nothing([], product, point.x)
  }

  for i, left in @coefficients {
    invariant every point: Point {
      value_of(product, point.x) == value_of(@coefficients[..i], point.x) * other.at(point)
    }

    proof adds_a_term(@coefficients, i)
    if left.is_zero() { continue }
    spec before = product
    for j, right in other.coefficients {
      invariant every point: Point {
        value_of(product, point.x)
          == value_of(before, point.x)
            + left.value() * point.x.power(i) * value_of(other.coefficients[..j], point.x)
      }

      proof adds_a_term(other.coefficients, j)
      prove every point: Point { point.x.power(i + j) == point.x.power(i) * point.x.power(j) } by {
        power_of_sum(point.x, i, j)
      }

      add_term(edit product, i + j, left.mul(right))
    }
  }

  trimmed(product)
}

// Returns every root that's a whole number, including zero, from the smallest up.
pub fn Polynomial.whole_roots(self) -> List<Integer> {
  require not @is_zero()

  claim every root in result { root.value() >= 0 and @at(Point { x: root.value() }) == 0 }
  claim every point: Point {
    if point.x >= 0 and @at(point) == 0 {
      any root in result { root.value() == point.x }
    }
  }

  claim is_rising(result)

  if @coefficients is [constant, slope] {
    division = constant.neg().div_rem_floor(slope) else panic("the last coefficient isn't zero")
    prove every point: Point {
      (@at(point) == 0)
        == (division.remainder.value() == 0 and point.x == division.quotient.value())
    } by {
      root_of_line(@coefficients, division.quotient.value(), division.remainder.value(), point.x)
    }

    is_whole = division.remainder.is_zero() and division.quotient.sign() >= 0
    prove is_whole == (division.remainder.value() == 0 and division.quotient.value() >= 0)
    return if is_whole { [division.quotient] } else { [] }
  }

  // By Descartes' rule of signs, the last of these crosses zero at most once among the positives.
  var differences: List<Polynomial> = [self]
  while not differences[differences.size - 1].changes_sign_at_most_once() {
    invariant every at in 1..differences.size {
      is_difference(differences[at], differences[at - 1])
    }

    differences.push(differences[differences.size - 1].difference())
  }

  // Where a difference keeps its sign, the polynomial before it crosses zero at most once. So each
  // round leaves gaps that the next can search by halving, and the last leaves no root in a gap.
  var points: List<Integer> = [Integer.from_int(0), Integer.from_int(1), @root_limit()]
  spec limit = points[2].value()
  proof rule_of_signs(differences[differences.size - 1], limit)
  for at in reverse 0..differences.size {
    invariant spans(points, limit)

    // The rule of signs gives this to the first round, and each round gives it to the next.
    invariant if at > 0 { crosses_once_in_each_gap(differences[at - 1], points) }
    invariant if at == 0 { keeps_sign_in_each_gap(self, points) }

    points = differences[at].with_crossings(points)
    proof if at > 0 {
      is_steady_in_each_gap(differences[at - 1], differences[at], points)
    }
  }

  prove every point: Point {
    if point.x >= 0 and @at(point) == 0 {
      any root in points { root.value() == point.x }
    }
  } by {
    no_root_in_a_gap(self, points, point.x, points.size - 1)
  }

  points.filter(point => @sign_at(point) == 0)
}

// Returns a number that's beyond every whole root, and not so far beyond that searching is slow.
fn Polynomial.root_limit(self) -> Integer {
  claim result.value() > 1
  claim every point: Point {
    if point.x >= result.value() { @at(point) != 0 }
  }

  furthest = @divisor_limit()
  var limit = Integer.from_int(2)
  while limit.compare(furthest) < 0 {
    if @only_grows_from(limit) { return limit }
    limit = limit.add(limit)
  }

  furthest
}

// Whether every step of Horner's rule has the same sign here. A larger number then only takes each
// step further from zero.
fn Polynomial.only_grows_from(self, start: Integer) -> Bool {
  proved require start.value() >= 0
  claim every point: Point {
    if result and point.x >= start.value() { @at(point) != 0 }
  }

  sign = @coefficients[@coefficients.size - 1].sign()
  var value = Integer.from_int(0)
  for at, coefficient in reverse @coefficients {
    invariant value.value() * sign > 0 or (at == @coefficients.size and value.value() == 0)
    invariant every point: Point {
      if point.x >= start.value() {
        value_of(@coefficients[at..], point.x) * sign >= value.value() * sign
      }
    }

    value = value.mul(start).add(coefficient)
    if value.sign() * sign <= 0 { return false }
  }

  true
}

// A positive whole root divides the lowest coefficient that isn't zero, so it's no larger.
fn Polynomial.divisor_limit(self) -> Integer {
  claim result.value() > 1
  claim every point: Point {
    if point.x >= result.value() { @at(point) != 0 }
  }

  lowest = @coefficients.find_where(coefficient => not coefficient.is_zero())
    else panic("the polynomial isn't zero")
  limit = @coefficients[lowest].abs().add_int(1)
  prove every point: Point {
    if point.x >= limit.value() { @at(point) != 0 }
  } by {
    no_root_is_larger(@coefficients, lowest, point.x)
  }

  limit
}

// Adds the points at which the sign changes. There may be one crossing in each gap between them.
fn Polynomial.with_crossings(self, points: [Integer]) -> List<Integer> {
  proved require points.size > 0 and is_rising(points) and crosses_once_in_each_gap(self, points)
  claim result.size > 0 and is_rising(result) and keeps_sign_in_each_gap(self, result)
  claim result[0] == points[0]
    and result[result.size - 1].value() == points[points.size - 1].value()

  var found: List<Integer> = [points[0]]
  for at in 1..points.size {
    invariant found.size > 0 and is_rising(found) and keeps_sign_in_each_gap(self, found)
    invariant found[0] == points[0] and found[found.size - 1].value() == points[at - 1].value()

    crossing = @crossing(points[at - 1], points[at])
    if crossing.compare(points[at]) < 0 {
      next = crossing.add_int(1)
      push_if_larger(edit found, crossing)
      prove keeps_sign_in_each_gap(self, found)
      push_if_larger(edit found, next)
      prove keeps_sign_in_each_gap(self, found)
    }

    push_if_larger(edit found, points[at])
  }

  found
}

fn push_if_larger(edit points: List<Integer>, take point: Integer) {
  claim if is_rising(old points) { is_rising(points) }

  if point.compare(points[points.size - 1]) > 0 { points.push(point) }
}

// Returns the first number in a gap at which the polynomial is zero or has a new sign, or else
// `end`.
fn Polynomial.crossing(self, start: Integer, end: Integer) -> Integer {
  proved require start.value() < end.value() and crosses_once(self, start.value(), end.value())
  claim start.value() <= result.value() <= end.value()
  claim keeps_sign(self, start.value(), result.value())
  claim keeps_sign(self, result.value() + 1, end.value())

  sign = @sign_at(start)
  if sign == 0 {
    proof splits_at(self, start.value(), start.value(), end.value())
    return start
  }

  if @sign_at(end) == sign { return end }

  var low = copy start, high = copy end
  while low.add_int(1).compare(high) < 0 {
    invariant start.value() <= low.value() < high.value() <= end.value()
    invariant sign_of(self, low.value()) == sign and sign_of(self, high.value()) != sign

    middle = low.add(high).shr(1)
    if @sign_at(middle) == sign { low = middle } else { high = middle }
  }

  // The sign changes at `high`, and it can only do that once.
  proof splits_at(self, start.value(), high.value(), end.value())
  high
}

fn Polynomial.sign_at(self, point: Integer) -> Int {
  claim result == sign_of(self, point.value())

  var value = Integer.from_int(0)
  for at, coefficient in reverse @coefficients {
    invariant value.value() == value_of(@coefficients[at..], point.value())

    value = value.mul(point).add(coefficient)
  }

  value.sign()
}

fn Polynomial.changes_sign_at_most_once(self) -> Bool {
  claim if result {
    turns_once(@coefficients, 1) or turns_once(@coefficients, -1)
  }

  sign = @coefficients[@coefficients.size - 1].sign()
  turn = @coefficients.find_where(coefficient => coefficient.sign() * sign > 0)
    else panic("the last coefficient isn't zero")
  @coefficients[turn..].all(coefficient => coefficient.sign() * sign >= 0)
}

// Returns how much the polynomial rises from each number to the next.
fn Polynomial.difference(self) -> Polynomial {
  claim is_difference(result, self)

  // This is Horner's rule at x + 1. Putting a coefficient in front multiplies the others by x.
  var shifted = Polynomial.of([0])
  for at, coefficient in reverse @coefficients {
    invariant every point: Point {
      shifted.at(point) == value_of(@coefficients[at..], point.x + 1)
    }

    shifted = trimmed([coefficient] + copy shifted.coefficients).plus(shifted)
  }

  shifted.minus(self)
}
