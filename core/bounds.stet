// Arithmetic on integers that are only known to lie between two bounds. The bounds have no limit.

import big { Integer }
import ./formula { Operator, exact_result }
import ./polynomial { Point }

part proofs/bounds

// Both ends are included.
pub data Bounds { low: Integer, high: Integer }

pub spec fn Bounds.holds(self, value: Int) -> Bool { @low.value() <= value <= @high.value() }

pub fn Bounds.of(number: Int) -> Bounds {
  claim result.low.value() == number and result.high.value() == number

  Bounds { low: Integer.from_int(number), high: Integer.from_int(number) }
}

pub fn Bounds.has(self, number: Integer) -> Bool {
  claim result == @holds(number.value())

  @low.compare(number) <= 0 and number.compare(@high) <= 0
}

pub fn Bounds.is_single(self) -> Bool { @low.compare(@high) == 0 }

pub fn Bounds.is_zero(self) -> Bool { @low.is_zero() and @high.is_zero() }

pub fn Bounds.overlap(self, other: Bounds) -> Bounds? {
  low = if other.low.compare(@low) > 0 { other.low } else { @low }
  high = if other.high.compare(@high) < 0 { other.high } else { @high }
  if low.compare(high) <= 0 { Bounds { low, high } } else { none }
}

// Returns bounds on all the results that an operation can have, or none if it can't have any.
pub fn Bounds.apply(self, operator: Operator, other: Bounds) -> Bounds? {
  claim every left: Point, right: Point {
    if @holds(left.x)
        and other.holds(right.x)
        and exact_result(operator, left.x, right.x) is some(value) {
      result is some(bounds) and bounds.holds(value)
    }
  }

  match operator {
    :add => @plus(other)
    :subtract => Bounds { low: @low.sub(other.high), high: @high.sub(other.low) }
    :multiply => @times_any(other)
    :divide | :floor | :ceil => @over(operator, other)
  }
}

fn Bounds.times_any(self, factors: Bounds) -> Bounds {
  claim every left: Point, right: Point {
    if @holds(left.x) and factors.holds(right.x) { result.holds(left.x * right.x) }
  } by {
    prove left.x * factors.low.value() <= left.x * right.x <= left.x * factors.high.value()
      or left.x * factors.high.value() <= left.x * right.x <= left.x * factors.low.value()
  }

  @times(factors.low).joined(@times(factors.high))
}

fn Bounds.over(self, operator: Operator, divisors: Bounds) -> Bounds? {
  proved require operator is :divide | :floor | :ceil
  claim every left: Point, right: Point {
    if @holds(left.x)
        and divisors.holds(right.x)
        and exact_result(operator, left.x, right.x) is some(value) {
      result is some(bounds) and bounds.holds(value)
    }
  } by {
    signs_cancel(operator, Point { x: -left.x }, Point { x: -right.x })
  }

  by_positives = @over_positives(operator, divisors)
  if divisors.low.sign() >= 0 { return by_positives }
  by_negatives = @negated().over_positives(operator, divisors.negated()) else return by_positives
  if by_positives is some(bounds) { by_negatives.joined(bounds) } else { by_negatives }
}

fn Bounds.negated(self) -> Bounds { Bounds { low: @high.neg(), high: @low.neg() } }

pub fn Bounds.joined(take self, other: Bounds) -> Bounds {
  Bounds {
    low: if other.low.compare(@low) < 0 { other.low } else { @low },
    high: if other.high.compare(@high) > 0 { other.high } else { @high },
  }
}

pub fn Bounds.plus(self, other: Bounds) -> Bounds {
  Bounds { low: @low.add(other.low), high: @high.add(other.high) }
}

pub fn Bounds.times(self, factor: Integer) -> Bounds {
  claim every each: Point {
    if @holds(each.x) { result.holds(each.x * factor.value()) }
  }

  (a, b) = (@low.mul(factor), @high.mul(factor))
  if factor.sign() >= 0 { Bounds { low: a, high: b } } else { Bounds { low: b, high: a } }
}

// Divides by those of the divisors that are above 0.
fn Bounds.over_positives(self, operator: Operator, divisors: Bounds) -> Bounds? {
  proved require operator is :divide | :floor | :ceil
  claim every left: Point, right: Point {
    if @holds(left.x)
        and divisors.holds(right.x)
        and right.x > 0
        and exact_result(operator, left.x, right.x) is some(value) {
      result is some(bounds) and bounds.holds(value)
    }
  }

  if divisors.high.sign() <= 0 { return none }
  (least, most) = (if divisors.low.sign() > 0 { divisors.low } else { one }, divisors.high)

  // A plain division's result is an integer too, so both of its bounds are rounded inward.
  low = quotient(@low, if @low.sign() >= 0 { most } else { least }, is_up: operator is not :floor)
  high = quotient(@high, if @high.sign() >= 0 { least } else { most }, is_up: operator is :ceil)
  prove every left: Point, right: Point {
    if @holds(left.x)
        and least.value() <= right.x <= most.value()
        and exact_result(operator, left.x, right.x) is some(value) {
      low.value() <= value <= high.value()
    }
  } by {
    value = exact_result(operator, left.x, right.x) else 0
    gives_a_quotient(operator, left.x, right.x)
    is_no_less(
      low.value(),
      @low.value(),
      if @low.value() >= 0 { most.value() } else { least.value() },
      value,
      left.x,
      right.x,
      operator is not :floor,
    )
    is_no_less(
      -high.value(),
      -@high.value(),
      if @high.value() >= 0 { least.value() } else { most.value() },
      -value,
      -left.x,
      right.x,
      operator is not :ceil,
    )
  }

  if low.compare(high) <= 0 { Bounds { low, high } } else { none }
}

const one = Integer.from_int(1)

fn quotient(dividend: Integer, divisor: Integer, is_up: Bool) -> Integer {
  claim if divisor.value() > 0 {
    is_quotient(result.value(), dividend.value(), divisor.value(), is_up)
  }

  division = dividend.div_rem_floor(divisor) else panic("the divisor is above 0")
  if is_up and not division.remainder.is_zero() {
    division.quotient.add_int(1)
  } else {
    division.quotient
  }
}
