// What's known of a part of a formula while its unknown size is in some range. Bounds alone can't
// show that the size cancels out, as it does in `n - floor(n / k) * k`. So an estimate may also
// have a line that the value stays close to, and a quotient may have a wedge.

import big { Integer }
import ./bounds { Bounds }
import ./formula { Operator, exact_result }
import ./polynomial { Point }

part wedge, proofs/estimate

pub data Estimate { bounds: Bounds, line: Line? = none, wedge: Wedge? = none }

// Says that `scale * value - slope * size` is within `rest`.
pub data Line { scale: Integer, slope: Integer, rest: Bounds }

pub spec fn Estimate.holds(self, size: Int, value: Int) -> Bool {
  @bounds.holds(value)
    and (@line is not some(line) or line.holds(size, value))
    and (@wedge is not some(wedge) or wedge.holds(size, value))
}

spec fn Line.holds(self, size: Int, value: Int) -> Bool {
  @scale.value() > 0 and @rest.holds(@scale.value() * value - @slope.value() * size)
}

const one = Integer.from_int(1)

// The estimate of the size itself. Lines take time, and only help if the size is repeated.
pub fn Estimate.of_size(range: Bounds, is_repeated: Bool) -> Estimate {
  claim every size: Point {
    if range.holds(size.x) { result.holds(size.x, size.x) }
  }

  if not is_repeated { return Estimate { bounds: range } }
  Estimate { bounds: range, line: Line { scale: one, slope: one, rest: Bounds.of(0) } }
}

// Returns none if the operation has no result for any size in the range.
pub fn Estimate.apply(self, operator: Operator, other: Estimate, range: Bounds) -> Estimate? {
  claim every size: Point, left: Point, right: Point {
    if range.holds(size.x)
        and @holds(size.x, left.x)
        and other.holds(size.x, right.x)
        and exact_result(operator, left.x, right.x) is some(value) {
      result is some(estimate) and estimate.holds(size.x, value)
    }
  }

  bounds = try @bounds.apply(operator, other.bounds)
  if bounds.is_single() or (@line is none and other.line is none) { return Estimate { bounds } }

  (first, second) = (@as_line(), other.as_line())
  line = match operator {
    :add => first.plus(second)
    :subtract => first.plus(second.times(one.neg()))
    :multiply if other.bounds.is_single() => first.times(other.bounds.low)
    :multiply if @bounds.is_single() => second.times(@bounds.low)
    :multiply => {
      padded = padded_bounds(self, other, range) else padded_bounds(other, self, range)
      return Estimate { bounds: try bounds.overlap(padded else return Estimate { bounds }) }
    }
    _ if other.bounds.is_single() => first.over(operator, other.bounds.low)
    else => level(try quotient_of_lines(operator, first, second, other.bounds, range))
  }

  // A wedge can rule out every size at once, and isn't worth its time on the later ranges.
  wedge = if range.low.is_zero() { wedge_of(operator, self, other) } else { none }
  Estimate { bounds: try bounds.overlap(try line.bounds_in(range)), line, wedge }
}

fn Estimate.as_line(self) -> Line {
  claim every size: Point, value: Point {
    if @holds(size.x, value.x) { result.holds(size.x, value.x) }
  }

  @line else level(@bounds)
}

fn level(take rest: Bounds) -> Line {
  claim every size: Point, value: Point {
    result.holds(size.x, value.x) == (old rest).holds(value.x)
  }

  Line { scale: one, slope: Integer.from_int(0), rest }
}

fn Line.bounds_in(self, range: Bounds) -> Bounds? {
  claim every size: Point, value: Point {
    if range.holds(size.x) and @holds(size.x, value.x) {
      result is some(bounds) and bounds.holds(value.x)
    }
  } by {
    undoes_a_product(Point { x: @scale.value() * value.x }, Point { x: @scale.value() }, value.x)
  }

  range.times(@slope).plus(@rest).apply(:divide, Bounds { low: @scale, high: @scale })
}

fn Line.plus(self, other: Line) -> Line {
  claim every size: Point, left: Point, right: Point {
    if @holds(size.x, left.x) and other.holds(size.x, right.x) {
      result.holds(size.x, left.x + right.x)
    }
  }

  Line {
    scale: @scale.mul(other.scale),
    slope: @slope.mul(other.scale).add(other.slope.mul(@scale)),
    rest: @rest.times(other.scale).plus(other.rest.times(@scale)),
  }
}

fn Line.times(self, factor: Integer) -> Line {
  claim every size: Point, value: Point {
    if @holds(size.x, value.x) { result.holds(size.x, value.x * factor.value()) }
  }

  Line { scale: @scale, slope: @slope.mul(factor), rest: @rest.times(factor) }
}

// Rounding moves the dividend to a multiple of the divisor, which is less than the divisor away.
fn Line.over(self, operator: Operator, divisor: Integer) -> Line {
  proved require operator is :divide | :floor | :ceil
  claim every size: Point, left: Point {
    if @holds(size.x, left.x) and exact_result(operator, left.x, divisor.value()) is some(value) {
      result.holds(size.x, value)
    }
  }

  dividend = @times(Integer.from_int(divisor.sign()))
  furthest = divisor.abs().sub_int(1).mul(@scale)
  var move = Bounds.of(0)
  if operator is :floor { move.low = furthest.neg() }
  if operator is :ceil { move.high = furthest }
  prove every left: Point {
    if @scale.value() > 0 and exact_result(operator, left.x, divisor.value()) is some(value) {
      move.holds(@scale.value() * (value * divisor.value() - left.x) * divisor.value().sign())
    }
  } by {
    moves_less_than_the_divisor(operator, left.x, divisor.value(), @scale.value())
  }

  Line { scale: @scale.mul(divisor.abs()), slope: dividend.slope, rest: dividend.rest.plus(move) }
}

// Takes out as many whole divisors as the slopes suggest, so `(n + 1) / n` becomes `1 + 1 / n`.
fn quotient_of_lines(
  operator: Operator,
  dividend: Line,
  divisor: Line,
  divisors: Bounds,
  range: Bounds,
) -> Bounds? {
  proved require operator is :divide | :floor | :ceil
  claim every size: Point, left: Point, right: Point {
    if range.holds(size.x)
        and dividend.holds(size.x, left.x)
        and divisor.holds(size.x, right.x)
        and divisors.holds(right.x)
        and exact_result(operator, left.x, right.x) is some(value) {
      result is some(bounds) and bounds.holds(value)
    }
  }

  slopes = dividend.slope.mul(divisor.scale).div_rem_floor(divisor.slope.mul(dividend.scale))
  count = slopes?.quotient else Integer.from_int(0)
  left_over = dividend.plus(divisor.times(count.neg())).bounds_in(range)
  prove every size: Point, left: Point, right: Point {
    if range.holds(size.x) and dividend.holds(size.x, left.x) and divisor.holds(size.x, right.x) {
      left_over is some(bounds) and bounds.holds(left.x + right.x * -count.value())
    }
  }

  prove every left: Point, right: Point {
    if exact_result(operator, left.x, right.x) is some(value) {
      exact_result(operator, left.x + right.x * -count.value(), right.x) == value - count.value()
    }
  } by {
    takes_out_divisors(operator, left.x, right.x, count.value())
  }

  (try (try left_over).apply(operator, divisors)).plus(Bounds { low: count, high: count })
}
