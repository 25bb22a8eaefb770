// What's known of a quotient once it's multiplied by the size that it was divided by, as it is in
// `ceil(k / n) * n`. Bounds on the two factors can't show that such a product is never below k.

part of estimate

// Says that `scale * value * size` is within `start` for a size of 1, and that each larger size may
// move it by anything within `step`.
pub data Wedge { scale: Integer, start: Bounds, step: Bounds }

spec fn Wedge.holds(self, size: Int, value: Int) -> Bool {
  @scale.value() > 0
    and size >= 1
    and @start.low.value() + @step.low.value() * (size - 1)
      <= @scale.value() * value * size
      <= @start.high.value() + @step.high.value() * (size - 1)
}

// A rounding by a multiple of the size has a wedge, and keeps it through steps with a constant.
fn wedge_of(operator: Operator, left: Estimate, right: Estimate) -> Wedge? {
  claim every size: Point, a: Point, b: Point {
    if size.x >= 0
        and left.holds(size.x, a.x)
        and right.holds(size.x, b.x)
        and exact_result(operator, a.x, b.x) is some(value)
        and result is some(wedge) {
      wedge.holds(size.x, value)
    }
  }

  match operator {
    :floor | :ceil => Wedge.of_quotient(operator, left.as_line(), try right.multiplier())
    :add if right.bounds.is_single() => (try left.wedge).plus(right.bounds.low)
    :add if left.bounds.is_single() => (try right.wedge).plus(left.bounds.low)
    :subtract if right.bounds.is_single() => (try left.wedge).plus(right.bounds.low.neg())
    :multiply if right.bounds.is_single() => (try left.wedge).times(right.bounds.low)
    :multiply if left.bounds.is_single() => (try right.wedge).times(left.bounds.low)
    else => none
  }
}

// Returns m if the value is `m * size`, with m above 0.
fn Estimate.multiplier(self) -> Integer? {
  claim every size: Point, value: Point {
    if @holds(size.x, value.x) and result is some(multiplier) {
      multiplier.value() > 0 and value.x == multiplier.value() * size.x
    }
  }

  line = try @line
  is_multiple = line.scale.compare(one) == 0 and line.slope.sign() > 0 and line.rest.is_zero()
  if is_multiple { line.slope } else { none }
}

// The divisor is `multiplier * size`, and rounding moves the dividend by less than that.
fn Wedge.of_quotient(operator: Operator, dividend: Line, multiplier: Integer) -> Wedge {
  proved require operator is :floor | :ceil
  claim every size: Point, left: Point {
    if size.x >= 0
        and multiplier.value() > 0
        and dividend.holds(size.x, left.x)
        and exact_result(operator, left.x, multiplier.value() * size.x) is some(value) {
      result.holds(size.x, value)
    }
  } by {
    pads_by_less_than_the_divisor(operator, dividend, multiplier.value(), size.x, left.x)
  }

  (scale, slope) =
    (dividend.scale.mul(multiplier), Bounds { low: dividend.slope, high: dividend.slope })
  var wedge = Wedge { scale, start: dividend.rest.plus(slope), step: slope }
  if operator is :floor {
    wedge.start.low = wedge.start.low.sub(scale).add(dividend.scale)
    wedge.step.low = wedge.step.low.sub(scale)
  } else {
    wedge.start.high = wedge.start.high.add(scale).sub(dividend.scale)
    wedge.step.high = wedge.step.high.add(scale)
  }

  wedge
}

fn Wedge.plus(self, term: Integer) -> Wedge {
  claim every size: Point, value: Point {
    if @holds(size.x, value.x) { result.holds(size.x, value.x + term.value()) }
  }

  gain = Bounds { low: term, high: term }.times(@scale)
  Wedge { scale: @scale, start: @start.plus(gain), step: @step.plus(gain) }
}

fn Wedge.times(self, factor: Integer) -> Wedge {
  claim every size: Point, value: Point {
    if @holds(size.x, value.x) { result.holds(size.x, value.x * factor.value()) }
  } by {
    keeps_the_order(
      @start.low.value() + @step.low.value() * (size.x - 1),
      @scale.value() * value.x * size.x,
      @start.high.value() + @step.high.value() * (size.x - 1),
      factor.value(),
    )
  }

  Wedge { scale: @scale, start: @start.times(factor), step: @step.times(factor) }
}

// Returns bounds on a product, if its first factor has a wedge and its second is a multiple of the
// size.
fn padded_bounds(left: Estimate, right: Estimate, range: Bounds) -> Bounds? {
  claim every size: Point, a: Point, b: Point {
    if range.holds(size.x)
        and left.holds(size.x, a.x)
        and right.holds(size.x, b.x)
        and result is some(bounds) {
      bounds.holds(a.x * b.x)
    }
  }

  (try left.wedge).times(try right.multiplier()).bounds_in(range)
}

// Returns bounds on the value times the size.
fn Wedge.bounds_in(self, range: Bounds) -> Bounds? {
  claim every size: Point, value: Point {
    if range.holds(size.x) and @holds(size.x, value.x) {
      result is some(bounds) and bounds.holds(value.x * size.x)
    }
  } by {
    undoes_a_product(
      Point { x: @scale.value() * value.x * size.x },
      Point { x: @scale.value() },
      value.x * size.x,
    )
  }

  moves = @step.joined(Bounds.of(0)).times(range.high)
  @start.plus(moves).apply(:divide, Bounds { low: @scale, high: @scale })
}
