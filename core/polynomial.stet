// Polynomials in one unknown, and their roots among the whole numbers. The coefficients have no
// limit, so that solving can't overflow on the way to an answer that fits.

import big { Integer }

part proofs/polynomial

// The constant term comes first, and the last coefficient is never zero.
pub type Polynomial { coefficients: List<Integer> }

// Lets a claim speak of every integer, and not just those of 64 bits.
pub spec data Point { x: Int }

spec fn value_of(coefficients: [Integer], x: Int) -> Int {
  first = coefficients.first() else return 0
  first.value() + x * value_of(coefficients[1..], x)
}

pub spec fn Polynomial.at(self, point: Point) -> Int { value_of(@coefficients, point.x) }

pub fn Polynomial.of(coefficients: [Int]) -> Polynomial {
  claim if coefficients is [constant] {
    every point: Point { result.at(point) == constant }
  }

  claim if coefficients is [constant, slope] {
    every point: Point { result.at(point) == constant + slope * point.x }
  }

  trimmed(coefficients.map(coefficient => Integer.from_int(coefficient)))
}

fn trimmed(take coefficients: List<Integer>) -> Polynomial {
  claim every point: Point { result.at(point) == value_of(old coefficients, point.x) }

  while coefficients.last() is some(last) and last.is_zero() {
    invariant every point: Point {
      value_of(coefficients, point.x) == value_of(old coefficients, point.x)
    }

    proof adds_a_term(coefficients, coefficients.size - 1)
    _ = coefficients.pop()
  }

  Polynomial { coefficients }
}

pub fn Polynomial.is_zero(self) -> Bool {
  claim if result {
    every point: Point { @at(point) == 0 }
  }

  @coefficients.is_empty()
}

fn add_term(edit coefficients: List<Integer>, power: Size, coefficient: Integer) {
  claim coefficients.size == old coefficients.size
  claim every point: Point {
    value_of(coefficients, point.x)
      == value_of(old coefficients, point.x) + coefficient.value() * point.x.power(power)
  }

  coefficients[power] = coefficients[power].add(coefficient)
  prove every point: Point {
    value_of(coefficients, point.x)
      == value_of(old coefficients, point.x) + coefficient.value() * point.x.power(power)
  } by {
    changes_a_term(old coefficients, power, coefficients[power], point.x)
  }
}

pub fn Polynomial.plus(take self, other: Polynomial) -> Polynomial {
  claim every point: Point { result.at(point) == (old self).at(point) + other.at(point) }

  var sum = take @coefficients
  spec before = sum
  sum.grow_to(other.coefficients.size, Integer.from_int(0))
  prove every point: Point { value_of(sum, point.x) == value_of(before, point.x) } by {
    zeros_add_nothing(before, sum, point.x)
  }

  for power, coefficient in other.coefficients {
    invariant every point: Point {
      value_of(sum, point.x)
        == value_of(before, point.x) + value_of(other.coefficients[..power], point.x)
    }

    proof adds_a_term(other.coefficients, power)
    add_term(edit sum, power, coefficient)
  }

  trimmed(sum)
}

pub fn Polynomial.minus(take self, other: Polynomial) -> Polynomial {
  claim every point: Point { result.at(point) == (old self).at(point) - other.at(point) }

  negated = Polynomial { coefficients: other.coefficients.map(coefficient => coefficient.neg()) }
  prove every point: Point { negated.at(point) == -other.at(point) } by {
    negates(other.coefficients, negated.coefficients, point.x)
  }

  @plus(negated)
}

pub fn Polynomial.times(self, other: Polynomial) -> Polynomial {
  claim every point: Point { result.at(point) == @at(point) * other.at(point) }

  var product = List.filled(@coefficients.size + other.coefficients.size, Integer.from_int(0))
  prove every point: Point { value_of(product, point.x) == 0 } by {
    zeros_add_nothing([], product, point.x)
  }

  for i, left in @coefficients {
    invariant every point: Point {
      value_of(product, point.x) == value_of(@coefficients[..i], point.x) * other.at(point)
    }

    proof adds_a_term(@coefficients, i)
    if left.is_zero() { continue }
    spec before = product
    for j, right in other.coefficients {
      invariant every point: Point {
        value_of(product, point.x)
          == value_of(before, point.x)
            + left.value() * point.x.power(i) * value_of(other.coefficients[..j], point.x)
      }

      proof adds_a_term(other.coefficients, j)
      prove every point: Point { point.x.power(i + j) == point.x.power(i) * point.x.power(j) } by {
        power_of_sum(point.x, i, j)
      }

      add_term(edit product, i + j, left.mul(right))
    }
  }

  trimmed(product)
}

// Returns every root that's a whole number, including zero, from the smallest up.
pub fn Polynomial.whole_roots(self) -> List<Integer> {
  require not @is_zero()

  if @coefficients is [constant, slope] {
    division = constant.neg().div_rem_floor(slope) else panic("the last coefficient isn't zero")
    is_whole = division.remainder.is_zero() and not division.quotient.negative
    return if is_whole { [division.quotient] } else { [] }
  }

  // By Descartes' rule of signs, the last of these crosses zero at most once among the positives.
  var derivatives: List<Polynomial> = [self]
  while derivatives.last() is some(last) and last.sign_changes() > 1 {
    derivatives.push(last.derivative())
  }

  // A positive whole root divides the lowest coefficient that isn't zero, so it's no larger.
  lowest = @coefficients.first_where(coefficient => not coefficient.is_zero())
    else panic("the polynomial isn't zero")

  // Where a derivative keeps its sign, the polynomial before it crosses zero at most once. So each
  // round leaves gaps that the next can search by halving, and the last leaves no root in a gap.
  var points = [0, 1].map(point => Integer.from_int(point))
  points.push(lowest.abs().add_int(1))
  for _, derivative in reverse derivatives { points = derivative.with_crossings(points) }
  points.filter(point => @sign_at(point) == 0)
}

// Adds the whole numbers on each side of where the sign changes. It may change at most once in each
// gap between the points, which are in order.
fn Polynomial.with_crossings(self, points: [Integer]) -> List<Integer> {
  var result: List<Integer> = [points[0]]
  for at in 1..points.size {
    var low = points[at - 1], high = points[at]
    low_sign = @sign_at(low)
    if low_sign * @sign_at(high) < 0 {
      while low.add_int(1) != high {
        middle = low.add(high).shr(1)
        if @sign_at(middle) == low_sign { low = middle } else { high = middle }
      }

      result.extend([low, high])
    }

    result.push(points[at])
  }

  result.dedup()
  result
}

fn Polynomial.sign_at(self, point: Integer) -> Int {
  var value = Integer.from_int(0)
  for _, coefficient in reverse @coefficients { value = value.mul(point).add(coefficient) }
  value.sign()
}

fn Polynomial.sign_changes(self) -> Int {
  var signs = @coefficients.map(coefficient => coefficient.sign()).filter(sign => sign != 0)
  signs.dedup()
  signs.size - 1
}

fn Polynomial.derivative(self) -> Polynomial {
  var coefficients = List<Integer>()
  for power in 1..@coefficients.size { coefficients.push(@coefficients[power].mul_int(power)) }
  Polynomial { coefficients }
}
