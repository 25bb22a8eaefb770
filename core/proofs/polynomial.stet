// Lemmas about the values of polynomials.

part of polynomial

proof fn adds_a_term(coefficients: [Integer], power: Int) {
  require 0 <= power < coefficients.size
  claim every point: Point {
    value_of(coefficients[..power + 1], point.x)
      == value_of(coefficients[..power], point.x)
        + coefficients[power].value() * point.x.power(power)
  }
}

proof fn changes_a_term(coefficients: [Integer], power: Int, changed: Integer, x: Int) {
  require 0 <= power < coefficients.size
  claim value_of(coefficients.with_item_at(power, changed), x)
    == value_of(coefficients, x) + (changed.value() - coefficients[power].value()) * x.power(power)

  if power > 0 { changes_a_term(coefficients[1..], power - 1, changed, x) }
}

proof fn zeros_add_nothing(short: [Integer], long: [Integer], x: Int) {
  require short.size <= long.size
  require every at in 0..long.size {
    long[at].value() == if at < short.size { short[at].value() } else { 0 }
  }

  claim value_of(long, x) == value_of(short, x)

  if long.size > 0 { zeros_add_nothing(short[min(1, short.size)..], long[1..], x) }
}

proof fn negates(coefficients: [Integer], negated: [Integer], x: Int) {
  require negated.size == coefficients.size
  require every at in 0..negated.size { negated[at].value() == -coefficients[at].value() }
  claim value_of(negated, x) == -value_of(coefficients, x)

  if negated.size > 0 { negates(coefficients[1..], negated[1..], x) }
}

spec fn is_rising(points: [Integer]) -> Bool {
  every later in 0..points.size {
    every at in 0..later { points[at].value() < points[later].value() }
  }
}

spec fn spans(points: [Integer], limit: Int) -> Bool {
  points.size > 0
    and is_rising(points)
    and points[0].value() == 0
    and points[points.size - 1].value() == limit
}

spec fn sign_of(polynomial: Polynomial, x: Int) -> Int {
  value = value_of(polynomial.coefficients, x)
  if value > 0 { 1 } else if value < 0 { -1 } else { 0 }
}

spec fn is_difference(difference: Polynomial, polynomial: Polynomial) -> Bool {
  every point: Point {
    difference.at(point) == value_of(polynomial.coefficients, point.x + 1) - polynomial.at(point)
  }
}

spec fn has_sign(polynomial: Polynomial, sign: Int, start: Int, end: Int) -> Bool {
  every x in start..end { sign_of(polynomial, x) == sign }
}

// A gap has the numbers from `start` up to just before `end`. It can only have a root if that's all
// that it has.
spec fn keeps_sign(polynomial: Polynomial, start: Int, end: Int) -> Bool {
  end <= start + 1 or has_sign(polynomial, 1, start, end) or has_sign(polynomial, -1, start, end)
}

// Once the polynomial is zero or has this sign, it has this sign from the next number on.
spec fn heads_for(polynomial: Polynomial, sign: Int, start: Int, end: Int) -> Bool {
  every x in start..end {
    sign_of(polynomial, x) == -sign or sign_of(polynomial, x + 1) == sign
  }
}

spec fn crosses_once(polynomial: Polynomial, start: Int, end: Int) -> Bool {
  end <= start + 1 or heads_for(polynomial, 1, start, end) or heads_for(polynomial, -1, start, end)
}

spec fn keeps_sign_in_each_gap(polynomial: Polynomial, points: [Integer]) -> Bool {
  every at in 1..points.size {
    keeps_sign(polynomial, points[at - 1].value(), points[at].value())
  }
}

spec fn crosses_once_in_each_gap(polynomial: Polynomial, points: [Integer]) -> Bool {
  every at in 1..points.size {
    crosses_once(polynomial, points[at - 1].value(), points[at].value())
  }
}

// Some coefficient has this sign, and none after the first that does has the opposite one.
spec fn turns_once(coefficients: [Integer], sign: Int) -> Bool {
  any turn in 0..coefficients.size { turns_at(coefficients, sign, turn) }
}

spec fn turns_at(coefficients: [Integer], sign: Int, turn: Int) -> Bool {
  0 <= turn < coefficients.size
    and coefficients[turn].value() * sign > 0
    and every at in 0..turn { coefficients[at].value() * sign <= 0 }
    and every at in turn..coefficients.size { coefficients[at].value() * sign >= 0 }
}

proof fn root_of_line(coefficients: [Integer], quotient: Int, remainder: Int, x: Int) {
  require coefficients.size == 2
  require -coefficients[0].value() == quotient * coefficients[1].value() + remainder
  require 0 <= remainder < coefficients[1].value() or coefficients[1].value() < remainder <= 0
  claim (value_of(coefficients, x) == 0) == (remainder == 0 and x == quotient)

  prove value_of(coefficients, x) == (x - quotient) * coefficients[1].value() - remainder
}

proof fn no_root_is_larger(coefficients: [Integer], lowest: Int, x: Int) {
  require 0 <= lowest < coefficients.size
  require every at in 0..lowest { coefficients[at].value() == 0 }
  require coefficients[lowest].value() != 0 and -x < coefficients[lowest].value() < x
  claim value_of(coefficients, x) != 0

  if lowest > 0 { no_root_is_larger(coefficients[1..], lowest - 1, x) }
}

proof fn grows_with_one_sign(coefficients: [Integer], sign: Int, x: Int) {
  require x >= 1 and (sign == 1 or sign == -1)
  require every coefficient in coefficients { coefficient.value() * sign >= 0 }
  claim 0 <= value_of(coefficients, x) * sign <= value_of(coefficients, x + 1) * sign

  if coefficients.size > 0 { grows_with_one_sign(coefficients[1..], sign, x) }
}

// This is Descartes' rule for one change of sign: once the value reaches zero, it never comes back.
proof fn grows_past_zero(coefficients: [Integer], sign: Int, turn: Int, x: Int) {
  require x >= 1 and (sign == 1 or sign == -1) and turns_at(coefficients, sign, turn)
  claim if value_of(coefficients, x) * sign >= 0 {
    value_of(coefficients, x + 1) * sign >= max(1, value_of(coefficients, x) * sign)
  }

  if turn > 0 {
    grows_past_zero(coefficients[1..], sign, turn - 1, x)
  } else {
    grows_with_one_sign(coefficients[1..], sign, x)
  }
}

proof fn heads_for_last_sign(polynomial: Polynomial, sign: Int, limit: Int) {
  require (sign == 1 or sign == -1) and turns_once(polynomial.coefficients, sign)
  claim heads_for(polynomial, sign, 1, limit)

  prove every turn in 0..polynomial.coefficients.size {
    if turns_at(polynomial.coefficients, sign, turn) { heads_for(polynomial, sign, 1, limit) }
  } by {
    prove every x in 1..limit {
      sign_of(polynomial, x) == -sign or sign_of(polynomial, x + 1) == sign
    } by {
      grows_past_zero(polynomial.coefficients, sign, turn, x)
    }
  }
}

proof fn rule_of_signs(polynomial: Polynomial, limit: Int) {
  require turns_once(polynomial.coefficients, 1) or turns_once(polynomial.coefficients, -1)
  claim crosses_once(polynomial, 1, limit)

  heads_for_last_sign(
    polynomial,
    if turns_once(polynomial.coefficients, 1) { 1 } else { -1 },
    limit,
  )
}

// A polynomial only rises, or only falls, while its difference has one sign.
proof fn is_steady(
  polynomial: Polynomial,
  difference: Polynomial,
  sign: Int,
  start: Int,
  end: Int,
) {
  require is_difference(difference, polynomial) and (sign == 1 or sign == -1)
  claim if has_sign(difference, sign, start, end) { heads_for(polynomial, sign, start, end) }
}

proof fn is_steady_in_each_gap(polynomial: Polynomial, difference: Polynomial, points: [Integer]) {
  require is_difference(difference, polynomial) and keeps_sign_in_each_gap(difference, points)
  claim every at in 1..points.size {
    crosses_once(polynomial, points[at - 1].value(), points[at].value())
  } by {
    is_steady(polynomial, difference, 1, points[at - 1].value(), points[at].value())

    // The polynomial may fall across the gap, as well as rise.
    is_steady(polynomial, difference, -1, points[at - 1].value(), points[at].value())
  }
}

proof fn stays_across(polynomial: Polynomial, sign: Int, start: Int, end: Int) {
  require start < end and (sign == 1 or sign == -1) and heads_for(polynomial, sign, start, end)
  decreases end - start
  claim sign_of(polynomial, start) == -sign or sign_of(polynomial, end) == sign

  if start < end - 1 { stays_across(polynomial, sign, start, end - 1) }
}

proof fn signs_around(polynomial: Polynomial, sign: Int, start: Int, middle: Int, end: Int) {
  require start <= middle <= end and (sign == 1 or sign == -1)
  require heads_for(polynomial, sign, start, end)
  claim if sign_of(polynomial, middle) == -sign {
    has_sign(polynomial, -sign, start, middle + 1)
  } else {
    has_sign(polynomial, sign, middle + 1, end + 1)
  }

  prove every x in start..middle {
    sign_of(polynomial, x) == -sign or sign_of(polynomial, middle) == sign
  } by {
    stays_across(polynomial, sign, x, middle)
  }
}

proof fn splits_at(polynomial: Polynomial, start: Int, crossing: Int, end: Int) {
  require start <= crossing <= end and crosses_once(polynomial, start, end)
  require if crossing == start {
    sign_of(polynomial, start) == 0
  } else {
    sign_of(polynomial, crossing - 1) != 0
      and sign_of(polynomial, crossing - 1) != sign_of(polynomial, crossing)
  }

  claim keeps_sign(polynomial, start, crossing) and keeps_sign(polynomial, crossing + 1, end)

  if end > start + 1 {
    sign = if heads_for(polynomial, 1, start, end) { 1 } else { -1 }
    signs_around(polynomial, sign, start, crossing, end)
  }
}

proof fn no_root_in_a_gap(polynomial: Polynomial, points: [Integer], x: Int, last: Int) {
  require 0 <= last < points.size and keeps_sign_in_each_gap(polynomial, points)
  require points[0].value() <= x < points[last].value() and sign_of(polynomial, x) == 0
  claim any root in points { root.value() == x }

  if x < points[last - 1].value() { no_root_in_a_gap(polynomial, points, x, last - 1) }
}
