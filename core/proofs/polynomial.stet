// Lemmas about the values of polynomials.

part of polynomial

proof fn last_term(coefficients: [Integer], power: Int, x: Int) {
  require 0 <= power < coefficients.size
  claim value_of(coefficients[..power + 1], x)
    == value_of(coefficients[..power], x) + coefficients[power].value() * x.power(power)

  if power > 0 { last_term(coefficients[1..], power - 1, x) }
}

proof fn adds_a_term(coefficients: [Integer], power: Int) {
  require 0 <= power < coefficients.size
  claim every point: Point {
    value_of(coefficients[..power + 1], point.x)
      == value_of(coefficients[..power], point.x)
        + coefficients[power].value() * point.x.power(power)
  } by {
    last_term(coefficients, power, point.x)
  }
}

proof fn changes_a_term(coefficients: [Integer], power: Int, changed: Integer, x: Int) {
  require 0 <= power < coefficients.size
  claim value_of(coefficients.with_item_at(power, changed), x)
    == value_of(coefficients, x) + (changed.value() - coefficients[power].value()) * x.power(power)

  if power > 0 {
    prove coefficients.with_item_at(power, changed)[1..]
      == coefficients[1..].with_item_at(power - 1, changed)
    changes_a_term(coefficients[1..], power - 1, changed, x)
  }
}

proof fn zeros_add_nothing(short: [Integer], long: [Integer], x: Int) {
  require short.size <= long.size
  require every at in 0..long.size {
    long[at].value() == if at < short.size { short[at].value() } else { 0 }
  }

  claim value_of(long, x) == value_of(short, x)

  if long.size > 0 { zeros_add_nothing(short[min(1, short.size)..], long[1..], x) }
}

proof fn negates(coefficients: [Integer], negated: [Integer], x: Int) {
  require negated.size == coefficients.size
  require every at in 0..negated.size { negated[at].value() == -coefficients[at].value() }
  claim value_of(negated, x) == -value_of(coefficients, x)

  if negated.size > 0 { negates(coefficients[1..], negated[1..], x) }
}
