// Lemmas about quotients.

part of bounds

proof fn signs_cancel(operator: Operator, left: Point, right: Point) {
  require operator is :divide | :floor | :ceil
  claim exact_result(operator, left.x, right.x) == exact_result(operator, -left.x, -right.x)
}

// Whether a result is `left / right`, rounded up or down. The divisor is above 0.
spec fn is_quotient(result: Int, left: Int, right: Int, is_up: Bool) -> Bool {
  if is_up {
    (result - 1) * right < left <= result * right
  } else {
    result * right <= left < (result + 1) * right
  }
}

proof fn gives_a_quotient(operator: Operator, left: Int, right: Int) {
  require operator is :divide | :floor | :ceil and right > 0
  claim if exact_result(operator, left, right) is some(value) {
    is_quotient(value, left, right, operator is not :floor)
      and is_quotient(-value, -left, right, operator is not :ceil)
  }
}

// Rounding keeps the order of two quotients.
proof fn is_no_less(low: Int, a: Int, b: Int, value: Int, left: Int, right: Int, is_up: Bool) {
  require b > 0 and right > 0 and a <= left
  require a == 0 or if a > 0 { right <= b } else { b <= right }
  require is_quotient(low, a, b, is_up) and is_quotient(value, left, right, is_up)
  claim low <= value

  // That's a / b <= left / right, before either is rounded.
  prove a * right <= left * b
}
