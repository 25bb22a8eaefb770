// Lemmas about dividing a line.

part of estimate

proof fn undoes_a_product(product: Point, factor: Point, value: Int) {
  require factor.x > 0 and product.x == factor.x * value
  claim exact_result(:divide, product.x, factor.x) == value
}

proof fn moves_less_than_the_divisor(operator: Operator, left: Int, right: Int, scale: Int) {
  require operator is :divide | :floor | :ceil and scale > 0
  claim if exact_result(operator, left, right) is some(value) {
    furthest = (right.abs() - 1) * scale
    (if operator is :floor { -furthest } else { 0 })
      <= scale * (value * right - left) * right.sign()
      <= (if operator is :ceil { furthest } else { 0 })
  }
}

proof fn takes_out_divisors(operator: Operator, left: Int, right: Int, count: Int) {
  require operator is :divide | :floor | :ceil
  claim if exact_result(operator, left, right) is some(value) {
    exact_result(operator, left + right * -count, right) == value - count
  }
}
