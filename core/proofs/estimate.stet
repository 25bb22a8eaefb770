// Lemmas about dividing a line, and about wedges.

part of estimate

proof fn undoes_a_product(product: Point, factor: Point, value: Int) {
  require factor.x > 0 and product.x == factor.x * value
  claim exact_result(:divide, product.x, factor.x) == value
}

proof fn moves_less_than_the_divisor(operator: Operator, left: Int, right: Int, scale: Int) {
  require operator is :divide | :floor | :ceil and scale > 0
  claim if exact_result(operator, left, right) is some(value) {
    furthest = (right.abs() - 1) * scale
    (if operator is :floor { -furthest } else { 0 })
      <= scale * (value * right - left) * right.sign()
      <= (if operator is :ceil { furthest } else { 0 })
  }
}

proof fn takes_out_divisors(operator: Operator, left: Int, right: Int, count: Int) {
  require operator is :divide | :floor | :ceil
  claim if exact_result(operator, left, right) is some(value) {
    exact_result(operator, left + right * -count, right) == value - count
  }
}

proof fn keeps_the_order(low: Int, value: Int, high: Int, factor: Int) {
  claim if low <= value <= high {
    if factor >= 0 {
      low * factor <= value * factor <= high * factor
    } else {
      high * factor <= value * factor <= low * factor
    }
  }
}

proof fn pads_by_less_than_the_divisor(
  operator: Operator,
  dividend: Line,
  multiplier: Int,
  size: Int,
  left: Int,
) {
  spec (scale, slope) = (dividend.scale.value(), dividend.slope.value())
  spec furthest = scale * multiplier * size - scale

  require operator is :floor | :ceil

  claim if size >= 0
      and multiplier > 0
      and dividend.holds(size, left)
      and exact_result(operator, left, multiplier * size) is some(value) {
    size >= 1
      and dividend.rest.low.value() - (if operator is :floor { furthest } else { 0 })
        <= scale * multiplier * value * size - slope * size
        <= dividend.rest.high.value() + (if operator is :ceil { furthest } else { 0 })
  }

  if size >= 0 and multiplier > 0 and scale > 0 {
    moves_less_than_the_divisor(operator, left, multiplier * size, scale)
  }
}
