type Small = Int where -12 <= it <= 12

fn roots_of(polynomial: Polynomial) -> List<Int> {
  polynomial.whole_roots().map(root => root.to_int() else panic("the root fits"))
}

test "only whole numbers are roots" {
  expect roots_of(Polynomial.of([-12, 4])) == [3]
  expect roots_of(Polynomial.of([-13, 4])) == []
  expect roots_of(Polynomial.of([12, 4])) == []
  expect roots_of(Polynomial.of([-196, 0, 1])) == [14]
  expect roots_of(Polynomial.of([-197, 0, 1])) == []
  expect roots_of(Polynomial.of([0, -1, 1])) == [0, 1]
  expect roots_of(Polynomial.of([0, -9, 1])) == [0, 9]
  expect roots_of(Polynomial.of([7])) == []
}

test "terms that cancel leave zero" {
  square = Polynomial.of([1, 1]).times(Polynomial.of([-1, 1]))
  expect square.plus(Polynomial.of([1])).minus(Polynomial.of([0, 0, 1])).is_zero()
}

test "the roots are those that trying each number finds" (coefficients: [Small; 5]) {
  polynomial = Polynomial.of(coefficients)
  if polynomial.is_zero() { return }

  [a, b, c, d, e] = coefficients
  var expected = List<Int>()
  for x in 0..20 {
    if a + b * x + c * x.pow(2) + d * x.pow(3) + e * x.pow(4) == 0 { expected.push(x) }
  }

  expect roots_of(polynomial) == expected
}

// Each factor is `slope * x - (base + offset)`, so roots are often huge, close together or
// repeated.
test "a product has the roots of its factors" (base: u32, factors: [(Small, Small); 5]) {
  var product = Polynomial.of([1]), expected = Set<Int>()
  for (slope, offset) in factors {
    constant = Int(base) + offset
    divisor = 1 + slope.abs() % 2
    product = product.times(Polynomial.of([-constant, divisor]))
    if constant >= 0 and constant % divisor == 0 { expected.add(constant / divisor) }
  }

  expect roots_of(product) == expected.keys().sorted()
}

// Each bit of the limit costs every search a step, and makes the numbers in its steps longer.
test "the search goes no further than the roots call for" (base: u32, offsets: [Small; 12]) {
  var product = Polynomial.of([1]), total = 0
  for offset in offsets {
    root = Int(base) * offset.sign() + offset
    product = product.times(Polynomial.of([root, -1]))
    total += root.abs()
    expect product.root_limit().to_int() is some(limit) and limit <= 2 * (total + 1)
  }
}
