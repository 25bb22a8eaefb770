fn between(low: Int, high: Int) -> Bounds {
  Bounds { low: Integer.from_int(low), high: Integer.from_int(high) }
}

test "the bounds are the least and the most that trying every pair finds" {
  var ranges = List<(Int, Int)>()
  for low in -6..=6 {
    for high in low..=6 { ranges.push((low, high)) }
  }

  operator = each(Operator.all)
  for (a, b) in ranges {
    for (c, d) in ranges {
      var results = List<Int>()
      for left in a..=b {
        for right in c..=d {
          results.push(operator.apply(left, right) catch _ { continue })
        }
      }

      found = between(a, b).apply(operator, between(c, d))
      if operator is :divide {
        // Which divisions come out even isn't known, so these bounds may be wider.
        expect results.all(value => found?.has(Integer.from_int(value)) == true)
      } else {
        expect found == results.min().map(low => between(low, results.max() else low))
      }
    }
  }
}

test "a plain division's bounds are rounded inward" {
  expect between(5, 19).apply(:divide, between(4, 4)) == between(2, 4)
  expect between(5, 7).apply(:divide, between(4, 4)) is none
  expect between(12, 12).apply(:divide, between(7, 11)) is none
}

test "bounds may be beyond 64 bits" {
  largest = Int.max_value()
  square = between(0, largest).apply(:multiply, between(-largest, largest))
  expect square?.apply(:ceil, between(largest, largest)) == between(-largest, largest)
}
