import ./parser

const largest = Int.max_value()

// Solves `text = target` for n.
fn inverse_of(text: Str, k: Whole, target: Whole) -> Inverse {
  signature = parser.parse("n, k -> y: [{text}]")
  var bindings = Bindings { sizes: [0, k] }
  :length(formula) = signature.outputs[0].parts[0] else panic("it's a formula")
  invert(formula, 0, target, edit bindings, item: 0).inverse
}

test inverse_of {
  "n", 0, 7                                 => :exactly(7)
  "k * n", 8, 512                           => :exactly(64)
  "k * n", 8, 0                             => :exactly(0)
  "(n - k) / 2 + 1", 3, 4                   => :exactly(9)
  "k - n", 5, 2                             => :exactly(3)
  "k / n", 12, 4                            => :exactly(3)
  "k*n + 2*n", 6, 32                        => :exactly(4)
  "n * n + 1", 0, 197                       => :exactly(14)
  "n * (n - 1) / 2", 0, 45                  => :exactly(10)
  "n * n", 0, 3_037_000_499 * 3_037_000_499 => :exactly(3_037_000_499)
  "n + 1", 0, largest                       => :exactly(largest - 1)
  // The root 0 is ruled out, since it divides by zero.
  "n * n / n", 0, 5                         => :exactly(5)

  "k * n", 8, 513                           => :impossible
  "k * n", 0, 1                             => :impossible
  "n + k", 5, 4                             => :impossible
  "n * n", 0, 197                           => :impossible
  "n / 2 + n / 2", 0, 3                     => :impossible

  "k * n", 0, 0                             => :ambiguous
  "k / n", 0, 0                             => :ambiguous
  "n - n", 0, 0                             => :ambiguous
  "n * (n - 1) / 2", 0, 0                   => :ambiguous
  "n + k / n", 6, 5                         => :ambiguous

  "n / k", 0, 1                             => :faulty(:division_by_zero)
  "n + k / 2", 3, 5                         => :faulty(:uneven(3, 2))
  "n - 1", 0, largest                       => :faulty(:overflow)
  "n * k / k", 4, largest                   => :faulty(:overflow)
}

fn rounded_inverse_of(text: Str, k: Whole, target: Whole) -> Inverse { inverse_of(text, k, target) }

test rounded_inverse_of {
  "floor(n / k)", 1, 7                                  => :exactly(7)
  "ceil(n / k)", 1, largest                             => :exactly(largest)
  "ceil(n / k)", 32, 0                                  => :exactly(0)
  "ceil(k / n)", 1000, 32                               => :exactly(32)
  "floor(k / n)", largest, largest / 1000               => :exactly(1000)
  "floor(k / (n - 9)) + k", 12, 0                       => :exactly(8)
  "floor(3 * n / 2)", 0, 3_000_000_000_000              => :exactly(2_000_000_000_000)
  "floor(n / 2) + ceil(n / 2)", 0, largest              => :exactly(largest)
  "n - floor(n / k)", 10, 900_005                       => :exactly(1_000_005)
  "floor((n * n - n) / 2)", 0, 45                       => :exactly(10)
  "ceil(k / n) * n", 1_000_000, 1_000_003               => :exactly(1_000_003)
  // 7 and 8 are ruled out, since the first division is uneven for them.
  "floor(n / 3 / k)", 1, 2                              => :exactly(6)

  "floor(n / 2) * 2", 0, 7                              => :impossible
  "floor(3 * n / 2)", 0, 2                              => :impossible
  "ceil(k / n)", 10, 6                                  => :impossible
  "ceil(k / n)", 10, 0                                  => :impossible
  "floor(n / 2) / 2 * 2", 0, 3                          => :impossible

  "floor(n / 2)", 0, 3                                  => :ambiguous
  "floor(n / k)", largest, 0                            => :ambiguous
  "floor(k / n)", 10, 0                                 => :ambiguous
  "ceil(n / k) * k - n", 32, 5                          => :ambiguous
  "floor(n / 2) * k", 0, 0                              => :ambiguous

  // Answers count even if they overflow, and here one or both do.
  "floor(k / (n / k))", largest, 0                      => :ambiguous
  "floor(floor(n / k) / k)", largest, largest           => :ambiguous
  "(floor(floor(n / k) / k) - 9) * (n - 5)", largest, 0 => :ambiguous
  "ceil(n / 2)", 0, 1 << 62                             => :ambiguous
  "floor(k / n)", largest - 1, 0                        => :ambiguous
  "floor(n / k)", largest, largest                      => :ambiguous

  "floor(n / k)", 0, 1                                  => :faulty(:division_by_zero)
  "floor(7 / (n * k))", 0, 1                            => :faulty(:division_by_zero)
  "floor(n / 2) / k", 0, 1                              => :faulty(:division_by_zero)
  "floor(n / 2) + k / 2", 3, 5                          => :faulty(:uneven(3, 2))
  "floor(n / 1) - k", largest, largest                  => :faulty(:overflow)
  "floor(n * k / k)", 4, largest                        => :faulty(:overflow)
}

test "of two faults, the first is reported, unless the size is rounded" {
  expect inverse_of("n / 0 + k / 2", 3, 1) == :faulty(:division_by_zero)
  expect inverse_of("k / 2 + n / 0", 3, 1) == :faulty(:uneven(3, 2))

  // A search looks at the parts that the size isn't in before any others.
  expect inverse_of("floor(n / 0) + k / 2", 3, 1) == :faulty(:uneven(3, 2))
}

test "a size may cancel out of a part of a rounded formula" {
  expect inverse_of("floor(n / n) * n", 0, 1) == :exactly(1)
  expect inverse_of("floor((n + 1) / n) * n", 0, 9) == :exactly(9)
  expect inverse_of("n - n + floor(2 / n)", 0, 2) == :exactly(1)
  expect inverse_of("n - floor(n / k) * k + floor(n / k)", 1000, 0) == :exactly(0)
  expect inverse_of("n + k * (n - 2 * floor(n / 2))", 1_000_000, 8) == :exactly(8)
  expect inverse_of("n - floor(n / k) * k", 32, 31) == :ambiguous
  expect inverse_of("n - floor(n / k) * k", 32, 32) == :impossible
  expect inverse_of("ceil(n / k) * k - n", largest, largest) == :impossible
  expect inverse_of("floor(k / (n - n))", 1, 1) == :faulty(:division_by_zero)
}

test "a padded length gives its block just when trying each block finds only one" {
  set_time_limit(120s)
  word = each("floor", "ceil")
  for k in 1..50 {
    for target in 1..70 {
      blocks = List.filled_by(target, at => at + 1).filter(n => {
        (if word == "floor" { k.floor_div(n) } else { k.ceil_div(n) }) * n == target
      })

      expect inverse_of("{word}(k / n) * n", k, target) == match blocks {
        [] => :impossible
        [block] => :exactly(block)
        else => :ambiguous
      }
    }
  }
}

test "a search gives up, rather than take as long as factoring does" {
  // The one answer is the prime itself.
  expect inverse_of("ceil(k / n) * n + floor(1 / n)", 10_007, 10_007) == :exactly(10_007)
  prime = (1 << 61) - 1
  expect inverse_of("ceil(k / n) * n + floor(1 / n)", prime, prime) == :ambiguous
}
