import ./parser

const largest = Int.max_value()

// Solves `text = target` for n.
fn inverse_of(text: Str, k: Whole, target: Whole) -> Inverse {
  signature = parser.parse("n, k -> y: [{text}]")
  var bindings = Bindings { sizes: [0, k] }
  :length(formula) = signature.outputs[0].parts[0] else panic("it's a formula")
  invert(formula, 0, target, edit bindings, item: 0)
}

test inverse_of {
  "n", 0, 7                                 => :exactly(7)
  "k * n", 8, 512                           => :exactly(64)
  "k * n", 8, 0                             => :exactly(0)
  "(n - k) / 2 + 1", 3, 4                   => :exactly(9)
  "k - n", 5, 2                             => :exactly(3)
  "k / n", 12, 4                            => :exactly(3)
  "k*n + 2*n", 6, 32                        => :exactly(4)
  "n * n + 1", 0, 197                       => :exactly(14)
  "n * (n - 1) / 2", 0, 45                  => :exactly(10)
  "n * n", 0, 3_037_000_499 * 3_037_000_499 => :exactly(3_037_000_499)
  "n + 1", 0, largest                       => :exactly(largest - 1)
  // The root 0 is ruled out, since it divides by zero.
  "n * n / n", 0, 5                         => :exactly(5)

  "k * n", 8, 513                           => :impossible
  "k * n", 0, 1                             => :impossible
  "n + k", 5, 4                             => :impossible
  "n * n", 0, 197                           => :impossible
  "n / 2 + n / 2", 0, 3                     => :impossible

  "k * n", 0, 0                             => :ambiguous
  "k / n", 0, 0                             => :ambiguous
  "n - n", 0, 0                             => :ambiguous
  "n * (n - 1) / 2", 0, 0                   => :ambiguous
  "n + k / n", 6, 5                         => :ambiguous

  "n / k", 0, 1                             => :faulty(:division_by_zero)
  "n + k / 2", 3, 5                         => :faulty(:uneven(3, 2))
  "n - 1", 0, largest                       => :faulty(:overflow)
  "n * k / k", 4, largest                   => :faulty(:overflow)
}
