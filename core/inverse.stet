// Finds the value of a formula's one unknown size that gives the formula a certain value. The size
// may appear anywhere and any number of times, as in `h*d + 2*g*d` or `n * (n + 1) / 2`.

import ./formula { Bindings, Fault, Formula, Operator, Whole, product_of }
import ./polynomial { Polynomial }

pub type Inverse =
  | exactly(Whole)
  // No whole number works.
  | impossible
  // More than one number may work, so choosing one would be a guess.
  | ambiguous
  // A part of the formula has no value, or the only answer overflows.
  | faulty(Fault)

// All of the formula's other sizes have to be in `bindings`. The unknown's own place there is used
// to try answers, and may be left with any of them.
pub fn invert(formula: Formula, unknown: Size, target: Whole, edit bindings: Bindings) -> Inverse {
  if formula.bare_size() == unknown { return :exactly(target) }

  fraction = as_fraction(formula, unknown, bindings) catch fault { return :faulty(fault) }
  difference = fraction.numerator.minus(fraction.denominator.times(Polynomial.of([target])))
  if difference.is_zero() { return :ambiguous }

  // Every answer is a root. But a root is no answer if it makes a division uneven or by zero.
  var answer = Inverse.impossible
  for root in difference.whole_roots() {
    var candidate = Inverse.faulty(:overflow)
    if root.to_int() is some(value) {
      bindings.sizes[unknown] = value
      candidate = try_answer(formula, value, bindings) else continue
    }

    if answer is not :impossible { return :ambiguous }
    answer = candidate
  }

  answer
}

// Returns none if the root is ruled out. One that overflows isn't, since it may be what was meant.
fn try_answer(formula: Formula, root: Whole, bindings: Bindings) -> Inverse? {
  _ = formula.evaluate(bindings) catch fault {
    match fault {
      :uneven(_, _) | :division_by_zero => return none
      :overflow => return :faulty(:overflow)
    }
  }

  :exactly(root)
}

type Fraction { numerator: Polynomial, denominator: Polynomial }

// The value of a node, which varies if the unknown is in it.
type Term = constant(Int) | varying(Fraction)

// Returns the formula as a function of the unknown.
fn as_fraction(formula: Formula, unknown: Size, bindings: Bindings) -> Fraction fails Fault {
  // Each node is an operand just once, after the nodes of its own operands, so a stack will do.
  var terms = List<Term>()
  for node in formula.nodes {
    term: Term = match node {
      :number(number) => :constant(number)
      :size(size) if size == unknown => :varying(whole(Polynomial.of([0, 1])))
      :size(size) => :constant(bindings.sizes[size])
      :product(group) => :constant(product_of(bindings.groups[group]))
      :operation(operator, _, _) => {
        right = pop_term(edit terms)
        combine(operator, pop_term(edit terms), right)
      }
    }

    terms.push(term)
  }

  pop_term(edit terms).into_fraction()
}

fn pop_term(edit terms: List<Term>) -> Term {
  terms.pop() else panic("the parser puts a formula's nodes in postfix order")
}

fn combine(operator: Operator, take left: Term, take right: Term) -> Term fails Fault {
  if left is :constant(a) and right is :constant(b) { return :constant(operator.apply(a, b)) }

  Fraction { numerator: a, denominator: b } = left.into_fraction()
  Fraction { numerator: c, denominator: d } = right.into_fraction()
  if operator is :divide and c.is_zero() { fail :division_by_zero }

  :varying(match operator {
    :add => Fraction { numerator: a.times(d).plus(c.times(b)), denominator: b.times(d) }
    :subtract => Fraction { numerator: a.times(d).minus(c.times(b)), denominator: b.times(d) }
    :multiply => Fraction { numerator: a.times(c), denominator: b.times(d) }
    :divide => Fraction { numerator: a.times(d), denominator: b.times(c) }
  })
}

fn Term.into_fraction(take self) -> Fraction {
  match take self {
    :constant(number) => whole(Polynomial.of([number]))
    :varying(fraction) => fraction
  }
}

fn whole(take numerator: Polynomial) -> Fraction {
  Fraction { numerator, denominator: Polynomial.of([1]) }
}
