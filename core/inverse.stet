// Finds the value of a formula's one unknown size that gives the formula a certain value. The size
// may appear anywhere and any number of times, as in `h*d + 2*g*d` or `n * (n + 1) / 2`.

import big { Integer, Nat }
import ./bounds { Bounds }
import ./estimate { Estimate }
import ./formula {
  Bindings, Fault, Formula, Node, Operator, Whole, depends_on, exact_node, exact_result,
  is_in_range, product_of, same_value,
}
import ./polynomial { Point, Polynomial }
import ./ratio { Ratio, balances, combined, exact_at, has_no_other_root, ratio_of, solves }

part constants, search, factors, proofs/inverse

pub type Inverse =
  | exactly(Whole)
  // No whole number works.
  | impossible
  // More than one number may work, so choosing one would be a guess.
  | ambiguous
  // A part of the formula has no value, or the only answer overflows.
  | faulty(Fault)

// What it took to solve a formula, so that a caller can share out its time.
pub type Work =
  // The size is in the formula just once, and isn't rounded.
  | direct
  // It's repeated, so a polynomial's roots had to be found.
  | roots
  // It's rounded, so this many ranges were searched.
  | search(Int)

pub data Inversion { inverse: Inverse, work: Work }

// Whether `truth` gives the formula the target value, and has the known values for its other names.
pub spec fn is_answer(
  truth: Bindings,
  formula: Formula,
  unknown: Int,
  target: Int,
  known: Bindings,
  item: Int,
) -> Bool {
  0 <= unknown < truth.sizes.size
    and formula.agrees_on(known, truth, except: unknown)
    and formula.is_computable(truth, item)
    and formula.exact_value(truth, item) == target
}

pub spec fn differs_only_at(unknown: Int, before: Bindings, after: Bindings) -> Bool {
  after.groups == before.groups
    and after.ragged == before.ragged
    and after.sizes.size == before.sizes.size
    and every size in 0..after.sizes.size {
      size == unknown or after.sizes[size] == before.sizes[size]
    }
}

// Whether no answer was missed. So one that's returned is the only one, and no fault is reported
// where some size would have worked.
pub spec fn Inverse.misses_no_answer(
  self,
  formula: Formula,
  unknown: Int,
  target: Int,
  known: Bindings,
  item: Int,
) -> Bool {
  every truth: Bindings {
    if is_answer(truth, formula, unknown, target, known, item) {
      match self {
        :exactly(size) => size == truth.sizes[unknown]
        :ambiguous => not has_no_other_root(formula, unknown, target, truth, item)
        :impossible | :faulty(_) => false
      }
    }
  }
}

// All of the formula's other sizes have to be in `bindings`. The unknown's own place there is used
// to try answers, and may be left with any of them.
pub fn invert(
  formula: Formula,
  unknown: Size,
  target: Whole,
  edit bindings: Bindings,
  item: Size,
) -> Inversion {
  claim differs_only_at(unknown, old bindings, bindings)
  claim if formula.nodes is [:size(size)] and size == unknown { result.inverse is :exactly(_) }
  claim result.inverse.misses_no_answer(formula, unknown, target, old bindings, item)

  if formula.bare_size() == unknown {
    return Inversion { inverse: :exactly(target), work: :direct }
  }

  constants = constants_in(formula, unknown, bindings, item)
  if formula.rounds(unknown) {
    (inverse, range_count) = search(formula, constants, unknown, target, edit bindings, item)
    return Inversion { inverse, work: :search(range_count) }
  }

  Inversion {
    inverse: try_roots(formula, constants, unknown, target, edit bindings, item),
    work: if formula.repeats(unknown) { :roots } else { :direct },
  }
}

// Finds an unknown that isn't rounded, among the roots of a polynomial.
fn try_roots(
  formula: Formula,
  constants: Constants,
  unknown: Size,
  target: Whole,
  edit bindings: Bindings,
  item: Size,
) -> Inverse {
  proved require not formula.has_rounded(unknown)
    and constants.follow_from(formula, unknown, bindings, item)
  claim differs_only_at(unknown, old bindings, bindings)
  claim result.misses_no_answer(formula, unknown, target, old bindings, item)

  difference = equation_for(formula, constants, target) catch fault { return :faulty(fault) }

  proof answers_balance(formula, unknown, target, bindings, item)
  if difference.is_zero() { return :ambiguous }

  // Every answer is a root. But a root is no answer if it makes a division uneven or by zero. One
  // that only overflows is still an answer, since it may be what was meant.
  var answer: Integer? = none
  roots = difference.whole_roots()
  for at, root in roots {
    invariant match answer {
      some(found) => roots[..at].has(found)
      none => true
    }

    invariant every truth: Bindings {
      if is_answer(truth, formula, unknown, target, bindings, item) {
        every done in 0..at {
          solves(formula, unknown, target, truth, Point { x: roots[done].value() }, item)
            == (answer is some(found) and found.value() == roots[done].value())
        }
      }
    }

    if not is_solved_by(root, formula, constants.values, target) { continue }
    if answer is not none { return :ambiguous }
    answer = root
  }

  proof answers_solve(formula, unknown, target, bindings, item)
  within_64_bits(formula, unknown, answer else return :impossible, edit bindings, item)
}

// Returns a polynomial in the unknown that's zero wherever the formula equals the target.
fn equation_for(formula: Formula, constants: Constants, target: Whole) -> Polynomial fails Fault {
  claim every truth: Bindings, unknown: Size, item: Size {
    if constants.are_for(formula, unknown, truth, item) and not formula.has_rounded(unknown) {
      succeeds and every point: Point {
        (result.at(point) == 0) == balances(formula, unknown, target, truth, point, item)
      }
    }
  }

  fraction = as_fraction(formula, constants)
  fraction.numerator.plus(fraction.denominator.times(Polynomial.of([-target])))
}

// Whether the formula equals the target at a root. No step has a limit here, so that an overflow
// can't hide a later division that rules the root out.
fn is_solved_by(root: Integer, formula: Formula, constants: [Int?], target: Whole) -> Bool {
  spec point = Point { x: root.value() }

  claim every truth: Bindings, unknown: Size, item: Size {
    if are_constants(constants, formula, unknown, truth, item) {
      result == solves(formula, unknown, target, truth, point, item)
    }
  }

  var values = List<Integer?>()
  for at, node in formula.nodes {
    invariant values.size == at
    invariant every truth: Bindings, unknown: Size, item: Size {
      if are_constants(constants, formula, unknown, truth, item) {
        every done in 0..at {
          exact_at(formula.nodes, done, unknown, truth, point, item) == values[done]?.value()
        }
      }
    }

    prove every truth: Bindings, unknown: Size, item: Size {
      if are_constants(constants, formula, unknown, truth, item)
          and constants.get(at) is some(some(constant)) {
        exact_at(formula.nodes, at, unknown, truth, point, item) == constant
      }
    } by {
      ratio.is_the_same_everywhere(formula.nodes, at, unknown, truth, point, item)
    }

    value: Integer? = if constants[at] is some(constant) {
      Integer.from_int(constant)
    } else if node is :operation(operator, left, right) {
      apply_exactly(operator, values[left], values[right])
    } else {
      root
    }

    values.push(value)
  }

  values[values.size - 1]?.to_int() == target
}

fn apply_exactly(operator: Operator, left: Integer?, right: Integer?) -> Integer? {
  claim result?.value()
    == if left is some(a) and right is some(b) {
      exact_result(operator, a.value(), b.value())
    } else {
      none
    }

  a = try left
  b = try right
  match operator {
    :add => a.add(b)
    :subtract => a.sub(b)
    :multiply => a.mul(b)
    :divide => {
      division = try a.div_rem_truncated(b)
      if division.remainder.is_zero() { division.quotient } else { none }
    }
    :floor => (try a.div_rem_floor(b)).quotient
    :ceil => (try a.neg().div_rem_floor(b)).quotient.neg()
  }
}

// Returns the only answer, unless it overflows or makes a step of the formula overflow.
fn within_64_bits(
  formula: Formula,
  unknown: Size,
  root: Integer,
  edit bindings: Bindings,
  item: Size,
) -> Inverse {
  claim differs_only_at(unknown, old bindings, bindings) and result != :ambiguous
  claim every truth: Bindings {
    if may_be(truth, formula, unknown, old bindings, item)
        and truth.sizes.get(unknown) == root.value() {
      result is :exactly(size) and size == root.value()
    }
  }

  size = root.to_int() else return :faulty(:overflow)
  bindings.sizes[unknown] = size

  _ = formula.evaluate(bindings, item) catch fault { return :faulty(fault) }
  :exactly(size)
}

type Fraction { numerator: Polynomial, denominator: Polynomial }

// Returns the formula as a function of the unknown, or else the first fault in it.
fn as_fraction(formula: Formula, constants: Constants) -> Fraction fails Fault {
  claim every truth: Bindings, unknown: Size, item: Size {
    if constants.are_for(formula, unknown, truth, item) and not formula.has_rounded(unknown) {
      succeeds and result.describes(formula.nodes, formula.nodes.size - 1, unknown, truth, item)
    }
  }

  // Each node is an operand just once, after the nodes of its own operands, so a stack will do. It
  // only has those that the unknown is in.
  var varying = List<(Size, Fraction)>()
  for at, constant in constants.values {
    invariant every truth: Bindings, unknown: Size, item: Size {
      if constants.are_for(formula, unknown, truth, item) and not formula.has_rounded(unknown) {
        every entry in varying {
          entry.1.describes(formula.nodes, entry.0, unknown, truth, item)
        }
      }
    }

    if constant is not none { continue }
    fraction = if formula.nodes[at] is :operation(operator, left, right) {
      second = pop_fraction(edit varying, constants.values, right)
      first = pop_fraction(edit varying, constants.values, left)
      proof divisor_is_not_zero(second, formula, at)
      combine(operator, first, second)
    } else {
      whole(Polynomial.of([0, 1]))
    }

    varying.push((at, fraction))
  }

  if constants.fault is some(fault) { fail fault }
  pop_fraction(edit varying, constants.values, formula.nodes.size - 1)
}

fn pop_fraction(edit varying: List<(Size, Fraction)>, constants: [Int?], node: Size) -> Fraction {
  constant = constants[node] else return pop_term(edit varying, node)
  whole(Polynomial.of([constant]))
}

fn pop_term<T: Owned>(edit terms: List<(Size, T)>, node: Size) -> T {
  (at, term) = terms.pop() else panic("an operation comes after its operands")
  if at != node { panic("the parser puts a formula's nodes in postfix order") }
  term
}

fn combine(operator: Operator, take left: Fraction, take right: Fraction) -> Fraction fails Fault {
  claim if succeeds {
    every point: Point {
      result.at(point) == combined(operator, (old left).at(point), (old right).at(point))
    }
  } else {
    operator is :divide and every point: Point { (old right).at(point).over == 0 }
  }

  Fraction { numerator: a, denominator: b } = take left
  Fraction { numerator: c, denominator: d } = take right
  if operator is :divide and c.is_zero() { fail :division_by_zero }

  match operator {
    :add => Fraction { numerator: a.times(d).plus(c.times(b)), denominator: b.times(d) }
    :subtract => Fraction { numerator: a.times(d).minus(c.times(b)), denominator: b.times(d) }
    :multiply => Fraction { numerator: a.times(c), denominator: b.times(d) }
    :divide => Fraction { numerator: a.times(d), denominator: b.times(c) }
    :floor | :ceil => panic("the unknown isn't in a rounded division")
  }
}

fn whole(take numerator: Polynomial) -> Fraction {
  Fraction { numerator, denominator: Polynomial.of([1]) }
}
