// Works out, from a signature alone, which dimension gives each size and in what order.

import ./formula { Formula }
import ./signature { Signature }

// Says that a formula equals the length of one axis of an input. `sizes` are the formula's.
pub data Equation { input: Size, axis: Size, formula: Formula, sizes: List<Size> }

// Solves one of the plan's equations for a size. Earlier steps give its other sizes.
pub data Step { equation: Size, size: Size }

pub data Plan { equations: List<Equation>, steps: List<Step> }

// The sizes that no order of steps reaches.
pub data Unsolvable { sizes: List<Size> }

pub fn Plan.new(signature: Signature) -> Plan fails Unsolvable {
  equations = equations_of(signature)
  var is_known = List.filled(signature.size_names.size, false), steps = List<Step>()
  loop {
    steps_before = steps.size
    for index, equation in equations {
      size = equation.only_unknown(size => is_known[size]) else continue
      is_known[size] = true
      steps.push(Step { equation: index, size })
    }

    if steps.size == is_known.size { return Plan { equations, steps } }
    if steps.size == steps_before { break }
  }

  var sizes = List<Size>()
  for size, known in is_known {
    if not known { sizes.push(size) }
  }

  fail Unsolvable { sizes }
}

// Returns the size that the equation can be solved for, which it has if just one is unknown.
pub fn Equation.only_unknown(self, is_known: fn(Size) -> Bool) -> Size? {
  if @sizes.count(size => not is_known(size)) != 1 { return none }
  @sizes.first_where(size => not is_known(size))
}

// The plainest equations come first. They're the cheapest to solve, and make the clearest errors.
fn equations_of(signature: Signature) -> List<Equation> {
  var equations = List<Equation>()
  for input, pattern in signature.inputs {
    for axis, written in pattern.axes {
      formula = written.formula else continue
      equations.push(Equation { input, axis, formula, sizes: formula.sizes() })
    }
  }

  equations.sort_by(
    equation => (
      signature.inputs[equation.input].kind is :array,
      equation.formula.bare_size() is none,
    )
  )

  equations
}

// Names the place where the equation is written, as in "x axis 2".
pub fn Equation.place(self, signature: Signature) -> Text {
  input = signature.inputs[@input]
  match input.kind {
    :array => "{input.name} axis {@axis}"
    :size => "argument {input.name}"
  }
}
