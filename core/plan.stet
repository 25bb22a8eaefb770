// Works out, from a signature alone, which dimension gives each size and in what order.

import ./formula { Formula }
import ./signature { Argument, Input, Signature }

// Says that a formula equals the length of one axis of an input. `sizes` are the formula's.
pub data Equation {
  input: Size,
  axis: Size,
  formula: Formula,
  sizes: List<Size>,
  may_stretch: Bool,
}

// Solves one of the plan's equations for a size. Earlier steps give its other sizes.
pub data Step { equation: Size, size: Size }

pub data Plan {
  // For each group, the inputs that it's broadcast from. Groups are found before any size.
  group_sources: List<List<Size>>,
  equations: List<Equation>,
  steps: List<Step>,
  // For each size, whether the inputs only have it as a plain `#name`. It's then the broadcast of
  // those lengths, which is 1 if they all are.
  is_broadcast: List<Bool>,
}

pub spec fn Equation.is_written_in(self, inputs: [Input]) -> Bool {
  inputs.get(@input) is some(input)
    and input.axes.get(@axis) is some(axis)
    and axis.formula == @formula
    and axis.may_stretch == @may_stretch
}

spec fn covers(equations: [Equation], inputs: [Input], input: Int, axis: Int) -> Bool {
  inputs.get(input)?.axes.get(axis)?.formula is none
    or any equation in equations { equation.input == input and equation.axis == axis }
}

// Whether the equations say all that the inputs' formulas do, and nothing else.
pub spec fn are_equations_of(equations: [Equation], inputs: [Input]) -> Bool {
  every equation in equations { equation.is_written_in(inputs) } and every input in 0..inputs.size {
    every axis in 0..inputs[input].axes.size { covers(equations, inputs, input, axis) }
  }
}

pub spec fn Plan.is_for(self, signature: Signature) -> Bool {
  are_equations_of(@equations, signature.inputs)
}

pub type Unsolvable =
  // No order of steps reaches these sizes.
  | sizes(List<Size>)
  // This group may stretch everywhere, but an input has its product, so it isn't just a broadcast.
  // No call could determine it, since it would fit as well with a 1 put in front of it.
  | group(Size)

pub fn Plan.new(signature: Signature) -> Plan fails Unsolvable {
  claim if succeeds { result.is_for(signature) }

  group_sources = List.filled_by(signature.group_names.size, group => sources_of(group, signature))
  equations = equations_of(signature)
  for equation in equations {
    for group in equation.formula.groups() {
      if group_sources[group].all(at => signature.inputs[at].variadic?.may_stretch == true) {
        fail :group(group)
      }
    }
  }

  var is_broadcast = List.filled(signature.size_names.size, true)
  for equation in equations {
    if equation.may_stretch and equation.formula.bare_size() is not none { continue }
    for size in equation.sizes { is_broadcast[size] = false }
  }

  var is_known = List.filled(signature.size_names.size, false), steps = List<Step>()
  loop {
    steps_before = steps.size
    for index, equation in equations {
      size = equation.only_unknown(size => is_known[size]) else continue
      is_known[size] = true
      steps.push(Step { equation: index, size })
    }

    if steps.size == is_known.size {
      return Plan { group_sources, equations, steps, is_broadcast }
    }

    if steps.size == steps_before { break }
  }

  var sizes = List<Size>()
  for size, known in is_known {
    if not known { sizes.push(size) }
  }

  fail :sizes(sizes)
}

// Returns the size that the equation can be solved for, which it has if just one is unknown.
pub fn Equation.only_unknown(self, is_known: fn(Size) -> Bool) -> Size? {
  if @sizes.count(size => not is_known(size)) != 1 { return none }
  @sizes.first_where(size => not is_known(size))
}

// Returns the first input whose use of the group can't stretch, or else all that use it.
fn sources_of(group: Size, signature: Signature) -> List<Size> {
  var sources = List<Size>()
  for at, input in signature.inputs {
    variadic = input.variadic else continue
    if variadic.group != group { continue }
    if not variadic.may_stretch { return [at] }
    sources.push(at)
  }

  sources
}

// The plainest equations come first. They're the cheapest to solve, and make the clearest errors.
fn equations_of(signature: Signature) -> List<Equation> {
  claim are_equations_of(result, signature.inputs)

  var equations = List<Equation>()
  for input, pattern in signature.inputs {
    invariant every equation in equations { equation.is_written_in(signature.inputs) }
    invariant every done in 0..input {
      every at in 0..signature.inputs[done].axes.size {
        covers(equations, signature.inputs, done, at)
      }
    }

    for axis, written in pattern.axes {
      invariant every equation in equations { equation.is_written_in(signature.inputs) }
      invariant every done in 0..input {
        every at in 0..signature.inputs[done].axes.size {
          covers(equations, signature.inputs, done, at)
        }
      }

      invariant every at in 0..axis { covers(equations, signature.inputs, input, at) }

      formula = written.formula else continue
      equations.push(Equation {
        input,
        axis,
        formula,
        sizes: formula.sizes(),
        may_stretch: written.may_stretch,
      })
    }
  }

  equations.sort_by(
    equation => (
      signature.inputs[equation.input].kind is :array,
      equation.formula.bare_size() is none,
      equation.may_stretch,
    )
  )

  equations
}

// Returns the length that the formula has to equal in a call.
pub fn Equation.length(self, signature: Signature, arguments: [Argument]) -> Int {
  signature.inputs[@input].length_of(@axis, arguments[@input])
}

// Whether a length is a 1 that may stretch, which says nothing about the formula's value.
pub fn Equation.is_silent_at(self, length: Int) -> Bool { @may_stretch and length == 1 }

// Names the place where the equation is written, as in "x axis 2", or "x axis -1" for the last.
pub fn Equation.place(self, signature: Signature) -> Text {
  input = signature.inputs[@input]
  match input.kind {
    :array if input.counts_from_end(@axis) => "{input.name} axis {@axis - input.axes.size}"
    :array => "{input.name} axis {@axis}"
    :size => "argument {input.name}"
  }
}

// Names the inputs that a group comes from, as in "x and y".
pub fn Plan.place_of_group(self, group: Size, signature: Signature) -> Text {
  @group_sources[group].map(source => signature.inputs[source].name).join(" and ")
}
