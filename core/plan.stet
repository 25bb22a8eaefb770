// Works out, from a signature alone, which dimension gives each size and in what order.

import ./formula { Bindings, Formula }
import ./meaning
import ./signature { Argument, Input, Signature }

// Says that a formula equals the length of one axis of an input, in every item if it's a list's.
// `sizes` are the formula's.
pub data Equation {
  input: Size,
  axis: Size,
  formula: Formula,
  sizes: List<Size>,
  may_stretch: Bool,
}

// Solves one of the plan's equations for a size. Earlier steps give its other sizes.
pub data Step { equation: Size, size: Size }

pub data Plan {
  // For each group, the inputs that have it. Groups are found before any size.
  group_uses: List<List<Size>>,
  equations: List<Equation>,
  // For each ragged length, the equation where it first stands alone. These come before sizes too.
  ragged_sources: List<Size>,
  // For each ragged length, the lists that have it in their brackets, from the first up.
  ragged_uses: List<List<Size>>,
  steps: List<Step>,
  // For each size, whether the inputs only have it as a plain `#name`. It's then the broadcast of
  // those lengths, which is 1 if they all are.
  is_broadcast: List<Bool>,
}

pub spec fn Equation.is_written_in(self, inputs: [Input]) -> Bool {
  inputs.get(@input) is some(input)
    and input.axes.get(@axis) is some(axis)
    and axis.formula == @formula
    and axis.may_stretch == @may_stretch
    and every size: Size { @sizes.has(size) == @formula.has_size(size) }
}

// Whether each of its ragged lengths has just one number for each of its list's items.
pub spec fn Equation.counts_match(
  self,
  signature: Signature,
  arguments: [Argument],
  bindings: Bindings,
) -> Bool {
  signature.inputs.get(@input)?.axes.get(@axis) is some(axis)
    and arguments.get(@input) is some(argument)
    and meaning.counts_match(axis, argument, bindings)
}

spec fn covers(equations: [Equation], inputs: [Input], input: Int, axis: Int) -> Bool {
  inputs.get(input)?.axes.get(axis)?.formula is none
    or any equation in equations { equation.input == input and equation.axis == axis }
}

// Whether the equations say all that the inputs' formulas do, and nothing else.
pub spec fn are_equations_of(equations: [Equation], inputs: [Input]) -> Bool {
  every equation in equations { equation.is_written_in(inputs) } and every input in 0..inputs.size {
    every axis in 0..inputs[input].axes.size { covers(equations, inputs, input, axis) }
  }
}

pub spec fn has_fixed_use(uses: [Size], inputs: [Input]) -> Bool {
  any at in uses {
    inputs.get(at) is some(input) and not meaning.group_may_stretch(input)
  }
}

// Whether these are just the inputs that have the group.
pub spec fn are_uses_of(uses: [Size], group: Int, inputs: [Input]) -> Bool {
  every at in uses { at < inputs.size and meaning.has_group(inputs[at], group) }
    and every at in 0..inputs.size {
      if meaning.has_group(inputs[at], group) { uses.has(at) }
    }
}

// Whether an equation's lengths are a ragged length's numbers.
pub spec fn Equation.gives_ragged(self, name: Int, inputs: [Input]) -> Bool {
  @formula.nodes is [:ragged(named)]
    and named == name
    and not @may_stretch
    and inputs.get(@input)?.kind is some(:list)
    and @axis > 0
}

spec fn are_ragged_sources(sources: [Size], equations: [Equation], signature: Signature) -> Bool {
  sources.size == signature.ragged_names.size and every name, source in sources {
    equations.get(source) is some(equation) and equation.gives_ragged(name, signature.inputs)
  }
}

// Whether each ragged length's uses are just the inputs whose equations have it.
spec fn are_ragged_uses(uses: [List<Size>], equations: [Equation]) -> Bool {
  every equation in equations {
    every node in equation.formula.nodes {
      node is not :ragged(name) or (name < uses.size and uses[name].has(equation.input))
    }
  }
    and every name, lists in uses {
      every list in lists {
        any equation in equations {
          equation.input == list and equation.formula.nodes.has(:ragged(name))
        }
      }
    }
}

// All that the solver's proofs rely on of a plan.
pub spec fn Plan.is_for(self, signature: Signature) -> Bool {
  inputs = signature.inputs
  are_equations_of(@equations, inputs)
    and are_ragged_sources(@ragged_sources, @equations, signature)
    and @ragged_uses.size == signature.ragged_names.size
    and are_ragged_uses(@ragged_uses, @equations)
    and @group_uses.size == signature.group_names.size
    and every group, uses in @group_uses {
      are_uses_of(uses, group, inputs)
        and (has_fixed_use(uses, inputs) or meaning.is_broadcast_group(inputs, group))
    }
    and every size in 0..signature.size_names.size {
      any step in @steps { step.size == size }
    }
    and @is_broadcast.size == signature.size_names.size
    and every size, is_broadcast in @is_broadcast {
      is_broadcast == meaning.is_broadcast_size(inputs, size)
    }
}

pub type Unsolvable =
  // No order of steps reaches these sizes.
  | sizes(List<Size>)
  // This group may stretch everywhere, but an input has its product, so it isn't just a broadcast.
  // No call could determine it, since it would fit as well with a 1 put in front of it.
  | group(Size)
  // This ragged length doesn't stand alone anywhere, without `#`.
  | ragged(Size)

pub fn Plan.new(signature: Signature) -> Plan fails Unsolvable {
  claim if succeeds { result.is_for(signature) }

  equations = equations_of(signature)
  group_uses = List.filled_by(signature.group_names.size, group => uses_of(group, signature))
  if unsolvable_group(signature, equations, group_uses) is some(group) { fail :group(group) }

  ragged_sources = ragged_sources_in(equations, signature)
  ragged_uses = ragged_uses_in(equations, signature)
  steps = steps_for(signature, equations)
  is_broadcast = broadcast_sizes(signature, equations)
  Plan { group_uses, equations, ragged_sources, ragged_uses, steps, is_broadcast }
}

// Returns a group that no input fixes, though one has its product.
fn unsolvable_group(
  signature: Signature,
  equations: [Equation],
  group_uses: [List<Size>],
) -> Size? {
  claim if result is none {
    every equation in equations {
      every group, uses in group_uses {
        if equation.formula.has_product(group) { has_fixed_use(uses, signature.inputs) }
      }
    }
  }

  is_fixed = group_uses.map(uses => uses.any(at => not signature.inputs[at].group_may_stretch()))
  for equation in equations {
    for node in equation.formula.nodes {
      if node is :product(group) and not is_fixed[group] { return group }
    }
  }

  none
}

fn ragged_sources_in(equations: [Equation], signature: Signature) -> List<Size> fails Unsolvable {
  claim if succeeds { are_ragged_sources(result, equations, signature) }

  var sources = List<Size>()
  for name in 0..signature.ragged_names.size {
    source = equations.find_where(equation => {
      equation.formula.nodes == [:ragged(name)]
        and not equation.may_stretch
        and signature.inputs[equation.input].is_per_item(equation.axis)
    })

    sources.push(source else fail :ragged(name))
  }

  sources
}

fn ragged_uses_in(equations: [Equation], signature: Signature) -> List<List<Size>> {
  claim result.size == signature.ragged_names.size and are_ragged_uses(result, equations)

  var uses = List.filled(signature.ragged_names.size, List<Size>())
  for equation in equations {
    for node in equation.formula.nodes {
      if node is :ragged(name) { uses[name].push_unique(equation.input) }
    }
  }

  for edit lists in uses { lists.sort() }
  uses
}

// Whether the equation has the size as anything but a plain `#name`.
spec fn Equation.needs(self, size: Int) -> Bool {
  @formula.has_size(size) and not (@may_stretch and @formula.nodes is [:size(_)])
}

fn broadcast_sizes(signature: Signature, equations: [Equation]) -> List<Bool> {
  proved require are_equations_of(equations, signature.inputs)
  claim result.size == signature.size_names.size
  claim every size in 0..result.size {
    result[size] == meaning.is_broadcast_size(signature.inputs, size)
  }

  var is_broadcast = List.filled(signature.size_names.size, true)
  for at, equation in equations {
    invariant every size in 0..is_broadcast.size {
      is_broadcast[size] == every done in 0..at { not equations[done].needs(size) }
    }

    if equation.may_stretch and equation.formula.bare_size() is not none { continue }
    spec before = is_broadcast
    for done, size in equation.sizes {
      invariant every each in 0..before.size {
        is_broadcast[each] == (before[each] and not equation.sizes[..done].has(each))
      }

      is_broadcast[size] = false
    }
  }

  is_broadcast
}

spec fn has_steps_for(is_known: [Bool], steps: [Step]) -> Bool {
  steps.size == is_known.count(known => known) and every size, known in is_known {
    if known {
      any step in steps { step.size == size }
    }
  }
}

fn steps_for(signature: Signature, equations: [Equation]) -> List<Step> fails Unsolvable {
  claim if succeeds {
    every size in 0..signature.size_names.size {
      any step in result { step.size == size }
    }
  }

  var is_known = List.filled(signature.size_names.size, false), steps = List<Step>()
  loop {
    invariant has_steps_for(is_known, steps)

    steps_before = steps.size
    var last_resort: Step? = none
    for index, equation in equations {
      size = equation.only_unknown(size => is_known[size]) else continue

      // Rounding mostly leaves a size several values.
      if equation.formula.rounds(size) {
        if last_resort is none { last_resort = Step { equation: index, size } }
        continue
      }

      is_known[size] = true
      steps.push(Step { equation: index, size })
    }

    if steps.size == is_known.size { return steps }
    if steps.size == steps_before {
      step = last_resort else break
      is_known[step.size] = true
      steps.push(step)
    }
  }

  var sizes = List<Size>()
  for size, known in is_known {
    if not known { sizes.push(size) }
  }

  fail :sizes(sizes)
}

// Returns the size that the equation can be solved for, which it has if just one is unknown.
pub fn Equation.only_unknown(self, is_known: fn(Size) -> Bool) -> Size? {
  unknown = try @sizes.first_where(size => not is_known(size))
  if @sizes.all(size => size == unknown or is_known(size)) { unknown } else { none }
}

fn uses_of(group: Size, signature: Signature) -> List<Size> {
  claim are_uses_of(result, group, signature.inputs)

  var uses = List<Size>()
  for at, input in signature.inputs {
    if input.variadic?.group == group { uses.push(at) }
  }

  uses
}

// The plainest equations come first. They're the cheapest to solve, and make the clearest errors.
fn equations_of(signature: Signature) -> List<Equation> {
  claim are_equations_of(result, signature.inputs)

  var equations = List<Equation>()
  for input, pattern in signature.inputs {
    invariant every done in 0..input {
      every at in 0..signature.inputs[done].axes.size {
        covers(equations, signature.inputs, done, at)
      }
    }

    for axis, written in pattern.axes {
      invariant every equation in equations { equation.is_written_in(signature.inputs) }

      formula = written.formula else continue
      equations.push(Equation {
        input,
        axis,
        formula,
        sizes: formula.sizes(),
        may_stretch: written.may_stretch,
      })
    }
  }

  equations.sort_by(
    equation => (
      signature.inputs[equation.input].kind is not :size,
      equation.formula.bare_size() is none,
      equation.may_stretch,
    )
  )

  equations
}

pub fn Equation.is_count(self, signature: Signature) -> Bool {
  signature.inputs[@input].is_count(@axis)
}

// Returns how many lengths the formula has to equal in a call.
pub fn Equation.length_count(self, signature: Signature, arguments: [Argument]) -> Size {
  signature.inputs[@input].length_count(@axis, arguments[@input])
}

pub fn Equation.length(self, signature: Signature, arguments: [Argument], item: Size) -> Int {
  signature.inputs[@input].length_of(@axis, arguments[@input], item)
}

// Whether a length is a 1 that may stretch, which says nothing about the formula's value.
pub fn Equation.is_silent_at(self, length: Int) -> Bool { @may_stretch and length == 1 }

// Names the place where the equation is written, as in "x axis 2", or "x axis -1" for the last.
// In a list that's "xs count" or "xs axis 2", or with an item, "xs item 0 axis 2".
pub fn Equation.place(self, signature: Signature, item: Size? = none) -> Text {
  input = signature.inputs[@input]
  if input.kind is :size { return "argument {input.name}" }
  if input.is_count(@axis) { return "{input.name} count" }

  origin = if input.counts_from_end(@axis) { input.axes.size } else { input.axes_before_brackets() }
  "{input.name_of_item(item)} axis {@axis - origin}"
}

// Names the first input whose use of a group can't stretch, or else all that have it, as in
// "x and y".
pub fn Plan.place_of_group(self, group: Size, signature: Signature) -> Text {
  uses = @group_uses[group]
  fixed = uses.first_where(at => not signature.inputs[at].group_may_stretch())
  if fixed is some(at) { signature.inputs[at].name } else { signature.names_of(uses) }
}

pub fn Plan.ragged_source(self, name: Size) -> read Equation { @equations[@ragged_sources[name]] }
