// What it means for a call to match a signature. Only claims use these definitions.

import ./formula { Bindings, Formula }
import ./signature { Argument, Axis, Input, Output, OutputPart, Variadic }

pub spec fn call_matches(inputs: [Input], arguments: [Argument], bindings: Bindings) -> Bool {
  arguments.size == inputs.size
    and every at in 0..inputs.size { argument_matches(inputs[at], arguments[at], bindings) }
}

pub spec fn argument_matches(input: Input, argument: Argument, bindings: Bindings) -> Bool {
  match argument {
    :shape(lengths) => input.kind is :array and shape_matches(input, lengths, bindings)
    :size(size) => input.kind is :size
      and size >= 0
      and input.axes is [axis]
      and axis_matches(axis, size, bindings)
  }
}

spec fn shape_matches(input: Input, lengths: [Int], bindings: Bindings) -> Bool {
  if lengths.size < input.axes.size or any length in lengths { length < 0 } { return false }

  extra = lengths.size - input.axes.size
  variadic = input.variadic
    else return extra == 0
      and every at in 0..input.axes.size { axis_matches(input.axes[at], lengths[at], bindings) }

  start = variadic.axes_before
  every at in 0..start { axis_matches(input.axes[at], lengths[at], bindings) }
    and run_matches(variadic, lengths[start..start + extra], bindings)
    and every at in start..input.axes.size {
      axis_matches(input.axes[at], lengths[at + extra], bindings)
    }
}

pub spec fn axis_matches(axis: Axis, length: Int, bindings: Bindings) -> Bool {
  formula = axis.formula else return true
  wanted = length_from(formula, bindings) else return false
  length == wanted or (axis.may_stretch and length == 1)
}

pub spec fn run_matches(variadic: Variadic, lengths: [Int], bindings: Bindings) -> Bool {
  index = variadic.group else return true
  group = bindings.groups.get(index) else return false
  missing = group.size - lengths.size
  (missing == 0 or (variadic.may_stretch and missing > 0)) and every at in 0..lengths.size {
    lengths[at] == group[missing + at] or (variadic.may_stretch and lengths[at] == 1)
  }
}

// A formula gives a length if it can be worked out exactly, and isn't negative.
spec fn length_from(formula: Formula, bindings: Bindings) -> Int? {
  value = try formula.exact_value(bindings)
  if formula.is_computable(bindings) and value >= 0 { value } else { none }
}

// The shape that an output's parts give, if they all have lengths.
pub spec fn shape_from(parts: [OutputPart], bindings: Bindings) -> [Int]? {
  last = parts.last() else return []
  before = try shape_from(parts[..parts.size - 1], bindings)
  match last {
    :length(formula) => before + [try length_from(formula, bindings)]
    :group(group) => before + (try bindings.groups.get(group))
  }
}

pub spec fn outputs_match(outputs: [Output], shapes: [List<Int>], bindings: Bindings) -> Bool {
  shapes.size == outputs.size
    and every at in 0..outputs.size { shape_from(outputs[at].parts, bindings) == shapes[at] }
}
