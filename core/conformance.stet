// Decides whether arguments have the shapes that a signature gives them, once every name has a
// value, and works out the outputs' shapes.

import ./formula { Bindings, Whole, product_of }
import ./meaning
import ./signature { Argument, Axis, Input, Output }

pub fn arguments_fit(inputs: [Input], arguments: [Argument], bindings: Bindings) -> Bool {
  claim result == meaning.call_matches(inputs, arguments, bindings)

  if arguments.size != inputs.size { return false }
  for at, input in inputs {
    if not argument_fits(input, arguments[at], bindings) { return false }
  }

  true
}

fn argument_fits(input: Input, argument: Argument, bindings: Bindings) -> Bool {
  claim result == meaning.argument_matches(input, argument, bindings)

  if not input.admits(argument) { return false }
  for at, axis in input.axes {
    invariant every done in 0..at {
      meaning.counts_match(input.axes[done], argument, bindings)
        and every item in 0..meaning.length_count(input, done, argument) {
          meaning.length_matches(input, done, argument, item, bindings)
        }
    }

    if not counts_fit(axis, argument, bindings) { return false }
    for item in 0..input.length_count(at, argument) {
      invariant every done in 0..item {
        meaning.length_matches(input, at, argument, done, bindings)
      }

      if not axis_fits(axis, input.length_of(at, argument, item), bindings, item) { return false }
    }
  }

  for item in 0..argument.item_count() {
    if not group_fits(input, argument, item, bindings) { return false }
  }

  true
}

// Whether each ragged length in an axis has just one number for each of a list's items.
pub fn counts_fit(axis: Axis, argument: Argument, bindings: Bindings) -> Bool {
  claim result == meaning.counts_match(axis, argument, bindings)

  :list(items) = argument else return true
  formula = axis.formula else return true
  formula.nodes.all(
    node => node is not :ragged(name) or bindings.ragged[name].lengths.size == items.size
  )
}

// The input has to admit the argument.
pub fn group_fits(input: Input, argument: Argument, item: Size, bindings: Bindings) -> Bool {
  claim if meaning.is_admitted(input, argument) {
    result
      == (input.variadic is not some(part)
        or meaning.run_matches(part, meaning.run_in(input, argument, item), bindings))
  }

  variadic = input.variadic else return true
  group = bindings.groups[variadic.group else return true]
  lengths = input.variadic_lengths(argument, item)
  if not variadic.may_stretch { return lengths == group }

  if lengths.size > group.size { return false }
  for at, length in lengths {
    if length != 1 and length != group[group.size - lengths.size + at] { return false }
  }

  true
}

pub fn axis_fits(axis: Axis, length: Int, bindings: Bindings, item: Size) -> Bool {
  claim if length >= 0 { result == meaning.axis_matches(axis, length, bindings, item) }

  formula = axis.formula else return true
  value = formula.evaluate(bindings, item) catch _ { return false }
  value == length or (axis.may_stretch and length == 1 and value >= 0)
}

// Returns none if a dimension has no value or is negative.
pub fn output_shape(output: Output, bindings: Bindings) -> List<Whole>? {
  claim if result is some(shape) { meaning.shape_from(output.parts, bindings) == shape }
  claim if result is none { meaning.shape_from(output.parts, bindings) is none }

  var shape = List<Whole>()
  for part in output.parts {
    match part {
      :group(group) => shape.extend(bindings.groups[group])
      :length(formula) => {
        value = formula.evaluate(bindings, item: 0) catch _ { return none }
        shape.push(try Whole.of(value))
      }
    }
  }

  shape
}

// Whether a shape's number of elements fits in 64 bits.
pub fn elements_fit(shape: [Whole]) -> Bool {
  _ = product_of(shape) catch _ { return false }
  true
}
