// What it means for a call to match a signature. Only claims use these definitions.

import ./formula { Bindings, Formula, exact_product }
import ./polynomial { Point }
import ./ratio { has_no_other_root }
import ./signature { Argument, Axis, Input, Output, OutputPart, Signature, Variadic }

pub spec fn call_matches(inputs: [Input], arguments: [Argument], bindings: Bindings) -> Bool {
  arguments.size == inputs.size
    and every at in 0..inputs.size { argument_matches(inputs[at], arguments[at], bindings) }
}

pub spec fn argument_matches(input: Input, argument: Argument, bindings: Bindings) -> Bool {
  match argument {
    :shape(lengths) => input.kind is :array and shape_matches(input, lengths, bindings, item: 0)
    :size(size) => input.kind is :size
      and size >= 0
      and input.axes is [axis]
      and axis_matches(axis, size, bindings, item: 0)
    :list(items) => input.kind is :list
      and axis_matches(input.axes[0], items.size, bindings, item: 0)
      and every axis in input.axes { counts_match(axis, argument, bindings) }
      and every item, lengths in items { shape_matches(input, lengths, bindings, item) }
  }
}

// Whether each ragged length in an axis has just one number for each of a list's items.
pub spec fn counts_match(axis: Axis, argument: Argument, bindings: Bindings) -> Bool {
  formula = axis.formula else return true
  :list(items) = argument else return true
  every node in formula.nodes {
    if node is :ragged(name) { bindings.ragged.get(name)?.lengths.size == items.size }
  }
}

// The position of an input's first axis that's in its brackets. A list's count comes before them.
spec fn first_dimension(input: Input) -> Int {
  if input.kind is :list { 1 } else { 0 }
}

// How many more lengths a shape has than its input has axes in brackets.
spec fn extra_rank(input: Input, lengths: [Int]) -> Int {
  lengths.size - (input.axes.size - first_dimension(input))
}

spec fn shape_matches(input: Input, lengths: [Int], bindings: Bindings, item: Int) -> Bool {
  if not has_form(input, lengths) { return false }

  (first, extra) = (first_dimension(input), extra_rank(input, lengths))
  start = input.variadic?.axes_before else input.axes.size
  every at in first..start {
    axis_matches(input.axes[at], lengths[at - first], bindings, item)
  }
    and (input.variadic is not some(part)
      or run_matches(part, lengths[start - first..start - first + extra], bindings))
    and every at in start..input.axes.size {
      axis_matches(input.axes[at], lengths[at - first + extra], bindings, item)
    }
}

// Whether a shape has a rank that the input's brackets allow, and no negative length.
pub spec fn has_form(input: Input, lengths: [Int]) -> Bool {
  extra = extra_rank(input, lengths)
  (extra == 0 or (extra > 0 and input.variadic is not none))
    and every length in lengths { length >= 0 }
}

pub spec fn axis_matches(axis: Axis, length: Int, bindings: Bindings, item: Int) -> Bool {
  formula = axis.formula else return true
  wanted = length_from(formula, bindings, item) else return false
  length == wanted or (axis.may_stretch and length == 1)
}

pub spec fn run_matches(variadic: Variadic, lengths: [Int], bindings: Bindings) -> Bool {
  index = variadic.group else return true
  group = bindings.groups.get(index) else return false
  missing = group.size - lengths.size
  (missing == 0 or (variadic.may_stretch and missing > 0)) and every at in 0..lengths.size {
    lengths[at] == group[missing + at] or (variadic.may_stretch and lengths[at] == 1)
  }
}

// A formula gives a length if it can be worked out exactly, and isn't negative.
pub spec fn length_from(formula: Formula, bindings: Bindings, item: Int) -> Int? {
  value = try formula.exact_value(bindings, item)
  if formula.is_computable(bindings, item) and value >= 0 { value } else { none }
}

// An argument that isn't a list counts as one item.
pub spec fn item_count(argument: Argument) -> Int {
  if argument is :list(items) { items.size } else { 1 }
}

pub spec fn shape_at(argument: Argument, item: Int) -> [Int] {
  match argument {
    :shape(lengths) => lengths
    :list(items) => items.get(item) else []
    :size(_) => []
  }
}

// How many lengths an argument has for one of its input's axes.
pub spec fn length_count(input: Input, axis: Int, argument: Argument) -> Int {
  if input.kind is :list and axis > 0 { item_count(argument) } else { 1 }
}

// One of those lengths.
pub spec fn length_at(input: Input, axis: Int, argument: Argument, item: Int) -> Int? {
  lengths = shape_at(argument, item)
  match argument {
    :size(size) => size
    :list(items) if axis == 0 => items.size
    else => if input.variadic is some(part) and axis >= part.axes_before {
      lengths.get(lengths.size - input.axes.size + axis)
    } else {
      lengths.get(axis - first_dimension(input))
    }
  }
}

// The lengths that one item has for its input's group or `...`.
pub spec fn run_in(input: Input, argument: Argument, item: Int) -> [Int] {
  lengths = shape_at(argument, item)
  part = input.variadic else return []
  (start, extra) = (part.axes_before - first_dimension(input), extra_rank(input, lengths))
  if extra >= 0 { lengths[start..start + extra] } else { [] }
}

// Whether an argument has the right kind and rank, and no negative length.
pub spec fn is_admitted(input: Input, argument: Argument) -> Bool {
  match argument {
    :size(size) => input.kind is :size and input.axes.size == 1 and size >= 0
    :shape(lengths) => input.kind is :array and has_form(input, lengths)
    :list(items) => input.kind is :list and every lengths in items { has_form(input, lengths) }
  }
}

pub spec fn are_admitted(inputs: [Input], arguments: [Argument]) -> Bool {
  arguments.size == inputs.size
    and every at in 0..inputs.size { is_admitted(inputs[at], arguments[at]) }
}

// Whether one item's lengths for its input's group or `...` match.
pub spec fn item_run_matches(
  input: Input,
  argument: Argument,
  item: Int,
  bindings: Bindings,
) -> Bool {
  input.variadic is not some(part) or run_matches(part, run_in(input, argument, item), bindings)
}

// Whether one of an argument's lengths for an axis matches.
pub spec fn length_matches(
  input: Input,
  position: Int,
  argument: Argument,
  item: Int,
  bindings: Bindings,
) -> Bool {
  input.axes.get(position) is some(axis)
    and length_at(input, position, argument, item) is some(length)
    and axis_matches(axis, length, bindings, item)
}

// An argument matches just when each of its parts does.
pub proof fn matches_by_parts(input: Input, argument: Argument, bindings: Bindings) {
  about argument_matches
  claim argument_matches(input, argument, bindings)
    == (is_admitted(input, argument)
      and every axis in input.axes { counts_match(axis, argument, bindings) }
      and every item in 0..item_count(argument) {
        item_run_matches(input, argument, item, bindings)
      }
      and every at in 0..input.axes.size {
        every item in 0..length_count(input, at, argument) {
          length_matches(input, at, argument, item, bindings)
        }
      })
}

// The shape that an output's parts give, if they all have lengths.
pub spec fn shape_from(parts: [OutputPart], bindings: Bindings) -> [Int]? {
  claim (result is not none) == every part in parts { has_lengths(part, bindings) }

  last = parts.last() else return []
  before = try shape_from(parts[..parts.size - 1], bindings)
  match last {
    :length(formula) => before + [try length_from(formula, bindings, item: 0)]
    :group(group) => before + (try bindings.groups.get(group))
  }
}

pub spec fn has_lengths(part: OutputPart, bindings: Bindings) -> Bool {
  match part {
    :length(formula) => length_from(formula, bindings, item: 0) is not none
    :group(group) => group < bindings.groups.size
  }
}

pub spec fn outputs_have_shapes(outputs: [Output], bindings: Bindings) -> Bool {
  every output in outputs { shape_from(output.parts, bindings) is not none }
}

// Whether some output has a shape whose number of elements doesn't fit in 64 bits.
pub spec fn has_too_many_elements(outputs: [Output], bindings: Bindings) -> Bool {
  any output in outputs {
    shape_from(output.parts, bindings) is some(shape) and exact_product(shape) > Int.max_value()
  }
}

pub spec fn outputs_match(outputs: [Output], shapes: [List<Int>], bindings: Bindings) -> Bool {
  shapes.size == outputs.size
    and every at in 0..outputs.size { shape_from(outputs[at].parts, bindings) == shapes[at] }
}

// Whether the bindings have one value for each of the signature's names, and the call matches them.
pub spec fn is_solution(bindings: Bindings, signature: Signature, arguments: [Argument]) -> Bool {
  bindings.sizes.size == signature.size_names.size
    and bindings.groups.size == signature.group_names.size
    and bindings.ragged.size == signature.ragged_names.size
    and call_matches(signature.inputs, arguments, bindings)
}

pub spec fn has_size(axis: Axis, size: Int) -> Bool {
  axis.formula is some(formula) and formula.has_size(size)
}

pub spec fn has_group(input: Input, group: Int) -> Bool {
  input.variadic is some(part) and part.group is some(named) and named == group
}

pub spec fn group_may_stretch(input: Input) -> Bool {
  input.variadic is some(part) and part.may_stretch
}

// Whether the inputs only have a size as a plain `#name`.
pub spec fn is_broadcast_size(inputs: [Input], size: Int) -> Bool {
  every input in inputs {
    every axis in input.axes {
      if has_size(axis, size) { axis.may_stretch and axis.formula?.nodes is some([:size(_)]) }
    }
  }
}

// Whether the inputs only have a group as `#*name`, and never in a product.
pub spec fn is_broadcast_group(inputs: [Input], group: Int) -> Bool {
  every input in inputs {
    (group_may_stretch(input) or not has_group(input, group)) and every axis in input.axes {
      axis.formula is not some(formula) or not formula.has_product(group)
    }
  }
}

// Whether empty lists leave a group with nothing to fix it. Lengths that may stretch only fix a
// broadcast.
pub spec fn is_group_open(group: Int, inputs: [Input], arguments: [Argument]) -> Bool {
  every at in 0..min(inputs.size, arguments.size) {
    if has_group(inputs[at], group) and item_count(arguments[at]) > 0 {
      group_may_stretch(inputs[at]) and not is_broadcast_group(inputs, group)
    }
  }
}

// Whether each of a group's lengths is one that some argument has for it, counting from the end.
pub spec fn is_group_given(
  lengths: [Int],
  group: Int,
  inputs: [Input],
  arguments: [Argument],
) -> Bool {
  every back in 0..lengths.size {
    any at in 0..min(inputs.size, arguments.size) {
      has_group(inputs[at], group) and any item in 0..item_count(arguments[at]) {
        from_end(run_in(inputs[at], arguments[at], item), back) == from_end(lengths, back)
      }
    }
  }
}

pub spec fn from_end(lengths: [Int], back: Int) -> Int? { lengths.get(lengths.size - 1 - back) }

// Whether an axis has a length that says what its formula is. A 1 that may stretch doesn't.
pub spec fn is_telling(input: Input, position: Int, argument: Argument, item: Int) -> Bool {
  input.axes.get(position) is some(axis)
    and not (axis.may_stretch and length_at(input, position, argument, item) == 1)
}

// Whether the call has nothing for a size but 1s that may stretch.
pub spec fn has_only_ones(size: Int, inputs: [Input], arguments: [Argument]) -> Bool {
  every at in 0..min(inputs.size, arguments.size) {
    every position, axis in inputs[at].axes {
      every item in 0..length_count(inputs[at], position, arguments[at]) {
        not (has_size(axis, size) and is_telling(inputs[at], position, arguments[at], item))
      }
    }
  }
}

// Whether the call has any length for a size. An empty list has none.
pub spec fn has_a_length(size: Int, inputs: [Input], arguments: [Argument]) -> Bool {
  any at in 0..min(inputs.size, arguments.size) {
    any position, axis in inputs[at].axes {
      has_size(axis, size) and length_count(inputs[at], position, arguments[at]) > 0
    }
  }
}

// Whether a size is broadcast, and the call gives it some 1s and nothing to stretch to.
pub spec fn is_unstretched(size: Int, inputs: [Input], arguments: [Argument]) -> Bool {
  is_broadcast_size(inputs, size)
    and has_a_length(size, inputs, arguments)
    and has_only_ones(size, inputs, arguments)
}

// Whether no broadcast has a dimension or a length that its arguments don't.
pub spec fn stretches_no_further(
  bindings: Bindings,
  inputs: [Input],
  arguments: [Argument],
) -> Bool {
  every size, value in bindings.sizes { value == 1 or not is_unstretched(size, inputs, arguments) }
    and every group, lengths in bindings.groups {
      is_group_given(lengths, group, inputs, arguments) or is_group_open(group, inputs, arguments)
    }
}

// Whether the bindings are what a call means: a solution that stretches no further than it has to.
pub spec fn is_meant(bindings: Bindings, signature: Signature, arguments: [Argument]) -> Bool {
  is_solution(bindings, signature, arguments)
    and stretches_no_further(bindings, signature.inputs, arguments)
}

// Whether one length leaves a size just one value, given the values of its formula's other names.
pub spec fn fixes(
  input: Input,
  position: Int,
  argument: Argument,
  item: Int,
  size: Int,
  bindings: Bindings,
) -> Bool {
  input.axes.get(position)?.formula is some(formula)
    and formula.has_size(size)
    and is_telling(input, position, argument, item)
    and length_at(input, position, argument, item) is some(length)
    and has_no_other_root(formula, size, length, bindings, item)
}

// Whether some axis fixes a size, and has no other size but those that are known.
pub spec fn is_fixed_after(
  known: [Size],
  size: Int,
  inputs: [Input],
  arguments: [Argument],
  bindings: Bindings,
) -> Bool {
  any at in 0..min(inputs.size, arguments.size) {
    any position, axis in inputs[at].axes {
      any item in 0..length_count(inputs[at], position, arguments[at]) {
        fixes(inputs[at], position, arguments[at], item, size, bindings)
      }
        and every other: Size {
          if has_size(axis, other) { other == size or known.has(other) }
        }
    }
  }
}

pub spec fn is_fixed_in_order(
  order: [Size],
  inputs: [Input],
  arguments: [Argument],
  bindings: Bindings,
) -> Bool {
  every turn, size in order {
    is_fixed_after(order[..turn], size, inputs, arguments, bindings)
  }
}

// Whether the sizes that aren't broadcast can be found one at a time, in some order or other, and
// empty lists leave no group or broadcast open.
pub spec fn is_fixed_one_at_a_time(
  bindings: Bindings,
  inputs: [Input],
  arguments: [Argument],
) -> Bool {
  any order: List<Size> {
    is_fixed_in_order(order, inputs, arguments, bindings) and every size in 0..bindings.sizes.size {
      order.has(size) or (is_broadcast_size(inputs, size) and has_a_length(size, inputs, arguments))
    }
  } and every group in 0..bindings.groups.size { not is_group_open(group, inputs, arguments) }
}

// The claim that a good call is accepted would say nothing if no call met these definitions. So
// this shows that `x: [h, h * d]` meets them, for any h but 0 and any d that doesn't overflow.
pub proof fn a_product_is_fixed(signature: Signature, arguments: [Argument], truth: Bindings) {
  require signature.size_names.size == 2 and signature.group_names.is_empty()
  require signature.ragged_names.is_empty() and truth.ragged.is_empty()
  require signature.inputs is [Input { kind: :array, axes: [first, second], variadic: none, .. }]
    and first.formula?.nodes is some([:size(0)])
    and second.formula?.nodes is some([:size(0), :size(1), :operation(:multiply, 0, 1)])
    and not first.may_stretch
    and not second.may_stretch
  require truth.groups.is_empty()
    and truth.sizes is [h, d]
    and h > 0
    and h * d <= Int.max_value()
    and arguments is [:shape(lengths)]
    and lengths == [h, h * d]

  claim is_meant(truth, signature, arguments)
  claim is_fixed_one_at_a_time(truth, signature.inputs, arguments)

  order: List<Size> = [0, 1]
  prove signature.inputs[0].axes[1].formula is some(product)
    and not ratio.balances(product, 1, truth.sizes[0] * truth.sizes[1], truth, Point { x: -1 }, 0)
  prove fixes(signature.inputs[0], 1, arguments[0], 0, 1, truth)
  prove signature.inputs[0].axes[0].formula is some(name)
    and not ratio.balances(name, 0, truth.sizes[0], truth, Point { x: -1 }, 0)
  prove is_fixed_after(order[..0], 0, signature.inputs, arguments, truth)
}

// And a rounding can fix a size: `ceil(n / 2)` is only 0 where n is.
pub proof fn a_rounding_is_fixed(formula: Formula, truth: Bindings) {
  require formula.nodes is [:size(0), :number(2), :operation(:ceil, 0, 1)] and truth.sizes is [0]
  claim has_no_other_root(formula, 0, 0, truth, 0)
}
