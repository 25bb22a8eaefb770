// What a signature says, once it has been read.

import ./formula { Formula }
import ./meaning

// One dimension of an input. It has no formula if it's written `_`, which accepts any length.
// One that's marked `#` may stretch, so it also accepts a length of 1.
pub data Axis { formula: Formula?, may_stretch: Bool = false }

// An argument is an array's shape, one size, such as a number of heads, or a list of shapes.
pub type ArgumentKind = array | size | list

// The part of an input that takes any number of dimensions, after `axes_before` of its axes. It has
// no group if it's written `...`, which accepts any. One that's marked `#` may stretch: its
// lengths are lined up with the group's last ones, and each may be 1.
pub data Variadic { axes_before: Size, group: Size?, may_stretch: Bool }

// A size that's passed by itself has one axis, whose formula is its name. A list's first axis is
// its count, and the rest are those of each item.
pub data Input { name: Text, kind: ArgumentKind, axes: List<Axis>, variadic: Variadic? = none }
  where (kind is not :list or axes.size > 0)
    and if variadic is some(part) {
      kind is not :size
        and part.axes_before <= axes.size
        and (kind is :array or part.axes_before > 0)
    }

pub type OutputPart = length(Formula) | group(Size)

pub data Output { name: Text, parts: List<OutputPart> }

// The names are in the order of their first use.
pub data Signature {
  size_names: List<Text>,
  group_names: List<Text>,
  ragged_names: List<Text>,
  inputs: List<Input>,
  outputs: List<Output>,
}

// Names some of the inputs, as in "x and y".
pub fn Signature.names_of(self, inputs: [Size]) -> Text {
  inputs.map(at => @inputs[at].name).join(" and ")
}

// What a caller passes for one input.
pub type Argument = shape([Int]) | size(Int) | list([List<Int>])

// A shape counts as one item, so the code for a list's items serves it too.
pub fn Argument.item_count(self) -> Size {
  claim result == meaning.item_count(self)

  if self is :list(items) { items.size } else { 1 }
}

pub fn Argument.shape_of(self, item: Size) -> [Int] {
  claim result == meaning.shape_at(self, item)

  match self {
    :shape(lengths) => lengths
    :list(items) => items[item]
    :size(_) => []
  }
}

// Whether the argument has the right kind and rank, and no negative length. No size is needed to
// tell, and the solver relies on it.
pub fn Input.admits(self, argument: Argument) -> Bool {
  claim result == meaning.is_admitted(self, argument)

  match argument {
    :size(size) => @kind is :size and @axes.size == 1 and size >= 0
    :shape(lengths) => @kind is :array and @admits_shape(lengths)
    :list(items) => @kind is :list and items.all(lengths => @admits_shape(lengths))
  }
}

fn Input.admits_shape(self, lengths: [Int]) -> Bool {
  @admits_rank(lengths.size) and lengths.all(length => length >= 0)
}

pub fn Input.admits_rank(self, rank: Size) -> Bool {
  if @variadic is none { rank == @least_rank() } else { rank >= @least_rank() }
}

pub fn Input.least_rank(self) -> Size { @axes.size - @axes_before_brackets() }

pub fn Input.axes_before_brackets(self) -> Size {
  if @kind is :list { 1 } else { 0 }
}

// Whether an axis is a list's number of items.
pub fn Input.is_count(self, axis: Size) -> Bool { @kind is :list and axis == 0 }

// Whether an axis has a length in each item of a list. Any other has just one length in a call.
pub fn Input.is_per_item(self, axis: Size) -> Bool { @kind is :list and axis > 0 }

pub fn Input.group_may_stretch(self) -> Bool { @variadic is some(part) and part.may_stretch }

// Whether an axis comes after the variadic part, and so is counted from the end of a shape.
pub fn Input.counts_from_end(self, axis: Size) -> Bool {
  @variadic is some(variadic) and axis >= variadic.axes_before
}

// Returns how many lengths an admitted argument has for one of the input's axes.
pub fn Input.length_count(self, axis: Size, argument: Argument) -> Size {
  claim result == meaning.length_count(self, axis, argument)

  if @is_per_item(axis) { argument.item_count() } else { 1 }
}

// Returns one of those lengths.
pub fn Input.length_of(self, axis: Size, argument: Argument, item: Size) -> Int {
  claim meaning.length_at(self, axis, argument, item) == result

  if argument is :size(size) { return size }
  if argument is :list(items) and axis == 0 { return items.size }

  lengths = argument.shape_of(item)
  if @counts_from_end(axis) { return lengths[lengths.size - @axes.size + axis] }
  lengths[axis - @axes_before_brackets()]
}

// Returns the lengths that one item of an admitted argument has for the input's variadic part.
pub fn Input.variadic_lengths(self, argument: Argument, item: Size) -> [Int] {
  claim result == meaning.run_in(self, argument, item)

  variadic = @variadic else return []
  lengths = argument.shape_of(item)
  start = variadic.axes_before - @axes_before_brackets()
  lengths[start..start + lengths.size - @least_rank()]
}

// Names an array, or one item of a list, as in "xs item 2".
pub fn Input.name_of_item(self, item: Size?) -> Text {
  if @kind is :list and item is some(at) { "{@name} item {at}" } else { @name }
}
