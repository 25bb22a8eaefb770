// What a signature says, once it has been read.

import ./formula { Formula }
import ./meaning

// One dimension of an input. It has no formula if it's written `_`, which accepts any length.
// One that's marked `#` may stretch, so it also accepts a length of 1.
pub data Axis { formula: Formula?, may_stretch: Bool = false }

// An argument is either an array's shape or one size, such as a number of heads.
pub type ArgumentKind = array | size

// The part of an input that takes any number of dimensions, after `axes_before` of its axes. It has
// no group if it's written `...`, which accepts any. One that's marked `#` may stretch: its
// lengths are lined up with the group's last ones, and each may be 1.
pub data Variadic { axes_before: Size, group: Size?, may_stretch: Bool }

// A size that's passed by itself has one axis, whose formula is its name.
pub data Input { name: Text, kind: ArgumentKind, axes: List<Axis>, variadic: Variadic? = none }
  where if variadic is some(part) { kind is :array and part.axes_before <= axes.size }

pub type OutputPart = length(Formula) | group(Size)

pub data Output { name: Text, parts: List<OutputPart> }

// The names are in the order of their first use.
pub data Signature {
  size_names: List<Text>,
  group_names: List<Text>,
  inputs: List<Input>,
  outputs: List<Output>,
}

// Names some of the inputs, as in "x and y".
pub fn Signature.names_of(self, inputs: [Size]) -> Text {
  inputs.map(at => @inputs[at].name).join(" and ")
}

// What a caller passes for one input.
pub type Argument = shape([Int]) | size(Int)

// A size counts as having one axis.
pub fn Argument.rank(self) -> Size {
  if self is :shape(lengths) { lengths.size } else { 1 }
}

pub fn Argument.length(self, axis: Size) -> Int {
  match self {
    :shape(lengths) => lengths[axis]
    :size(size) => size
  }
}

// Whether the argument has the right kind and rank, and no negative length. No size is needed to
// tell, and the solver relies on it.
pub fn Input.admits(self, argument: Argument) -> Bool {
  claim result == meaning.is_admitted(self, argument)

  if (argument is :shape(_)) != (@kind is :array) { return false }
  if not @admits_rank(argument.rank()) { return false }
  match argument {
    :shape(lengths) => lengths.all(length => length >= 0)
    :size(size) => size >= 0
  }
}

pub fn Input.admits_rank(self, rank: Size) -> Bool {
  if @variadic is none { rank == @axes.size } else { rank >= @axes.size }
}

pub fn Input.group_may_stretch(self) -> Bool { @variadic is some(part) and part.may_stretch }

// Whether an axis comes after the variadic part, and so is counted from the end of a shape.
pub fn Input.counts_from_end(self, axis: Size) -> Bool {
  @variadic is some(variadic) and axis >= variadic.axes_before
}

// Returns the length that an admitted argument has for one of the input's axes.
pub fn Input.length_of(self, axis: Size, argument: Argument) -> Int {
  claim meaning.length_at(self, axis, argument) == result

  argument.length(if @counts_from_end(axis) { argument.rank() - @axes.size + axis } else { axis })
}

// Returns the lengths that an admitted argument has for the input's variadic part.
pub fn Input.variadic_lengths(self, argument: Argument) -> [Int] {
  claim result == meaning.run_in(self, argument)

  variadic = @variadic else return []
  :shape(lengths) = argument else return []
  lengths[variadic.axes_before..variadic.axes_before + lengths.size - @axes.size]
}
