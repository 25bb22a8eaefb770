// What a signature says, once it has been read.

import ./formula { Formula }

// One dimension of an input. It has no formula if it's written `_`, which accepts any length.
pub data Axis { formula: Formula? }

// An argument is either an array's shape or one size, such as a number of heads.
pub type ArgumentKind = array | size

// A size that's passed by itself has one axis, whose formula is its name.
pub data Input { name: Text, kind: ArgumentKind, axes: List<Axis> }

pub data Output { name: Text, parts: List<Formula> }

// The names are in the order of their first use.
pub data Signature { size_names: List<Text>, inputs: List<Input>, outputs: List<Output> }

// What a caller passes for one input.
pub type Argument = shape([Int]) | size(Int)

// A size counts as having one axis.
pub fn Argument.rank(self) -> Size {
  if self is :shape(lengths) { lengths.size } else { 1 }
}

pub fn Argument.length(self, axis: Size) -> Int {
  match self {
    :shape(lengths) => lengths[axis]
    :size(size) => size
  }
}

// Whether the argument has the right kind and rank, and no negative length. No size is needed to
// tell, and the solver relies on it.
pub fn Input.admits(self, argument: Argument) -> Bool {
  if (argument is :shape(_)) != (@kind is :array) or argument.rank() != @axes.size { return false }
  for axis in 0..argument.rank() {
    if argument.length(axis) < 0 { return false }
  }

  true
}
