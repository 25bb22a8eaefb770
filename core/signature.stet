// What a signature says, once it has been read.

import ./formula { Formula }

// One dimension of an input. It has no formula if it's written `_`, which accepts any length.
pub data Axis { formula: Formula? }

// An argument is either an array's shape or one size, such as a number of heads.
pub type ArgumentKind = array | size

// A size that's passed by itself has one axis, whose formula is its name.
pub data Input { name: Text, kind: ArgumentKind, axes: List<Axis> }

pub data Output { name: Text, parts: List<Formula> }

// The names are in the order of their first use.
pub data Signature { size_names: List<Text>, inputs: List<Input>, outputs: List<Output> }
