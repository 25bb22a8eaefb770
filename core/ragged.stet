// The numbers that a ragged length stands for in one call, one for each item.

import ./formula { Whole }

// The sum and the largest are kept, since every item's formulas may ask for them.
pub type Ragged {
  pub readonly lengths: List<Whole>,
  // This is none if it doesn't fit in 64 bits.
  pub readonly sum: Whole?,
  pub readonly max: Whole,
}
  claim if @sum is some(sum) { sum == @lengths.sum() } else { @lengths.sum() > Int.max_value() }
  claim @max == (@lengths.max() else 0)

pub Ragged is Equal

pub fn Ragged.new(take lengths: List<Whole>) -> Ragged {
  claim result.lengths == old lengths

  var sum: Whole? = 0
  for length in lengths { sum = sum?.checked_add(length) }
  Ragged { sum, max: lengths.max() else 0, lengths }
}
