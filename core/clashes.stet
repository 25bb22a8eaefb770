// Finds the first run of lengths that another can't be broadcast with. Trying each in turn would
// take quadratic time on a long list.

// The lengths that an array, or one item of a list, has for a group.
pub data Run { input: Size, item: Size }

pub type Clashes {
  // For each place from the end, the first two different lengths there other than 1, and the first
  // run that has each. No length can equal both, so a third would never be the first to clash.
  places: List<List<(Int, Run)>>,
}

pub fn Clashes.new() -> Clashes { Clashes { places: [] } }

// Runs have to be added in the order of the call.
pub fn Clashes.add(edit self, run: Run, lengths: [Int]) {
  for back, length in lengths.reversed() {
    if back == @places.size { @places.push([]) }
    edit seen = @places[back]
    if length != 1 and seen.size < 2 and seen.all(((other, _)) => other != length) {
      seen.push((length, run))
    }
  }
}

// The lengths have to be those of a run that was added.
pub fn Clashes.first_with(self, lengths: [Int]) -> Run? {
  var rivals = List<Run>()
  for back, length in lengths.reversed() {
    for (other, run) in @places[back] {
      if length != 1 and other != length { rivals.push(run) }
    }
  }

  rivals.min_by(run => (run.input, run.item))
}
