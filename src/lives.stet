// When each box is in the picture.

// The steps from `first` to `last`. An id that goes and comes back holds its place in between.
pub data Life { first: Size, last: Size } where first <= last

pub fn Life.at(step: Size) -> Life { Life { first: step, last: step } }

pub spec fn Life.covers(self, step: Int) -> Bool { @first <= step <= @last }

pub fn Life.union(self, other: Life) -> Life {
  Life { first: min(@first, other.first), last: max(@last, other.last) }
}

// How far a row is filled in each step. Boxes that never meet can use the same space.
pub type Skyline { ends: Map<Int, Int> }

pub fn Skyline.new() -> Skyline { Skyline { ends: Map() } }

pub fn Skyline.end_at(self, step: Int) -> Int { @ends.get(step) else 0 }

// The first position that's free for the whole life.
pub fn Skyline.end(self, life: Life) -> Int {
  claim every step in life.first..=life.last { @end_at(step) <= result }
  claim result >= 0

  var end = 0
  for step in life.first..life.last + 1 { end = max(end, @end_at(step)) }

  end
}

pub fn Skyline.fill(edit self, life: Life, end: Int) {
  claim every step: Int {
    @end_at(step) == if life.first <= step <= life.last { end } else { (old self).end_at(step) }
  }

  for step in life.first..life.last + 1 { @ends[step] = end }
}
