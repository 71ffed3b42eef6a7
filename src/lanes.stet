// Which vertical lanes are in use in one frame. Rows and the channels between them alternate, and a
// lane can be taken in each of them separately.

pub type Lanes { levels: List<List<Bool>> }

// A run of rows and channels, from `top` to `bottom`.
pub data Levels { top: Int, bottom: Int }

pub fn in_row(row: Int) -> Levels { Levels { top: 2 * row + 1, bottom: 2 * row + 1 } }
pub fn in_channel(channel: Int) -> Levels { Levels { top: 2 * channel, bottom: 2 * channel } }

pub fn Levels.through(self, other: Levels) -> Levels {
  Levels { top: min(@top, other.top), bottom: max(@bottom, other.bottom) }
}

pub fn Lanes.new(rows: Int) -> Lanes { Lanes { levels: List.filled(2 * rows + 1, []) } }

pub fn Lanes.is_free(self, lane: Int, levels: Levels) -> Bool {
  lane >= 0
    and @levels[levels.top..levels.bottom + 1].all(taken => lane >= taken.size or not taken[lane])
}

pub fn Lanes.occupy(edit self, lane: Int, levels: Levels) {
  for edit taken in @levels[levels.top..levels.bottom + 1] {
    taken.grow_to(lane + 1, false)
    taken[lane] = true
  }
}

// The free lane from `low` to `high` that's nearest to `wanted`, which is in that range.
pub fn Lanes.nearest_free(self, wanted: Int, low: Int, high: Int, levels: Levels) -> Int? {
  for distance in 0..=max(wanted - low, high - wanted) {
    for lane in [wanted + distance, wanted - distance] {
      if low <= lane <= high and @is_free(lane, levels) { return lane }
    }
  }

  none
}

// This lane and all to its right are free.
pub fn Lanes.end(self, levels: Levels) -> Int {
  @levels[levels.top..levels.bottom + 1].map(taken => taken.size).max()
    else panic("there's a level")
}
