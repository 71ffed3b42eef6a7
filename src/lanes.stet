// Where arrows run up and down in one frame. Rows and the channels between them alternate, and a
// position can be taken in each of them separately. Positions count half lanes. Arrows keep to the
// even ones, and only squeeze in between where a box's side is crowded.

pub const per_lane = 2

// Each level is a sparse set of bits, since a deep tree's picture is huge and mostly empty. `end`
// is past every position that's taken.
pub type Lanes { levels: List<Map<Int, u64>>, end: Int = 0 }

// A run of rows and channels, from `top` to `bottom`.
pub data Levels { top: Int, bottom: Int }

pub fn in_row(row: Int) -> Levels { Levels { top: 2 * row + 1, bottom: 2 * row + 1 } }
pub fn in_channel(channel: Int) -> Levels { Levels { top: 2 * channel, bottom: 2 * channel } }

pub fn Levels.through(self, other: Levels) -> Levels {
  Levels { top: min(@top, other.top), bottom: max(@bottom, other.bottom) }
}

pub fn Lanes.new(rows: Int) -> Lanes { Lanes { levels: List.filled(2 * rows + 1, Map()) } }

fn bit(position: Int) -> u64 { u64(1) << (position % 64) }

pub fn Lanes.is_free(self, position: Int, levels: Levels) -> Bool {
  @levels[levels.top..levels.bottom + 1].all(
    words => ((words.get(position / 64) else 0) & bit(position)) == 0
  )
}

pub fn Lanes.occupy(edit self, position: Int, levels: Levels) {
  for edit words in @levels[levels.top..levels.bottom + 1] {
    words.get_or_insert(position / 64, 0) |= bit(position)
  }

  @end = max(@end, position + 1)
}

// The positions to search, and the one to be near.
pub data Search { wanted: Int, low: Int, high: Int }

// Looks at `wanted`, and at the positions that are whole lanes away from it.
pub fn Lanes.nearest_free(self, search: Search, levels: Levels) -> Int? {
  Search { wanted, low, high } = search
  for distance in 0..=max(wanted - low, high - wanted) by per_lane {
    for position in [wanted + distance, wanted - distance] {
      if low <= position <= high and @is_free(position, levels) { return position }
    }
  }

  none
}

// The same between the lanes. If those are taken too, the arrow has to share the wanted one.
pub fn Lanes.squeeze_in(self, search: Search, levels: Levels) -> Int {
  @nearest_free(Search { ..search, wanted: search.wanted + 1 }, levels) else search.wanted
}

// The nearest free lane of all, which may be past the end of the rows.
pub fn Lanes.detour(self, wanted: Int, levels: Levels) -> Int {
  high = max(wanted, @end + 1)
  @nearest_free(Search { wanted, low: 0, high }, levels) else panic("the last lane is free")
}
