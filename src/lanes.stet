// Where arrows run up and down in one frame. Rows and the channels between them alternate, and a
// position can be taken in each of them separately. Positions count half lanes. Arrows keep to the
// even ones, and only squeeze in between where a box's side is crowded.

pub const per_lane = 2

// Each level is a sparse set of bits, since a deep tree's picture is huge and mostly empty. `end`
// is past every position that's taken.
pub type Lanes { levels: List<Map<Int, u64>>, end: Int = 0 }

// A run of rows and channels, from `top` to `bottom`.
pub data Levels { top: Int, bottom: Int }

pub fn in_row(row: Int) -> Levels { Levels { top: 2 * row + 1, bottom: 2 * row + 1 } }
pub fn in_channel(channel: Int) -> Levels { Levels { top: 2 * channel, bottom: 2 * channel } }

pub fn Levels.through(self, other: Levels) -> Levels {
  Levels { top: min(@top, other.top), bottom: max(@bottom, other.bottom) }
}

pub fn Lanes.new(rows: Int) -> Lanes { Lanes { levels: List.filled(2 * rows + 1, Map()) } }

const every_lane: u64 = 0x5555_5555_5555_5555  // A word's even positions.

fn bit(position: Int) -> u64 { u64(1) << (position % 64) }

pub fn Lanes.is_free(self, position: Int, levels: Levels) -> Bool {
  @levels[levels.top..levels.bottom + 1].all(
    words => ((words.get(position / 64) else 0) & bit(position)) == 0
  )
}

pub fn Lanes.occupy(edit self, position: Int, levels: Levels) {
  for edit words in @levels[levels.top..levels.bottom + 1] {
    words.get_or_insert(position / 64, 0) |= bit(position)
  }

  @end = max(@end, position + 1)
}

// The positions to search, and the one to be near.
pub data Search { wanted: Int, low: Int, high: Int }

// Looks at `wanted`, and at the positions that are whole lanes away from it. Of two that are as
// near, it takes the one on the right.
pub fn Lanes.nearest_free(self, search: Search, levels: Levels) -> Int? {
  Search { wanted, low, high } = search
  right = @first_free(Search { ..search, low: max(low, wanted) }, levels)
  reach = if right is some(position) { position - wanted - 1 } else { wanted - low }
  @last_free(Search { wanted, low: max(low, wanted - reach), high: min(high, wanted) }, levels)
    else right
}

// These two look at a word's positions at once, since an arrow may have thousands of others to
// pass.
fn Lanes.first_free(self, search: Search, levels: Levels) -> Int? {
  for word in search.low / 64..=search.high / 64 {
    free = @free_in(word, search, levels)
    if free != 0 { return word * 64 + free.trailing_zeros() }
  }

  none
}

fn Lanes.last_free(self, search: Search, levels: Levels) -> Int? {
  for word in reverse search.low / 64..=search.high / 64 {
    free = @free_in(word, search, levels)
    if free != 0 { return word * 64 + 63 - free.leading_zeros() }
  }

  none
}

// The bits of the word that the search covers, and that are free at every level.
fn Lanes.free_in(self, word: Int, search: Search, levels: Levels) -> u64 {
  var free = every_lane << (search.wanted % per_lane)
  if word == search.low / 64 { free &= ~(bit(search.low) - 1) }
  if word == search.high / 64 { free &= bit(search.high) | (bit(search.high) - 1) }
  for words in @levels[levels.top..levels.bottom + 1] {
    free &= ~(words.get(word) else 0)
    if free == 0 { break }
  }

  free
}

// The same between the lanes. If those are taken too, the arrow has to share the wanted one.
pub fn Lanes.squeeze_in(self, search: Search, levels: Levels) -> Int {
  @nearest_free(Search { ..search, wanted: search.wanted + 1 }, levels) else search.wanted
}

// The nearest free lane of all, which may be past the end of the rows.
pub fn Lanes.detour(self, wanted: Int, levels: Levels) -> Int {
  high = max(wanted, @end + 1)
  @nearest_free(Search { wanted, low: 0, high }, levels) else panic("the last lane is free")
}
