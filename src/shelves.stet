// Packs blocks side by side, on as many shelves as they need.
import ./lives { Life, Skyline }

// The width is in lanes.
pub data Block { width: Int, rows: Int, life: Life }
pub data Offset { row: Int = 0, left: Int = 0 }

pub fn Offset.plus(self, other: Offset) -> Offset {
  Offset { row: @row + other.row, left: @left + other.left }
}

type Shelf { filled: Skyline, rows: Int }

const usual_page_width = 130

// About what a row's height comes to, on a page that's wider than it's tall.
const lanes_per_row = 24

pub fn pack(blocks: [Block]) -> List<Offset> {
  var page_width =
    max(usual_page_width, (blocks.sum(block => block.width * block.rows) * lanes_per_row).isqrt())
  for block in blocks { page_width = max(page_width, block.width) }

  var shelves = List<Shelf>(), places = List<(Int, Int)>()
  for block in blocks {
    index = shelves.find_where(shelf => shelf.filled.end(block.life) + block.width <= page_width)
      else shelves.size
    shelves.grow_to(index + 1, Shelf { filled: Skyline(), rows: 0 })
    edit shelf = shelves[index]
    left = shelf.filled.end(block.life)
    shelf.filled.fill(block.life, left + block.width)
    shelf.rows = max(shelf.rows, block.rows)
    places.push((index, left))
  }

  tops = running_totals(shelves.map(shelf => shelf.rows))
  places.map(((index, left)) => Offset { row: tops[index], left })
}

// Where each size starts if they're laid end to end, and then where the last one ends.
pub fn running_totals(sizes: [Int]) -> List<Int> {
  var totals: List<Int> = [0]
  for index, size in sizes { totals.push(totals[index] + size) }

  totals
}

test "blocks fill a shelf, and share its space if they never meet" {
  early = Block { width: 60, rows: 2, life: Life.at(0) }
  late = Block { width: 60, rows: 1, life: Life.at(1) }
  offsets = pack([early, early, early, late])
  expect offsets.map(offset => (offset.row, offset.left)) == [(0, 0), (0, 60), (2, 0), (0, 0)]
}
