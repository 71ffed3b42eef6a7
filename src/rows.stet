// Arranges ids that are in order as a chain or a ring.
import ./lives { Life, Skyline }

// A place in a structure's grid. A box is two columns wide, so that a row can be offset by half a
// box.
pub data Cell { row: Int, column: Int }
pub type Cells = Map<Text, Cell>
pub type Lives = Map<Text, Life>

const usual_row_size = 6
const largest_open_ring = 24

// Rows that read from left to right, like text.
pub fn chain(order: [Text], lives: Lives) -> Cells {
  (slots, count) = assign_slots(order, lives)
  per_row = count.ceil_div(count.ceil_div(max_row_size(count)))
  Map.of(order, id => (id, Cell { row: slots[id] / per_row, column: slots[id] % per_row * 2 }))
}

// Rows get longer in a large structure, so that the picture doesn't become a strip.
pub fn max_row_size(count: Int) -> Int { max(usual_row_size, count.isqrt()) }

// A loop that runs clockwise from the top.
pub fn ring(order: [Text], lives: Lives) -> Cells {
  (slots, count) = assign_slots(order, lives)
  cells = if count <= largest_open_ring { loop_of(count) } else { folded_loop_of(count) }
  Map.of(order, id => (id, cells[slots[id]]))
}

fn loop_of(count: Int) -> List<Cell> {
  if count <= 2 {
    return List.filled_by(count, slot => Cell { row: 0, column: slot * 2 })
  }

  side = count / 5
  top = (count - 2 * side) / 2
  bottom = count - 2 * side - top

  // The sides stand out by half a box, which rounds the corners.
  indent = min(side, 1)
  var cells = List<Cell>()
  for i in 0..top {
    cells.push(Cell { row: 0, column: indent + bottom - top + i * 2 })
  }

  for i in 0..side { cells.push(Cell { row: i + 1, column: bottom * 2 }) }
  for i in reverse 0..bottom { cells.push(Cell { row: side + 1, column: indent + i * 2 }) }
  for i in reverse 0..side { cells.push(Cell { row: i + 1, column: 0 }) }

  cells
}

// A large loop would be mostly empty, so it winds back and forth. It aims for an even number of
// rows, so as to end on the side where it began.
fn folded_loop_of(count: Int) -> List<Cell> {
  per_row = count.ceil_div(count.ceil_div(max_row_size(count)).round_up(2))
  List.filled_by(count, slot => {
    row = slot / per_row
    place = if row % 2 == 0 { slot % per_row } else { per_row - 1 - slot % per_row }
    Cell { row, column: place * 2 }
  })
}

// Numbers the ids in order, and returns how many numbers that took. Ids that never meet may share
// one.
pub fn assign_slots(order: [Text], lives: Lives) -> (Map<Text, Int>, Int) {
  var slots = Map<Text, Int>(), filled = Skyline(), count = 0
  var first_slots = Map<Int, Int>(), widest = 0
  for id in order {
    life = lives[id]
    slot = filled.end(life)
    filled.fill(life, slot + 1)
    slots[id] = slot
    count = max(count, slot + 1)
    for step in life.first..=life.last {
      widest = max(widest, slot + 1 - first_slots.get_or_insert(step, slot))
    }
  }

  if count <= max(usual_row_size, 2 * widest) { return (slots, count) }

  // A queue creeps along, and leaves empty slots behind it. So it wraps around, as in a ring
  // buffer.
  (Map.of(order, id => (id, slots[id] % widest)), widest)
}
