// Shows an arrangement as text.
import ./rows { Cells }

// A line for each row, and a character for each column. `*` is a cell that several objects share.
pub fn sketch(cells: Cells) -> List<Text> {
  var lines = List<List<u8>>()
  for id, cell in cells {
    lines.grow_to(cell.row + 1, [])
    edit line = lines[cell.row]
    line.grow_to(cell.column + 1, ' ')
    line[cell.column] = if line[cell.column] == ' ' { id[0] } else { '*' }
  }

  lines.map(line => line.utf8_lossy())
}
