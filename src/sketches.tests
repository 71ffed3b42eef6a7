// Shows an arrangement as text.
import ./lives { Life }
import ./rows { Cells }
import ./seats { Seating, Seats }
import ./sightings { Sighting }
import ./stories

// Arranges all that's linked in the steps as one structure.
pub fn of_steps(steps: [Text], arrange: fn([Sighting], Seating) -> Cells) -> List<Text> {
  survey = stories.surveyed(stories.written(steps))
  var sightings = List<Sighting>(), spans = Map<Text, Life>()
  for step, frame in survey.steps {
    for structure in survey.structures[step] { sightings.push(Sighting { step, frame, structure }) }
    for id, _ in frame.cards {
      spans[id] = (spans.get(id) else Life.at(step)).union(Life.at(step))
    }
  }

  seats = Seats(survey)
  sketch(arrange(sightings, Seating { seats, lives: spans }))
}

// A line for each row, and a character for each column. `*` is a cell that several objects share.
pub fn sketch(cells: Cells) -> List<Text> {
  var lines = List<List<u8>>()
  for id, cell in cells {
    lines.grow_to(cell.row + 1, [])
    edit line = lines[cell.row]
    line.grow_to(cell.column + 1, ' ')
    line[cell.column] = if line[cell.column] == ' ' { id[0] } else { '*' }
  }

  lines.map(line => line.utf8_lossy())
}
