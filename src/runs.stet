// Finds the runs of quiet items in arrays, each of which can be shown as one line.
import ./frames { Frame, Lines }
import ./snapshots { Arrays, Fields, Story }

const min_size = 3

// The name is like `data[0..249]`, and `pointees` has the ids that the items point to.
pub data Run { name: Text, size: Int, pointees: List<Text> }

// The runs among one object's fields, or among the variables. `parts` has the names of the lines
// that they stand for, and each run is keyed by the first of its own.
pub data Runs { by_first_part: Map<Text, Run> = Map(), parts: Set<Text> = Set() }

pub fn Runs.sizes(self) -> List<Int> { @by_first_part.map((_, run) => run.size) }

// An object's fields or the variables, in one step.
data Listing { lines: read Lines, fields: read Fields, arrays: read Arrays }

// `steps` has the story's frames.
pub fn in_variables(story: Story, steps: [Frame], quiet: Set<Text>) -> Runs {
  listings = List.filled_by(steps.size, step => {
    snapshot = story.snapshots[step]
    Listing { lines: steps[step].variables, fields: snapshot.variables, arrays: snapshot.arrays }
  })

  find(listings, quiet)
}

// Each object that has any runs, by its id.
pub fn in_objects(story: Story, steps: [Frame], quiet: Set<Text>) -> Map<Text, Runs> {
  var found = Map<Text, Runs>()
  for id, present in steps_of_objects(steps) {
    listings = present.map(step => {
      object = story.snapshots[step].objects[id]
      Listing { lines: steps[step].cards[id].lines, fields: object.fields, arrays: object.arrays }
    })

    runs = find(listings, quiet)
    if not runs.parts.is_empty() { found[id] = runs }
  }

  found
}

fn steps_of_objects(steps: [Frame]) -> Map<Text, List<Int>> {
  var present = Map<Text, List<Int>>()
  for step, frame in steps {
    for id, _ in frame.cards { present.get_or_insert(id, []).push(step) }
  }

  present
}

// There's a listing for each step that has the owner.
fn find(listings: [Listing], quiet: Set<Text>) -> Runs {
  first = listings[0]
  var runs = Runs {}
  if first.arrays.is_empty() { return runs }

  // Outer arrays go first, since an array has no runs of its own if it's inside one.
  var free = steady_lines(listings, quiet)
  for array in first.arrays.keys().reversed() {
    indexes = List.filled_by(first.arrays[array].size - 1, index => index)
    for row in indexes.split_where(index => not is_made_of(free, listings, array, index)) {
      if row.size < min_size { continue }

      parts = row.flat_map(index => first.parts_of(array, index))
      runs.by_first_part[parts[0]] = Run {
        name: "{array}[{row[0]}..{row[row.size - 1]}]",
        size: row.size,
        pointees: parts.filter_map(part => copy try first.lines[part].pointee()),
      }

      runs.parts.extend(parts)
      for part in parts { free.swap_remove(part) }
    }
  }

  runs
}

// The names of the lines that always have the same value, and only point to quiet objects.
fn steady_lines(listings: [Listing], quiet: Set<Text>) -> Set<Text> {
  var names = Set<Text>()
  for name, line in listings[0].lines {
    is_calm =
      not line.is_changed and (if line.pointee() is some(id) { quiet.has(id) } else { true })
    if is_calm and listings.all(listing => listing.lines.get(name) == line) { names.add(name) }
  }

  names
}

// Whether the item is always there, and has no parts but those that are named.
fn is_made_of(names: Set<Text>, listings: [Listing], array: Str, index: Int) -> Bool {
  listings.all(listing => {
    parts = listing.parts_of(array, index)
    not parts.is_empty() and parts.all(part => names.has(part))
  })
}

fn Listing.parts_of(self, array: Str, index: Int) -> List<Text> {
  snapshots.item_parts(@fields, @arrays, array, index) else []
}
