// Finds the runs of quiet items in arrays, each of which can be shown as one line.
import ./frames { Frame, Lines }
import ./snapshots { Arrays, Fields, Story }

const min_size = 3

// The name is like `data[0..249]`, and `pointees` has the ids that the items point to.
pub data Run { name: Text, size: Int, pointees: List<Text> }

// The runs among one object's fields, or among the variables. `parts` has the names of the lines
// that they stand for, and each run is keyed by the first of its own.
pub data Runs { by_first_part: Map<Text, Run> = Map(), parts: Set<Text> = Set() }

// None of these lines that's in a run is highlighted, or points to any but a quiet object.
pub spec fn Runs.are_calm(self, lines: Lines, quiet: Set<Text>) -> Bool {
  all_calm(@parts, lines, quiet)
}

spec fn all_calm(names: Set<Text>, lines: Lines, quiet: Set<Text>) -> Bool {
  every name, line in lines {
    if names.has(name) {
      not line.is_changed and if line.value is some(:pointer(id)) { quiet.has(id) }
    }
  }
}

pub fn Runs.sizes(self) -> List<Int> { @by_first_part.map((_, run) => run.size) }

// An object's fields or the variables, in one step.
data Listing { lines: read Lines, fields: read Fields, arrays: read Arrays }

// `steps` has the story's frames.
pub fn in_variables(story: Story, steps: [Frame], quiet: Set<Text>) -> Runs {
  claim every frame in steps { result.are_calm(frame.variables, quiet) }

  listings = List.filled_by(steps.size, step => {
    snapshot = story.snapshots[step]
    Listing { lines: steps[step].variables, fields: snapshot.variables, arrays: snapshot.arrays }
  })

  find(listings, quiet)
}

// Each object that has any runs, by its id.
pub fn in_objects(story: Story, steps: [Frame], quiet: Set<Text>) -> Map<Text, Runs> {
  claim every id, runs in result {
    every frame in steps {
      if frame.cards.get(id) is some(card) { runs.are_calm(card.lines, quiet) }
    }
  }

  var found = Map<Text, Runs>()
  for id, present in steps_of_objects(steps) {
    listings = present.map(step => {
      object = story.snapshots[step].objects[id]
      Listing { lines: steps[step].cards[id].lines, fields: object.fields, arrays: object.arrays }
    })

    runs = find(listings, quiet)
    if not runs.parts.is_empty() { found[id] = runs }
  }

  found
}

fn steps_of_objects(steps: [Frame]) -> Map<Text, List<Int>> {
  claim every step, frame in steps {
    every id, _ in frame.cards { result.get(id) is some(found) and found.has(step) }
  }

  var present = Map<Text, List<Int>>()
  for step, frame in steps {
    for id, _ in frame.cards { present.get_or_insert(id, []).push(step) }
  }

  present
}

// There's a listing for each step that has the owner.
fn find(listings: [Listing], quiet: Set<Text>) -> Runs {
  claim every listing in listings { result.are_calm(listing.lines, quiet) }

  first = listings[0]
  var runs = Runs {}
  if first.arrays.is_empty() { return runs }

  // Outer arrays go first, since an array has no runs of its own if it's inside one.
  steady = steady_lines(listings, quiet)
  for array in first.arrays.keys().reversed() {
    invariant every part in runs.parts { steady.has(part) }

    items = List.filled_by(
      first.arrays[array].size - 1,
      index => (index, quiet_parts(listings, array, index, steady)),
    )
    for row in items.split_where(((_, parts)) => parts.is_empty()) {
      parts = row.flat_map(item => item.1)
      if row.size < min_size or parts.any(part => runs.parts.has(part)) { continue }

      runs.by_first_part[parts[0]] = Run {
        name: "{array}[{row[0].0}..{row[row.size - 1].0}]",
        size: row.size,
        pointees: parts.filter_map(part => copy try first.lines[part].pointee()),
      }

      runs.parts.extend(parts)
    }
  }

  runs
}

// The names of the lines that always have the same value, and only point to quiet objects.
fn steady_lines(listings: [Listing], quiet: Set<Text>) -> Set<Text> {
  claim every listing in listings { all_calm(result, listing.lines, quiet) }

  var names = Set<Text>()
  for name, line in listings[0].lines {
    is_calm =
      not line.is_changed and (if line.pointee() is some(id) { quiet.has(id) } else { true })
    if is_calm and listings.all(listing => listing.lines.get(name) == line) { names.add(name) }
  }

  names
}

// The item's parts, in the first step's order, if it's always there and they're all steady. If not,
// it's empty.
fn quiet_parts(listings: [Listing], array: Str, index: Int, steady: Set<Text>) -> List<Text> {
  claim every part in result { steady.has(part) }

  var parts = List<Text>()
  for listing in reverse listings {
    parts = snapshots.item_parts(listing.fields, listing.arrays, array, index)
    if parts.is_empty() or not parts.all(part => steady.has(part)) { return [] }
  }

  parts
}
