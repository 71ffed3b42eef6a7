// Finds the objects that nothing happens to in the whole story, which may be folded away.
import ./frames { Card, Frame, Line, Lines }
import ./snapshots { Snapshot, Story }

// `steps` has the story's frames. The ids are in the order of the first step.
pub fn objects(story: Story, steps: [Frame], kept: [Text]) -> Set<Text> {
  claim every id in result { not kept.has(id) }
  claim every frame in steps { are_uneventful(result, frame) }

  var noticed = Set<Text>()
  for snapshot in story.snapshots { noticed.extend(held(snapshot)) }
  for step in 1..steps.size {
    noticed.extend(repointed(steps[step - 1].variables, steps[step].variables))
    for id, card in steps[step].cards {
      earlier = steps[step - 1].cards.get(id) else continue
      noticed.extend(repointed(earlier.lines, card.lines))
    }
  }

  noticed.extend(kept)
  var found = Set<Text>()
  for id, _ in steps[0].cards {
    is_always_still =
      steps.all(frame => frame.cards.get(id) is some(card) and is_still(card, frame))
    if is_always_still and not noticed.has(id) { found.add(id) }
  }

  found
}

// The frame has each of the objects, and nothing to report about any.
pub spec fn are_uneventful(ids: Set<Text>, frame: Frame) -> Bool {
  every id in ids {
    frame.cards.get(id) is some(card) and is_uneventful(card, frame)
  }
}

pub spec fn is_uneventful(card: Card, frame: Frame) -> Bool {
  not card.is_new
    and card.former_type is none
    and every _, line in card.lines { not is_event(line, frame) }
}

// The line is highlighted, or dangles.
pub spec fn is_event(line: Line, frame: Frame) -> Bool {
  line.is_changed or (line.value is some(:pointer(id)) and not frame.cards.has(id))
}

fn is_still(card: Card, frame: Frame) -> Bool {
  claim if result { is_uneventful(card, frame) }

  not card.is_new
    and card.former_type is none
    and card.lines.all((_, line) => not line.is_changed and frame.target(line) == line.pointee())
}

// What the variables point to, other than from within an array.
fn held(snapshot: Snapshot) -> List<Text> {
  var in_arrays = Set<Int>()
  for _, starts in snapshot.arrays {
    for at in starts[0]..starts[starts.size - 1] { in_arrays.add(at) }
  }

  var ids = List<Text>()
  for at in 0..snapshot.variables.size {
    if snapshot.variables.value_at(at) is :pointer(id) and not in_arrays.has(at) { ids.push(id) }
  }

  ids
}

// What the lines changed from or to pointing at. A pointer that becomes an array or a record leaves
// no line to be marked, so the marks can't be asked.
fn repointed(before: Lines, after: Lines) -> List<Text> {
  pointees_not_in(before, after) + pointees_not_in(after, before)
}

fn pointees_not_in(lines: Lines, other: Lines) -> List<Text> {
  lines.filter_map((name, line) => {
    if other.get(name)?.value == line.value { none } else { copy try line.pointee() }
  })
}
