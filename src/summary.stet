// Says in a few words what happened in a step.
import ./foldings { Folding }
import ./frames { Frame, Lines }
import ./shapes { Shape, Structure }

// A phrase for each shape that's there, such as "chain of 4" or "2 trees".
pub fn census(structures: [Structure]) -> List<(Shape, Text)> {
  claim every shape: Shape {
    (any entry in result { entry.0 == shape })
      == any structure in structures { structure.shape == shape }
  }

  Shape.all.filter_map(shape => {
    sizes = structures.filter_map(structure => if structure.shape == shape {
      structure.size()
    } else {
      none
    })

    match sizes {
      [] => none
      [size] => (shape, "{shape.name} of {size}")
      else => (shape, "{sizes.size} {shape.name}s")
    }
  })
}

// For example, "chain of 4, 2 trees; 1 change".
pub fn describe(frame: Frame, structures: [Structure]) -> Text {
  phrases = census(structures).map(((_, phrase)) => phrase)
  if phrases.is_empty() { events(frame) } else { "{phrases.join(", ")}; {events(frame)}" }
}

// For example, "2 changes, 1 new, 1 unreachable".
pub fn events(frame: Frame) -> Text {
  changes =
    count_changes(frame.variables) + frame.cards.map((_, card) => count_changes(card.lines)).sum()
  var parts: List<Text> = [changes.with_noun("change", "changes")]
  for (count, word) in [
    (frame.cards.count((_, card) => card.is_new), "new"),
    (frame.freed.size, "freed"),
    (frame.cards.count((_, card) => card.former_type is not none), "retyped"),
    (frame.cards.count((_, card) => not card.is_reachable), "unreachable"),
    (count_dangling(frame), "dangling"),
  ] {
    if count > 0 { parts.push("{count} {word}") }
  }

  parts.join(", ")
}

fn count_changes(lines: Lines) -> Int { lines.count((_, line) => line.is_changed) }

fn count_dangling(frame: Frame) -> Int {
  var count = frame.variables.count((_, line) => line.is_dangling)
  for _, card in frame.cards { count += card.lines.count((_, line) => line.is_dangling) }

  count
}

// For example, "; folded 8 objects into 2 boxes, 6 items into 1 line", or nothing if it's all
// shown.
pub fn ending(folding: Folding, frame: Frame) -> Text {
  var sizes = folding.of_variables.sizes()
  for id, _ in frame.cards {
    if folding.of_objects.get(id) is some(runs) { sizes += runs.sizes() }
  }

  var parts = List<Text>()
  boxes = folding.folds.members.size
  if boxes > 0 {
    parts.push(
      "{folding.folds.fold_of.size} objects into {boxes} {if boxes == 1 { "box" } else { "boxes" }}"
    )
  }

  if sizes.size > 0 {
    parts.push(
      "{sizes.sum()} items into {sizes.size} {if sizes.size == 1 { "line" } else { "lines" }}"
    )
  }

  if parts.is_empty() { "" } else { "; folded {parts.join(", ")}" }
}
