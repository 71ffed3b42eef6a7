// Says in a few words what happened in a step.
import ./frames { Frame, Lines }

// For example, "2 changes, 1 new, 1 unreachable".
pub fn events(frame: Frame) -> Text {
  changes =
    count_changes(frame.variables) + frame.cards.map((_, card) => count_changes(card.lines)).sum()
  var parts: List<Text> = [changes.with_noun("change", "changes")]
  for (count, word) in [
    (frame.cards.count((_, card) => card.is_new), "new"),
    (frame.freed.size, "freed"),
    (frame.cards.count((_, card) => not card.is_reachable), "unreachable"),
    (count_dangling(frame), "dangling"),
  ] {
    if count > 0 { parts.push("{count} {word}") }
  }

  parts.join(", ")
}

fn count_changes(lines: Lines) -> Int { lines.count((_, line) => line.is_changed) }

fn count_dangling(frame: Frame) -> Int {
  var count = frame.variables.count((_, line) => frame.dangles(line))
  for _, card in frame.cards { count += card.lines.count((_, line) => frame.dangles(line)) }

  count
}
