// The words above and below the picture, so that a frame can be read by itself in a bug report.
import markup
import ./boxes { rect, text }
import ./stages { Rect }
import ./storyboards { Storyboard }
import ./summary
import ./wording { brief }

pub const heading_height = 86
pub const legend_height = 40

const inset = 24
const max_columns = 100
const title_letter_width = 10
const letter_width = 8

// A sample of a style, and what it means.
data Key { class: Text, words: Text }

fn Key.width(self) -> Int { 40 + wording.width(@words) * letter_width }

const usual_keys: List<Key> = [
  Key { class: "changed", words: "changed in this step" },
  Key { class: "unreachable", words: "no variable leads here" },
]

const freed_key = Key { class: "freed", words: "freed in this step (last values)" }

fn legend_keys(has_freed: Bool) -> List<Key> {
  if has_freed { usual_keys + [freed_key] } else { usual_keys }
}

data Heading { title: Text, step: Text, shapes: List<Key>, events: Text }

fn heading_of(board: Storyboard, step: Int) -> Heading {
  frame = board.frames[step]
  count = "Step {step + 1} of {board.frames.size}"
  Heading {
    title: if board.title.is_empty() { "Memory snapshots" } else { board.title },
    step: if frame.label.is_empty() { count } else { "{count}: {frame.label}" },
    shapes: summary.census(board.structures[step])
      .map(((shape, words)) => Key { class: shape.name, words }),
    events: summary.events(frame),
  }
}

// The width that the captions need in every step.
pub fn width(board: Storyboard) -> Int {
  var widest = legend_keys(board.frees_anything()).sum(key => key.width())
  for step in 0..board.frames.size {
    words = heading_of(board, step)
    widest = max(widest, wording.width(brief(words.title, max_columns)) * title_letter_width)
    widest = max(widest, wording.width(brief(words.step, max_columns)) * letter_width)
    widest = max(widest, words.shapes.sum(key => key.width()) + words.events.size * letter_width)
  }

  widest + 2 * inset
}

pub fn heading(board: Storyboard, step: Int, page_width: Int) -> Html {
  words = heading_of(board, step)
  events_x = inset + words.shapes.sum(key => key.width())
  """
    {text("heading", inset, 28, words.title, max_columns)}
    {text("step", inset, 50, words.step, max_columns)}
    {keys(words.shapes, 73)}{text("note", events_x, 73, words.events, max_columns)}
    {rule(heading_height, page_width)}
    """
}

// `has_freed` says that some step frees an object, even if this one doesn't.
pub fn legend(top: Int, page_width: Int, has_freed: Bool) -> Html {
  "{rule(top, page_width)}\n{keys(legend_keys(has_freed), top + 24)}"
}

fn keys(row: [Key], baseline: Int) -> List<Html> {
  var drawn = List<Html>(), x = inset
  for key in row {
    sample = Rect { x, y: baseline - 11, width: 20, height: 13 }
    words = text("note", x + 27, baseline, key.words)
    drawn.push(
      "<g class=\"key {key.class}\">{rect("header", sample, 2)}{rect("outline", sample, 2)}{words}</g>\n"
    )
    x += key.width()
  }

  drawn
}

fn rule(y: Int, page_width: Int) -> Html {
  rect("rule", Rect { x: 0, y, width: page_width, height: 1 }, 0)
}
