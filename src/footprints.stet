// The room that each box needs at its largest. Widths are in lanes, and a lane is as wide as a
// character, or as the room that an arrow needs beside another.
import ./floor { Item }
import ./frames { Card, Frame, Line }
import ./lives { Life }
import ./wording { brief, width }

// The margin on each side is where the box's arrows turn up or down.
pub data Footprint { width: Int, margin: Int, life: Life }
pub type Footprints = Map<Item, Footprint>

const padding = 3
const min_object_width = 12
const min_margin = 4
const variable_margin = 3
const shape_tag_width = 5

pub fn Footprint.span(self) -> Int { @width + 2 * @margin }

pub fn measure(story: [Frame]) -> Footprints {
  var footprints = Map<Item, Footprint>()
  for step, frame in story {
    life = Life.at(step)
    for name, line in frame.variables {
      needed = Footprint {
        width: padded(line_width(name, line, frame)),
        margin: variable_margin,
        life,
      }

      footprints.get_or_insert(:variable(name), needed).include(needed)
    }

    for id, card in frame.cards {
      needed = of_card(id, card, frame, life)
      footprints.get_or_insert(:object(id), needed).include(needed)
    }
  }

  footprints
}

fn Footprint.include(edit self, other: Footprint) {
  @width = max(@width, other.width)
  @margin = max(@margin, other.margin)
  @life = @life.union(other.life)
}

fn of_card(id: Str, card: Card, frame: Frame, life: Life) -> Footprint {
  // The header's second line is in smaller letters.
  var widest = max(
    width(brief(card.type_name)) + shape_tag_width,
    ((width(brief(id)) + 1 + width(wording.status(card))) * 5).ceil_div(6),
  )
  for name, line in card.lines { widest = max(widest, line_width(name, line, frame)) }

  arrows = card.lines.count((_, line) => frame.target(line) is not none)
  Footprint {
    width: max(padded(widest), min_object_width),
    margin: max(arrows + 2, min_margin),
    life,
  }
}

fn line_width(name: Str, line: Line, frame: Frame) -> Int {
  width(brief(name)) + 1 + width(brief(wording.value(line, frame)))
}

// It's even, so that a box's middle is on a lane.
fn padded(columns: Int) -> Int { (columns + padding).round_up(2) }
