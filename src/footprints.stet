// The room that each box needs at its largest. Widths are in lanes, and a lane is as wide as a
// character, or as the room that an arrow needs beside another.
import ./floor { Item }
import ./frames { Card, Frame, Line }
import ./lives { Life }
import ./wording { Face, brief, width }

// The margin on each side is where the box's arrows turn up or down.
pub data Footprint { width: Int, margin: Int, life: Life }
pub type Footprints = Map<Item, Footprint>

const padding = 3
const min_object_width = 12
const min_margin = 4
const variable_margin = 3
const shape_tag_width = 5
const stack_width = 1  // A fold is drawn as a stack of boxes.

pub fn Footprint.span(self) -> Int { @width + 2 * @margin }

pub fn measure(steps: [Frame]) -> Footprints {
  claim covers_steps(result, steps, steps.size)

  var footprints = Map<Item, Footprint>()
  for step, frame in steps {
    life = Life.at(step)
    for name, line in frame.variables {
      invariant every other, _ in frame.variables {
        _rest.has(other) or covers(footprints, :variable(other), step)
      }

      needed = Footprint { width: padded(line_width(name, line)), margin: variable_margin, life }

      include(edit footprints, :variable(name), needed)
    }

    for id, card in frame.cards {
      invariant covers_steps(footprints, steps, step)
      invariant every other, _ in frame.cards {
        _rest.has(other) or covers(footprints, :object(other), step)
      }

      needed = of_card(id, card, frame, life)
      include(edit footprints, :object(id), needed)
    }

    for id, remains in frame.freed {
      invariant covers_steps(footprints, steps, step)
      invariant every name, _ in frame.variables { covers(footprints, :variable(name), step) }
      invariant every other, _ in frame.cards { covers(footprints, :object(other), step) }
      invariant every other, _ in frame.freed {
        _rest.has(other) or covers(footprints, :object(other), step)
      }

      include(edit footprints, :object(id), of_face(Face.of_remains(id, remains), life))
    }
  }

  footprints
}

// Makes the objects that take turns in a seat all as wide as the widest. Returns the footprints to
// plan with, in which a seat lasts for all of their lives.
pub fn share(edit footprints: Footprints, inherited: Map<Text, Text>) -> Footprints {
  claim every item: Item {
    every step: Int {
      if covers(old footprints, item, step) { covers(footprints, item, step) }
    }
  }

  var of_seats = copy footprints
  for id, seat in inherited {
    include(edit of_seats, :object(seat), footprints[:object(id)])
  }

  for id, seat in inherited {
    for item in [Item.object(id), :object(seat)] {
      include(edit footprints, item, Footprint {
        ..of_seats[:object(seat)],
        life: footprints[item].life,
      })
    }
  }

  of_seats
}

// In each of the first `count` steps, everything that's shown is within its life.
pub spec fn covers_steps(footprints: Footprints, steps: [Frame], count: Int) -> Bool {
  every step, frame in steps {
    every item: Item {
      if step < count and frame.shows(item) { covers(footprints, item, step) }
    }
  }
}

spec fn covers(footprints: Footprints, item: Item, step: Int) -> Bool {
  footprints.get(item) is some(size)
    and size.life.covers(step)
    and size.width > 0
    and size.margin > 0
}

fn include(edit footprints: Footprints, item: Item, needed: Footprint) {
  claim if needed.width > 0 and needed.margin > 0 { covers(footprints, item, needed.life.first) }
  claim every other: Item {
    every step: Int {
      if covers(old footprints, other, step) { covers(footprints, other, step) }
    }
  }

  edit size = footprints.get_or_insert(item, needed)
  size.width = max(size.width, needed.width)
  size.margin = max(size.margin, needed.margin)
  size.life = size.life.union(needed.life)
}

fn of_card(id: Str, card: Card, frame: Frame, life: Life) -> Footprint {
  claim result.life == life and result.width > 0 and result.margin > 0

  var arrows = 0
  for _, line in card.lines { arrows += frame.arrow_ends(line).size }

  of_face(Face.of_card(id, card), life, arrows, if card.is_fold { stack_width } else { 0 })
}

fn of_face(face: Face, life: Life, arrows: Int = 0, extra_width: Int = 0) -> Footprint {
  claim result.life == life and result.width > 0 and result.margin > 0

  var widest = header_width(face)
  for name, line in face.lines { widest = max(widest, line_width(name, line)) }

  Footprint {
    width: max(padded(widest + extra_width), min_object_width),
    margin: max(arrows + 2, min_margin),
    life,
  }
}

// The header's second line is in smaller letters.
fn header_width(face: Face) -> Int {
  max(
    width(brief(face.type_name)) + shape_tag_width,
    ((width(brief(face.id)) + 1 + width(brief(face.status))) * 5).ceil_div(6),
  )
}

fn line_width(name: Str, line: Line) -> Int {
  claim result > 0

  width(brief(wording.name(name, line))) + 1 + width(brief(wording.value(line)))
}

// It's even, so that a box's middle is on a lane.
fn padded(columns: Int) -> Int { (columns + padding).round_up(2) }
