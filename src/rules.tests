// The rules of NOTES.md, checked by comparing the finished pictures with the snapshots.
import unicode
import ./contents
import ./drawings { Drawing, DrawnArrow, DrawnBox, Label, Point }
import ./snapshots { Fields, Snapshot, Story }
import ./stages { Rect }

// `drawn` has a picture for each step.
pub fn expect_all(story: Story, drawn: [Drawing]) {
  expect drawn.size == story.snapshots.size
  expect_tidy(drawn)
  for step, drawing in drawn {
    before = story.snapshots[max(step - 1, 0)]
    after = story.snapshots[step]
    expect drawing.objects().map(box => box.name).sorted() == after.objects.keys().sorted()
    expect drawing.folds().is_empty()
    contents.expect_true_to(drawing, story, step)
    expect_highlights(drawing, before, after)
    expect_arrow_for_each_pointer(drawing, before, after)
  }
}

// The rules about where things are, which hold whether or not the pictures are folded.
pub fn expect_tidy(drawn: [Drawing]) {
  expect_boxes_stay(drawn)
  for drawing in drawn {
    expect_boxes_apart(drawing)
    for box in drawing.boxes { expect_legible(box) }
    expect_clear_arrows(drawing)
  }
}

fn overlap(a: Rect, b: Rect) -> Bool {
  a.x <= b.right() and b.x <= a.right() and a.y <= b.bottom() and b.y <= a.bottom()
}

fn is_within(inner: Rect, outer: Rect) -> Bool {
  outer.x <= inner.x
    and inner.right() < outer.right()
    and outer.y <= inner.y
    and inner.bottom() < outer.bottom()
}

fn expect_boxes_stay(drawn: [Drawing]) {
  var places = Map<(Bool, Text), (Int, Int, Int)>()
  for drawing in drawn {
    expect drawing.page == drawn[0].page and drawing.origin == drawn[0].origin
    for box in drawing.boxes {
      place = (box.rect.x, box.rect.y, box.rect.width)
      expect places.get_or_insert((box.is_object, box.name), place) == place
    }
  }
}

fn expect_boxes_apart(drawing: Drawing) {
  for index, box in drawing.boxes {
    expect not drawing.boxes[..index].any(other => overlap(box.rect, other.rect))
    expect is_within(box.rect, drawing.area)
  }
}

// The room that a label takes. A monospaced letter is about 0.6 of its font's size wide.
fn ink(label: Label, font_size: Int, ends_at_point: Bool = false) -> Rect {
  width = unicode.display_width(label.shown) * font_size * 6 / 10
  Rect {
    x: if ends_at_point { label.at.x - width } else { label.at.x },
    y: label.at.y - font_size + 3,
    width,
    height: font_size - 1,
  }
}

// The words are inside their box and clear of each other, and a highlight is behind just its field
// or its type.
fn expect_legible(box: DrawnBox) {
  var inks = box.header.map((class, label) => {
    ink(label, if class == "type" { 13 } else { 11 }, class is "tag" | "status")
  })

  for field in box.fields {
    inks.push(ink(field.value, 13, ends_at_point: true))
    if field.name is some(name) { inks.push(ink(name, 13)) }
  }

  for index, words in inks {
    expect is_within(words, box.rect) and not inks[..index].any(other => overlap(words, other))
  }

  if box.highlight is some(highlight) {
    expect is_within(highlight, box.rect) and is_within(ink(box.header["type"], 13), highlight)
    expect inks.count(words => overlap(words, highlight)) == 1
  }

  for field in box.fields {
    highlight = field.highlight else continue
    expect is_within(inside(highlight), box.rect)
    expect inks.count(words => overlap(words, highlight)) == field.labels().size
    expect is_within(ink(field.value, 13, ends_at_point: true), highlight)
  }
}

// An array or a record that has parts has no line of its own to highlight.
fn differences(before: Fields, after: Fields) -> List<Text> {
  Set.of(before.keys() + after.keys())
    .keys()
    .filter(name => before.get(name) != after.get(name))
    .filter(name => (after.get(name) else before[name]) != :parts)
}

fn highlighted(box: DrawnBox) -> List<Text> {
  box.fields.filter(field => field.highlight is not none).map(field => copy field.whole_name())
}

fn expect_highlights(drawing: Drawing, before: Snapshot, after: Snapshot) {
  expect drawing.variables().flat_map(box => highlighted(box)).sorted()
    == differences(before.variables, after.variables).sorted()
  for box in drawing.objects() {
    object = after.objects[box.name]
    expect highlighted(box).sorted()
      == differences((before.objects.get(box.name) else object).fields, object.fields).sorted()
  }
}

// `owner` is none for a variable, and `field` is empty for a fold.
pub data Pointer { owner: Text?, field: Text, target: Text, kind: Text }

fn box_at(drawing: Drawing, point: Point) -> DrawnBox {
  dot = Rect { x: point.x, y: point.y, width: 0, height: 0 }
  drawing.boxes.first_where(box => overlap(box.rect, dot)) else panic("an arrow ends at no box")
}

// A reader takes an arrow to belong to the line of text that it starts beside.
pub fn pointer_shown(arrow: DrawnArrow, drawing: Drawing) -> Pointer {
  start = arrow.points[0]
  source = box_at(drawing, start)
  target = box_at(drawing, arrow.points[arrow.points.size - 1])
  expect not target.classes.has("variable")
  if source.classes.has("fold") {
    return Pointer { owner: source.name, field: "", target: target.name, kind: arrow.kind }
  }

  field = source.fields.first_where(
    field => not source.is_object or -12 <= start.y - field.value.at.y <= 4
  ) else panic("an arrow starts at no field")
  Pointer {
    owner: if source.is_object { source.name } else { none },
    field: field.whole_name(),
    target: target.name,
    kind: arrow.kind,
  }
}

fn expect_arrow_for_each_pointer(drawing: Drawing, before: Snapshot, after: Snapshot) {
  var expected = List<Pointer>()
  for field, value in after.variables {
    :pointer(target) = value else continue
    kind = if before.variables.get(field) != value { "changed" } else { "from_variable" }
    expected.push(Pointer { owner: none, field, target, kind })
  }

  reachable = contents.reachable_ids(after)
  for id, object in after.objects {
    earlier = before.objects.get(id) else object
    usual_kind = if reachable.has(id) { "plain" } else { "lost" }
    for field, value in object.fields {
      :pointer(target) = value else continue
      kind = if earlier.fields.get(field) != value { "changed" } else { usual_kind }
      expected.push(Pointer { owner: id, field, target, kind })
    }
  }

  expected.retain(pointer => after.objects.has(pointer.target))
  expect drawing.arrows.map(arrow => "{pointer_shown(arrow, drawing)}").sorted()
    == expected.map(pointer => "{pointer}").sorted()
}

fn segments(arrow: DrawnArrow) -> List<Rect> {
  List.filled_by(arrow.points.size - 1, at => {
    (from, to) = (arrow.points[at], arrow.points[at + 1])
    Rect {
      x: min(from.x, to.x),
      y: min(from.y, to.y),
      width: (from.x - to.x).abs(),
      height: (from.y - to.y).abs(),
    }
  })
}

fn inside(rect: Rect) -> Rect {
  Rect { x: rect.x + 1, y: rect.y + 1, width: rect.width - 2, height: rect.height - 2 }
}

fn run_together(a: Rect, b: Rect) -> Bool { overlap(a, b) and (a.width == 0) == (b.width == 0) }

fn is_from_fold_or_run(arrow: DrawnArrow, drawing: Drawing) -> Bool {
  field = pointer_shown(arrow, drawing).field
  box_at(drawing, arrow.points[0]).classes.has("fold") or field.contains("..")
}

fn expect_clear_arrows(drawing: Drawing) {
  insides = drawing.boxes.map(box => inside(box.rect))
  var earlier = List<(Rect, Point, Point)>()
  for arrow in drawing.arrows {
    (start, tip) = (arrow.points[0], arrow.points[arrow.points.size - 1])
    forks = is_from_fold_or_run(arrow, drawing)
    for piece in segments(arrow) {
      expect piece.width == 0 or piece.height == 0
      expect is_within(piece, drawing.area)
      expect insides.first_where(box => overlap(box, piece)) is none

      // Arrows may only join if they end at the same point, since nobody can then be misled. Those
      // of one fold or one run may start together.
      expect earlier.first_where(((other, from, to)) => {
        to != tip and not (forks and from == start) and run_together(piece, other)
      }) is none
    }

    earlier += segments(arrow).map(piece => (piece, start, tip))
  }
}
