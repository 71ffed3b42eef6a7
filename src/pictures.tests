// These tests read the finished SVG, and compare it with the snapshots.
import ./snapshots { Fields, Story }
import ./stages { Rect }
import ./stories { Change }

fn svgs(story: Story) -> List<Text> {
  board = Storyboard(story)
  List.filled_by(story.snapshots.size, step => draw(board, step))
}

fn between(text: Str, start: Str, end: Str) -> Str {
  (_, some(rest)) = text.cut_text(start) else panic("the start is missing")
  rest.cut_text(end).0
}

fn number(element: Str, name: Str) -> Int {
  between(element, " {name}=\"", "\"").to_int() else panic("it isn't a number")
}

data DrawnBox { name: Text, is_object: Bool, is_lost: Bool, rect: Rect, highlighted: List<Text> }

fn drawn_boxes(svg: Str) -> List<DrawnBox> {
  var found = List<DrawnBox>()
  for line in svg.lines() {
    is_object = line.starts_with(`<g class="object`)
    if is_object or line.starts_with(`<g class="variable`) {
      name = between(line, "<title>", "<")
      rect = Rect { x: 0, y: 0, width: 0, height: 0 }
      found.push(DrawnBox {
        name,
        is_object,
        is_lost: line.contains("unreachable"),
        rect,
        highlighted: [],
      })
    } else if line.starts_with(`<rect class="body"`) {
      found[found.size - 1].rect = Rect {
        x: number(line, "x"),
        y: number(line, "y"),
        width: number(line, "width"),
        height: number(line, "height"),
      }
    } else if line.starts_with(`<g class="field`) and line.contains(`class="highlight"`) {
      found[found.size - 1].highlighted.push(
        between(between(line, `class="name"`, "/text>"), ">", "<")
      )
    }
  }

  found
}

fn overlap(a: Rect, b: Rect) -> Bool {
  a.x <= b.right() and b.x <= a.right() and a.y <= b.bottom() and b.y <= a.bottom()
}

test "objects are drawn once, stay in place and cover nothing" (changes: List<Change>) {
  story = stories.generated(changes)
  var corners = Map<(Bool, Text), (Int, Int)>()
  for step, svg in svgs(story) {
    drawn = drawn_boxes(svg)
    expect drawn.filter(box => box.is_object).map(box => box.name).sorted()
      == story.snapshots[step].objects.keys().sorted()
    for index, box in drawn {
      corner = (box.rect.x, box.rect.y)
      expect corners.get_or_insert((box.is_object, box.name), corner) == corner
      expect not drawn[..index].any(other => overlap(box.rect, other.rect))
      expect box.rect.x >= 0 and box.rect.right() < number(svg, "width")
      expect box.rect.y >= 0 and box.rect.bottom() < number(svg, "height")
    }
  }
}

fn differences(before: Fields, after: Fields) -> List<Text> {
  ["left", "next", "right"].filter_map(name => if before.get(name) != after.get(name) {
    copy name
  } else {
    none
  })
}

test "exactly the changed fields are highlighted" (changes: List<Change>) {
  story = stories.generated(changes)
  for step, svg in svgs(story) {
    drawn = drawn_boxes(svg)
    if step == 0 {
      expect drawn.all(box => box.highlighted.is_empty())
      continue
    }

    before = story.snapshots[step - 1]
    after = story.snapshots[step]
    expect drawn.filter(box => not box.is_object).flat_map(box => box.highlighted).sorted()
      == differences(before.variables, after.variables)
    for box in drawn.filter(box => box.is_object) {
      if before.objects.get(box.name) is some(earlier) {
        expect box.highlighted.sorted()
          == differences(earlier.fields, after.objects[box.name].fields)
      } else {
        expect box.highlighted.is_empty()
      }
    }
  }
}

test "lost objects are marked until they're found again" {
  pictures =
    svgs(stories.written(["p>a a.n>b b.n>", "p>a a.n> b.n>", "p>a a.n> b.n>", "p>b a.n> b.n>"]))
  expect pictures.map(
    svg => drawn_boxes(svg).filter(box => box.is_lost).map(box => box.name).join("")
  ) == ["", "b", "b", "a"]
}

test "a debuggee's text can't become markup" {
  svg = svgs(stories.written(["a.<i>=<script>&\u{1} a:</svg>"]))[0]
  expect svg.contains("&lt;script&gt;&amp;") and svg.count("</svg>") == 1
  expect not svg.contains("<script") and not svg.contains("<i>") and not svg.contains("\u{1}")
}
