// These tests read the finished SVG, and compare it with the snapshots.
import ./snapshots { Fields, Snapshot, Story }
import ./stages { Rect }
import ./stories { Change }

fn svgs(story: Story) -> List<Text> {
  var drawn = List<Text>()
  draw_each(Storyboard(story), (_, svg) => drawn.push(svg))
  drawn
}

fn between(text: Str, start: Str, end: Str) -> Str {
  (_, some(rest)) = text.cut_text(start) else panic("the start is missing")
  rest.cut_text(end).0
}

fn number(element: Str, name: Str) -> Int {
  between(element, " {name}=\"", "\"").to_int() else panic("it isn't a number")
}

data DrawnBox { name: Text, is_object: Bool, is_lost: Bool, rect: Rect, highlighted: List<Text> }

fn drawn_boxes(svg: Str) -> List<DrawnBox> {
  var found = List<DrawnBox>()
  for line in svg.lines() {
    is_object = line.starts_with(`<g class="object`)
    if is_object or line.starts_with(`<g class="variable`) {
      name = between(line, "<title>", "<")
      rect = Rect { x: 0, y: 0, width: 0, height: 0 }
      found.push(DrawnBox {
        name,
        is_object,
        is_lost: line.contains("unreachable"),
        rect,
        highlighted: [],
      })
    } else if line.starts_with(`<rect class="body"`) {
      found[found.size - 1].rect = Rect {
        x: number(line, "x"),
        y: number(line, "y"),
        width: number(line, "width"),
        height: number(line, "height"),
      }
    } else if line.starts_with(`<g class="field`) and line.contains(`class="highlight"`) {
      found[found.size - 1].highlighted.push(
        between(between(line, `class="name"`, "/text>"), ">", "<")
      )
    }
  }

  found
}

fn overlap(a: Rect, b: Rect) -> Bool {
  a.x <= b.right() and b.x <= a.right() and a.y <= b.bottom() and b.y <= a.bottom()
}

test "objects are drawn once, stay in place and cover nothing" (changes: List<Change>) {
  story = stories.generated(changes)
  var corners = Map<(Bool, Text), (Int, Int)>()
  pictures = svgs(story)
  for step, svg in pictures {
    expect svg.lines()[0] == pictures[0].lines()[0]
    expect between(svg, "translate(", ")") == between(pictures[0], "translate(", ")")

    drawn = drawn_boxes(svg)
    expect drawn.filter(box => box.is_object).map(box => box.name).sorted()
      == story.snapshots[step].objects.keys().sorted()
    for index, box in drawn {
      corner = (box.rect.x, box.rect.y)
      expect corners.get_or_insert((box.is_object, box.name), corner) == corner
      expect not drawn[..index].any(other => overlap(box.rect, other.rect))
      expect box.rect.x >= 0 and box.rect.right() < number(svg, "width")
      expect box.rect.y >= 0 and box.rect.bottom() < number(svg, "height")
    }
  }
}

fn differences(before: Fields, after: Fields) -> List<Text> {
  ["left", "next", "right"].filter_map(name => if before.get(name) != after.get(name) {
    copy name
  } else {
    none
  })
}

test "exactly the changed fields are highlighted" (changes: List<Change>) {
  story = stories.generated(changes)
  for step, svg in svgs(story) {
    drawn = drawn_boxes(svg)
    if step == 0 {
      expect drawn.all(box => box.highlighted.is_empty())
      continue
    }

    before = story.snapshots[step - 1]
    after = story.snapshots[step]
    expect drawn.filter(box => not box.is_object).flat_map(box => box.highlighted).sorted()
      == differences(before.variables, after.variables)
    for box in drawn.filter(box => box.is_object) {
      if before.objects.get(box.name) is some(earlier) {
        expect box.highlighted.sorted()
          == differences(earlier.fields, after.objects[box.name].fields)
      } else {
        expect box.highlighted.is_empty()
      }
    }
  }
}

test "lost objects are marked until they're found again" {
  pictures =
    svgs(stories.written(["p>a a.n>b b.n>", "p>a a.n> b.n>", "p>a a.n> b.n>", "p>b a.n> b.n>"]))
  expect pictures.map(
    svg => drawn_boxes(svg).filter(box => box.is_lost).map(box => box.name).join("")
  ) == ["", "b", "b", "a"]
}

test "a frame says which step it is, and what's in it" {
  var story = stories.written(["p>a a.l>b a.r>c b.l> c.l>", "p>a a.l>b a.r>b b.l> c.l>"])
  story.title = "Bug 7"
  story.snapshots[1].label = "after rotate()"
  [first, second] = svgs(story) else panic("there are two steps")
  expect [">Bug 7<", ">Step 1 of 2<", ">tree of 3<", "object tree"].all(
    words => first.contains(words)
  )
  expect [">Step 2 of 2: after rotate()<", ">graph of 2<", ">1 change, 1 unreachable<"].all(
    words => second.contains(words)
  )
  expect not second.contains(">tree") and not second.contains("object tree")
}

test "a debuggee's text can't become markup" {
  svg = svgs(stories.written(["a.<i>=<script>&\u{1} a:</svg>"]))[0]
  expect svg.contains("&lt;script&gt;&amp;") and svg.count("</svg>") == 1
  expect not svg.contains("<script") and not svg.contains("<i>") and not svg.contains("\u{1}")
}

data DrawnArrow { is_changed: Bool, points: List<(Int, Int)> }

fn point(text: Str) -> (Int, Int) {
  [x, y] = text.split(',').filter_map(part => part.to_int()) else panic("it isn't a point")
  (x, y)
}

// The points are the start, the corners and the tip.
fn drawn_arrows(svg: Str) -> List<DrawnArrow> {
  svg.lines().filter(line => line.starts_with(`<g class="arrow`)).map(line => DrawnArrow {
    is_changed: line.contains("changed"),
    points: between(line, ` d="`, `"`).words().filter_map(word => {
      if word[0] is 'M' | 'Q' { point(word[1..]) } else { none }
    }) + [point(between(line, `points="`, " "))],
  })
}

fn segments(arrow: DrawnArrow) -> List<Rect> {
  List.filled_by(arrow.points.size - 1, at => {
    (x, y) = arrow.points[at]
    (next_x, next_y) = arrow.points[at + 1]
    Rect {
      x: min(x, next_x),
      y: min(y, next_y),
      width: (x - next_x).abs(),
      height: (y - next_y).abs(),
    }
  })
}

fn box_at(drawn: [DrawnBox], point: (Int, Int)) -> DrawnBox {
  dot = Rect { x: point.0, y: point.1, width: 0, height: 0 }
  drawn.first_where(box => overlap(box.rect, dot)) else panic("an arrow ends at no box")
}

// Each arrow as the picture shows it, such as "a.next>b", with a ! if it's highlighted.
fn pointers_shown(svg: Str, snapshot: Snapshot) -> List<Text> {
  drawn = drawn_boxes(svg)
  drawn_arrows(svg).map(arrow => {
    source = box_at(drawn, arrow.points[0])
    target = box_at(drawn, arrow.points[arrow.points.size - 1])
    expect target.is_object
    var from = copy source.name
    if source.is_object {
      line = (arrow.points[0].1 - source.rect.y - stages.header_height) / stages.line_height
      from += ".{snapshot.objects[source.name].fields.key_at(line)}"
    }

    "{from}>{target.name}{if arrow.is_changed { "!" } else { "" }}"
  })
}

fn pointers_listed(prefix: Str, before: Fields, after: Fields, snapshot: Snapshot) -> List<Text> {
  after.filter_map((name, value) => {
    :pointer(id) = value else return none
    if not snapshot.objects.has(id) { return none }
    "{prefix}{name}>{id}{if before.get(name) != value { "!" } else { "" }}"
  })
}

test "each pointer has one arrow, from its field to its target" (changes: List<Change>) {
  story = stories.generated(changes)
  for step, svg in svgs(story) {
    before = story.snapshots[max(step - 1, 0)]
    after = story.snapshots[step]
    var expected = pointers_listed("", before.variables, after.variables, after)
    for id, object in after.objects {
      expected += pointers_listed(
        "{id}.",
        (before.objects.get(id) else object).fields,
        object.fields,
        after,
      )
    }

    expect pointers_shown(svg, after).sorted() == expected.sorted()
  }
}

fn run_together(a: Rect, b: Rect) -> Bool { overlap(a, b) and (a.width == 0) == (b.width == 0) }

fn expect_clear_arrows(story: Story) {
  for svg in svgs(story) {
    insides = drawn_boxes(svg).map(box => {
      Rect {
        x: box.rect.x + 1,
        y: box.rect.y + 1,
        width: box.rect.width - 2,
        height: box.rect.height - 2,
      }
    })

    drawn = drawn_arrows(svg)
    for index, arrow in drawn {
      // Arrows may only join if they end at the same point, since nobody can then be misled.
      others = drawn[..index]
        .filter(other => other.points.last() != arrow.points.last())
        .flat_map(other => segments(other))
      for piece in segments(arrow) {
        expect piece.width == 0 or piece.height == 0
        expect piece.x >= 0 and piece.right() < number(svg, "width")
        expect not insides.any(inside => overlap(inside, piece))
        expect not others.any(other => run_together(piece, other))
      }
    }
  }
}

test "arrows cross no box, and don't run on top of each other" (changes: List<Change>) {
  expect_clear_arrows(stories.generated(changes))
}

test "arrows stay apart where two rows want the same lanes" {
  expect_clear_arrows(stories.written(["d.right>e e.left>e e.right>c c.next>e c.right>e b.next>c"]))
}

test "arrows stay clear around a hub, and in a dense graph" {
  hub = List.filled_by(60, n => "n{n}.next>n{n + 1} n{n}.owner>hub").join(" ")
  dense = List.filled_by(90, n => "n{n / 3}.f{n % 3}>n{n * n % 29}").join(" ")
  expect_clear_arrows(stories.written([each("hub:List {hub}", dense)]))
}
