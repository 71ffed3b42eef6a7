// What a reader sees in a finished SVG. Nothing here looks at the snapshots or the plan.
import ./elements { Element, only }
import ./pictures
import ./snapshots { Story }
import ./stages { Rect }
import ./storyboards { Detail, Storyboard }

pub data Point { x: Int, y: Int }

// A piece of text. The point is on its baseline, at the end that it's aligned to.
pub data Label { shown: Text, tooltip: Text?, at: Point }

// `marks` has the classes that set the field apart, in order.
pub data DrawnField { name: Label?, value: Label, marks: List<Text>, highlight: Rect? }

// `header` has the labels above an object's fields, by their classes, and `highlight` is among
// those.
pub data DrawnBox {
  name: Text,
  is_object: Bool,
  classes: List<Text>,
  rect: Rect,
  header: Map<Text, Label>,
  highlight: Rect?,
  fields: List<DrawnField>,
}

// The points are the start, the corners and the tip.
pub data DrawnArrow { kind: Text, points: List<Point> }

// Boxes and arrows are measured from `origin`, and have `area` to stay in.
pub data Drawing {
  page: Rect,
  origin: Point,
  area: Rect,
  captions: List<Label>,
  boxes: List<DrawnBox>,
  arrows: List<DrawnArrow>,
}

pub fn Label.whole(self) -> Str { @tooltip else @shown }

// JSON allows an empty name, which has no label.
pub fn DrawnField.whole_name(self) -> Str { @name?.whole() else "" }

pub fn DrawnField.labels(self) -> List<Label> {
  if @name is some(name) { [name, @value] } else { [@value] }
}

pub fn DrawnBox.labels(self) -> List<Label> {
  @header.values() + @fields.flat_map(field => field.labels())
}

// The live objects, without the gray boxes of those that were freed.
pub fn Drawing.objects(self) -> List<DrawnBox> {
  @boxes.filter(box => box.is_object and not box.classes.has("freed"))
}

pub fn Drawing.freed(self) -> List<DrawnBox> { @boxes.filter(box => box.classes.has("freed")) }

pub fn Drawing.variables(self) -> List<DrawnBox> {
  @boxes.filter(box => box.classes.has("variable"))
}

pub fn Drawing.folds(self) -> List<DrawnBox> { @boxes.filter(box => box.classes.has("fold")) }

pub fn svgs(story: Story, detail: Detail = :whole) -> List<Text> {
  var drawn = List<Text>()
  pictures.draw_each(Storyboard(story, detail), (_, svg) => drawn.push(svg))
  drawn
}

pub fn of_story(story: Story, detail: Detail = :whole) -> List<Drawing> {
  svgs(story, detail).map(svg => read(svg))
}

pub fn read(svg: Str) -> Drawing {
  root = elements.parse(svg)
  page = Rect { x: 0, y: 0, width: root.number("width"), height: root.number("height") }
  expect root.attributes["viewBox"] == "0 0 {page.width} {page.height}"

  stage = only(root.children.filter(child => child.attributes.has("transform")))
  origin = read_point(stage.attributes["transform"].trim_prefix("translate(").trim_suffix(")"))
  [above, below] = root.with_class("rule").map(rule => read_rect(rule))
    else panic("the heading and the legend are ruled off")
  Drawing {
    page,
    origin,
    area: Rect {
      x: -origin.x,
      y: above.y - origin.y,
      width: page.width,
      height: below.y - above.y,
    },
    captions: root.children
      .flat_map(child => if child.has_class("key") { child.children } else { [child] })
      .filter_map(child => if child.tag == "text" { read_label(child) } else { none }),
    boxes: stage.children.filter(child => not child.has_class("arrow")).map(box => read_box(box)),
    arrows: stage.with_class("arrow").map(arrow => read_arrow(arrow)),
  }
}

fn read_point(text: Str) -> Point {
  [x, y] =
    text.replace(",", " ").words().filter_map(part => part.to_int()) else panic("it isn't a point")
  Point { x, y }
}

fn read_rect(element: Element) -> Rect {
  Rect {
    x: element.number("x"),
    y: element.number("y"),
    width: element.number("width"),
    height: element.number("height"),
  }
}

fn read_label(element: Element) -> Label {
  Label {
    shown: element.text,
    tooltip: element.with_tag("title").first()?.text,
    at: Point { x: element.number("x"), y: element.number("y") },
  }
}

fn read_box(element: Element) -> DrawnBox {
  rect = read_rect(only(element.with_class("body")))
  expect element.classes().count(class => class is "object" | "variable" | "fold") == 1

  // A fold is a stack of sheets, which together fill its box.
  outlines = element.with_class("outline").map(outline => read_rect(outline))
  expect outlines.size == if element.has_class("fold") { 3 } else { 1 }
  (back, front) = (outlines[0], outlines[outlines.size - 1])
  expect (front.x, back.y, back.right(), front.bottom())
    == (rect.x, rect.y, rect.right(), rect.bottom())
  DrawnBox {
    name: only(element.with_tag("title")).text,
    is_object: element.has_class("object"),
    classes: element.classes(),
    rect,
    header: Map.of(element.with_tag("text"), text => (text.attributes["class"], read_label(text))),
    highlight: element.with_class("highlight").first().map(found => read_rect(found)),
    fields: element.with_class("field").map(field => read_field(field)),
  }
}

fn read_field(element: Element) -> DrawnField {
  DrawnField {
    name: element.with_class("name").first().map(name => read_label(name)),
    value: read_label(only(element.with_class("value"))),
    marks: element.classes().filter(class => class != "field").sorted(),
    highlight: element.with_class("highlight").first().map(rect => read_rect(rect)),
  }
}

fn read_arrow(element: Element) -> DrawnArrow {
  commands = only(element.with_tag("path")).attributes["d"]
  head = only(element.with_tag("polygon")).attributes["points"]
  [tip, left, right] = head.words().map(word => read_point(word)) else panic("a head is a triangle")
  base = Point { x: (left.x + right.x) / 2, y: (left.y + right.y) / 2 }
  words = commands.words().list()
  expect words[words.size - 1] == "L{base.x},{base.y}" and left != right

  // A corner is rounded, so it's a curve's control point.
  points = words.filter_map(word => if word[0] is 'M' | 'Q' { read_point(word[1..]) } else { none })
  dot = only(element.with_tag("circle"))
  expect points[0] == Point { x: dot.number("cx"), y: dot.number("cy") }
  expect direction(base, tip) == direction(points[points.size - 1], tip)
  DrawnArrow { kind: element.classes()[1], points: points + [tip] }
}

fn direction(from: Point, to: Point) -> (Int, Int) {
  ((to.x - from.x).sign(), (to.y - from.y).sign())
}
