// The other tests take a class for a mark. These check that style.html makes each one look like it.
import ./drawings
import ./elements { Element }
import ./stories

// Such as `g.key.changed`, or `.header`.
fn matches(simple: Str, element: Element) -> Bool {
  parts = simple.split('.').list()
  (parts[0] == "" or parts[0] == element.tag) and parts[1..].all(class => element.has_class(class))
}

// `path` leads from the root to the element. The style sheet only has selectors of descendants.
fn selects(selector: Str, path: [Element]) -> Bool {
  var wanted = selector.words().list()
  if not matches(wanted.pop() else "", path[path.size - 1]) { return false }
  for ancestor in path[..path.size - 1].reversed() {
    if wanted.last() is some(simple) and matches(simple, ancestor) { _ = wanted.pop() }
  }

  wanted.is_empty()
}

// As in a browser, the rule with the most classes wins, and then the last.
fn look(path: [Element], property: Str) -> Text {
  var value = "", most_classes = 0
  sheet = path[0].with_tag("style").map(style => style.text).join("")
  for rule in sheet.split('}') {
    (selectors, some(body)) = rule.cut('{') else continue
    declared = body.split(';').filter_map(entry => entry.trim().strip_prefix("{property}: ")).last()
      else continue
    for selector in selectors.split(',') {
      if selects(selector, path) and selector.count(".") >= most_classes {
        value = declared
        most_classes = selector.count(".")
      }
    }
  }

  value
}

fn paths_below(path: [Element]) -> List<List<Element>> {
  [copy path] + path[path.size - 1].children.flat_map(child => paths_below(path + [child]))
}

// Every element of a picture that has each mark, and each shape both reachable and not.
fn sample() -> List<List<Element>> {
  shapes = "#1.n>#2 #2.n> #3.n>#3 #4.l>#5 #4.r>#6 #5.l> #6.l> #7.l>#9 #7.r>#9 #9.l> #8.n>gone"
  heap = "{shapes.replace("#", "a")} {shapes.replace("#", "z")}"
  held = "c>a1 r>a3 t>a4 g>a7 l>a8"
  story = stories.written([
    "{held} p>a1 q>a1 {heap} z8.old=1 z8.x> f.n=1",
    "{held} p>a2 {heap} z8.x>gone a8:Other z8:Other",
  ])
  paths_below([elements.parse(drawings.svgs(story)[1])])
}

// The values that the property has, on all that the selector picks.
fn looks(paths: [List<Element>], selector: Str, property: Str) -> Set<Text> {
  picked = paths.filter(path => selects(selector, path))
  expect not picked.is_empty()
  Set.of(picked.map(path => look(path, property)))
}

// Whether what the selector picks all looks alike, and nothing else of its sort looks that way.
fn stands_out(paths: [List<Element>], selector: Str, among: Str, property: Str) -> Bool {
  marked = looks(paths, selector, property)
  others = looks(paths.filter(path => not selects(selector, path)), among, property)
  marked.size == 1 and not marked.has("") and not marked.has_any(others)
}

test "each mark looks like nothing else, and like its key in the legend" {
  paths = sample()
  expect stands_out(paths, ".unreachable .outline", ".outline", "stroke")
  expect stands_out(paths, ".unreachable .outline", ".outline", "stroke-dasharray")
  expect stands_out(paths, ".unreachable .header", ".header", "fill")
  expect stands_out(paths, ".freed .header", ".header", "fill")
  expect stands_out(paths, ".freed .body", "rect", "fill")
  expect stands_out(paths, ".freed .status", ".status", "fill")
  expect stands_out(paths, ".removed .name", "text", "text-decoration")
  expect stands_out(paths, ".dangling .value", ".value", "fill")
  expect stands_out(paths, ".retyped .type", ".type", "fill")
  expect stands_out(paths, ".arrow.changed", ".arrow", "color")
  expect stands_out(paths, ".highlight", ".body", "fill")
  expect looks(paths, ".highlight", "fill") == looks(paths, ".key.changed .header", "fill")
  expect looks(paths, ".object.freed .header", "fill") == looks(paths, ".key.freed .header", "fill")

  in_use = paths.filter(path => not path.any(element => element.has_class("unreachable")))
  for shape in ["chain", "ring", "tree", "graph"] {
    expect stands_out(in_use, ".{shape} .header", ".header", "fill")
  }
}

test "words are aligned as the boxes were measured, and outlines and arrows hide nothing" {
  paths = sample()
  for class in ["value", "status", "tag"] {
    expect looks(paths, ".{class}", "text-anchor").keys() == ["end"]
  }

  expect looks(paths, ".outline", "fill").keys() == ["none"]
  expect looks(paths, ".arrow path", "fill").keys() == ["none"]
  expect looks(paths, ".arrow path", "stroke").keys() == ["currentColor"]
}

test "a fold is red and dashed just in the steps where its objects are lost" {
  list = "a.n>b b.n>c c.n>d d.n>"
  strokes = drawings.svgs(stories.written(["p>a {list}", "p> {list}"]), :folded([])).map(svg => {
    paths = paths_below([elements.parse(svg)])
    ["stroke", "stroke-dasharray"].map(property => looks(paths, ".fold .outline", property).keys())
  })

  expect strokes == [[["#3b78c4"], [""]], [["#c81e1e"], ["6 4"]]]
}
