// These tests read the finished SVG, and compare it with the snapshots.
import random { Rng }
import ./drawings { Drawing, svgs }
import ./heaps { Heap }
import ./rules
import ./sessions { Kind, Recipe }
import ./snapshots { Story }
import ./stories { Change }

fn expect_rules(story: Story) { rules.expect_all(story, drawings.of_story(story)) }

test "the pictures of a small heap keep every rule" (changes: List<Change>) {
  expect_rules(stories.generated(changes))
}

// The pictures are drawn from the JSON, and compared with heaps that the parser never saw.
fn expect_session(recipe: Recipe) {
  session = sessions.generated(recipe)
  title = session[1].label
  drawn = drawings.of_story(snapshots.parse(heaps.to_json(title, session)))
  rules.expect_all(Story { title, snapshots: session.map(heap => heap.snapshot()) }, drawn)
  for step, drawing in drawn { expect_removed_names_gone(drawing, session, step) }

  expect drawn[0].captions[2].shown == "{recipe.kind.shape} of {recipe.size}"
}

// This looks at the heap itself, and not at the fields that it's flattened to.
fn expect_removed_names_gone(drawing: Drawing, session: [Heap], step: Int) {
  for box in drawing.boxes {
    heap = session[if box.classes.has("freed") { step - 1 } else { step }]
    present = heaps.names(if box.is_object { heap.nodes[box.name].members } else { heap.variables })
    for field in box.fields {
      expect field.marks.has("removed") == (not present.has(field.whole_name()))
    }
  }
}

test "the pictures of a debugging session keep every rule" (recipe: Recipe) {
  expect_session(recipe)
}

test "they do for the largest of each kind, and where rows wrap and rings fold" {
  size = each(7, 24, 25, 70)
  is_busy = size != 24
  expect_session(Recipe {
    kind: each(Kind.all),
    size,
    has_header: is_busy,
    has_payloads: is_busy,
    is_wordy: is_busy,
  })
}

test "lost objects are marked until they're found again" {
  story = stories.written(["p>a a.n>b b.n>", "p>a a.n> b.n>", "p>a a.n> b.n>", "p>b a.n> b.n>"])
  expect drawings.of_story(story).map(drawing => {
    drawing.boxes.filter(box => box.classes.has("unreachable")).map(box => box.name).join("")
  }) == ["", "b", "b", "a"]
}

test "a picture shows each value, and what's new, removed, dangling or freed" {
  story = stories.written(["p>a q>b a.n=1 a.old=2 a.to>b b.n=1", "p>a a.n=5 a.to>b a.up>c c.to>"])
  expect_rules(story)
  expect drawings.of_story(story)[1].boxes
      .map(box => { box.labels().map(label => label.shown).join(" ") })
    == [
      "p → a",
      "q removed",
      "Node chain a n 5 to dangling → b up → c old removed",
      "Node c new to null",
      "Node b freed n 1",
    ]
}

// The words in each step's gray boxes, in pictures that keep every rule.
fn gray_words(steps: [Text]) -> List<Text> {
  story = stories.written(steps)
  expect_rules(story)
  drawings.of_story(story).map(drawing => {
    drawing.freed().map(box => box.labels().map(label => label.shown).join(" ")).join("; ")
  })
}

const three_nodes = "head>a a.next>b b.next>c c.next>"

test "a freed object is shown for one step, each time that it's freed" {
  cut = "head>a cur>c a.next>b b.next>c"
  expect gray_words(["cur>c {three_nodes}", cut, cut]) == ["", "Node c freed next null", ""]
  expect gray_words(["p>a a.state=1", "p>a", "p>a a.state=0", "p>a"])
    == ["", "Node a freed state 1", "", "Node a freed state 0"]
}

test "a gray box's pointers don't dangle, have no arrows and keep nothing reachable" {
  expect gray_words([three_nodes, "head> b.next>c c.next>"])[1] == "Node a freed next → b"
  expect gray_words([three_nodes, "head>"])[1]
    == "Node a freed next → b; Node b freed next → c; Node c freed next null"
  expect gray_words(["a.own>a a.to>gone", ""])[1] == "Node a freed own → a to → gone"
}

test "a gray box keeps none of the marks of the step before" {
  expect gray_words(["p>a a:Job a.state=1 a.owner=ann", "p> a:Buffer a.state=2 b:Job", "p>"])[2]
    == "Buffer a freed state 2; Job b freed"
}

test "a story that frees nothing has no trace of the gray box, even in its style sheet" {
  story = stories.written([three_nodes, "{three_nodes} a.next>gone x.next>"])
  expect svgs(story).all(svg => not svg.contains("freed") and svg.count("<style>") == 1)
}

test "a box with a long id has room to say that it's freed" {
  id = "x".repeat(each(1..=45))
  expect_rules(stories.written(["p>{id} {id}:T", ""]))
}

test "an arrow goes around a gray box, and so does one to a node that replaces it" {
  after = each("head>a a.next>c c.next>", "head>a a.next>x x.next>c c.next>")
  expect gray_words([three_nodes, after])[1] == "Node b freed next → c"
}

test "text loses its middle at 41 columns in a box and 101 in the heading, and gets a tooltip" {
  extra = each(0, 1)
  long = "<" + "x".repeat(38 + extra) + "&"
  var story = stories.written(["{long}=1 {long}:{long} {long}.{long}={long}"])
  story.title = "t".repeat(100 + extra)
  expect_rules(story)
  drawing = drawings.of_story(story)[0]
  expect drawing.objects()[0].labels().count(label => label.tooltip is not none)
    == if extra == 1 { 4 } else { 0 }
  expect (drawing.captions[0].tooltip is not none) == (extra == 1)
}

test "a frame says which step it is, and what's in it" {
  var story = stories.written(["p>a a.l>b a.r>c b.l> c.l>", "p>a a.l>b a.r>b b.l> c.l>"])
  story.title = "Bug 7"
  story.snapshots[1].label = "after rotate()"
  [first, second] = svgs(story) else panic("there are two steps")
  expect [">Bug 7<", ">Step 1 of 2<", ">tree of 3<", "object tree"].all(
    words => first.contains(words)
  )
  expect [">Step 2 of 2: after rotate()<", ">graph of 2<", ">1 change, 1 unreachable<"].all(
    words => second.contains(words)
  )
  expect not second.contains(">tree") and not second.contains("object tree")
}

test "the rules hold however five pointers join three nodes" {
  ends = ["", "a", "b", "c"]
  from_a = "a.l>{each(ends)} a.r>{each(ends)}"
  for rest in 0..64 {
    expect_rules(stories.written([
      "p>a {from_a} b.l>{ends[rest % 4]} b.r>{ends[rest / 4 % 4]} c.l>{ends[rest / 16]}",
    ]))
  }
}

test "a debuggee's text can't become markup" {
  svg = svgs(stories.written(["a.<i>=<script>&\u{1} a:</svg>"]))[0]
  expect svg.contains("&lt;script&gt;&amp;") and svg.count("</svg>") == 1
  expect not svg.contains("<script") and not svg.contains("<i>") and not svg.contains("\u{1}")
}

test "arrows stay apart where two rows want the same lanes" {
  expect_rules(stories.written(["d.right>e e.left>e e.right>c c.next>e c.right>e b.next>c"]))
}

test "arrows stay clear around a hub, and in a dense graph" {
  hub = List.filled_by(60, n => "n{n}.next>n{n + 1} n{n}.owner>hub").join(" ")
  dense = List.filled_by(90, n => "n{n / 3}.f{n % 3}>n{n * n % 29}").join(" ")
  expect_rules(stories.written([each("hub:List {hub}", dense)]))
}

// An object's pointers, as runs of a target and how many fields in a row point to it.
fn fan(id: Str, runs: [(Text, Int)]) -> Text {
  targets = runs.flat_map(((target, count)) => List.filled(count, target))
  List.filled_by(targets.size, at => "{id}.f{at}>{targets[at]}").join(" ")
}

test "an arrow gets a port of its own, even where others fill every lane below its target" {
  words = [
    "v0>n10 n0.f0>n6 n1.f0>n5",
    fan("n2", [("n1", 1), ("n3", 31)]),
    fan("n3", [("n5", 5), ("n0", 1), ("n5", 17), ("n8", 1), ("n9", 1)]),
    fan("n5", [("n7", 1), ("n5", 11)]),
    "n6.f0>n2 n7:Node n8:Node n9:Node n10.f0>n1",
  ]
  expect_rules(stories.written([words.join(" ")]))
}

type Few = Int where 1 <= it <= 12

// A few objects and variables, with so many pointers that the lanes beside the boxes run out.
fn crowded(count: Few, seed: u32) -> Story {
  var rng = random.new(seed), words = List<Text>()
  for source in 0..count {
    words.push("n{source}:T{rng.below(2)}")
    favorite = rng.below(count)
    for field in 0..[1, 2, 12, 40][rng.below(4)] {
      target = if rng.chance(0.5) { favorite } else { rng.below(count) }
      words.push("n{source}.f{field}>n{target}")
    }
  }

  for variable in 0..rng.below(12) { words.push("v{variable}>n{rng.below(count)}") }

  moves = List.filled_by(6, variable => "v{variable}>n{rng.below(count)}")
  stories.written([words.join(" "), (words + moves).join(" ")])
}

test "arrows stay clear where boxes have dozens of pointers" (count: Few, seed: u32) {
  expect_rules(crowded(count, seed))
}

type Steps = Int where 10 <= it <= 40

test "boxes that reuse a place never meet, as a queue creeps along" (steps: Steps, seed: u32) {
  var rng = random.new(seed), snapshots = List<Text>(), first = 0, last = 0

  // As with an allocator, an id may come back.
  ids = rng.between(12, 60)
  for _ in 0..steps {
    last += rng.below(3)
    first = (first + rng.below(3)).clamp(last - 10, last)
    nodes =
      List.filled_by(last - first, at => "n{(first + at) % ids}.next>n{(first + at + 1) % ids}")
    snapshots.push("head>n{first % ids} {nodes.join(" ")} n{last % ids}.next>")
  }

  expect_rules(stories.written(snapshots))
}

test "text that can't be printed is replaced, and the picture is still XML" {
  odd = each("\u{0}", "\n", "\u{1B}", "\u{202E}", "\u{FFFF}")
  text = "a{odd}b"
  object = snapshots.Object { type_name: text, fields: Map.of_pairs([(text, :literal(text))]) }
  snapshot = snapshots.Snapshot {
    label: text,
    variables: Map.of_pairs([(text, :pointer(text))]),
    objects: Map.of_pairs([(text, object)]),
  }

  drawing = drawings.of_story(Story { title: text, snapshots: [snapshot] })[0]
  labels = drawing.captions[..2] + drawing.boxes.flat_map(box => box.labels())
  expect labels.size == 8 and labels.all(label => label.shown.ends_with("a\u{FFFD}b"))
}

test "a field, a variable and a type may have no name" {
  expect_rules(snapshots.parse(`
    {"snapshots":[
    {"variables":{"":{"ref":1}},"objects":[{"id":1,"type":"","fields":{"":null}}]},
    {"variables":{},"objects":[{"id":1,"type":"","fields":{"":{"ref":1}}}]}]}
    `))
}

test "an array that gets its first item isn't shown as removed, nor a null that becomes a record" {
  story = snapshots.parse(`
    {"snapshots":[
    {"variables":{"stack":[]},"objects":[{"id":1,"fields":{"children":[],"at":null}}]},
    {"variables":{"stack":[7]},"objects":[{"id":1,"fields":{"children":[7],"at":{"x":7}}}]}]}
    `)
  drawing = drawings.of_story(story)[1]
  expect drawing.boxes.flat_map(box => box.fields.map(field => copy field.whole_name()))
    == ["stack[0]", "children[0]", "at.x"]
  expect drawing.captions.any(label => label.shown == "3 changes, 1 unreachable")
}

// How a debugger lists a binary tree's two child fields.
type Listing = left_first | right_first | any_order

// A search tree of the keys from `low` to `high`. Returns its root's id, which is empty for none.
fn grow(edit children: Map<Text, (Text, Text)>, low: Int, high: Int, edit rng: Rng) -> Text {
  if low > high { return "" }

  // The root has two children, so it's no chain.
  key = if children.is_empty() { rng.between(low + 1, high - 1) } else { rng.between(low, high) }
  children["{key}"] = ("", "")
  left = grow(edit children, low, key - 1, edit rng)
  right = grow(edit children, key + 1, high, edit rng)
  children["{key}"] = (left, right)
  "{key}"
}

test "a search tree's keys are in order from left to right, however it's listed" (
  size: sessions.NodeCount,
  listing: Listing,
  omits_nulls: Bool,
  seed: u32,
) {
  var rng = random.new(seed), children = Map<Text, (Text, Text)>()
  root = grow(edit children, 1, size, edit rng)

  // Names that don't say their side can only be told by their order.
  names = [("left", "right"), ("_M_left", "_M_right"), ("LeftChild", "RightChild"), ("lo", "hi")]
  (left, right) = names[rng.below(if listing == :left_first { 4 } else { 3 })]
  var nodes = children.map((id, pair) => {
    var fields: List<Text> = ["{id}.{left}>{pair.0}", "{id}.{right}>{pair.1}"]
    if listing == :right_first or (listing == :any_order and rng.chance(0.5)) { fields.reverse() }
    if omits_nulls { fields.retain(field => not field.ends_with(">")) }
    "{id}:Node {fields.join(" ")}"
  })

  rng.shuffle(edit nodes)
  boxes = drawings.of_story(stories.written(["root>{root} {nodes.join(" ")}"]))[0].objects()
  expect boxes.sorted_by(box => box.rect.x + box.rect.width / 2).map(box => box.name)
    == List.filled_by(size, index => "{index + 1}")
}

test "just a change between two given types is marked, however long they are" {
  types: List<Text?> = [none, "", "object", "A", "日本語".repeat(9), "<" + "x".repeat(38) + "&"]
  var story = stories.written(["p>a a.n=1", each("p>a a.n=1", "p> a.n=2"), "p>a a.n=1"])
  story.snapshots[0].objects["a"].type_name = each(types)
  story.snapshots[1].objects["a"].type_name = each(types)
  expect_rules(story)
}

fn fits_a_report(story: Story) -> Bool {
  page = drawings.of_story(story, :folded([]))[0].page
  page.width <= 1600 and page.height <= 1000
}

// A search tree of the keys from 1 to `size`, as `stories.written` reads it.
fn search_tree(size: Int, edit rng: Rng) -> Text {
  var children = Map<Text, (Text, Text)>()
  root = grow(edit children, 1, size, edit rng)
  nodes = children.map((id, pair) => "{id}.key={id} {id}.left>{pair.0} {id}.right>{pair.1}")
  "root>{root} {nodes.join(" ")}"
}

test "a folded search tree runs from the top down, with its keys in order" (
  size: sessions.NodeCount,
  seed: u32,
) {
  var rng = random.new(seed)
  tree = search_tree(size, edit rng)
  changes = List.filled_by(3, _ => "{rng.between(1, size)}.key=0").join(" ")
  board = storyboards.Storyboard(stories.written([tree, "{tree} {changes}"]), :folded([]))
  frame = board.shown[0]
  rects = Map.of(frame.cards.keys(), id => (id, board.stage.rect(:object(id), frame)))

  // Parents are listed first, so a fold goes by the key of its topmost node.
  expect rects.keys().sorted_by(id => rects[id].x + rects[id].width / 2)
    == rects.keys().sorted_by(id => id.to_int() else panic("an id is a key"))
  for id, card in frame.cards {
    for _, line in card.lines {
      expect frame.arrow_ends(line).all(child => rects[child].y > rects[id].bottom())
    }
  }
}

test "one change in a list of 300, a search tree of 200 or an array of 500 fits a bug report" {
  list =
    "head>n0 {List.filled_by(299, n => "n{n}.value={n} n{n}.next>n{n + 1}").join(" ")} n299.next>"
  expect fits_a_report(stories.written([list, "{list} n150.next>n152"]))

  var rng = random.new(each(0..5))
  tree = search_tree(200, edit rng)
  expect fits_a_report(stories.written([tree, "{tree} {rng.between(1, 200)}.key=0"]))
  expect fits_a_report(stories.written([tree, "{tree} 1.left>x x.key=0 x.left> x.right>"]))

  arrays = [250, -1].map(middle => {
    items = List.filled_by(500, at => heaps.Datum.number(if at == 250 { middle } else { at }))
    members: heaps.Members = Map.of_pairs([("data", heaps.Datum.array(items))])
    Heap {
      variables: members,
      nodes: Map.of_pairs([("v", heaps.Node { type_name: "Vec", members })]),
    }
  })

  expect fits_a_report(snapshots.parse(heaps.to_json("", arrays)))
}
