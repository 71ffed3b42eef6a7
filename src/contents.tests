// Checks that a picture's words and marks are true of its snapshot. What to expect is worked out
// from the snapshots alone, and not by the program's own comparison or wording.
import unicode
import ./drawings { Drawing, DrawnBox, DrawnField, Label }
import ./snapshots { Fields, Object, Snapshot, Story }

pub fn expect_true_to(drawing: Drawing, story: Story, step: Int) {
  before = story.snapshots[max(step - 1, 0)]
  after = story.snapshots[step]
  reachable = reachable_ids(after)

  variables = drawing.variables()
  expect variables.all(box => box.fields.map(field => copy field.whole_name()) == [box.name])
  expect variables.flat_map(box => box.fields.map(field => seen(field)))
    == expected_lines(before.variables, after.variables, after)

  for box in drawing.objects() {
    object = after.objects[box.name]
    earlier = before.objects.get(box.name)
    expect box.fields.map(field => seen(field))
      == expected_lines((earlier else object).fields, object.fields, after)
    expect header(box, "id") == box.name and header(box, "type") == expected_type(object)

    types = [earlier?.type_name else "", object.type_name else ""]
    is_retyped = types[0] != types[1] and not types.has("")
    expect (box.highlight is not none) == is_retyped and box.classes.has("retyped") == is_retyped

    is_lost = not reachable.has(box.name)
    expect box.classes.has("unreachable") == is_lost
    expect header(box, "status")
      == if is_retyped {
        "was {types[0]}{if is_lost { ", unreachable" } else { "" }}"
      } else {
        status(is_new: earlier is none, is_lost: is_lost)
      }
  }

  for box in drawing.boxes {
    for label in box.labels() { expect_shortened(label, 40) }
  }

  expect_gray_boxes(drawing, before, after)
  expect_heading(drawing, story, step)
  expect_freed_key(drawing, story)
  expect_true_trees(drawing, after)
  expect_census(drawing)
}

// Goes over every object again until nothing more is found.
pub fn reachable_ids(snapshot: Snapshot) -> Set<Text> {
  var found = Set.of(targets(snapshot.variables, snapshot))
  loop {
    count = found.size
    for id, object in snapshot.objects {
      if found.has(id) { found.extend(targets(object.fields, snapshot)) }
    }

    if found.size == count { return found }
  }
}

pub fn targets(fields: Fields, snapshot: Snapshot) -> List<Text> {
  fields.values().filter_map(value => {
    if value is :pointer(id) and snapshot.objects.has(id) { copy id } else { none }
  })
}

data Line { name: Text, value: Text, marks: List<Text> }

fn seen(field: DrawnField) -> Line {
  Line { name: field.whole_name(), value: field.value.whole(), marks: field.marks }
}

// The fields that are there come in the order of their listing, and then those that were removed.
fn expected_lines(before: Fields, after: Fields, heap: Snapshot) -> List<Line> {
  present = after.filter_map((name, value) => {
    marks: List<Text> = if before.get(name) == value { [] } else { ["changed"] }
    match value {
      :null => Line { name, value: "null", marks }
      :literal(text) => Line { name, value: text, marks }
      :pointer(id) if heap.objects.has(id) => Line { name, value: "→ {id}", marks }
      :pointer(id) => Line { name, value: "dangling → {id}", marks: marks + ["dangling"] }
      :parts => none
    }
  })

  removed = before.keys().filter(name => not after.has(name) and before[name] != :parts)
  present + removed.map(name => Line { name, value: "removed", marks: ["changed", "removed"] })
}

fn expected_type(object: Object) -> Text {
  given = object.type_name else ""
  if given == "" { "object" } else { given }
}

// Each freed object has one, with what it held in the step before, and no mark but `freed`.
fn expect_gray_boxes(drawing: Drawing, before: Snapshot, after: Snapshot) {
  expect drawing.freed().map(box => box.name).sorted()
    == before.objects.keys().filter(id => not after.objects.has(id)).sorted()
  for box in drawing.freed() {
    object = before.objects[box.name]
    expect box.classes == ["object", "freed"] and box.highlight is none
    expect header(box, "id") == box.name and header(box, "type") == expected_type(object)
    expect header(box, "status") == "freed" and header(box, "tag") == ""
    expect box.fields.all(field => field.highlight is none)
    expect box.fields.map(field => seen(field)) == object.fields.filter_map((name, value) => {
      match value {
        :null => Line { name, value: "null", marks: [] }
        :literal(text) => Line { name, value: text, marks: [] }
        :pointer(id) => Line { name, value: "→ {id}", marks: [] }
        :parts => none
      }
    })
  }
}

fn header(box: DrawnBox, class: Str) -> Str { box.header.get(class)?.whole() else "" }

table status(is_new: Bool, is_lost: Bool) -> Str {
  false | false => ""
  true  | false => "new"
  false | true  => "unreachable"
  true  | true  => "new, unreachable"
}

// Text is shown whole if it fits. If not, both of its ends are, and the tooltip has all of it.
fn expect_shortened(label: Label, columns: Int) {
  expect unicode.display_width(label.shown) <= columns
  whole = label.tooltip else return
  expect unicode.display_width(whole) > columns
  (start, some(end)) = label.shown.cut_text("…") else panic("nothing shows that text is left out")
  expect whole.starts_with(start) and whole.ends_with(end)
  expect min(unicode.display_width(start), unicode.display_width(end)) >= columns / 2 - 2
}

fn expect_heading(drawing: Drawing, story: Story, step: Int) {
  words = drawing.captions.map(label => copy label.whole())
  label = story.snapshots[step].label
  expect words[0] == if story.title == "" { "Memory snapshots" } else { story.title }
  expect words[1]
    == "Step {step + 1} of {story.snapshots.size}{if label == "" { "" } else { ": {label}" }}"
  for caption in drawing.captions { expect_shortened(caption, 100) }

  // The boxes have been checked, so the counts only have to agree with them.
  marks = drawing.boxes.flat_map(box => box.fields.flat_map(field => field.marks))
  changes = marks.count(mark => mark == "changed")
  earlier_ids = story.snapshots[max(step - 1, 0)].objects.keys()
  var events = "{changes} {if changes == 1 { "change" } else { "changes" }}"
  for (word, count) in [
    ("new", drawing.boxes.count(box => header(box, "status").starts_with("new"))),
    ("freed", earlier_ids.count(id => not story.snapshots[step].objects.has(id))),
    ("retyped", drawing.boxes.count(box => box.highlight is not none)),
    ("unreachable", drawing.boxes.count(box => box.classes.has("unreachable"))),
    ("dangling", marks.count(mark => mark == "dangling")),
  ] {
    if count > 0 { events += ", {count} {word}" }
  }

  expect words.has(events)
}

fn expect_freed_key(drawing: Drawing, story: Story) {
  var has_freed = false
  for step in 1..story.snapshots.size {
    after = story.snapshots[step]
    if story.snapshots[step - 1].objects.any((id, _) => not after.objects.has(id)) {
      has_freed = true
    }
  }

  last = drawing.captions[drawing.captions.size - 1]
  expect last.shown
    == if has_freed { "freed in this step (last values)" } else { "no variable leads here" }
  expect last.at.x + last.shown.size * 8 < drawing.page.width
}

// Following every pointer from a box that's tagged as a tree meets nothing twice, and nothing else
// has a tree's color.
fn expect_true_trees(drawing: Drawing, snapshot: Snapshot) {
  var in_trees = Set<Text>()
  for root in drawing.objects().filter(box => header(box, "tag") == "tree") {
    var met: List<Text> = [root.name], done = 0
    while done < met.size {
      for target in targets(snapshot.objects[met[done]].fields, snapshot) {
        expect not met.has(target)
        met.push(target)
      }

      done += 1
    }

    in_trees.extend(met)
  }

  colored = Set.of(drawing.objects().filter(box => box.classes.has("tree")).map(box => box.name))
  expect in_trees.has_all(colored)

  // Nor does a tree's node have two parents of its own type, unless one of them has been dropped.
  reachable = reachable_ids(snapshot)
  var children = Set<Text>()
  for id, object in snapshot.objects {
    for child in targets(object.fields, snapshot).filter(child => colored.has(child)) {
      if snapshot.objects[child].type_name != object.type_name { continue }
      if reachable.has(child) != reachable.has(id) { continue }

      expect colored.has(id) and not children.has(child)
      children.add(child)
    }
  }
}

// The heading names a shape exactly if some box is tagged with it, and counts what has its color.
fn expect_census(drawing: Drawing) {
  for shape in ["chain", "ring", "tree", "graph"] {
    members = drawing.objects().filter(box => box.classes.has(shape))
    count = drawing.objects().count(box => header(box, "tag") == shape)
    expect members.count(box => header(box, "tag") == shape) == count
    expect members.is_empty() == (count == 0)
    expected: List<Text> = match count {
      0 => []
      1 => ["{shape} of {members.size}"]
      else => ["{count} {shape}s"]
    }

    expect drawing.captions[2..].map(label => label.shown).filter(words => words.contains(shape))
      == expected
  }
}
