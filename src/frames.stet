// What each step shows: its snapshot, what has changed since the one before, and what's been lost.
part proofs/frames

import graph
import ./floor { Item }
import ./snapshots { Fields, Object, Snapshot, Story, Value }

// A field or a variable. One that has just been removed has no value, and is shown a last time. Few
// lines are folded, so that part is boxed.
pub data Line {
  value: Value?,
  is_changed: Bool,
  is_dangling: Bool = false,
  folded: Box<Folded>? = none,
}

pub spec fn Line.is_marked(self) -> Bool { @is_changed or @is_dangling }

pub type Lines = Map<Text, Line>

// In a folded frame, a pointer may lead into a fold, and a tally counts a run's items, or a fold's
// objects of one type.
pub type Folded = into_fold(Text) | tally(Tally)

// The name to show, and the ids of the cards that it has arrows to.
pub data Tally { name: Text, targets: List<Text> }

// An object that has a former type was retyped in this step, as when its address is reused. In a
// folded frame, a card may be a fold's, which has a count in place of a type.
pub data Card {
  type_name: Text,
  former_type: Text?,
  lines: Lines,
  is_new: Bool,
  is_reachable: Bool,
  is_fold: Bool = false,
}

// What a freed object last held, for its gray box. It isn't a card, so it has no marks or arrows,
// and is in no structure.
pub data Remains { type_name: Text, lines: Lines }

// Objects are keyed by their ids. `freed` has those that only the previous step had.
pub data Frame { label: Text, variables: Lines, cards: Map<Text, Card>, freed: Map<Text, Remains> }

// All that has a box in this frame.
pub fn Frame.items(self) -> List<Item> {
  claim every item: Item { result.has(item) == @shows(item) }

  @variables.map((name, _) => Item.variable(name))
    + @cards.map((id, _) => Item.object(id))
    + @freed.map((id, _) => Item.object(id))
}

pub spec fn Frame.shows(self, item: Item) -> Bool {
  match item {
    :variable(name) => @variables.has(name)
    :object(id) => @cards.has(id) or @freed.has(id)
  }
}

// The names in the order that the object lists them, if it has them all.
pub fn Card.order_of(self, names: Set<Text>) -> List<Text>? {
  listed = @lines.filter((name, line) => names.has(name) and line.value is not none).keys()
  if listed.size == names.size { listed } else { none }
}

// The id that the line points to, even if it dangles.
pub fn Line.pointee(self) -> Str? {
  if @value is some(:pointer(id)) { id } else { none }
}

// The id that the line points to, if that object is in this frame.
pub fn Frame.target(self, line: Line) -> Str? {
  id = try line.pointee()
  if @cards.has(id) { id } else { none }
}

// The ids of the cards that the line has arrows to.
pub fn Frame.arrow_ends(self, line: Line) -> List<Text> {
  match line.folded {
    none => if @target(line) is some(id) { [id] } else { [] }
    some(:into_fold(id)) => [id]
    some(:tally(tally)) => tally.targets
  }
}

pub fn of_story(story: Story) -> List<Frame> {
  claim are_frames_of(result, story)

  List.filled_by(
    story.snapshots.size,
    step => compare(story.snapshots[max(step - 1, 0)], story.snapshots[step]),
  )
}

// The first step is compared with itself, so nothing in it is new or changed.
pub spec fn are_frames_of(frames: [Frame], story: Story) -> Bool {
  frames.size == story.snapshots.size and every step, frame in frames {
    is_frame_of(frame, story.snapshots[if step == 0 { 0 } else { step - 1 }], story.snapshots[step])
  }
}

spec fn is_frame_of(frame: Frame, before: Snapshot, after: Snapshot) -> Bool {
  (every id: Text { frame.cards.has(id) == after.objects.has(id) })
    and shows_changes(frame.variables, before.variables, after.variables, after)
    and are_freed(frame.freed, before, after)
    and (every id, card in frame.cards { is_card_of(card, id, before, after) })
    and every id, card in frame.cards { card.is_reachable == is_led_to(id, after) }
}

// Some variable leads to the id, by a trail of pointers.
spec fn is_led_to(id: Text, snapshot: Snapshot) -> Bool {
  any trail: Trail { leads_to(trail.ids, id, snapshot) }
}

spec data Trail { ids: List<Text> }

spec fn leads_to(trail: [Text], id: Text, snapshot: Snapshot) -> Bool {
  trail.size > 0
    and points_to(snapshot.variables, trail[0])
    and trail[trail.size - 1] == id
    and every at in 1..trail.size {
      snapshot.objects.get(trail[at - 1]) is some(object) and points_to(object.fields, trail[at])
    }
}

spec fn points_to(fields: Fields, id: Text) -> Bool {
  any _, value in fields { value is :pointer(target) and target == id }
}

fn compare(before: Snapshot, after: Snapshot) -> Frame {
  claim is_frame_of(result, before, after)

  reachable = reachable_ids(after)
  var cards = Map<Text, Card>()
  for id, object in after.objects {
    earlier = before.objects.get(id)
    cards[id] = Card {
      type_name: object.shown_type(),
      former_type: former_type(earlier else object, object),
      lines: compare_fields((earlier else object).fields, object.fields, after),
      is_new: earlier is none,
      is_reachable: reachable.has(id),
    }
  }

  Frame {
    label: after.label,
    variables: compare_fields(before.variables, after.variables, after),
    cards,
    freed: freed_between(before, after),
  }
}

spec fn are_freed(freed: Map<Text, Remains>, before: Snapshot, after: Snapshot) -> Bool {
  (every id: Text {
    freed.has(id) == (before.objects.has(id) and not after.objects.has(id))
  })
    and every id, remains in freed {
      before.objects.get(id) is some(object) and are_remains_of(remains, object)
    }
}

// There's a line for each field that had one, with its value and no mark, and there are no others.
spec fn are_remains_of(remains: Remains, object: Object) -> Bool {
  is_type_of(remains.type_name, object)
    and (every name, value in object.fields { remains.lines.has(name) == (value is not :parts) })
    and every name, line in remains.lines {
      object.fields.get(name) is some(value) and line == Line { value, is_changed: false }
    }
}

fn freed_between(before: Snapshot, after: Snapshot) -> Map<Text, Remains> {
  claim are_freed(result, before, after)

  var freed = Map<Text, Remains>()
  for id, object in before.objects {
    if not after.objects.has(id) { freed[id] = remains_of(object) }
  }

  freed
}

fn remains_of(object: Object) -> Remains {
  claim are_remains_of(result, object)

  var lines = Map<Text, Line>()
  for name, value in object.fields {
    invariant every done, line in lines {
      object.fields.get(done) is some(held) and line == Line { value: held, is_changed: false }
    }

    if value is not :parts { lines[name] = Line { value, is_changed: false } }
  }

  Remains { type_name: object.shown_type(), lines }
}

fn former_type(before: Object, after: Object) -> Text? {
  former = try before.given_type()
  current = try after.given_type()
  if former == current { none } else { former }
}

// A new object has no earlier values, so neither its type nor any of its fields has changed.
spec fn is_card_of(card: Card, id: Text, before: Snapshot, after: Snapshot) -> Bool {
  object = after.objects.get(id) else return false
  earlier = before.objects.get(id) else object
  card.is_new == (not before.objects.has(id))
    and not card.is_fold
    and is_type_of(card.type_name, object)
    and shows_changes(card.lines, earlier.fields, object.fields, after)
    and if has_type(earlier) and has_type(object) and earlier.type_name != object.type_name {
      card.former_type == earlier.type_name
    } else {
      card.former_type is none
    }
}

spec fn has_type(object: Object) -> Bool { object.type_name is some(name) and name != "" }

// A box is never without a type.
spec fn is_type_of(shown: Text, object: Object) -> Bool {
  if has_type(object) { object.type_name == shown } else { shown == "object" }
}

// Every field has a line with its value, which is marked exactly if it was added, removed or
// altered, or if it points to an id that the later snapshot lacks. An array or a record that has
// parts is shown by their lines alone.
spec fn shows_changes(lines: Lines, before: Fields, after: Fields, later: Snapshot) -> Bool {
  every name: Text { lines.get(name) == line_for(name, before, after, later) }
}

spec fn line_for(name: Text, before: Fields, after: Fields, later: Snapshot) -> Line? {
  latest = if after.has(name) { after.get(name) } else { before.get(name) }
  if latest is none | some(:parts) { return none }
  Line {
    value: after.get(name),
    is_changed: before.get(name) != after.get(name),
    is_dangling: after.get(name) is some(:pointer(id)) and not later.objects.has(id),
  }
}

fn compare_fields(before: Fields, after: Fields, later: Snapshot) -> Lines {
  claim shows_changes(result, before, after, later)

  var lines = Map<Text, Line>()
  for name, value in after {
    invariant every other: Text {
      lines.get(other)
        == if after.has(other) and not _rest.has(other) {
          line_for(other, before, after, later)
        } else {
          none
        }
    }

    if value is not :parts {
      is_dangling = value is :pointer(id) and not later.objects.has(id)
      lines[name] = Line { value, is_changed: before.get(name) != value, is_dangling }
    }
  }

  for name, value in before {
    invariant every other: Text {
      lines.get(other)
        == if after.has(other) or not _rest.has(other) {
          line_for(other, before, after, later)
        } else {
          none
        }
    }

    if value is not :parts and not after.has(name) {
      lines[name] = Line { value: none, is_changed: true }
    }
  }

  lines
}

fn reachable_ids(snapshot: Snapshot) -> Set<Text> {
  claim every id: Text { result.has(id) == is_led_to(id, snapshot) }

  found = graph.reachable(pointees(snapshot.variables), id => {
    if snapshot.objects.get(id) is some(object) { pointees(object.fields) } else { [] }
  })

  prove has_no_way_out(found, snapshot)
  prove is_search(found.keys(), snapshot)
  prove every at in 0..found.size { is_led_to(found.keys()[at], snapshot) } by {
    search_follows_trails(found.keys(), at, snapshot)
  }

  prove every id: Text {
    if is_led_to(id, snapshot) { found.has(id) }
  } by {
    trails_stay_inside(found, id, snapshot)
  }

  found
}

// No variable points outside the set, and nor does any object in it.
spec fn has_no_way_out(ids: Set<Text>, snapshot: Snapshot) -> Bool {
  holds_pointees(ids, snapshot.variables) and every id, object in snapshot.objects {
    if ids.has(id) { holds_pointees(ids, object.fields) }
  }
}

spec fn holds_pointees(ids: Set<Text>, fields: Fields) -> Bool {
  every _, value in fields {
    if value is :pointer(id) { ids.has(id) }
  }
}

fn pointees(fields: Fields) -> List<Text> {
  claim every id: Text { result.has(id) == points_to(fields, id) }

  fields.filter_map((_, value) => if value is :pointer(id) { copy id } else { none })
}
