// Decides which objects can be members of one structure. A list's nodes are in one family, while
// its header and its payloads are in others, so they don't keep it from being recognized as a
// chain.

import ./frames { Frame, Line }
import ./partition { Partition }

// Each family has a number. An object is in its type's, unless its id has one.
pub type Families { of_types: Map<Text, Int>, of_ids: Map<Text, Int> = Map() }

// Whether the two ends of a pointer are in one family.
pub fn Families.relates(self, owner: Str, target: Str, frame: Frame) -> Bool {
  @number(owner, frame) == @number(target, frame)
}

fn Families.number(self, id: Str, frame: Frame) -> Int {
  @of_ids.get(id) else @of_types[frame.cards[id].type_name]
}

// The families that these steps show together.
pub fn of_frames(story: [Frame]) -> Families {
  typed = Families { of_types: by_type(usages_in(story)) }

  // Where connected objects have no pointer within a family, their types tell us nothing, so they
  // become one family.
  of_ids = parts_without(story, (owner, target, frame) => typed.relates(owner, target, frame))
  Families { ..typed, of_ids }
}

// The families that a step is named by. Connected objects have those of the step alone if one of
// them points to its own type. If not, the step has too little to go on, so they have the story's.
pub fn of_step(story: [Frame], step: Int, overall: Families) -> Families {
  alone = story[step..step + 1]
  unclear = parts_without(alone, (owner, target, frame) => {
    frame.cards[owner].type_name == frame.cards[target].type_name
  })

  var families = of_frames(alone)
  for id, _ in unclear { families.of_ids[id] = overall.number(id, story[step]) }

  families
}

// A type's pointer field, and the type that it was seen to point to, if any. It recurs if that
// object has a pointer field of the same name.
data Usage { owner: Text, field: Text, target: Text?, recurs: Bool }

fn usages_in(story: [Frame]) -> Set<Usage> {
  var usages = Set<Usage>()
  for frame in story {
    for _, card in frame.cards {
      for field, line in card.lines {
        if not is_pointer(line) { continue }

        var usage = Usage { owner: card.type_name, field, target: none, recurs: false }
        if frame.target(line) is some(id) {
          usage.target = frame.cards[id].type_name
          usage.recurs = frame.cards[id].lines.get(field) is some(onward) and is_pointer(onward)
        }

        usages.add(usage)
      }
    }
  }

  usages
}

fn is_pointer(line: Line) -> Bool { line.value is some(:pointer(_) | :null) }

type Trait = of_type(Text) | target_of(Text) | payload_of(Text)

// Types are related if fields of the same name point to them, as `left` does to a sum and to a
// number. A field that recurs relates its owner too. A node's payload field is kept apart, since
// other types often have a `data` or a `value` of their own.
fn by_type(usages: Set<Usage>) -> Map<Text, Int> {
  payloads = payload_fields(usages)
  var related = Partition<Trait>(), types = Set<Text>()
  for usage in usages {
    target = usage.target else continue
    types.extend([usage.owner, target])
    if payloads.has((usage.owner, stem(usage.field))) {
      related.join(:of_type(target), :payload_of(usage.field))
      continue
    }

    related.join(:of_type(target), :target_of(usage.field))
    if usage.recurs and not payloads.has((target, stem(usage.field))) {
      related.join(:of_type(usage.owner), :of_type(target))
    }
  }

  Map.of(types.keys(), name => (name, related.part_of(:of_type(name))))
}

// An array's items are all put to the same use.
fn stem(field: Str) -> Text { field.cut('[').0 }

// A field such as `next`, by which some type points to itself, marks the types that have it as
// nodes.
fn node_types(usages: Set<Usage>) -> Set<Text> {
  recursive =
    Set.of(usages.filter(usage => usage.target == usage.owner).map(usage => stem(usage.field)))
  Set.of(usages.filter(usage => recursive.has(stem(usage.field))).map(usage => usage.owner))
}

// Each is a type's name and a field's stem. A node's fields that never lead to a node hold
// payloads.
fn payload_fields(usages: Set<Usage>) -> Set<(Text, Text)> {
  nodes = node_types(usages)
  of_nodes = usages.filter(usage => nodes.has(usage.owner))
  links = Set.of(
    of_nodes
      .filter(usage => usage.target is some(name) and nodes.has(name))
      .map(usage => stem(usage.field))
  )
  Set.of(
    of_nodes
      .map(usage => (usage.owner, stem(usage.field)))
      .filter(((_, field)) => not links.has(field))
  )
}

// Numbers the sets of connected objects in which no pointer counts, and returns each id's number.
// They're negative, since `by_type` uses the others.
fn parts_without(story: [Frame], counts: fn(Str, Str, Frame) -> Bool) -> Map<Text, Int> {
  var connected = Partition<Text>(), counted = Set<Text>()
  for frame in story {
    for id, card in frame.cards {
      for _, line in card.lines {
        target = frame.target(line) else continue
        connected.join(id, target)
        if counts(id, target, frame) { counted.add(id) }
      }
    }
  }

  var numbers = Map<Text, Int>()
  for index, ids in connected.parts() {
    if ids.any(id => counted.has(id)) { continue }
    for id in ids { numbers[id] = -1 - index }
  }

  numbers
}
