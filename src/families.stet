// Decides which objects can be members of one structure. A list's nodes are in one family, while
// its header and its payloads are in others, so they don't keep it from being recognized as a
// chain.

import ./frames { Frame, Line }
import ./partition { Partition }

// A number for each object's id, which is the same for objects of one family.
pub type Families = Map<Text, Int>

pub fn of_frames(story: [Frame]) -> Families {
  var families = by_type(story)
  join_unlinked(edit families, story)
  families
}

type Trait = object(Text) | of_type(Text) | target_of(Text) | payload_of(Text)

// Objects are related if they have the same type, or if fields of the same name point to them, as
// `left` does to a sum and to a number. A field that points to an object with such a field of its
// own is recursive, so it relates its owner too. A node's payload field is kept apart, since other
// types often have a `data` or a `value` of their own.
fn by_type(story: [Frame]) -> Families {
  payloads = payload_fields(story)
  var related = Partition<Trait>()
  for frame in story {
    for id, card in frame.cards {
      related.join(:object(id), :of_type(card.type_name))
      for name, line in card.lines {
        target = frame.target(line) else continue
        if payloads.has((card.type_name, stem(name))) {
          related.join(:object(target), :payload_of(name))
          continue
        }

        related.join(:object(target), :target_of(name))
        next = frame.cards[target]
        if next.lines.get(name) is some(onward)
            and is_pointer(onward)
            and not payloads.has((next.type_name, stem(name))) {
          related.join(:object(id), :object(target))
        }
      }
    }
  }

  var families = Map<Text, Int>()
  for frame in story {
    for id, _ in frame.cards { families[id] = related.part_of(:object(id)) }
  }

  families
}

fn is_pointer(line: Line) -> Bool { line.value is some(:pointer(_) | :null) }

// An array's items are all put to the same use.
fn stem(field: Str) -> Str { field.cut('[').0 }

// A type's pointer field, and the type that it was seen to point to, if any.
data Usage { owner: Text, field: Text, target: Text? }

// Each is a type's name and a field's stem. A field such as `next`, by which some type points to
// itself, marks the types that have it as nodes. Their fields that never lead to a node hold
// payloads.
fn payload_fields(story: [Frame]) -> Set<(Text, Text)> {
  var usages = Set<Usage>()
  for frame in story {
    for _, card in frame.cards {
      for field, line in card.lines {
        if not is_pointer(line) { continue }
        target = frame.target(line).map(id => copy frame.cards[id].type_name)
        usages.add(Usage { owner: card.type_name, field: stem(field), target })
      }
    }
  }

  recursive = Set.of(usages.filter(usage => usage.target == usage.owner).map(usage => usage.field))
  nodes = Set.of(usages.filter(usage => recursive.has(usage.field)).map(usage => usage.owner))
  of_nodes = usages.filter(usage => nodes.has(usage.owner))
  links = Set.of(
    of_nodes
      .filter(usage => usage.target is some(name) and nodes.has(name))
      .map(usage => usage.field)
  )
  Set.of(
    of_nodes.filter(usage => not links.has(usage.field)).map(usage => (usage.owner, usage.field))
  )
}

// Where connected objects have no pointer within a family, their types tell us nothing, so they
// become one family.
fn join_unlinked(edit families: Families, story: [Frame]) {
  var connected = Partition<Text>(), linked = Set<Text>()
  for frame in story {
    for id, card in frame.cards {
      for _, line in card.lines {
        target = frame.target(line) else continue
        connected.join(id, target)
        if families[id] == families[target] { linked.add(id) }
      }
    }
  }

  linked_parts = Set.of(linked.map(id => connected.part_of(id)))
  for id in families.keys() {
    part = connected.part_of(id)

    // `by_type` uses no negative number.
    if not linked_parts.has(part) { families[id] = -1 - part }
  }
}
