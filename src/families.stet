// Decides which objects can be members of one structure. A list's nodes are in one family, while
// its header and its payloads are in others, so they don't keep it from being recognized as a
// chain.

import ./frames { Frame }
import ./partition { Partition }

// A number for each object's id, which is the same for objects of one family.
pub type Families = Map<Text, Int>

pub fn of_frames(story: [Frame]) -> Families {
  var families = by_type(story)
  join_unlinked(edit families, story)
  families
}

type Trait = object(Text) | of_type(Text) | target_of(Text)

// Objects are related if they have the same type, or if fields of the same name point to them, as
// `left` does to a sum and to a number. A field that points to an object with such a field of its
// own is recursive, so it relates its owner too.
fn by_type(story: [Frame]) -> Families {
  var related = Partition<Trait>()
  for frame in story {
    for id, card in frame.cards {
      related.join(:object(id), :of_type(card.type_name))
      for name, line in card.lines {
        target = frame.target(line) else continue
        related.join(:object(target), :target_of(name))
        if frame.cards[target].lines.get(name)?.value is some(:pointer(_) | :null) {
          related.join(:object(id), :object(target))
        }
      }
    }
  }

  var families = Map<Text, Int>()
  for frame in story {
    for id, _ in frame.cards { families[id] = related.part_of(:object(id)) }
  }

  families
}

// Where connected objects have no pointer within a family, their types tell us nothing, so they
// become one family.
fn join_unlinked(edit families: Families, story: [Frame]) {
  var connected = Partition<Text>(), linked = Set<Text>()
  for frame in story {
    for id, card in frame.cards {
      for _, line in card.lines {
        target = frame.target(line) else continue
        connected.join(id, target)
        if families[id] == families[target] { linked.add(id) }
      }
    }
  }

  linked_parts = Set.of(linked.map(id => connected.part_of(id)))
  for id in families.keys() {
    part = connected.part_of(id)

    // `by_type` uses no negative number.
    if not linked_parts.has(part) { families[id] = -1 - part }
  }
}
