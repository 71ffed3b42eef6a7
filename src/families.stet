// Decides which objects can be members of one structure. A list's nodes are in one family, while
// its header and its payloads are in others, so they don't keep it from being recognized as a
// chain.

import ./frames { Card, Frame, Line }
import ./partition { Partition }

// Each family has a number. An object is in its type's, unless its id has one. A stray is a link
// field that points to a header or a payload: its owner's type, its name and its target's type.
pub type Families {
  of_types: Map<Text, Int>,
  of_ids: Map<Text, Int> = Map(),
  strays: Set<(Text, Text, Text)> = Set(),
}

pub fn Families.number(self, id: Str, card: Card) -> Int {
  @of_ids.get(id) else @of_types[card.type_name]
}

pub fn Families.is_stray(self, owner: Card, field: Str, target: Card) -> Bool {
  @strays.has((owner.type_name, field, target.type_name))
}

// The families that these steps show together. What one step shows to be a header or a payload
// stays out of the nodes' family, even if a stray pointer in another would bring it in.
pub fn of_frames(steps: [Frame]) -> Families {
  seen = steps.map(frame => usages_in(frame))
  by_step = List.filled_by(steps.size, step => with_faults(seen[step], steps[step]))
  var all = Set<Usage>()
  for usages in by_step { all.add_all(usages) }

  joined = by_type(all)
  var of_types = joined, highest = joined.values().max() else 0, links = Set<(Text, Text)>()
  for usages in by_step {
    alone = by_type(usages)
    plain = plain_families(usages, alone)
    for usage in usages {
      target = usage.target else continue
      for (node, other) in [(usage.owner, target), (target, usage.owner)] {
        if not plain.has(alone[node]) { continue }
        if alone[node] == alone[other] {
          links.add((usage.owner, usage.field))
        } else if joined[node] == joined[other] {
          highest += 1
          of_types[other] = highest
        }
      }
    }
  }

  var strays = Set<(Text, Text, Text)>()
  for usage in all {
    target = usage.target else continue
    if links.has((usage.owner, usage.field)) and of_types[usage.owner] != of_types[target] {
      strays.add((usage.owner, usage.field, target))
    }
  }

  Families { of_types, of_ids: join_unlinked(of_types, always_closed(seen), steps), strays }
}

// The families that a step is named by, or none if the story's give it the same links. Connected
// objects have those of the step alone if one of them points to its own type, is of a closed type,
// or has a stray to show. If not, the step has too little to go on, so they have the story's.
pub fn of_step(steps: [Frame], step: Int, overall: Families) -> Families? {
  usages = usages_in(steps[step])
  of_types = by_type(usages)
  is_same = usages.all(usage => {
    target = usage.target else return true
    (of_types[usage.owner] == of_types[target])
        == (overall.of_types[usage.owner] == overall.of_types[target])
      and not overall.strays.has((usage.owner, usage.field, target))
  })

  closed = closed_types(usages)
  is_mixed =
    steps[step].cards.any((id, card) => overall.of_ids.has(id) and closed.has(card.type_name))
  if is_same and not is_mixed { return none }

  alone = steps[step..step + 1]
  unclear = parts_without(alone, closed, (owner, field, target) => {
    owner.type_name == target.type_name or overall.is_stray(owner, field, target)
  })

  var of_ids = join_unlinked(of_types, closed, alone)
  for id, _ in unclear { of_ids[id] = overall.number(id, steps[step].cards[id]) }

  Families { of_types, of_ids }
}

// A type's pointer field, and the type that it was seen to point to, if any. It recurs if that
// object has a pointer field of the same name. A fault says nothing about how the two are related.
data Usage { owner: Text, field: Text, target: Text?, recurs: Bool, is_fault: Bool = false }

fn usages_in(frame: Frame) -> Set<Usage> {
  var usages = Set<Usage>()
  for _, card in frame.cards {
    for field, line in card.lines {
      if not is_pointer(line) { continue }

      var usage = Usage { owner: card.type_name, field, target: none, recurs: false }
      if frame.target(line) is some(id) {
        usage.target = frame.cards[id].type_name
        usage.recurs = frame.cards[id].lines.get(field) is some(onward) and is_pointer(onward)
      }

      usages.add(usage)
    }
  }

  usages
}

fn is_pointer(line: Line) -> Bool { line.value is some(:pointer(_) | :null) }

// A doubly linked list shows which its nodes are as long as the links one way keep to them. So a
// link the other way that leads to a header or a payload is a fault, even if no other step shows
// that.
fn with_faults(usages: Set<Usage>, frame: Frame) -> Set<Usage> {
  var faults = Set<Usage>()
  for owner, own in usages.keys().group_by(usage => copy usage.owner) {
    links = Set.of(own.filter(usage => usage.target == owner).map(usage => usage.field))
    astray = own.filter(usage => links.has(usage.field) and (usage.target else owner) != owner)
    if astray.is_empty() or astray.any(usage => usage.field != astray[0].field) { continue }

    if links.size == 2 and is_doubly_linked(owner, links.keys(), frame) { faults.extend(astray) }
  }

  Set.of(usages.map(usage => Usage { ..usage, is_fault: faults.has(usage) }))
}

// Whether at least half of the type's pointers in the two fields have a partner in the other.
fn is_doubly_linked(type_name: Str, fields: [Text], frame: Frame) -> Bool {
  var pointers = 0, partnered = 0
  for id, card in frame.cards {
    if card.type_name != type_name { continue }

    for index, field in fields {
      line = card.lines.get(field) else continue
      target = frame.target(line) else continue
      pointers += 1
      if frame.cards[target].lines.get(fields[1 - index])?.pointee() == id { partnered += 1 }
    }
  }

  partnered * 2 >= pointers
}

type Trait = of_type(Text) | target_of(Text) | payload_of(Text)

// Types are related if fields of the same name point to them, as `left` does to a sum and to a
// number. A field that recurs relates its owner too. A node's payload field is kept apart, since
// other types often have a `data` or a `value` of their own. A closed type is related to none.
fn by_type(usages: Set<Usage>) -> Map<Text, Int> {
  closed = closed_types(usages)
  payloads = payload_fields(usages)
  var related = Partition<Trait>(), types = Set<Text>()
  for usage in usages {
    target = usage.target else continue
    types.extend([usage.owner, target])
    if closed.has(target) { continue }

    if closed.has(usage.owner) or payloads.has((usage.owner, stem(usage.field))) {
      related.join(:of_type(target), :payload_of(usage.field))
      continue
    }

    related.join(:of_type(target), :target_of(usage.field))
    if usage.recurs and not payloads.has((target, stem(usage.field))) {
      related.join(:of_type(usage.owner), :of_type(target))
    }
  }

  Map.of(types.keys(), name => (name, related.part_of(:of_type(name))))
}

// A type is closed if it points to itself, and no field with the name of one of those links joins
// it to another type.
fn closed_types(usages: Set<Usage>) -> Set<Text> {
  links = Set.of(
    usages
      .filter(usage => usage.target == usage.owner)
      .map(usage => (usage.owner, without_indexes(usage.field)))
  )

  var closed = Set.of(links.map(((name, _)) => name))
  for usage in usages {
    target = usage.target else continue
    if target == usage.owner or usage.is_fault { continue }

    for name in [usage.owner, target] {
      if links.has((name, without_indexes(usage.field))) { closed.swap_remove(name) }
    }
  }

  closed
}

// The types that are closed in every step where a pointer leads to or from them.
fn always_closed(by_step: [Set<Usage>]) -> Set<Text> {
  var closed = Set<Text>(), open = Set<Text>()
  for usages in by_step {
    now = closed_types(usages)
    closed.add_all(now)
    for usage in usages {
      target = usage.target else continue
      open.extend([usage.owner, target].filter(name => not now.has(name)))
    }
  }

  closed.difference(open)
}

// `slots[0].child` and `slots[1].child` are one link, but `slots[0].key` is another field.
fn without_indexes(field: Str) -> Text {
  field.split('[').map(part => part.cut(']').1 else part).join("[]")
}

// An array's items are all put to the same use.
fn stem(field: Str) -> Text { field.cut('[').0 }

// A field such as `next`, by which some type points to itself, marks the types that have it as
// nodes.
fn node_types(usages: Set<Usage>) -> Set<Text> {
  recursive =
    Set.of(usages.filter(usage => usage.target == usage.owner).map(usage => stem(usage.field)))
  Set.of(usages.filter(usage => recursive.has(stem(usage.field))).map(usage => usage.owner))
}

// Each is a type's name and a field's stem. A node's fields that never lead to a node hold
// payloads.
fn payload_fields(usages: Set<Usage>) -> Set<(Text, Text)> {
  nodes = node_types(usages)
  of_nodes = usages.filter(usage => nodes.has(usage.owner))
  links = Set.of(
    of_nodes
      .filter(usage => usage.target is some(name) and nodes.has(name))
      .map(usage => stem(usage.field))
  )
  Set.of(
    of_nodes
      .map(usage => (usage.owner, stem(usage.field)))
      .filter(((_, field)) => not links.has(field))
  )
}

// The families that are plainly a structure's nodes: one type points to itself, and all are nodes.
// A tree with leaves of other types isn't plain, since a later step may add one more kind of leaf.
fn plain_families(usages: Set<Usage>, of_types: Map<Text, Int>) -> Set<Int> {
  nodes = node_types(usages)
  linked = usages.filter(usage => usage.target == usage.owner).map(usage => of_types[usage.owner])
  Set.of(linked).difference(Set.of(of_types.filter((name, _) => not nodes.has(name)).values()))
}

// Where connected objects have no pointer within a family, their types tell us nothing, so they
// become one family.
fn join_unlinked(of_types: Map<Text, Int>, closed: Set<Text>, steps: [Frame]) -> Map<Text, Int> {
  parts_without(
    steps,
    closed,
    (owner, _, target) => of_types[owner.type_name] == of_types[target.type_name],
  )
}

// Numbers the sets of connected objects in which no pointer counts and no type is closed, and
// returns each id's number. They're negative, since the types have the others.
fn parts_without(
  steps: [Frame],
  closed: Set<Text>,
  counts: fn(Card, Str, Card) -> Bool,
) -> Map<Text, Int> {
  var connected = Partition<Text>(), counted = Set<Text>()
  for frame in steps {
    for id, card in frame.cards {
      for field, line in card.lines {
        target = frame.target(line) else continue
        connected.join(id, target)
        other = frame.cards[target]
        if counts(card, field, other) or closed.has(card.type_name) or closed.has(other.type_name) {
          counted.add(id)
        }
      }
    }
  }

  var numbers = Map<Text, Int>()
  for index, ids in connected.parts() {
    if ids.any(id => counted.has(id)) { continue }
    for id in ids { numbers[id] = -1 - index }
  }

  numbers
}
