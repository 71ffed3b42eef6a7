// How each type uses its pointer fields in one step, which is all that its family is told from.
import ./frames { Frame, Line }

// A type's pointer field, and the type that it was seen to point to, if any. It recurs if that
// object has a pointer field of the same name. A fault says nothing about how the two are related.
pub data Usage { owner: Text, field: Text, target: Text?, recurs: Bool, is_fault: Bool = false }

pub fn usages_in(frame: Frame) -> Set<Usage> {
  var usages = Set<Usage>()
  for _, card in frame.cards {
    for field, line in card.lines {
      if not is_pointer(line) { continue }

      var usage = Usage { owner: card.type_name, field, target: none, recurs: false }
      if frame.target(line) is some(id) {
        usage.target = frame.cards[id].type_name
        usage.recurs = frame.cards[id].lines.get(field) is some(onward) and is_pointer(onward)
      }

      usages.add(usage)
    }
  }

  usages
}

fn is_pointer(line: Line) -> Bool { line.value is some(:pointer(_) | :null) }

// A doubly linked list shows which its nodes are as long as the links one way keep to them. So a
// link the other way that leads to a header or a payload is a fault, even if no other step shows
// that.
pub fn with_faults(usages: Set<Usage>, frame: Frame) -> Set<Usage> {
  var faults = Set<Usage>()
  for owner, own in usages.keys().group_by(usage => copy usage.owner) {
    links = Set.of(own.filter(usage => usage.target == owner).map(usage => usage.field))
    astray = own.filter(usage => links.has(usage.field) and (usage.target else owner) != owner)
    if astray.is_empty() or astray.any(usage => usage.field != astray[0].field) { continue }

    if links.size == 2 and is_doubly_linked(owner, links.keys(), frame) { faults.extend(astray) }
  }

  Set.of(usages.map(usage => Usage { ..usage, is_fault: faults.has(usage) }))
}

// Whether at least half of the type's pointers in the two fields have a partner in the other.
fn is_doubly_linked(type_name: Str, fields: [Text], frame: Frame) -> Bool {
  var pointers = 0, partnered = 0
  for id, card in frame.cards {
    if card.type_name != type_name { continue }

    for index, field in fields {
      line = card.lines.get(field) else continue
      target = frame.target(line) else continue
      pointers += 1
      if frame.cards[target].lines.get(fields[1 - index])?.pointee() == id { partnered += 1 }
    }
  }

  partnered * 2 >= pointers
}
