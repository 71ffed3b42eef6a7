// The pointers that hold a structure together.
import ./frames { Frame }

// A pointer from one member of a structure to another, or to itself.
pub data Link { field: Text, target: Text }

// Each member's links.
pub type Links = Map<Text, List<Link>>

pub fn link_fields(links: Links) -> Set<Text> {
  Set.of(links.values().flat_map(outgoing => outgoing.map(link => link.field)))
}

// The lower this is, the better a member is to start reading from. The best is one that no other
// links to, and then one that a variable holds.
pub fn entry_rank(id: Str, linked_to: Set<Text>, held: Set<Text>) -> (Bool, Bool) {
  (linked_to.has(id), not held.has(id))
}

pub fn entry(members: [Text], linked_to: Set<Text>, held: Set<Text>) -> Text {
  members.min_by(id => entry_rank(id, linked_to, held)) else panic("there are members")
}

// A path that turns left and then right is a tree's, so each type has to keep to one field.
pub fn is_singly_linked(links: Links, frame: Frame) -> Bool {
  claim if result { has_one_field_per_type(links, frame) }

  var field_by_type = Map<Text, Text>()
  for id, outgoing in links {
    invariant every done, its_links in links {
      _rest.has(done) or every link in its_links {
        frame.cards.get(done) is some(card) and field_by_type.get(card.type_name) == link.field
      }
    }

    link = outgoing.first() else continue
    usual_field = field_by_type.get_or_insert(frame.cards[id].type_name, link.field)
    if outgoing.size > 1 or link.field != usual_field { return false }
  }

  true
}

pub spec fn has_one_field_per_type(links: Links, frame: Frame) -> Bool {
  every a, a_links in links {
    every b, b_links in links {
      if frame.cards.get(a)?.type_name == frame.cards.get(b)?.type_name {
        every a_link in a_links {
          every b_link in b_links { a_link.field == b_link.field }
        }
      }
    }
  }
}
