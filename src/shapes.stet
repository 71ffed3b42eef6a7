// Recognizes the chains, rings and trees in one frame.
part proofs/shapes

import ./families { Families }
import ./frames { Frame, Lines }
import ./partition { Partition }
import ./trees

pub type Shape = chain | ring | tree | graph

// A pointer from one member of a structure to another, or to itself.
pub data Link { field: Text, target: Text }

// Objects that are connected by links. `shape` is what they're called, and `form` is how they're
// best arranged, which only differs for a broken doubly linked list. `links` has each member's. In
// the form of a chain or a ring they're in order, and a tree's root or a graph's entry comes first.
pub data Structure { shape: Shape, form: Shape, links: Map<Text, List<Link>> }

// A structure as it is in one step.
pub data Sighting { step: Size, structure: Structure }

pub fn Structure.size(self) -> Int { @links.size }
pub fn Structure.first(self) -> Str { @links.key_at(0) }

// An object that has no links is in no structure.
pub fn recognize(frame: Frame, families: Families) -> List<Structure> {
  claim are_trees_sound(result, frame)
  claim are_lists_sound(result, frame)

  var connected = Partition<Text>()
  for id, _ in frame.cards {
    for link in links_from(id, frame, families) { connected.join(id, link.target) }
  }

  pointers = Pointers.of(frame)
  connected.parts().map(members => {
    classify(Map.of(members, id => (id, links_from(id, frame, families))), pointers)
  })
}

// Nothing with sharing or a cycle is called a tree. This looks at all of the members' pointers in
// the frame, and not just at those that were taken for links.
pub spec fn are_trees_sound(structures: [Structure], frame: Frame) -> Bool {
  every structure in structures {
    if structure.shape == :tree { is_tree_in(structure.links.keys(), frame) }
  }
}

pub spec fn is_tree_in(members: [Text], frame: Frame) -> Bool {
  has_no_sharing(members, frame) and has_no_cycle(members, frame)
}

// No two of the members' fields point to the same object.
spec fn has_no_sharing(members: [Text], frame: Frame) -> Bool {
  every a in members {
    every b in members {
      every a_field, a_line in lines_of(a, frame) {
        every b_field, b_line in lines_of(b, frame) {
          if a_line.value is some(:pointer(id))
              and frame.cards.has(id)
              and b_line.value == a_line.value {
            a == b and a_field == b_field
          }
        }
      }
    }
  }
}

// No path of pointers, through any objects, leads from a member back to itself.
spec fn has_no_cycle(members: [Text], frame: Frame) -> Bool {
  every path: [Text] {
    if path.size > 1 and is_path(path, frame) and members.has(path[0]) {
      path[path.size - 1] != path[0]
    }
  }
}

spec fn is_path(path: [Text], frame: Frame) -> Bool {
  every at in 1..path.size {
    any _, line in lines_of(path[at - 1], frame) {
      line.value is some(:pointer(id)) and id == path[at]
    }
  }
}

spec fn lines_of(id: Text, frame: Frame) -> Lines { frame.cards.get(id)?.lines else Map() }

// A doubly linked chain or ring has a partner for every link.
pub spec fn are_lists_sound(structures: [Structure], frame: Frame) -> Bool {
  every structure in structures {
    if structure.shape is :chain | :ring { is_sound_list(structure.links, frame) }
  }
}

spec fn is_sound_list(links: Map<Text, List<Link>>, frame: Frame) -> Bool {
  has_one_field_per_type(links, frame) or every id, outgoing in links {
    every link in outgoing {
      links.get(link.target) is some(returning)
        and any partner in returning { partner.target == id and partner.field != link.field }
    }
  }
}

spec fn has_one_field_per_type(links: Map<Text, List<Link>>, frame: Frame) -> Bool {
  every a, a_links in links {
    every b, b_links in links {
      if frame.cards.get(a)?.type_name == frame.cards.get(b)?.type_name {
        every a_link in a_links {
          every b_link in b_links { a_link.field == b_link.field }
        }
      }
    }
  }
}

// A node that has been dropped from a list often still points into it. That isn't a link, since the
// program can no longer follow it.
fn links_from(id: Str, frame: Frame, families: Families) -> List<Link> {
  card = frame.cards[id]
  card.lines.filter_map((field, line) => {
    target = try frame.target(line)
    other = frame.cards[target]
    is_link = families.number(target, other) == families.number(id, card)
      and other.is_reachable == card.is_reachable
    if is_link { Link { field, target } } else { none }
  })
}

// A frame's objects by number, with all of their pointers. `held` has what the variables point to.
type Pointers { frame: read Frame, targets: List<List<Int>>, held: Set<Text> }
  claim is_numbering(@targets, @frame)

fn Pointers.of(frame: Frame) -> Pointers {
  Pointers {
    frame,
    targets: frame.cards.map((_, card) => target_numbers(card.lines, frame)),
    held: Set.of(frame.variables.filter_map((_, line) => copy try frame.target(line))),
  }
}

fn target_numbers(lines: Lines, frame: Frame) -> List<Int> {
  claim lists_targets(result, lines, frame)

  lines.filter_map((_, line) => frame.cards.position(try line.pointee()))
}

fn Pointers.number(self, id: Str) -> Int {
  @frame.cards.position(id) else panic("members have cards")
}

fn classify(links: Map<Text, List<Link>>, pointers: Pointers) -> Structure {
  claim if result.shape == :tree { is_tree_in(result.links.keys(), pointers.frame) }
  claim if result.shape is :chain | :ring { is_sound_list(result.links, pointers.frame) }

  for next in successions(links, pointers.frame) {
    start = entry(links.keys(), Set.of(next.values()), pointers)
    (form, order) = follow(next, start, links.size) else continue
    in_order = Map.of(order, id => (id, links[id]))
    shape = if is_whole(in_order, pointers.frame) { form } else { :graph }
    return Structure { shape, form, links: in_order }
  }

  linked_to = Set.of(links.values().flat_map(outgoing => outgoing.map(link => link.target)))
  root = entry(links.keys(), linked_to, pointers)
  numbers = links.map((id, _) => pointers.number(id))
  is_tree = trees.is_tree(pointers.targets, numbers, pointers.number(root))
  prove if is_tree { is_tree_in(links.keys(), pointers.frame) } by {
    sharing_shows_in_numbers(links.keys(), numbers, pointers.targets, pointers.frame)
    cycles_show_in_numbers(links.keys(), numbers, pointers.targets, pointers.frame)
  }

  ordered = Map.of([root] + links.keys().filter(id => id != root), id => (id, links[id]))
  prove if is_tree { is_tree_in(ordered.keys(), pointers.frame) } by {
    order_is_ignored(links.keys(), ordered.keys(), pointers.frame)
  }

  shape: Shape = if is_tree { :tree } else { :graph }
  Structure { shape, form: shape, links: ordered }
}

// Whether a list is singly linked, or else has a partner coming back for each link. Types that each
// keep to a field of their own are singly linked, unless there are two fields and a member has
// both.
fn is_whole(links: Map<Text, List<Link>>, frame: Frame) -> Bool {
  claim if result { is_sound_list(links, frame) }

  fields = link_fields(links)
  has_pair = fields.size == 2 and links.any((id, _) => frame.cards[id].order_of(fields) is not none)
  if not has_pair and is_singly_linked(links, frame) { return true }

  links.all((id, outgoing) => {
    outgoing.all(
      link => links[link.target].any(back => back.target == id and back.field != link.field)
    )
  })
}

fn link_fields(links: Map<Text, List<Link>>) -> Set<Text> {
  Set.of(links.values().flat_map(outgoing => outgoing.map(link => link.field)))
}

// The member to start reading from: one that no other links to, or else one that a variable holds.
fn entry(members: [Text], linked_to: Set<Text>, pointers: Pointers) -> Text {
  members.min_by(id => (linked_to.has(id), not pointers.held.has(id)))
    else panic("there are members")
}

// The ways to give each member at most one successor, as a singly or a doubly linked list does,
// even if some of the links that should come back are missing.
fn successions(links: Map<Text, List<Link>>, frame: Frame) -> List<Map<Text, Text>> {
  if is_singly_linked(links, frame) {
    return [Map.of_pairs(links.filter_map((id, outgoing) => (id, (try outgoing.first()).target)))]
  }

  fields = link_fields(links)
  if fields.size != 2 { return [] }

  listed = links.filter_map((id, _) => frame.cards[id].order_of(fields)).first() else fields.keys()
  [first, second] = listed.sorted_by(field => sounds_backward(field)) else panic("there are two")
  [(first, second), (second, first)].filter_map(((forward, backward)) => {
    next = along(links, forward)
    if along(links, backward).all((id, previous) => next.get(previous) == id) { next } else { none }
  })
}

// A path that turns left and then right is a tree's, so each type has to keep to one field.
fn is_singly_linked(links: Map<Text, List<Link>>, frame: Frame) -> Bool {
  claim if result { has_one_field_per_type(links, frame) }

  var field_by_type = Map<Text, Text>()
  for id, outgoing in links {
    invariant every done, its_links in links {
      _rest.has(done) or every link in its_links {
        frame.cards.get(done) is some(card) and field_by_type.get(card.type_name) == link.field
      }
    }

    link = outgoing.first() else continue
    usual_field = field_by_type.get_or_insert(frame.cards[id].type_name, link.field)
    if outgoing.size > 1 or link.field != usual_field { return false }
  }

  true
}

// The pointers of a doubly linked list look the same from both ends, so only a name can tell.
fn sounds_backward(field: Str) -> Bool {
  ["prev", "pred", "back", "before", "parent"].any(word => field.lower_ascii().contains(word))
}

fn along(links: Map<Text, List<Link>>, field: Str) -> Map<Text, Text> {
  Map.of_pairs(links.filter_map((id, outgoing) => {
    (id, (try outgoing.first_where(link => link.field == field)).target)
  }))
}

// Returns none unless the walk meets every member, and then ends or comes back to its start.
fn follow(next: Map<Text, Text>, start: Str, size: Int) -> (Shape, List<Text>)? {
  claim if result is some((shape, _)) { shape is :chain | :ring }

  var order = Set<Text>(), at: Text? = start
  while at is some(id) and not order.has(id) {
    order.add(id)
    at = next.get(id)
  }

  if order.size < size { return none }
  if at is none { return (:chain, order.keys()) }
  if at == start { (:ring, order.keys()) } else { none }
}
