// Recognizes the chains, rings and trees in one frame.
part proofs/shapes

import graph
import ./families { Families }
import ./frames { Frame, Lines }
import ./links { Link, Links, entry, has_one_field_per_type, is_singly_linked, link_fields }
import ./partition { Partition }
import ./strands
import ./trees

pub type Shape = chain | ring | tree | graph

// Objects that are connected by links. `shape` is what they're called, and `form` is how they're
// best arranged, which only differs for a broken doubly linked list. `links` has each member's. In
// the form of a chain or a ring they're in order, and a tree's root or a graph's entry comes first.
pub data Structure { shape: Shape, form: Shape, links: Links }

pub fn Structure.size(self) -> Int { @links.size }
pub fn Structure.first(self) -> Str { @links.key_at(0) }

pub fn Structure.link_count(self) -> Int { @links.map((_, outgoing) => outgoing.size).sum() }

// Whether it's a tree or a singly linked chain, so that no link comes back. Those have a link to
// each member but the first, and any more would close a loop.
pub fn Structure.is_one_way(self) -> Bool { @shape != :graph and @link_count() < @size() }

// The members in order, if their links make one path, which may loop back into its middle.
pub fn Structure.as_path(self) -> List<Text>? {
  if @links.any((_, outgoing) => outgoing.size > 1) { return none }

  met = graph.reachable([copy @first()], id => @links[id].map(link => link.target))
  if met.size == @size() { met.keys() } else { none }
}

// An object that has no links is in no structure.
pub fn recognize(frame: Frame, families: Families) -> List<Structure> {
  claim are_trees_sound(result, frame)
  claim are_lists_sound(result, frame)

  var connected = Partition<Text>()
  for id, _ in frame.cards {
    for link in links_from(id, frame, families) { connected.join(id, link.target) }
  }

  pointers = Pointers.of(frame)
  connected.parts().map(members => {
    classify(Map.of(members, id => (id, links_from(id, frame, families))), pointers)
  })
}

// Nothing with sharing or a cycle is called a tree. This looks at all of the members' pointers in
// the frame, and not just at those that were taken for links.
pub spec fn are_trees_sound(structures: [Structure], frame: Frame) -> Bool {
  every structure in structures {
    if structure.shape == :tree { is_tree_in(structure.links.keys(), frame) }
  }
}

pub spec fn is_tree_in(members: [Text], frame: Frame) -> Bool {
  has_no_sharing(members, frame) and has_no_cycle(members, frame)
}

// No two of the members' fields point to the same object.
spec fn has_no_sharing(members: [Text], frame: Frame) -> Bool {
  every a in members {
    every b in members {
      every a_field, a_line in lines_of(a, frame) {
        every b_field, b_line in lines_of(b, frame) {
          if a_line.value is some(:pointer(id))
              and frame.cards.has(id)
              and b_line.value == a_line.value {
            a == b and a_field == b_field
          }
        }
      }
    }
  }
}

// No path of pointers, through any objects, leads from a member back to itself.
spec fn has_no_cycle(members: [Text], frame: Frame) -> Bool {
  every path: [Text] {
    if path.size > 1 and is_path(path, frame) and members.has(path[0]) {
      path[path.size - 1] != path[0]
    }
  }
}

spec fn is_path(path: [Text], frame: Frame) -> Bool {
  every at in 1..path.size {
    any _, line in lines_of(path[at - 1], frame) {
      line.value is some(:pointer(id)) and id == path[at]
    }
  }
}

spec fn lines_of(id: Text, frame: Frame) -> Lines { frame.cards.get(id)?.lines else Map() }

// A doubly linked chain or ring has a partner for every link.
pub spec fn are_lists_sound(structures: [Structure], frame: Frame) -> Bool {
  every structure in structures {
    if structure.shape is :chain | :ring { is_sound_list(structure.links, frame) }
  }
}

spec fn is_sound_list(links: Links, frame: Frame) -> Bool {
  has_one_field_per_type(links, frame) or every id, outgoing in links {
    every link in outgoing {
      links.get(link.target) is some(returning)
        and any partner in returning { partner.target == id and partner.field != link.field }
    }
  }
}

// A node that has been dropped from a list often still points into it. That isn't a link, since the
// program can no longer follow it.
fn links_from(id: Str, frame: Frame, families: Families) -> List<Link> {
  card = frame.cards[id]
  card.lines.filter_map((field, line) => {
    target = try frame.target(line)
    other = frame.cards[target]
    is_link = families.of(target, other) == families.of(id, card)
      and other.is_reachable == card.is_reachable
    if is_link { Link { field, target } } else { none }
  })
}

// A frame's objects by number, with all of their pointers. `held` has what the variables point to.
type Pointers { frame: read Frame, targets: List<List<Int>>, held: Set<Text> }
  claim is_numbering(@targets, @frame)

fn Pointers.of(frame: Frame) -> Pointers {
  Pointers {
    frame,
    targets: frame.cards.map((_, card) => target_numbers(card.lines, frame)),
    held: Set.of(frame.variables.filter_map((_, line) => copy try frame.target(line))),
  }
}

fn target_numbers(lines: Lines, frame: Frame) -> List<Int> {
  claim lists_targets(result, lines, frame)

  lines.filter_map((_, line) => frame.cards.position(try line.pointee()))
}

fn Pointers.number(self, id: Str) -> Int {
  @frame.cards.position(id) else panic("members have cards")
}

fn classify(links: Links, pointers: Pointers) -> Structure {
  claim if result.shape == :tree { is_tree_in(result.links.keys(), pointers.frame) }
  claim if result.shape is :chain | :ring { is_sound_list(result.links, pointers.frame) }

  if strands.find(links, pointers.frame, pointers.held) is some(list) {
    form: Shape = if list.is_ring { :ring } else { :chain }
    in_order = Map.of(list.order, id => (id, links[id]))
    shape = if is_whole(in_order, pointers.frame) { form } else { :graph }
    return Structure { shape, form, links: in_order }
  }

  linked_to = Set.of(links.values().flat_map(outgoing => outgoing.map(link => link.target)))
  root = entry(links.keys(), linked_to, pointers.held)
  numbers = links.map((id, _) => pointers.number(id))
  is_tree = trees.is_tree(pointers.targets, numbers, pointers.number(root))
  prove if is_tree { is_tree_in(links.keys(), pointers.frame) } by {
    sharing_shows_in_numbers(links.keys(), numbers, pointers.targets, pointers.frame)
    cycles_show_in_numbers(links.keys(), numbers, pointers.targets, pointers.frame)
  }

  ordered = Map.of([root] + links.keys().filter(id => id != root), id => (id, links[id]))
  prove if is_tree { is_tree_in(ordered.keys(), pointers.frame) } by {
    order_is_ignored(links.keys(), ordered.keys(), pointers.frame)
  }

  shape: Shape = if is_tree { :tree } else { :graph }
  Structure { shape, form: shape, links: ordered }
}

// Whether a list is singly linked, or else has a partner coming back for each link. Types that each
// keep to a field of their own are singly linked, unless there are two fields and a member has
// both.
fn is_whole(links: Links, frame: Frame) -> Bool {
  claim if result { is_sound_list(links, frame) }

  fields = link_fields(links)
  has_pair = fields.size == 2 and links.any((id, _) => frame.cards[id].order_of(fields) is not none)
  if not has_pair and is_singly_linked(links, frame) { return true }

  links.all((id, outgoing) => {
    outgoing.all(
      link => links[link.target].any(back => back.target == id and back.field != link.field)
    )
  })
}
