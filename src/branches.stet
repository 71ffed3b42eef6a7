// Arranges a tree from the top down. Nodes go from left to right in the order of an in-order walk,
// which insertions, deletions and rotations in a search tree all keep.
import ./frames { Card, Frame }
import ./links { Links }
import ./lives { Skyline }
import ./orders
import ./ranks
import ./rows { Cell, Cells, Lives }
import ./seats { Seating }
import ./shapes { Structure }
import ./sightings { Sighting }

// `is_over_child` says that the node has an odd number of child fields, and so a middle one.
data Node { parent: Text?, is_over_child: Bool = false }

// One sighting's members, read as a tree. `nodes` has parents before their children.
data Outline { nodes: Map<Text, Node>, in_order: List<Text> }

// The same tree, made of seats. `visits` has parents before their children too.
data Walk { visits: Map<Text, Visit>, in_order: List<Text> }
data Visit { parent: Text?, depth: Int, children: List<Text> = [], is_over_child: Bool }

// Where sightings disagree, the earlier wins. A later tier keeps all that the earlier ones settled.
pub fn tree(tiers: [List<Sighting>], seating: Seating) -> Cells {
  var walks = List<Walk>(), order = List<Text>(), rows = Map<Text, Int>()
  var on_left: OnLeft = Map()
  for index, tier in tiers {
    if tier.is_empty() { continue }

    child_fields = find_child_fields(tiers[..index + 1].flat_map(sightings => sightings))
    added = tier.map(sighting => {
      over_seats(outline(sighting, child_fields, edit on_left), sighting, seating)
    })

    order = orders.merge([order] + added.map(walk => walk.in_order))
    add_rows(edit rows, added)
    walks.append(added)

    order = orders.reconcile(order, walks.map(walk => walk.in_order))
    ranks.raise(
      edit rows,
      walks.map(walk => walk.visits.filter_map((id, visit) => (try visit.parent, id))),
    )
  }

  var cells = spread(order, rows, seating.lives)
  center_parents(edit cells, walks, seating.lives)
  cells
}

// A binary tree's two sides count in every node, since a debugger may leave out null fields. In any
// other tree, a node has just the fields that it lists.
type ChildFields = sides(List<Text>) | as_listed(Set<Text>)

fn find_child_fields(sightings: [Sighting]) -> ChildFields {
  var names = Set<Text>()
  for sighting in sightings {
    for _, links in sighting.structure.links { names.extend(links.map(link => link.field)) }
  }

  // The only item of an array has no side.
  if names.size != 2 or names.any(name => name.contains("[")) { return :as_listed(names) }

  for sighting in sightings {
    for id, _ in sighting.structure.links {
      if sighting.frame.cards[id].order_of(names) is some(order) { return :sides(order) }
    }
  }

  :sides(names.keys().sorted())
}

// The node's child fields, from left to right.
fn ChildFields.of(self, card: Card) -> List<Text> {
  fields = match self {
    :sides(both) => both
    :as_listed(names) => card.lines.keys().filter(field => names.has(field))
  }

  fields.sorted_by(field => leaning(field))
}

// A name that says its side counts for more than the order of the listing.
fn leaning(field: Str) -> Int {
  name = field.lower_ascii()
  if name.contains("left") { -1 } else if name.contains("right") { 1 } else { 0 }
}

// For a parent and its child, whether the first walk to have them both put the child on the left.
type OnLeft = Map<(Text, Text), Bool>

type Task = enter(Text) | list(Text)

// A step with sharing or a cycle is read without the links that make it so.
fn outline(sighting: Sighting, child_fields: ChildFields, edit on_left: OnLeft) -> Outline {
  if sighting.structure.shape == :tree {
    return outline_of(sighting.structure.links, sighting.frame, child_fields, edit on_left)
  }

  outline_of(spanning(sighting.structure), sighting.frame, child_fields, edit on_left)
}

fn outline_of(
  links: Links,
  frame: Frame,
  child_fields: ChildFields,
  edit on_left: OnLeft,
) -> Outline {
  var nodes = Map<Text, Node>(), in_order = List<Text>()
  for root, _ in links {
    if nodes.has(root) { continue }

    nodes[root] = Node { parent: none }
    var tasks: List<Task> = [:enter(root)]
    while tasks.pop() is some(task) {
      match task {
        :list(id) => in_order.push(id)
        :enter(id) => {
          targets = Map.of(links[id], link => (link.field, link.target))
          children: List<Text?> =
            child_fields.of(frame.cards[id]).map(field => copy try targets.get(field))
          middle = if child_fields is :sides(_) {
            1
          } else {
            find_middle(id, children, edit on_left)
          }

          tasks.append(adopt(edit nodes, id, children, middle).reversed())
        }
      }
    }
  }

  Outline { nodes, in_order }
}

// Keeps each node's link from the parent that's nearest to the root, so that a large graph isn't
// drawn as one deep path. Parents are listed before their children.
fn spanning(structure: Structure) -> Links {
  var links: Links = Map(), done = 0
  for root, _ in structure.links {
    _ = links.get_or_insert(root, [])
    while done < links.size {
      id: Text = links.key_at(done)
      for link in structure.links[id] {
        if links.has(link.target) { continue }

        links[link.target] = []
        links[id].push(link)
      }

      done += 1
    }
  }

  links
}

// How many of a node's child fields go on its left. That's half, unless it would move a child to
// the other side, as it might if their array has grown.
fn find_middle(id: Str, children: [Text?], edit on_left: OnLeft) -> Int {
  var middle = children.size / 2
  for index, field in children {
    child = field else continue
    was_left = on_left.get((id, child)) else continue
    middle = if was_left { max(middle, index + 1) } else { min(middle, index) }
  }

  for index, field in children {
    if field is some(child) { _ = on_left.get_or_insert((id, child), index < middle) }
  }

  middle
}

// Adopts the node's children, and returns what's left to do, from left to right. Null fields count,
// so that an only child is still on its own side.
fn adopt(edit nodes: Map<Text, Node>, id: Str, children: [Text?], middle: Int) -> List<Task> {
  var tasks = List<Task>()
  for index, field in children {
    if index == middle { tasks.push(:list(id)) }
    if field is some(child) {
      nodes[child] = Node { parent: id }
      tasks.push(:enter(child))
    }
  }

  if middle == children.size { tasks.push(:list(id)) }

  nodes[id].is_over_child = children.size % 2 == 1
  tasks
}

// A seat takes the place of the first of its nodes to be met. The children of any others, and those
// of a node that's left out, go to the nearest seat above them.
fn over_seats(members: Outline, sighting: Sighting, seating: Seating) -> Walk {
  var visits = Map<Text, Visit>(), places = Set<Text>(), nearest_seats = Map<Text, Str?>()
  for id, node in members.nodes {
    parent: Str? = if node.parent is some(above) { nearest_seats[above] } else { none }
    own = seating.seat_of(id, sighting)
    nearest_seats[id] = own else parent
    seat = own else continue
    if visits.has(seat) { continue }

    depth = if parent is some(above) { visits[above].depth + 1 } else { 0 }
    visits[seat] = Visit { parent, depth, is_over_child: node.is_over_child }
    places.add(id)
  }

  in_order = members.in_order.filter(id => places.has(id)).map(id => copy seating.seats.of(id))
  for seat in in_order {
    parent = visits[seat].parent else continue
    visits[parent].children.push(seat)
  }

  Walk { visits, in_order }
}

// A node goes below the first parent that it's seen with. A new root goes above a node that has a
// row.
fn add_rows(edit rows: Map<Text, Int>, walks: [Walk]) {
  for walk in walks {
    root_rows = walk.visits.filter_map((id, visit) => (try rows.get(id)) - visit.depth)
    for id, visit in walk.visits {
      if rows.has(id) { continue }
      rows[id] = if visit.parent is some(parent) {
        rows[parent] + 1
      } else {
        root_rows.first() else 0
      }
    }
  }
}

// Each node is half a box to the right of the one before it, or a whole box if they're in one row.
fn spread(order: [Text], rows: Map<Text, Int>, lives: Lives) -> Cells {
  top = rows.values().min() else panic("a tree has nodes")
  var cells = Map<Text, Cell>(), overall = Skyline(), by_row = Map<Int, Skyline>()
  for id in order {
    life = lives[id]
    edit row = by_row.get_or_insert(rows[id], Skyline())
    column = max(overall.end(life), row.end(life))
    overall.fill(life, column + 1)
    row.fill(life, column + 2)
    cells[id] = Cell { row: rows[id] - top, column }
  }

  cells
}

// The walk lists a node before its middle child. This moves it over that child, if there's room.
fn center_parents(edit cells: Cells, walks: [Walk], lives: Lives) {
  var visits = Map<Text, Visit>()
  for walk in walks {
    for id, visit in walk.visits { _ = visits.get_or_insert(id, visit) }
  }

  // These skylines are measured from the right.
  width = (cells.map((_, cell) => cell.column).max() else panic("a tree has nodes")) + 2
  var by_row = Map<Int, Skyline>()
  for id in cells.keys().sorted_by(id => (-cells[id].row, -cells[id].column)) {
    edit row = by_row.get_or_insert(cells[id].row, Skyline())
    children = visits[id].children
    if visits[id].is_over_child and children.size > 0 {
      middle = (cells[children[0]].column + cells[children[children.size - 1]].column) / 2
      cells[id].column = max(cells[id].column, min(middle, width - row.end(lives[id]) - 2))
    }

    row.fill(lives[id], width - cells[id].column)
  }
}
