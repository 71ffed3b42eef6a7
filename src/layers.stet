// Arranges a structure of any shape in layers, so that most of its pointers lead downward.
import graph
import ./rows { Cell, Cells, Lives }
import ./seats { Seating }
import ./sightings { Sighting }

// The seats that each seat links to, in any step.
type Edges = Map<Text, Set<Text>>

pub fn layered(sightings: [Sighting], seating: Seating) -> Cells {
  links = between_seats(sightings, seating)
  var depths = distances(links)
  deepen(edit depths, links)
  layers = depths.keys().sorted_by(id => depths[id]).group_by(id => depths[id]).values()

  // A list that loops back into its middle, or skips ahead, still reads best as a list.
  if layers.all(layer => layer.size == 1) {
    return rows.chain(layers.map(layer => layer[0]), seating.lives)
  }

  stack(layers, rows.max_row_size(links.size) + 2, seating.lives)
}

// A seat has the links of all the members that share it, one member's after another's. A member may
// link to itself, but the links within a fold aren't shown.
fn between_seats(sightings: [Sighting], seating: Seating) -> Edges {
  var by_member = Map<Text, List<Str>>()
  for sighting in sightings {
    for id, outgoing in sighting.structure.links {
      seat = seating.seat_of(id, sighting) else continue
      edit ends = by_member.get_or_insert(id, [])
      for link in outgoing {
        end = seating.seat_of(link.target, sighting) else continue
        if end != seat or not seating.seats.is_folded(id) { ends.push(end) }
      }
    }
  }

  var links: Edges = Map()
  for id, ends in by_member {
    edit known = links.get_or_insert(seating.seats.of(id), Set())
    for end in ends { known.add(end) }
  }

  links
}

// How many links each member is from an entry. They're listed breadth first, which keeps siblings
// together.
fn distances(links: Edges) -> Map<Text, Int> {
  linked_to = Set.of(links.values().flat_map(targets => targets.keys()))
  var depths = Map<Text, Int>(), done = 0
  for entry in links.keys().sorted_by(id => linked_to.has(id)) {
    _ = depths.get_or_insert(entry, 0)
    while done < depths.size {
      depth = depths.value_at(done) + 1
      for target in links[depths.key_at(done)] { _ = depths.get_or_insert(target, depth) }

      done += 1
    }
  }

  depths
}

// If there's no cycle, every member can go below all that point to it.
fn deepen(edit depths: Map<Text, Int>, links: Edges) {
  edges = links.map((id, targets) => targets.map(target => (target, id))).flat_map(pairs => pairs)
  :sorted(order) = graph.dependency_order(links.keys(), edges) else return
  for id in order {
    for target in links[id] { depths[target] = max(depths[target], depths[id] + 1) }
  }
}

// Centers the layers under each other. One that's too long takes several rows.
fn stack(layers: [List<Text>], max_row_size: Int, lives: Lives) -> Cells {
  slotted = layers.map(layer => rows.assign_slots(layer, lives))
  longest = slotted.map(((_, count)) => count).max() else panic("there's a layer")
  per_row = min(longest, max_row_size)
  var cells = Map<Text, Cell>(), top = 0
  for (slots, count) in slotted {
    indent = per_row - min(count, per_row)
    for id, slot in slots {
      cells[id] = Cell { row: top + slot / per_row, column: indent + slot % per_row * 2 }
    }

    top += count.ceil_div(per_row)
  }

  cells
}
