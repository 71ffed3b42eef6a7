// Arranges a chain or a ring, in an order that suits all of its steps.
import ./orders
import ./rows { Cells }
import ./seats { Seating }
import ./shapes { Shape }
import ./sightings { Sighting }

// Where sightings disagree, the earlier wins. A later tier keeps all that the earlier ones settled.
pub fn list(tiers: [List<Sighting>], form: Shape, seating: Seating) -> Cells {
  is_ring = form == :ring
  order = merged_order(tiers, is_ring, seating)
  if is_ring { rows.ring(order, seating.lives) } else { rows.chain(order, seating.lives) }
}

// The list's seats in order. A fold's objects are put in order one by one, and it then goes where
// the first of them is.
fn merged_order(tiers: [List<Sighting>], is_ring: Bool, seating: Seating) -> List<Text> {
  var ids = List<Text>(), lists = List<List<Text>>()
  for tier in tiers {
    if tier.is_empty() { continue }

    settled = Set.of(ids)
    listed = tier.map(sighting => reading(sighting, settled, seating))
    for at, order in listed {
      if tier[at].structure.form != :graph { lists.push(order) }
    }

    ids = orders.reconcile(orders.merge([ids] + listed), lists, is_loop: is_ring)
  }

  seating.seats_of(ids)
}

// A step's members in order. A broken list is read from the end that agrees with the settled order.
fn reading(sighting: Sighting, settled: Set<Text>, seating: Seating) -> List<Text> {
  structure = sighting.structure
  path = if structure.form == :graph { structure.as_path() } else { none }
  ids = (path else structure.links.keys()).filter_map(id => {
    if seating.seats.is_folded(id) { copy id } else { copy try seating.seat_of(id, sighting) }
  })

  if structure.shape == structure.form { return ids }

  var known = ids.filter_map(id => settled.position(id)), drift = 0
  if structure.form == :ring and known.first() is some(start) { known.push(start) }
  for at in 1..known.size { drift += (known[at] - known[at - 1]).sign() }

  if drift < 0 { ids.reversed() } else { ids }
}
