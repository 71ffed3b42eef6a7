// Chooses one arrangement for a structure, from all the steps that it's in.
import ./branches
import ./layers
import ./links { Link }
import ./orders
import ./rows { Cells }
import ./seats { Seating, Seats }
import ./shapes { Shape, Structure }
import ./sightings { Sighting }

// The sightings are in order of their steps, and there's at least one.
pub fn arrange(sightings: [Sighting], seating: Seating) -> Cells {
  model = choose_model(sightings) else return layers.layered(sightings, seating)
  is_branch = not model.structure.has_many_links()
    and sightings.any(sighting => is_branch_of(model, sighting, seating.seats))
  form: Shape = if is_branch { :tree } else { model.structure.form }

  // Any graph may start out as a short list, so it gets its layers if the list can be read in them.
  if form != :tree and sightings.any(other => outgrows(other.structure, model.structure)) {
    cells = layers.layered(sightings, seating)
    if sightings.all(sighting => suits(cells, sighting.structure, seating)) { return cells }
  }

  tiers = in_tiers(sightings, model, form, seating.seats)
  match form {
    :chain => rows.chain(merged_order(tiers, form, seating), seating.lives)
    :ring => rows.ring(merged_order(tiers, form, seating), seating.lives)
    :tree => branches.tree(tiers, seating)
    :graph => panic("a graph isn't chosen as a model")
  }
}

// Each tier is fitted in without upsetting those before it.
type Tier = sound | leaked | broken

// Within a tier, the model settles disagreements, and then the steps that are most like it.
fn in_tiers(
  sightings: [Sighting],
  model: Sighting,
  form: Shape,
  seats: Seats,
) -> List<List<Sighting>> {
  var tiers = Tier.all.map(_ => List<Sighting>())
  ranked = sightings.sorted_by(sighting => {
    (sighting.structure.form == :graph, (sighting.step - model.step).abs())
  })

  for sighting in take ranked {
    first = sighting.structure.first()
    is_model = sighting.step == model.step and first == model.structure.first()
    is_lost = not is_model and not sighting.frame.cards[first].is_reachable
    tier: Tier = if not is_sound(sighting.structure, form) {
      :broken
    } else if is_lost {
      :leaked
    } else {
      :sound
    }

    edit peers = tiers[Int(tier)]
    peers.insert(if is_model { 0 } else { peers.size }, sighting)
  }

  var split = List<List<Sighting>>()
  for tier in take tiers { split += split_returned(tier, seats) }

  split
}

// An id that has returned may be another object, which mustn't drag its neighbors to its old place.
// So they're arranged without it, and it's then put in order too if it can be.
fn split_returned(take tier: List<Sighting>, seats: Seats) -> List<List<Sighting>> {
  again = tier.filter(sighting => {
    sighting.structure.links.any((id, _) => seats.standing(id, sighting.step) == :returned)
  })

  for edit sighting in tier { sighting.skips_returned = true }

  [tier, again]
}

// Whether nothing is wrong with one step of a structure that has this form.
fn is_sound(structure: Structure, form: Shape) -> Bool {
  if structure.shape != :chain { return structure.shape == form }

  // In a tree, a link that comes back is a cycle.
  form != :tree or structure.link_count() < structure.size()
}

// Whether a list could be what a tree has become just by growing and leaking. The tree's links
// between its members have to run along it, by the field that it uses.
fn is_branch_of(path: Sighting, tree: Sighting, seats: Seats) -> Bool {
  list = path.structure
  if list.form == :tree or tree.structure.shape != :tree { return false }

  tree.structure.links.all((id, links) => {
    at = list.links.position(id) else return true
    next = list.links.key_at((at + 1) % list.size())
    links.all(link => {
      end = list.links.position(link.target) else return true
      is_reused = [id, link.target].any(node => {
        [path.step, tree.step].any(step => seats.standing(node, step) != :at_home)
      })

      if is_reused { return true }

      (at < end or list.form == :ring)
        and list.links[id].has(Link { field: link.field, target: next })
    })
  })
}

// The sighting that the arrangement should suit best, which is the largest with a known form. A
// tree with a cycle may have all its nodes on one path, which doesn't make it a broken list.
fn choose_model(sightings: [Sighting]) -> Sighting? {
  has_tree = sightings.any(sighting => sighting.structure.shape == :tree)
  known = sightings.filter(sighting => {
    found = sighting.structure
    found.shape != :graph or (found.form != :graph and (not has_tree or found.has_many_links()))
  })

  known.max_by(sighting => merit(sighting))
}

// A sound step wins a tie, and then a tree or a ring, since those pass through being a chain. A
// tree is best as it ends up, after its rotations, and a list as it starts, so that a reversal
// turns its arrows around.
fn merit(sighting: Sighting) -> (Int, Bool, Int, Int) {
  size = sighting.structure.size()
  is_whole = sighting.structure.shape != :graph
  match sighting.structure.form {
    :tree => (size, is_whole, 2, sighting.step)
    :ring => (size, is_whole, 1, -sighting.step)
    :chain | :graph => (size, is_whole, 0, -sighting.step)
  }
}

// Whether a step is much larger than the list, and no longer like it.
fn outgrows(structure: Structure, list: Structure) -> Bool {
  structure.size() * 3 > list.size() * 4 and (list.form != :chain or structure.as_path() is none)
}

// A chain has to read like text. Other shapes can go anywhere.
fn suits(cells: Cells, structure: Structure, seating: Seating) -> Bool {
  structure.shape != :chain
    or seating.seats_of(structure.links.keys())
      .filter_map(seat => cells.get(seat).map(cell => (cell.row, cell.column)))
      .is_sorted()
}

// The list's seats in order. A fold's objects are put in order one by one, and it then goes where
// the first of them is.
fn merged_order(tiers: [List<Sighting>], form: Shape, seating: Seating) -> List<Text> {
  var ids = List<Text>(), lists = List<List<Text>>()
  for tier in tiers {
    if tier.is_empty() { continue }

    settled = Set.of(ids)
    listed = tier.map(sighting => reading(sighting, settled, seating))
    for at, order in listed {
      if tier[at].structure.form != :graph { lists.push(order) }
    }

    ids = orders.reconcile(orders.merge([ids] + listed), lists, is_loop: form == :ring)
  }

  seating.seats_of(ids)
}

// A step's members in order. A broken list is read from the end that agrees with the settled order.
fn reading(sighting: Sighting, settled: Set<Text>, seating: Seating) -> List<Text> {
  structure = sighting.structure
  path = if structure.form == :graph { structure.as_path() } else { none }
  ids = (path else structure.links.keys()).filter_map(id => {
    if seating.seats.is_folded(id) { copy id } else { copy try seating.seat_of(id, sighting) }
  })

  if structure.shape == structure.form { return ids }

  var known = ids.filter_map(id => settled.position(id)), drift = 0
  if structure.form == :ring and known.first() is some(start) { known.push(start) }
  for at in 1..known.size { drift += (known[at] - known[at - 1]).sign() }

  if drift < 0 { ids.reversed() } else { ids }
}
