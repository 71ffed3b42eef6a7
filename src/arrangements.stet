// Chooses one arrangement for a structure, from all the steps that it's in. The largest step that
// can be recognized is its model, and the first of these that applies decides:
// 1. With no model, it's put in layers.
// 2. If the model is a tree, or a path that a tree has grown into, it's arranged as a tree.
// 3. If it outgrows the model's list, and its chains still read in order in layers, it gets those.
// 4. Otherwise it's a chain or a ring, as the model is.
import ./branches
import ./layers
import ./links { Link }
import ./lists
import ./rows { Cells }
import ./seats { Seating, Seats }
import ./shapes { Structure }
import ./sightings { Sighting }
import ./tiers

// The sightings are in order of their steps, and there's at least one.
pub fn arrange(sightings: [Sighting], seating: Seating) -> Cells {
  model = choose_model(sightings) else return layers.layered(sightings, seating)
  if is_from_tree(model, sightings, seating.seats) {
    return branches.tree(tiers.sort(sightings, model, :tree, seating.seats), seating)
  }

  if sightings.any(sighting => outgrows(sighting.structure, model.structure)) {
    cells = layers.layered(sightings, seating)
    if sightings.all(sighting => suits(cells, sighting.structure, seating)) { return cells }
  }

  form = model.structure.form
  lists.list(tiers.sort(sightings, model, form, seating.seats), form, seating)
}

fn choose_model(sightings: [Sighting]) -> Sighting? {
  has_tree = sightings.any(sighting => sighting.structure.shape == :tree)
  sightings
    .filter(sighting => is_recognizable(sighting.structure, has_tree))
    .max_by(sighting => merit(sighting))
}

// `has_tree` says that the structure is a tree in some step.
fn is_recognizable(structure: Structure, has_tree: Bool) -> Bool {
  match (structure.shape, structure.form) {
    (:graph, :graph) => false

    // It reads as a broken list, but so does a tree whose cycle puts every node on one path.
    (:graph, _) => not has_tree or looks_doubly_linked(structure)
    else => true
  }
}

// The largest step is best. A sound one wins a tie, and then a tree or a ring, since those pass
// through being a chain. A tree is best as it ends up, after its rotations, and a list as it
// starts, so that a reversal turns its arrows around.
fn merit(sighting: Sighting) -> (Int, Bool, Int, Int) {
  size = sighting.structure.size()
  is_whole = sighting.structure.shape != :graph
  match sighting.structure.form {
    :tree => (size, is_whole, 2, sighting.step)
    :ring => (size, is_whole, 1, -sighting.step)
    :chain | :graph => (size, is_whole, 0, -sighting.step)
  }
}

// A tree has about one link for each member, even with a wrong pointer or two, and a long doubly
// linked list has nearly two. The line is drawn low, at five links to four members, so that a list
// of just three, which has four links, is above it.
fn looks_doubly_linked(structure: Structure) -> Bool {
  structure.link_count() * 4 > structure.size() * 5
}

fn is_from_tree(model: Sighting, sightings: [Sighting], seats: Seats) -> Bool {
  if model.structure.form == :tree { return true }

  not looks_doubly_linked(model.structure)
    and sightings.any(other => other.structure.shape == :tree and is_branch_of(model, other, seats))
}

// Whether a list could be what a tree has become just by growing and leaking. The tree's links
// between its members have to run along it, by the field that it uses. A reused id may be another
// object in each, so its links have no say.
fn is_branch_of(path: Sighting, tree: Sighting, seats: Seats) -> Bool {
  list = path.structure
  tree.structure.links.all((id, links) => {
    at = list.links.position(id) else return true
    next = list.links.key_at((at + 1) % list.size())
    links.all(link => {
      end = list.links.position(link.target) else return true
      is_reused = [id, link.target].any(node => {
        [path.step, tree.step].any(step => seats.standing(node, step) != :at_home)
      })

      is_reused
        or ((at < end or list.form == :ring)
          and list.links[id].has(Link { field: link.field, target: next }))
    })
  })
}

// Whether a step is much larger than the list, and no longer like it. Any graph may start out as a
// short list, so the list has to be most of the structure to speak for it. Three quarters is
// enough, which lets a list of three gain a node as it breaks.
fn outgrows(structure: Structure, list: Structure) -> Bool {
  structure.size() * 3 > list.size() * 4 and (list.form != :chain or structure.as_path() is none)
}

// A chain has to read like text. Other shapes can go anywhere.
fn suits(cells: Cells, structure: Structure, seating: Seating) -> Bool {
  structure.shape != :chain
    or seating.seats_of(structure.links.keys())
      .filter_map(seat => cells.get(seat).map(cell => (cell.row, cell.column)))
      .is_sorted()
}
