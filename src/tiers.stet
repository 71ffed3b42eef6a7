// Sorts a structure's sightings by how far they're trusted. An arrangement fits each tier in
// without upsetting those before it.
import ./seats { Seats }
import ./shapes { Shape, Structure }
import ./sightings { Sighting }

type Trust = sound | leaked | broken

// `form` is how the structure will be arranged. Within a tier, the model settles disagreements, and
// then the steps that are most like it.
pub fn sort(
  sightings: [Sighting],
  model: Sighting,
  form: Shape,
  seats: Seats,
) -> List<List<Sighting>> {
  var tiers = Trust.all.map(_ => List<Sighting>())
  ranked = sightings.sorted_by(sighting => {
    (sighting.structure.form == :graph, (sighting.step - model.step).abs())
  })

  for sighting in take ranked {
    first = sighting.structure.first()
    is_model = sighting.step == model.step and first == model.structure.first()
    is_lost = not is_model and not sighting.frame.cards[first].is_reachable
    trust: Trust = if not is_sound(sighting.structure, form) {
      :broken
    } else if is_lost {
      :leaked
    } else {
      :sound
    }

    edit peers = tiers[Int(trust)]
    peers.insert(if is_model { 0 } else { peers.size }, sighting)
  }

  var split = List<List<Sighting>>()
  for tier in take tiers { split += split_returned(tier, seats) }

  split
}

// Whether nothing is wrong with one step of a structure that has this form. A tree or a ring may
// pass through being a chain, though in a tree a link that comes back is a cycle.
fn is_sound(structure: Structure, form: Shape) -> Bool {
  if form == :tree { return structure.is_one_way() }

  structure.shape == form or structure.shape == :chain
}

// An id that has returned may be another object, which mustn't drag its neighbors to its old place.
// So they're arranged without it, and it's then put in order too if it can be.
fn split_returned(take tier: List<Sighting>, seats: Seats) -> List<List<Sighting>> {
  again = tier.filter(sighting => {
    sighting.structure.links.any((id, _) => seats.standing(id, sighting.step) == :returned)
  })

  for edit sighting in tier { sighting.skips_returned = true }

  [tier, again]
}
