// Chooses one arrangement for a structure, from all the steps that it's in.
import ./branches
import ./folds { Folds }
import ./frames { Frame }
import ./layers
import ./orders
import ./rows { Cells, Lives }
import ./shapes { Sighting }

// The sightings are in order of their steps, and there's at least one. They're of the whole heap,
// and `lives` has the boxes to arrange, which leaves out a fold that stands in another structure.
pub fn arrange(sightings: [Sighting], story: [Frame], lives: Lives, folded: Folds) -> Cells {
  model = choose_model(sightings) else return layers.layered(sightings, lives, folded)

  // The model settles disagreements, and then the steps that are most like it.
  ranked = [model] + sightings.sorted_by(sighting => {
    (sighting.structure.form == :graph, (sighting.step - model.step).abs())
  })

  match model.structure.form {
    :chain => rows.chain(merged_order(ranked, lives, folded), lives)
    :ring => rows.ring(merged_order(ranked, lives, folded), lives)
    :tree => branches.tree(ranked, story, lives, folded)
    :graph => panic("a graph isn't chosen as a model")
  }
}

// The sighting that the arrangement should suit best, which is the largest with a known form. It
// has to be most of the structure, since any graph may start out as a chain of two.
fn choose_model(sightings: [Sighting]) -> Sighting? {
  model = try sightings
    .filter(sighting => sighting.structure.form != :graph)
    .max_by(sighting => merit(sighting))
  if sightings.all(other => model.structure.size() * 4 >= other.structure.size() * 3) {
    model
  } else {
    none
  }
}

// A tree or a ring passes through being a chain, so those win a tie. A tree is best as it ends up,
// after its rotations, and a list as it starts, so that a reversal turns its arrows around.
fn merit(sighting: Sighting) -> (Int, Int, Int) {
  size = sighting.structure.size()
  match sighting.structure.form {
    :tree => (size, 2, sighting.step)
    :ring => (size, 1, -sighting.step)
    :chain | :graph => (size, 0, -sighting.step)
  }
}

// A fold goes where the first of its objects would.
fn merged_order(sightings: [Sighting], lives: Lives, folded: Folds) -> List<Text> {
  ids = orders.merge(sightings.map(sighting => sighting.structure.links.keys()))
  if folded.is_empty() { ids } else { folded.boxes_of(ids).filter(box => lives.has(box)) }
}
