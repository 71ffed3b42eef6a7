// What the whole story shows, from which the space is planned.
import ./families { Families }
import ./frames { Frame }
import ./shapes { Structure }

// `structures` has each step's. An object has one place, so they go by the whole story's families.
pub data Survey {
  steps: Frozen<List<Frame>>,
  families: Families,
  structures: List<List<Structure>>,
}

pub fn Survey.new(steps: Frozen<List<Frame>>) -> Survey {
  claim result.structures.size == steps.size
  claim every step, frame in steps { shapes.are_trees_sound(result.structures[step], frame) }
  claim every step, frame in steps { shapes.are_lists_sound(result.structures[step], frame) }

  overall = families.of_frames(steps)
  Survey {
    steps,
    families: overall,
    structures: steps.map(frame => shapes.recognize(frame, overall)),
  }
}
