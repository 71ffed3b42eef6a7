// Works out all that the pictures need, before any is drawn.
import ./families
import ./frames { Frame }
import ./plans
import ./shapes { Structure }
import ./snapshots { Story }
import ./stages { Stage }

// `frames` and `structures` have an item for each step.
pub data Storyboard {
  title: Text,
  frames: List<Frame>,
  structures: List<List<Structure>>,
  stage: Stage,
}

pub fn Storyboard.new(story: Story) -> Storyboard {
  steps = frames.of_story(story)
  related = families.of_frames(steps)
  structures = steps.map(frame => shapes.recognize(frame, related))
  stage = Stage(plans.plan(steps, structures), steps)
  Storyboard { title: story.title, frames: steps, structures, stage }
}
