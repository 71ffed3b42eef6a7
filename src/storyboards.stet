// Works out all that the pictures need, before any is drawn.
import ./families
import ./folds { Folds }
import ./frames { Frame }
import ./plans
import ./routes { Route }
import ./tracks
import ./shapes { Structure }
import ./snapshots { Story }
import ./stages { Stage }

// Each list has an item for each step.
pub type Storyboard {
  pub readonly title: Text,
  pub readonly frames: List<Frame>,
  pub readonly structures: List<List<Structure>>,
  pub readonly routes: List<List<Route>>,
  pub readonly stage: Stage,
}
  claim @structures.size == @frames.size
  claim every step, frame in @frames { shapes.are_trees_sound(@structures[step], frame) }
  claim every step, frame in @frames { shapes.are_lists_sound(@structures[step], frame) }
  claim every frame in @frames { @stage.keeps_apart(frame) }
  claim @routes.size == @frames.size
  claim every step, frame in @frames { routes.are_routes_of(@routes[step], frame) }

pub fn Storyboard.new(story: Story) -> Storyboard {
  claim frames.are_frames_of(result.frames, story)

  steps = frames.of_story(story)
  overall = families.of_frames(steps)
  var structures = steps.map(frame => shapes.recognize(frame, overall))
  plan = plans.plan(steps, structures, overall, steps, Folds.empty())

  // The space is planned from all the steps, but each is named by what it shows.
  for step, frame in steps {
    own = families.of_step(steps, step, overall) else continue
    structures[step] = shapes.recognize(frame, own)
  }

  var found = steps.map(frame => routes.find(frame, plan))
  for edit step in found { tracks.assign(edit step) }

  stage = Stage(plan, steps, found)
  Storyboard { title: story.title, frames: steps, structures, routes: found, stage }
}
