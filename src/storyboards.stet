// Works out all that the pictures need, before any is drawn.
import ./families
import ./foldings { Folding }
import ./frames { Frame }
import ./plans
import ./routes { Route }
import ./tracks
import ./shapes { Structure }
import ./snapshots { Story }
import ./stages { Stage }
import ./surveys { Survey }

// A folded storyboard keeps the objects with these ids out of its folds.
pub type Detail = whole | folded(kept: List<Text>)

// Each list has an item for each step. Names and counts come from `frames`, and `shown` is drawn.
// They're one and the same unless it's folded.
pub type Storyboard {
  pub readonly title: Text,
  pub readonly frames: Frozen<List<Frame>>,
  pub readonly folding: Folding,
  pub readonly shown: Frozen<List<Frame>>,
  pub readonly structures: List<List<Structure>>,
  pub readonly routes: List<List<Route>>,
  pub readonly stage: Stage,
}
  claim @structures.size == @frames.size
  claim every step, frame in @frames { shapes.are_trees_sound(@structures[step], frame) }
  claim every step, frame in @frames { shapes.are_lists_sound(@structures[step], frame) }
  claim every frame in @shown { @stage.keeps_apart(frame) }
  claim @shown.size == @frames.size and @routes.size == @frames.size
  claim every step, frame in @frames { foldings.is_true_to(@shown[step], frame, @folding.folds) }
  claim every step, frame in @frames { @folding.keeps_freed(@shown[step].freed, frame.freed) }
  claim every step, frame in @shown { routes.are_routes_of(@routes[step], frame) }

pub fn Storyboard.frees_anything(self) -> Bool { @frames.any(frame => not frame.freed.is_empty()) }

pub fn Storyboard.new(story: Story, detail: Detail = :whole) -> Storyboard {
  claim frames.are_frames_of(result.frames, story)
  claim if detail is :whole { identical(result.shown, result.frames) }

  // No live object is shown as freed, and a gray box has nothing that looks like a change or a bug.
  claim every step, frame in result.shown {
    every id, remains in frame.freed {
      not story.snapshots[step].objects.has(id)
        and not frame.cards.has(id)
        and every _, line in remains.lines { not line.is_marked() }
    }
  }

  steps = Frozen.of(frames.of_story(story))
  folding = match detail {
    :whole => Folding.empty()
    :folded(kept) => Folding(story, steps, kept)
  }

  shown = folding.show(steps)
  survey = Survey(steps)
  plan = plans.plan(survey, shown, folding.folds)

  // The space is planned from all the steps, but each is named by what it shows.
  var structures = take survey.structures
  for step, frame in steps {
    own = families.of_step(steps, step, survey.families) else continue
    structures[step] = shapes.recognize(frame, own)
  }

  var found = shown.map(frame => routes.find(frame, plan))
  for edit step in found { tracks.assign(edit step) }

  stage = Stage(plan, shown, found)
  Storyboard { title: story.title, frames: steps, folding, shown, structures, routes: found, stage }
}
