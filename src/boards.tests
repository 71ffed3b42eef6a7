// Reads a storyboard as text: what's printed about it, and where its boxes are.
import ./snapshots { Story }
import ./stages { Rect }
import ./stories
import ./storyboards { Detail, Storyboard }
import ./summary

// What the command prints about each step.
pub fn described(steps: [Text]) -> List<Text> {
  board = Storyboard(stories.written(steps))
  List.filled_by(steps.size, step => summary.describe(board.frames[step], board.structures[step]))
}

// Each box's row, and its rank from the left in that row. A pointer's text can widen a box, so the
// pixels themselves may differ. A fold goes by its first object.
pub fn places(
  story: Story,
  detail: Detail = :whole,
  with_variables: Bool = false,
) -> Map<Text, (Int, Int)> {
  board = Storyboard(story, detail)
  var rects = Map<Text, Rect>()
  for frame in board.shown {
    for id, _ in frame.cards { rects[id] = board.stage.rect(:object(id), frame) }
    if with_variables {
      for name, _ in frame.variables { rects[name] = board.stage.rect(:variable(name), frame) }
    }
  }

  tops = Set.of(rects.map((_, rect) => rect.y))
  Map.of_pairs(rects.map((id, rect) => {
    rank = rects.count((_, other) => other.y == rect.y and other.x < rect.x)
    (id, (tops.count(top => top < rect.y), rank))
  }))
}

// The boxes in each row, from the top down.
pub fn rows(steps: [Text], detail: Detail = :whole, with_variables: Bool = false) -> List<Text> {
  found = places(stories.written(steps), detail, with_variables)
  found.keys().sorted_by(id => found[id]).group_by(id => found[id].0).map((_, ids) => ids.join(""))
}
