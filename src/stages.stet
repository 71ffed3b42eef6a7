// Turns a plan's rows and lanes into pixels. One stage serves every step.
part proofs/stages

import ./floor { Item }
import ./frames { Frame }
import ./lanes
import ./plans { Plan }
import ./routes { Route }
import ./tracks

pub const lane_width = 8
pub const position_width = lane_width / lanes.per_lane
pub const header_height = 38
pub const line_height = 22
const variable_height = 26
const track_pitch = 8
const above_tracks = 18  // This leaves room for a corner and an arrowhead.
const below_tracks = 12

pub data Rect { x: Int, y: Int, width: Int, height: Int }

pub fn Rect.right(self) -> Int { @x + @width }
pub fn Rect.bottom(self) -> Int { @y + @height }

// Channel n is the space above row n, and there's one more below the last row.
pub type Stage {
  pub readonly plan: Plan,
  channel_tops: List<Int>,
  row_tops: List<Int>,
  pub readonly width: Int,
  pub readonly height: Int,
}

// Each row and channel is as tall as it has to be in any step. `found` has each step's routes.
pub fn Stage.new(take plan: Plan, steps: [Frame], found: [List<Route>]) -> Stage {
  proved require plan.has_room_for(steps)
  claim every frame in steps { result.keeps_apart(frame) }

  heights = row_heights(plan, steps)
  var channel_tops = List<Int>(), row_tops = List<Int>(), y = 0
  for channel, track_count in tracks.count(found, plan.rows + 1) {
    // This is why boxes in different rows never meet.
    invariant row_tops.size == channel and y >= 0 and are_stacked(row_tops, heights, y)

    channel_tops.push(y)
    y += above_tracks + max(track_count, 1) * track_pitch + below_tracks
    row_tops.push(y)
    y += heights[channel]
  }

  // In a crowded step, arrows go around the ends of the rows.
  var width = plan.width * lane_width
  for step in found {
    for route in step {
      for hop in route.hops { width = max(width, hop.to * position_width) }
    }
  }

  stage = Stage { channel_tops, row_tops, width, height: y, plan }
  prove every step in 0..steps.size { stage.keeps_apart(steps[step]) } by {
    boxes_stay_in_spots_and_rows(stage, heights, steps, step)
  }

  stage
}

fn row_heights(plan: Plan, steps: [Frame]) -> List<Int> {
  claim result.size == plan.rows + 1 and every height in result { height >= 0 }
  claim every frame in steps { fits_rows(frame, plan, result) }

  var heights = List.filled(plan.rows + 1, 0)
  for frame in steps {
    items = frame.items()
    for at, item in items {
      invariant every done in items[..at] { fits_row(done, frame, plan, heights) }

      edit height = heights[plan.floor.spots[item].row]
      height = max(height, box_height(item, frame))
    }
  }

  heights
}

// In pixels, each of the frame's boxes is on the stage, and no two of them cover or touch each
// other.
pub spec fn Stage.keeps_apart(self, frame: Frame) -> Bool {
  every item: Item {
    every rect: Rect {
      if is_box_of(rect, item, frame, self) {
        0 < rect.x
          and rect.x + rect.width < @width
          and 0 < rect.y
          and rect.y + rect.height <= @height
          and every other: Item {
            every other_rect: Rect {
              if other != item and is_box_of(other_rect, other, frame, self) {
                are_apart(rect, other_rect)
              }
            }
          }
      }
    }
  }
}

spec fn are_apart(a: Rect, b: Rect) -> Bool {
  a.x + a.width < b.x or b.x + b.width < a.x or a.y + a.height < b.y or b.y + b.height < a.y
}

// This is the rectangle that `Stage.rect` gives.
spec fn is_box_of(rect: Rect, item: Item, frame: Frame, stage: Stage) -> Bool {
  frame.shows(item) and is_at_home(rect, item, stage) and rect.height == needed_height(item, frame)
}

spec fn needed_height(item: Item, frame: Frame) -> Int {
  :object(id) = item else return variable_height
  count = frame.cards.get(id)?.lines.size else frame.freed.get(id)?.lines.size else 0
  header_height + count * line_height
}

pub fn Stage.track_y(self, channel: Int, track: Int) -> Int {
  @channel_tops[channel] + above_tracks + track * track_pitch
}

pub fn Stage.rect(self, item: Item, frame: Frame) -> Rect {
  claim is_at_home(result, item, self)
  claim if frame.shows(item) { is_box_of(result, item, frame, self) }

  spot = @plan.floor.spots[item]
  size = @plan.footprints[item]
  Rect {
    x: (spot.left + size.margin) * lane_width,
    y: @row_tops[spot.row],
    width: size.width * lane_width,
    height: box_height(item, frame),
  }
}

// No step has a say in this, so a box can't move. It can only grow downward, if it gains fields.
spec fn is_at_home(rect: Rect, item: Item, stage: Stage) -> Bool {
  spot = stage.plan.floor.spots.get(item) else return false
  size = stage.plan.footprints.get(item) else return false
  rect.x == (spot.left + size.margin) * lane_width
    and stage.row_tops.get(spot.row) == rect.y
    and rect.width == size.width * lane_width
}

fn box_height(item: Item, frame: Frame) -> Int {
  match item {
    :variable(_) => variable_height
    :object(id) => header_height
      + (frame.cards.get(id)?.lines.size else frame.freed[id].lines.size) * line_height
  }
}
