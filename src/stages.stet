// Turns a plan's rows and lanes into pixels. One stage serves every step.
import ./floor { Item }
import ./frames { Frame }
import ./plans { Plan }

pub const lane_width = 8
pub const header_height = 38
pub const line_height = 22
const variable_height = 26
const channel_height = 36

pub data Rect { x: Int, y: Int, width: Int, height: Int }

pub fn Rect.right(self) -> Int { @x + @width }
pub fn Rect.bottom(self) -> Int { @y + @height }

// Channel n is the space above row n, and there's one more below the last row.
pub type Stage {
  plan: Plan,
  row_tops: List<Int>,
  pub readonly width: Int,
  pub readonly height: Int,
}

pub fn Stage.new(take plan: Plan, story: [Frame]) -> Stage {
  var heights = List.filled(plan.rows, 0)
  for frame in story {
    for item in frame.items() {
      edit height = heights[plan.floor.spots[item].row]
      height = max(height, box_height(item, frame))
    }
  }

  var row_tops = List<Int>(), y = 0
  for height in heights {
    row_tops.push(y + channel_height)
    y += channel_height + height
  }

  Stage { row_tops, width: plan.width * lane_width, height: y + channel_height, plan }
}

pub fn Stage.rect(self, item: Item, frame: Frame) -> Rect {
  claim is_at_home(result, item, self)

  spot = @plan.floor.spots[item]
  size = @plan.footprints[item]
  Rect {
    x: (spot.left + size.margin) * lane_width,
    y: @row_tops[spot.row],
    width: size.width * lane_width,
    height: box_height(item, frame),
  }
}

// No step has a say in this, so a box can't move. It can only grow downward, if it gains fields.
spec fn is_at_home(rect: Rect, item: Item, stage: Stage) -> Bool {
  spot = stage.plan.floor.spots.get(item) else return false
  size = stage.plan.footprints.get(item) else return false
  rect.x == (spot.left + size.margin) * lane_width
    and stage.row_tops.get(spot.row) == rect.y
    and rect.width == size.width * lane_width
}

fn box_height(item: Item, frame: Frame) -> Int {
  match item {
    :variable(_) => variable_height
    :object(id) => header_height + frame.cards[id].lines.size * line_height
  }
}
