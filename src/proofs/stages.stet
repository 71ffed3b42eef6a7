// Why boxes that have their own spots in the plan are apart in pixels.
part of stages

spec fn fits_rows(frame: Frame, plan: Plan, heights: [Int]) -> Bool {
  every item: Item {
    if frame.shows(item) { fits_row(item, frame, plan, heights) }
  }
}

spec fn fits_row(item: Item, frame: Frame, plan: Plan, heights: [Int]) -> Bool {
  plan.floor.spots.get(item) is some(spot)
    and heights.get(spot.row) is some(height)
    and needed_height(item, frame) <= height
}

// Each row ends above all the later ones, and by `end`.
spec fn are_stacked(tops: [Int], heights: [Int], end: Int) -> Bool {
  tops.size <= heights.size and every row, top in tops {
    0 < top
      and top + heights[row] <= end
      and every later in row + 1..tops.size { top + heights[row] < tops[later] }
  }
}

proof fn boxes_stay_in_spots_and_rows(stage: Stage, heights: [Int], steps: [Frame], step: Int) {
  require 0 <= step < steps.size, stage.plan.has_room_for(steps)
  require fits_rows(steps[step], stage.plan, heights)
  require are_stacked(stage.row_tops, heights, stage.height)
  require stage.plan.width * lane_width <= stage.width
  claim stage.keeps_apart(steps[step])
}
