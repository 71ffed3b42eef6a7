// Plans the space for all the steps at once. Each group is arranged on a grid, with its variables
// in a row above it. A cell of that grid holds a bundle: a member, above the groups that hang from
// it.
import ./arrangements
import ./floor { Floor, Item, Spot }
import ./folds { Folds }
import ./footprints { Footprints }
import ./frames { Frame }
import ./groups { Group, Holder }
import ./rows { Cells }
import ./seats { Seating, Seats }
import ./shelves { Block, Offset, running_totals }
import ./surveys { Survey }

// The width is in lanes. Every row has a box in some step.
pub data Plan { floor: Floor, footprints: Footprints, width: Int, rows: Int }

// Every box has a spot on the page that's as wide as its footprint, and is its own in each step
// that shows it.
pub spec fn Plan.has_room_for(self, steps: [Frame]) -> Bool {
  footprints.covers_steps(@footprints, steps, steps.size) and @fits_footprints()
}

spec fn Plan.fits_footprints(self) -> Bool {
  every item, size in @footprints {
    @floor.spots.get(item) is some(spot)
      and spot.life == size.life
      and spot.width == size.width + 2 * size.margin
      and 0 <= spot.left <= @width - spot.width
  }
}

// Boxes and whole groups, by their offsets from the block's top left corner.
data Layout { block: Block, boxes: Map<Item, Offset> = Map(), groups: Map<Int, Offset> = Map() }

// Grows the layout to hold another one at that offset.
fn Layout.include(edit self, other: Layout, at: Offset) {
  for item, offset in other.boxes { @boxes[item] = offset.plus(at) }
  for index, offset in other.groups { @groups[index] = offset.plus(at) }

  @block = Block {
    width: max(@block.width, at.left + other.block.width),
    rows: max(@block.rows, at.row + other.block.rows),
    life: @block.life.union(other.block.life),
  }
}

// One layout that holds all of these. There has to be at least one.
fn combine(parts: [(Layout, Offset)]) -> Layout {
  var whole = Layout { block: Block { width: 0, rows: 0, life: parts[0].0.block.life } }
  for (part, at) in parts { whole.include(part, at) }

  whole
}

fn shelve(parts: [Layout]) -> Layout {
  offsets = shelves.pack(parts.map(part => part.block))
  combine(List.filled_by(parts.size, index => (parts[index], offsets[index])))
}

fn lone_box(item: Item, sizes: Footprints) -> Layout {
  Layout {
    block: Block { width: sizes[item].span(), rows: 1, life: sizes[item].life },
    boxes: Map.of_pairs([(item, Offset {})]),
  }
}

// Stands for a group's layout, which isn't copied, since groups may nest deeply.
fn placeholder(index: Int, layouts: Map<Int, Layout>) -> Layout {
  Layout { block: layouts[index].block, groups: Map.of_pairs([(index, Offset {})]) }
}

// `shown` has the frames that are drawn, which are the survey's own unless the story is folded.
pub fn plan(survey: Survey, shown: [Frame], folded: Folds) -> Plan {
  claim result.has_room_for(shown)

  seats = Seats(survey, folded)
  gathered = groups.gather(survey, shown, seats)

  var sizes = footprints.measure(shown)
  of_seats = footprints.share(edit sizes, seats.inherited)
  var boxes = lay_out_page(gathered, of_seats, seats)
  for id, seat in seats.inherited { boxes[:object(id)] = boxes[:object(seat)] }

  settle(boxes, sizes)
}

// Where each seat and each variable should go.
fn lay_out_page(gathered: [Group], sizes: Footprints, seats: Seats) -> Map<Item, Offset> {
  layouts = lay_out_groups(gathered, sizes, seats)

  // Variables that never point to an object go at the top.
  attached = Set.of(gathered.flat_map(group => group.variables.map(variable => variable.name)))
  loose = sizes.keys().filter(item => item is :variable(name) and not attached.has(name))
  outermost =
    List.filled_by(gathered.size, index => index).filter(index => gathered[index].holder is none)
  var sections = List<(Layout, Offset)>(), top = 0
  for parts in [
    loose.map(item => lone_box(item, sizes)),
    outermost.map(index => placeholder(index, layouts)),
  ] {
    if parts.is_empty() { continue }
    section = shelve(parts)
    sections.push((section, Offset { row: top }))
    top += section.block.rows
  }

  if sections.is_empty() { return Map() }

  var page = combine(sections)
  for index in 0..gathered.size { page.include(layouts[index], page.groups[index]) }

  page.boxes
}

// A group comes after its holder's, so going backward lays out the innermost first.
fn lay_out_groups(gathered: [Group], sizes: Footprints, seats: Seats) -> Map<Int, Layout> {
  var layouts = Map<Int, Layout>(), hanging = Map<Text, List<(Int, Holder)>>()
  for index, group in gathered {
    if group.holder is some(holder) { hanging.get_or_insert(holder.name, []).push((index, holder)) }
  }

  for index, group in reverse gathered {
    bundles = Map.of(group.members, id => {
      member = lone_box(:object(id), sizes)
      (
        id,
        if hanging.get(id) is some(held) { bundle(member, held, layouts, sizes) } else { member },
      )
    })

    members = if group.sightings.is_empty() {
      bundles[group.members[0]]
    } else {
      lives = Map.of(group.members, id => (id, bundles[id].block.life))
      cells = arrangements.arrange(group.sightings, Seating { seats, lives })
      grid = on_grid(bundles, cells)
      has_sides = group.sightings.any(sighting => sighting.structure.shape == :tree)
      if has_sides and not grid.groups.is_empty() and not keeps_columns(grid, cells, sizes) {
        on_grid(Map.of(group.members, id => (id, centered(bundles[id], id, sizes))), cells)
      } else {
        grid
      }
    }

    layouts[index] = add_variables(members, group.variables, sizes)
  }

  layouts
}

fn bundle(
  member: Layout,
  held: [(Int, Holder)],
  layouts: Map<Int, Layout>,
  sizes: Footprints,
) -> Layout {
  below = shelve(held.map(((index, _)) => placeholder(index, layouts)))
  aim = mean(
    held.map(((index, holder)) => below.groups[index].left + middle(holder, layouts[index], sizes))
  )
  left = aim - member.block.width / 2
  combine([
    (member, Offset { left: max(left, 0) }),
    (below, Offset { row: 1, left: max(-left, 0) }),
  ])
}

// The middle of the boxes that the holder points to.
fn middle(holder: Holder, layout: Layout, sizes: Footprints) -> Int {
  mean(holder.targets.map(id => layout.middle_of(id, sizes)))
}

fn Layout.middle_of(self, id: Str, sizes: Footprints) -> Int {
  @boxes[:object(id)].left + sizes[:object(id)].span() / 2
}

// A member that's at one end of a wide bundle may be past those in the next column.
fn keeps_columns(grid: Layout, cells: Cells, sizes: Footprints) -> Bool {
  from_left = cells.map((id, cell) => (grid.middle_of(id, sizes), -cell.column)).sorted()
  from_left.map(((_, negated)) => -negated).is_sorted()
}

// Widens a bundle until its member is in the middle.
fn centered(bundle: Layout, id: Str, sizes: Footprints) -> Layout {
  at = bundle.middle_of(id, sizes)
  half = max(at, bundle.block.width - at)
  var widened = combine([(bundle, Offset { left: half - at })])
  widened.block.width = 2 * half
  widened
}

fn mean(numbers: [Int]) -> Int { numbers.sum() / numbers.size }

fn on_grid(bundles: Map<Text, Layout>, cells: Cells) -> Layout {
  var widths = List<Int>(), heights = List<Int>()
  for id, cell in cells {
    block = bundles[id].block
    widths.grow_to(cell.column + 2, 0)
    heights.grow_to(cell.row + 1, 0)
    for column in cell.column..cell.column + 2 {
      widths[column] = max(widths[column], block.width.ceil_div(2))
    }

    heights[cell.row] = max(heights[cell.row], block.rows)
  }

  lefts = running_totals(widths)
  tops = running_totals(heights)
  combine(cells.map((id, cell) => {
    left = (lefts[cell.column] + lefts[cell.column + 2] - bundles[id].block.width) / 2
    (bundles[id], Offset { row: tops[cell.row], left })
  }))
}

fn add_variables(members: Layout, variables: [Holder], sizes: Footprints) -> Layout {
  row = Floor.settle(variables.map(variable => {
    size = sizes[:variable(variable.name)]
    left = middle(variable, members, sizes) - size.span() / 2
    (:variable(variable.name), Spot { row: 0, left, width: size.span(), life: size.life })
  }))

  above = row.spots.map((item, spot) => (lone_box(item, sizes), Offset { left: spot.left }))
  combine(above + [(members, Offset { row: 1 })])
}

// Closes up the empty rows, and has the floor make sure that no box covers another.
fn settle(boxes: Map<Item, Offset>, sizes: Footprints) -> Plan {
  claim identical(result.footprints, sizes) and result.fits_footprints()

  used_rows = Set.of(boxes.map((_, offset) => offset.row)).keys().sorted()
  settled = Floor.settle(sizes.map((item, size) => {
    row = used_rows.partition_point(used => used < boxes[item].row)
    (item, Spot { row, left: boxes[item].left, width: size.span(), life: size.life })
  }))

  Plan {
    width: settled.spots.map((_, spot) => spot.left + spot.width).max() else 0,
    rows: used_rows.size,
    floor: settled,
    footprints: sizes,
  }
}
