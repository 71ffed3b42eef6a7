// Finds each arrow's way around the boxes of one frame. An arrow to the box next door is straight.
// Any other runs up or down in lanes between the boxes, and sideways in the channels between rows.
import ./floor { Item }
import ./frames { Frame }
import ./lanes { Lanes, Levels, in_channel, in_row }
import ./plans { Plan }

// `line` counts the source's fields from 0.
pub data Pointer { source: Item, field: Text, line: Int, target: Text }

pub type Side = left | right | bottom

// The part of an arrow that's in one channel, between two lanes. Tracks count from the top.
pub data Hop { channel: Int, from: Int, to: Int, track: Int = 0 }

// An arrow with no hops is straight. `heading` is the way that it goes between its hops.
pub data Route { pointer: Pointer, exit: Side, heading: Heading, hops: List<Hop> = [] }
pub type Heading = up | down | level

// A box without its margins, in lanes. `order` counts the boxes in reading order.
data Place { row: Int, left: Int, right: Int, margin: Int, order: Int }

fn Place.middle(self) -> Int { (@left + @right) / 2 }

pub fn find(frame: Frame, plan: Plan) -> List<Route> {
  places = locate(frame, plan)
  var lanes = Lanes(plan.rows)
  for _, place in places {
    for lane in place.left - 1..=place.right + 1 { lanes.occupy(lane, in_row(place.row)) }
  }

  // Fields that are nearer to their channel get the inner lanes, so a box's arrows don't cross.
  var routes = pointers(frame).map(pointer => set_out(pointer, places))
  routes.sort_by(route => if route.heading == :up {
    route.pointer.line
  } else {
    -route.pointer.line
  })

  // An arrow has to leave next to its box, so all of them do that before any passes by.
  for edit route in routes {
    if not is_straight(route, frame, places) { leave(edit route, places, edit lanes) }
  }

  for edit route in routes {
    if not route.hops.is_empty() {
      travel(edit route, places[:object(route.pointer.target)], edit lanes)
    }
  }

  routes
}

fn locate(frame: Frame, plan: Plan) -> Map<Item, Place> {
  var places = Map<Item, Place>()
  for order, item in frame.items()
      .sorted_by(item => (plan.floor.spots[item].row, plan.floor.spots[item].left)) {
    spot = plan.floor.spots[item]
    size = plan.footprints[item]
    left = spot.left + size.margin
    places[item] = Place {
      row: spot.row,
      left,
      right: left + size.width,
      margin: size.margin,
      order,
    }
  }

  places
}

fn pointers(frame: Frame) -> List<Pointer> {
  var found = frame.variables.filter_map((name, line) => {
    Pointer { source: :variable(name), field: name, line: 0, target: try frame.target(line) }
  })

  for id, card in frame.cards {
    for line, field in card.lines.keys() {
      target = frame.target(card.lines[field]) else continue
      found.push(Pointer { source: :object(id), field, line, target })
    }
  }

  found
}

fn set_out(pointer: Pointer, places: Map<Item, Place>) -> Route {
  source = places[pointer.source]
  target = places[:object(pointer.target)]
  heading: Heading = if target.row < source.row {
    :up
  } else if target.row > source.row {
    :down
  } else {
    :level
  }

  exit: Side = if pointer.source is :variable(_) and heading != :up {
    :bottom
  } else if target.middle() < source.middle() {
    :left
  } else {
    :right
  }

  Route { pointer, exit, heading }
}

// The target has to be next door, and tall enough to be level with the field.
fn is_straight(route: Route, frame: Frame, places: Map<Item, Place>) -> Bool {
  pointer = route.pointer
  route.heading == :level
    and route.exit != :bottom
    and (places[pointer.source].order - places[:object(pointer.target)].order).abs() == 1
    and pointer.line < frame.cards[pointer.target].lines.size
}

// Starts the first hop. An arrow to the same row goes below it, since variables' arrows come from
// above.
fn leave(edit route: Route, places: Map<Item, Place>, edit lanes: Lanes) {
  source = places[route.pointer.source]
  channel = if route.heading == :up { source.row } else { source.row + 1 }
  beside = in_row(source.row).through(in_channel(channel))
  aim = places[:object(route.pointer.target)].middle()
  lane = match route.exit {
    :bottom => attach(source, aim, channel, edit lanes)
    :left => claim_or_share(
      source.left - 2,
      source.left - source.margin,
      source.left - 2,
      beside,
      edit lanes,
    )
    :right => claim_or_share(
      source.right + 2,
      source.right + 2,
      source.right + source.margin,
      beside,
      edit lanes,
    )
  }

  route.hops.push(Hop { channel, from: lane, to: lane })
}

// Passes the rows that are in the way, and ends at the target's top or bottom.
fn travel(edit route: Route, target: Place, edit lanes: Lanes) {
  last_channel = if route.heading == :down { target.row } else { target.row + 1 }
  var hop = route.hops.pop() else panic("the route has left its box")
  while hop.channel != last_channel {
    next = if route.heading == :down { hop.channel + 1 } else { hop.channel - 1 }
    ahead = in_row(min(hop.channel, next)).through(in_channel(next))
    if not lanes.is_free(hop.from, ahead) {
      levels = ahead.through(in_channel(hop.channel))
      hop.to = lanes.nearest_free(
        target.middle(),
        0,
        max(lanes.end(levels), target.middle()),
        levels,
      ) else panic("the lane at the end is free")
      lanes.occupy(hop.to, in_channel(hop.channel))
    }

    lanes.occupy(hop.to, ahead)
    route.hops.push(hop)
    hop = Hop { channel: next, from: hop.to, to: hop.to }
  }

  if not target.has_port(hop.from) {
    hop.to = attach(target, target.middle(), hop.channel, edit lanes)
  }

  route.hops.push(hop)
}

// Arrows meet a box's top and bottom away from its corners.
fn Place.has_port(self, lane: Int) -> Bool { @left + 2 <= lane <= @right - 2 }

fn attach(place: Place, aim: Int, channel: Int, edit lanes: Lanes) -> Int {
  wanted = if place.has_port(aim) { aim } else { place.middle() }
  claim_or_share(wanted, place.left + 2, place.right - 2, in_channel(channel), edit lanes)
}

// If more arrows meet a box than it has lanes for, the rest join the one in the wanted lane.
fn claim_or_share(wanted: Int, low: Int, high: Int, levels: Levels, edit lanes: Lanes) -> Int {
  lane = lanes.nearest_free(wanted, low, high, levels) else wanted
  lanes.occupy(lane, levels)
  lane
}
