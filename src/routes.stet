// Finds each arrow's way around the boxes of one frame. An arrow to the box next door is straight.
// Any other runs up or down in lanes between the boxes, and sideways in the channels between rows.
import ./floor { Item }
import ./frames { Frame, Lines }
import ./lanes { Lanes, Search, in_channel, in_row, per_lane }
import ./plans { Plan }

// `line` counts the source's fields from 0. A tally has one of these for each of its targets.
pub data Pointer { source: Item, field: Text, line: Int, target: Text }

pub type Side = left | right | bottom

// The part of an arrow that's in one channel, between two positions. Tracks count from the top.
pub data Hop { channel: Int, from: Int, to: Int, track: Int = 0 }

// An arrow with no hops is straight. `heading` is the way that it goes between its hops.
pub data Route { pointer: Pointer, exit: Side, heading: Heading, hops: List<Hop> = [] }
pub type Heading = up | down | level

// A box without its margins, in positions. `order` counts the boxes in reading order.
data Place { row: Int, left: Int, right: Int, margin: Int, order: Int }

fn Place.middle(self) -> Int { (@left + @right) / 2 }

// For each target and channel, where an arrow last met it, or else the port that's kept for one.
type Arrivals = Map<(Text, Int), Int>

// How far arrows keep from a box's corners, and from its sides once they've turned.
const clearance = 2 * per_lane

pub fn find(frame: Frame, plan: Plan) -> List<Route> {
  claim are_routes_of(result, frame)

  places = locate(frame, plan)
  var lanes = Lanes(plan.rows)
  for _, place in places {
    for position in place.left - clearance + 1..place.right + clearance {
      lanes.occupy(position, in_row(place.row))
    }
  }

  // Fields that are nearer to their channel get the inner lanes, so a box's arrows don't cross.
  var routes = pointers(frame).map(pointer => set_out(pointer, places))
  routes.sort_by(route => if route.heading == :up {
    route.pointer.line
  } else {
    -route.pointer.line
  })

  var arrivals = Map<(Text, Int), Int>()
  for route in routes {
    if not is_straight(route, frame, places) { keep_port(route, places, edit lanes, edit arrivals) }
  }

  // An arrow has to leave next to its box, so all of them do that before any passes by.
  for edit route in routes {
    if not is_straight(route, frame, places) { leave(edit route, places, edit lanes) }
  }

  for edit route in routes {
    if route.hops.is_empty() { continue }

    target = places[:object(route.pointer.target)]
    travel(edit route, target, edit lanes)
    arrive(edit route, target, edit lanes, edit arrivals)
  }

  routes
}

// Each pointer to an object that's there has a route, to that object or its fold, and so does each
// target of a tally. There are no other routes.
pub spec fn are_routes_of(found: [Route], frame: Frame) -> Bool {
  every pointer: Pointer {
    is_pointer_in(pointer, frame) == any route in found { route.pointer == pointer }
  }
}

spec fn is_pointer_in(pointer: Pointer, frame: Frame) -> Bool {
  match pointer.source {
    :variable(name) =>
      pointer.field == name and pointer.line == 0 and has_pointer(frame.variables, pointer, frame)
    :object(id) => frame.cards.get(id) is some(card)
      and card.lines.position(pointer.field) == pointer.line
      and has_pointer(card.lines, pointer, frame)
  }
}

spec fn has_pointer(lines: Lines, pointer: Pointer, frame: Frame) -> Bool {
  line = lines.get(pointer.field) else return false
  match line.folded {
    none => line.value is some(:pointer(id)) and id == pointer.target and frame.cards.has(id)
    some(:into_fold(id)) => id == pointer.target
    some(:tally(tally)) => tally.targets.has(pointer.target)
  }
}

fn locate(frame: Frame, plan: Plan) -> Map<Item, Place> {
  var places = Map<Item, Place>()
  for order, item in frame.items()
      .sorted_by(item => (plan.floor.spots[item].row, plan.floor.spots[item].left)) {
    spot = plan.floor.spots[item]
    size = plan.footprints[item]
    left = (spot.left + size.margin) * per_lane
    right = left + size.width * per_lane
    places[item] = Place { row: spot.row, left, right, margin: size.margin * per_lane, order }
  }

  places
}

fn pointers(frame: Frame) -> List<Pointer> {
  claim every pointer: Pointer { result.has(pointer) == is_pointer_in(pointer, frame) }

  var found = List<Pointer>()
  for name, line in frame.variables {
    invariant every pointer: Pointer {
      found.has(pointer)
        == (is_pointer_in(pointer, frame)
          and pointer.source is :variable(done)
          and not _rest.has(done))
    }

    found += frame.arrow_ends(line)
      .map(target => Pointer { source: :variable(name), field: name, line: 0, target })
  }

  for id, card in frame.cards {
    invariant every pointer in found { is_pointer_in(pointer, frame) }
    invariant every pointer: Pointer {
      if is_pointer_in(pointer, frame) {
        found.has(pointer) or (pointer.source is :object(owner) and _rest.has(owner))
      }
    }

    spec earlier = found
    for line, field in card.lines.keys() {
      invariant every pointer in found { is_pointer_in(pointer, frame) }
      invariant every pointer in earlier { found.has(pointer) }
      invariant every pointer: Pointer {
        if is_pointer_in(pointer, frame) and pointer.source == :object(id) and pointer.line < line {
          found.has(pointer)
        }
      }

      found += frame.arrow_ends(card.lines[field])
        .map(target => Pointer { source: :object(id), field, line, target })
    }
  }

  found
}

fn set_out(pointer: Pointer, places: Map<Item, Place>) -> Route {
  source = places[pointer.source]
  target = places[:object(pointer.target)]
  heading: Heading = if target.row < source.row {
    :up
  } else if target.row > source.row {
    :down
  } else {
    :level
  }

  exit: Side = if pointer.source is :variable(_) and heading != :up {
    :bottom
  } else if target.middle() < source.middle() {
    :left
  } else {
    :right
  }

  Route { pointer, exit, heading }
}

// The target has to be next door, and tall enough to be level with the field.
fn is_straight(route: Route, frame: Frame, places: Map<Item, Place>) -> Bool {
  pointer = route.pointer
  route.heading == :level
    and route.exit != :bottom
    and (places[pointer.source].order - places[:object(pointer.target)].order).abs() == 1
    and pointer.line < frame.cards[pointer.target].lines.size
}

// Arrows that leave a crowded box could take every port of a box across the channel. So one is kept
// beforehand, between the lanes, on each side that an arrow will arrive at.
fn keep_port(route: Route, places: Map<Item, Place>, edit lanes: Lanes, edit arrivals: Arrivals) {
  target = places[:object(route.pointer.target)]
  channel = last_channel(route, target)
  if arrivals.has((route.pointer.target, channel)) { return }

  spare = lanes.squeeze_in(target.ports(target.middle()), in_channel(channel))
  lanes.occupy(spare, in_channel(channel))
  arrivals[(route.pointer.target, channel)] = spare
}

// Starts the first hop. An arrow to the same row goes below it, since variables' arrows come from
// above.
fn leave(edit route: Route, places: Map<Item, Place>, edit lanes: Lanes) {
  claim route.pointer == old route.pointer

  source = places[route.pointer.source]
  channel = if route.heading == :up { source.row } else { source.row + 1 }
  levels = if route.exit == :bottom {
    in_channel(channel)
  } else {
    in_row(source.row).through(in_channel(channel))
  }

  search = match route.exit {
    :bottom => source.ports(places[:object(route.pointer.target)].middle())
    :left => Search {
      wanted: source.left - clearance,
      low: source.left - source.margin,
      high: source.left,
    }
    :right => Search {
      wanted: source.right + clearance,
      low: source.right,
      high: source.right + source.margin,
    }
  }

  position = lanes.nearest_free(search, levels) else lanes.squeeze_in(search, levels)
  lanes.occupy(position, levels)
  route.hops.push(Hop { channel, from: position, to: position })
}

fn last_channel(route: Route, target: Place) -> Int {
  if route.heading == :down { target.row } else { target.row + 1 }
}

// Passes the rows that are in the way, and only turns where it has to.
fn travel(edit route: Route, target: Place, edit lanes: Lanes) {
  claim route.pointer == old route.pointer

  var hop = route.hops.pop() else panic("the route has left its box")
  while hop.channel != last_channel(route, target) {
    next = if route.heading == :down { hop.channel + 1 } else { hop.channel - 1 }
    ahead = in_row(min(hop.channel, next)).through(in_channel(next))
    levels = ahead.through(in_channel(hop.channel))
    if hop.from % per_lane != 0 or not lanes.is_free(hop.from, ahead) {
      hop.to = lanes.detour(target.middle(), levels)
    }

    lanes.occupy(hop.to, levels)
    route.hops.push(hop)
    hop = Hop { channel: next, from: hop.to, to: hop.to }
  }

  route.hops.push(hop)
}

// Ends at the target's top or bottom. If that's full, the arrow joins another to the same object,
// or takes the port that was kept.
fn arrive(edit route: Route, target: Place, edit lanes: Lanes, edit arrivals: Arrivals) {
  claim route.pointer == old route.pointer

  edit hop = route.hops[route.hops.size - 1]
  side = (route.pointer.target, hop.channel)
  if not target.has_port(hop.from) {
    search = target.ports(target.middle())
    levels = in_channel(hop.channel)
    hop.to = lanes.nearest_free(search, levels) else arrivals[side]
    lanes.occupy(hop.to, levels)
  }

  arrivals[side] = hop.to
}

// Ports are the places on a box's top and bottom where arrows can meet it.
fn Place.has_port(self, position: Int) -> Bool {
  @left + clearance <= position <= @right - clearance
}

fn Place.ports(self, aim: Int) -> Search {
  Search {
    wanted: if @has_port(aim) { aim } else { @middle() },
    low: @left + clearance,
    high: @right - clearance,
  }
}
