// Draws pointers along their routes.
import markup
import ./frames { Frame }
import ./routes { Route }
import ./stages { Stage, header_height, position_width, line_height }

data Point { x: Int, y: Int }

// Later kinds are drawn on top.
type Kind = lost | from_variable | plain | changed

const corner_radius = 7
const head_length = 8
const head_half_width = 4

// Arrows that go right run this far above the middle of their field, and those that go left run as
// far below it. So two that face each other don't meet.
const keep_apart = 4

pub fn draw(found: [Route], frame: Frame, stage: Stage) -> List<Html> {
  proved require routes.are_routes_of(found, frame)
  claim result.size == found.size

  found
    .sorted_by(route => Int(kind(route, frame)))
    .map(route => arrow(course(route, frame, stage), kind(route, frame)))
}

fn kind(route: Route, frame: Frame) -> Kind {
  field = route.pointer.field
  match route.pointer.source {
    :variable(_) => if frame.variables[field].is_changed { :changed } else { :from_variable }
    :object(id) => {
      card = frame.cards[id]
      if card.lines[field].is_changed {
        :changed
      } else if card.is_reachable {
        :plain
      } else {
        :lost
      }
    }
  }
}

// The arrow's start, its corners and its tip.
fn course(route: Route, frame: Frame, stage: Stage) -> List<Point> {
  source = stage.rect(route.pointer.source, frame)
  target = stage.rect(:object(route.pointer.target), frame)
  middle = match route.pointer.source {
    :variable(_) => source.y + source.height / 2
    :object(_) => source.y + header_height + route.pointer.line * line_height + line_height / 2
  }

  start = match route.exit {
    :left => Point { x: source.x, y: middle + keep_apart }
    :right => Point { x: source.right(), y: middle - keep_apart }
    :bottom => Point { x: route.hops[0].from * position_width, y: source.bottom() }
  }

  [first, ..] = route.hops else return [
    start,
    Point { ..start, x: if route.exit == :left { target.right() } else { target.x } },
  ]

  var points: List<Point> = [start], x = first.from * position_width
  if route.exit != :bottom { points.push(Point { x, y: start.y }) }
  for hop in route.hops {
    if hop.from == hop.to { continue }

    y = stage.track_y(hop.channel, hop.track)
    points.push(Point { x, y })
    x = hop.to * position_width
    points.push(Point { x, y })
  }

  points.push(Point { x, y: if route.heading == :down { target.y } else { target.bottom() } })
  points
}

fn arrow(points: [Point], kind: Kind) -> Html {
  start = points[0]
  tip = points[points.size - 1]
  base = tip.toward(points[points.size - 2], head_length)

  var path = "M{start.text()}"
  for at in 1..points.size - 1 {
    corner = points[at]
    radius =
      min(corner_radius, min(corner.distance(points[at - 1]), corner.distance(points[at + 1])) / 2)
    path += " L{corner.toward(points[at - 1], radius).text()}"
    path += " Q{corner.text()} {corner.toward(points[at + 1], radius).text()}"
  }

  path += " L{base.text()}"

  across = Point {
    x: (tip.y - base.y).sign() * head_half_width,
    y: (tip.x - base.x).sign() * head_half_width,
  }

  head =
    "{tip.text()} {base.x + across.x},{base.y + across.y} {base.x - across.x},{base.y - across.y}"
  """
    <g class="arrow {kind.name}"><path d="{path}"/><circle cx="{start.x}" cy="{start.y}" r="3"/><polygon points="{head}"/></g>

    """
}

fn Point.text(self) -> Text { "{@x},{@y}" }

// These two are for points in one horizontal or vertical line.
fn Point.distance(self, other: Point) -> Int { (other.x - @x).abs() + (other.y - @y).abs() }

fn Point.toward(self, other: Point, length: Int) -> Point {
  Point { x: @x + (other.x - @x).sign() * length, y: @y + (other.y - @y).sign() * length }
}
