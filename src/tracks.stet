// Gives each sideways run of an arrow a track of its own in its channel.
import ./routes { Heading, Hop, Route }

// A hop takes the first track below all those that it overlaps.
pub fn assign(edit found: List<Route>) {
  var turns = List<(Int, Int)>()
  for index, route in found {
    for at, hop in route.hops {
      if hop.from != hop.to { turns.push((index, at)) }
    }
  }

  turns.sort_by(((index, at)) => rank(found[index].hops[at], found[index].heading))
  var depths = Map<Int, List<Int>>()
  for (index, at) in turns {
    edit hop = found[index].hops[at]
    low = min(hop.from, hop.to)
    high = max(hop.from, hop.to) + 1  // This keeps two runs on one track a lane apart.
    edit used = depths.get_or_insert(hop.channel, [])
    used.grow_to(high + 1, 0)
    hop.track = used[low..high + 1].max() else panic("a turn has a length")
    for position in low..=high { used[position] = hop.track + 1 }
  }
}

// The order from the top in which arrows cross least. Those that turn back go first, inside each
// other. Of those that go the same way, the one that starts furthest ahead turns first.
fn rank(hop: Hop, heading: Heading) -> (Int, Int) {
  (top, bottom) = match heading {
    :level => return (0, (hop.to - hop.from).abs())
    :down => (hop.from, hop.to)
    :up => (hop.to, hop.from)
  }

  if top < bottom { (1, -top) } else { (2, top) }
}

// How many tracks each channel needs in its busiest step.
pub fn count(steps: [List<Route>], channels: Int) -> List<Int> {
  var counts = List.filled(channels, 0)
  for found in steps {
    for route in found {
      for hop in route.hops {
        if hop.from != hop.to {
          counts[hop.channel] = max(counts[hop.channel], hop.track + 1)
        }
      }
    }
  }

  counts
}
