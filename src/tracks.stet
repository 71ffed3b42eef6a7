// Gives each sideways run of an arrow a track of its own in its channel.
import ./routes { Heading, Hop, Route }

pub fn assign(edit found: List<Route>) {
  claim found.size == (old found).size
  claim every index, route in found { route.pointer == (old found)[index].pointer }

  var channels = Map<Int, List<(Int, Int)>>()
  for index, route in found {
    for at, hop in route.hops {
      if hop.from != hop.to { channels.get_or_insert(hop.channel, []).push((index, at)) }
    }
  }

  for _, positions in channels {
    ranked = positions.sorted_by(((index, at)) => rank(found[index].hops[at], found[index].heading))
    for place, track in stack(ranked.map(((index, at)) => found[index].hops[at])) {
      (index, at) = ranked[place]
      found[index].hops[at].track = track
    }
  }
}

// Each hop takes the first track below all the earlier ones that it overlaps.
fn stack(hops: [Hop]) -> List<Int> {
  // The extra position keeps two runs on one track a lane apart.
  spans = hops.map(hop => (min(hop.from, hop.to), max(hop.from, hop.to) + 1))
  ends = spans.flat_map(((low, high)) => [low, high]).sorted()
  var depths = List.filled(ends.size, 0), chosen = List<Int>()
  for (low, high) in spans {
    edit covered =
      depths[ends.partition_point(end => end < low)..ends.partition_point(end => end <= high)]
    track = covered.max() else panic("a span covers its own ends")
    for edit depth in covered { depth = track + 1 }

    chosen.push(track)
  }

  chosen
}

// The order from the top in which arrows cross least. Those that turn back go first, inside each
// other. Of those that go the same way, the one that starts furthest ahead turns first.
fn rank(hop: Hop, heading: Heading) -> (Int, Int) {
  (top, bottom) = match heading {
    :level => return (0, (hop.to - hop.from).abs())
    :down => (hop.from, hop.to)
    :up => (hop.to, hop.from)
  }

  if top < bottom { (1, -top) } else { (2, top) }
}

// How many tracks each channel needs in its busiest step.
pub fn count(steps: [List<Route>], channels: Int) -> List<Int> {
  var counts = List.filled(channels, 0)
  for found in steps {
    for route in found {
      for hop in route.hops {
        if hop.from != hop.to {
          counts[hop.channel] = max(counts[hop.channel], hop.track + 1)
        }
      }
    }
  }

  counts
}
