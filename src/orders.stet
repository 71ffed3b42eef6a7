// Merges the orders that a structure's members have in different steps.
import ./ranks

// A doubly linked ring of ids, which starts and ends at `origin`.
type Merged { next: Map<Text, Text>, previous: Map<Text, Text> }

const origin = ""  // No object has this id.

// Returns each id once. Earlier orders win, and a later one only adds its new ids, beside their
// neighbors. So a node that will be inserted has a gap waiting for it from the start.
pub fn merge(orders: [List<Text>]) -> List<Text> {
  var merged = Merged { next: Map(), previous: Map() }
  merged.link(origin, origin)
  for order in orders {
    first_known = order.first_where(id => merged.next.has(id)) else origin
    var last: Text = merged.previous[first_known]
    for id in order {
      if not merged.next.has(id) { merged.insert_after(last, id) }
      last = id
    }
  }

  var ids = List<Text>(), at: Text = merged.next[origin]
  while at != origin {
    ids.push(at)
    at = merged.next[at]
  }

  ids
}

// Moves ids in a merged order, so that it keeps each of the orders that no other contradicts.
pub fn reconcile(merged: [Text], orders: [List<Text>], is_loop: Bool = false) -> List<Text> {
  if orders.size <= 1 { return merged }

  // The ranks are far apart, so that ids which move together stay together.
  var rank_of = Map<Text, Int>()
  for at, id in merged { rank_of[id] = at * merged.size }

  steps = orders.filter(order => order.size > 1).map(order => {
    lowest = order.find_min_by(id => rank_of[id]) else panic("it isn't empty")
    read_from = if is_loop { lowest } else { 0 }
    List.filled_by(order.size - 1, at => {
      (order[(read_from + at) % order.size], order[(read_from + at + 1) % order.size])
    })
  })

  ranks.raise(edit rank_of, steps)
  merged.sorted_by(id => rank_of[id])
}

fn Merged.insert_after(edit self, known: Str, id: Str) {
  @link(id, @next[known])
  @link(known, id)
}

fn Merged.link(edit self, first: Str, second: Str) {
  @next[first] = second
  @previous[second] = first
}

test "new ids go beside their neighbors, and known ones stay in order" {
  expect merge([["b", "d"], ["a", "b", "c", "d", "e"]]) == ["a", "b", "c", "d", "e"]
  expect merge([["a", "b"], ["b", "a"], ["x", "y"]]) == ["a", "b", "x", "y"]
}
