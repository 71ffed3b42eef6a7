// Adjusts a proposed ranking, such as a list's order or a tree's rows, to suit all the steps.
import graph

// What one step needs: in each pair, the first id has to rank below the second.
pub type Wishes = List<(Text, Text)>

// Raises ranks until every wish is met. Where steps contradict each other, the proposal decides: a
// step that loses only keeps the wishes that were met already.
pub fn raise(edit ranks: Map<Text, Int>, steps: [Wishes]) {
  if steps.all(wishes => wishes.all(wish => is_met(wish, ranks))) { return }

  granted = without_contradictions(ranks, steps)
  :sorted(order) = graph.dependency_order(ranks.keys(), granted)
    else panic("the wishes that a ranking meets have no cycle")
  by_first = granted.group_by(wish => copy wish.0)
  for id in order.reversed() {
    wishes = by_first.get(id) else continue
    for (_, later) in wishes { ranks[later] = max(ranks[later], ranks[id] + 1) }
  }
}

fn is_met(wish: (Text, Text), ranks: Map<Text, Int>) -> Bool { ranks[wish.0] < ranks[wish.1] }

// A wish is contradicted if it's on a cycle, and so within one knot.
fn without_contradictions(ranks: Map<Text, Int>, steps: [Wishes]) -> Wishes {
  var knot_of = Map<Text, Int>()
  for knot, ids in graph.strongly_connected_components(
    ranks.keys(),
    steps.flat_map(wishes => wishes),
  ) {
    for id in ids { knot_of[id] = knot }
  }

  steps.flat_map(wishes => {
    loses = wishes.any(wish => not is_met(wish, ranks) and knot_of[wish.0] == knot_of[wish.1])
    wishes.filter(wish => not loses or is_met(wish, ranks))
  })
}
