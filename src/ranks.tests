import ./stories { Id }

fn named(steps: [List<(Id, Id)>]) -> List<Wishes> {
  steps.map(pairs => pairs.map(((low, high)) => (copy low.name, copy high.name)))
}

test "a wish that's met stays met, whatever the others are" (
  proposal: [u8; 7],
  steps: List<List<(Id, Id)>>,
) {
  proposed = Map.of(Id.all, id => (copy id.name, Int(proposal[Int(id)])))
  var ranks = copy proposed
  raise(edit ranks, named(steps))
  for wishes in named(steps) {
    expect wishes.all(wish => is_met(wish, ranks) or not is_met(wish, proposed))
  }
}

test "every wish is met if some ranking would meet them all" (
  proposal: [u8; 7],
  steps: List<List<(Id, Id)>>,
) {
  var ranks = Map.of(Id.all, id => (copy id.name, Int(proposal[Int(id)])))
  agreed = named(steps).map(wishes => wishes.filter(((low, high)) => low < high))
  raise(edit ranks, agreed)
  expect agreed.all(wishes => wishes.all(((low, high)) => ranks[low] < ranks[high]))
}
