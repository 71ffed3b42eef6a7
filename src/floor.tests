fn wish(id: Str, row: Int, left: Int, first: Size, last: Size) -> (Item, Spot) {
  (:object(id), Spot { row, left, width: 10, life: Life { first, last } })
}

fn lefts(wishes: [(Item, Spot)]) -> List<Int> {
  floor = Floor.settle(wishes)
  wishes.map(((item, _)) => floor.spots[item].left)
}

test "boxes that fit get their wishes, in any order" {
  expect lefts([wish("a", 0, 30, 0, 1), wish("b", 0, 0, 0, 1), wish("c", 1, 0, 0, 1)]) == [30, 0, 0]
}

test "a box gives way to one that shares even one step with it" {
  expect lefts([wish("a", 0, 0, 0, 2), wish("b", 0, 5, 2, 3)]) == [0, 10]
}

test "boxes that never meet share a place" {
  expect lefts([wish("a", 0, 0, 0, 1), wish("b", 0, 0, 2, 3)]) == [0, 0]
}
