// The one place that each box has for the whole storyboard. Arrangements only propose places.
import ./lives { Life, Skyline }

pub type Item = object(Text) | variable(Text)

// The room that a box and its margins take in a row.
pub data Spot { row: Int, left: Int, width: Size, life: Life }

pub type Floor { pub readonly spots: Map<Item, Spot> = Map(), rows: Map<Int, Skyline> = Map() }
  // No box covers another.
  claim every item, spot in @spots {
    every other_item, other in @spots { item == other_item or not collide(spot, other) }
  }
  claim every _, spot in @spots { @rows.get(spot.row) is some(row) and is_behind(spot, row) }

spec fn collide(a: Spot, b: Spot) -> Bool {
  a.row == b.row
    and a.left < b.left + b.width
    and b.left < a.left + a.width
    and max(a.life.first, b.life.first) <= min(a.life.last, b.life.last)
}

spec fn is_behind(spot: Spot, row: Skyline) -> Bool {
  every step in spot.life.first..=spot.life.last { spot.left + spot.width <= row.end_at(step) }
}

// Gives each item the spot that it wants, or one further right if that's taken.
pub fn Floor.settle(wishes: [(Item, Spot)]) -> Floor {
  claim every entry in wishes { result.grants(entry.0, entry.1) }

  var floor = Floor {}
  from_left = wishes.sorted_by(((_, wish)) => wish.left)
  for at, (item, wish) in from_left {
    invariant every entry in from_left[..at] { floor.grants(entry.0, entry.1) }

    floor.place(item, wish)
  }

  floor
}

pub spec fn Floor.grants(self, item: Item, wish: Spot) -> Bool {
  spot = @spots.get(item) else return false
  spot.left >= max(wish.left, 0) and spot == Spot { ..wish, left: spot.left }
}

fn Floor.place(edit self, item: Item, wish: Spot) {
  require not @spots.has(item)

  claim @grants(item, wish)

  // Nothing that has a place is moved.
  claim every other, spot in old @spots { @spots.get(other) == spot }

  edit row = @rows.get_or_insert(wish.row, Skyline())
  left = max(wish.left, row.end(wish.life))
  row.fill(wish.life, left + wish.width)
  @spots[item] = Spot { ..wish, left }
}
