import ./sketches { sketch }

fn letters(count: Int) -> List<Text> { List.filled_by(count, i => "{Char(u8(97 + i))}") }

fn together(ids: [Text]) -> Lives { Map.of(ids, id => (id, Life.at(0))) }

test "a long chain wraps into even rows" {
  expect sketch(chain(letters(3), together(letters(3)))) == ["a b c"]
  expect sketch(chain(letters(7), together(letters(7)))) == ["a b c d", "e f g"]
}

test "a ring runs clockwise" {
  expect sketch(ring(letters(3), together(letters(3)))) == [" a", "c b"]
  expect sketch(ring(letters(4), together(letters(4)))) == ["a b", "d c"]
  expect sketch(ring(letters(6), together(letters(6)))) == [" a b", "f   c", " e d"]
}

test "a large ring is folded" {
  expect sketch(ring(letters(26), together(letters(26))))
    == ["a b c d e", "j i h g f", "k l m n o", "t s r q p", "u v w x y", "        z"]
}

test "a replacement takes the place of the node that it replaces" {
  var lives = Map<Text, Life>()
  lives["a"] = Life { first: 0, last: 1 }
  lives["b"] = Life.at(0)
  lives["c"] = Life.at(1)
  expect sketch(chain(letters(3), lives)) == ["a *"]
}

test "a queue needs only as much room as it has at once" {
  ids = letters(20)
  lives = Map.of(ids, id => (id, Life { first: Int(id[0]), last: Int(id[0]) + 2 }))
  expect sketch(chain(ids, lives)) == ["* * *"]
}

test "no two nodes of a chain or a ring overlap" {
  ids = letters(each(1..=26))
  for cells in [chain(ids, together(ids)), ring(ids, together(ids))] {
    for id, cell in cells {
      expect cells.all(
        (other, near) => other == id
          or near.row != cell.row
          or (near.column - cell.column).abs() >= 2
      )
    }
  }
}
