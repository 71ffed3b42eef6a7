// An address that's reused keeps its place, and upsets nothing else.
import random
import ./boards { described, rows }
import ./growth
import ./stories

test "a list and a tree keep their arrangements if an address passes from one to the other" {
  both = "q>b b.next>c c.next>d d.next>e e.next> root>y y.left>x y.right>z x:Tree y:Tree z:Tree"
  (first, last) = ("a.next>b {both} q>a", "{both} z.right>a a:Tree")
  expect rows([first, both, last]) == ["abcde", "y", "xz"]
  expect rows([first, last]) == ["abcde", "y", "xz"]
  expect described([first, both, last]) == [
    "chain of 5, tree of 3; 0 changes",
    "chain of 4, tree of 3; 1 change, 1 freed",
    "chain of 4, tree of 4; 1 change, 1 new",
  ]
}

test "an id that comes back where it fits is in order with the nodes that are new" {
  grown = "p>a a.n>b b.n>c c.n>d d.n>e e.n>"
  expect rows(["p>b b.n>d d.n>e e.n>", each("p>d d.n>e e.n>", ""), grown]) == ["abcde"]
}

test "a tree doesn't hang in a list's row because its header has a payload's address" {
  both = "head>a a.n>b b.n>c c.n> root>y y.left>x y.right>z x:Tree y:Tree z:Tree"
  expect rows(["{both} b.data>p p:Item", "{both} set>p p:Set p.top>y"]) == ["abcy", "xz", "p"]
}

test "only the object at a reused address is out of place" (
  from: growth.Kind,
  to: growth.Kind,
  is_freed: Bool,
  seed: u32,
) {
  var rng = random.new(seed)
  first = growth.Kind.all.map(kind => growth.sprouted(kind, edit rng))
  var cut = copy first
  id = cut[Int(from)].free_leaf(edit rng)
  var last = copy cut
  last[Int(to)].insert(id, edit rng)
  for at in 0..rng.below(8) { last[Int(to)].insert("new{at}", edit rng) }

  // Without a step between, only another type shows that it's another object.
  heaps: List<List<growth.Plant>> = if is_freed or from == to {
    [first, cut, last]
  } else {
    [first, last]
  }

  story = stories.written(heaps.map(heap => heap.map(plant => plant.words(edit rng)).join(" ")))
  for kind in growth.Kind.all {
    growth.expect_in_order([first[Int(kind)]], story)
    growth.expect_in_order(heaps.map(heap => heap[Int(kind)]), story, except: id)
  }
}
