import ./stories
import ./storyboards { Storyboard }

// The way that each field's arrow leaves, and the channels that it runs in.
fn courses(step: Str) -> Map<Text, (Side, List<Int>)> {
  Map.of(Storyboard(stories.written([step])).routes[0], route => {
    (
      "{route.pointer.field}>{route.pointer.target}",
      (route.exit, route.hops.map(hop => hop.channel)),
    )
  })
}

test "a list's arrows are straight, and one that loops back goes below" {
  found = courses("p>a a.n>b b.n>c c.n>d d.n>b b.x=1")
  expect found["p>a"] == (:bottom, [1])
  expect found["n>c"] == (:right, [])
  expect found["n>b"] == (:left, [2])
}

test "a tree's arrows leave on their children's sides, and may pass a row" {
  found = courses("p>a p2>d a.l>b a.r>c b.l>d c.l> d.l>")
  expect found["l>b"] == (:left, [2]) and found["r>c"] == (:right, [2])
  expect found["p2>d"] == (:bottom, [1, 2, 3])
}
