import ./stories

test "a box is as wide as it ever needs to be, for as long as it's shown" {
  sizes =
    measure(frames.of_story(stories.written(["p=1", "a.n=1", "a.n=123456789012345", "a.n=1", ""])))
  expect sizes[:object("a")] == Footprint { width: 20, margin: 4, life: Life { first: 1, last: 3 } }

  // A variable is shown once more, as removed.
  expect sizes[:variable("p")].life == Life { first: 0, last: 1 }
}
