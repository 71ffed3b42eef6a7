import ./stories

test "a box is as wide as it ever needs to be, for as long as it's shown" {
  sizes =
    measure(frames.of_story(stories.written(["p=1", "a.n=1", "a.n=123456789012345", "a.n=1", ""])))

  // An object is shown once more, as freed, and a variable as removed.
  expect sizes[:object("a")] == Footprint { width: 20, margin: 4, life: Life { first: 1, last: 4 } }
  expect sizes[:variable("p")].life == Life { first: 0, last: 1 }
}
