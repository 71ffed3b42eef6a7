import ./stories

test "every kind of event is counted" {
  steps =
    frames.of_story(stories.written(["p>a q>b a.n=1 b.n=1", "p>c q>b a.n=2 a:Other c.next>b"]))
  expect events(steps[0]) == "0 changes"
  expect events(steps[1]) == "2 changes, 1 new, 1 freed, 1 retyped, 1 unreachable, 2 dangling"
}
