import ./boards { described }
import ./stories

test "every kind of event is counted" {
  steps =
    frames.of_story(stories.written(["p>a q>b a.n=1 b.n=1", "p>c q>b a.n=2 a:Other c.next>b"]))
  expect events(steps[0]) == "0 changes"
  expect events(steps[1]) == "2 changes, 1 new, 1 freed, 1 retyped, 1 unreachable, 2 dangling"
}

test "a freed object is only counted as freed, and its pointers not at all" {
  list = "head>a a.next>b b.next>c c.next>"
  cut = "head>a cur>c a.next>b b.next>c"
  expect described(["cur>c {list}", cut, cut]) == [
    "chain of 3; 0 changes",
    "chain of 2; 0 changes, 1 freed, 2 dangling",
    "chain of 2; 0 changes, 2 dangling",
  ]

  expect described([list, "head> b.next>c c.next>"])[1]
    == "chain of 2; 1 change, 1 freed, 2 unreachable"
  expect described([list, "head>"])[1] == "1 change, 3 freed"
  expect described(["p>a a:Job a.state=1 a.owner=ann", "p> a:Buffer a.state=2", "p>"])
    == ["0 changes", "3 changes, 1 retyped, 1 unreachable", "0 changes, 1 freed"]
  expect described(["p>a a.state=1", "p>a", "p>a a.state=0", "p>a"]) == [
    "0 changes",
    "0 changes, 1 freed, 1 dangling",
    "0 changes, 1 new",
    "0 changes, 1 freed, 1 dangling",
  ]
}
