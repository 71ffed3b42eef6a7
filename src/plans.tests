import ./families
import ./stories

fn planned(steps: [Str]) -> Map<Text, Spot> {
  story = frames.of_story(stories.written(steps))
  related = families.of_frames(story)
  spots = plan(story, story.map(frame => shapes.recognize(frame, related)), related).floor.spots
  Map.of_pairs(spots.map((item, spot) => match item {
    :object(name) | :variable(name) => (name, spot)
  }))
}

fn center(spot: Spot) -> Int { spot.left + spot.width / 2 }

test "variables, a header, its list and the payloads are in rows from the top down" {
  spots = planned(["n=1 p>h h:List x:Text y:Text h.first>a a.n>b a.data>x b.n> b.data>y"])
  expect ["n", "p", "h", "a", "b", "x", "y"].map(name => spots[name].row) == [0, 1, 2, 3, 3, 4, 4]
  expect ["p", "h", "x"].all(name => center(spots[name]) == center(spots["a"]))
  expect center(spots["y"]) == center(spots["b"]) and spots["a"].left < spots["b"].left
}

test "variables are in the order of where they mostly point" {
  list = "a.n>b b.n>c c.n>"
  spots = planned([
    "cur>a head>a {list}",
    "cur>b head>a {list}",
    "cur>b head>a {list}",
    "cur>b head>b {list}",
  ])
  expect spots["head"].left < spots["cur"].left
}

test "structures that never meet use the same space" {
  spots = planned(["a.n>b b.n>", "c.n>d d.n>"])
  expect spots["a"].left == spots["c"].left and spots["a"].row == spots["c"].row
}

test "an empty heap has an empty plan" { expect planned([""]).is_empty() }
