import ./stories
import ./wording

// Each box of a folded step, as its words and the boxes that it has arrows to.
fn boxes(story: Story, step: Int) -> List<Text> {
  steps = frames.of_story(story)
  frame = Folding(story, steps, []).apply(steps[step])
  frame.variables.map((name, line) => words(name, line, frame)) + frame.cards.map((id, card) => {
    lines = card.lines.map((name, line) => words(name, line, frame))
    ([if card.is_fold { card.type_name } else { id }, wording.status(card)] + lines)
      .filter(part => part != "")
      .join(", ")
  })
}

fn words(name: Str, line: Line, frame: Frame) -> Text {
  ends = frame.arrow_ends(line).map(id => " >{id}").join("")
  "{wording.name(name, line)} {wording.value(line)}{ends}"
}

test "a pointer into a fold keeps its id, and a fold has one arrow to each other box" {
  heap = "a.n>b b.n>c c.n>x b.up>x c.up>a x.n>c"
  story = stories.written(["p>x {heap}", "p> {heap}"])
  expect boxes(story, 0) == ["p → x >x", "x, n → c >a", "3 objects, Node × 3 >x"]
  expect boxes(story, 1)
    == ["p null", "x, unreachable, n → c >a", "3 objects, unreachable, Node × 3 >x"]
}

test "a fold counts three types at most, commonest first, and ties by name" {
  story = stories.written(["a.n>b b.n>c c.n>d d.n>e a:Z b:M c:Z d:K e:B"])
  expect boxes(story, 0) == ["5 objects, unreachable, Z × 2, B × 1, K × 1"]
}

test "a fold counts the types that each step gives" {
  var story = stories.written(["a.n>b b.n>c c.n>", "a.n>b b.n>c c.n>"])
  story.snapshots[0].objects["b"].type_name = none
  expect boxes(story, 0) == ["3 objects, unreachable, Node × 2, object × 1"]
  expect boxes(story, 1) == ["3 objects, unreachable, Node × 3"]
}

test "a run takes its items' place, and doesn't hide a field that's named like it" {
  story = snapshots.parse(`
    {"snapshots":[
    {"variables":{"a":[1,{"ref":1},{"ref":2},{"ref":1},1],"a[1..3]":1},"objects":[{"id":1},{"id":2}]},
    {"variables":{"a":[2,{"ref":1},{"ref":2},{"ref":1},2],"a[1..3]":2},"objects":[{"id":1},{"id":2}]}]}
    `)
  expect boxes(story, 1) == ["a[0] 2", "a[1..3] 3 items >1 >2", "a[4] 2", "a[1..3] 2", "1", "2"]
}

test "a freed object keeps its runs, and the last value of an item that's in none" {
  story = snapshots.parse(`
    {"snapshots":[
    {"objects":[{"id":1,"fields":{"a":[1,2,3,4]}}]},
    {"objects":[{"id":1,"fields":{"a":[1,2,3,5]}}]},
    {}]}
    `)
  steps = frames.of_story(story)
  frame = Folding(story, steps, []).apply(steps[2])
  expect frame.freed["1"].lines.map((name, line) => {
    "{wording.name(name, line)} {wording.value(line)}"
  }) == ["a[0..2] 3 items", "a[3] 5"]
}

test "a fold counts an empty type and a missing one together, as `object`" {
  var story = stories.written(["a.next>b b.next>c c.next> a: c:"])
  story.snapshots[0].objects["b"].type_name = none
  expect boxes(story, 0) == ["3 objects, unreachable, object × 3"]
}
