import ./stories

fn last_frame(steps: [Text]) -> Frame { of_story(stories.written(steps))[steps.size - 1] }

fn changed(lines: Lines) -> List<Text> { lines.filter((_, line) => line.is_changed).keys() }

fn lost(frame: Frame) -> List<Text> {
  frame.cards.filter((_, card) => not card.is_reachable).keys()
}

test "altered, added and removed fields are changed, and reordered ones aren't" {
  frame = last_frame(["a.same=1 a.n=1 a.p>a a.gone=1", "a.p> a.n=2 a.same=1 a.added=1"])
  expect changed(frame.cards["a"].lines) == ["p", "n", "added", "gone"]
  expect frame.cards["a"].lines["gone"].value is none
}

test "nothing has changed in the first step, or in a new object" {
  first = last_frame(["p>a a.n=1"])
  expect changed(first.variables) == [] and changed(first.cards["a"].lines) == []
  expect not first.cards["a"].is_new

  second = last_frame(["p>", "p>a a.n=1"])
  expect changed(second.variables) == ["p"] and changed(second.cards["a"].lines) == []
  expect second.cards["a"].is_new
}

test "a pointer to a freed object dangles, but hasn't changed" {
  frame = last_frame(["p>a a.n=1", "p>a"])
  expect frame.freed.keys() == ["a"] and changed(frame.variables) == []
  expect frame.target(frame.variables["p"]) is none and frame.variables["p"].is_dangling
}

test "a freed object keeps its last type and values for one step, but no mark or removed field" {
  steps: List<Text> = ["a.n=1 a.old=1 a.to>x", "a:Buffer a.n=2 a.to>x", "", ""]
  frame = last_frame(steps[..3])
  remains = frame.freed["a"]
  expect remains.type_name == "Buffer" and remains.lines.keys() == ["n", "to"]
  expect remains.lines["n"].value == :literal("2") and changed(remains.lines) == []
  expect remains.lines["to"].pointee() == "x" and not remains.lines["to"].is_dangling
  expect last_frame(steps).freed.is_empty()
}

test "a cycle that no variable leads to is unreachable" {
  expect lost(last_frame(["p>a a.next>b b.next> c.next>d d.next>c d.other>a"])) == ["c", "d"]
}

test "an object is reachable exactly if a variable leads to it" (changes: List<stories.Change>) {
  story = stories.generated(changes)
  for step, frame in of_story(story) {
    snapshot = story.snapshots[step]
    var values = snapshot.variables.values()
    for _ in 0..snapshot.objects.size {
      for id, object in snapshot.objects {
        if values.has(:pointer(id)) { values.append(object.fields.values()) }
      }
    }

    for id, card in frame.cards { expect card.is_reachable == values.has(:pointer(id)) }
  }
}
