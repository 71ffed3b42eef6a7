import random
import ./snapshots { Snapshot, Story }
import ./stories
import ./storyboards { Storyboard }

// The types that point to themselves, by no field whose name also joins them to another type.
fn keeping_to_themselves(snapshot: Snapshot) -> List<Text> {
  var pointers = List<(Text, Text, Text)>()
  for _, object in snapshot.objects {
    for field, value in object.fields {
      if value is :pointer(id) and snapshot.objects.get(id) is some(target) {
        pointers.push((object.shown_type(), field, target.shown_type()))
      }
    }
  }

  pointers.filter(((from, _, to)) => from == to).map(pointer => pointer.0).filter(name => {
    pointers.all(((from, field, to)) => {
      (from == name) == (to == name) or not pointers.has((name, field, name))
    })
  })
}

fn expect_kept_apart(story: Story) {
  board = Storyboard(story)
  for step, snapshot in story.snapshots {
    for structure in board.structures[step] {
      types = Set.of(structure.links.map((id, _) => copy snapshot.objects[id].shown_type()))
      expect types.size == 1 or keeping_to_themselves(snapshot).all(name => not types.has(name))
    }
  }
}

test "a type whose links keep to itself is in no other type's structure" (seed: u32) {
  var rng = random.new(seed), words = List.filled_by(12, id => "{id}:T{id / 3}")
  names = ["next", "left", "data", "ptr"]
  var steps = List<Text>()
  for _ in 0..4 {
    for _ in 0..rng.between(1, 5) {
      from = rng.below(12)
      to = if rng.chance(0.4) { from / 3 * 3 + rng.below(3) } else { rng.below(13) }
      words.push("{from}.{names[rng.below(4)]}>{to}")
    }

    steps.push(words.join(" "))
  }

  expect_kept_apart(stories.written(steps))
  expect_kept_apart(stories.written(steps.reversed()))
}

test "nor is it while objects are freed and retyped" (changes: List<stories.Change>) {
  expect_kept_apart(stories.generated(changes))
}
