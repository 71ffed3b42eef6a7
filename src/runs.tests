import ./collections
import ./models
import ./quiet
import ./sessions { Recipe }

// Each run's owner, name, size and pointees, and then each line that's in a run.
fn listed(story: Story, kept: [Text]) -> (List<Text>, List<Text>) {
  steps = frames.of_story(story)
  calm = quiet.objects(story, steps, kept)
  var all = in_objects(story, steps, calm), found = List<Text>(), parts = List<Text>()
  all["-"] = in_variables(story, steps, calm)
  for owner, runs in all {
    found += runs.by_first_part.map((_, run) => "{owner} {run.name} {run.size} {run.pointees}")
    parts += runs.parts.map(part => "{owner} {part}")
  }

  (found.sorted(), parts.sorted())
}

// The names of the runs, given the fields of one object in each step, or "" where it's gone.
fn names(steps: [Text]) -> List<Text> {
  written = steps.map(fields => {
    if fields == "" { "\{}" } else { `{"objects":[{"id":1,"fields":` + fields + "}]}" }
  })

  story = snapshots.parse(`{"snapshots":[` + written.join(",") + "]}")
  listed(story, []).0.map(words => copy words.words().get(1) else panic("it has a name"))
}

test "three or more quiet items are a run, and an item that's in none may have its own" {
  expect names([`{"a":[0,0,0,0,0,0]}`, `{"a":[0,0,9,0,0,0,7]}`]) == ["a[3..5]"]
  expect names([`{"a":[[1,1,1],[2,2,2],[3,3,3]]}`]) == ["a[0..2]"]
  expect names([`{"a":[[1,1,1],{"b":[2,2,2]}]}`]) == ["a[0][0..2]", "a[1].b[0..2]"]
}

test "an item isn't quiet if it gains a part, dangles or comes back with another value" {
  expect names([`{"a":[0,0,0,{"x":1}]}`, `{"a":[0,0,0,{"x":1,"y":2}]}`]) == ["a[0..2]"]
  expect names([`{"a":[0,0,0,{"ref":2}]}`]) == ["a[0..2]"]
  expect names(["", `{"a":[0,0,0,1]}`, "", `{"a":[0,0,0,2]}`]) == ["a[0..2]"]
}

test "fields that are only named like items are in no run" {
  expect names([`{"a[0]":0,"a[1]":0,"a[2]":0}`]) == []
  expect names([`{"a":[0,0,0],"a[3]":0}`]) == ["a[0..2]"]
  expect names([`{"a[0]":[1],"a[1]":[1],"a[2]":[1],"a":[5,5,5]}`]) == []
}

fn expect_as_in_model(recipe: Recipe) {
  session = collections.generated(recipe)
  expected = models.runs(session.heaps, models.quiet_objects(session.heaps, session.kept))
  (found, parts) = listed(session.story(), session.kept)
  expect found
    == expected
      .map(run => "{run.owner else "-"} {run.name} {run.size} {models.pointees(run.parts)}")
      .sorted()
  expect parts
    == expected.flat_map(run => run.parts.map((part, _) => "{run.owner else "-"} {part}")).sorted()
}

test "the runs are the model's" (recipe: Recipe) { expect_as_in_model(recipe) }

test "they are if a record in a run lists its parts another way in the last step" {
  expect_as_in_model(Recipe { kind: :list, size: 3, seed: 65601539 })
}
