import ./collections
import ./models
import ./sessions { Recipe }
import ./stories

fn of_story(story: Story, kept: [Text]) -> Set<Text> {
  objects(story, frames.of_story(story), kept)
}

fn quiet_in(steps: [Text]) -> Text { of_story(stories.written(steps), []).keys().join("") }

test "an object isn't quiet if it's new, freed or retyped, or a field changes or dangles" {
  same = "q.n=1 d.to>gone"
  expect quiet_in(["{same} f.n=1 r:A c.n=1 b.n=1", "{same} n.n=1 r:B c.n=2"]) == "q"
  expect quiet_in(["q.n=1 b.n=1", "q.n=1", "q.n=1 b.n=1"]) == "q"
}

test "nor is one that a variable holds, or that a pointer comes to or leaves" {
  all = "a:T b:T c:T d:T e:T q:T"
  expect quiet_in(["{all} p>a o.x>b o.y>c o.z>q", "{all} o.x>d o.z>q o.w>e"]) == "q"
}

test "the pointers of a new or a freed object haven't changed" {
  expect quiet_in(["a:T b:T f.to>a", "a:T b:T n.to>b"]) == "ab"
}

test "a variable's array leaves an object quiet, but its record doesn't, nor a name with brackets" {
  story = snapshots.parse(`
    {"snapshots":[{"variables":{"a":[{"x":{"ref":1}}],"r":{"x":{"ref":2},"y":[{"ref":3}]},
                                "n[0]":{"ref":4}},
                   "objects":[{"id":1},{"id":2},{"id":3},{"id":4}]}]}
    `)
  expect of_story(story, []).keys() == ["1", "3"]
  expect of_story(story, ["3"]).keys() == ["1"]
}

test "a pointer that becomes a record has changed" {
  story = snapshots.parse(`
    {"snapshots":[{"objects":[{"id":1,"fields":{"at":{"ref":2}}},{"id":2}]},
                  {"objects":[{"id":1,"fields":{"at":{"x":0}}},{"id":2}]}]}
    `)
  expect of_story(story, []).is_empty()
}

test "the quiet objects are the model's" (recipe: Recipe) {
  session = collections.generated(recipe)
  expect of_story(session.story(), session.kept)
    == models.quiet_objects(session.heaps, session.kept)
}
