import ./collections
import ./models
import ./quiet
import ./sessions { Recipe }
import ./snapshots { Story }
import ./stories

fn members_in(story: Story, kept: [Text]) -> List<List<Text>> {
  steps = frames.of_story(story)
  calm = quiet.objects(story, steps, kept)
  owners = runs.in_objects(story, steps, calm).values() + [runs.in_variables(story, steps, calm)]
  find(steps, calm, owners.flat_map(owner => owner.by_first_part.values())).members.values()
}

fn folded(steps: [Text]) -> List<Text> {
  members_in(stories.written(steps), []).map(ids => ids.join(""))
}

test "three quiet objects are a fold, whichever way their pointers go, and two aren't" {
  expect folded(["a.n>b c.n>b b.n> x.n>y y.n>"]) == ["acb"]
}

test "objects aren't joined unless they're reachable in the same steps" {
  heap = "q>r r.n>x p.n>a a.n>b b.n>c c.n>x x.n>y y.n>z z.n>"
  expect folded(["v>p {heap}", "v>p {heap}"]) == ["abcxyz"]
  expect folded(["v>p {heap}", "v> {heap}", "v>p {heap}"]) == ["abc", "xyz"]
}

test "a run joins what it points to, even from inside a fold that's lost" {
  story = snapshots.parse(`
    {"snapshots":[{"variables":{"v":[{"ref":1},{"ref":2}],"w":[{"ref":3}]},
      "objects":[{"id":1},{"id":2},{"id":3},{"id":4},{"id":5},
                 {"id":6,"fields":{"all":[{"ref":1},{"ref":4},{"ref":2},{"ref":5},{"ref":3}]}}]}]}
    `)
  expect members_in(story, []).map(ids => ids.join("")) == ["123", "456"]
}

test "the folds are the model's" (recipe: Recipe) {
  session = collections.generated(recipe)
  expect members_in(session.story(), session.kept)
    == models.folds(session.heaps, models.quiet_objects(session.heaps, session.kept))
}
