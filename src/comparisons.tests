// Compares a session's folded pictures with its whole ones, and with what the model would fold.
import ./collections { Session }
import ./drawings { Drawing, DrawnBox, DrawnField }
import ./models { Run }
import ./rules { Pointer }
import ./sessions { Kind, Recipe }

fn expect_folded(session: Session) {
  story = session.story()
  quiet = models.quiet_objects(session.heaps, session.kept)
  model = Model {
    folds: models.folds(session.heaps, quiet),
    runs: models.runs(session.heaps, quiet),
  }

  // A fold has no name, so it's known by its order in the file.
  var drawn = drawings.of_story(story, :folded(session.kept))
  for edit drawing in drawn {
    var count = 0
    for edit box in drawing.boxes {
      if not box.classes.has("fold") { continue }
      box.name = "fold {count}"
      count += 1
    }
  }

  rules.expect_tidy(drawn)
  for step, whole in drawings.of_story(story) {
    folded = drawn[step]
    expect folded.captions.map(label => label.shown) == whole.captions.map(label => label.shown)
    expect events(folded) == events(whole)
    expect_other_boxes(folded, whole, model)
    expect_folds(folded, whole, model)
    expect_arrows(folded, whole, model)
  }
}

data Model { folds: List<List<Text>>, runs: List<Run> }

fn Model.box_of(self, id: Str) -> Text {
  if @folds.find_where(ids => ids.has(id)) is some(index) { "fold {index}" } else { id }
}

fn Model.run_of(self, owner: Text?, field: Str) -> read Run? {
  @runs.first_where(run => run.owner == owner and run.parts.has(field))
}

fn words(field: DrawnField) -> Text {
  "{field.whole_name()} {field.value.whole()} {field.marks} {field.highlight is not none}"
}

fn header(box: DrawnBox) -> Text {
  "{box.classes} {box.header.map((_, label) => copy label.whole())} {box.highlight is not none}"
}

// Every highlight, dangling pointer and new or retyped object. The model has no say in this.
fn events(drawing: Drawing) -> List<Text> {
  drawing.boxes.flat_map(box => {
    var found =
      box.fields.filter(field => field.marks != []).map(field => "{box.name} {words(field)}")
    status = box.header.get("status")?.whole() else ""
    if status.starts_with("new") or box.highlight is not none { found.push(header(box)) }
    found
  })
}

// The words of the fields, with each run's in place of its items'.
fn with_runs(fields: [DrawnField], owner: Text?, model: Model) -> List<Text> {
  Set.of(fields.map(field => {
    run = model.run_of(owner, field.whole_name()) else return words(field)
    "{run.name} {run.size} items [] false"
  })).keys()
}

fn expect_other_boxes(folded: Drawing, whole: Drawing, model: Model) {
  expect folded.variables().flat_map(box => box.fields.map(field => words(field)))
    == with_runs(whole.variables().flat_map(box => box.fields), none, model)

  own = whole.objects().filter(box => model.box_of(box.name) == box.name) + whole.freed()
  shown = folded.objects() + folded.freed()
  expect shown.map(box => header(box)) == own.map(box => header(box))
  expect shown.map(box => box.fields.map(field => words(field)))
    == own.map(box => with_runs(box.fields, box.name, model))
}

fn expect_folds(folded: Drawing, whole: Drawing, model: Model) {
  expect folded.folds().size == model.folds.size
  for index, fold in folded.folds() {
    members = whole.objects().filter(box => model.folds[index].has(box.name))
    expect fold.header["type"].shown == "{members.size} objects" and not fold.header.has("id")

    is_lost = fold.classes.has("unreachable")
    expect members.all(box => box.classes.has("unreachable") == is_lost)
    expect (fold.header.get("status")?.shown == "unreachable") == is_lost

    shapes = Set.of(members.map(box => box.classes[1]).filter(shape => shape != "lone")).keys()
    expect fold.classes[1] == if shapes.size == 1 { shapes[0] } else { "lone" }

    types = members.map(box => copy (box.header.get("type")?.whole() else "")).sorted()
    counts = types.group_by(name => copy name).values().sorted_by(names => -names.size)
    expect fold.fields.map(field => words(field))
      == counts.first_items(3).map(names => "{names[0]} × {names.size} [] false")
  }
}

// The whole picture's arrows, moved to their folds and runs, with those that then repeat left out.
fn expect_arrows(folded: Drawing, whole: Drawing, model: Model) {
  expected = whole.arrows.filter_map(arrow => {
    var pointer = rules.pointer_shown(arrow, whole)
    pointer.target = model.box_of(pointer.target)
    if model.run_of(pointer.owner, pointer.field) is some(run) { pointer.field = run.name }
    if pointer.owner is some(id) and model.box_of(id) != id {
      pointer = Pointer { ..pointer, owner: model.box_of(id), field: "" }
      if pointer.owner == pointer.target { return none }
    }

    "{pointer}"
  })

  expect folded.arrows.map(arrow => "{rules.pointer_shown(arrow, folded)}").sorted()
    == Set.of(expected).keys().sorted()
}

test "a session with arrays is folded as the model says, and hides no change" (recipe: Recipe) {
  expect_folded(collections.generated(recipe))
}

test "so is the largest of each kind" {
  is_busy = each(false, true)
  recipe = Recipe {
    kind: each(Kind.all),
    size: 70,
    has_header: is_busy,
    has_payloads: is_busy,
    is_wordy: is_busy,
  }

  expect_folded(Session { heaps: sessions.generated(recipe), kept: [] })
}

test "a fold's arrows stay clear, even if it has dozens" {
  recipe = Recipe { kind: each(Kind.all), size: 70, has_payloads: true }
  first = sessions.generated(recipe)[0]
  expect_folded(Session {
    heaps: [first],
    kept: first.nodes.keys().filter(id => id.starts_with("p")),
  })
}
