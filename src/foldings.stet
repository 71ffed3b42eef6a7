// What `--fold` leaves out of the pictures, and the frames that are drawn in place of the whole
// ones.
import ./folds { Folds }
import ./frames { Card, Frame, Line, Lines, Tally }
import ./quiet
import ./runs { Runs }
import ./snapshots { Story }

const max_types = 3

// It's decided once, for all the steps. `of_objects` leaves out the runs that are inside folds.
pub data Folding { folds: Folds, of_variables: Runs, of_objects: Map<Text, Runs> }

pub fn Folding.empty() -> Folding {
  Folding { folds: Folds.empty(), of_variables: Runs {}, of_objects: Map() }
}

pub fn Folding.is_empty(self) -> Bool {
  @folds.is_empty() and @of_variables.parts.is_empty() and @of_objects.is_empty()
}

// `steps` has the story's frames, and `kept` the ids that mustn't be folded.
pub fn Folding.new(story: Story, steps: [Frame], kept: [Text]) -> Folding {
  calm = quiet.objects(story, steps, kept)
  of_variables = runs.in_variables(story, steps, calm)
  of_objects = runs.in_objects(story, steps, calm)
  every_run = (of_objects.values() + [of_variables]).flat_map(owner => owner.by_first_part.values())
  found = folds.find(steps, calm, every_run)
  Folding {
    of_variables,
    of_objects: of_objects.filter((id, _) => not found.fold_of.has(id)),
    folds: found,
  }
}

// The frame as it's drawn. The folds' cards come after those of the other objects.
pub fn Folding.apply(self, frame: Frame) -> Frame {
  no_runs = Runs {}
  var cards = Map<Text, Card>()
  for id, card in frame.cards {
    if @folds.fold_of.has(id) { continue }
    cards[id] = Card {
      ..card,
      lines: fold_lines(card.lines, @of_objects.get(id) else no_runs, @folds),
    }
  }

  for id, members in @folds.members { cards[id] = fold_card(id, members, frame, @folds) }

  Frame {
    label: frame.label,
    variables: fold_lines(frame.variables, @of_variables, @folds),
    cards,
    freed: frame.freed,
  }
}

// A run's line takes the key of its first part, so it can't clash with a field that's named like
// it.
fn fold_lines(lines: Lines, in_runs: Runs, folded: Folds) -> Lines {
  var shown = Map<Text, Line>()
  for name, line in lines {
    if not in_runs.parts.has(name) {
      shown[name] = redirect(line, folded)
    } else if in_runs.by_first_part.get(name) is some(run) {
      shown[name] = tally_line(run.name, "{run.size} items", folded.boxes_of(run.pointees))
    }
  }

  shown
}

fn redirect(line: Line, folded: Folds) -> Line {
  id = line.pointee() else return line
  fold = folded.fold_of.get(id) else return line
  Line { ..line, folded: Box.of(:into_fold(fold)) }
}

fn tally_line(name: Str, count: Str, take targets: List<Text>) -> Line {
  Line {
    value: :literal(count),
    is_changed: false,
    folded: Box.of(:tally(Tally { name, targets })),
  }
}

// The types are counted in each step, since one may be given in some steps and not in others.
fn fold_card(id: Str, members: [Text], frame: Frame, folded: Folds) -> Card {
  var counts = Map<Text, Int>(), targets = Set<Text>()
  for member in members {
    card = frame.cards[member]
    counts.increment(card.type_name)
    for _, line in card.lines {
      box = folded.box_of(line.pointee() else continue)
      if box != id { targets.add(box) }
    }
  }

  // All the arrows leave beside the first line.
  var lines = Map<Text, Line>()
  for name in counts.keys().sorted_by(name => (-counts[name], name[..])).first_items(max_types) {
    lines[name] =
      tally_line(name, "× {counts[name]}", if lines.is_empty() { targets.keys() } else { [] })
  }

  Card {
    type_name: "{members.size} objects",
    former_type: none,
    lines,
    is_new: false,
    is_reachable: frame.cards[id].is_reachable,
    is_fold: true,
  }
}
