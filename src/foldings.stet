// What `--fold` leaves out of the pictures, and the frames that are drawn in place of the whole
// ones.
part proofs/foldings

import ./folds { Folds }
import ./frames { Card, Frame, Line, Lines, Remains, Tally }
import ./quiet
import ./runs { Runs }
import ./snapshots { Story }

const max_types = 3

// It's decided once, for all the steps. `of_objects` leaves out the runs that are inside folds.
pub data Folding { folds: Folds, of_variables: Runs, of_objects: Map<Text, Runs> }

pub fn Folding.empty() -> Folding {
  Folding { folds: Folds.empty(), of_variables: Runs {}, of_objects: Map() }
}

pub fn Folding.is_empty(self) -> Bool {
  @folds.is_empty() and @of_variables.parts.is_empty() and @of_objects.is_empty()
}

// `steps` has the story's frames, and `kept` the ids that mustn't be folded.
pub fn Folding.new(story: Story, steps: [Frame], kept: [Text]) -> Folding {
  claim every frame in steps { result.suits(frame) }
  claim every id in kept { not result.folds.fold_of.has(id) }

  calm = quiet.objects(story, steps, kept)
  of_variables = runs.in_variables(story, steps, calm)
  var of_objects = runs.in_objects(story, steps, calm)
  var every_run = of_variables.by_first_part.values()
  for _, in_runs in of_objects { every_run += in_runs.by_first_part.values() }

  found = folds.find(steps, calm, every_run)
  of_objects.retain((id, _) => not found.fold_of.has(id))
  folding = Folding { folds: found, of_variables, of_objects }
  prove every step in 0..steps.size { folding.suits(steps[step]) } by {
    calm_folding_suits(folding, steps[step], calm)
  }

  folding
}

// Folding hides no change. Each object has either its own card or a fold's, and that's marked as
// unreachable exactly if the object is.
pub spec fn is_true_to(shown: Frame, whole: Frame, folded: Folds) -> Bool {
  are_lines_true(shown.variables, whole.variables, whole, folded)
    and (every id, _ in folded.fold_of { whole.cards.has(id) })
    and (every id, _ in shown.cards {
      whole.cards.has(id) and (folded.fold_of.get(id) else id) == id
    })
    and every id, card in whole.cards {
      if folded.fold_of.get(id) is some(fold) {
        shown.cards.get(fold) is some(box)
          and is_fold_card(box, card)
          and quiet.is_uneventful(card, whole)
      } else {
        shown.cards.get(id) is some(box) and is_own_card(box, card, whole, folded)
      }
    }
}

spec fn is_fold_card(box: Card, card: Card) -> Bool {
  box.is_fold
    and box.is_reachable == card.is_reachable
    and not box.is_new
    and box.former_type is none
    and every _, line in box.lines { not line.is_marked() }
}

spec fn is_own_card(box: Card, card: Card, whole: Frame, folded: Folds) -> Bool {
  not box.is_fold
    and box.type_name == card.type_name
    and box.former_type == card.former_type
    and box.is_new == card.is_new
    and box.is_reachable == card.is_reachable
    and are_lines_true(box.lines, card.lines, whole, folded)
}

// A line is shown as it was, unless it has nothing to report. No tally has a mark.
spec fn are_lines_true(shown: Lines, lines: Lines, whole: Frame, folded: Folds) -> Bool {
  (every name, line in lines {
    if quiet.is_event(line, whole) { shown.has(name) }
  })
    and every name, seen in shown {
      lines.get(name) is some(line)
        and if seen.folded is some(:tally(_)) {
          not seen.is_marked() and not quiet.is_event(line, whole)
        } else {
          is_redirected(seen, line, folded)
        }
    }
}

// A pointer leads into a fold exactly if its object is in that one, and it keeps its marks.
spec fn is_redirected(seen: Line, line: Line, folded: Folds) -> Bool {
  seen.value == line.value
    and seen.is_changed == line.is_changed
    and seen.is_dangling == line.is_dangling
    and match seen.folded {
      none => not (line.value is some(:pointer(id)) and folded.fold_of.has(id))
      some(:into_fold(fold)) => line.value is some(:pointer(id)) and folded.fold_of.get(id) == fold
      some(:tally(_)) => false
    }
}

// The same objects have gray boxes, with the same types, and the same lines outside their runs.
pub spec fn Folding.keeps_freed(
  self,
  shown: Map<Text, Remains>,
  whole: Map<Text, Remains>,
) -> Bool {
  (every id: Text { shown.has(id) == whole.has(id) }) and every id, box in shown {
    whole.get(id) is some(remains) and @is_gray_box(box, id, remains)
  }
}

spec fn Folding.is_gray_box(self, box: Remains, id: Text, remains: Remains) -> Bool {
  in_runs = @of_objects.get(id) else return identical(box, remains)
  box.type_name == remains.type_name
    and (every name, _ in remains.lines { in_runs.parts.has(name) or box.lines.has(name) })
    and every name, seen in box.lines {
      remains.lines.get(name) is some(line)
        and if in_runs.parts.has(name) {
          seen.folded is some(:tally(_)) and not seen.is_marked()
        } else {
          is_redirected(seen, line, @folds)
        }
    }
}

// The frames as they're drawn, which are the same ones if there's nothing to fold.
pub fn Folding.show(self, steps: Frozen<List<Frame>>) -> Frozen<List<Frame>> {
  proved require every frame in steps { @suits(frame) and is_whole(frame) }
  claim result.size == steps.size
    and every step, frame in steps { is_true_to(result[step], frame, @folds) }
  claim every step, frame in steps { @keeps_freed(result[step].freed, frame.freed) }
  claim if @is_empty() { identical(result, steps) }

  if @is_empty() { steps } else { Frozen.of(steps.map(frame => @apply(frame))) }
}

// The frame as it's drawn. The folds' cards come after those of the other objects.
pub fn Folding.apply(self, frame: Frame) -> Frame {
  proved require @suits(frame), is_whole(frame)
  claim is_true_to(result, frame, @folds)
  claim @keeps_freed(result.freed, frame.freed)

  no_runs = Runs {}
  var cards = Map<Text, Card>()
  for id, card in frame.cards {
    invariant every done, box in cards {
      not @folds.fold_of.has(done)
        and frame.cards.get(done) is some(own)
        and is_own_card(box, own, frame, @folds)
    }

    invariant every done, _ in frame.cards {
      _rest.has(done) or @folds.fold_of.has(done) or cards.has(done)
    }

    if @folds.fold_of.has(id) { continue }
    cards[id] = Card {
      ..card,
      lines: fold_lines(card.lines, @of_objects.get(id) else no_runs, @folds),
    }
  }

  for id, members in @folds.members {
    invariant every done, box in cards {
      frame.cards.get(done) is some(own)
        and if @folds.fold_of.has(done) {
          @folds.members.has(done) and is_fold_card(box, own)
        } else {
          is_own_card(box, own, frame, @folds)
        }
    }

    invariant every done, _ in frame.cards { @folds.fold_of.has(done) or cards.has(done) }
    invariant every done, _ in @folds.members { _rest.has(done) or cards.has(done) }

    cards[id] = fold_card(id, members, frame, @folds)
  }

  Frame {
    label: frame.label,
    variables: fold_lines(frame.variables, @of_variables, @folds),
    cards,
    freed: @fold_freed(frame.freed),
  }
}

// A freed object is in no fold, but it keeps its runs.
fn Folding.fold_freed(self, freed: Map<Text, Remains>) -> Map<Text, Remains> {
  proved require every _, remains in freed { are_plain(remains.lines) }
  claim @keeps_freed(result, freed)

  var shown = Map<Text, Remains>()
  for id, remains in freed {
    shown[id] = if @of_objects.get(id) is some(in_runs) {
      Remains { ..remains, lines: fold_lines(remains.lines, in_runs, @folds) }
    } else {
      remains
    }
  }

  shown
}

// A run's line takes the key of its first part, so it can't clash with a field that's named like
// it.
fn fold_lines(lines: Lines, in_runs: Runs, folded: Folds) -> Lines {
  claim every name, _ in lines { in_runs.parts.has(name) or result.has(name) }
  claim every name, seen in result {
    lines.get(name) is some(line)
      and if in_runs.parts.has(name) {
        seen.folded is some(:tally(_)) and not seen.is_marked()
      } else {
        line.folded is not none or is_redirected(seen, line, folded)
      }
  }

  var shown = Map<Text, Line>()
  for name, line in lines {
    if not in_runs.parts.has(name) {
      shown[name] = redirect(line, folded)
    } else if in_runs.by_first_part.get(name) is some(run) {
      shown[name] = tally_line(run.name, "{run.size} items", folded.boxes_of(run.pointees))
    }
  }

  shown
}

fn redirect(line: Line, folded: Folds) -> Line {
  claim line.folded is not none or is_redirected(result, line, folded)

  id = line.pointee() else return line
  fold = folded.fold_of.get(id) else return line
  Line { ..line, folded: Box.of(:into_fold(fold)) }
}

fn tally_line(name: Str, count: Str, take targets: List<Text>) -> Line {
  Line {
    value: :literal(count),
    is_changed: false,
    folded: Box.of(:tally(Tally { name, targets })),
  }
}

// The types are counted in each step, since one may be given in some steps and not in others.
fn fold_card(id: Str, members: [Text], frame: Frame, folded: Folds) -> Card {
  claim frame.cards.get(id) is some(first) and is_fold_card(result, first)

  var counts = Map<Text, Int>(), targets = Set<Text>()
  for member in members {
    card = frame.cards[member]
    counts.increment(card.type_name)
    for _, line in card.lines {
      box = folded.box_of(line.pointee() else continue)
      if box != id { targets.add(box) }
    }
  }

  // All the arrows leave beside the first line.
  var lines = Map<Text, Line>()
  for name in counts.keys().sorted_by(name => (-counts[name], name[..])).first_items(max_types) {
    lines[name] =
      tally_line(name, "× {counts[name]}", if lines.is_empty() { targets.keys() } else { [] })
  }

  Card {
    type_name: "{members.size} objects",
    former_type: none,
    lines,
    is_new: false,
    is_reachable: frame.cards[id].is_reachable,
    is_fold: true,
  }
}
