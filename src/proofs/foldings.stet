// What has to be so of a folding and a frame, for the folded frame to be true to the whole one.
part of foldings

pub spec fn Folding.suits(self, frame: Frame) -> Bool {
  (every id, _ in @folds.fold_of {
    frame.cards.get(id) is some(card) and quiet.is_uneventful(card, frame)
  })
    and @folds.agree_on_reach(frame)
    and are_runs_uneventful(@of_variables, frame.variables, frame)
    and every id, card in frame.cards {
      if @of_objects.get(id) is some(in_runs) { are_runs_uneventful(in_runs, card.lines, frame) }
    }
}

spec fn are_runs_uneventful(in_runs: Runs, lines: Lines, frame: Frame) -> Bool {
  every name, line in lines {
    if in_runs.parts.has(name) { not quiet.is_event(line, frame) }
  }
}

// The quiet objects are all in the frame, so a run's pointers can't dangle.
proof fn calm_folding_suits(folding: Folding, frame: Frame, calm: Set<Text>) {
  require quiet.are_uneventful(calm, frame), folding.folds.agree_on_reach(frame)
  require every id, _ in folding.folds.fold_of { calm.has(id) }
  require folding.of_variables.are_calm(frame.variables, calm)
  require every id, in_runs in folding.of_objects {
    if frame.cards.get(id) is some(card) { in_runs.are_calm(card.lines, calm) }
  }

  claim folding.suits(frame)
}

// Nothing in the frame has been folded yet.
pub spec fn is_whole(frame: Frame) -> Bool {
  are_plain(frame.variables)
    and (every _, remains in frame.freed { are_plain(remains.lines) })
    and every _, card in frame.cards { not card.is_fold and are_plain(card.lines) }
}

spec fn are_plain(lines: Lines) -> Bool {
  every _, line in lines { line.folded is none }
}
