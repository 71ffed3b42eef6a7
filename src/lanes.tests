// Four words of positions, so that a search can cross from one to another.
type Position = Int where 0 <= it <= 255
type Level = Int where 0 <= it <= 2

// Taken positions, from `start` on. One that skips leaves every other position free.
data Run { level: Level, start: Position, length: Position, skips: Bool }

test "a search finds the nearest position that's free at every level, and the right one of two" (
  runs: List<Run>,
  wanted: Position,
  ends: (Position, Position),
  top: Level,
) {
  var lanes = Lanes(1), taken = Set<Int>()
  for run in runs {
    for position in run.start..run.start + run.length {
      if run.skips and (position - run.start) % 2 == 1 { continue }
      lanes.occupy(position, Levels { top: run.level, bottom: run.level })
      if run.level >= top { taken.add(position) }
    }
  }

  (low, high) = (min(ends.0, ends.1), max(ends.0, ends.1))
  expect lanes.nearest_free(Search { wanted, low, high }, Levels { top, bottom: 2 })
    == List
      .filled_by(high - low + 1, at => low + at)
      .filter(position => (position - wanted) % 2 == 0 and not taken.has(position))
      .min_by(position => ((position - wanted).abs(), -position))
}
