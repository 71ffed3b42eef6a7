// Joins quiet objects into folds, each of which has one box for the whole story.
import ./frames { Frame }
import ./partition { Partition }
import ./runs { Run }

const min_size = 3

// A fold goes by the id of its first member, which can't be mistaken for any other box's.
pub type Folds {
  pub readonly members: Map<Text, List<Text>> = Map(),
  pub readonly fold_of: Map<Text, Text> = Map(),
}
  claim every _, fold in @fold_of { @members.has(fold) }
  claim every fold, _ in @members { @fold_of.get(fold) == fold }

// In this frame, each folded object is reachable exactly if the first of its fold is.
pub spec fn Folds.agree_on_reach(self, frame: Frame) -> Bool {
  every id, fold in @fold_of {
    frame.cards.get(id)?.is_reachable == frame.cards.get(fold)?.is_reachable
  }
}

pub fn Folds.empty() -> Folds { Folds {} }
pub fn Folds.is_empty(self) -> Bool { @members.is_empty() }

// The box that shows the object, which is its fold or else its own.
pub fn Folds.box_of(self, id: Str) -> Text { @fold_of.get(id) else id }

// Each of the objects' boxes, once.
pub fn Folds.boxes_of(self, ids: [Text]) -> List<Text> { Set.of(ids.map(id => @box_of(id))).keys() }

// Every step has the quiet objects, with the same pointers.
pub fn find(steps: [Frame], quiet: Set<Text>, runs: [Run]) -> Folds {
  claim every id, _ in result.fold_of { quiet.has(id) }
  claim every frame in steps { result.agree_on_reach(frame) }

  reach = Map.of(quiet.keys(), id => (id, steps.map(frame => frame.cards.get(id)?.is_reachable)))
  parts = large_parts(steps[0], reach, runs)

  // A part's objects all have the same reach. It's in the key so that this needn't be taken on
  // trust.
  var firsts = Map<(Int, List<Bool?>), Text>()
  var members = Map<Text, List<Text>>(), fold_of = Map<Text, Text>()
  for id in quiet {
    invariant every key, fold in firsts { fold_of.get(fold) == fold and reach.get(fold) == key.1 }
    invariant every fold, _ in members { fold_of.get(fold) == fold }
    invariant every done, fold in fold_of {
      quiet.has(done)
        and not _rest.has(done)
        and members.has(fold)
        and reach.get(done) == reach.get(fold)
    }

    part = parts.get(id) else continue
    fold = firsts.get_or_insert((part, reach[id]), id)
    fold_of[id] = fold
    members.get_or_insert(fold, []).push(id)
  }

  Folds { members, fold_of }
}

// Numbers the sets of joined objects that are large enough to fold, and returns each id's number.
// `reach` says whether each quiet object is reachable, in each step.
fn large_parts(frame: Frame, reach: Map<Text, List<Bool?>>, runs: [Run]) -> Map<Text, Int> {
  var joined = Partition<Text>()
  for id, own in reach {
    for _, line in frame.cards[id].lines {
      if line.pointee() is some(target) and reach.get(target) == own { joined.join(id, target) }
    }
  }

  for run in runs {
    for _, alike in run.pointees.group_by(id => reach[id]) {
      for id in alike { joined.join(id, alike[0]) }
    }
  }

  var numbers = Map<Text, Int>()
  for number, ids in joined.parts() {
    if ids.size < min_size { continue }
    for id in ids { numbers[id] = number }
  }

  numbers
}
