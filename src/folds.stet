// Joins quiet objects into folds, each of which has one box for the whole story.
import ./frames { Frame }
import ./partition { Partition }
import ./runs { Run }

const min_size = 3

// A fold goes by the id of its first member, which can't be mistaken for any other box's.
pub type Folds {
  pub readonly members: Map<Text, List<Text>> = Map(),
  pub readonly fold_of: Map<Text, Text> = Map(),
}

pub fn Folds.empty() -> Folds { Folds {} }
pub fn Folds.is_empty(self) -> Bool { @members.is_empty() }

// The box that shows the object, which is its fold or else its own.
pub fn Folds.box_of(self, id: Str) -> Text { @fold_of.get(id) else id }

// Each of the objects' boxes, once.
pub fn Folds.boxes_of(self, ids: [Text]) -> List<Text> { Set.of(ids.map(id => @box_of(id))).keys() }

// Every step has the quiet objects, with the same pointers.
pub fn find(steps: [Frame], quiet: Set<Text>, runs: [Run]) -> Folds {
  reach = Map.of(quiet.keys(), id => (id, steps.map(frame => frame.cards[id].is_reachable)))
  var joined = Partition<Text>()
  for id in quiet {
    for _, line in steps[0].cards[id].lines {
      if line.pointee() is some(target) and reach.get(target) == reach[id] {
        joined.join(id, target)
      }
    }
  }

  for run in runs {
    for _, alike in run.pointees.group_by(id => reach[id]) {
      for id in alike { joined.join(id, alike[0]) }
    }
  }

  var folds = Folds {}
  for _, members in quiet.keys().filter(id => joined.has(id)).group_by(id => joined.part_of(id)) {
    if members.size < min_size { continue }

    for id in members { folds.fold_of[id] = members[0] }
    folds.members[members[0]] = members
  }

  folds
}
