// Decides which objects share one place in the plan, which is their seat. A fold's objects share
// its box, and objects that replace each other take turns in two seats.
import ./folds { Folds }
import ./replacements { Replacement }
import ./surveys { Survey }
import ./tenancies { Tenancies }

// A seat goes by the id of its first object. `inherited` has each later object's.
pub data Seats { folded: Folds = Folds.empty(), inherited: Map<Text, Text> = Map() }

// The freed object's gray box is still in its seat, so its heir gets that of the one before.
pub fn Seats.new(survey: Survey, tenants: Tenancies, folded: Folds) -> Seats {
  var seats = Seats { folded }, arrivals = Map<Text, Replacement>()
  if survey.steps.count(frame => not frame.freed.is_empty()) < 2 { return seats }

  for step, found in replacements.find(survey, tenants) {
    for later in found {
      arrivals[later.heir] = later
      earlier = arrivals.swap_remove(later.freed) else continue

      // An object that lived for several steps may have moved since it came.
      is_in_place = survey.steps[step - 1].cards[later.freed].is_new
        or (later.owner == earlier.owner and later.field == earlier.field)
      if is_in_place {
        seats.inherited[later.heir] = seats.first_in_turn(earlier.freed)
      }
    }
  }

  seats
}

// Whether every object has a seat to itself.
pub fn Seats.are_unshared(self) -> Bool { @folded.is_empty() and @inherited.is_empty() }

pub fn Seats.first_in_turn(self, id: Str) -> Text { @inherited.get(id) else id }
pub fn Seats.of(self, id: Str) -> Text { @inherited.get(id) else @folded.box_of(id) }

// Each of the objects' seats, once.
pub fn Seats.of_all(self, ids: [Text]) -> List<Text> { Set.of(ids.map(id => @of(id))).keys() }
