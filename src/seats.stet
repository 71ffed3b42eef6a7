// Says where each object's box stands. A seat is a place in the plan, and goes by the id of its
// first object. Most objects have one to themselves, but there are three ways to share:
// - A fold's objects all have the fold's seat.
// - Objects that replace each other take turns in two seats.
// - The objects that have one id, one after another, all have that id's seat.
//
// Code that arranges a structure asks `Seating.seat_of`, which allows for all three.
import ./folds { Folds }
import ./replacements { Replacement }
import ./rows { Lives }
import ./sightings { Sighting }
import ./surveys { Survey }
import ./tenancies { Standing, Tenancies }

// `inherited` has the seat of each object that takes a later turn in one. `standings` has those of
// each step's reused ids.
pub type Seats {
  pub readonly tenants: Tenancies,
  pub readonly inherited: Map<Text, Text>,
  folded: Folds,
  standings: List<Map<Text, Standing>>,
}

pub fn Seats.new(survey: Survey, folded: Folds = Folds.empty()) -> Seats {
  tenants = Tenancies(survey)
  Seats {
    inherited: take_turns(survey, tenants),
    standings: tenants.standings(survey.steps),
    folded,
    tenants,
  }
}

// The freed object's gray box is still in its seat, so its heir gets that of the one before.
fn take_turns(survey: Survey, tenants: Tenancies) -> Map<Text, Text> {
  var inherited = Map<Text, Text>(), arrivals = Map<Text, Replacement>()
  if survey.steps.count(frame => not frame.freed.is_empty()) < 2 { return inherited }

  for step, found in replacements.find(survey, tenants) {
    for later in found {
      arrivals[later.heir] = later
      earlier = arrivals.swap_remove(later.freed) else continue

      // An object that lived for several steps may have moved since it came.
      is_in_place = survey.steps[step - 1].cards[later.freed].is_new
        or (later.owner == earlier.owner and later.field == earlier.field)
      if is_in_place {
        inherited[later.heir] = inherited.get(earlier.freed) else earlier.freed
      }
    }
  }

  inherited
}

pub fn Seats.of(self, id: Str) -> Str { @inherited.get(id) else @folded.fold_of.get(id) else id }

// Whether the object that has the id in that step belongs where its seat is.
pub fn Seats.standing(self, id: Str, step: Int) -> Standing {
  @standings[step].get(id) else :at_home
}

pub fn Seats.is_folded(self, id: Str) -> Bool { @folded.fold_of.has(id) }

// Whether any two ids have the same seat.
pub fn Seats.are_shared(self) -> Bool { not (@folded.is_empty() and @inherited.is_empty()) }

// The seats that one structure has to arrange, and the steps in which each is in use.
pub data Seating { seats: read Seats, lives: Lives }

// A member's seat, or none if the sighting is to be arranged without that member.
pub fn Seating.seat_of(self, id: Str, sighting: Sighting) -> Str? {
  is_left_out = match @seats.standing(id, sighting.step) {
    :at_home => false
    :returned => sighting.skips_returned
    :away => true
  }

  if is_left_out { none } else { @seat_here(id) }
}

// The ids' seats in this structure, once each, in order.
pub fn Seating.seats_of(self, ids: [Text]) -> List<Text> {
  Set.of(ids.filter_map(id => copy try @seat_here(id))).keys()
}

// A fold that has objects from several structures only stands in one.
fn Seating.seat_here(self, id: Str) -> Str? {
  seat = @seats.of(id)
  if @seats.is_folded(id) and not @lives.has(seat) { none } else { seat }
}
