// Gathers the objects that are ever in a structure together, and finds what each group hangs from.
import ./frames { Frame }
import ./partition { Partition }
import ./seats { Seats }
import ./sightings { Sighting }
import ./surveys { Survey }

// An object that's never in a structure is a group by itself, with no sightings. The members are
// seats, though the sightings still have all the objects that share those.
pub data Group {
  members: List<Text>,
  sightings: List<Sighting> = [],
  variables: List<Holder> = [],
  holder: Holder? = none,  // The object in an earlier group that this one is drawn below.
}

// A variable's name or an object's id, and the members that it points to. A member is listed again
// for each step, so that the holder can go nearest to where it points the longest.
pub data Holder { name: Text, targets: List<Text> }

// What each variable or member points to, with a target listed again for each step.
type Targets = Map<Text, List<Text>>

// Groups that haven't been hung yet. `group_of` has the index of each member's.
data Gathering { groups: List<Group>, group_of: Map<Text, Int>, targets: Targets }

// `shown` has the frames that are drawn. A group comes after its holder's.
pub fn gather(survey: Survey, shown: [Frame], seats: Seats) -> List<Group> {
  var gathering = of_objects(survey, seats)
  if seats.are_shared() { gathering = by_seats(gathering, survey.steps, seats) }

  var variables = variable_targets(shown)
  for _, edit ids in variables { ids = seats_of(ids, seats) }

  hang(gathering, variables)
}

// Every id is a member, as if each had a seat to itself.
fn of_objects(survey: Survey, seats: Seats) -> Gathering {
  // A cluster that replaces another may share its seats, and the two are then one group.
  tenants = seats.tenants
  var sharing = Partition<Int>()
  for id, seat in seats.inherited { sharing.join(tenants.home(id), tenants.home(seat)) }

  ids = Set.of(survey.steps.flat_map(frame => frame.cards.keys())).keys()
  by_home = ids.group_by(id => sharing.part_of(tenants.home(id)))
  var groups = by_home.map((_, members) => Group { members })
  for step, frame in survey.steps {
    for structure in survey.structures[step] {
      // All of a structure's boxes may stand elsewhere.
      cluster = tenants.cluster_at(structure.first(), step)
      index = by_home.position(sharing.part_of(cluster)) else continue
      groups[index].sightings.push(Sighting { step, frame, structure })
    }
  }

  group_of = indexes_of(groups)
  Gathering { targets: object_targets(survey, seats, group_of), groups, group_of }
}

// Makes one member of the objects that share a seat, which has all their pointers. They may be in
// several groups, and the seat should go to the outermost. Only hanging the groups shows which that
// is, so they're hung once here, for their order alone, and again when they have their seats.
fn by_seats(take objects: Gathering, steps: [Frame], seats: Seats) -> Gathering {
  var targets: Targets = Map()
  for id, ids in objects.targets {
    targets.get_or_insert(seats.of(id), []).append(seats_of(ids, seats))
  }

  groups = share_out(hang(objects, variable_targets(steps)), seats)
  Gathering { group_of: indexes_of(groups), groups, targets }
}

// Gives each seat to the first group in which it has a neighbor, or else just to the first. So a
// fold is in a list's row even if it has the header and payloads too.
fn share_out(take outermost_first: List<Group>, seats: Seats) -> List<Group> {
  wanted = outermost_first.map(group => Set.of(seats_of(group.members, seats)).keys())
  indexes = List.filled_by(wanted.size, index => index)
  var homes = Map<Text, Int>()
  for index in indexes.sorted_by(index => wanted[index].size == 1) {
    for seat in wanted[index] { _ = homes.get_or_insert(seat, index) }
  }

  var groups = List<Group>()
  for index, group in outermost_first {
    members = wanted[index].filter(seat => homes[seat] == index)
    if members.size == 1 { groups.push(Group { members }) }
    if members.size > 1 { groups.push(Group { sightings: group.sightings, members }) }
  }

  groups
}

fn seats_of(ids: [Text], seats: Seats) -> List<Text> { ids.map(id => copy seats.of(id)) }

// The group that each member is in.
fn indexes_of(groups: [Group]) -> Map<Text, Int> {
  var group_of = Map<Text, Int>()
  for index, group in groups {
    for id in group.members { group_of[id] = index }
  }

  group_of
}

fn variable_targets(steps: [Frame]) -> Targets {
  var targets = Map<Text, List<Text>>()
  for frame in steps {
    for name, line in frame.variables {
      for id in frame.arrow_ends(line) { targets.get_or_insert(name, []).push(id) }
    }
  }

  targets
}

// A stray pointer is left out if it would take a payload from its owner, or pull a header down. So
// is one from or to an object whose box stands elsewhere.
fn object_targets(survey: Survey, seats: Seats, group_of: Map<Text, Int>) -> Targets {
  var targets = Map<Text, List<Text>>(), stray_owners = Map<Text, Text>()
  for step, frame in survey.steps {
    for id, card in frame.cards {
      edit ids = targets.get_or_insert(id, [])
      for field, line in card.lines {
        target = frame.target(line) else continue
        if seats.standing(id, step) == :away or seats.standing(target, step) == :away { continue }

        if survey.families.is_stray(card, field, frame.cards[target]) {
          stray_owners[target] = id
        } else {
          ids.push(target)
        }
      }
    }
  }

  for _, ids in targets {
    for id in ids { stray_owners.swap_remove(id) }
  }

  for target, owner in stray_owners {
    is_header = targets[target].any(id => group_of[id] == group_of[owner])
    if not is_header { targets[owner].push(target) }
  }

  targets
}

// Finds each group's variables and holder. It searches breadth first, from the groups that no other
// points to, and then from those with variables.
fn hang(take gathering: Gathering, variables: Targets) -> List<Group> {
  from gathering

  var groups = take gathering.groups
  group_of = gathering.group_of
  targets = gathering.targets

  // A variable is drawn above the first group that it points to.
  for name, ids in variables {
    home = group_of[ids[0]]
    groups[home].variables.push(Holder { name, targets: ids.filter(id => group_of[id] == home) })
  }

  var pointed_to = Set<Int>()
  for id, ids in targets {
    pointed_to.extend(ids.map(target => group_of[target]).filter(index => index != group_of[id]))
  }

  var holders = Map<Int, Holder?>(), done = 0
  indexes = List.filled_by(groups.size, index => index)
  for start in indexes.sorted_by(
    index => (pointed_to.has(index), groups[index].variables.is_empty())
  ) {
    _ = holders.get_or_insert(start, none)
    while done < holders.size {
      for id in groups[holders.key_at(done)].members {
        for index, held in targets[id].group_by(target => group_of[target]) {
          _ = holders.get_or_insert(index, Holder { name: id, targets: held })
        }
      }

      done += 1
    }
  }

  holders.map((index, holder) => Group { ..groups[index], holder })
}
