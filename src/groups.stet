// Gathers the objects that are ever in a structure together, and finds what each group hangs from.
import ./families { Families }
import ./frames { Frame }
import ./partition { Partition }
import ./seats { Seats }
import ./shapes { Sighting }
import ./surveys { Survey }
import ./tenancies { Tenancies }

// An object that's never in a structure is a group by itself, with no sightings. The members are
// seats, so a fold stands for its objects, though the sightings still have those.
pub data Group {
  members: List<Text>,
  sightings: List<Sighting> = [],
  variables: List<Holder> = [],
  holder: Holder? = none,  // The object in an earlier group that this one is drawn below.
}

// A variable's name or an object's id, and the members that it points to. A member is listed again
// for each step, so that the holder can go nearest to where it points the longest.
pub data Holder { name: Text, targets: List<Text> }

// `shown` has the frames that are drawn. A group comes after its holder's.
pub fn gather(survey: Survey, shown: [Frame], tenants: Tenancies, seats: Seats) -> List<Group> {
  steps = survey.steps

  // A cluster that replaces another may share its seats, and the two are then one group.
  var sharing = Partition<Int>()
  for id, seat in seats.inherited { sharing.join(tenants.home(id), tenants.home(seat)) }

  ids = Set.of(steps.flat_map(frame => frame.cards.keys())).keys()
  by_home = ids.group_by(id => sharing.part_of(tenants.home(id)))
  var groups = by_home.map((_, members) => Group { members })
  var group_of = indexes_of(groups)
  for step, found in survey.structures {
    for structure in found {
      // All of a structure's boxes may stand elsewhere.
      index =
        by_home.position(sharing.part_of(tenants.cluster_at(structure.first(), step))) else continue
      groups[index].sightings.push(tenants.sighting(structure, steps, step))
    }
  }

  var targets = object_targets(steps, survey.families, tenants, group_of)
  if not seats.are_unshared() {
    add_variables(edit groups, group_of, steps, Seats {})
    groups = with_seats(hang(groups, group_of, targets), seats)
    group_of = indexes_of(groups)
    targets = between_boxes(targets, seats)
  }

  add_variables(edit groups, group_of, shown, seats)
  hang(groups, group_of, targets)
}

// A fold may have objects from several groups, of which the outermost come first. It stands in the
// first where it has a neighbor, so it's in a list's row even if it has the header and payloads
// too.
fn with_seats(whole: [Group], seats: Seats) -> List<Group> {
  boxes = whole.map(group => seats.of_all(group.members))
  var homes = Map<Text, Int>()
  for index in List
      .filled_by(whole.size, index => index)
      .sorted_by(index => boxes[index].size == 1) {
    for box in boxes[index] { _ = homes.get_or_insert(box, index) }
  }

  var groups = List<Group>()
  for index, group in whole {
    members = boxes[index].filter(box => homes[box] == index)
    if members.size == 1 { groups.push(Group { members }) }
    if members.size > 1 { groups.push(Group { sightings: group.sightings, members }) }
  }

  groups
}

fn between_boxes(targets: Map<Text, List<Text>>, seats: Seats) -> Map<Text, List<Text>> {
  var found = Map<Text, List<Text>>()
  for id, ids in targets {
    found.get_or_insert(seats.of(id), []).append(ids.map(target => seats.of(target)))
  }

  found
}

// The group that each member is in.
fn indexes_of(groups: [Group]) -> Map<Text, Int> {
  var group_of = Map<Text, Int>()
  for index, group in groups {
    for id in group.members { group_of[id] = index }
  }

  group_of
}

// A variable is drawn above the first group that it points to.
fn add_variables(edit groups: List<Group>, group_of: Map<Text, Int>, steps: [Frame], seats: Seats) {
  for name, ids in variable_targets(steps) {
    targets = ids.map(id => seats.of(id))
    home = group_of[targets[0]]
    groups[home].variables.push(Holder {
      name,
      targets: targets.filter(id => group_of[id] == home),
    })
  }
}

fn variable_targets(steps: [Frame]) -> Map<Text, List<Text>> {
  var targets = Map<Text, List<Text>>()
  for frame in steps {
    for name, line in frame.variables {
      for id in frame.arrow_ends(line) { targets.get_or_insert(name, []).push(id) }
    }
  }

  targets
}

// A stray pointer is left out if it would take a payload from its owner, or pull a header down. So
// is one from or to an object whose box stands elsewhere.
fn object_targets(
  steps: [Frame],
  related: Families,
  tenants: Tenancies,
  group_of: Map<Text, Int>,
) -> Map<Text, List<Text>> {
  var targets = Map<Text, List<Text>>(), stray_owners = Map<Text, Text>()
  for step, frame in steps {
    for id, card in frame.cards {
      edit ids = targets.get_or_insert(id, [])
      for field, line in card.lines {
        target = frame.target(line) else continue
        if tenants.is_away(id, step) or tenants.is_away(target, step) { continue }

        if related.is_stray(card, field, frame.cards[target]) {
          stray_owners[target] = id
        } else {
          ids.push(target)
        }
      }
    }
  }

  for _, ids in targets {
    for id in ids { stray_owners.swap_remove(id) }
  }

  for target, owner in stray_owners {
    is_header = targets[target].any(id => group_of[id] == group_of[owner])
    if not is_header { targets[owner].push(target) }
  }

  targets
}

// Searches breadth first, from the groups that no other points to, and then from those with
// variables.
fn hang(groups: [Group], group_of: Map<Text, Int>, targets: Map<Text, List<Text>>) -> List<Group> {
  var pointed_to = Set<Int>()
  for id, ids in targets {
    pointed_to.extend(ids.map(target => group_of[target]).filter(index => index != group_of[id]))
  }

  var holders = Map<Int, Holder?>(), done = 0
  indexes = List.filled_by(groups.size, index => index)
  for start in indexes.sorted_by(
    index => (pointed_to.has(index), groups[index].variables.is_empty())
  ) {
    _ = holders.get_or_insert(start, none)
    while done < holders.size {
      for id in groups[holders.key_at(done)].members {
        for index, held in targets[id].group_by(target => group_of[target]) {
          _ = holders.get_or_insert(index, Holder { name: id, targets: held })
        }
      }

      done += 1
    }
  }

  holders.map((index, holder) => Group { ..groups[index], holder })
}
