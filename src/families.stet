// Decides which objects can be members of one structure. A list's nodes are in one family, while
// its header and its payloads are in others, so they don't keep it from being recognized as a
// chain.
//
// A closed type is always a family by itself (closed_types.stet). For the other types, there's a
// guess from the fields' names (guesses.stet). `by_type` is where the two meet.
import ./closed_types
import ./frames { Card, Frame }
import ./guesses { Guess, Role }
import ./partition { Partition }
import ./usages { Usage, usages_in, with_faults }

// Families are only ever compared between the two ends of a pointer.
pub type Family =
  | related(Int)  // One of the numbered sets of types that their pointers relate.
  | apart(Text)   // A type that's taken out of its set, since some step shows that it's no node.
  | unlinked      // Connected objects whose types tell us nothing.

// Each type's family, by its name.
type ByType = Map<Text, Family>

// A link field that points to a header or a payload: its owner's type, its name and its target's
// type.
type Stray = (Text, Text, Text)

// An object is in its type's family, unless its id has one.
pub type Families { of_types: ByType, of_ids: Map<Text, Family>, strays: Set<Stray> = Set() }

pub fn Families.of(self, id: Str, card: Card) -> read Family {
  @of_ids.get(id) else @of_types[card.type_name]
}

pub fn Families.is_stray(self, owner: Card, field: Str, target: Card) -> Bool {
  @strays.has((owner.type_name, field, target.type_name))
}

// The families that these steps show together.
pub fn of_frames(steps: [Frame]) -> Families {
  seen = steps.map(frame => usages_in(frame))
  var all = Set<Usage>(), evidence = Evidence {}
  for step, frame in steps {
    usages = with_faults(seen[step], frame)
    all.add_all(usages)
    evidence.add_step(usages)
  }

  of_types = evidence.set_apart(by_type(all))
  Families {
    of_ids: join_unlinked(of_types, closed_types.in_all_steps(seen), steps),
    strays: evidence.find_strays(all, of_types),
    of_types,
  }
}

// What single steps show about the types that are plainly nodes. `links` has each such type's link
// fields, and `outsiders` has its headers' and payloads' types.
type Evidence { links: Set<(Text, Text)> = Set(), outsiders: Set<(Text, Text)> = Set() }

fn Evidence.add_step(edit self, usages: Set<Usage>) {
  alone = by_type(usages)
  plain = plain_families(usages, alone)
  for usage in usages {
    target = usage.target else continue
    for (node, other) in [(usage.owner, target), (target, usage.owner)] {
      if not plain.has(alone[node]) { continue }
      if alone[node] == alone[other] {
        @links.add((usage.owner, usage.field))
      } else {
        @outsiders.add((node, other))
      }
    }
  }
}

// What one step shows to be a header or a payload stays out of the nodes' family, even if a stray
// pointer in another has joined it to them.
fn Evidence.set_apart(self, joined: ByType) -> ByType {
  var of_types = joined
  for (node, other) in @outsiders {
    if joined[node] == joined[other] { of_types[other] = :apart(other) }
  }

  of_types
}

fn Evidence.find_strays(self, usages: Set<Usage>, of_types: ByType) -> Set<Stray> {
  var strays = Set<Stray>()
  for usage in usages {
    target = usage.target else continue
    if @links.has((usage.owner, usage.field)) and of_types[usage.owner] != of_types[target] {
      strays.add((usage.owner, usage.field, target))
    }
  }

  strays
}

// The families that a step is named by, or none if the story's give it the same links. Connected
// objects have those of the step alone if one of them points to its own type, is of a closed type,
// or has a stray to show. If not, the step has too little to go on, so they have the story's.
pub fn of_step(steps: [Frame], step: Int, overall: Families) -> Families? {
  usages = usages_in(steps[step])
  of_types = by_type(usages)
  is_same = usages.all(usage => {
    target = usage.target else return true
    (of_types[usage.owner] == of_types[target])
        == (overall.of_types[usage.owner] == overall.of_types[target])
      and not overall.strays.has((usage.owner, usage.field, target))
  })

  closed = closed_types.in_step(usages)
  is_mixed =
    steps[step].cards.any((id, card) => overall.of_ids.has(id) and closed.has(card.type_name))
  if is_same and not is_mixed { return none }

  alone = steps[step..step + 1]
  unclear = parts_without(alone, closed, (owner, field, target) => {
    owner.type_name == target.type_name or overall.is_stray(owner, field, target)
  })

  var of_ids = join_unlinked(of_types, closed, alone)
  for id in unclear { of_ids[id] = overall.of(id, steps[step].cards[id]) }

  Families { of_types, of_ids }
}

type Trait = of_type(Text) | target_of(Text) | payload_of(Text)

// Types are related if fields of the same name point to them, as `left` does to a sum and to a
// number. A link that recurs relates its owner too. A node's payload field is kept apart, since
// other types often have a `data` or a `value` of their own.
fn by_type(usages: Set<Usage>) -> ByType {
  closed = closed_types.in_step(usages)
  guess = Guess(usages)
  var related = Partition<Trait>(), types = Set<Text>()
  for usage in usages {
    target = usage.target else continue
    types.extend([usage.owner, target])
    match role_by_rule(usage.owner, target, closed) else guess.role_of(usage, target) {
      :to_closed => {}
      :payload => related.join(:of_type(target), :payload_of(usage.field))
      :link => related.join(:of_type(target), :target_of(usage.field))
      :recurring => {
        related.join(:of_type(target), :target_of(usage.field))
        related.join(:of_type(usage.owner), :of_type(target))
      }
    }
  }

  Map.of(types.keys(), name => (name, Family.related(related.part_of(:of_type(name)))))
}

// The role of a pointer between two types, if one of them is closed.
fn role_by_rule(owner: Str, target: Str, closed: Set<Text>) -> Role? {
  if closed.has(target) { :to_closed } else if closed.has(owner) { :payload } else { none }
}

// The families that are plainly a structure's nodes: one type points to itself, and all are nodes.
// A tree with leaves of other types isn't plain, since a later step may add one more kind of leaf.
fn plain_families(usages: Set<Usage>, of_types: ByType) -> Set<Family> {
  nodes = guesses.node_types(usages)
  linked = usages.filter(usage => usage.target == usage.owner).map(usage => of_types[usage.owner])
  Set.of(linked).difference(Set.of(of_types.filter((name, _) => not nodes.has(name)).values()))
}

// Where connected objects have no pointer within a family, their types tell us nothing, so they
// become one family.
fn join_unlinked(of_types: ByType, closed: Set<Text>, steps: [Frame]) -> Map<Text, Family> {
  ids = parts_without(steps, closed, (owner, _, target) => {
    of_types[owner.type_name] == of_types[target.type_name]
  })

  Map.of(ids, id => (id, Family.unlinked))
}

// The ids in each set of connected objects in which no pointer counts and no type is closed.
fn parts_without(
  steps: [Frame],
  closed: Set<Text>,
  counts: fn(Card, Str, Card) -> Bool,
) -> List<Text> {
  var connected = Partition<Text>(), counted = Set<Text>()
  for frame in steps {
    for id, card in frame.cards {
      for field, line in card.lines {
        target = frame.target(line) else continue
        connected.join(id, target)
        other = frame.cards[target]
        if counts(card, field, other) or closed.has(card.type_name) or closed.has(other.type_name) {
          counted.add(id)
        }
      }
    }
  }

  var found = List<Text>()
  for ids in take connected.parts() {
    if not ids.any(id => counted.has(id)) { found.append(ids) }
  }

  found
}
