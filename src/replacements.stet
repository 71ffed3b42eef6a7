// Finds the new objects that stand in for those that the same step frees.
import ./frames { Frame, Lines }
import ./lives { Life }
import ./shapes { Structure }
import ./surveys { Survey }
import ./tenancies { Tenancies }

// The pointer that went from the freed object to the new one is `field`. It's a variable if there's
// no owner, and has no name either if nothing points to them.
pub data Replacement { freed: Text, heir: Text, owner: Owner? = none, field: Text = "" }

// An object's id before the step and after it, which differ if it was replaced too.
pub data Owner { before: Text, after: Text }

// Returns each step's replacements.
pub fn find(survey: Survey, tenants: Tenancies) -> List<List<Replacement>> {
  steps = survey.steps
  spans = tenants.lives(steps)
  owned = owned_clusters(steps, tenants, spans)
  var linked = Set<Int>()
  for step, found in survey.structures {
    linked.extend(found.map(structure => tenants.cluster_at(structure.first(), step)))
  }

  List.filled_by(steps.size, step => {
    if steps[step].freed.is_empty() { return [] }

    before = Scene.of(step - 1, survey)
    after = Scene.of(step, survey)
    Change {
      before,
      after,
      below: survivors_below(before, after),
      tenants,
      spans,
      owned,
      linked,
    }.replacements()
  })
}

// The clusters that an object points to, other than one that comes and goes with them.
fn owned_clusters(steps: [Frame], tenants: Tenancies, spans: Map<Int, Life>) -> Set<Int> {
  var owned = Set<Int>()
  for step, frame in steps {
    for id, card in frame.cards {
      for _, line in card.lines {
        target = frame.target(line) else continue
        cluster = tenants.cluster_at(target, step)
        if spans[cluster] != spans[tenants.cluster_at(id, step)] { owned.add(cluster) }
      }
    }
  }

  owned
}

// One step. `heads` has the index of each structure, by its first member.
type Scene { step: Int, frame: read Frame, structures: [Structure], heads: Map<Text, Int> }

fn Scene.of(step: Int, survey: Survey) -> Scene {
  var heads = Map<Text, Int>()
  for index, structure in survey.structures[step] { heads[structure.first()] = index }

  Scene { step, frame: survey.steps[step], structures: survey.structures[step], heads }
}

// `spans` has each cluster's life, and `linked` the clusters that are ever a structure.
type Change {
  before: Scene,
  after: Scene,
  below: Map<Text, Map<Text, Text>>,
  tenants: read Tenancies,
  spans: read Map<Int, Life>,
  owned: read Set<Int>,
  linked: read Set<Int>,
}

// The replacements so far, by the freed objects' ids.
type Pairing { by_freed: Map<Text, Replacement> = Map(), heirs: Set<Text> = Set() }

// Fields are the best evidence, and then variables. What's left is paired off by type.
fn Change.replacements(self) -> List<Replacement> {
  var pairing = Pairing {}
  for id, card in @after.frame.cards {
    if card.is_new or card.former_type is not none { continue }
    @pair(edit pairing, @in_fields(Owner { before: id, after: id }))
  }

  @pair(edit pairing, @in_lines(@before.frame.variables, @after.frame.variables, none))

  freed = @after.frame.freed.keys().filter(id => not pairing.by_freed.has(id))
  added = @after.frame.cards.filter_map((id, card) => if card.is_new and not pairing.heirs.has(id) {
    copy id
  } else {
    none
  })

  heirs = @outermost(added, @after)
  for index, id in @outermost(freed, @before) {
    if heirs.get(index) is some(heir) { @pair(edit pairing, [Replacement { freed: id, heir }]) }
  }

  pairing.by_freed.values()
}

// Those of the objects that head a structure or stand by themselves, in order of their types.
fn Change.outermost(self, ids: [Text], scene: Scene) -> List<Text> {
  ids
    .filter(id => {
      cluster = @cluster(id, scene)
      scene.heads.has(id) or not (@linked.has(cluster) or @owned.has(cluster))
    })
    .sorted_by(id => scene.frame.cards[id].type_name[..])
}

// Accepts the candidates that fit, and goes on to what was replaced along with those.
fn Change.pair(self, edit pairing: Pairing, take candidates: List<Replacement>) {
  while candidates.pop() is some(found) {
    if pairing.by_freed.has(found.freed) or pairing.heirs.has(found.heir) or not @fits(found) {
      continue
    }

    candidates.append(@in_fields(Owner { before: found.freed, after: found.heir }))
    pairing.heirs.add(found.heir)
    pairing.by_freed[found.freed] = found
  }
}

fn Change.in_fields(self, owner: Owner) -> List<Replacement> {
  @in_lines(@before.frame.cards[owner.before].lines, @after.frame.cards[owner.after].lines, owner)
}

// The pointers that went from a freed object to a new one.
fn Change.in_lines(self, earlier: Lines, later: Lines, owner: Owner?) -> List<Replacement> {
  later.filter_map((field, line) => {
    freed = try earlier.get(field)?.pointee()
    heir = try @after.frame.target(line)
    if not @after.frame.freed.has(freed) or not @after.frame.cards[heir].is_new { return none }

    Replacement { freed, heir, owner, field }
  })
}

fn Change.cluster(self, id: Str, scene: Scene) -> Int { @tenants.cluster_at(id, scene.step) }

// Whether the heir belongs just where the freed object did. A pointer from outside a structure only
// shows that for its head, since it may be a cursor.
fn Change.fits(self, found: Replacement) -> Bool {
  if @tenants.is_reused(found.freed) or @tenants.is_reused(found.heir) { return false }

  (from, to) = (@cluster(found.freed, @before), @cluster(found.heir, @after))
  is_link = found.owner is some(owner)
    and @cluster(owner.before, @before) == from
    and @cluster(owner.after, @after) == to
  if is_link { return not @moves_child(found) }

  // One whole cluster may give way to another.
  takes_over = @spans[from].last < @spans[to].first
    and (found.owner is not none or not (@owned.has(from) or @owned.has(to)))
  match (@before.heads.get(found.freed), @after.heads.get(found.heir)) {
    (some(old_index), some(new_index)) => {
      earlier = @before.structures[old_index]
      later = @after.structures[new_index]
      if takes_over { return earlier.form == later.form }

      from == to and earlier.links.any((id, _) => later.links.has(id)) and not @moves_child(found)
    }
    else => takes_over and not @linked.has(from) and not @linked.has(to)
  }
}

// Whether the nodes that survive below the two objects are in different fields. One would then be
// on the wrong side of their seat, as when a node is inserted just above the real heir.
fn Change.moves_child(self, found: Replacement) -> Bool {
  @below.get(found.freed) != @below.get(found.heir)
}

// For each freed or new node, a surviving node below each of its fields, with that field. The same
// survivors are tried in both steps, so an heir has those of the node that it replaces.
fn survivors_below(before: Scene, after: Scene) -> Map<Text, Map<Text, Text>> {
  sides = [before.parents_not_in(after), after.parents_not_in(before)]
  var below = Map<Text, Map<Text, Text>>()
  for survivor in sides[0].keys().filter(id => sides[1].has(id)) {
    for parents in sides {
      var at: Text = survivor
      while parents.get(at) is some((parent, field)) {
        edit known = below.get_or_insert(parent, Map())
        known[survivor] = field
        if known.size > 1 { break }  // An earlier survivor stands for this one further up.

        at = parent
      }
    }
  }

  below
}

// Each node's parent and its field, where the other step doesn't have that parent. Only trees and
// singly linked chains have parents.
fn Scene.parents_not_in(self, other: Scene) -> Map<Text, (Text, Text)> {
  var parents = Map<Text, (Text, Text)>()
  for structure in @structures {
    if not structure.is_one_way() { continue }

    for id, links in structure.links {
      if other.frame.cards.has(id) { continue }
      for link in links { parents[link.target] = (id, link.field) }
    }
  }

  parents
}
