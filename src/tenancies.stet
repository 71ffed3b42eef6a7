// Decides which objects are arranged together. An id that's freed or retyped may have a series of
// objects, its tenants, and each goes with the structures that it's in itself. The id's one box
// stands with one of them, its resident.
import ./frames { Frame }
import ./lives { Life }
import ./partition { Partition }
import ./surveys { Survey }

// `generation` counts the id's earlier tenants.
data Tenant { id: Text, generation: Int }

// How a tenant is related to the place where its id's box stands.
pub type Standing =
  | at_home   // The box stands in the tenant's cluster.
  | returned  // So it does, but it was placed for an earlier tenant, and the id was freed since.
  | away      // The box stands in another cluster.

// Tenants that are ever in a structure together are in one cluster, and the clusters are numbered.
pub type Tenancies {
  reuses: Map<Text, List<Int>>,       // The steps in which an id gets another tenant.
  residents: Map<Text, Int> = Map(),  // The resident's generation, unless none has a pointer.
  clusters: Map<Tenant, Int> = Map(),
}

pub fn Tenancies.new(survey: Survey) -> Tenancies {
  var found = Tenancies { reuses: find_reuses(survey.steps) }, together = Partition<Tenant>()
  for step, frame in survey.steps {
    for id, _ in frame.cards { _ = together.part_of(found.tenant(id, step)) }
    for structure in survey.structures[step] {
      first = found.tenant(structure.first(), step)
      for id, _ in structure.links { together.join(found.tenant(id, step), first) }
    }
  }

  found.clusters = together.numbered()
  if found.reuses.is_empty() { return found }

  for (earlier, later) in found.comebacks(survey) { together.join(earlier, later) }

  found.clusters = together.numbered()
  found.residents = found.choose_residents(survey)
  found
}

// The cluster of the object that has the id in that step.
pub fn Tenancies.cluster_at(self, id: Str, step: Int) -> Int { @clusters[@tenant(id, step)] }

// The cluster that the id's box stands in.
pub fn Tenancies.home(self, id: Str) -> Int {
  @clusters[Tenant { id, generation: @residents.get(id) else 0 }]
}

pub fn Tenancies.is_reused(self, id: Str) -> Bool { @reuses.has(id) }

// For each step, the standing of each tenant whose id is reused. Any other object counts as at
// home, and so does one whose id no pointer ever joins to anything, since it can't upset an
// arrangement.
pub fn Tenancies.standings(self, steps: [Frame]) -> List<Map<Text, Standing>> {
  List.filled_by(steps.size, step => {
    Map.of_pairs(steps[step].cards.filter_map((id, _) => {
      if @residents.has(id) { (id, @standing(@tenant(id, step), steps)) } else { none }
    }))
  })
}

fn Tenancies.standing(self, tenant: Tenant, steps: [Frame]) -> Standing {
  Tenant { id, generation } = tenant
  resident = @residents[id]
  if generation == resident { return :at_home }
  if @clusters[tenant] != @home(id) { return :away }

  has_returned = generation > resident and steps[@reuses[id][generation - 1]].cards[id].is_new
  if has_returned { :returned } else { :at_home }
}

// The steps in which each cluster has a live object.
pub fn Tenancies.lives(self, steps: [Frame]) -> Map<Int, Life> {
  var spans = Map<Int, Life>()
  for step, frame in steps {
    for id, _ in frame.cards {
      edit span = spans.get_or_insert(@cluster_at(id, step), Life.at(step))
      span = span.union(Life.at(step))
    }
  }

  spans
}

fn Tenancies.tenant(self, id: Str, step: Int) -> Tenant {
  Tenant { id, generation: @reuses.get(id)?.partition_point(since => since <= step) else 0 }
}

fn find_reuses(steps: [Frame]) -> Map<Text, List<Int>> {
  var reuses = Map<Text, List<Int>>(), freed = Set<Text>()
  for step, frame in steps {
    for id, _ in frame.freed { freed.add(id) }
    for id, card in frame.cards {
      if card.former_type is not none or (card.is_new and freed.has(id)) {
        reuses.get_or_insert(id, []).push(step)
      }
    }
  }

  reuses
}

// A structure that's gone has come back if a later one has one of its very links. Returns a tenant
// from each of the two.
fn Tenancies.comebacks(self, survey: Survey) -> List<(Tenant, Tenant)> {
  spans = @lives(survey.steps)
  var firsts = Map<(Text, Text, Text), Tenant>(), pairs = List<(Tenant, Tenant)>()
  for step, found in survey.structures {
    for structure in found {
      for id, links in structure.links {
        if not @reuses.has(id) { continue }

        later = @tenant(id, step)
        for link in links {
          earlier = firsts.get_or_insert((id, link.field, link.target), later)
          if spans[@clusters[earlier]].last < spans[@clusters[later]].first {
            pairs.push((earlier, later))
          }
        }
      }
    }
  }

  pairs
}

// An id's resident is its first tenant that's in a structure, or else the first that a pointer
// joins to any object. If there's none, it's just the first.
fn Tenancies.choose_residents(self, survey: Survey) -> Map<Text, Int> {
  var linked = List<Tenant>(), joined = List<Tenant>()
  for step, frame in survey.steps {
    members = survey.structures[step].flat_map(structure => structure.links.keys())
    linked += members.filter(id => @reuses.has(id)).map(id => @tenant(id, step))
    for id, card in frame.cards {
      for _, line in card.lines {
        target = frame.target(line) else continue
        joined += [id[..], target].filter(end => @reuses.has(end)).map(end => @tenant(end, step))
      }
    }
  }

  var generations = Map<Text, Int>()
  for tenant in linked + joined { _ = generations.get_or_insert(tenant.id, tenant.generation) }

  generations
}
