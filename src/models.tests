// What `--fold` should do, worked out slowly from the debuggee's heaps and the words of NOTES.md.
import ./contents
import ./heaps { Datum, Heap, Members }
import ./snapshots { Fields }

pub fn quiet_objects(session: [Heap], kept: [Text]) -> Set<Text> {
  var loud = Set.of(kept)
  steps = session.map(heap => heap.snapshot())
  for step, after in steps {
    before = steps[max(step - 1, 0)]
    loud.extend(before.objects.keys().filter(id => not after.objects.has(id)))
    loud.extend(changed_pointees(before.variables, after.variables))
    loud.extend(session[step].variables.values().flat_map(datum => held_outside_arrays(datum)))
    for id, object in after.objects {
      earlier = before.objects.get(id) else {
        loud.add(id)
        continue
      }

      types = [earlier.type_name else "", object.type_name else ""]
      is_retyped = types[0] != types[1] and not types.has("")
      dangles = pointees(object.fields).any(target => not after.objects.has(target))
      if is_retyped or dangles or earlier.fields != object.fields { loud.add(id) }
      loud.extend(changed_pointees(earlier.fields, object.fields))
    }
  }

  Set.of(steps.flat_map(snapshot => snapshot.objects.keys())).difference(loud)
}

pub fn pointees(fields: Fields) -> List<Text> {
  fields.values().filter_map(value => if value is :pointer(id) { copy id } else { none })
}

fn changed_pointees(before: Fields, after: Fields) -> List<Text> {
  [before, after].flat_map(fields => {
    pointees(fields.filter((name, _) => before.get(name) != after.get(name)))
  })
}

fn held_outside_arrays(datum: Datum) -> List<Text> {
  match datum {
    :ref(id) => [id]
    :record(pairs) => pairs.flat_map(((_, part)) => held_outside_arrays(part))
    else => []
  }
}

// `owner` is none for a variable's, and `parts` has the fields that the items are made into.
pub data Run { owner: Text?, name: Text, size: Int, parts: Fields }

pub fn runs(session: [Heap], quiet: Set<Text>) -> List<Run> {
  var found = runs_among(none, session.map(heap => heap.variables), quiet)
  for id in Set.of(session.flat_map(heap => heap.nodes.keys())) {
    found += runs_among(id, session.filter_map(heap => heap.nodes.get(id)?.members), quiet)
  }

  found
}

// `versions` has the members in each step that has their owner.
fn runs_among(owner: Text?, versions: [Members], quiet: Set<Text>) -> List<Run> {
  versions[0].keys().flat_map(name => {
    runs_within(owner, name, versions.map(members => copy_of(members.get(name))), quiet)
  })
}

fn copy_of(datum: read Datum?) -> Datum? { copy try datum }

// `versions` has what goes by the name in each of those steps, if anything does.
fn runs_within(owner: Text?, name: Str, versions: [Datum?], quiet: Set<Text>) -> List<Run> {
  if versions[0] is some(:record(pairs)) {
    return pairs.flat_map(((part, _)) => {
      runs_within(owner, "{name}.{part}", versions.map(datum => part_of(try datum, part)), quiet)
    })
  }

  some(:array(items)) = versions[0] else return []
  histories = List.filled_by(items.size, at => versions.map(datum => item_of(try datum, at)))
  var found = List<Run>(), start = 0
  while start < items.size {
    var end = start
    while end < items.size and is_quiet_item(histories[end], quiet) { end += 1 }

    if end - start < 3 {
      found += runs_within(owner, "{name}[{start}]", histories[start], quiet)
      start += 1
      continue
    }

    members =
      Map.of_pairs(List.filled_by(end - start, n => ("{name}[{start + n}]", items[start + n])))
    parts = heaps.flattened(members).filter((_, value) => value is not :parts)
    found.push(Run { owner, name: "{name}[{start}..{end - 1}]", size: end - start, parts })
    start = end
  }

  found
}

fn part_of(datum: Datum, name: Str) -> Datum? {
  :record(pairs) = datum else return none
  (try pairs.first_where(pair => pair.0 == name)).1
}

fn item_of(datum: Datum, index: Int) -> Datum? {
  :array(items) = datum else return none
  copy try items.get(index)
}

fn is_quiet_item(history: [Datum?], quiet: Set<Text>) -> Bool {
  values = history.filter_map(datum => heaps.flattened(Map.of_pairs([("", try datum)])))
  values.size == history.size
    and values.all(value => value == values[0])
    and pointees(values[0]).all(id => quiet.has(id))
}

// Each fold's objects. The folds and their objects are in the order of the first step.
pub fn folds(session: [Heap], quiet: Set<Text>) -> List<List<Text>> {
  steps = session.map(heap => heap.snapshot())
  reachable = steps.map(snapshot => contents.reachable_ids(snapshot))
  of_runs = runs(session, quiet).map(run => pointees(run.parts))
  ids = steps[0].objects.keys().filter(id => quiet.has(id))
  targets =
    Map.of(ids, id => (id, steps.flat_map(snapshot => pointees(snapshot.objects[id].fields))))

  var found = List<List<Text>>(), met = Set<Text>()
  for first in ids {
    if not met.add(first) { continue }

    var group: List<Text> = [first], done = 0
    while done < group.size {
      a = copy group[done]
      for b in ids {
        is_tied =
          targets[a].has(b) or targets[b].has(a) or of_runs.any(run => run.has(a) and run.has(b))
        if is_tied and reachable.all(set => set.has(a) == set.has(b)) and met.add(b) {
          group.push(b)
        }
      }

      done += 1
    }

    if group.size >= 3 { found.push(ids.filter(id => group.has(id))) }
  }

  found
}
