// What `--fold` should do, worked out slowly from the debuggee's heaps and the words of NOTES.md.
import ./heaps { Datum, Heap }
import ./snapshots { Fields }

pub fn quiet_objects(session: [Heap], kept: [Text]) -> Set<Text> {
  var loud = Set.of(kept)
  steps = session.map(heap => heap.snapshot())
  for step, after in steps {
    before = steps[max(step - 1, 0)]
    loud.extend(before.objects.keys().filter(id => not after.objects.has(id)))
    loud.extend(changed_pointees(before.variables, after.variables))
    loud.extend(session[step].variables.values().flat_map(datum => held_outside_arrays(datum)))
    for id, object in after.objects {
      earlier = before.objects.get(id) else {
        loud.add(id)
        continue
      }

      types = [earlier.type_name else "", object.type_name else ""]
      is_retyped = types[0] != types[1] and not types.has("")
      dangles = pointees(object.fields).any(target => not after.objects.has(target))
      if is_retyped or dangles or earlier.fields != object.fields { loud.add(id) }
      loud.extend(changed_pointees(earlier.fields, object.fields))
    }
  }

  Set.of(steps.flat_map(snapshot => snapshot.objects.keys())).difference(loud)
}

pub fn pointees(fields: Fields) -> List<Text> {
  fields.values().filter_map(value => if value is :pointer(id) { copy id } else { none })
}

fn changed_pointees(before: Fields, after: Fields) -> List<Text> {
  [before, after].flat_map(fields => {
    pointees(fields.filter((name, _) => before.get(name) != after.get(name)))
  })
}

fn held_outside_arrays(datum: Datum) -> List<Text> {
  match datum {
    :ref(id) => [id]
    :record(pairs) => pairs.flat_map(((_, part)) => held_outside_arrays(part))
    else => []
  }
}
