// Why the search finds exactly the ids that a trail of pointers leads to.
part of frames

// A variable or an earlier id points to each id.
spec fn is_search(ids: [Text], snapshot: Snapshot) -> Bool {
  every at, id in ids {
    points_to(snapshot.variables, id) or any earlier in 0..at {
      snapshot.objects.get(ids[earlier]) is some(object) and points_to(object.fields, id)
    }
  }
}

proof fn search_follows_trails(ids: [Text], at: Int, snapshot: Snapshot) {
  require is_search(ids, snapshot), 0 <= at < ids.size
  claim is_led_to(ids[at], snapshot)
  decreases at

  if points_to(snapshot.variables, ids[at]) {
    trail_is_witness(Trail { ids: [ids[at]] }, ids[at], snapshot)
    return
  }

  prove every earlier in 0..at {
    if snapshot.objects.get(ids[earlier]) is some(object) and points_to(object.fields, ids[at]) {
      is_led_to(ids[at], snapshot)
    }
  } by {
    search_follows_trails(ids, earlier, snapshot)
    trail_extends(ids[earlier], ids[at], snapshot)
  }
}

proof fn trail_extends(from: Text, to: Text, snapshot: Snapshot) {
  require is_led_to(from, snapshot)
  require snapshot.objects.get(from) is some(object) and points_to(object.fields, to)
  claim is_led_to(to, snapshot)

  prove every trail: Trail {
    if leads_to(trail.ids, from, snapshot) { is_led_to(to, snapshot) }
  } by {
    trail_is_witness(Trail { ids: trail.ids + [to] }, to, snapshot)
  }
}

proof fn trail_is_witness(trail: Trail, id: Text, snapshot: Snapshot) {
  require leads_to(trail.ids, id, snapshot)
  claim is_led_to(id, snapshot)
}

proof fn trails_stay_inside(ids: Set<Text>, id: Text, snapshot: Snapshot) {
  require has_no_way_out(ids, snapshot), is_led_to(id, snapshot)
  claim ids.has(id)

  prove every trail: Trail {
    if leads_to(trail.ids, id, snapshot) { ids.has(id) }
  } by {
    // A trail starts inside the set, and no pointer leads out of it.
    prove every at in 0..trail.ids.size { ids.has(trail.ids[at]) }
  }
}
