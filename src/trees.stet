// The test for a tree. Objects are numbered, and `targets[n]` lists what object n points to.

// The one pointer that leads to an object. The root has none.
data Origin { pointer: (Int, Int)?, depth: Int }

// Whether all the members hang from the root, with no sharing and no cycle. Payloads count too, so
// two members can't share one, and one can't point back.
pub fn is_tree(targets: [List<Int>], members: [Int], root: Int) -> Bool {
  claim if result {
    has_no_sharing(targets, members) and has_no_cycle(targets, members)
  }

  origins = trace_origins(targets, root) else return false
  if not members.all(member => origins.has(member)) { return false }

  // Each pointer leads one level deeper, so no path can come back.
  prove every path: [Int] {
    if is_path(targets, path) and origins.has(path[0]) {
      origins.get(path[path.size - 1]) is some(end)
        and end.depth == origins[path[0]].depth + path.size - 1
    }
  }

  true
}

// No two of the members' pointers lead to the same object.
pub spec fn has_no_sharing(targets: [List<Int>], members: [Int]) -> Bool {
  every a in members {
    every b in members {
      every i, first in targets_of(targets, a) {
        every j, second in targets_of(targets, b) {
          if first == second { a == b and i == j }
        }
      }
    }
  }
}

// No path of pointers leads from a member back to itself.
pub spec fn has_no_cycle(targets: [List<Int>], members: [Int]) -> Bool {
  every path: [Int] {
    if path.size > 1 and is_path(targets, path) and members.has(path[0]) {
      path[path.size - 1] != path[0]
    }
  }
}

pub spec fn is_path(targets: [List<Int>], path: [Int]) -> Bool {
  path.size > 0 and every i in 1..path.size { targets_of(targets, path[i - 1]).has(path[i]) }
}

pub spec fn targets_of(targets: [List<Int>], node: Int) -> [Int] {
  if 0 <= node < targets.size { targets[node] } else { [] }
}

// Each of the node's first `count` pointers is its target's origin.
spec fn owns_targets(
  targets: [List<Int>],
  origins: Map<Int, Origin>,
  node: Int,
  count: Int,
) -> Bool {
  own = origins.get(node) else return false
  every slot, target in targets_of(targets, node) {
    if slot < count {
      origins.get(target) is some(origin)
        and origin.pointer is some((parent, field))
        and parent == node
        and field == slot
        and origin.depth == own.depth + 1
    }
  }
}

spec fn is_traced(targets: [List<Int>], origins: Map<Int, Origin>, node: Int) -> Bool {
  owns_targets(targets, origins, node, targets_of(targets, node).size)
}

// Visits all that the root leads to. Returns none if it meets an object twice.
fn trace_origins(targets: [List<Int>], root: Int) -> Map<Int, Origin>? {
  claim if result is some(origins) {
    every node, _ in origins { is_traced(targets, origins, node) }
  }

  var origins = Map<Int, Origin>(), waiting: List<Int> = [root]
  origins[root] = Origin { pointer: none, depth: 0 }
  while waiting.pop() is some(node) {
    invariant every other, _ in origins { waiting.has(other) or is_traced(targets, origins, other) }

    depth = origins[node].depth + 1
    for slot, target in targets[node] {
      invariant owns_targets(targets, origins, node, slot) and origins[node].depth + 1 == depth
      invariant every other, _ in origins {
        other == node or waiting.has(other) or is_traced(targets, origins, other)
      }

      if origins.has(target) { return none }
      origins[target] = Origin { pointer: (node, slot), depth }
      waiting.push(target)
    }
  }

  origins
}
