// Debugging sessions with long and nested arrays, of which a few items change.
import random { Rng }
import ./heaps { Datum, Heap, Node }
import ./sessions { Recipe }
import ./snapshots { Story }

// `kept` has the ids to give to `--keep`.
pub data Session { heaps: List<Heap>, kept: List<Text> }

pub fn Session.story(self) -> Story { snapshots.parse(heaps.to_json("", @heaps)) }

// Adds arrays to the recipe's session, with objects that only those point to, and may cut it short.
pub fn generated(recipe: Recipe) -> Session {
  var rng = random.new(recipe.seed), steps = sessions.generated(recipe)
  for index in 0..rng.below(12) {
    entry = Node { type_name: ["Entry", "Key", "Value", "Cell"][rng.below(4)] }
    for edit heap in steps { heap.nodes["e{index}"] = entry }
  }

  ids = Set.of(steps.flat_map(heap => heap.nodes.keys())).keys()
  for index in 0..rng.below(5) {
    owner = if rng.chance(0.5) { rng.choice(ids) } else { none }
    var datum = array(0, ids, edit rng)
    for edit heap in steps {
      if rng.chance(0.4) { alter(edit datum, ids, edit rng) }
      if owner is none {
        heap.variables["all{index}"] = datum
      } else if owner is some(id) and edit heap.nodes.get(id) is some(node) {
        node.members["all{index}"] = datum
      }
    }

    // The owner goes, and comes back.
    if owner is some(id) and rng.chance(0.2) { steps[1].nodes.swap_remove(id) }
  }

  steps.truncate(rng.between(1, 4))
  listed = steps[rng.below(steps.size)].nodes.keys()
  Session { heaps: steps, kept: listed.filter(_ => rng.chance(0.03)) }
}

fn array(depth: Int, ids: [Text], edit rng: Rng) -> Datum {
  :array(List.filled_by(rng.below(10 - 2 * depth), _ => item(depth + 1, ids, edit rng)))
}

fn item(depth: Int, ids: [Text], edit rng: Rng) -> Datum {
  match rng.below(if depth < 3 { 9 } else { 7 }) {
    0 => :null
    1..=3 => :number(rng.below(3))
    4..=6 => :ref(ids[rng.below(ids.size)])
    7 => array(depth, ids, edit rng)
    else => :record([("a", item(depth + 1, ids, edit rng)), ("b", array(depth, ids, edit rng))])
  }
}

// Replaces, adds or removes one part, at any depth, or just lists a record's parts the other way.
fn alter(edit datum: Datum, ids: [Text], edit rng: Rng) {
  if edit datum is :array(items) and items.size > 0 and rng.chance(0.95) {
    match rng.below(6) {
      0 => items.push(item(2, ids, edit rng))
      1 => _ = items.pop()
      else => {
        at = rng.below(items.size)
        alter(edit items[at], ids, edit rng)
      }
    }
  } else if edit datum is :record(pairs) {
    match rng.below(3) {
      0 => pairs.reverse()
      1 => pairs.push(("more{pairs.size}", :null))
      else => alter(edit pairs[1].1, ids, edit rng)
    }
  } else {
    datum = item(2, ids, edit rng)
  }
}
