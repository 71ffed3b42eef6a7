// A pointer that strays to a header or a payload only renames its own step, and moves no box.
import random
import ./boards { described, places, rows }
import ./sessions
import ./snapshots { Story }
import ./stories { with_header, with_payloads }

// This lacks `c.left`, which a step makes null or points astray.
const with_keys =
  "root>a a.key>p a.left>b a.right>c b.key>q b.left> b.right> c.key>r c.right> p:Str q:Str r:Str"

test "a stray pointer to a payload or a header only renames its own step" {
  sound = "{with_payloads} c.next>"
  expect described([sound, "{with_payloads} c.next>p", sound])
    == ["chain of 3; 0 changes", "graph of 6; 1 change", "chain of 3; 1 change"]
  expect described(["{with_header} c.next>L", "{with_header} c.next>"])
    == ["graph of 4; 0 changes", "chain of 3; 1 change"]
  expect described(["{with_keys} c.left>", "{with_keys} c.left>p"])
    == ["tree of 3; 0 changes", "graph of 6; 1 change"]
}

test "a stray pointer leaves the header above the nodes, and the payloads below them" {
  sound = "{with_payloads} c.next>"
  expect rows([sound, "{with_payloads} c.next>p", sound]) == ["abc", "pqr"]
  expect rows(["{with_header} c.next>L", "{with_header} c.next>"]) == ["L", "abc"]
  expect rows(["{with_keys} c.left>", "{with_keys} c.left>p"]) == ["a", "p", "bc", "qr"]
}

test "any link that strays to the header or a payload leaves the boxes where a null would" (
  kind: sessions.Kind,
  size: sessions.NodeCount,
  is_first: Bool,
  seed: u32,
) {
  var rng = random.new(seed)
  recipe = sessions.Recipe { kind, size, seed, has_header: true, has_payloads: true }
  var sound = sessions.generated(recipe)[0].snapshot()
  nodes = sound.objects.filter((_, object) => object.type_name == "Node").keys()
  others = sound.objects.keys().filter(id => not nodes.has(id))
  sound.variables["cursor"] = :pointer(nodes[0])

  links = nodes.flat_map(id => {
    sound.objects[id].fields.filter_map((field, value) => {
      if field != "data" and value is :pointer(_) | :null { (copy id, copy field) } else { none }
    })
  })

  (id, field) = links[rng.below(links.size)]
  target = if rng.chance(0.5) { "header" } else { others[rng.below(others.size)] }
  values: List<snapshots.Value> = [:pointer(target), :null]
  found = values.map(value => {
    var broken = sound
    broken.objects[id].fields[field] = value
    places(Story { title: "", snapshots: if is_first { [broken, sound] } else { [sound, broken] } })
  })

  expect found[0] == found[1]
}

test "a list stays in a row whichever field goes astray, or if an address is reused" {
  sound = "{with_payloads} c.next> h:List h.first>a head>h"
  for change in ["c.data>a", "a.next>r", "c.next>h"] {
    expect rows([sound, "{sound} {change}"]) == ["h", "abc", "pqr"]
  }

  reused = "head>h h:List h.first>a a.data>p a.next>b b.data>c b.next> p:Item c:Item"
  expect rows([sound, reused]) == ["h", "abc", "pqr"]

  // What a header points to is right below it, as it would be for a field such as `current`.
  expect rows([sound, "{sound} h.first>q"]) == ["h", "abcq", "pr"]
}

test "an object that only a stray pointer leads to is below its node" {
  expect rows(["{with_payloads} c.next>", "{with_payloads} c.next>s s:Item"]) == ["abc", "pqrs"]
}

test "a tree that gains another kind of leaf is still arranged as a tree" {
  leaves = "x:Num y:Var z:Var a.l>b a.r>z"
  expect rows(["{leaves} b.l>x b.r>y", "{leaves} b.l>y b.r>x"]) == ["a", "bz", "yx"]
}
