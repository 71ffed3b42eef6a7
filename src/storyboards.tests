import random
import ./boards { described, places, rows }
import ./sessions
import ./stories

// Each of these lacks one field, which a step makes null or points astray.
const with_payloads = "head>a a.data>p a.next>b b.data>q b.next>c c.data>r p:Item q:Item r:Item"
const with_header = "list>L L:List L.head>a L.tail>c a.next>b b.next>c"

const with_keys =
  "root>a a.key>p a.left>b a.right>c b.key>q b.left> b.right> c.key>r c.right> p:Str q:Str r:Str"

test "a stray pointer to a payload or a header only renames its own step" {
  sound = "{with_payloads} c.next>"
  expect described([sound, "{with_payloads} c.next>p", sound])
    == ["chain of 3; 0 changes", "graph of 6; 1 change", "chain of 3; 1 change"]
  expect described(["{with_header} c.next>L", "{with_header} c.next>"])
    == ["graph of 4; 0 changes", "chain of 3; 1 change"]
  expect described(["{with_keys} c.left>", "{with_keys} c.left>p"])
    == ["tree of 3; 0 changes", "graph of 6; 1 change"]
}

const one_node = "list>L L:List L.head>a L.tail>a a.next>"
const two_nodes = "list>L L:List L.head>a L.tail>b a.next>b b.next>"

test "a header with one node stays unnamed if the list later grows" {
  expect described([one_node, two_nodes]) == ["0 changes", "chain of 2; 2 changes, 1 new"]
}

// The shape and the members of each structure in which the step links two objects of one type.
fn evident_structures(board: Storyboard, step: Int) -> List<(Text, List<Text>)> {
  cards = board.frames[step].cards
  board.structures[step]
    .filter(structure => structure.links.any((id, links) => {
      links.any(link => cards[link.target].type_name == cards[id].type_name)
    }))
    .map(structure => (copy structure.shape.name, structure.links.keys()))
}

fn expect_named_as_alone(story: Story) {
  board = Storyboard(story)
  for step, snapshot in story.snapshots {
    alone = Storyboard(Story { title: "", snapshots: [snapshot] })
    expect evident_structures(board, step) == evident_structures(alone, 0)
  }
}

test "a link to a payload doesn't make a tree of an earlier chain" {
  first = "c.next>d d.right>e e:Leaf"
  expect_named_as_alone(stories.written([first, "{first} d.left>e f.left>c"]))
}

test "each step of a small heap is named as it is alone" (changes: List<stories.Change>) {
  expect_named_as_alone(stories.generated(changes))
}

test "each step of a session is named as it is alone, in either order" (recipe: sessions.Recipe) {
  snapshots = sessions.generated(recipe).map(heap => heap.snapshot())
  expect_named_as_alone(Story { title: "", snapshots })
  expect_named_as_alone(Story { title: "", snapshots: snapshots.reversed() })
}

test "a stray pointer leaves the header above the nodes, and the payloads below them" {
  sound = "{with_payloads} c.next>"
  expect rows([sound, "{with_payloads} c.next>p", sound]) == ["abc", "pqr"]
  expect rows(["{with_header} c.next>L", "{with_header} c.next>"]) == ["L", "abc"]
  expect rows(["{with_keys} c.left>", "{with_keys} c.left>p"]) == ["a", "p", "bc", "qr"]
}

test "a header with one node stays unnamed if the list grows, and then breaks" {
  expect described([one_node, two_nodes, "{two_nodes} b.next>L"])
    == ["0 changes", "chain of 2; 2 changes, 1 new", "graph of 3; 1 change"]
}

test "any link that strays to the header or a payload leaves the boxes where a null would" (
  kind: sessions.Kind,
  size: sessions.NodeCount,
  is_first: Bool,
  seed: u32,
) {
  var rng = random.new(seed)
  recipe = sessions.Recipe { kind, size, seed, has_header: true, has_payloads: true }
  var sound = sessions.generated(recipe)[0].snapshot()
  nodes = sound.objects.filter((_, object) => object.type_name == "Node").keys()
  others = sound.objects.keys().filter(id => not nodes.has(id))
  sound.variables["cursor"] = :pointer(nodes[0])

  links = nodes.flat_map(id => {
    sound.objects[id].fields.filter_map((field, value) => {
      if field != "data" and value is :pointer(_) | :null { (copy id, copy field) } else { none }
    })
  })

  (id, field) = links[rng.below(links.size)]
  target = if rng.chance(0.5) { "header" } else { others[rng.below(others.size)] }
  values: List<snapshots.Value> = [:pointer(target), :null]
  found = values.map(value => {
    var broken = sound
    broken.objects[id].fields[field] = value
    places(Story { title: "", snapshots: if is_first { [broken, sound] } else { [sound, broken] } })
  })

  expect found[0] == found[1]
}

test "a lone node's stray pointer is still shown up, as it is alone" {
  expect described([two_nodes, "list>L L:List L.head>a L.tail>a a.next>L"])[1]
    == "graph of 2; 2 changes, 1 freed"
}

test "a list stays in a row whichever field goes astray, or if an address is reused" {
  sound = "{with_payloads} c.next> h:List h.first>a head>h"
  for change in ["c.data>a", "a.next>r", "c.next>h"] {
    expect rows([sound, "{sound} {change}"]) == ["h", "abc", "pqr"]
  }

  reused = "head>h h:List h.first>a a.data>p a.next>b b.data>c b.next> p:Item c:Item"
  expect rows([sound, reused]) == ["h", "abc", "pqr"]

  // What a header points to is right below it, as it would be for a field such as `current`.
  expect rows([sound, "{sound} h.first>q"]) == ["h", "abcq", "pr"]
}

test "an object that only a stray pointer leads to is below its node" {
  expect rows(["{with_payloads} c.next>", "{with_payloads} c.next>s s:Item"]) == ["abc", "pqrs"]
}

test "a tree that gains another kind of leaf is still arranged as a tree" {
  leaves = "x:Num y:Var z:Var a.l>b a.r>z"
  expect rows(["{leaves} b.l>x b.r>y", "{leaves} b.l>y b.r>x"]) == ["a", "bz", "yx"]
}

test "a freed object is only counted as freed, and its pointers not at all" {
  list = "head>a a.next>b b.next>c c.next>"
  cut = "head>a cur>c a.next>b b.next>c"
  expect described(["cur>c {list}", cut, cut]) == [
    "chain of 3; 0 changes",
    "chain of 2; 0 changes, 1 freed, 2 dangling",
    "chain of 2; 0 changes, 2 dangling",
  ]

  expect described([list, "head> b.next>c c.next>"])[1]
    == "chain of 2; 1 change, 1 freed, 2 unreachable"
  expect described([list, "head>"])[1] == "1 change, 3 freed"
  expect described(["p>a a:Job a.state=1 a.owner=ann", "p> a:Buffer a.state=2", "p>"])
    == ["0 changes", "3 changes, 1 retyped, 1 unreachable", "0 changes, 1 freed"]
  expect described(["p>a a.state=1", "p>a", "p>a a.state=0", "p>a"]) == [
    "0 changes",
    "0 changes, 1 freed, 1 dangling",
    "0 changes, 1 new",
    "0 changes, 1 freed, 1 dangling",
  ]
}

const tree_with_data = "root>a a.left>b a.right>c a.data>x b.data>y c.data>z x:Item y:Item z:Item"
const queue_into_tree = "queue>p p:QNode q:QNode p.next>q p.data>b q.next> q.data>c"

test "a tree and a queue that points into it are apart, though both have a `data`" {
  expect described(["{tree_with_data} {queue_into_tree}"]) == ["chain of 2, tree of 3; 0 changes"]
  expect rows(["{tree_with_data} {queue_into_tree}"]) == ["pq", "a", "x", "bc", "yz"]
}

test "a list of lists is two chains, though both use `next`" {
  lists = "p>A A:Proc B:Proc A.next>B B.prev>A A.threads>x x.next>y y.next>z y.prev>x z.prev>y"
  expect described([lists]) == ["2 chains; 0 changes"] and rows([lists]) == ["AB", "xyz"]
}

test "a list's payloads aren't its nodes, though smart pointers hold one of each" {
  boxes = "head>u u:BoxedNode u.ptr>a name>w w:BoxedItem w.ptr>t t:Item"
  expect described(["{with_payloads} c.next> {boxes}"]) == ["2 chains; 0 changes"]
}

test "an iterator is taken for a node only if its field is named like the list's link" {
  list = "head>a a.next>b b.next>c c.next>d d.next> it>i i:Iter"
  expect described(["{list} i.next>c"]) == ["graph of 5; 0 changes"]
  expect described(["{list} i.cur>c"]) == ["chain of 4; 0 changes"]
}

test "a lone node and its payload are a chain only while no nodes of its type are linked" {
  lone = "spare>s s.data>t t:Item"
  both = "{lone} {with_payloads} c.next>"
  expect described([lone, both]) == ["chain of 2; 0 changes", "chain of 3; 1 change, 6 new"]
  expect rows([both]) == ["sabc", "tpqr"]
}
