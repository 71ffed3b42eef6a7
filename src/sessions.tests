// Debugging sessions of a real size: a well-formed structure, which a buggy program then changes.
import random { Rng }
import ./heaps { Datum, Heap, Members, Node }

// `shape` is what the first step should be called.
pub table Kind | shape: Str {
  list         | "chain"
  double_list  | "chain"
  ring         | "ring"
  double_ring  | "ring"
  binary_tree  | "tree"
  bushy_tree   | "tree"
  graph        | "graph"
}

// Chains wrap above 6 nodes, and rings fold above 24.
pub type NodeCount = Int where 3 <= it <= 70

pub data Recipe {
  kind: Kind,
  size: NodeCount,
  has_header: Bool = false,
  has_payloads: Bool = false,
  is_wordy: Bool = false,  // The text is long, wide or like markup.
  seed: u32 = 0,
}

// The first heap has the structure, and three more follow it.
pub fn generated(recipe: Recipe) -> List<Heap> {
  var rng = random.new(recipe.seed)
  var heap = first_heap(recipe, edit rng), session: List<Heap> = [heap]
  for step in 1..4 {
    heap.label = words(recipe, edit rng)
    for change in 0..rng.between(1, 8) { mutate(edit heap, "new{step}{change}", recipe, edit rng) }

    session.push(heap)
  }

  session
}

const phrases = [
  "ok ",
  "</text>",
  "&amp;",
  "\"quoted\"",
  "日本語",
  "e\u{301}",
  "🙂",
  "]]>",
  "'",
  "0123456789",
]

pub fn words(recipe: Recipe, edit rng: Rng) -> Text {
  if not recipe.is_wordy { return "w{rng.below(100)}" }
  List.filled_by(rng.below(30), _ => phrases[rng.below(phrases.size)]).join("")
}

// Some are numbers, and the long ones only differ in their middles.
fn id(index: Int, recipe: Recipe) -> Text {
  if index % 3 != 0 { return "{index}" }
  if recipe.is_wordy { "{"<&>".repeat(8)}{index}{"f".repeat(24)}" } else { "0x{index.hex(4)}" }
}

fn first_heap(recipe: Recipe, edit rng: Rng) -> Heap {
  var nodes = links(recipe, edit rng).map(members => Node { type_name: "Node", members })
  var listed = List<(Text, Node)>()
  for index, node in take nodes {
    var full = node
    full.members["value"] = value(recipe, edit rng)
    if recipe.has_payloads and rng.chance(0.5) {
      full.members["data"] = :ref("p{index}")
      members = Map.of_pairs([("text {words(recipe, edit rng)}", value(recipe, edit rng))])
      listed.push(("p{index}", Node { type_name: "Payload {words(recipe, edit rng)}", members }))
    }

    listed.push((id(index, recipe), full))
  }

  var root: Datum = :ref(id(0, recipe))
  if recipe.has_header {
    ends: Datum = :array([root, :ref(id(recipe.size - 1, recipe))])
    listed.push(("header", Node { type_name: "Header", members: Map.of_pairs([("ends", ends)]) }))
    root = :ref("header")
  }

  rng.shuffle(edit listed)
  Heap {
    variables: Map.of_pairs([
      ("root", root),
      ("local {words(recipe, edit rng)}", value(recipe, edit rng)),
    ]),
    nodes: Map.of_pairs(listed),
  }
}

fn pointer(index: Int, recipe: Recipe) -> Datum {
  if 0 <= index < recipe.size { :ref(id(index, recipe)) } else { :null }
}

// Each node's pointers to the others. All can be reached from node 0.
fn links(recipe: Recipe, edit rng: Rng) -> List<Members> {
  size = recipe.size
  var all: List<Members> = List.filled(size, Map())
  for at in 0..size {
    match recipe.kind {
      :list | :double_list | :graph => all[at]["next"] = pointer(at + 1, recipe)
      :ring | :double_ring => all[at]["next"] = pointer((at + 1) % size, recipe)
      :binary_tree => {
        all[at] = Map.of_pairs([("left", Datum.null), ("right", Datum.null)])
        if at > 0 { plant(edit all, at, recipe, edit rng) }
      }
      :bushy_tree => {
        all[at]["children"] = :array([])
        parent = if at <= 2 { 0 } else { rng.below(at) }
        if at > 0 and edit all[parent]["children"] is :array(items) {
          items.push(pointer(at, recipe))
        }
      }
    }

    if recipe.kind == :double_list { all[at]["prev"] = pointer(at - 1, recipe) }
    if recipe.kind == :double_ring { all[at]["prev"] = pointer((at + size - 1) % size, recipe) }
    if recipe.kind == :graph {
      all[at]["edges"] =
        :array(List.filled_by(rng.between(2, 3), _ => pointer(rng.below(size), recipe)))
    }
  }

  all
}

// Hangs the node from an earlier one's null field. The root gets two children, so it's no chain.
fn plant(edit all: List<Members>, at: Int, recipe: Recipe, edit rng: Rng) {
  loop {
    parent = if at <= 2 { 0 } else { rng.below(at) }
    side = if rng.chance(0.5) { "left" } else { "right" }
    if all[parent][side] is :null {
      all[parent][side] = pointer(at, recipe)
      return
    }
  }
}

fn value(recipe: Recipe, edit rng: Rng) -> Datum {
  match rng.below(6) {
    0 => :array(List.filled_by(rng.below(4), _ => Datum.number(rng.below(3))))
    1 => :record([
      ("x", :number(rng.below(3))),
      ("tags", :array([:string(words(recipe, edit rng))])),
    ])
    2 | 3 => :string(words(recipe, edit rng))
    else => :number(rng.between(-1000, 1000))
  }
}

// One statement of the buggy program. It may allocate a node with the fresh id.
fn mutate(edit heap: Heap, fresh: Str, recipe: Recipe, edit rng: Rng) {
  ids = heap.nodes.keys()
  victim = rng.choice(ids) else return
  other = ids[rng.below(ids.size)]
  name = rng.choice(heap.nodes[victim].members.keys()) else "next"
  match rng.below(11) {
    0 => heap.nodes[victim].members["value"] = value(recipe, edit rng)
    1 => heap.nodes[victim].members[name] = :ref(other)
    2 => heap.nodes[victim].members[name] = :null
    3 => heap.nodes[victim].members.swap_remove(name)
    4 => heap.nodes.swap_remove(victim)
    5 => heap.variables["cursor{rng.below(3)}"] = :ref(other)
    6 => heap.variables.swap_remove(rng.choice(heap.variables.keys()) else "root")

    // The node after the victim is skipped.
    7 => if heap.nodes[victim].members.get(name) is some(:ref(next)) {
      heap.nodes[victim].members[name] = heap.nodes.get(next)?.members.get(name) else :null
    }

    // The victim's address is reused.
    8 => heap.nodes[victim].type_name = words(recipe, edit rng)

    // A node is inserted after the victim.
    else => {
      var node = Node { type_name: heap.nodes[victim].type_name }
      node.members[name] = heap.nodes[victim].members.get(name) else :null
      heap.nodes[fresh] = node
      heap.nodes[victim].members[name] = :ref(fresh)
    }
  }
}
