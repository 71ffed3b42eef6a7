// Stories in which a list or a tree changes, but no two steps disagree about where its nodes go.
import graph
import random { Rng }
import ./snapshots { Story }
import ./stages { Rect }
import ./storyboards { Detail, Storyboard }

pub type Kind = list | tree

// Each node has a child for each of its kind's fields, which is empty for null.
pub data Plant { kind: Kind, root: Text = "", nodes: Map<Text, List<Text>> = Map() }

pub fn Kind.fields(self) -> List<Text> {
  if self == :list { ["next"] } else { ["left", "right"] }
}

// The plant as `stories.written` reads it, with its nodes in any order.
pub fn Plant.words(self, edit rng: Rng) -> Text {
  var nodes = @nodes.map((id, children) => {
    List.filled_by(children.size, at => "{id}.{@kind.fields()[at]}>{children[at]}").join(" ")
      + " {id}:{@kind}"
  })

  rng.shuffle(edit nodes)
  "{@kind}>{@root} {nodes.join(" ")}"
}

// The node and all below it, in the order that they should be read.
pub fn Plant.in_order(self, id: Str) -> List<Text> {
  children = @nodes.get(id) else return []
  own: List<Text> = [id]
  if @kind == :list {
    own + @in_order(children[0])
  } else {
    @in_order(children[0]) + own + @in_order(children[1])
  }
}

// Returns the id of a new node, which has that child.
fn Plant.add(edit self, child: Str, edit rng: Rng) -> Text {
  id = "{@kind}{@nodes.size}"
  var children: List<Text> = @kind.fields().map(_ => "")
  side = rng.below(children.size)
  children[side] = child
  @nodes[id] = children
  id
}

// Adds a node anywhere, or leaks one, or leaks all that a pointer leads to.
pub fn Plant.change(edit self, edit rng: Rng) {
  if @root == "" or rng.chance(0.1) {
    @root = @add(@root, edit rng)
    return
  }

  reached = @in_order(@root)
  id = reached[rng.below(reached.size)]
  side = rng.below(@kind.fields().size)
  child = @nodes[id][side]
  replacement: Text = match rng.below(8) {
    0 => ""
    1 if child != "" => @nodes[child][rng.below(@kind.fields().size)]
    else => @add(child, edit rng)
  }

  @nodes[id][side] = replacement
}

// Puts a node with that id between any node and its child.
pub fn Plant.insert(edit self, id: Str, edit rng: Rng) {
  parent: Text = @nodes.key_at(rng.below(@nodes.size))
  side = rng.below(@kind.fields().size)
  var children: List<Text> = @kind.fields().map(_ => "")
  children[side] = replace(edit @nodes[parent][side], id)
  @nodes[id] = children
}

// Frees the node, and puts a new one just where it was.
pub fn Plant.rename(edit self, id: Str, heir: Str) {
  @nodes[heir] = @nodes.swap_remove(id) else panic("it's a node")
  if @root == id { @root = heir }
  for _, edit children in @nodes {
    if children.find(id) is some(side) { children[side] = heir }
  }
}

// Returns the id of the leaf.
pub fn Plant.free_leaf(edit self, edit rng: Rng) -> Text {
  leaves = @nodes.filter((_, children) => children.all(child => child == "")).keys()
  leaf = leaves[rng.below(leaves.size)]
  @nodes.swap_remove(leaf)
  for _, edit children in @nodes {
    if children.find(leaf) is some(side) { children[side] = "" }
  }

  leaf
}

// A few nodes, of which none has leaked.
pub fn sprouted(kind: Kind, edit rng: Rng) -> Plant {
  var plant = Plant { kind }
  plant.root = plant.add("", edit rng)
  for at in 1..rng.between(3, 10) { plant.insert("{kind}{at}", edit rng) }

  plant
}

// The plant in each of a few steps.
pub fn grown(kind: Kind, edit rng: Rng) -> List<Plant> {
  var plant = Plant { kind }, plants = List<Plant>()
  for _ in 0..rng.between(2, 5) {
    for _ in 0..rng.between(1, 6) { plant.change(edit rng) }

    plants.push(plant)
  }

  plants
}

// A later step, in which the plant has grown and a node points back up by that field. It doesn't
// point to a list's head, since that would make a ring.
pub fn Plant.with_cycle(self, field: Str, edit rng: Rng) -> Text {
  var plant = copy self
  for _ in 0..rng.below(40) { plant.change(edit rng) }

  reached = plant.in_order(plant.root)
  target = rng.choice(if @kind == :list { reached[1..] } else { reached[..] })
    else return plant.words(edit rng)
  side = @kind.fields().find(field)
  below = plant.in_order(target)
    .filter(id => side is none or (side is some(at) and plant.nodes[id][at] == ""))
  "{plant.words(edit rng)} {below[rng.below(below.size)]}.{field}>{target}"
}

fn middle(rect: Rect) -> Int { rect.x + rect.width / 2 }

// The plants are in the story's first steps. A list reads like text, and a tree's nodes are in
// order and below their parents. That goes for what has leaked too, and for the folded story.
pub fn expect_in_order(plants: [Plant], story: Story, except: Str = "") {
  for detail in [Detail.whole, :folded([])] {
    board = Storyboard(story, detail)
    for step, plant in plants { expect_step_in_order(plant, board, step, except) }
  }
}

// The nodes that links in any steps join to a tree. The rest never branch or turn, so they're
// chains.
fn ever_in_trees(board: Storyboard) -> Set<Text> {
  structures = board.structures.flat_map(found => found)
  starts = structures.filter(found => found.shape == :tree).map(tree => copy tree.first())
  graph.reachable(starts, id => {
    structures.flat_map(found => if found.links.has(id) { found.links.keys() } else { [] })
  })
}

fn expect_step_in_order(plant: Plant, board: Storyboard, step: Int, except: Str) {
  in_trees = ever_in_trees(board)
  folds = board.folding.folds
  rects = Map.of(plant.nodes.keys(), id => {
    (id, board.stage.rect(:object(folds.box_of(id)), board.shown[step]))
  })

  // A node that was skipped still points into the structure, and shares its child once that leaks.
  reached = plant.in_order(plant.root)
  shared = board.structures[step].filter(structure => structure.shape == :graph)
  for id, children in plant.nodes {
    if id == except { continue }
    if not reached.has(id) and shared.any(found => found.links.has(id)) { continue }

    own = rects[id]
    for side, child in children {
      below = plant.in_order(child)
        .filter(other => other != except and reached.has(other) == reached.has(id))
      for rect in below.map(other => rects[other]).filter(rect => rect != own) {
        if plant.kind == :list or not in_trees.has(id) {
          expect (own.y, own.x) < (rect.y, rect.x)
        } else {
          expect own.y < rect.y
          expect folds.fold_of.has(id) or (middle(rect) - middle(own)).sign() == [-1, 1][side]
        }
      }
    }
  }
}
