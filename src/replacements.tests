// Objects that replace each other take turns in two places.
import random
import ./growth
import ./snapshots { Story }
import ./stories
import ./storyboards { Detail, Storyboard }
import ./summary

const tree_of_3 = "root>b b.left>a b.right>c a.left> a.right> c.left> c.right>"

// Each `#` becomes a number that's new in every step.
fn replacing(step: Str, count: Int) -> Story {
  steps = List.filled_by(count, at => step.replace("#", "{100 + at}"))
  stories.written(steps)
}

// The corners of the boxes whose ids start with the prefix.
fn corners(board: Storyboard, prefix: Str) -> Set<(Int, Int)> {
  Set.of(board.shown.flat_map(frame => {
    frame.cards.keys().filter(id => id.starts_with(prefix)).map(id => {
      rect = board.stage.rect(:object(id), frame)
      (rect.x, rect.y)
    })
  }))
}

test "a leaf that's replaced in each of 40 steps takes turns in two places" {
  board = Storyboard(replacing("{tree_of_3} c.right>x# x#.left> x#.right>", 40))
  expect corners(board, "x").size == 2 and board.stage.width < 800
  expect summary.describe(board.frames[39], board.structures[39])
    == "tree of 4; 1 change, 1 new, 1 freed"
}

// Each step replaces x, and y if there is one.
const templates: List<Text> = [
  "x#.value=1",
  "p>x# x#.value=1 q>y# y#:Item",
  "p>x# x#.data>y# y#:Item",
  "head>x# x#.next>a a.next>b b.next>c c.next>",
  "head>x# x#.next>y# y#.next>a a.next>",
  "head>x# x#.next>y# y#.next>",
  "head>a a.next>x# x#.next>y# y#.next>b b.next>",
  "head>a tail>x# a.next>b b.next>x# x#.next>",
  "head>a a.next>x# x#.next>b x#.data>y# y#:Item b.next>a",
  "head>a a.next>x# x#.prev>a x#.next>b b.prev>x#",
  "head>a a.next>b b.next>c c.next> b.data>x# x#:Item",
  "it>x# x#:Iter x#.cur>b head>a a.next>b b.next>",
  "{tree_of_3} root>x# x#.left>b x#.right>y# y#.left>",
  "{tree_of_3} b.left>x# x#.left> x#.right>a",
  "{tree_of_3} c.left>x# c.right>y# x#.left> y#.left>",
  "{tree_of_3} a.right>x# c.left>x# x#.left>",
  "root>b b.kids[0]>a b.kids[1]>x# b.kids[2]>c a:Node c:Node x#:Node",
]

test "whatever is replaced in every step takes two places, however wide each one is" {
  template = each(templates)
  detail = each(Detail.whole, :folded([]))
  sizes = [6, 30].map(count => {
    var story = replacing(template, count)
    for at, edit snapshot in story.snapshots {
      snapshot.objects["x{100 + at}"].fields["text"] = :literal("w".repeat(at % 3 * 15))
    }

    board = Storyboard(story, detail)
    expect corners(board, "x").size == 2
    expect corners(board, "y").size == if template.contains("y#") { 2 } else { 0 }
    (board.stage.width, board.stage.height)
  })

  expect sizes[0] == sizes[1]
}

test "an object doesn't take the place of one that was freed somewhere else" {
  leaves = ["a.left", "a.right", "c.left", "c.right"]
  steps = List.filled_by(4, at => "{tree_of_3} newest>{at} {leaves[at]}>{at} {at}.left>")
  board = Storyboard(stories.written(steps))
  for at, frame in board.frames {
    order = frame.cards.keys().sorted_by(id => board.stage.rect(:object(id), frame).x)
    expect order.find("{at}") == at
  }
}

test "a structure stays in order if its nodes are replaced while it grows" (
  kind: growth.Kind,
  seed: u32,
) {
  var rng = random.new(seed)
  var plant = growth.sprouted(kind, edit rng), plants = List<growth.Plant>()
  var replaced: Text = plant.nodes.key_at(rng.below(3))
  for step in 0..6 {
    plants.push(plant)
    plant.rename(replaced, "heir{step}")
    replaced = "heir{step}"
    for at in 0..rng.below(3) { plant.insert("new{step}_{at}", edit rng) }
  }

  growth.expect_in_order(plants, stories.written(plants.map(step => step.words(edit rng))))
}

test "a node that's inserted above a replaced one doesn't take its turn" {
  steps = ["r.left>a a.left>s", "r.left>b b.left>s", "r.left>n n.left> n.right>c c.left>s"]
  story = stories.written(steps.map(step => "root>r r.right>z z.left> s.left> {step}"))
  board = Storyboard(story)
  expect ["n", "s", "c", "r", "z"]
    .map(id => board.stage.rect(:object(id), board.frames[2]).x)
    .is_sorted()
  expect ["s", "a", "r", "z"]
    .map(id => board.stage.rect(:object(id), board.frames[0]).x)
    .is_sorted()
}

test "an inserted node doesn't take the turn of one with two children either" {
  steps = [
    "r.left>a a.left>s a.right>t",
    "r.left>b b.left>s b.right>t",
    "r.left>n n.left>c c.left>s c.right>t",
  ]
  story = stories.written(steps.map(step => "root>r s.left> t.left> {step}"))
  board = Storyboard(story)
  expect ["s", "c", "t", "n", "r"]
    .map(id => board.stage.rect(:object(id), board.frames[2]).x)
    .is_sorted()
  expect ["s", "a", "t", "r"]
    .map(id => board.stage.rect(:object(id), board.frames[0]).x)
    .is_sorted()
}
