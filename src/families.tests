// A closed type's structures hold that type alone.
import random
import ./boards { described, rows }
import ./snapshots { Snapshot, Story }
import ./stories { with_payloads }
import ./storyboards { Storyboard }

// The types that point to themselves, by no field whose name also joins them to another type.
fn keeping_to_themselves(snapshot: Snapshot) -> List<Text> {
  var pointers = List<(Text, Text, Text)>()
  for _, object in snapshot.objects {
    for field, value in object.fields {
      if value is :pointer(id) and snapshot.objects.get(id) is some(target) {
        pointers.push((object.shown_type(), field, target.shown_type()))
      }
    }
  }

  pointers.filter(((from, _, to)) => from == to).map(pointer => pointer.0).filter(name => {
    pointers.all(((from, field, to)) => {
      (from == name) == (to == name) or not pointers.has((name, field, name))
    })
  })
}

fn expect_kept_apart(story: Story) {
  board = Storyboard(story)
  for step, snapshot in story.snapshots {
    for structure in board.structures[step] {
      types = Set.of(structure.links.map((id, _) => copy snapshot.objects[id].shown_type()))
      expect types.size == 1 or keeping_to_themselves(snapshot).all(name => not types.has(name))
    }
  }
}

test "a type whose links keep to itself is in no other type's structure" (seed: u32) {
  var rng = random.new(seed), words = List.filled_by(12, id => "{id}:T{id / 3}")
  names = ["next", "left", "data", "ptr"]
  var steps = List<Text>()
  for _ in 0..4 {
    for _ in 0..rng.between(1, 5) {
      from = rng.below(12)
      to = if rng.chance(0.4) { from / 3 * 3 + rng.below(3) } else { rng.below(13) }
      words.push("{from}.{names[rng.below(4)]}>{to}")
    }

    steps.push(words.join(" "))
  }

  expect_kept_apart(stories.written(steps))
  expect_kept_apart(stories.written(steps.reversed()))
}

test "nor is it while objects are freed and retyped" (changes: List<stories.Change>) {
  expect_kept_apart(stories.generated(changes))
}

const tree_with_data = "root>a a.left>b a.right>c a.data>x b.data>y c.data>z x:Item y:Item z:Item"
const queue_into_tree = "queue>p p:QNode q:QNode p.next>q p.data>b q.next> q.data>c"

test "a tree and a queue that points into it are apart, though both have a `data`" {
  expect described(["{tree_with_data} {queue_into_tree}"]) == ["chain of 2, tree of 3; 0 changes"]
  expect rows(["{tree_with_data} {queue_into_tree}"]) == ["pq", "a", "x", "bc", "yz"]
}

test "a list of lists is two chains, though both use `next`" {
  lists = "p>A A:Proc B:Proc A.next>B B.prev>A A.threads>x x.next>y y.next>z y.prev>x z.prev>y"
  expect described([lists]) == ["2 chains; 0 changes"] and rows([lists]) == ["AB", "xyz"]
}

test "a list's payloads aren't its nodes, though smart pointers hold one of each" {
  boxes = "head>u u:BoxedNode u.ptr>a name>w w:BoxedItem w.ptr>t t:Item"
  expect described(["{with_payloads} c.next> {boxes}"]) == ["2 chains; 0 changes"]
}

test "an iterator is taken for a node only if its field is named like the list's link" {
  list = "head>a a.next>b b.next>c c.next>d d.next> it>i i:Iter"
  expect described(["{list} i.next>c"]) == ["graph of 5; 0 changes"]
  expect described(["{list} i.cur>c"]) == ["chain of 4; 0 changes"]
}

test "a lone node and its payload are a chain only while no nodes of its type are linked" {
  lone = "spare>s s.data>t t:Item"
  both = "{lone} {with_payloads} c.next>"
  expect described([lone, both]) == ["chain of 2; 0 changes", "chain of 3; 1 change, 6 new"]
  expect rows([both]) == ["sabc", "tpqr"]
}
