import random
import ./growth
import ./sketches
import ./stories

fn arranged(steps: [Text]) -> List<Text> { sketches.of_steps(steps, arrange) }

test "a list keeps its first order while it's reversed" {
  expect arranged(["a.n>b b.n>c c.n>", "a.n> b.n>a c.n>", "a.n> b.n>a c.n>b"]) == ["a b c"]
}

test "room is kept for a node that's inserted later" {
  expect arranged(["a.n>c c.n>", "a.n>c c.n> b.n>c", "a.n>b b.n>c c.n>"]) == ["a b c"]
}

test "a chain that closes is arranged as a ring" {
  expect arranged(["a.n>b b.n>c c.n>d d.n>", "a.n>b b.n>c c.n>d d.n>a"]) == ["a b", "d c"]
}

test "a chain that's rotated into a tree is arranged as a tree" {
  expect arranged(["a.l> a.r>b b.l> b.r>c c.l> c.r>", "b.l>a b.r>c a.l> a.r> c.l> c.r>"])
    == [" b", "a c"]
}

test "a shared object goes below all that point to it" {
  expect arranged(["a.l>b a.r>c b.l>d c.l>d d.l>"]) == [" a", "b c", " d"]
  expect arranged(["a.l>b a.r>c a.x>d b.l>c c.l> d.l>"]) == [" a", "b d", " c"]
}

test "a graph isn't arranged as the chain that it grew from" {
  expect arranged(["a.l>b b.up>a", "a.l>b a.r>c b.up>a c.up>a"]) == [" a", "b c"]
}

test "a list that loops into its middle stays in a row" {
  expect arranged(["a.n>b b.n>c c.n>d d.n>b"]) == ["a b c d"]
}

test "a later leak leaves a tree's children below their parents, on their own sides" {
  tree = "root>c c.left>b c.right>e b.left>a a.left> e.left>"
  expect arranged([tree, "{tree} c.left> e.left>d e.right>f d.left> f.left>"])
    == ["  c", " b  e", "a  d f"]
}

test "a later leak leaves a list in order" {
  list = "head>a a.next>b b.next>c c.next>d d.next>"
  expect arranged([list, "{list} a.next>d d.next>e e.next>f f.next>g g.next>"])
    == ["a b c d", "e f g"]
}

test "a list or a tree is in order in every step, however it grows and leaks" (
  kind: growth.Kind,
  seed: u32,
) {
  var rng = random.new(seed)
  plants = growth.grown(kind, edit rng)
  growth.expect_in_order(plants, stories.written(plants.map(plant => plant.words(edit rng))))
}

test "a tree stays one if what's left of it grows into a path, unless it was rotated" {
  tree = "root>b b.left>a b.right>c a.left> c.left>"
  expect arranged([tree, "{tree} b.left> c.right>d d.right>e e.left>"])
    == [" b", "a c", "   d", "    e"]
  expect arranged([tree, "{tree} root>c c.left>b b.right> a.left>z z.left>"]) == ["c b a z"]
}

test "a ring is in order if it leaks and grows, wherever its variable moves" {
  ring = "a.n>b b.n>c c.n>d d.n>a"
  start = each("a", "d", "e")
  grown = "p>{start} {ring} d.n>e e.n>f f.n>g g.n>a"
  expect arranged(["p>a {ring}", "{grown} a.n>d {each("", "c.n> q>b")}"]) == arranged([grown])
}

test "a tree keeps its sides if it later grows and gains a cycle" {
  tree = "root>c c.left>b c.right>d b.left> d.left>"
  broken = "{tree} b.left>a a.left> d.right>e e.left>c"
  expect arranged(["root>c c.left> c.right>d d.left>", tree, broken]) == ["  c", " b d", "a   e"]
}

test "the sound steps are in order, however much a structure grows when it gains a cycle" (
  kind: growth.Kind,
  omits_nulls: Bool,
  seed: u32,
) {
  var rng = random.new(seed)
  plants = growth.grown(kind, edit rng)
  fields = kind.fields() + ["other"]
  field = fields[rng.below(fields.size)]
  var steps = plants.map(plant => plant.words(edit rng))
  steps.push(plants[plants.size - 1].with_cycle(field, edit rng))
  if omits_nulls {
    steps = steps.map(step => step.words().filter(word => not word.ends_with(">")).join(" "))
  }

  growth.expect_in_order(plants, stories.written(steps))
}

test "a list stays in a row if it leaks, grows and then loops into its middle" {
  list = "head>a a.n>b b.n>c c.n>"
  expect arranged([list, "f.n>d e.n>f {list} a.n>c c.n>d d.n>e"]) == ["a b c d e f"]
}

test "a doubly linked list stays in order if it grows and a link goes wrong" {
  list = "head>a a.next>b a.prev> b.next>c b.prev>a c.next> c.prev>b"
  grown = "{list} c.next>d d.next> d.prev>c"
  expect arranged([list, "{grown} {each("d.next>b", "b.prev>d")}"]) == ["a b c d"]
  expect arranged([list, "{grown} a.prev>d"]) == ["a b", "d c"]
  expect arranged([grown, "{grown} a.prev>d"]) == ["a b c d"]
}

test "an array's children stay in order, however many leak or are added" (seed: u32) {
  var rng = random.new(seed), words: List<Text> = ["root>R"], steps = List<Text>(), count = 0
  for _ in 0..4 {
    for _ in 0..rng.between(2, 6) {
      id = Char(u8(97 + count))
      words.push("R.kids[{count}]>{id} {id}:Node")
      count += 1
    }

    steps.push(words.join(" "))
    for _ in 0..rng.below(4) { words.push("R.kids[{rng.below(count)}]>") }
  }

  row = arranged(steps)[1]
  for snapshot in stories.written(steps).snapshots {
    expect snapshot.objects["R"].fields
      .filter_map((_, value) => if value is :pointer(id) { row.find(id[0]) } else { none })
      .is_sorted()
  }
}

test "a tree isn't taken for a broken list because its cycle puts every node on one path" {
  tree = "root>b b.left>a b.right>c a.left> a.right> c.left> c.right>"
  expect arranged([tree, "{tree} c.right>d d.left> a.right>b"]) == [" b", "a c", "   d"]
  expect arranged([tree, "{tree} a.left>0 0.left> c.left>b"]) == ["  b", " a c", "0"]
}
