// Doubly linked lists keep their order while some of their links are wrong.
import random
import ./boards { described, rows }
import ./sessions

// This lacks the two pointers that would close the ring.
const doubly_linked = "head>a a.next>b b.next>c b.prev>a c.next>d c.prev>b d.prev>c"

test "a doubly linked list is a graph while a link has no partner, and keeps its loop or row" {
  cut = ["a.prev>d d.next>a", "a.prev>d d.next>", "a.prev> d.next>"].map(
    ends => "{doubly_linked} {ends}"
  )
  expect described(cut) == ["ring of 4; 0 changes", "graph of 4; 1 change", "chain of 4; 1 change"]
  expect rows([cut[1]]) == ["ad", "bc"]

  inserted = "head>a a.next>x a.prev> x.next>b b.next> b.prev>x"
  expect described([
    "head>a a.next>b a.prev> b.next> b.prev>a",
    "{inserted} x.prev>",
    "{inserted} x.prev>a",
  ]) == ["chain of 2; 0 changes", "graph of 3; 2 changes, 1 new", "chain of 3; 1 change"]
  expect rows(["{inserted} x.prev>"]) == ["axb"]
}

// A doubly linked list of the nodes from 0, each of which also points to the header.
fn owned_list(size: Int, is_ring: Bool = false) -> Text {
  nodes = List.filled_by(size, at => {
    ends = [at + 1, at - 1].map(to => if is_ring or 0 <= to < size {
      "{to.floor_mod(size)}"
    } else {
      ""
    })

    "{at}.next>{ends[0]} {at}.prev>{ends[1]} {at}.list>L"
  })

  "l>L L:List L.head>0 L.tail>{size - 1} {nodes.join(" ")}"
}

test "a list with one wrong `prev` is a graph, and keeps its rows" {
  broken = "{owned_list(12)} 5.prev>8"
  expect described([broken]) == ["graph of 12; 0 changes"]
  expect rows([broken]) == ["L", "012345", "67891011"]
}

// If the `next` links, with these faults, still run through all the nodes, returns the links of the
// sound list that has that order.
fn relinked(size: Int, is_ring: Bool, faults: Map<Int, Text>) -> Text? {
  next: List<Int?> = List.filled_by(size, at => {
    if faults.get(at) is some(target) { return target.to_int() }
    if is_ring or at + 1 < size { (at + 1) % size } else { none }
  })

  targets = next.filter_map(to => to)
  var at: Int? = List.filled_by(size, id => id).first_where(id => not targets.has(id)) else 0
  var met = Set<Int>()
  while at is some(id) and not met.has(id) {
    met.add(id)
    at = next[id]
  }

  if met.size < size or Set.of(targets).size < targets.size { return none }

  List
    .filled_by(size, id => {
      ends = [next[id], next.find_where(to => to == id)].map(end => if end is some(to) {
        "{to}"
      } else {
        ""
      })

      "{id}.next>{ends[0]} {id}.prev>{ends[1]}"
    })
    .join(" ")
}

test "a list keeps its places while the links one way are whole, wherever the others point" (
  size: sessions.NodeCount,
  is_ring: Bool,
  breaks_next: Bool,
  seed: u32,
) {
  var rng = random.new(seed)
  payloads = List.filled_by(size, at => "{at}.data>p{at} p{at}:Item")
  sound = "{owned_list(size, is_ring)} {payloads.join(" ")}"

  // The ends are left alone, since a link between them makes a cut ring, which is drawn as a loop.
  var faults = Map<Int, Text>()
  for _ in 0..rng.between(1, size / 3) {
    targets: List<Text> = ["L", "p{rng.below(size)}", "{rng.below(size)}"]
    faults[rng.between(1, size - 2)] = targets[min(rng.below(5), 2)]
  }

  field = if breaks_next { "next" } else { "prev" }
  broken = "{sound} {faults.map((at, target) => "{at}.{field}>{target}").join(" ")}"

  // A ring that only lacks some `next` links has its loop the other way round.
  wrong = faults.filter((at, target) => target != "{at + 1}").values()
  is_cut =
    is_ring and breaks_next and wrong.size > 0 and wrong.all(target => target.to_int() is none)
  if breaks_next and not is_cut and relinked(size, is_ring, faults) is some(links) {
    // The `next` links are whole too, so it's the others that count as wrong.
    expect rows([broken]) == rows(["{sound} {links}"])
    return
  }

  mirrored = sound.replace("next", "back").replace("prev", "onward")
  expect rows([broken]) == rows([if is_cut { mirrored } else { sound }])
}

test "a list of three reads from its head, though only one `next` is still a link" {
  expect rows(["{owned_list(3)} 1.next>{each("", "L")}"]) == ["L", "012"]
}

test "a list keeps its order if a link points to a node that's not in it" {
  fault = "3.{each("prev", "next")}>"
  expect rows(["{owned_list(8)} {fault}x x.next> x.prev>"]) == ["L", "01234", "567x"]
  expect rows(["{owned_list(8)} {fault}y m>x x.next>y y.next>z y.prev>x z.prev>y"])
    == ["L", "012345", "67xyz"]
}

test "a doubly linked list keeps its rows, though a half-linked step passes for a tree" {
  half_linked = "new>x x.prev>0 x.next>y 0.next> y.prev>"
  expect rows([half_linked, "{owned_list(4)} {each("", "1.prev>3")}"]).size == 2
}

test "leaked nodes that only have their `prev` links don't turn a list around" {
  list = "head>a a.next>b b.next>c b.prev>a c.next> c.prev>b"
  leaked = "{list} a.next>d b.next> d.prev>a d.next>"
  grown = "head>d d.next>e e.prev>d e.next>f f.prev>e f.next>g g.prev>f b.next> c.prev>b"
  order = rows([list, leaked, grown]).join("").char_list()
  expect order.filter(id => id <= 'c') == ['a', 'b', 'c']
  expect order.filter(id => id is not 'b' | 'c').is_sorted()
}
