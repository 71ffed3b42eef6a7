import random
import ./sessions { Kind, NodeCount, Recipe }
import ./snapshots { Object, Story, Value }
import ./stories

fn found(step: Str) -> Text {
  stories.surveyed(stories.written([step])).structures[0]
    .map(structure => "{structure.shape} {structure.links.keys().join("")}")
    .join(", ")
}

test "chains are found in order, whichever way they're listed" {
  expect found("c.next> b.next>c a.next>b") == "chain abc"
  expect found("c.prev>b c.next> b.prev>a b.next>c a.prev> a.next>b") == "chain abc"
  expect found("a.next>b b.next> c.next>d d.next>") == "chain ab, chain cd"
  expect found("a.next>b b.next>freed") == "chain ab"
  expect found("a.next>") == ""
}

test "a ring starts where a variable points" {
  expect found("p>b a.next>b b.next>c c.next>a") == "ring bca"
  expect found("p>a a.prev>c a.next>b b.prev>a b.next>c c.prev>b c.next>a") == "ring abc"
  expect found("a.next>a") == "ring a"
  expect found("a:A b:B c:C a.x>b b.y>c c.z>a") == "ring abc"
}

test "trees may zigzag, and mix their types" {
  expect found("b.left> c.left> a.left>b a.right>c") == "tree abc"
  expect found("a.left>b b.right>c c.left>") == "tree abc"
  expect found("a:Add b:Mul c:Num d:Num e:Num a.l>b a.r>c b.l>d b.r>e") == "tree abcde"
  expect found("a:P b:Div c:Text d:Div e:Text a.k[0]>b b.k[0]>c b.k[1]>d d.k[0]>e") == "tree abcde"
}

test "sharing or a cycle makes a graph" {
  expect found("a.left>b a.right>c b.left>d c.left>d d.left>") == "graph abcd"
  expect found("a.left>b a.right>b b.left>") == "graph ab"
  expect found("a.left>b a.right>c b.parent>a c.parent>a") == "graph abc"
  expect found("a.next>b b.next>c c.next>b") == "graph abc"
  expect found("a.next>c b.next>c c.next>") == "graph acb"
  expect found("s:Text a.left>b a.right>c b.data>s c.data>s") == "graph abc"
}

test "headers, payloads and dropped nodes aren't members" {
  expect found("h:List x:Text y:Text h.head>a h.tail>b a.next>b a.data>x b.next> b.data>y")
    == "chain ab"
  expect found("p>a a.next>c b.next>c c.next>") == "chain ac"
}

test "whatever is called a tree has no sharing and no cycle" (changes: List<stories.Change>) {
  survey = stories.surveyed(stories.generated(changes))
  for step, frame in survey.steps {
    for structure in survey.structures[step] {
      if structure.shape != :tree { continue }

      // Following every pointer from the root meets each member, and nothing twice.
      var met: List<Text> = [structure.first()], done = 0
      while done < met.size {
        for _, line in frame.cards[met[done]].lines {
          target = frame.target(line) else continue
          expect not met.has(target)
          met.push(target)
        }

        done += 1
      }

      expect structure.links.all((id, _) => met.has(id))
    }
  }
}

test "a payload or a header isn't a node just because it has a field named `data` too" {
  list = "a.next>b a.data>x b.next> b.data>y x:String y:String"
  expect found("{list} x.data>i y.data>j i:Bytes j:Bytes") == "chain ab"
  expect found("{list} h:List h.data>a h.last>b") == "chain ab"
}

// Types that have nothing to do with each other often use these names.
type CommonName = data | value | item

fn holder(type_name: Str, name: CommonName, value: Value) -> Object {
  Object { type_name, fields: Map.of_pairs([(name.name, value)]) }
}

test "a structure has just its nodes, whatever the fields around it are called" (
  kind: Kind,
  size: NodeCount,
  seed: u32,
  in_header: CommonName,
  in_node: CommonName,
  in_payload: CommonName,
) {
  var heap = sessions.generated(Recipe { kind, size, seed })[0].snapshot()
  nodes = heap.objects.keys()
  for id in nodes {
    heap.objects[id].fields[in_node.name] = :pointer("string {id}")
    heap.objects["string {id}"] = holder("String", in_payload, :pointer("bytes {id}"))
    heap.objects["bytes {id}"] = Object { type_name: "Bytes", fields: Map() }
  }

  heap.objects["header"] = holder("Header", in_header, heap.variables["root"])
  heap.variables["root"] = :pointer("header")
  expect stories.surveyed(Story { title: "", snapshots: [heap] }).structures[0]
      .map(structure => (copy structure.shape.name, structure.links.keys().sorted()))
    == [(kind.shape, nodes.sorted())]
}

test "a doubly linked list runs along its first field, even if its last node is listed first" {
  expect found("c.flink> c.blink>b b.flink>c b.blink>a a.flink>b a.blink>") == "chain abc"
}

// A doubly linked list's fields, as each node lists them, and the one that it should run along.
table LinkNames | first: Str | second: Str | forward: Str {
  next_prev     | "next"     | "prev"      | "next"
  prev_next     | "prev"     | "next"      | "next"
  flink_blink   | "flink"    | "blink"     | "flink"
  after_ahead   | "after"    | "ahead"     | "after"
}

test "a doubly linked list is found from its head on, in whatever order its nodes are listed" (
  names: LinkNames,
  size: NodeCount,
  is_ring: Bool,
  omits_nulls: Bool,
  seed: u32,
) {
  var nodes = List.filled_by(size, at => {
    [names.first, names.second]
      .filter_map(field => {
        to = if field == names.forward { at + 1 } else { at - 1 }
        if is_ring or 0 <= to < size { return "{at}.{field}>{to.floor_mod(size)}" }
        if omits_nulls { none } else { "{at}.{field}>" }
      })
      .join(" ")
  })

  var rng = random.new(seed)
  rng.shuffle(edit nodes)
  expect found("head>0 {nodes.join(" ")}")
    == "{if is_ring { "ring" } else { "chain" }} {List.filled_by(size, at => "{at}").join("")}"
}

test "three nodes that use `next` and `prev` are a list exactly if the two mirror each other" {
  // Each node is held, so none is dropped. Node 3 isn't there, so a pointer to it dangles.
  types = each("", "0:Head", "0:A 1:B 2:C")
  for code in 0..4096 {
    next = List.filled_by(3, node => code / 4.pow(node) % 4)
    prev = List.filled_by(3, node => code / 4.pow(node + 3) % 4)
    if next.all(to => to == 3) or prev.all(to => to == 3) { continue }

    nodes = List.filled_by(3, at => "v{at}>{at} {at}.next>{next[at]} {at}.prev>{prev[at]}")
    named = found("{nodes.join(" ")} {types}")
    if named.contains(",") or named.cut(' ').1?.size != 3 { continue }

    is_mirrored = [0, 1, 2].all(at => {
      (next[at] == 3 or prev[next[at]] == at) and (prev[at] == 3 or next[prev[at]] == at)
    })

    expect (named.starts_with("chain") or named.starts_with("ring")) == is_mirrored
  }
}

test "types that each go on by a field of their own are singly linked" {
  expect found("h:List h.head>a a.next>b b.next>h") == "ring hab"
  expect found("h:List x:Item h.head>a a.data>x a.next>") == "chain hax"
}
