// These tests run the real main on a simulated machine.
import server/scenarios { CommandResult, read_file, run_command }
import ./drawings
import ./heaps { Datum, Heap, Node }
import ./rules
import ./sessions { Recipe }

const two_steps = `
  {"snapshots":[
  {"variables":{"head":{"ref":"a"}},
   "objects":[{"id":"a","fields":{"next":{"ref":"b"}}},{"id":"b","fields":{"next":null}}]},
  {"variables":{"head":{"ref":"a"}},
   "objects":[{"id":"a","fields":{"next":null}},{"id":"b","fields":{"next":null}}]}]}
  `

fn with_tool(scene: fn()) {
  scenarios.run(main, autostart: false, files: [("in.json", two_steps)], scene)
}

test "each step is saved and reported, from a file or from standard input" with scenarios {
  with_tool(() => {
    expected = CommandResult {
      stdout: "step-001.svg: chain of 2; 0 changes\nstep-002.svg: 1 change, 1 unreachable\n",
    }

    expect run_command("in.json --out first") == expected
    expect run_command("-o second/deeper", input: two_steps) == expected
    expect read_file("first/step-002.svg") is some(svg) and svg.starts_with("<svg ")
    expect read_file("first/step-002.svg") == read_file("second/deeper/step-002.svg")
  })
}

test "the saved files keep every rule, each for its own step" with scenarios {
  session =
    sessions.generated(Recipe { kind: :bushy_tree, size: 12, has_payloads: true, is_wordy: true })
  with_tool(() => {
    expect run_command("-o out", input: heaps.to_json("", session)).exit_code == 0
    saved = List.filled_by(session.size, step => {
      drawings.read(read_file("out/step-00{step + 1}.svg") else panic("it wasn't saved"))
    })

    story = snapshots.Story { title: "", snapshots: session.map(heap => heap.snapshot()) }
    rules.expect_all(story, saved)
  })
}

test "file names sort in order, however many steps there are" {
  expect file_name(998, 999) == "step-999.svg"
  expect file_name(0, 1000) == "step-0001.svg" and file_name(999, 1000) == "step-1000.svg"
}

test "bad input exits with 1, a missing file with 2, and a failed save with 3" with scenarios {
  with_tool(() => {
    expect run_command("-o out", input: `{"snapshots":[{"objects":[{}]}]}`) == CommandResult {
      exit_code: 1,
      stderr: "storyboard: \"snapshots[0].objects[0].id\": must be an id: a number, or a string that isn't empty\n",
    }

    expect run_command("-o out", input: `{"snapshots":[{"heap":[]}]}`).stderr
      .contains("snapshots[0].heap")
    expect run_command("-o out", input: "[,").stderr
      .starts_with("storyboard: the input must be JSON")
    expect read_file("out/step-001.svg") is none
    expect run_command("x -o out")
      == CommandResult { exit_code: 2, stderr: "storyboard: \"x\": no such file or folder\n" }
    expect run_command("in.json -o in.json").exit_code == 3
  })
}

test "pictures from a longer run are pointed out, and kept" with scenarios {
  with_tool(() => {
    expect run_command("in.json -o .").stderr == ""
    expect run_command("-o .", input: `{"snapshots":[{}]}`) == CommandResult {
      stdout: "step-001.svg: 0 changes\n",
      stderr: "storyboard: the folder still has 1 picture from an earlier run, starting with step-002.svg\n",
    }

    expect read_file("step-002.svg") is not none
  })
}

const reused_address = `
  {"snapshots":[
  {"variables":{"s":{"ref":"a"},"t":{"ref":"b"},"u":{"ref":"c"},"w":{"ref":"d"}},
   "objects":[{"id":"a","type":"Session","fields":{"len":3}},{"id":"b","type":"Item","fields":{}},
              {"id":"c","type":"Item","fields":{}},{"id":"d"}]},
  {"variables":{"s":{"ref":"a"},"t":{"ref":"b"},"u":null,"w":{"ref":"d"}},
   "objects":[{"id":"a","type":"Buffer","fields":{"len":3}},{"id":"c","type":"Item","fields":{}},
              {"id":"d","type":"Item","fields":{}}]},
  {"variables":{"s":{"ref":"a"},"t":{"ref":"b"},"u":null,"w":{"ref":"d"}},
   "objects":[{"id":"a","type":"Buffer","fields":{"len":3}},{"id":"c","type":"Item","fields":{}},
              {"id":"d","type":"Item","fields":{}},{"id":"b","type":"Buffer","fields":{}}]}]}
  `

test "an address that's reused for another type is counted, and says what it was" with scenarios {
  with_tool(() => {
    expect run_command("--out out", input: reused_address).stdout.lines() == [
      "step-001.svg: 0 changes",
      "step-002.svg: 1 change, 1 freed, 1 retyped, 1 unreachable, 1 dangling",
      "step-003.svg: 0 changes, 1 new, 1 unreachable",
    ]

    expect read_file("out/step-002.svg") is some(svg) and svg.contains(">was Session<")
  })
}

// Nodes that are numbered from 1 after the prefix, each of which points to the next.
fn add_list(edit heap: Heap, prefix: Str, last: Int, end: Datum = :null) {
  for at in 1..=last {
    next: Datum = if at < last { :ref("{prefix}{at + 1}") } else { end }
    heap.nodes["{prefix}{at}"] = Node { type_name: "Node", members: Map.of_pairs([("next", next)]) }
  }
}

fn list_of(size: Int) -> Heap {
  var heap = Heap { variables: Map.of_pairs([("head", Datum.ref("n1"))]) }
  add_list(edit heap, "n", size)
  heap
}

// What the command prints after each picture's name.
fn folded(session: [Heap], options: Str = "") -> List<Text> {
  result = run_command("--fold {options} --out out", input: heaps.to_json("", session))
  expect result.exit_code == 0
  result.stdout.lines().map(line => copy line["step-001.svg: ".size..])
}

test "a list is folded around a skipped node, or a retyped and a freed one" with scenarios {
  var skipped = list_of(12), retyped = list_of(12)
  skipped.nodes["n6"].members["next"] = :ref("n8")
  retyped.nodes["n5"].type_name = "Buffer"
  var freed = retyped
  freed.nodes.retain((id, _) => id != "n9")
  with_tool(() => {
    expect folded([list_of(12), skipped]) == [
      "chain of 12; 0 changes; folded 8 objects into 2 boxes",
      "chain of 11; 1 change, 1 unreachable; folded 8 objects into 2 boxes",
    ]

    expect folded([list_of(12), retyped, freed]) == [
      "chain of 12; 0 changes; folded 6 objects into 2 boxes",
      "chain of 12; 0 changes, 1 retyped; folded 6 objects into 2 boxes",
      "2 chains; 0 changes, 1 freed, 3 unreachable, 1 dangling; folded 6 objects into 2 boxes",
    ]
  })
}

fn branch(left: Datum, right: Datum) -> Node {
  Node { type_name: "Node", members: Map.of_pairs([("left", left), ("right", right)]) }
}

test "a tree is folded around a new leaf" with scenarios {
  var before = Heap { variables: Map.of_pairs([("root", Datum.ref("t1"))]) }
  for at in 1..8 {
    before.nodes["t{at}"] = branch(:ref("t{2 * at}"), :ref("t{2 * at + 1}"))
  }

  for at in 8..16 { before.nodes["t{at}"] = branch(:null, :null) }

  var after = before
  after.nodes["t13"] = branch(:ref("x"), :null)
  after.nodes["x"] = branch(:null, :null)
  with_tool(() => {
    expect folded([before, after]) == [
      "tree of 15; 0 changes; folded 13 objects into 2 boxes",
      "tree of 16; 1 change, 1 new; folded 13 objects into 2 boxes",
    ]
  })
}

test "what's lost is folded apart from what's still held" with scenarios {
  var before = Heap { variables: Map.of_pairs([("p", Datum.ref("a1")), ("q", Datum.ref("b1"))]) }
  add_list(edit before, "a", 4, :ref("m1"))
  add_list(edit before, "b", 1, :ref("m1"))
  add_list(edit before, "m", 3)
  var after = before
  after.variables["p"] = :null
  with_tool(() => {
    expect folded([before, after]) == [
      "graph of 8; 0 changes; folded 6 objects into 2 boxes",
      "2 chains; 1 change, 4 unreachable; folded 6 objects into 2 boxes",
    ]
  })
}

fn buckets(middle: Str) -> Datum {
  :array([:ref("a"), :null, :ref("b"), :ref(middle), :ref("e"), :null, :ref("f")])
}

fn entry(next: Datum) -> Node {
  Node { type_name: "Entry", members: Map.of_pairs([("next", next)]) }
}

test "a run of buckets joins the entries that it points to" with scenarios {
  var before = Heap { variables: Map.of_pairs([("buckets", buckets("d"))]) }
  for id in ["a", "b", "c", "d", "e", "f"] {
    before.nodes[id] = entry(if id == "b" { :ref("c") } else { :null })
  }

  var after = before
  after.variables["buckets"] = buckets("x")
  after.nodes["x"] = entry(:ref("d"))
  with_tool(() => {
    expect folded([before, after]) == [
      "chain of 2; 0 changes; folded 3 objects into 1 box, 6 items into 2 lines",
      "2 chains; 1 change, 1 new; folded 3 objects into 1 box, 6 items into 2 lines",
    ]
  })
}

fn numbers(values: [Int]) -> Datum { :array(values.map(value => Datum.number(value))) }

fn matrix(sums: [Int], corner: Int) -> Heap {
  rows: List<List<Int>> = [[1, 1, 1], [2, 2, 2], [3, 3, 3], [4, 4, 4, corner], [5, 5, 5]]
  members: Map<Text, Datum> =
    Map.of_pairs([("sums", numbers(sums)), ("rows", Datum.array(rows.map(row => numbers(row))))])
  Heap {
    variables: Map.of_pairs([("m", Datum.ref("M"))]),
    nodes: Map.of_pairs([("M", Node { type_name: "Matrix", members })]),
  }
}

test "the rows of a matrix have runs of their own, if they're in none" with scenarios {
  with_tool(() => {
    expect folded([
      matrix([0, 0, 0, 0, 0, 0], 0),
      matrix([0, 0, 9, 0, 0, 0], 9),
      matrix([0, 0, 9, 0, 0, 0, 7], 9),
    ])
      == [
        "0 changes; folded 12 items into 4 lines",
        "2 changes; folded 12 items into 4 lines",
        "1 change; folded 12 items into 4 lines",
      ]
  })
}

test "a line only counts the runs that its picture shows, and may have no ending" with scenarios {
  var late = list_of(4)
  late.nodes["n3"].members["inside"] = numbers([1, 2, 3])
  early = copy late
  late.nodes["x"] = Node {
    type_name: "Node",
    members: Map.of_pairs([("all", numbers(List.filled(1000, 0)))]),
  }

  with_tool(() => {
    expect folded([list_of(3)]) == ["chain of 3; 0 changes"]
    expect folded([early, late]) == [
      "chain of 4; 0 changes; folded 3 objects into 1 box",
      "chain of 4; 0 changes, 1 new, 1 unreachable; folded 3 objects into 1 box, 1000 items into 1 line",
    ]
  })
}

test "a gray box keeps its runs, though the line doesn't count them" with scenarios {
  var after = list_of(6)
  after.variables["buf"] = :ref("B")
  var before = after
  data = each(numbers([0, 1, 2, 3, 4, 5, 6, 7]), Datum.array(List.filled(8, Datum.ref("n3"))))
  before.nodes["B"] = Node { type_name: "Buffer", members: Map.of_pairs([("data", data)]) }
  with_tool(() => {
    expect folded([before, after]) == [
      "chain of 6; 0 changes; folded 5 objects into 1 box, 8 items into 1 line",
      "chain of 6; 0 changes, 1 freed, 1 dangling; folded 5 objects into 1 box",
    ]

    drawing = drawings.read(read_file("out/step-002.svg") else panic("it wasn't saved"))
    expect drawing.freed().flat_map(box => box.labels().map(label => label.shown))
      == ["Buffer", "B", "freed", "data[0..7]", "8 items"]
    expect drawing.arrows.map(arrow => rules.pointer_shown(arrow, drawing).field)
      == ["head", "next"]
  })
}

test "each object that's kept has a box of its own" with scenarios {
  var lasso = list_of(12)
  lasso.nodes["n12"].members["next"] = :ref("n5")
  with_tool(() => {
    expect folded([lasso], "--keep n5 --keep n12")
      == ["graph of 12; 0 changes; folded 9 objects into 2 boxes"]
    expect read_file("out/step-001.svg") is some(svg)
      and svg.contains(">n5<")
      and svg.contains(">n12<")
  })
}

test "--keep exits with 2 and saves nothing, without --fold or with an id that isn't listed"
    with scenarios {
  var heap = list_of(4)
  heap.nodes["n4"].members["next"] = :ref("n99")
  input = heaps.to_json("", [heap])
  with_tool(() => {
    expect run_command("--keep n2 --out out", input: input)
      == CommandResult { exit_code: 2, stderr: "storyboard: --keep needs --fold (see --help)\n" }
    expect run_command("--fold --keep n2 --keep n99 --out out", input: input) == CommandResult {
      exit_code: 2,
      stderr: "storyboard: --keep: no snapshot lists an object with the id n99\n",
    }

    expect read_file("out/step-001.svg") is none
    expect folded([heap, list_of(5)], "--keep n5").size == 2
  })
}

// What the command prints for a story that it accepts.
fn printed(input: Str) -> List<Text> {
  result = run_command("--out out", input: input)
  expect result.exit_code == 0
  result.stdout.lines().map(line => copy line)
}

fn node(members: [(Text, Datum)], type_name: Str = "Node") -> Node {
  Node { type_name, members: Map.of_pairs(members) }
}

test "a list is a graph once its iterator's field is called `next`" with scenarios {
  session = ["cur", "next"].map(field => {
    var heap = list_of(4)
    heap.variables["it"] = :ref("i")
    heap.nodes["i"] = node([(field, :ref("n3"))], "Iter")
    heap
  })

  with_tool(() => {
    expect printed(heaps.to_json("", session))
      == ["step-001.svg: chain of 4; 0 changes", "step-002.svg: graph of 5; 2 changes"]
  })
}

test "a tree is a graph once its parent pointers are set" with scenarios {
  session = [Datum.null, :ref("50")].map(parent => {
    var heap = Heap { variables: Map.of_pairs([("root", Datum.ref("50"))]) }
    heap.nodes["50"] = node([("left", :ref("30")), ("right", :ref("70")), ("parent", :null)])
    for id in ["30", "70"] {
      heap.nodes[id] = node([("left", :null), ("right", :null), ("parent", parent)])
    }

    heap
  })

  with_tool(() => {
    expect printed(heaps.to_json("", session))
      == ["step-001.svg: tree of 3; 0 changes", "step-002.svg: graph of 3; 2 changes"]
  })
}

const two_spellings = `
  {"snapshots":[
  {"variables":{"p":{"ref":16},"q":{"ref":"0x10"}},
   "objects":[{"id":16,"type":"T","fields":{"a":5,"b":6,"n":1,"kids":[],"old":true}},
              {"id":"16","type":"T","fields":{"a":5,"b":6,"n":1,"kids":[],"old":true}}]},
  {"variables":{"p":{"ref":16},"q":{"ref":"0x10"}},
   "objects":[{"id":16,"type":"T","fields":{"b":6,"a":5,"n":1.0,"kids":[7]}}]}]}
  `

test "ids and values are compared as they're written, and fields in any order" with scenarios {
  with_tool(() => {
    expect printed(two_spellings)
      == ["step-001.svg: 0 changes, 1 dangling", "step-002.svg: 3 changes, 1 dangling"]
  })
}

test "folding hides a fault that's there from the start, and a new object's items" with scenarios {
  var before = list_of(8)
  for at in 1..=8 {
    before.nodes["n{at}"].members["prev"] = if at == 1 { :null } else { :ref("n{at - 1}") }
  }

  before.nodes["n6"].members["prev"] = :ref("n3")
  var after = before
  after.variables["buf"] = :ref("B")
  after.nodes["B"] = node([("data", numbers([7, 8, 9]))], "Buffer")
  with_tool(() => {
    expect folded([before, after]) == [
      "graph of 8; 0 changes; folded 7 objects into 1 box",
      "graph of 8; 1 change, 1 new; folded 7 objects into 1 box, 3 items into 1 line",
    ]
  })
}

const ring_of_1 = `
  {"snapshots":[{"variables":{"p":{"ref":"a"}},
                 "objects":[{"id":"a","type":"Node","fields":{"next":{"ref":"a"}}}]}]}
  `

test "an older picture is named, and keeps its contents" with scenarios {
  with_tool(() => {
    scenarios.write_file("out/step-002.svg", "older\n")
    result = run_command("--out out", input: ring_of_1)
    expect result.exit_code == 0 and result.stdout == "step-001.svg: ring of 1; 0 changes\n"
    expect result.stderr.contains("step-002.svg") and read_file("out/step-002.svg") == "older\n"
  })
}

test "a file that's in the folder's way is left as it is" with scenarios {
  with_tool(() => {
    scenarios.write_file("out", "not a folder\n")
    result = run_command("--out out", input: ring_of_1)
    expect result.exit_code == 3 and result.stdout == "" and result.stderr.contains("storyboard")
    expect read_file("out") == "not a folder\n"
  })
}

test "`ref` among other members is refused, and so are two variables of one name" with scenarios {
  (snapshot, complaint) = each(
    (`{"objects":[{"id":"a","fields":{"head":{"ref":1,"size":8}}}]}`, "size"),
    (`{"variables":{"i":1,"i":2}}`, "duplicate key"),
  )
  with_tool(() => {
    result = run_command("--out out", input: `{"snapshots":[` + snapshot + "]}")
    expect result.exit_code == 1 and result.stdout == "" and result.stderr.contains(complaint)
    expect read_file("out/step-001.svg") is none
  })
}
