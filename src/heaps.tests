// A debuggee's heap, with arrays and inline records. It can be written as the command's JSON, and
// as the snapshot that the JSON should be read as.
import json
import ./snapshots { Fields, Object, Snapshot }

pub type Datum =
  | number(Int)
  | string(Text)
  | null
  | ref(Text)
  | array(List<Datum>)
  | record(List<(Text, Datum)>)

pub type Members = Map<Text, Datum>
pub data Node { type_name: Text, members: Members = Map() }
pub data Heap { label: Text = "", variables: Members = Map(), nodes: Map<Text, Node> = Map() }

pub fn to_json(title: Str, heaps: [Heap]) -> Text {
  steps = heaps.map(heap => {
    objects = heap.nodes.map((id, node) => {
      braced([
        ("id", id_json(id)),
        ("type", json.quote(node.type_name)),
        ("fields", members_json(node.members)),
      ])
    })

    braced([
      ("label", json.quote(heap.label)),
      ("variables", members_json(heap.variables)),
      ("objects", "[{objects.join(",")}]"),
    ])
  })

  braced([("title", json.quote(title)), ("snapshots", "[{steps.join(",")}]")])
}

fn braced(pairs: [(Text, Text)]) -> Text {
  "\{" + pairs.map(((name, value)) => "{json.quote(name)}:{value}").join(",") + "}"
}

fn id_json(id: Str) -> Text {
  if id.to_int() is none { json.quote(id) } else { id }
}

fn members_json(members: Members) -> Text {
  braced(members.map((name, datum) => (name, datum_json(datum))))
}

fn datum_json(datum: Datum) -> Text {
  match datum {
    :number(number) => "{number}"
    :string(text) => json.quote(text)
    :null => "null"
    :ref(id) => braced([("ref", id_json(id))])
    :array(items) => "[{items.map(item => datum_json(item)).join(",")}]"
    :record(pairs) => braced(pairs.map(((name, part)) => (name, datum_json(part))))
  }
}

pub fn Heap.snapshot(self) -> Snapshot {
  Snapshot {
    label: @label,
    variables: flattened(@variables),
    objects: Map.of_pairs(@nodes.map((id, node) => {
      (id, Object { type_name: node.type_name, fields: flattened(node.members) })
    })),
  }
}

pub fn flattened(members: Members) -> Fields {
  var fields: Fields = Map()
  for name, datum in members { flatten(edit fields, name, datum) }

  fields
}

fn flatten(edit fields: Fields, name: Str, datum: Datum) {
  fields[name] = :parts  // This stays only for an array or a record that isn't empty.
  match datum {
    :null => fields[name] = :null
    :ref(id) => fields[name] = :pointer(id)
    :array(items) if items.size > 0 => for index, item in items {
      flatten(edit fields, "{name}[{index}]", item)
    }
    :record(pairs) if pairs.size > 0 => for (part, item) in pairs {
      flatten(edit fields, "{name}.{part}", item)
    }
    else => fields[name] = :literal(datum_json(datum))
  }
}

// The names that the debuggee has, at every level: `at`, `at.tags` and `at.tags[0]`.
pub fn names(members: Members) -> List<Text> {
  members.map((name, datum) => names_within(name, datum)).flat_map(found => found)
}

fn names_within(name: Str, datum: Datum) -> List<Text> {
  var found: List<Text> = [name]
  match datum {
    :array(items) => for index, item in items { found += names_within("{name}[{index}]", item) }
    :record(pairs) => for (part, item) in pairs { found += names_within("{name}.{part}", item) }
    else => {}
  }

  found
}
