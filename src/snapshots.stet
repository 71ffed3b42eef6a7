// What the debugger saw, and how it's read from JSON.
import json

// A pointer holds an object's id. It dangles if its snapshot has no such object. `parts` stands for
// an array or an inline record that isn't empty, each of whose parts is a field of its own.
pub type Value = literal(Text) | null | pointer(Text) | parts

// An object's fields or a snapshot's variables, in the order that they were listed.
pub type Fields = Map<Text, Value>

// The arrays among some fields, by name. Each has the positions in those fields at which its items
// start, and then the one at which the last ends. An array comes after those that are inside it.
pub type Arrays = Map<Text, List<Int>>

// The names of the fields that one item of an array was made into. It's empty if there's no such
// item.
pub fn item_parts(fields: Fields, arrays: Arrays, array: Str, index: Int) -> List<Text> {
  starts = arrays.get(array) else return []
  end = starts.get(index + 1) else return []
  var parts = List<Text>()
  for at in starts[index]..end {
    if fields.value_at(at) is not :parts { parts.push(fields.key_at(at)) }
  }

  parts
}

// An object has no type's name if the debugger gave none.
pub data Object { type_name: Text?, fields: Fields, arrays: Arrays = Map() }

// An empty type counts as a missing one.
pub fn Object.given_type(self) -> Str? {
  if @type_name is some(name) and not name.is_empty() { name } else { none }
}

pub fn Object.shown_type(self) -> Str { @given_type() else "object" }

// The objects are keyed by their ids. `arrays` has those among the variables.
pub data Snapshot {
  label: Text = "",
  variables: Fields,
  arrays: Arrays = Map(),
  objects: Map<Text, Object>,
}

pub data Story { title: Text, snapshots: List<Snapshot> }

pub fn Story.lists(self, id: Str) -> Bool { @snapshots.any(snapshot => snapshot.objects.has(id)) }

// Fails with a json.Error that says where the input is wrong.
pub fn parse(source: [u8]) -> Story {
  document = json.parse(source)
  document.deny_unknown_names(["title", "snapshots"])
  Story {
    title: document.at("title").opt_text() else "",
    snapshots: document.at("snapshots").list(min_items: 1, f: node => read_snapshot(node)),
  }
}

fn read_snapshot(node: json.Node) -> Snapshot {
  node.deny_unknown_names(["label", "variables", "objects"])
  label = node.at("label").opt_text() else ""
  (variables, arrays) = read_fields(node.at("variables"))
  Snapshot { label, variables, arrays, objects: read_objects(node.at("objects")) }
}

// A debugger that walks from each variable lists a shared object several times. That's accepted, as
// long as the listings agree.
fn read_objects(node: json.Node) -> Map<Text, Object> {
  var objects = Map<Text, Object>()
  if not node.has_value() { return objects }

  for item in node.items() {
    item.deny_unknown_names(["id", "type", "fields"])
    id = read_id(item.at("id"))
    type_name = item.at("type").opt_text()
    (fields, arrays) = read_fields(item.at("fields"))
    object = Object { type_name, fields, arrays }

    edit listed = objects.get_or_insert(id, object)
    if listed.shown_type() != object.shown_type() or listed.fields != object.fields {
      fail item.error("has the same id as an earlier object, but different contents")
    }

    if listed.given_type() is none { listed.type_name = object.type_name }
  }

  objects
}

fn read_id(node: json.Node) -> Text {
  match node.value() {
    :number(digits) => digits
    :text(text) if not text.is_empty() => text
    else => fail node.error("must be an id: a number, or a string that isn't empty")
  }
}

fn read_fields(node: json.Node) -> (Fields, Arrays) {
  var fields: Fields = Map(), arrays: Arrays = Map()
  if not node.has_value() { return (fields, arrays) }

  for member in node.entries() {
    add_value(edit fields, edit arrays, member.name, member.value)
  }

  (fields, arrays)
}

// Arrays and inline records become a field for each part, as in `children[0]` and `origin.x`.
fn add_value(edit fields: Fields, edit arrays: Arrays, name: Str, node: json.Node) {
  // The parser leaves what's over 100 levels deep unread, and it could hold a pointer.
  if node.value() is :raw { fail node.error("is nested too deeply") }

  var part_count = 0
  if node.get("ref") is some(target) {
    node.deny_unknown_names(["ref"])
    value: Value = if target.has_value() { :pointer(read_id(target)) } else { :null }
    return add_field(edit fields, name, value, node)
  } else if node.as_list() is not none {
    var starts: List<Int> = [fields.size]
    for item in node.items() {
      add_value(edit fields, edit arrays, "{name}[{part_count}]", item)
      starts.push(fields.size)
      part_count += 1
    }

    arrays[name] = starts
  } else if node.as_object() is not none {
    for member in node.entries() {
      add_value(edit fields, edit arrays, "{name}.{member.name}", member.value)
      part_count += 1
    }
  }

  if part_count == 0 {
    add_field(edit fields, name, if node.has_value() { :literal(node.json()) } else { :null }, node)
  } else {
    _ = fields.get_or_insert(name, :parts)
  }
}

fn add_field(edit fields: Fields, name: Str, take value: Value, node: json.Node) {
  if fields.get(name) is some(earlier) and earlier != :parts {
    fail node.error("has the same name as an earlier field")
  }

  fields[name] = value
}
