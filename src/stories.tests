// Builds stories for the tests, from a short notation or from generated changes.
import ./frames
import ./snapshots { Object, Snapshot, Story, Value }
import ./surveys { Survey }

// Each word of a step is a variable, as in `head>a`, a field, as in `a.next>b` or `a.key=5`, or an
// object's type, as in `a:Leaf`. `a.next>` is null. An object exists if it's on the left of a word.
pub fn written(steps: [Text]) -> Story {
  Story { title: "", snapshots: steps.map(step => written_snapshot(step)) }
}

pub fn surveyed(story: Story) -> Survey { Survey(Frozen.of(frames.of_story(story))) }

fn written_snapshot(words: Str) -> Snapshot {
  var snapshot = Snapshot { variables: Map(), objects: Map() }
  for word in words.words() {
    if word.cut(':') is (id, some(type_name)) {
      snapshot.objects.get_or_insert(id, empty_node()).type_name = type_name
      continue
    }

    (path, value) = written_assignment(word)
    if path.cut('.') is (id, some(name)) {
      snapshot.objects.get_or_insert(id, empty_node()).fields[name] = value
    } else {
      snapshot.variables[path] = value
    }
  }

  snapshot
}

fn written_assignment(word: Str) -> (Text, Value) {
  if word.cut('=') is (path, some(text)) { return (path, :literal(text)) }
  (path, some(id)) = word.cut('>') else panic("a word has a colon, = or >")
  (path, if id.is_empty() { :null } else { :pointer(id) })
}

fn empty_node() -> Object { Object { type_name: "Node", fields: Map() } }

// There are few ids and names, so that generated changes often meet.
pub type Id = a | b | c | d | e | f | g
pub type Name = next | left | right

pub type Change =
  | point(Id, Name, Id)
  | set_null(Id, Name)
  | set_number(Id, Name, u8)
  | remove_field(Id, Name)
  | retype(Id, Name)
  | hide_type(Id)
  | blank_type(Id)
  | free(Id)
  | hold(Name, Id)
  | release(Name)
  | end_step

pub fn generated(changes: [Change]) -> Story {
  var story = Story { title: "", snapshots: [] }
  var heap = Snapshot { variables: Map(), objects: Map() }
  for change in changes {
    match change {
      :point(id, name, target) => {
        object(edit heap, id).fields[name.name] = :pointer(target.name)
        _ = object(edit heap, target)
      }
      :set_null(id, name) => object(edit heap, id).fields[name.name] = :null
      :set_number(id, name, number) =>
        object(edit heap, id).fields[name.name] = :literal("{Int(number).pow(5)}")
      :remove_field(id, name) => object(edit heap, id).fields.swap_remove(name.name)
      :retype(id, name) => object(edit heap, id).type_name = name.name
      :hide_type(id) => object(edit heap, id).type_name = none
      :blank_type(id) => object(edit heap, id).type_name = ""
      :free(id) => heap.objects.swap_remove(id.name)
      :hold(name, id) => heap.variables[name.name] = :pointer(id.name)
      :release(name) => heap.variables.swap_remove(name.name)
      :end_step => story.snapshots.push(heap)
    }
  }

  story.snapshots.push(heap)
  story
}

fn object(edit heap: Snapshot, id: Id) -> edit Object {
  heap.objects.get_or_insert(id.name, empty_node())
}

// A list with payloads, and one with a header. Both lack `c.next`, which a step adds.
pub const with_payloads = "head>a a.data>p a.next>b b.data>q b.next>c c.data>r p:Item q:Item r:Item"
pub const with_header = "list>L L:List L.head>a L.tail>c a.next>b b.next>c"
