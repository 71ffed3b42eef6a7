import ./stories
import ./summary

// What the command prints about each step.
fn described(steps: [Str]) -> List<Text> {
  board = Storyboard(stories.written(steps))
  List.filled_by(steps.size, step => summary.describe(board.frames[step], board.structures[step]))
}

// Each of these lacks one field, which a step makes null or points astray.
const with_payloads = "head>a a.data>p a.next>b b.data>q b.next>c c.data>r p:Item q:Item r:Item"
const with_header = "list>L L:List L.head>a L.tail>c a.next>b b.next>c"

const with_keys =
  "root>a a.key>p a.left>b a.right>c b.key>q b.left> b.right> c.key>r c.right> p:Str q:Str r:Str"

test "a stray pointer to a payload or a header only renames its own step" {
  sound = "{with_payloads} c.next>"
  expect described([sound, "{with_payloads} c.next>p", sound])
    == ["chain of 3; 0 changes", "graph of 6; 1 change", "chain of 3; 1 change"]
  expect described(["{with_header} c.next>L", "{with_header} c.next>"])
    == ["graph of 4; 0 changes", "chain of 3; 1 change"]
  expect described(["{with_keys} c.left>", "{with_keys} c.left>p"])
    == ["tree of 3; 0 changes", "graph of 6; 1 change"]
}

const one_node = "list>L L:List L.head>a L.tail>a a.next>"
const two_nodes = "list>L L:List L.head>a L.tail>b a.next>b b.next>"

test "a header with one node stays unnamed if the list later grows" {
  expect described([one_node, two_nodes]) == ["0 changes", "chain of 2; 2 changes, 1 new"]
}
