// Each step is named as it would be alone, unless it has too little to go on.
import ./boards { described }
import ./sessions
import ./stories

// The shape and the members of each structure in which the step links two objects of one type.
fn evident_structures(board: Storyboard, step: Int) -> List<(Text, List<Text>)> {
  cards = board.frames[step].cards
  board.structures[step]
    .filter(structure => structure.links.any((id, links) => {
      links.any(link => cards[link.target].type_name == cards[id].type_name)
    }))
    .map(structure => (copy structure.shape.name, structure.links.keys()))
}

fn expect_named_as_alone(story: Story) {
  board = Storyboard(story)
  for step, snapshot in story.snapshots {
    alone = Storyboard(Story { title: "", snapshots: [snapshot] })
    expect evident_structures(board, step) == evident_structures(alone, 0)
  }
}

test "a link to a payload doesn't make a tree of an earlier chain" {
  first = "c.next>d d.right>e e:Leaf"
  expect_named_as_alone(stories.written([first, "{first} d.left>e f.left>c"]))
}

test "each step of a small heap is named as it is alone" (changes: List<stories.Change>) {
  expect_named_as_alone(stories.generated(changes))
}

test "each step of a session is named as it is alone, in either order" (recipe: sessions.Recipe) {
  snapshots = sessions.generated(recipe).map(heap => heap.snapshot())
  expect_named_as_alone(Story { title: "", snapshots })
  expect_named_as_alone(Story { title: "", snapshots: snapshots.reversed() })
}

const one_node = "list>L L:List L.head>a L.tail>a a.next>"
const two_nodes = "list>L L:List L.head>a L.tail>b a.next>b b.next>"

test "a header with one node stays unnamed if the list later grows" {
  expect described([one_node, two_nodes]) == ["0 changes", "chain of 2; 2 changes, 1 new"]
}

test "a header with one node stays unnamed if the list grows, and then breaks" {
  expect described([one_node, two_nodes, "{two_nodes} b.next>L"])
    == ["0 changes", "chain of 2; 2 changes, 1 new", "graph of 3; 1 change"]
}

test "a lone node's stray pointer is still shown up, as it is alone" {
  expect described([two_nodes, "list>L L:List L.head>a L.tail>a a.next>L"])[1]
    == "graph of 2; 2 changes, 1 freed"
}
