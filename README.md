# Memory Snapshot Storyboard

Draws successive debugger snapshots as boxes and pointers, in one SVG for each step, to attach to a
bug report. It recognizes chains, rings and trees, and plans the space for all the steps at once, so
an object never moves. Changed fields are yellow and their arrows orange. Objects that no variable
leads to are red and dashed. An object whose type has changed, as when an address is reused, has its
type in yellow, says what it was, and is counted as retyped.

In the step where an object is freed, it's shown one last time where it stood, as a gray box marked
`freed`, with the values that it last held. It has no arrows, and pointers to it are dangling. The last
step of examples/tree.json has one.

## Running it

    stet build
    tmp/main examples/reverse.json --out tmp/reverse

That saves the pictures in tmp/reverse, and prints a line about each:

    step-001.svg: chain of 4; 0 changes
    step-002.svg: chain of 3; 4 changes
    step-003.svg: 2 chains; 4 changes
    step-004.svg: 2 chains; 4 changes, 2 unreachable

examples/ has a tree and a ring too. With no file, it reads standard input. It exits with 1 for a
mistake in the snapshots, 2 for a wrong option or a file that can't be read, and 3 if it can't save.

## Folding a large heap

With `--fold`, what never changes is folded away, so that one change in a list of 300, a search tree
of 200 or an array of 500 fits in a bug report:

    tmp/main examples/queue.json --fold --out tmp/queue

    step-001.svg: chain of 16; 0 changes; folded 12 objects into 2 boxes, 15 items into 2 lines
    step-002.svg: 2 chains; 2 changes, 2 unreachable; folded 12 objects into 2 boxes, 15 items into 2 lines

- Three or more connected objects that nothing happens to become a *fold*: a stack of boxes that says
  `7 objects`, and counts them by type. It stands where they would, and is red and dashed while
  they're unreachable. A pointer into it still shows its object's id.
- Three or more array items in a row that never change become a *run*: one line such as `done[7..15]`,
  with the value `9 items`. A gray box keeps its runs, though the printed line doesn't count them.
- An object isn't folded if it changes in any step, if a pointer comes to it or leaves it, or if a
  variable points to it from outside an array. **New objects are never folded, however many there
  are,** so start the snapshots after a large structure has been built.
- `--keep ID` gives an object its own box too, and may be repeated. Without `--fold`, or with an id that
  no snapshot lists, it exits with 2 and saves nothing.

Shapes, colors and the heading's counts still come from the whole heap. NOTES.md has the exact rules.

## The snapshots

```json
{
  "title": "pop() leaks a node",
  "snapshots": [
    {
      "label": "before pop()",
      "variables": {"top": {"ref": "0x10"}, "size": 1},
      "objects": [{"id": "0x10", "type": "Node", "fields": {"value": "a", "next": null}}]
    },
    {
      "label": "after pop()",
      "variables": {"top": null, "size": 0},
      "objects": [{"id": "0x10", "type": "Node", "fields": {"value": "a", "next": null}}]
    }
  ]
}
```

- Only `snapshots` and each object's `id` are required. An id is a string or a number, and names the
  same object in every snapshot. Each snapshot lists all the objects that exist at that step.
- `{"ref": ID}` is a pointer, and `null` a null one. A pointer to an id that the snapshot doesn't
  list is shown as dangling.
- Numbers, strings and booleans are plain values. An array or an inline record becomes a field for
  each part, such as `children[0]` or `origin.x`.

## The shapes

| Shape | What it is | How it's arranged |
|-|-|-|
| chain | a singly linked list, or a doubly linked one with a partner for every link | in rows, from left to right |
| ring | such a list that returns to its start | in a loop, which is folded if it's large |
| tree | one root, no sharing and no cycle | from the top down, with children on their own sides |
| graph | anything else | in layers, though a doubly linked list keeps its rows or loop while the links one way are whole |

A structure has one arrangement for the whole story, which suits its sound steps even if it later grows,
leaks or gains a cycle. Where steps really disagree, as after a rotation or a reversal, the largest
recognizable step decides. An object that's replaced in every step takes turns in two places, since its
gray box is still in one of them.

Give objects their types, so that a list's header and payloads can be told from its nodes. The
header is then drawn above the list, and each payload below its node. A step that links two objects
of one type names their structure as it would alone, so a stray pointer only renames its own step.

If a type points to itself in a step, and no field with the name of one of those links joins it to
another type there, its structures hold that type alone. So a tree and a queue may both have a `data`.

## Limits

- If a link's name does join two types, the nodes are guessed from the fields' names. A list of four is
  a "graph of 5" while an iterator's `next` points to its third node. With `cur`, it's a "chain of 4".
- A reused address keeps its old place, so that one box may be far from its new structure. A node that's
  replaced from a pool of four addresses takes four places.
- A pointer from outside a tree isn't sharing.
- Ids are compared as they're written. `16`, `"0x10"` and `"0x0010"` are different ids, and `"0x0"`
  isn't null.
- A record with just a `ref` member is a pointer, even if it's meant as a reference count.
- A folded tree still takes a row for each level that's shown. Inserting a leaf or changing a key
  usually fits in 1600 by 1000, but removing an inner node may take six or seven rows, and 1,200 pixels.

## What's proved, and what's tested

The proofs start at the snapshots, once they've been read, and stop at what's handed to the code that
writes the SVG. For every input:

| Proved | Only tested |
|-|-|
| **Changes.** Before any folding, each step has every object once, with its fields' values and its type, or `object` if that's missing or empty. A field or a variable is marked exactly if it was added, removed or given another value since the step before. An array or an inline record is marked part by part. An object is new exactly if the step before didn't have it, and none of its fields is marked then. Nothing is new or changed in the first step. | The words and highlights that show this, and the counts in the heading. |
| **Retyped objects.** An object is marked with its former type exactly if this step and the one before both give it a type that isn't empty, and the two differ. | The highlight, the words and the count that show this, and reading a missing type from the JSON. |
| **Unreachable objects.** An object is marked exactly when no trail of pointers leads to it from a variable. | That the mark is drawn. |
| **Freed objects.** A step has a gray box for exactly the objects that the step before had and it doesn't. The box has the type, fields and values of the step before, apart from those in a run with `--fold`. None of its lines is marked as changed or dangling, and no arrow is planned from it. | That it's drawn gray, says `freed` and is in no structure, the order of its fields, its runs, and that no arrow ends at it. The count in the heading, and the key. |
| **Places.** The rectangle for a box has the same corner and width in every step, even when it's gray. In each step, no two of them cover or touch each other, and all are inside the area that's set aside for boxes. | That each box is drawn once, in that rectangle, with its words inside it, and that the area is at the same place in every picture. |
| **Trees.** If a step calls something a tree, no two of its nodes' fields point to the same object, and no path of pointers leads from a node back to itself. An object outside the tree may still point to one of its nodes. | Which objects count as its nodes, which is guessed from their types and field names, and that a type whose links keep to itself stands alone. That every chain, ring and tree is found, and is named and colored as one. |
| **Doubly linked lists.** If a step calls something a chain or a ring, and its nodes of one type link by more than one field, every link has a partner that comes back by another field. | Which pointers count as links. That a sound list is called a chain or a ring, and a broken one keeps its row or loop. That a list of mixed types needs partners too, if its links use two fields and some node has both. |
| **Arrows.** Each pointer that's shown has an arrow planned to its object, or to that object's fold, unless it dangles or is in a gray box. Any other arrow starts at a fold or a run. | That a fold or a run has arrows to the right boxes. That just one arrow is drawn, and that it runs from its field to its target, crosses no box, and only runs on top of arrows to the same box, or from the same fold or run. |
| **Folding.** Every changed field or variable and every dangling pointer is kept, with its value and its mark. A new or retyped object keeps its own box and its mark, though runs may hide its arrays' values. Nothing else gains a mark. Each object has either its own box or one fold, the same in every step. A fold is marked unreachable exactly when each of its objects is. Folding spares the objects that it's told to keep, and without `--fold` nothing is folded. | That anything is folded at all, and which objects and items are. That unchanged fields and variables outside a run are still shown, and that the ids from `--keep` are passed on. A fold's counts, color and place, a run's name and count, and the ending of the printed line. |

Reading the JSON, the arrangements and the command line are only tested too. It isn't proved that
the program finishes without a panic: lookups, indexes and sums are checked as it runs, and so is
the rule that no box is given two spots.

The tests parse the finished SVG, and compare it with the snapshots (src/rules.tests and
src/contents.tests). They look at every box, value, mark, tooltip and arrow, on:
- generated heaps of a few objects, and every way to join three nodes by five pointers
- generated sessions that are read from JSON, with lists, rings, trees and graphs of up to 70 nodes,
  arrays, inline records and long text
- boxes with dozens of pointers, and queues that reuse their places for up to 40 steps

Folded pictures of such sessions, with long and nested arrays added, are compared with the whole ones
and with a slow model of the rules (src/comparisons.tests and src/models.tests).

Generated stories check that lists and trees stay in order, folded or not, while they grow, leak, gain
a cycle, reuse an address or have a node replaced (src/growth.tests). Others check that a doubly linked
list keeps its places wherever the links one way point, and that a replaced object takes two.

Other tests check that each step is named as it is alone, that a link which strays to a header or a
payload leaves the boxes in their rows and order, that search trees and doubly linked lists are in
order however they're listed, and that the style sheet sets each mark apart. None renders a picture,
so the widths of letters are assumed. Structures of 30,000 nodes only have their shapes, boxes and
arrows counted. A list of 100,000 is freed too, to count its gray boxes and check their places.

A snapshot of 100,000 objects takes about 3 seconds and 400 MB. Thousands of arrows across the whole
picture take longer: 20,000 nodes that all point to one owner take about 4 seconds. With `--fold`,
100,000 objects take about half as long if most of them fold. If few do, it takes about as long as
drawing them, or up to a third longer if each has a short run of its own. Gray boxes take time and
memory too: replacing 100,000 objects with as many new ones takes about 3 seconds and up to 900 MB.
