# Memory Snapshot Storyboard

This command turns a debugger's snapshots of memory into pictures that you can attach to a bug report.
You give it the variables and objects at each step of a program, and it draws them as boxes and
pointers, in one SVG file for each step. It recognizes chains, rings and trees, and it plans the space
for all the steps at once, so an object never moves from one picture to the next.

## A first example

Build the program, and give it two snapshots. In this story, `pop()` forgets to free its node.

```sh
stet build
tmp/main --out tmp/pop <<'END'
{
  "title": "pop() leaks a node",
  "snapshots": [
    {
      "label": "before pop()",
      "variables": {"top": {"ref": "0x10"}, "size": 2},
      "objects": [
        {"id": "0x10", "type": "Node", "fields": {"value": "a", "next": {"ref": "0x20"}}},
        {"id": "0x20", "type": "Node", "fields": {"value": "b", "next": null}}
      ]
    },
    {
      "label": "after pop()",
      "variables": {"top": {"ref": "0x20"}, "size": 1},
      "objects": [
        {"id": "0x10", "type": "Node", "fields": {"value": "a", "next": null}},
        {"id": "0x20", "type": "Node", "fields": {"value": "b", "next": null}}
      ]
    }
  ]
}
END
```

It saves two pictures in tmp/pop, which any browser can open, and prints a line about each:

```text
step-001.svg: chain of 2; 0 changes
step-002.svg: 3 changes, 1 unreachable
```

To read the snapshots from a file, name it, as in `tmp/main examples/reverse.json --out tmp/reverse`.
The folder examples/ has a tree, a ring and a queue too.

Pictures of the same name are replaced. Any others from an earlier run are kept, with a warning. The
command exits with 1 for a mistake in the snapshots, and with 2 for a wrong option or a file that
can't be read, and it saves nothing then. It exits with 3 if it can't save.

## Writing the snapshots

- Only `snapshots` and each object's `id` are required. An id is a string or a number, and names the
  same object in every snapshot. Each snapshot lists all the objects that exist at that step.
- `{"ref": ID}` is a pointer, and `null` is a null one.
- Numbers, strings and booleans are plain values. An array or an inline record becomes a field for
  each part, such as `children[0]` or `origin.x`.
- Give objects their types, so that a list's header and payloads can be told from its nodes. An object
  with no type, or an empty one, is shown as `object`.

## Reading the pictures

- A field or a variable that changed since the step before is yellow, and its arrow is orange.
- An object that the step before didn't have says `new`.
- An object that no variable leads to is red and dashed, and says `unreachable`.
- A pointer to an id that the snapshot doesn't list is shown as dangling.
- An object whose type has changed, as when an address is reused, is counted as retyped. Its type is
  yellow, and it says what it was.
- An object that has just been freed is shown one last time where it stood, as a gray box marked
  `freed`, with the values that it last held. The last step of examples/tree.json has one.

Linked objects are named and arranged by their shape:

| Shape | What it is | How it's arranged |
|-|-|-|
| chain | A singly linked list, or a doubly linked one in which every link has a partner that comes back. | It's in rows, from left to right. |
| ring | Such a list that returns to its start. | It's in a loop, which winds back and forth if it's large. |
| tree | A structure with one root, no sharing and no cycle. | It runs from the top down, with children on their own sides. |
| graph | Anything else. | It's in layers, though a broken doubly linked list can keep its rows or loop. |

A list's header is drawn above it, and each payload below its node. Each step names the shapes that
it has, so a stray pointer only renames its own step. But a structure has one arrangement for the
whole story, which suits its sound steps even if it later grows, leaks or gains a cycle. Where steps
really disagree, as after a rotation or a reversal, the largest recognizable step decides. An object
that's replaced in every step takes turns in two places, since its gray box is still in one of them.

## Folding a large heap

With `--fold`, what never changes is folded away, so that one change in a list of 300, a search tree
of 200 or an array of 500 fits in a bug report.

```sh
tmp/main examples/queue.json --fold --out tmp/queue
```

```text
step-001.svg: chain of 16; 0 changes; folded 12 objects into 2 boxes, 15 items into 2 lines
step-002.svg: 2 chains; 2 changes, 2 unreachable; folded 12 objects into 2 boxes, 15 items into 2 lines
```

- Three or more connected objects that nothing happens to become a *fold*, which is a stack of boxes
  that says `7 objects` and counts them by type. It stands where they would, and is red and dashed
  while they're unreachable. A pointer into it still shows its object's id.
- Three or more array items in a row that never change become a *run*, which is one line such as
  `done[7..15]`, with the value `9 items`. A gray box keeps its runs.
- An object isn't folded if it changes in any step, if a pointer comes to it or leaves it, or if a
  variable points to it from outside an array. **New objects are never folded, however many there
  are,** so start the snapshots after a large structure has been built.
- `--keep ID` gives an object its own box too, and may be repeated. It's a wrong option without
  `--fold`, or with an id that no snapshot lists.

Shapes, colors and the heading's counts still come from the whole heap. NOTES.md has the exact rules
for folding, and for all the rest.

## Limits

These are known, and have been accepted.

**Some input is refused, or is read in a way that you may not expect.**
- Ids are compared as they're written. `16`, `"0x10"` and `"0x0010"` are different ids, and `"0x0"`
  isn't null.
- A record with just a `ref` member is a pointer, even if it's meant as a reference count. A record
  with `ref` among other members is refused.
- Two variables of one name in a snapshot are refused, as when one shadows the other.

**Some structures get a name that you may not expect.**
- If fields of a link's name join two types, the nodes are guessed from the fields' names. A list of
  four is a "graph of 5" while an iterator's `next` points to its third node. With `cur`, it's a
  "chain of 4".
- A Linux list is a graph if its head's field has another name than its nodes' field, as with
  `devices.next` and `node.next`.
- A Python tree, which keeps its children in list objects, is a graph while a cursor object points to
  an inner node.
- A pointer from outside a tree isn't sharing.

**Some boxes stand where you may not expect them.**
- Lists that trade a node share one arrangement.
- A rotated tree may lie in a row, if its largest step is a path.
- A reused address keeps its old place, so that one box may be far from its new structure. A node that's
  replaced from a pool of four addresses takes four places.
- Leaked, half-linked nodes that pass for a tree can put a doubly linked list out of order.
- A node that's inserted just above a replaced one can start the turns again in two new places.

**Folding can hide too much, or too little.**
- `--fold` can hide a fault that's there from step 1, since nothing about it changes. It can also hide
  the items of a new object's arrays.
- A folded tree still takes a row for each level that's shown. Inserting a leaf or changing a key
  usually fits in 1600 by 1000, but removing an inner node may take six or seven rows, and 1,200 pixels.

**A large heap takes time and memory.** A snapshot of 100,000 objects takes about 3 seconds and 300 to
550 MB. Thousands of arrows across the whole picture take longer, so 20,000 nodes that all point to one
owner take about 4 seconds. With `--fold`, 100,000 objects take about half as long if most of them fold.
If few do, it takes about as long as drawing them, or up to a third longer if each has a short run of its
own. Replacing 100,000 objects with as many new ones takes about 3 seconds and up to 1 GB.

## What's proved, and what's only tested

`stet prove` checks the proofs, which hold for every input. They start at the snapshots, once those
have been read, and stop at what's handed to the code that writes the SVG. So reading the JSON, the
command line, the choice of each arrangement and the drawing itself are only tested. It isn't proved
that the program finishes without a panic. Lookups, indexes and sums are checked as it runs, and so is
the rule that no box is given two spots.

**Changes.** It's proved that, before any folding, each step has every object once, with its fields'
values and its type, or `object` if it has none. A field or a variable is marked as changed exactly if it
was added, removed or given another value since the step before, and an array or an inline record is
marked part by part. A pointer is marked as dangling exactly if the snapshot doesn't list its id. An
object is new exactly if the step before didn't have it, and none of its fields is changed then. Nothing
is new or changed in the first step. The words and highlights that show all this are only tested, and so
are the counts in the heading.

**Retyped objects.** It's proved that an object is marked with its former type exactly if this step and
the one before both give it a type that isn't empty, and the two differ. The highlight, the words and
the count are only tested.

**Unreachable objects.** It's proved that an object is marked exactly when no trail of pointers leads to
it from a variable. Drawing the mark is only tested.

**Freed objects.** It's proved that a step has a gray box for exactly the objects that the step before
had and it doesn't. The box has the type, fields and values of the step before, apart from those in a
run. None of its lines is marked as changed or dangling, and no arrow is planned from it. It's only
tested that the box is gray, says `freed` and is in no structure, and that no arrow ends at it. The same
goes for the order of its fields, its runs, the count in the heading and the key.

**Places.** It's proved that the rectangle for a box has the same corner and width in every step, even
when it's gray. In each step, no two rectangles cover or touch each other, and all are inside the area
that's set aside for boxes. It's only tested that each box is drawn once, in its rectangle and with its
words inside, and that the area is at the same place in every picture.

**Trees.** It's proved that if a step calls something a tree, no two of its nodes' fields point to the
same object, and no path of pointers leads from a node back to itself. Which objects count as its nodes
is guessed from their types and field names, and is only tested. It's also only tested that a type whose
links keep to itself stands alone, and that every chain, ring and tree is found, named and colored.

**Doubly linked lists.** It's proved that if a step calls something a chain or a ring, and its nodes of
one type link by more than one field, then every link has a partner that comes back by another field.
Which pointers count as links is only tested. It's also only tested that a sound list is called a chain
or a ring, that a broken one keeps its row or loop, and that a list of mixed types needs partners too
if its links use two fields and some node has both.

**Arrows.** It's proved that each pointer that's shown has an arrow planned to its object, or to that
object's fold, unless it dangles or is in a gray box. Any other arrow starts at a fold or a run, and
it's only tested that those lead to the right boxes. It's also only tested that an arrow is drawn just
once, runs from its field to its target and crosses no box, and that it only runs on top of arrows to
the same box, or from the same fold or run.

**Folding.** It's proved that every changed field or variable and every dangling pointer is kept, with
its value and its mark. A new or retyped object keeps its own box and its mark, though runs may hide its
arrays' values, and nothing else gains a mark. Each object has either its own box or one fold, the same
in every step, and a fold is marked unreachable exactly when each of its objects is. Folding spares the
objects that it's told to keep, and without `--fold` nothing is folded. It's only tested that anything
is folded at all, and which objects and items are. It's also only tested that unchanged fields and
variables outside a run are still shown, and that the ids from `--keep` are passed on. The same goes
for a fold's counts, color and place, a run's name and count, and the ending of the printed line.

## How it's tested

`stet test --scripts` runs all the tests.

- Many parse the finished SVG, and compare every box, value, mark, tooltip and arrow with the snapshots
  (src/rules.tests and src/contents.tests). They do so for generated heaps of a few objects, for every
  way to join three nodes by five pointers, and for generated sessions of up to 70 nodes with arrays,
  inline records and long text. They also try boxes with dozens of pointers, and queues that reuse
  their places for up to 40 steps.
- Folded pictures of such sessions, with long and nested arrays added, are compared with the whole ones
  and with a slow model of the rules (src/comparisons.tests and src/models.tests).
- Generated stories check that lists and trees stay in order, folded or not, while they grow, leak, gain
  a cycle, reuse an address or have a node replaced (src/growth.tests). Others check that a doubly
  linked list keeps its places wherever the links one way point, and that a replaced object takes two.
- Other tests check that each step is named as it is alone, and that a link which strays to a header or
  a payload leaves the boxes in their rows and order. They also check that search trees and doubly
  linked lists are in order however they're listed, and that the style sheet sets each mark apart.
- The scripts in test/ run the built program on up to 100,000 objects. They only count shapes, boxes and
  arrows, and check the boxes' corners and the pictures' sizes.

No test renders a picture, so the widths of letters are assumed.
