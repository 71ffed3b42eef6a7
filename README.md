# Memory Snapshot Storyboard

Draws successive debugger snapshots as boxes and pointers, in one SVG for each step, to attach to a
bug report. It recognizes chains, rings and trees, and plans the space for all the steps at once, so
an object never moves. Changed fields are yellow and their arrows orange. Objects that no variable
leads to are red and dashed.

## Running it

    stet build
    tmp/main examples/reverse.json --out tmp/reverse

That saves the pictures in tmp/reverse, and prints a line about each:

    step-001.svg: chain of 4; 0 changes
    step-002.svg: chain of 3; 4 changes
    step-003.svg: 2 chains; 4 changes
    step-004.svg: 2 chains; 4 changes, 2 unreachable

examples/ has a tree and a ring too. With no file, it reads standard input. It exits with 1 for a
mistake in the snapshots, 2 for a wrong option or a file that can't be read, and 3 if it can't save.

## The snapshots

```json
{
  "title": "pop() leaks a node",
  "snapshots": [
    {
      "label": "before pop()",
      "variables": {"top": {"ref": "0x10"}, "size": 1},
      "objects": [{"id": "0x10", "type": "Node", "fields": {"value": "a", "next": null}}]
    },
    {
      "label": "after pop()",
      "variables": {"top": null, "size": 0},
      "objects": [{"id": "0x10", "type": "Node", "fields": {"value": "a", "next": null}}]
    }
  ]
}
```

- Only `snapshots` and each object's `id` are required. An id is a string or a number, and names the
  same object in every snapshot. Each snapshot lists all the objects that exist at that step.
- `{"ref": ID}` is a pointer, and `null` a null one. A pointer to an id that the snapshot doesn't
  list is shown as dangling.
- Numbers, strings and booleans are plain values. An array or an inline record becomes a field for
  each part, such as `children[0]` or `origin.x`.

## The shapes

| Shape | What it is | How it's arranged |
|-|-|-|
| chain | a singly or doubly linked list | in rows, from left to right |
| ring | such a list that returns to its start | in a loop, which is folded if it's large |
| tree | one root, no sharing and no cycle | from the top down, with children on their own sides |
| graph | anything else | in layers |

Give objects their types, so that a list's header and payloads can be told from its nodes. The
header is then drawn above the list, and each payload below its node.

## What's proved, and what's tested

Proved, for every input:
- Comparing two snapshots gives one entry for each object. It marks a field or a variable as changed
  exactly if it was added, removed or given another value. No field of a new object is marked.
- That comparison never marks an object as unreachable if a variable leads to it.
- A structure only passes the test for a tree if no two of its pointers have the same target, and no
  path leads from a member back to itself.
- No two spots in a row of the plan overlap in a step that's planned for both. A box's corner and
  width are worked out from its one spot, and don't depend on the step.

Only tested, mostly on generated stories and by reading the finished SVG:
- The picture shows what was worked out: each object once, in its place, clear of the other boxes,
  and with exactly the changed fields highlighted.
- Every object that no variable leads to is marked.
- Only structures that pass that test are called trees, and chains, rings and trees are all found.
- Each pointer has one arrow, from its field to its target. It crosses no box, and only runs on top
  of arrows to the same object.
- Reading the JSON, the arrangements and the command line.

A snapshot of 100,000 objects takes about 3 seconds and 400 MB. Thousands of arrows across the whole
picture take longer: 10,000 nodes that all point to one owner take about 25 seconds.
