# Reviews

## 2027-01-07: an independent review

Tried, on the built program: lists, rings and trees as real debuggers list them (any order of objects
and fields, nulls left out, payloads of payloads), arrays that grow and shrink, odd text, 6,000
random sessions, up to 10,000 steps and 100,000 boxes, pipes, links, input that's cut short or
doubled, and a full standard output. Some pictures were looked at in a browser. No input caused a
panic, and no box moved. Below, `a.next>b` is a pointer, and `a.next>` is null.

### Bugs, worst first
All five have since been fixed.

1. **A field that's still there is shown as removed.** `"children": []` becomes
   `"children": [{"ref": "b"}]`. Only `children[0]` should be highlighted. The picture also has
   "children removed", struck out, and counts 2 changes. The same happens to a variable, and where
   `null` becomes an inline record.
2. **A tree's children are on the wrong sides.** README.md promises their own sides. A node that
   lists `right` before `left`, as Linux's `rb_node` does, is drawn mirrored. If null fields are left
   out, an only child is straight below its parent, whichever side it's on.
3. **A list is called a tree because of a field's name.** Three `Node`s have `next`, and a `data` that
   points to a `String`, whose own `data` points to a `char[]`. README.md says that types tell nodes
   from payloads, so it's a chain of 3. The program says "tree of 9". A header whose pointer is also
   named `data` does similar harm.
4. **Minutes of work for one snapshot.** A tree of 30,000 nodes with parent pointers took 108 s, and a
   list of 20,000 that each point to their owner took 104 s. 100,000 objects otherwise take 3 s.
5. **A doubly linked list runs backward if its last node is listed first.** Its nodes have `flink` and
   then `blink`. NOTES.md says that it runs along the first link field, but the head is on the right.

### For the owner to decide
The owner has since decided all but the last two. NOTES.md and README.md have the rules.

- **A later step can rename an earlier one.** A sound list with a header and payloads is "tree of 6" in
  step 1 if its last `next` points to a payload in step 2, and "graph of 4" if it points to the header.
  A bug report is likely to have such a pointer. Naming each step by itself would mend the name, but a
  node's family would then change from step to step.
- **A tree is a graph if its nodes have parent pointers or share a nil node,** or if a payload has a
  cycle of its own, as a doubly linked list does. It's then in layers, with no sides. That covers most
  libraries' search trees.
- **A pointer from outside isn't sharing.** `Add(Mul(x, y), n)` is a "tree of 5" even while a `Neg` that
  another variable holds also points to the `Mul`, since the `Neg` is taken for a header.
- **A doubly linked list with a null link keeps its name,** as long as the links the other way are whole.
  A ring whose `next` was cut is still a "ring", and so is a list whose first `prev` is its last node.
- **A header and a single node** are a "chain of 2", or with `head` and `tail` a "graph of 2", unless
  some step has two linked nodes.
- **An id that changes its type** isn't marked. If an address is freed and reused between two steps, the
  picture may say "0 changes".
- **Ids are compared as they're written.** `16`, `"0x10"` and `"0x0010"` are three objects, and `"0x0"`
  is dangling and not null. An object that the debugger didn't list is also called dangling. Ids or
  names that differ only in half of a surrogate pair are taken as the same.
- **An inline record with just a member named `ref`,** such as a reference count, is read as a pointer.
- **A run that's stopped or can't save** leaves its first pictures beside an earlier run's later ones.
- **Wide arrays give pictures that nobody can read.** One of 1,000 pointers is 176,000 pixels wide.
