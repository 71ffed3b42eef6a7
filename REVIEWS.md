# Reviews

## 2027-01-07: an independent review

Tried, on the built program: lists, rings and trees as real debuggers list them (any order of objects
and fields, nulls left out, payloads of payloads), arrays that grow and shrink, odd text, 6,000
random sessions, up to 10,000 steps and 100,000 boxes, pipes, links, input that's cut short or
doubled, and a full standard output. Some pictures were looked at in a browser. No input caused a
panic, and no box moved. Below, `a.next>b` is a pointer, and `a.next>` is null.

### Bugs, worst first
All five have since been fixed.

1. **A field that's still there is shown as removed.** `"children": []` becomes
   `"children": [{"ref": "b"}]`. Only `children[0]` should be highlighted. The picture also has
   "children removed", struck out, and counts 2 changes. The same happens to a variable, and where
   `null` becomes an inline record.
2. **A tree's children are on the wrong sides.** README.md promises their own sides. A node that
   lists `right` before `left`, as Linux's `rb_node` does, is drawn mirrored. If null fields are left
   out, an only child is straight below its parent, whichever side it's on.
3. **A list is called a tree because of a field's name.** Three `Node`s have `next`, and a `data` that
   points to a `String`, whose own `data` points to a `char[]`. README.md says that types tell nodes
   from payloads, so it's a chain of 3. The program says "tree of 9". A header whose pointer is also
   named `data` does similar harm.
4. **Minutes of work for one snapshot.** A tree of 30,000 nodes with parent pointers took 108 s, and a
   list of 20,000 that each point to their owner took 104 s. 100,000 objects otherwise take 3 s.
5. **A doubly linked list runs backward if its last node is listed first.** Its nodes have `flink` and
   then `blink`. NOTES.md says that it runs along the first link field, but the head is on the right.

### For the owner to decide
The owner has since decided all but the last two. NOTES.md and README.md have the rules.

- **A later step can rename an earlier one.** A sound list with a header and payloads is "tree of 6" in
  step 1 if its last `next` points to a payload in step 2, and "graph of 4" if it points to the header.
  A bug report is likely to have such a pointer. Naming each step by itself would mend the name, but a
  node's family would then change from step to step.
- **A tree is a graph if its nodes have parent pointers or share a nil node,** or if a payload has a
  cycle of its own, as a doubly linked list does. It's then in layers, with no sides. That covers most
  libraries' search trees.
- **A pointer from outside isn't sharing.** `Add(Mul(x, y), n)` is a "tree of 5" even while a `Neg` that
  another variable holds also points to the `Mul`, since the `Neg` is taken for a header.
- **A doubly linked list with a null link keeps its name,** as long as the links the other way are whole.
  A ring whose `next` was cut is still a "ring", and so is a list whose first `prev` is its last node.
- **A header and a single node** are a "chain of 2", or with `head` and `tail` a "graph of 2", unless
  some step has two linked nodes.
- **An id that changes its type** isn't marked. If an address is freed and reused between two steps, the
  picture may say "0 changes".
- **Ids are compared as they're written.** `16`, `"0x10"` and `"0x0010"` are three objects, and `"0x0"`
  is dangling and not null. An object that the debugger didn't list is also called dangling. Ids or
  names that differ only in half of a surrogate pair are taken as the same.
- **An inline record with just a member named `ref`,** such as a reference count, is read as a pointer.
- **A run that's stopped or can't save** leaves its first pictures beside an earlier run's later ones.
- **Wide arrays give pictures that nobody can read.** One of 1,000 pointers is 176,000 pixels wide.

## 2027-01-07: a second review, after folding and gray boxes

Tried, on the built program: 5,000 random stories that free, reuse and retype objects, with and
without `--fold`. Their SVG was checked against a separate model of the values, highlights, gray
boxes, runs, places and arrows, and none differed or panicked. Also 6,000 search trees with
insertions, removals, rotations and leaks, one structure inside another, odd text and numbers, links,
pipes, input that's cut short, 10,000 steps, 100,000 objects and an array of a million items. Some
pictures were looked at in a browser. Pointers are written as above, and those left out are null.

### Bugs, worst first
All three have since been fixed.

1. **A later leak scrambles the picture of a sound tree or list.** All the objects are `Node`s. Step 1
   is `root>50 50.left>30 50.right>70 30.left>20`. In step 2, `50.left` is null, so 30 and 20 are
   leaked, and there are two new leaves, `70.left>60 70.right>80`.
   - Right: 30 is below 50 and to its left, since README.md and NOTES.md draw a tree from the top down
     with children on their own sides. That suits both steps, and it's what is drawn if 30 and 20 are
     freed instead.
   - Seen: in step 1, a "tree of 4", the left child 30 is in the root's own row, at the far right. The
     keys read 50, 70, 20, 30. It's the same if the leak and the insertions are separate steps.
   - A list suffers too. Step 1 is `head>a a.next>b b.next>c c.next>d`, and step 2 is
     `head>a a.next>d d.next>e e.next>f f.next>g b.next>c`. Step 1 should read a, b, c, d. It has a and
     d in one row, and b and c in the next.
2. **Payloads are taken for nodes if another structure has a field of the same name.** A tree is walked
   with a linked queue, in one snapshot. Three `Tree`s are `root>t0 t0.left>t1 t0.right>t2`, and each
   has a `data` that points to an `Item` of its own. Two `QNode`s are
   `queue>q0 q0.next>q1 q0.data>t1 q1.data>t2`.
   - Right: "chain of 2, tree of 3", which it says if the queue's field is called `item`. NOTES.md says
     that a node's fields that never lead to a node hold payloads, "even if a header or a payload has a
     field of the same name", and README.md that a pointer from outside a tree isn't sharing.
   - Seen: "graph of 8".
   - The two needn't be connected. The first review's bug 3, a list whose `data` leads to a `String` and
     then a `char[]`, is a "chain of 3" alone. Beside that queue and a tree with no payloads, it's a
     "tree of 9" again, and they're a "graph of 5".
3. **One wrong pointer turns a second's work into a minute and 9 GB.** One snapshot of 1.2 MB has a
   doubly linked list of 10,000 `Node`s, each of which also points to its `List` header. The sixth
   node's `prev` points to the ninth.
   - Right: a few seconds. README.md gives 4 for twice as many nodes with an owner, and with that `prev`
     mended, this list takes 0.6 s and 125 MB, for an SVG of 31 MB.
   - Seen: 59 s and 9.4 GB, for an SVG of 2 GB. With 5,000 nodes it's 7 s, 2.3 GB and 477 MB. With
     `--fold` it's quick.

### For the owner to decide
The owner has since accepted these as they are.

- **An iterator with a field named `next` makes a graph of its list.** Four `Node`s are a "graph of 5"
  while an `Iter`'s `next` points to the third, as in Java's lists. If the field is called `cur`, they're
  a "chain of 4". NOTES.md's rule for a node's type allows this.
- **A tree that keeps its children in list objects, as in Python, easily loses its name.** Seven `Node`s
  and their seven `list`s are a "tree of 14". With a `Cursor` object that points to an inner node, they're
  a "graph of 15". If a later step points one `Node` straight at another, the sound step names nothing.
- **A tree is drawn in a row if its largest step is a path.** Rotate the search tree 95, 79, 98 to the left,
  and insert 0. The first step's "tree of 3" then lies in one row, with its left child on the right.
- **`--fold` can hide a fault that's already there in the first step.** A doubly linked list with one
  wrong `prev` is a "graph of 2000" in a single box, with no sign of where it's broken.
- **`--fold` can hide all that a freed buffer held.** One that's allocated with `[7, 8, 9]` and then freed
  only ever shows `3 items`, even while it's new. README.md says that new objects are never folded,
  which doesn't go for their arrays.
- **A record with `ref` among other members is refused.** `{"ref": 1, "size": 8}` stops the whole story,
  with the message that `size` "isn't allowed here". README.md only warns of a record with just `ref`.
- **Nodes that all point to their owner are slow in large numbers,** as README.md warns. A sound list of
  50,000 took 17 s, and one of 100,000 took 93 s and 3.5 GB.

## 2027-01-07: a third review, of heaps with several structures

The code is as the second review found it, so its three bugs are still open. Tried, on the built
program: addresses and nodes that pass from one structure to another, trees that grow before they
break, lists of lists, smart pointers, Linux's lists, hash tables of 30,000 buckets, objects replaced
in each of 3,000 steps, duplicate keys, bad UTF-8, and joined or right-to-left text. Some pictures were
looked at in a browser. In 5,000 random stories of up to four types, nothing panicked, `--keep` kept
its objects, the printed lines didn't depend on the objects' order, and an object that points to its
own type had the shape that it has in its step alone. Pointers are written as above.

### Bugs, worst first
All four have since been fixed.

1. **A later wrong pointer mirrors a sound tree.** All the objects are `Tree`s. Step 1 is
   `root>50 50.right>70`. Step 2 adds `50.left>30`. Step 3 adds `30.left>20 70.right>80`, and the fault
   `80.left>50`.
   - Right: 30 is on the left and 70 on the right, as they are without the fault. NOTES.md says that a
     structure that's a tree in some steps is planned from its largest recognizable step, which is 2,
     and that a field named `left` or `right` goes to that side.
   - Seen: step 2 is a "tree of 3" with 70 on the left and 30 on the right.
   - Two steps are enough. Start with `root>50 50.left>30 50.right>70 30.right>40`, and add
     `70.left>60 70.right>80 80.left>50`. In step 1, the right child 40 is to the left of 30.
2. **An address that's reused in another structure wrecks the arrangement in every step.** Step 1 has
   five `Node`s, `q>a a.next>b b.next>c c.next>d d.next>e`, and three `Tree`s,
   `root>50 50.left>30 50.right>70`. In step 2, `q>b` and a is freed. In step 3, a new `Tree` has its
   address, as `malloc` would give it: `70.right>a`. No pointer ever joins the list and the tree.
   - Right: 50 is above 30 and 70, each on its own side, as README.md says, and as they are if the new
     leaf has another id. Only a has to keep its old place.
   - Seen: the tree is laid out as the rest of the list. From step 1 on, the rows are a, b, c, d and
     e, 50, 30, 70. It's the same without step 2, when a is retyped.
   - If the list is just a, b and c, it's the list that suffers. In step 1, b is in the first row, c in
     the second and a in the third.
3. **Two smart pointers make a tree of a list.** One snapshot has three `Node`s, `a.next>b b.next>c`,
   each with an `item` that points to a `String` of its own. A `Box<Node>` holds the list,
   `l>u u.ptr>a`, and a `Box<String>` holds a fourth string that has nothing to do with it,
   `n>w w.ptr>t`.
   - Right: the list is a chain of 3 in a row, as it is without w and t, or if w's field is called `p`.
     NOTES.md says that a node's fields that never lead to a node hold payloads.
   - Seen: "chain of 2, tree of 6", with the list running down and to the left. Unlike in the second
     review's bug 2, nothing shares a field's name with the list. It's a "tree of 6" even if both boxes
     are unreachable, u points to a fourth `Node`, and a variable holds the list.
4. **A sound list of lists is a graph or a tree if both use `next`.** One snapshot has two `Proc`s,
   `p>A A.next>B B.prev>A A.threads>x`, and three `Thread`s, `x.next>y y.next>z y.prev>x z.prev>y`.
   - Right: "2 chains", each in a row, as it is if the threads' fields are `tnext` and `tprev`. README.md
     says that types tell a list's nodes from its header and payloads, and no `next` or `prev` here
     leads from one type to the other.
   - Seen: "graph of 5", which is also what a broken doubly linked list is called. B and x share a row.
     Without the `prev` fields, it's a "tree of 5".

### For the owner to decide
The child beside its parent and the object that creeps have since been fixed, and the owner has
accepted the rest.

- **A sound Linux list is a graph if its head has another name.** A `Bus` with an inline `devices` of
  `next` and `prev`, in a circle with three `Dev`s that have them in `node`, is a "graph of 4". If both
  are called `node`, it's a "ring of 4".
- **Two lists become one arrangement if a node ever moves between them.** If a task moves from a chain
  of 5 to a ring of 4, all nine stand in one loop, and the chain reads from right to left.
- **A child can be drawn beside its parent.** Remove 30 from the search tree 50, 30, 70, 20, and then
  insert 80. In the first step, 20 is in the row of its parent 30. A row lower would suit every step.
- **An object that's replaced in every step creeps across the picture.** If the middle node of three gets
  a new string in each of 100 steps, the pictures are 2,744 pixels wide, even with `--fold`, though two
  places would do. With 40 steps, its first string is already nearer to the node before it.
- **A variable's array can be out of order.** A short item fills a gap in an earlier row, so six strings
  of mixed lengths read `words[0]`, `[1]`, `[3]`, `[2]`, `[4]`, `[5]`.
- **A shadowed variable stops the whole story.** Two named `i` in one snapshot give "the input has a
  duplicate key in an object", which names neither the key nor the step.
