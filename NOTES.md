# Notes

## Open questions about the spec
The first review left these two for the owner, who hasn't decided them. Both are as it found them.
- Should a run that's stopped, or can't save, leave its first pictures beside an earlier run's later ones?
- Should a wide array wrap? One of 1,000 pointers makes a picture that's too wide to read.

## Rules that must always hold
1. An object stays in the same place for as long as it exists.
2. Every object is drawn once in a frame, however many pointers share it, and no box covers another.
   It has either its own box or one fold, the same in every step.
3. Nothing with sharing or a cycle is called a tree.
4. Every field that changed since the previous step is highlighted, and no other field is.
5. An object is marked unreachable exactly when no variable leads to it, and a fold exactly when its
   objects are.
6. Every arrow goes from its field to the object that the field points to, or to that object's fold,
   and through no box. A fold or a run has one arrow to each box that it points to, though a fold has
   none to itself.
7. A step that links two objects of one type names their structure as it would alone.
8. A doubly linked chain or ring has a partner for every link.
9. An object is marked as retyped exactly when its type differs from the step before's, both being
   given. An empty type isn't given.
10. Folding hides no change: every highlight, dangling pointer and new or retyped object is still
    shown.
11. A picture has a gray box for exactly the objects that its heading counts as freed. The box stands
    where its object did, and shows what that last held. Nothing in it is highlighted, and no arrow
    starts or ends at it.
12. A closed type is never counted in another type's structure. A type is *closed* in a step if its
    links keep to itself: it points to itself, and no field with the name of one of those links joins
    it to another type there, in either direction. An array's indexes aren't part of a name.
13. Growing, leaking or gaining a cycle later never puts a sound tree's child beside its parent or on
    the wrong side, or a sound list out of order. README.md's limits have the one accepted exception.
14. An object that's replaced by a fresh id in every step takes two places, however many steps there
    are. README.md's limits have the one accepted exception.

## Other rules that a user would notice
Reading the snapshots, and saving:
- An object may be listed twice in a snapshot, but listings that disagree are refused. So are
  unknown members, an empty id, an empty list of snapshots and JSON that nests more than 100 levels
  deep.
- A type that's really called `object` counts as given.
- Values are compared as they're written, so 1 and 1.0 differ. The order of fields doesn't matter.

What a box shows:
- A field or a variable that disappears is shown once more, struck out and highlighted.
- An array or an inline record has a line of its own only if it's empty. So when `[]` gets an item,
  just that item is highlighted.
- A pointer hasn't changed just because its target was freed. It dangles, and has no arrow.
- A retyped object isn't new, and has its fields compared by name. It's counted after the freed and
  before the unreachable, and not among the changes.
- A gray box has its object's type, id and fields, but none of the last step's marks, and no line for
  a removed field. Its pointers read `→ id`, and keep nothing reachable. It's in no structure, and
  isn't marked unreachable. The key under every picture explains it, but only if some step frees one.
- Text of more than 40 columns in a box, or 100 in the heading, loses its middle. A tooltip has it all.
- A character that can't be printed, such as a line break in an id, is shown as U+FFFD.

Which objects are a structure, and what it's called:
- Where rule 12 doesn't decide, a type is a node's if it has a field, such as `next`, by which some
  type points to itself. Its fields that never lead to a node hold payloads, even if a header or a
  payload has a field of the same name.
- Pointers from variables, from unreachable objects and from a header don't count as sharing. A header
  is any object that points to a structure and isn't taken for one of its nodes.
- Connected objects are named by their own step alone if one of them points to its own type or is
  of a closed type, or if a link such as `next` has strayed to a header or a payload. If not, all the
  steps tell their nodes from their header and payloads.
- Linked objects of different types are one structure if no step links two of their nodes. So a header
  with a single node is a chain of 2, or a graph of 2 if it has both `head` and `tail`, unless another
  list makes the node's type closed.
- Parent pointers, a shared nil node or a shared payload make a graph of a tree. So does a cycle in a
  payload.
- A path that always follows the same field is a chain, even if its nodes are a tree's. An object
  that points to itself is a ring of 1.
- A list is singly linked if all its links use one field. So are a header's `head` and its nodes'
  `next`, as long as each type keeps to one of the two fields and no object has both. Null, dangling
  and a dropped node's pointers aren't links.

Where the boxes stand:
- All the pictures have the same size. Objects that are never shown together may share a place, so a
  new object doesn't take the place of one that's freed in the same step.
- What one step shows as a header or a payload is arranged as one, even if a stray pointer makes
  another step count it as a node. That doesn't go for a structure that ends in leaves of other
  types, as an expression does, since a later step may add one more kind of leaf.
- A list that grows by more than a third into a graph is put in layers, if it reads in order there. One
  that just loops into its middle keeps its rows, and one that closes into a ring runs round its loop.
- A tree's children are in the order of their fields, except that a field named like `left` or `right`
  goes to that side. A binary tree has one order for all its nodes, even if null fields are left out.
- A doubly linked list runs along its first link field, unless that's named like `prev` or `back`.
- A list whose links use two fields is broken while any link lacks its partner, and is then named and
  colored as a graph. It keeps its rows or loop if the links one way are whole, wherever the others
  point, and if both ways are whole, the forward links decide. But a ring that only lacks some forward
  links runs the other way round, and so does a list whose first `prev` is its last node, since the two
  look the same. Nodes that only a wrong link joins to the list come after its own, unless they're the
  longer list.
- An id that comes back is new. Like one that's retyped, it has a place to itself for the whole story,
  in the first structure that it's in. Any later structure is arranged without it, and so is the same
  one if it's out of order there. A structure that comes back after it has all gone, with a link that
  it had, counts as the same.
- A new object replaces one that's freed in the same step if it stands just where that one did: in the
  same link, at the head of the same structure, as the same payload, or by itself. It gets the place of
  the one before, and all the boxes in that place are as wide as the widest.
- The items of a variable's array may be out of order, since a short one fills a gap in an earlier row.

With `--fold`:
- An object is quiet unless, in some step, it's new, freed or retyped, it has a changed field or a
  dangling pointer, a field or a variable changes from or to a pointer to it, or a variable points to
  it from outside any array. One that `--keep` names isn't quiet.
- The pointers of a new or a freed object haven't changed, so what they point to may be quiet.
- An array's item is quiet if it's there, with the same value in all its parts, in every step that has
  its object, and points to nothing but quiet objects. A variable's has to be there in every step.
- Only a JSON array has items. A field or a variable that's just named like `a[0]` isn't one.
- Three or more quiet items in a row are a run, taken as long as possible. An item that's in no run
  may have runs inside it.
- Two quiet objects are joined if they're reachable in the same steps, and one points to the other or
  one run points to both, even a run that's inside a fold. Three or more that are joined are a fold.
- A fold counts its three commonest types as each step gives them, with ties in the order of their
  names' bytes. It has a shape's color if those of its objects that are in a structure all have it.
- A fold with objects from several structures stands in the outermost one that has another box. In a
  list, it stands where its first object would, and a list of more than six boxes still wraps. In a
  tree, it stands where its topmost node would, so a search tree's keys stay in order.
- The printed line counts the runs that the step's picture shows, and so none inside a fold. It leaves
  out a gray box's, which have no arrows. Folding's counts have no commas.
