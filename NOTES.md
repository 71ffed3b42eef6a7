# Notes

## Open questions about the spec
- **Is a list doubly linked if its two fields belong to different types?** A header's `head` and its
  nodes' `next` may form a ring. We call that singly linked, and ask for no partners, as long as each
  type keeps to one of the two fields and no object has both.

## Rules that must always hold
1. An object stays in the same place for as long as it exists.
2. Every object is drawn once in a frame, however many pointers share it, and no box covers another.
3. Nothing with sharing or a cycle is called a tree.
4. Every field that changed since the previous step is highlighted, and no other field is.
5. An object is marked unreachable exactly when no variable leads to it.
6. Every arrow goes from its field to the object that the field points to, and through no box.
7. A step that links two objects of one type names their structure as it would alone.
8. A doubly linked chain or ring has a partner for every link.
9. An object is marked as retyped exactly when its type differs from the step before's, both being
   given. An empty type isn't given.

## Other rules that a user would notice
- Nothing is highlighted as changed or new in the first step.
- An id that comes back gets its old place and is new. A new object's fields aren't changed.
- A field or a variable that disappears is shown once more, struck out and highlighted. A freed
  object is just gone, and is counted in the heading.
- An array or an inline record is shown by its parts alone, and has a line of its own only if it's
  empty. So when `[]` gets an item, just that item is highlighted.
- Values are compared as they're written, so 1 and 1.0 differ. The order of fields doesn't matter.
- A pointer hasn't changed just because its target was freed. It's shown as dangling, with no arrow.
- A retyped object keeps its place, isn't new, and has its fields compared by name. It's counted after
  the freed and before the unreachable, and not among the changes.
- An object with no type is shown as `object`. A type that's really called that counts as given.
- An object may be listed twice in a snapshot, but listings that disagree are refused. So are
  unknown members, an empty id, an empty list of snapshots and JSON that nests more than 100 levels
  deep. Nothing is saved then.
- A type is a node's if it has a field, such as `next`, by which some type points to itself. Its fields
  that never lead to a node hold payloads, even if a header or a payload has a field of the same name.
- Pointers from variables, from unreachable objects and from a header don't count as sharing. A header
  is any object that points to a structure and isn't taken for one of its nodes.
- Connected objects are named by their own step alone if one of them points to its own type, or if a
  link such as `next` has strayed to a header or a payload. If not, all the steps tell their nodes
  from their header and payloads.
- What one step shows as a header or a payload is arranged as one, even if a stray pointer makes
  another step count it as a node. That doesn't go for a structure that ends in leaves of other
  types, as an expression does, since a later step may add one more kind of leaf.
- Linked objects of different types are one structure if no step links two of their nodes. So a header
  with a single node is a chain of 2, or a graph of 2 if it has both `head` and `tail`.
- A structure that's a tree in some steps has one arrangement, and is called a tree only in those.
  The arrangement is planned from its largest recognizable step.
- Parent pointers, a shared nil node or a shared payload make a graph of a tree. So does a cycle in a
  payload.
- A path that always follows the same field is a chain, even if its nodes are a tree's. An object
  that points to itself is a ring of 1.
- A tree's children are in the order of their fields, except that a field named like `left` or `right`
  goes to that side. A binary tree has one order for all its nodes, even if null fields are left out.
- A doubly linked list runs along its first link field, unless that's named like `prev` or `back`.
- A list whose links use two fields is named and colored as a graph while any link lacks its partner.
  It keeps its row or loop if the links one way are whole. If they all use one field, it's singly
  linked. Null, dangling and a dropped node's pointers aren't links.
- All the pictures of a run have the same size. Objects that never exist together may share a place.
- Text of more than 40 columns in a box, or 100 in the heading, loses its middle. A tooltip has it all.
- A character that can't be printed, such as a line break in an id, is shown as U+FFFD.
- Pictures of the same name are replaced. Others from an earlier run are kept, with a warning.
