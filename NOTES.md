# Notes

## Open questions about the spec
- **What if a structure is a tree in some steps only?** Its objects can't move, so it has one
  arrangement. That is planned from its largest recognizable step, and may be a tree's. It's named
  and colored as a tree only in the steps in which it has no sharing and no cycle.
- **Is a tree with parent pointers a tree?** We take the spec at its word: those are cycles, so it's
  a graph. So is a tree in which two nodes share a payload.
- **Is an id that comes back the same object?** An allocator may have reused the address, or the
  debugger may have left the object out. It gets its old position, and is marked as new.
- **Are the fields of a new object changed?** We say no, since they had no earlier value.

## Rules that must always hold
1. An object stays in the same place for as long as it exists.
2. Every object is drawn once in a frame, however many pointers share it, and no box covers another.
3. Nothing with sharing or a cycle is called a tree.
4. Every field that changed since the previous step is highlighted, and no other field is.
5. An object is marked unreachable exactly when no variable leads to it.
6. Every arrow goes from its field to the object that the field points to, and through no box.
