# Memory Snapshot Storyboard

Draws successive debugger snapshots as boxes and pointers.
