# Notes

## Open questions about the spec
- **Does a jump or a chronological step count as visiting a branch?** Taken as yes, so after any
  move, undoing and then redoing leads back to where the move ended.
- **May the oldest state be pruned?** Taken as yes, or a long session could never free its past. A
  later state then becomes the root.
- **Should a tree refuse an id from another tree?** Taken as no. Ids are plain numbers, so one from
  another document can jump to or prune the wrong state. To refuse it, each tree would need a tag,
  from its caller or from a source of random numbers.
- **Does "any type" include `must finish` handles?** Taken as no. The tree would then have to be
  finished too, by a call that hands back all of its states.
- **Must programs with `must terminate` be able to use it?** Taken as no. It would take a run-time
  limit in each of six loops that are already proved to end.
- **Is it fine for one call to cost as much as its route, its siblings or the bookmarks?** Taken as
  yes. Editing two branches in turn, or pruning a fork's branches one by one, then takes quadratic
  time in all. Avoiding that needs more indexes, and more memory for each state.

## Rules that must always hold
1. I never lose a state, or find it changed, unless I prune it.
2. An id means one state for good, and is never given to another, even after pruning.
3. Redo straight after undo puts me back where I was. Otherwise it follows the branch that I last
   visited.
4. Stepping forward from the oldest state shows me every surviving state once, in the order that I
   made them.
5. Pruning never takes my current state or a bookmarked one. If it would, it's refused and nothing
   changes.
6. Pruning removes what I asked for and nothing else, and I get that memory back.
7. A route goes up to the nearest common ancestor and down again, one parent or child at a time.
8. No call crashes my program or hangs it, whatever ids and names I pass.

## Other rules that a user would notice
- Recording always adds a state, even one that's equal to the current state.
- Any text is a bookmark's name, including the empty text, and names are compared byte for byte.
- When the branch that redo would take is pruned, redo takes the last visited of those that are left.
- In the rows and the drawing, side branches come oldest first. If a state's largest branches are
  the same size, the newest of them stays in its lane.
- In the drawing, each character that ends a line becomes a space. All others are kept, including
  tabs and a terminal's escape codes.
- Removing bookmarks gives their memory back too.
