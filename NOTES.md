# Notes

## Open questions about the spec
None.

## Rules that must always hold
Trimming and tidying up are kinds of pruning.

1. I never lose a state, or find it changed, unless I prune it.
2. A history never gives one id to two states, even after pruning. A restored history carries on
   from its save, so one that's restored from an older save reuses the ids that were given out since.
3. Redo straight after undo puts me back where I was. Otherwise it follows the surviving branch that
   I last visited. Jumps and chronological steps are visits too.
4. Stepping forward from the oldest state shows me every surviving state once, in the order that I
   made them.
5. Pruning never takes my current state or a bookmarked one. If it would, it's refused, changes
   nothing, and names something that's really in the way.
6. Pruning removes what I asked for, or what a trim's limit calls for, and nothing else. I get each
   removed state back exactly once, and I get its memory back.
7. What's left after pruning is one tree. I may prune the oldest state, and a later one then becomes
   the root. Every survivor keeps its id, its contents and, apart from a new root, its parent.
8. Pruning the abandoned states never takes my newest surviving state.
9. A route goes up to the nearest common ancestor and down again, one parent or child at a time.
10. If my conversions give back the same states, a restored history answers every later series of
    calls just as the original would have.
11. No call crashes my program or hangs it, whatever ids, names and bytes I pass. Restoring gives me
    a failure, or a history that keeps all of these rules.
12. No bookmark's name puts a control character in the drawing.

## Other rules that a user would notice
- Recording always adds a state, even one that's equal to the current state.
- Any text is a bookmark's name, including the empty text, and names are compared byte for byte.
- Removing bookmarks gives their memory back.
- In the rows and the drawing, side branches come oldest first. If a state's largest branches are
  the same size, the newest of them stays in its lane.
- A history has only one save, so another program has to write its states oldest first and its
  bookmarks in the order of their names. Any other order is refused as damaged.
- A save's only record of pruned states is the gaps in its ids and visit numbers.
- The version is looked at before the damage check, so a changed byte in it gives an unknown version.
