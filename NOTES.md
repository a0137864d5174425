# Notes

## Open questions about the spec
None.

## Rules that must always hold
1. I never lose a state, or find it changed, unless I prune it.
2. An id means one state for good, and is never given to another, even after pruning or restoring.
3. Redo straight after undo puts me back where I was. Otherwise it follows the branch that I last
   visited. Jumps and chronological steps are visits too.
4. Stepping forward from the oldest state shows me every surviving state once, in the order that I
   made them.
5. Pruning never takes my current state or a bookmarked one. If it would, it's refused and nothing
   changes.
6. Pruning removes what I asked for and nothing else, and I get that memory back. I may prune the
   oldest state, and a later one then becomes the root.
7. A route goes up to the nearest common ancestor and down again, one parent or child at a time.
8. No call crashes my program or hangs it, whatever ids and names I pass.
9. If my conversions give back the same states, a restored history answers every later series of
   calls just as the original would have.
10. Whatever bytes I restore, I get a failure, or a history that keeps all of these rules. My
    program never crashes or hangs.
11. Trimming removes no more states than the limit calls for, and I get each removed state back
    exactly once.
12. What's left after a trim is one tree. Every survivor keeps its id, its contents and, apart from
    a new root, its parent.
13. Pruning the abandoned states never takes my newest surviving state.
14. A refused prune or trim changes nothing, and names something that's really in the way.
15. No bookmark's name puts a control character in the drawing.

## Other rules that a user would notice
- Recording always adds a state, even one that's equal to the current state.
- Any text is a bookmark's name, including the empty text, and names are compared byte for byte.
- A trim is a way of pruning. It takes the oldest state, other than the current one, that has no
  children left or is the root with just one, and repeats that until the history is within the
  limit. A limit below 1 counts as 1. It isn't a visit, and the limit isn't remembered or saved.
- Saving never fails because of a counter, even one that's too high for the save to be restored.
- When the branch that redo would take is pruned, redo takes the last visited of those that are left.
- In the rows and the drawing, side branches come oldest first. If a state's largest branches are
  the same size, the newest of them stays in its lane.
- In the drawing, each character that ends a line becomes a space, and so does each control
  character in a bookmark's name. All others are kept, including a label's tabs and escape codes,
  and marks that change the direction of text.
- Removing bookmarks gives their memory back too.
- A history has only one save, so another program has to write its states oldest first and its
  bookmarks in the order of their names. Any other order is refused as damaged.
- A save keeps no record of pruned states but the gaps in its ids and visit numbers.
- The version is looked at before the damage check, so a changed byte in it gives an unknown version.
