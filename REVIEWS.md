# Reviews

## 2027-01-06, at 57de0fb
No bug found.

### What was tried
- 300,000 random calls against a separate model in Python, comparing answers, failures' texts, drawings and saves byte for byte. They had restores between them, pruned and extreme ids and limits, and odd bookmark names. All agreed.
- 100,000 altered saves with a correct size and checksum. Each was accepted or refused as FORMAT.md says, and those that restored saved to the same bytes. Counters at 2^62 and just past it do as README.md says.
- Restoring, drawing, saving, trimming and tidying a million states, in nine shapes and with widely spaced ids. No trim took over 1.3 s, and no call over 2.4 s.
- States that are optional, NaN, empty, shared, uncopyable, 1 MB in place, or histories themselves.
- README.md's program that saves to disk, with an empty file, one cut short, a link and a dangling link.

### For the owner to decide
These all follow from what README.md or NOTES.md says, but could hurt a user. The worst is first.

1. **One old bookmark turns off the cap, and makes every edit slower.** Bookmark #1, and make 50,000 edits with README.md's `trim(200)` line after each. Every trim past the limit is refused, and that line hides the refusal. It left 50,000 states and took about 2 minutes, against 200 states and 0.04 s with no bookmark. 10,000 edits took 3 s, and 20,000 took 14 s. Should a trim pass over bookmarked states (NOTES.md's open question), or at least be refused quickly?
2. **README.md's way round that is slow if there are many bookmarks.** It says to remove the bookmark that the refusal names and trim again, but a refusal names just one. Trimming a line of 100,000 states to 200 that way took 11 s with a bookmark on every 100th, and about 2 minutes with one on every 10th. Should a refusal name them all?
3. **An id can name a different state after going back to an older save.** Save at #0, record "circle" (#1), restore, and record "square", which is #1 too. Undo, and pruning the circle's id removes the square. README.md warns about ids from another tree, but a user who reverts to a save may not think of it as one, and NOTES.md's rule 2 says "even after pruning or restoring".
4. **README.md's program that saves to disk loses edits if it's run several times at once.** Of 20 runs started together, 2 had their edit kept, and none reported an error. The package touches no disk, but people will copy the example. Should it lock the file, or warn?
5. **A save from someone else can put escape codes on a terminal.** A bookmark named ESC `[2J` restores, and `draw` returns it as it is. A caller can clean up labels, but `draw` gives no such chance for names.
6. **Pruning a wide fork one child at a time is slow.** 20,000 children took 0.5 s, and 100,000 took 14 s. `trim` and `prune_abandoned` clear a million in under a second.

### What's called proved
README.md said it was proved that a failed save names a state whose conversion fails. That claim is only proved for conversions that can't fail, so it says nothing: in a scratch copy that named the current state instead, `stet prove UndoTree.save` still passed. The code is right, and a test covers it. README.md now calls it tested. The claim about a failed restore is proved for a conversion that can fail.

## 2027-01-06, at 32be7a0
A second review, of what the one above didn't try. It found one bug, of speed, and no wrong answer or lost data.

### Bug: after many prunes, refusing `prune_outside` of a recent state is slow
- **Input.** With Ints as states, bookmark #0 and record 100,000 states in a line. Then, 50,000 times, record a state, undo and prune it. Now call `prune_outside(newest())` 1,000 times, catching `Protected`.
- **Right answer.** Each call is refused at once. README.md says that "`prune_outside` of a recent state is refused without looking at the past", and this state is both the newest and the current one.
- **What it did.** The refusals took 7 s. With 49,000 such prunes, or none, the tree has the same states and they took 2 ms.
- **How a user meets it.** An editor has a bookmark on #0, and runs README.md's lines for keeping 100 undos after each of 50,000 edits. Before each edit it shows previews, as during a drag, each of which it records, undoes and prunes. Those lines took 0.3 s in all with no previews, 12 s with 100 for each edit, and 86 s with 300. The previews themselves took 5 s at most.

### What else was tried
- JavaScript and Wasm builds against a native one, in 120 sessions of up to 1,000 random calls. Counters crossed 2^31, 2^32, 2^53 and 2^62, and names had a byte order mark, `__proto__` and characters that UTF-16 sorts differently. Answers, drawings and saves all agreed. In JavaScript, a million states trimmed in 4 to 5 s.
- A user's release with 11 more types of state, including `Frozen`, `Box`, a recursive variant, a ranged Int and a record with a claim. Another had `claim terminates`, as README.md advises, and a claim about the size after a trim. Both released, and ran correctly.
- Open files as states. None stayed open after 5,000 trims, or after restores that failed at the first, a middle or the last state.
- Recording the tree's own current state, pruning a copy of a history, and trimming copies in four tasks at once. The original was unchanged by its copies.
- A save with a state of over 4 GiB, a million bookmarks on one state, and saves whose ids would collide under common hashes.
- README.md's program that saves to disk, killed 284 times as it ran, and with a write that fails part way. The file was always the old save or the new one.

### For the owner to decide
These follow from what README.md says, but could hurt a user. The numbers carry on from above.

7. **Looking back through the history changes what `prune_abandoned` removes.** Record a slip (#1), undo, and record the real work (#2 to #6). Step back to #0 with `earlier`, and tidy up. It removes #2 to #6 and keeps the slip, since passing through #1 made that the redo path. Should it also keep the newest state, or should README.md warn?
8. **A trim can take the latest work before the oldest.** Record #1 to #199 in a line, jump to #0 and record once more. `trim(200)` removes #199, the finished work, and keeps #1 to #198. That's the ticket's order, but README.md's table says "the oldest states that can go". A bookmark on #199 leads to point 1. Is that order wanted?
9. **Stepping through two rival branches that were edited in turn takes quadratic time.** From the oldest state to the newest with `later`, 10,000 states took 1.2 s and 40,000 took 26 s. Making them, with a jump before each edit, took as long. SPEC.md names both rival scenarios and this walk. Is that fast enough?
