# Reviews

## 2027-01-06, at 57de0fb
No bug found.

### What was tried
- 300,000 random calls against a separate model in Python, comparing answers, failures' texts, drawings and saves byte for byte. They had restores between them, pruned and extreme ids and limits, and odd bookmark names. All agreed.
- 100,000 altered saves with a correct size and checksum. Each was accepted or refused as FORMAT.md says, and those that restored saved to the same bytes. Counters at 2^62 and just past it do as README.md says.
- Restoring, drawing, saving, trimming and tidying a million states, in nine shapes and with widely spaced ids. No trim took over 1.3 s, and no call over 2.4 s.
- States that are optional, NaN, empty, shared, uncopyable, 1 MB in place, or histories themselves.
- README.md's program that saves to disk, with an empty file, one cut short, a link and a dangling link.

### For the owner to decide
These all follow from what README.md or NOTES.md says, but could hurt a user. The worst is first.

1. **One old bookmark turns off the cap, and makes every edit slower.** Bookmark #1, and make 50,000 edits with README.md's `trim(200)` line after each. Every trim past the limit is refused, and that line hides the refusal. It left 50,000 states and took about 2 minutes, against 200 states and 0.04 s with no bookmark. 10,000 edits took 3 s, and 20,000 took 14 s. Should a trim pass over bookmarked states (NOTES.md's open question), or at least be refused quickly?
2. **README.md's way round that is slow if there are many bookmarks.** It says to remove the bookmark that the refusal names and trim again, but a refusal names just one. Trimming a line of 100,000 states to 200 that way took 11 s with a bookmark on every 100th, and about 2 minutes with one on every 10th. Should a refusal name them all?
3. **An id can name a different state after going back to an older save.** Save at #0, record "circle" (#1), restore, and record "square", which is #1 too. Undo, and pruning the circle's id removes the square. README.md warns about ids from another tree, but a user who reverts to a save may not think of it as one, and NOTES.md's rule 2 says "even after pruning or restoring".
4. **README.md's program that saves to disk loses edits if it's run several times at once.** Of 20 runs started together, 2 had their edit kept, and none reported an error. The package touches no disk, but people will copy the example. Should it lock the file, or warn?
5. **A save from someone else can put escape codes on a terminal.** A bookmark named ESC `[2J` restores, and `draw` returns it as it is. A caller can clean up labels, but `draw` gives no such chance for names.
6. **Pruning a wide fork one child at a time is slow.** 20,000 children took 0.5 s, and 100,000 took 14 s. `trim` and `prune_abandoned` clear a million in under a second.

### What's called proved
README.md said it was proved that a failed save names a state whose conversion fails. That claim is only proved for conversions that can't fail, so it says nothing: in a scratch copy that named the current state instead, `stet prove UndoTree.save` still passed. The code is right, and a test covers it. README.md now calls it tested. The claim about a failed restore is proved for a conversion that can fail.
