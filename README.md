# undotree
An undo history for states of any type that keeps every branch. Undo a few steps and make a new edit, and the states that you undid stay in the tree until you prune them.

Add it to a Stet project with `stet add PATH/TO/undotree you/undotree`, and then:

```stet
import you/undotree { Protected, UndoTree }

fn main() {
  var history = UndoTree<Text>.new("blank")
  circle = history.record("circle")
  history.set_bookmark("first try")
  history.undo()
  history.record("square")  // This starts a second branch, and the circle stays.
  Console.print(history.draw(state => state))

  history.earlier()  // This goes to the state that was made before, on whichever branch.
  Console.print(history.state())
  history.later()

  _ = history.prune(circle) catch Protected(reason) { Console.print("{reason}") }
}
```
```text
○ #0 blank
├─○ #1 circle [first try]
● #2 square
circle
pruning would remove the state bookmarked as "first try"
```

demo/main.stet is a longer program, which compares rival budgets.

## Calls
Each state has an `Id`, whose `number` counts up from 0 and is never reused. Nothing ties an id to its tree, so use it only with the tree that it came from. In another tree it can name, and prune, some other state.

| To | Call | Notes |
|-|-|-|
| Add a state | `record(state)` | It becomes a child of the current state, and then the current one. Returns its id. |
| Read | `current`, `state()`, `get(id)`, `has(id)`, `size()` | States are lent, and not copied. |
| Undo and redo | `undo()`, `redo()`, `can_undo()`, `can_redo()` | Redo takes the branch that was visited last, by any kind of move. |
| Step in the order of creation | `earlier()`, `later()` | Like `undo` and `redo`, they return false if there's nowhere to go. |
| Jump | `go_to(id)`, `go_to_bookmark(name)` | |
| Name a state | `set_bookmark(name)`, `set_bookmark_at(name, id)`, `remove_bookmark(name)`, `bookmark(name)`, `bookmarks()` | A state can have several names. Setting one that's in use moves it, and returns the id that it was on. |
| Find a route | `route(start, end)` | Undo each id in `up` to reach `ancestor`, and then redo each in `down`. |
| Remove a branch | `prune(id)` | Removes the state and its descendants, which `branch(id)` lists. |
| Forget the past | `prune_outside(id)` | Removes all but that branch, so that `id` becomes the root. |
| Tidy up | `prune_abandoned()` | Keeps only the current state, the newest one, the bookmarked ones, their ancestors and the redo path. |
| Cap the size | `trim(limit)` | Removes the oldest states that can go, until no more than `limit` are left. See below. |
| Explore | `root()`, `newest()`, `ids()`, `parent(id)`, `children(id)`, `undo_path()`, `redo_path()` | |
| Save and restore | `save(to_bytes)`, `UndoTree<T>.restore(bytes, from_bytes)` | See below. |
| Display | `rows()`, `draw(label)` | Each row has an id, a depth, a lane and its bookmarks. A state's largest branch stays in its lane, so the picture stays narrow. |

Pruning that would remove the current state or a bookmarked one fails with `Protected`. Moving to, bookmarking, pruning or routing with an id that isn't in the tree fails with `UnknownId`, and `go_to_bookmark` can fail with `UnknownBookmark`. A call that fails changes nothing.

Looking around changes the redo path, since jumps and steps in the order of creation are visits too. So it also changes what `prune_abandoned` removes. The newest surviving state and its ancestors always stay, but older work on another branch is only safe with a bookmark.

In the drawing, each control character in a bookmark's name (U+0000 to U+001F, and U+007F to U+009F) becomes one space, as any line break does. Labels keep their other control characters, so that you can color them. Everywhere else, names stay exactly as they were given. That includes `rows()`, `bookmarks()` and failures' texts, so clean those before you print them if a save came from someone else.

## Trimming to a size
A history doesn't remember or save a limit, so to keep 200 states, trim after each edit:

```stet
history.record(state)
_ = history.trim(200) catch Protected(_) {}  // A bookmark holds on to the past.
```

`trim` works as if it removed one state at a time. Each time it takes the oldest state, other than the current one, that has no children left, or is the root and has just one, which becomes the root. So an abandoned branch goes from its tip, and the undo and redo paths can get shorter too. A limit below 1 counts as 1. It returns the removed states with their ids, oldest first, and isn't a visit.

If any of those states has a bookmark, the whole trim fails with `Protected.bookmark(name)` and removes nothing. It names a bookmark of the first bookmarked state whose turn comes, and the first by name if that has several. With the lines above, the history then grows past its limit until that bookmark is moved or removed. If the limit matters more, catch the name, call `remove_bookmark` and trim again.

If that state and all whose turns come before it are among the oldest few hundred, the refusal takes no longer as more states are recorded, though it does look at every bookmark. Other refused trims may look at the whole history.

## Saving and restoring
`save` turns a history into bytes, and `restore` makes a new history from them. You supply the conversions for one state, and the package touches no disk. This program adds a state to its history each time that it runs, and runs that overlap wait their turn. Its empty lock file stays behind, and mustn't be removed while any run is going. `stet needs --fix` lets it use both files.

```stet
import io
import you/undotree { UndoTree }

data NotText {}

fn open_history(path: Path) -> UndoTree<Text> {
  // Only a missing file starts a new history. Any other failure stops the program, so that it
  // never saves over a file that it couldn't read.
  bytes = io.read(path) catch io.Error { reason: :missing, .. } { return UndoTree.new("blank") }
  UndoTree<Text>.restore(bytes, state => state.utf8() else fail NotText {})
}

fn main() {
  // Runs take turns, or one could save over another's edit. The lock goes when the run ends, even
  // if it's killed. It needs a file of its own, since each save replaces the history's.
  _lock = io.lock("sketch.history.lock")

  path: Path = "sketch.history"
  var history = open_history(path)
  history.record("edit {history.size()}")
  Console.print(history.draw(state => state))

  // A crash here leaves the old file or the new one, and never a part.
  io.save(path, history.save(state => state.bytes))
}
```

A restored history has the same states, ids, parents, current state, bookmarks and next id, and redo takes the same branch at every fork, also after later pruning. Saving changes nothing, and saving a freshly restored history gives the same bytes, if your conversion does. A save holds nothing of pruned states' contents or removed bookmarks. It takes 64 bytes, 32 for each state and 16 for each bookmark, besides the states' bytes and the names. FORMAT.md describes it, and later releases will open it.

Each way, every state is converted once, oldest first, and the first failure stops the work. `restore` checks everything else before it converts any. Each of these failures has a text to show to a person, if its `cause` does.

| Failure | Means |
|-|-|
| `SaveFailed { id, cause }` | Your conversion failed for that state, and `cause` is your own failure. |
| `RestoreFailed { id, cause, made }` | The same. `made` has the states before it, oldest first with their ids, so that you can release their handles. |
| `BadSave.not_a_save` | The bytes don't begin with the format's whole opening mark. |
| `BadSave.unknown_version(version)` | They name a version of the format that this release can't read. |
| `BadSave.damaged` | Anything else: they're cut short, added to or changed, or they describe an impossible history. |

A save is also damaged if its next id or its clock of visits is above 2^62, so a restored history has room for at least 2^62 - 1 more edits and undo steps. Saving never fails because of a counter, so a history that has passed this limit still saves, but won't restore. The checksum catches accidents, and anyone can forge one, so your `from_bytes` has to cope with any bytes.

Stet doesn't let one function pass on two kinds of `RestoreFailed`, or of `SaveFailed`. So if yours handles histories of different types, catch those there.

## Memory and time
The tree stores whole states, so for large documents store a handle, or a `Frozen` value that shares its parts. A state needn't be copyable, but it can't hold a borrow or be a `must finish` type. Each kind of pruning returns the states that it removed, so that you can release their handles.

Nothing is ever dropped for you. To cap the number of states, use `trim`. To keep 100 undos instead, with all of their side branches, do this after each `record`:

```stet
var oldest = history.current
for _ in 0..100 { oldest = history.parent(oldest) else oldest }
_ = history.prune_outside(oldest) catch Protected(_) {}  // A bookmark holds on to the past.
```

With Ints as states, each took about 130 bytes, or about 300 after heavy pruning. A state that holds a large array in place can take five times its size, and is slower to prune, unless you put it in a `Box`. Your program can use pruned memory again, but a few scattered survivors can keep it from going back to the system: when one branch in 100 was kept, that came to 1,700 bytes a state.

Recording, undoing, redoing and reading take constant or logarithmic time. A route, a jump, a chronological step, `undo_path` and `redo_path` take time for each state on the way. `prune` and `prune_outside` look at the states that they'd remove, the bookmarks, and the pruned state's siblings, but `prune_outside` of any of the newest few hundred survivors is refused without looking at the past, however many states have been pruned. A prune that leaves the tree at under half of its peak also moves the survivors to smaller tables. `prune_abandoned` and the display calls look at the whole tree. `trim` looks at the bookmarks, at the states from the oldest to the newest that it removes, and at their siblings, unless the history is already within the limit. Trimming a million small states took 1 to 3 seconds, depending on the tree's shape.

Saving or restoring a million small states took under a second, whatever the tree's shape. While they work, both calls hold a copy of every state's bytes, besides the save itself. Restoring takes time and memory in keeping with the bytes that it's given, whatever counts or ids they state.

## What's proved
- Only pruning loses a state, and no call changes one. A history never reuses an id, and a pruned id never finds anything in it again. One that's restored from an older save can reuse the ids that were given out since.
- Redo straight after undo returns to the same place.
- Redo takes the branch that held the current state most recently, of those that survive. That's so after any series of calls, including jumps, chronological steps, `record` and pruning.
- `undo_path` and `redo_path` list exactly the states that repeated undos and redos reach.
- Stepping forward from the oldest state visits every survivor once, in order, and `earlier` steps to the survivor just before the current one.
- The current state and every bookmarked state always exist. `prune` and `prune_outside` of a known id are refused exactly when they would remove one, and then change nothing. The refusal names the current state if that's in the way, and otherwise a bookmark that is.
- Pruning removes exactly the states that the table says, and returns each once, oldest first. The others keep their parents, apart from a new root. `prune_abandoned` leaves the undo and redo paths as they were, and never takes the newest surviving state or its ancestors.
- A trim removes exactly the states that taking them one at a time would, and leaves exactly as many as the limit, or the whole history if that's within it. It's refused exactly when one of those states has a bookmark, and then changes nothing, and names the first bookmark by name of the first such state.
- A route goes one parent at a time up to the nearest common ancestor, and one child at a time down to its end.
- `ids`, `children` and `branch` list exactly the right states, oldest first, `bookmarks` lists each bookmark once, in the order of their names, and `rows` has one row for each state.
- No bookmark's name puts a control character in its line of the drawing: if the label has none, nor does the line. Joining the lines, and what else they show, is only tested.
- Saving and then restoring gives the same states, ids, parents, current state, bookmarks, next id and order of visits, and the same redo at every fork. It's only refused if a counter is above 2^62.
- Whatever bytes you restore, you get a failure, or a history for which all of the above holds.
- A save that's cut short, has bytes added or has any one byte changed is refused. Bytes are called not a save exactly when they lack the opening mark, and of an unknown version exactly when they name one.
- When a conversion fails, the failure names a state that couldn't be converted. That's proved for `restore`, and only tested for `save`.
- When a conversion stops the restore of a good save, you get back just the ids before that state, oldest first, and each once.
- Every call ends, and none panics, unless a counter is full. Filling one takes 2^48 states at once, or 2^63 edits and undo steps, counting those inside jumps. After a restore, it can take as few as 2^62 - 1 of those.

### Where the proofs stop
The proofs are for states of Text. Those about a single call are checked for Int too, apart from the one that rules out panics. They rely on the claims of Stet's own libraries, and don't cover running out of memory, how long a call takes, or what happens inside the `label` and the conversions that you pass in.

Saving and then restoring is proved for one pair of conversions, from a Text to its bytes and back. No proof covers a save whose conversion can fail, or says what comes back from a conversion that has effects, such as opening a handle.

`stet add` still mentions some calls of `panic`, and loops that may not terminate, since it counts them without using the claims that rule them out. `stet prove proved.stet` here proves those claims. A program's `must terminate` doesn't use them either, so it stops a release that uses this package. Put `claim terminates` on your own functions instead. `must not panic` stops a release too, since a counter could fill.

Your own release proves some of the package's claims again, for your type of state, which can take a minute the first time.

## What's only tested
- A slow model of the spec checks every call after each step of many sessions. It, and some examples, are all that check which of several bookmarks a refused `prune` or `prune_outside` names, the id or name in other calls' failures, the order of the rows, their lanes, depths and bookmarks, and what the drawing shows. Examples check each failure's text, and the drawing is tried with every character.
- The model also checks every trim of every tree of six states.
- test/large_trims.stet trims a million states in several shapes, with a limit on time, and trims after each of 50,000 edits, and of 200,000 with an old bookmark in the way.
- The model's sessions also reopen their history, which is what checks that later calls answer as the original's would, that saving again gives the same bytes, and a save's size.
- Examples check that each state is converted once, in order, and none after a failure or before a refusal. They also check the id in a failed save, the cause and the states in a failure, the version in a refusal, that a save is as FORMAT.md says and has nothing that was removed, that each kind of impossible history is refused, and that a save from version 1 still opens.
- test/large_saves.stet saves and restores a million states in several shapes, with limits on time and memory.
- test/readme_saves_to_disk.sh runs the program above that saves to disk: alone, 20 times at once, and after a run that was killed in its turn.
- test/memory.stet counts the bytes that a tree holds as it grows, moves, is pruned, is restored and loses bookmarks. In those runs, with Ints as states, it stays under 450 for each state and 250 for each bookmark, plus 64 KB. It also runs with Texts, and with arrays of 1 KB and 64 KB.
- test/large.stet runs deep, wide and forking trees of a million states.
- test/recent.stet checks that calls about recent states don't slow down as the past grows, and nor does a trim with nothing to remove.
- test/quick_refusals.stet checks that two refusals are about as quick with 300,000 states as with 3,000: a trim that soon comes to a bookmark, and `prune_outside` of a recent survivor after much pruning.
- test/every_call_is_proved.sh checks that no public call is left out of the proof that none panics or hangs.
- test/release_as_a_user.sh adds the package to a new program, and releases that with a record and an uncopyable handle as states.
