# undotree
This package is an undo history that keeps every branch. In most programs, if you undo a few steps and then make a new edit, the steps that you undid are lost. Here they stay in a tree until you choose to remove them, so a drawing program can keep its abandoned sketches, and a budgeting tool can compare rival scenarios. The history holds whole states, of any type that you bring.

## Getting started
Add the package to a Stet project with `stet add PATH/TO/undotree you/undotree`. Start a history with your first state, and record a new state after each edit. This program prints the text below it.

```stet
import you/undotree { Protected, UndoTree }

fn main() {
  var history = UndoTree<Text>.new("blank")
  circle = history.record("circle")
  history.set_bookmark("first try")
  history.undo()
  history.record("square")  // This starts a second branch, and the circle stays.
  Console.print(history.draw(state => state))

  history.earlier()  // This goes to the state that was made before, on whichever branch.
  Console.print(history.state())
  history.later()

  _ = history.prune(circle) catch Protected(reason) { Console.print("{reason}") }
}
```
```text
○ #0 blank
├─○ #1 circle [first try]
● #2 square
circle
pruning would remove the state bookmarked as "first try"
```

Each state gets an `Id`, such as #1, and one state is always the current one. A bookmark gives a state a name, and protects it from being removed. demo/main.stet is a longer program, which compares rival budgets.

## The calls
| To | Call | Notes |
|-|-|-|
| Add a state | `record(state)` | It becomes a child of the current state, and then the current one. You get its id. |
| Read | `current`, `state()`, `get(id)`, `has(id)`, `size()` | States are lent, and not copied. |
| Undo and redo | `undo()`, `redo()`, `can_undo()`, `can_redo()` | Redo takes the surviving branch that was visited last, by any kind of move. |
| Step in the order of creation | `earlier()`, `later()` | Like `undo` and `redo`, they return false if there's nowhere to go. |
| Jump | `go_to(id)`, `go_to_bookmark(name)` | They move to any state, on any branch. |
| Name a state | `set_bookmark(name)`, `set_bookmark_at(name, id)`, `remove_bookmark(name)`, `bookmark(name)`, `bookmarks()` | A state can have several names. Setting one that's in use moves it, and returns the id that it was on. |
| Find a route | `route(start, end)` | Undo each id in `up` to reach `ancestor`, and then redo each in `down`. |
| Explore | `root()`, `newest()`, `ids()`, `parent(id)`, `children(id)`, `branch(id)`, `undo_path()`, `redo_path()` | A branch is a state and all of its descendants. |
| Display | `rows()`, `draw(label)` | Each row has an id, a depth, a lane and its bookmarks. A state's largest branch stays in its lane, so the picture stays narrow. |
| Remove a branch | `prune(id)` | It removes the states that `branch(id)` lists. |
| Forget the past | `prune_outside(id)` | It removes all but that branch, so that `id` becomes the root. |
| Tidy up | `prune_abandoned()` | It keeps only the current state, the newest one, the bookmarked ones, their ancestors and the redo path. |
| Cap the size | `trim(limit)` | It removes states from the ends of the tree until no more than `limit` are left. That can include the newest state. |
| Save and restore | `save(to_bytes)`, `UndoTree<T>.restore(bytes, from_bytes)` | They turn a history into bytes, and back. |

A call that fails changes nothing. If you move to, bookmark, prune or route with an id that isn't in the tree, the call fails with `UnknownId`, and `go_to_bookmark` can fail with `UnknownBookmark`. Pruning that would remove the current state or a bookmarked one fails with `Protected`.

## Keeping a history small
Nothing is ever dropped for you, so a history grows until you prune it. Tidying up and trimming are kinds of pruning too. Each kind returns the states that it removed, oldest first with their ids. So if your documents are large, you can store handles to them, and release each handle when it comes back.

A history doesn't remember or save a limit, so to keep 200 states, trim after each edit:

```stet
history.record(state)
_ = history.trim(200) catch Protected(_) {}  // A bookmark holds on to the past.
```

To keep 100 undos instead, with all of their side branches, do this after each `record`:

```stet
var oldest = history.current
for _ in 0..100 { oldest = history.parent(oldest) else oldest }
_ = history.prune_outside(oldest) catch Protected(_) {}  // A bookmark holds on to the past.
```

There are three things to know before you prune.

- **A trim can take your latest work before your oldest.** It only takes a state from an end of the tree, so an abandoned line goes from its tip. The tip of a line that you've only just left can go first, even if it's the newest state. For example, record #1, undo, record #2 and #3, and jump to #1. `trim(3)` then removes #3, and keeps #0, #1 and #2.
- **A bookmark can stop the cap from working.** If a bookmarked state would have to go, the whole call is refused, and the lines above ignore that. The history then grows until the bookmark is moved or removed. If the limit matters more, catch `Protected.bookmark(name)`, call `remove_bookmark` and try again.
- **Looking around changes what tidying up removes.** Jumps and steps in the order of creation are visits, so they change the redo path. `prune_abandoned` always keeps the newest surviving state and its ancestors, but older work on another branch is only safe with a bookmark.

## Saving and restoring
`save` turns a history into bytes, and `restore` makes a new history from them. It has the same states, ids, parents, current state, bookmarks and next id, and redo takes the same branch at every fork, also after later pruning. You supply the conversions for one state, and the package touches no disk.

This program adds a state to its history each time that it runs, and runs that overlap wait their turn. Its empty lock file stays behind, and mustn't be removed while any run is going. `stet needs --fix` lets it use both files.

```stet
import io
import you/undotree { UndoTree }

data NotText {}

fn open_history(path: Path) -> UndoTree<Text> {
  // Only a missing file starts a new history. Any other failure stops the program, so that it
  // never saves over a file that it couldn't read.
  bytes = io.read(path) catch io.Error { reason: :missing, .. } { return UndoTree.new("blank") }
  UndoTree<Text>.restore(bytes, state => state.utf8() else fail NotText {})
}

fn main() {
  // Runs take turns, or one could save over another's edit. The lock goes when the run ends, even
  // if it's killed. It needs a file of its own, since each save replaces the history's.
  _lock = io.lock("sketch.history.lock")

  path: Path = "sketch.history"
  var history = open_history(path)
  history.record("edit {history.size()}")
  Console.print(history.draw(state => state))

  // A crash here leaves the old file or the new one, and never a part.
  io.save(path, history.save(state => state.bytes))
}
```

## What's proved
Stet's prover checks these for every history and every series of calls, within the limits under "Where the proofs stop".

**Your states are safe.**
- Only pruning loses a state, and no call changes one. A history never reuses an id, and a pruned id never finds anything in it again.
- The current state and every bookmarked state always exist.
- Every call ends, and none panics, unless a counter is full.

**Moving and exploring give the right answers.**
- Redo straight after undo returns to the same place. Redo always takes the surviving branch that held the current state most recently, whatever jumps, steps, edits and pruning came before.
- `undo_path` and `redo_path` list exactly the states that repeated undos and redos reach.
- Stepping forward from the oldest state visits every survivor once, in order, and `earlier` steps to the survivor just before the current one.
- A route goes one parent at a time up to the nearest common ancestor, and one child at a time down to its end.
- `ids`, `children` and `branch` list exactly the right states, oldest first. `bookmarks` lists each bookmark once, in the order of their names, and `rows` has one row for each state.
- If a state's label has no control character, nor does its line of the drawing, whatever its bookmarks are called.

**Pruning removes just what it should.**
- `prune`, `prune_outside` and `prune_abandoned` remove exactly the states that the table says. Every kind of pruning returns each removed state once, oldest first, and the others keep their parents, apart from a new root.
- `prune` and `prune_outside` of a known id are refused exactly when they would remove the current state or a bookmarked one, and then change nothing. The refusal names the current state if that's in the way, and otherwise a bookmark that is.
- `prune_abandoned` leaves the undo and redo paths as they were, and never takes the newest surviving state or its ancestors.
- A trim follows the rule under "How a trim chooses", both in what it removes and in when it's refused and which bookmark it names. A refused trim changes nothing, and any other leaves exactly as many states as the limit, or the whole history if that's within it.

**A save comes back as it was, or is refused.**
- Saving and then restoring gives the same states, ids, parents, current state, bookmarks, next id and order of visits, and the same redo at every fork. It's only refused if a counter is above 2^62.
- Whatever bytes you restore, you get a failure, or a history for which all of the above holds.
- A save that's cut short, has bytes added or has any one byte changed is refused. Bytes are called not a save exactly when they lack the opening mark, and of an unknown version exactly when they name one.
- When a conversion stops the restore of a good save, the failure names a state that couldn't be converted. You get back just the ids before that state, oldest first, and each once.

## What's only tested
A slow model of the spec checks every call after each step of many sessions, which also save and restore their history. It checks every trim of every tree of six states too. The model and some examples are all that check these:

- The id or name in a failure is the right one, where the proofs above don't say so. That includes which of several bookmarks a refused `prune` or `prune_outside` names, and the state that a failed `save` names. Each failure has the right text, and the right cause, states or version.
- The rows come in the right order, with the right lanes, depths and bookmarks. The drawing joins its lines and shows the right things in them, and it's tried with every character.
- A restored history answers later calls as the original would, and saves to the same bytes. Each state is converted once, in order, and none after a failure or before a refusal.
- A save is laid out as FORMAT.md says, has the stated size, and has nothing that was removed. Each kind of impossible history is refused, and a save from version 1 still opens.

Speed and memory are only tested too. The scripts in test/ check those, and how the package works in a user's hands.

| Script | What it checks |
|-|-|
| large.stet | The calls work on deep, wide and forking trees of a million states. |
| large_trims.stet | A million states in several shapes are trimmed in time, and so is a history after each of 50,000 edits. |
| large_saves.stet | A million states in several shapes are saved and restored, within limits on time and memory. |
| recent.stet | Calls about recent states don't slow down as the past grows, and nor does a trim with nothing to remove. |
| quick_refusals.stet | The two refusals that are called quick below take about as long with 300,000 states as with 3,000. Other refusals finish in time, including one after each of 200,000 edits with an old bookmark in the way. |
| memory.stet | As a tree of Ints grows, moves, is pruned, is restored and loses bookmarks, it stays under 450 bytes for each state and 250 for each bookmark, plus 64 KB. It also runs with Texts, and with arrays of 1 KB and 64 KB. |
| readme_programs.sh | Both of this page's programs run as shown. The one that saves is run alone, 20 times at once, and after a run that was killed in its turn. |
| release_as_a_user.sh | A new program can add the package and be released, with a record and an uncopyable handle as states. |
| every_call_is_proved.sh | No public call is left out of the proof that none panics or hangs. |

## Fine print
### Ids and states
An id's `number` counts up from 0, and one history never gives it out twice. But nothing ties an id to its tree, so use it only with the tree that it came from. In another tree it can name, and prune, some other state. The same goes for a history that's restored from an older save, which reuses the ids that were given out since.

A state needn't be copyable, but it can't hold a borrow or be a `must finish` type. For large documents, a `Frozen` value that shares its parts is another way to save memory.

### How a trim chooses
`trim` works as if it removed one state at a time. A state can go if it isn't the current one, and either has no children left, or is the root and has just one, which becomes the root. Each time, the oldest state that can go is taken, however new it is. So the undo and redo paths can get shorter too. A limit below 1 counts as 1, and a trim isn't a visit.

If any of those states has a bookmark, the whole trim fails with `Protected.bookmark(name)` and removes nothing. It names a bookmark of the first bookmarked state whose turn comes, and the first by name if that has several.

### Names in the drawing
In the drawing, each character that ends a line in a label or a bookmark's name becomes one space. So does each control character in a name (U+0000 to U+001F, and U+007F to U+009F). All other characters are drawn as given, including marks that change the direction of text, and a label's tabs and escape codes, so that you can color it.

Everywhere else, names stay exactly as they were given. That includes `rows()`, `bookmarks()` and failures' texts, so clean those before you print them if a save came from someone else.

### Saves
FORMAT.md describes a save, and later releases will open it. It takes 64 bytes, 32 for each state and 16 for each bookmark, besides the states' bytes and the names, and it holds nothing of pruned states' contents or removed bookmarks. Saving changes nothing, and saving a freshly restored history gives the same bytes, if your conversion does.

Each way, every state is converted once, oldest first, and the first failure stops the work. `restore` checks everything else before it converts any. The checksum catches accidents, but anyone can forge one, so your `from_bytes` has to cope with any bytes. Each of these failures has a text to show to a person, if its `cause` does.

| Failure | Means |
|-|-|
| `SaveFailed { id, cause }` | Your conversion failed for that state, and `cause` is your own failure. |
| `RestoreFailed { id, cause, made }` | The same. `made` has the states before it, oldest first with their ids, so that you can release their handles. |
| `BadSave.not_a_save` | The bytes don't begin with the format's whole opening mark. |
| `BadSave.unknown_version(version)` | They name a version of the format that this release can't read. |
| `BadSave.damaged` | Anything else: they're cut short, added to or changed, or they describe an impossible history. |

Stet doesn't let one function pass on two kinds of `RestoreFailed`, or of `SaveFailed`. So if yours handles histories of different types, catch those there.

### Counters
Filling a counter takes 2^48 states at once, or 2^63 edits and undo steps, counting those inside jumps. A save is refused as damaged if its next id or its clock of visits is above 2^62, so a restored history has room for at least 2^62 - 1 more edits and undo steps. Saving never fails because of a counter, so a history that has passed that limit still saves, but won't restore.

### Memory
With Ints as states, each took about 130 bytes, or about 300 after heavy pruning. A state that holds a large array in place can take five times its size, and is slower to prune, unless you put it in a `Box`. Your program can use pruned memory again, but a few scattered survivors can keep it from going back to the system. When one branch in 100 was kept, that came to 1,700 bytes a state.

While they work, `save` and `restore` hold a copy of every state's bytes, besides the save itself. Restoring takes time and memory in keeping with the bytes that it's given, whatever counts or ids they state.

### Time
| Calls | What they cost |
|-|-|
| Recording, undoing, redoing and reading | They take constant or logarithmic time. |
| A route, a jump, a chronological step, `undo_path` and `redo_path` | They take time for each state on the way. |
| `prune` and `prune_outside` | They look at the states that they'd remove, the bookmarks, and the pruned state's siblings. |
| `trim` | Unless the history is already within the limit, it looks at the bookmarks, at the states from the oldest to the newest that it removes, and at their siblings. A million small states took up to 3 seconds, depending on the tree's shape. |
| `prune_abandoned`, `rows` and `draw` | They look at the whole tree. |
| `save` and `restore` | A million small states took under a second, whatever the tree's shape. |

Pruning that leaves the tree at under half of its peak also moves the survivors to smaller tables.

Two refusals stay quick as a history grows, though they do look at every bookmark. One is `prune_outside` of any of the newest few hundred survivors, however many states have been pruned. The other is a trim whose first bookmarked state, and all whose turns come before it, are among the oldest few hundred. Other refused trims may look at the whole history.

Three ways of working get slow in a large history, since each call repeats most of the last one's work.

- **Removing the bookmarks that stop a trim, one at a time.** A refusal names just one, and each new try starts over. Trimming a line of 100,000 states to 200 that way took 6 seconds with a bookmark on every 100th, and a minute with one on every 10th.
- **Pruning a wide fork one child at a time.** That took 0.6 seconds for 20,000 children, and 15 seconds for 100,000. One call of `trim` or `prune_abandoned` clears a million in about a second.
- **Stepping through two rival branches that were edited in turn.** Each step crosses from one branch to the other, so the whole walk takes quadratic time. With `later`, 10,000 states took 1.4 seconds, and 40,000 took 28 seconds. Making them, with a jump before each edit, took about as long.

### Where the proofs stop
The proofs are for states of Text. Those about a single call are checked for Int too, apart from the one that rules out panics. They rely on the claims of Stet's own libraries, and don't cover running out of memory, how long a call takes, or what happens inside the `label` and the conversions that you pass in.

Saving and then restoring is proved for one pair of conversions, from a Text to its bytes and back. No proof covers a save whose conversion can fail, or says what comes back from a conversion that has effects, such as opening a handle.

### Releasing your program
Your own release proves some of the package's claims again, for your type of state, which can take a minute the first time.

`stet add` mentions some calls of `panic`, and loops that may not terminate, since it counts them without using the claims that rule them out. `stet prove proved.stet` here proves those claims. A program's `must terminate` doesn't use them either, so it stops a release that uses this package. Put `claim terminates` on your own functions instead. `must not panic` stops a release too, since a counter could fill.
