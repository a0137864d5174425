#!/bin/sh
# Adds the package to a new program, and releases that. A user's release proves the package's
# `proved require`s and guards again for the user's own types of state, without our saved proofs.
# So a proof that only just passes here, or a guard in undotree.stet that needs a claim, can stop
# their release though `stet prove` passes.
set -eu

package=$(pwd)
project=$(mktemp -d)
trap 'rm -rf "$project"' EXIT
cd "$project"

stet new . tool empty
rm -f src/*.tests
stet add "$package" you/undotree
cat > src/main.stet <<'END'
import json { Json }
import you/undotree { RestoreFailed, UndoTree }

data Sketch { title: Text, zoom: F64, layers: Map<Text, Int> = Map() }
Sketch is Json
unique type Handle { slot: Int }

fn use_every_call<T: Owned, E>(
  take first: T,
  take second: T,
  take third: T,
  take fourth: T,
  to_bytes: fn(T) -> List<u8>,
  from_bytes: fn([u8]) -> T fails E,
) {
  var history = UndoTree<T>.new(first)
  tried = history.record(second)
  history.set_bookmark("first try")
  history.undo()
  kept = history.record(third)
  history.set_bookmark_at("best", kept)
  history = UndoTree<T>.restore(history.save(to_bytes), from_bytes) catch RestoreFailed(failure) {
    panic("only {failure.made.size} states were restored")
  }

  history.earlier()
  history.later()
  history.go_to_bookmark("first try")
  history.remove_bookmark("first try")
  history.go_to(history.root())
  history.redo()
  _ = history.state()
  Console.print(history.draw(_ => ""))
  Console.print("{history.route(tried, kept).down} {history.undo_path()} {history.branch(kept)}")
  history.go_to(history.newest())
  pruned = history.prune(tried).size + history.prune_abandoned().size
  Console.print("{pruned} {history.prune_outside(kept).size} {history.ids()}")
  history.record(fourth)
  history.set_bookmark("best")
  Console.print("{history.trim(1).map(each => each.id)} {history.ids()}")
}

fn sketch(title: Str) -> Sketch { Sketch { title, zoom: 1.0 } }

fn main() {
  use_every_call(
    sketch("blank"),
    sketch("circle"),
    sketch("square"),
    sketch("star"),
    state => json.encode(state).bytes,
    bytes => json.decode<Sketch>(bytes.utf8_lossy()),
  )

  // One of these conversions could panic, and the other has an effect.
  var last_slot = 3
  use_every_call(
    Handle { slot: 0 },
    Handle { slot: 1 },
    Handle { slot: 2 },
    Handle { slot: 3 },
    handle => [u8(handle.slot)],
    _ => {
      last_slot += 1
      Handle { slot: last_slot }
    },
  )
}
END
stet release

cat > once <<'END'
○ #0
├─● #1
○ #2 [best]
[#2] [#0] [#2]
1 1 [#2]
[#2] [#3]
END
cat once once > expected
out/main > printed
diff expected printed
