// Repeats a call about the last few states of several long histories, with a limit on time. It has
// no `main`, so it isn't run as a script.
import undotree { Id, UndoTree }
import ./helpers { Growth, grown, in_time }

// Each check takes well under a second, and would take minutes if every call looked at every state.
const states = 100_000
const calls = 50_000
const time_limit = 10s
const pasts: List<Growth> = [:line, :side_branches, :undone_wide_fork]

type Mark = on_root | halfway | on_last_side_branch

// A long past that ends in a fork, with the current state on one side and a bookmark on the other.
pub data History { tree: UndoTree<Int>, fork: Id, side: Id }

fn history(past: Growth, mark: Mark) -> History {
  var tree = grown(past, states - 1)
  fork = tree.record(0)
  side = tree.record(0)
  tree.set_bookmark("side")
  tree.undo()
  tree.record(0)
  marked = match mark {
    :on_root => tree.root()
    :halfway => Id { number: states / 2 }
    :on_last_side_branch => Id { number: states - 2 }
  }

  tree.set_bookmark_at("past", marked)
  History { tree, fork, side }
}

pub fn repeat_in_each<E: Copy>(what: Str, call: concurrent fn(edit History) fails E) {
  for past in pasts {
    for mark in Mark.all {
      Console.print("{past} {mark} {what}")
      in_time(time_limit, () => {
        var long = history(past, mark)
        for _ in 0..calls { call(edit long) }
      })
    }
  }
}
