// Checks that a call about the last few states doesn't pay for the long history behind them,
// whether it's carried out or refused. An editor makes such calls after every edit.
import tasks
import undotree { Id, Protected, UndoTree }
import ./helpers { Growth, grown }

// Each check takes well under a second, and would take minutes if every call looked at every state.
const states = 100_000
const calls = 50_000
const time_limit = 10s
const pasts: List<Growth> = [:line, :side_branches, :undone_wide_fork]

type Mark = on_root | halfway | on_last_side_branch

type Call =
  | read
  | undo_and_redo
  | step
  | jump
  | route
  | bookmark
  | record_and_prune
  | prune_current
  | prune_bookmarked
  | prune_outside_current
  | prune_outside_bookmarked
  | trim_nothing

// A long past that ends in a fork, with the current state on one side and a bookmark on the other.
data History { tree: UndoTree<Int>, fork: Id, side: Id }

fn history(past: Growth, mark: Mark) -> History {
  var tree = grown(past, states - 1)
  fork = tree.record(0)
  side = tree.record(0)
  tree.set_bookmark("side")
  tree.undo()
  tree.record(0)
  marked = match mark {
    :on_root => tree.root()
    :halfway => Id { number: states / 2 }
    :on_last_side_branch => Id { number: states - 2 }
  }

  tree.set_bookmark_at("past", marked)
  History { tree, fork, side }
}

fn make_call(edit tree: UndoTree<Int>, fork: Id, side: Id, call: Call) {
  here = tree.current
  match call {
    :read => _ = (tree.state(), tree.newest(), tree.branch(fork), tree.redo_path())
    :undo_and_redo => _ = (tree.undo(), tree.redo())
    :step => _ = (tree.earlier(), tree.later())
    :jump => {
      tree.go_to_bookmark("side")
      tree.go_to(here)
    }
    :route => _ = tree.route(side, here)
    :bookmark => _ = (tree.set_bookmark("here"), tree.remove_bookmark("here"))
    :record_and_prune => {
      tried = tree.record(0)
      tree.undo()
      tree.prune(tried)
    }
    :prune_current => expect_refusal(:current, () => _ = tree.prune(fork))
    :prune_bookmarked => expect_refusal(:bookmark("side"), () => _ = tree.prune(side))
    :prune_outside_current => expect_refusal(:current, () => _ = tree.prune_outside(side))
    :prune_outside_bookmarked =>
      expect_refusal(:bookmark("past"), () => _ = tree.prune_outside(fork))
    :trim_nothing => tree.trim(tree.size())
  }
}

fn expect_refusal(expected: Protected, prune: fn() fails undotree.UnknownId | Protected) {
  prune() catch Protected(reason) {
    if reason == expected { return }
  }

  panic("pruning wasn't refused for the right reason")
}

fn repeat_call(past: Growth, mark: Mark, call: Call) {
  var long = history(past, mark)
  for _ in 0..calls { make_call(edit long.tree, long.fork, long.side, call) }
}

fn after_many_previews() -> UndoTree<Int> {
  var tree = UndoTree<Int>.new(0)
  tree.set_bookmark("start")
  for n in 1..=100_000 { tree.record(n) }
  for _ in 0..200_000 {
    preview = tree.record(0)
    tree.undo()
    tree.prune(preview)
  }

  tree
}

fn refuse_to_forget(take tree: UndoTree<Int>) {
  for number in [100_000, 99_900] {
    for _ in 0..10_000 {
      expect_refusal(:bookmark("start"), () => _ = tree.prune_outside(Id { number }))
    }
  }

  if tree.size() != 100_001 { panic("a refusal removed some states") }
}

fn main() {
  for past in pasts {
    for mark in Mark.all {
      for call in Call.all {
        Console.print("{past} {mark} {call}")
        tasks.isolated(
          limits: tasks.Limits { cpu: :total(time_limit) },
          () => repeat_call(past, mark, call),
        )
      }
    }
  }

  tree = after_many_previews()
  tasks.isolated(limits: tasks.Limits { cpu: :total(2s) }, () => refuse_to_forget(tree))
}
