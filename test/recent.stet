// Checks that a call about the last few states doesn't pay for the long history behind them. An
// editor makes such calls after every edit. quick_refusals.stet does the same for refusals.
import undotree { Id, UndoTree }
import ./long_past

type Call = read | undo_and_redo | step | jump | route | bookmark | record_and_prune | trim_nothing

fn make_call(edit tree: UndoTree<Int>, fork: Id, side: Id, call: Call) {
  here = tree.current
  match call {
    :read => _ = (tree.state(), tree.newest(), tree.branch(fork), tree.redo_path())
    :undo_and_redo => _ = (tree.undo(), tree.redo())
    :step => _ = (tree.earlier(), tree.later())
    :jump => {
      tree.go_to_bookmark("side")
      tree.go_to(here)
    }
    :route => _ = tree.route(side, here)
    :bookmark => _ = (tree.set_bookmark("here"), tree.remove_bookmark("here"))
    :record_and_prune => {
      tried = tree.record(0)
      tree.undo()
      tree.prune(tried)
    }
    :trim_nothing => tree.trim(tree.size())
  }
}

fn main() {
  for call in Call.all {
    long_past.repeat_in_each(
      "{call}",
      (edit history) => make_call(edit history.tree, history.fork, history.side, call),
    )
  }
}
