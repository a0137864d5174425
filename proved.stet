// Laws about several calls. This file is only here for its proofs, and users can't import it.
import ./undotree { Id, UndoTree, is_ascending }

// Redo straight after undo returns to the same place.
pub fn undo_then_redo(edit tree: UndoTree<Text>) {
  claim tree.current == old tree.current and tree.has_same_history(old tree)

  if tree.undo() { tree.redo() }
}

// Stepping forward from the oldest state visits every survivor once, in order.
pub fn step_through(edit tree: UndoTree<Text>) -> List<Id> {
  claim succeeds and is_ascending(result)
  claim succeeds and every id: Id { result.has(id) == (old tree).has(id) }
  claim terminates

  tree.go_to(tree.root())
  var visited: List<Id> = [tree.current]
  while tree.later() {
    invariant tree.has_same_history(old tree) and is_ascending(visited)
    invariant every id: Id { visited.has(id) == (tree.has(id) and id <= tree.current) }
    decreases Int.max_value() - tree.current.number

    visited.push(tree.current)
  }

  visited
}
