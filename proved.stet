// Laws about several calls. This file is only here for its proofs, and users can't import it.
import ./undotree { Id, UndoTree }

// Redo straight after undo returns to the same place.
pub fn undo_then_redo(edit tree: UndoTree<Text>) {
  claim tree.current == old tree.current and tree.has_same_history(old tree)

  if tree.undo() { tree.redo() }
}
