// Goes between a tree's shape and what a save says about it.
import ./format { SavedState, no_parent }
import ./shape { Id, Shape }

// Returns what's saved for one state.
pub fn describe(shape: Shape, id: Id, take bytes: List<u8>) -> SavedState {
  proved require shape.has(id)

  node = shape.nodes[id]
  SavedState { id, parent: node.parent else no_parent, last_visit: node.last_visit, bytes }
}
