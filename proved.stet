// Laws about several calls. This file is only here for its proofs, and users can't import it.
import ./undotree { Id, UndoTree, is_ascending }

// Redo straight after undo returns to the same place.
pub fn undo_then_redo(edit tree: UndoTree<Text>) {
  claim tree.current == old tree.current and tree.has_same_history(old tree)

  if tree.undo() { tree.redo() }
}

// Stepping forward from the oldest state visits every survivor once, in order.
pub fn step_through(edit tree: UndoTree<Text>) -> List<Id> {
  claim succeeds and is_ascending(result)
  claim succeeds and every id: Id { result.has(id) == (old tree).has(id) }
  claim terminates

  tree.go_to(tree.root())
  var visited: List<Id> = [tree.current]
  while tree.later() {
    invariant tree.has_same_history(old tree) and is_ascending(visited)
    invariant every id: Id { visited.has(id) == (tree.has(id) and id <= tree.current) }
    decreases Int.max_value() - tree.current.number

    visited.push(tree.current)
  }

  visited
}

pub type Call =
  | record(Text)
  | undo
  | redo
  | earlier
  | later
  | go_to(Id)
  | go_to_bookmark(Text)
  | set_bookmark(Text)
  | set_bookmark_at(Text, Id)
  | remove_bookmark(Text)
  | prune(Id)
  | prune_outside(Id)
  | prune_abandoned

spec fn prunes(call: Call) -> Bool { call is :prune(_) | :prune_outside(_) | :prune_abandoned }

spec fn changes_bookmarks(call: Call) -> Bool {
  call is :set_bookmark(_) | :set_bookmark_at(_, _) | :remove_bookmark(_)
}

// The harm that must never come to a state, whatever calls are made and whichever are refused.
pub fn make_calls(edit tree: UndoTree<Text>, calls: [Call], id: Id, name: Text) {
  // An id never leads to a different state, and once pruned it never leads to one again.
  claim if (old tree).has_issued(id) and tree.has(id) {
    identical(tree.get(id), (old tree).get(id))
  }

  // Only pruning loses a state.
  claim if (old tree).has(id) and not calls.any(prunes) { tree.has(id) }

  // Not even pruning loses one that stays bookmarked.
  claim if (old tree).bookmark(name) == id and not calls.any(changes_bookmarks) { tree.has(id) }

  for at, call in calls {
    invariant if (old tree).has_issued(id) {
      tree.has_issued(id) and (not tree.has(id) or identical(tree.get(id), (old tree).get(id)))
    }

    invariant if (old tree).has(id) and not calls[..at].any(prunes) { tree.has(id) }
    invariant if not calls[..at].any(changes_bookmarks) {
      tree.bookmark(name) == (old tree).bookmark(name)
    }

    make_call(edit tree, call) catch _ {}
  }
}

fn make_call(edit tree: UndoTree<Text>, call: Call) {
  match call {
    :record(state) => _ = tree.record(state)
    :undo => _ = tree.undo()
    :redo => _ = tree.redo()
    :earlier => _ = tree.earlier()
    :later => _ = tree.later()
    :go_to(id) => tree.go_to(id)
    :go_to_bookmark(name) => tree.go_to_bookmark(name)
    :set_bookmark(name) => _ = tree.set_bookmark(name)
    :set_bookmark_at(name, id) => _ = tree.set_bookmark_at(name, id)
    :remove_bookmark(name) => _ = tree.remove_bookmark(name)
    :prune(id) => _ = tree.prune(id)
    :prune_outside(id) => _ = tree.prune_outside(id)
    :prune_abandoned => _ = tree.prune_abandoned()
  }
}
