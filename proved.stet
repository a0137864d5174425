// Laws about several calls. This file is only here for its proofs, and users can't import it.
import sorted
import ./tree/format
import ./tree/shape
import ./undotree { BadSave, Id, UndoTree, is_ascending }

// Redo straight after undo returns to the same place.
pub fn undo_then_redo(edit tree: UndoTree<Text>) {
  claim tree.current == old tree.current and tree.has_same_history(old tree)

  if tree.undo() { tree.redo() }
}

// Stepping forward from the oldest state visits every survivor once, in order.
pub fn step_through(edit tree: UndoTree<Text>) -> List<Id> {
  claim succeeds and is_ascending(result)
  claim succeeds and every id: Id { result.has(id) == (old tree).has(id) }
  claim terminates

  tree.go_to(tree.root())
  var visited: List<Id> = [tree.current]
  while tree.later() {
    invariant tree.has_same_history(old tree) and is_ascending(visited)
    invariant every id: Id { visited.has(id) == (tree.has(id) and id <= tree.current) }
    decreases Int.max_value() - tree.current.number

    visited.push(tree.current)
  }

  visited
}

// `undo_path` lists just the states that repeated undos reach.
pub fn undo_all(edit tree: UndoTree<Text>) -> List<Id> {
  claim result == (old tree).undo_path() and tree.current == tree.root()

  var visited = List<Id>()
  while tree.undo() {
    invariant tree.has_same_history(old tree)
    invariant visited + (old tree).undos_from(tree.current)
      == (old tree).undos_from(old tree.current)
    decreases tree.current.number

    visited.push(tree.current)
  }

  visited
}

// `redo_path` lists just the states that repeated redos reach.
pub fn redo_all(edit tree: UndoTree<Text>) -> List<Id> {
  claim result == (old tree).redo_path()

  var visited = List<Id>()
  while tree.redo() {
    invariant every id: Id { tree.redo_from(id) == (old tree).redo_from(id) }
    invariant visited + (old tree).redos_from(tree.current)
      == (old tree).redos_from(old tree.current)
    decreases Int.max_value() - tree.current.number

    visited.push(tree.current)
  }

  visited
}

// Tidying up never takes away an undo or a redo, or changes where one leads.
pub fn tidy_up(edit tree: UndoTree<Text>) {
  claim tree.undo_path() == (old tree).undo_path()
  claim tree.redo_path() == (old tree).redo_path()

  tree.prune_abandoned()
  proof keeps_undos(old tree, tree, tree.current)

  // Without this step the proof is slow.
  prove every id in (old tree).redos_from(tree.current) {
    (old tree).is_in_use(id) and (old tree).is_within(id, id)
  }

  proof keeps_redos(old tree, tree, tree.current)
}

// Wherever I've been to look around, tidying up never takes my latest work, or what led to it.
pub fn look_around_and_tidy_up(edit tree: UndoTree<Text>, stops: [Id]) {
  claim tree.newest() == (old tree).newest()
  claim tree.undos_from(tree.newest()) == (old tree).undos_from(tree.newest())

  for stop in stops {
    invariant tree.has_same_history(old tree)

    tree.go_to(stop) catch _ {}
  }

  tree.prune_abandoned()
  proof keeps_undos(old tree, tree, tree.newest())
}

proof fn keeps_undos(before: UndoTree<Text>, after: UndoTree<Text>, start: Id) {
  require every id: Id {
    if after.has(id) { after.parent(id) == before.parent(id) }
  }

  require after.has(start)
  claim after.undos_from(start) == before.undos_from(start)
  decreases max(start.number, 0)

  if after.parent(start) is some(parent) { keeps_undos(before, after, parent) }
}

proof fn keeps_redos(before: UndoTree<Text>, after: UndoTree<Text>, start: Id) {
  require every id: Id {
    if after.has(id) { after.parent(id) == before.parent(id) }
  }

  require every id: Id {
    if before.redo_from(id) is some(child) and after.has(id) and after.has(child) {
      after.redo_from(id) == child
    }
  }

  require after.has(start) and every id in before.redos_from(start) { after.has(id) }
  claim after.redos_from(start) == before.redos_from(start)
  decreases before.redos_from(start).size

  prove after.redo_from(start) == before.redo_from(start)

  if before.redo_from(start) is some(child) { keeps_redos(before, after, child) }
}

// Reopening a history gives it back as it was, and is only refused if a counter is past its limit.
pub fn reopen(tree: UndoTree<Text>) -> UndoTree<Text> {
  claim if succeeds { result.has_same_outline(tree) }
  claim if succeeds {
    every id: Id { result.get(id) == tree.get(id) }
  }

  claim succeeds == tree.has_room()

  bytes = tree.save(state => state.bytes)
  reopened = restore(bytes)
  prove every saved: format.Save {
    if tree.is_described_by(saved) and reopened.is_described_by(saved) {
      reopened.has_same_outline(tree)
    }
  } by {
    reopened.save_settles_outline(tree, saved)
  }

  reopened
}

// A save that's cut short, has bytes added or has any one byte changed is always refused.
pub fn restore_cut_short(tree: UndoTree<Text>, size: Size) -> Bool {
  claim succeeds and result

  bytes = tree.save(state => state.bytes)
  size >= bytes.size or is_refused(bytes[..size])
}

pub fn restore_with_more(tree: UndoTree<Text>, more: [u8]) -> Bool {
  claim succeeds and result

  bytes = tree.save(state => state.bytes)
  more.is_empty() or is_refused(bytes + more)
}

pub fn restore_changed(tree: UndoTree<Text>, at: Size, byte: u8) -> Bool {
  claim succeeds and result

  var bytes = tree.save(state => state.bytes)
  if at >= bytes.size or bytes[at] == byte { return true }
  proof format.change_shows(bytes, at, byte)
  bytes[at] = byte
  is_refused(bytes)
}

fn is_refused(bytes: [u8]) -> Bool {
  claim if not format.is_intact(bytes) { result }

  _ = restore(bytes) catch problem { return problem is BadSave(_) }
  false
}

pub type Call =
  | record(Text)
  | undo
  | redo
  | earlier
  | later
  | go_to(Id)
  | go_to_bookmark(Text)
  | set_bookmark(Text)
  | set_bookmark_at(Text, Id)
  | remove_bookmark(Text)
  | prune(Id)
  | prune_outside(Id)
  | prune_abandoned
  | trim(Int)

spec fn prunes(call: Call) -> Bool {
  call is :prune(_) | :prune_outside(_) | :prune_abandoned | :trim(_)
}

spec fn changes_bookmarks(call: Call) -> Bool {
  call is :set_bookmark(_) | :set_bookmark_at(_, _) | :remove_bookmark(_)
}

// The harm that must never come to a state, whatever calls are made and whichever are refused.
pub fn make_calls(edit tree: UndoTree<Text>, calls: [Call], id: Id, name: Text) {
  // An id never leads to a different state, and once pruned it never leads to one again.
  claim if (old tree).has_issued(id) and tree.has(id) {
    identical(tree.get(id), (old tree).get(id))
  }

  // Only pruning loses a state.
  claim if (old tree).has(id) and not calls.any(prunes) { tree.has(id) }

  // Not even pruning loses one that stays bookmarked.
  claim if (old tree).bookmark(name) == id and not calls.any(changes_bookmarks) { tree.has(id) }

  for at, call in calls {
    invariant if (old tree).has_issued(id) {
      tree.has_issued(id) and (not tree.has(id) or identical(tree.get(id), (old tree).get(id)))
    }

    // The prover can find this one itself, but it's the reason that the second claim holds.
    invariant if (old tree).has(id) and not calls[..at].any(prunes) { tree.has(id) }
    invariant if not calls[..at].any(changes_bookmarks) {
      tree.bookmark(name) == (old tree).bookmark(name)
    }

    make_call(edit tree, call) catch _ {}
  }
}

// Redo follows the branch last visited. Start in one branch, and make any calls that stay out of
// its sibling's. For as long as the first survives, redo doesn't take the sibling.
pub fn redo_after_calls(
  edit tree: UndoTree<Text>,
  calls: [Call],
  visited: Id,
  sibling: Id,
) -> Bool {
  proved require tree.are_siblings(visited, sibling) and tree.holds_current(visited)
  proved require not tree.holds_current(sibling)
  claim result

  for call in calls {
    invariant tree.has_issued(visited) and tree.has_issued(sibling)
    invariant if tree.has(visited) and tree.has(sibling) {
      tree.are_siblings(visited, sibling) and tree.was_visited_after(visited, sibling)
    }

    make_call(edit tree, call) catch _ {}
    if tree.branch(sibling).has(tree.current) { return true }
  }

  not (tree.has(visited) and tree.redo() and tree.current == sibling)
}

fn make_call(edit tree: UndoTree<Text>, call: Call) {
  // Only a full counter can stop a call: after 2^63 edits and moves, or at 2^48 states.
  claim never panics except [shape.one_more, sorted.SortedMap.count_one_more]
  claim terminates

  claim tree.keeps_visit_order(old tree)
  claim every id: Id {
    if (old tree).has_issued(id) {
      tree.has_issued(id) and ((old tree).has(id) or not tree.has(id))
    }
  }

  claim every a: Id {
    every b: Id {
      if (old tree).are_siblings(a, b) and tree.has(a) and tree.has(b) { tree.are_siblings(a, b) }
    }
  }

  match call {
    :record(state) => _ = tree.record(state)
    :undo => _ = tree.undo()
    :redo => _ = tree.redo()
    :earlier => _ = tree.earlier()
    :later => _ = tree.later()
    :go_to(id) => tree.go_to(id)
    :go_to_bookmark(name) => tree.go_to_bookmark(name)
    :set_bookmark(name) => _ = tree.set_bookmark(name)
    :set_bookmark_at(name, id) => _ = tree.set_bookmark_at(name, id)
    :remove_bookmark(name) => _ = tree.remove_bookmark(name)
    :prune(id) => _ = tree.prune(id)
    :prune_outside(id) => _ = tree.prune_outside(id)
    :prune_abandoned => _ = tree.prune_abandoned()
    :trim(limit) => _ = tree.trim(limit)
  }
}

// No call that only reads a tree can panic or run forever, whatever the tree and the arguments.
pub fn make_queries(tree: UndoTree<Text>, id: Id, other: Id, name: Text) {
  claim never panics
  claim terminates

  _ = (tree.state(), tree.get(id), tree.has(id), tree.size())
  _ = (tree.root(), tree.newest(), tree.ids(), tree.parent(id), tree.children(id), tree.branch(id))
  _ = (tree.can_undo(), tree.can_redo(), tree.undo_path(), tree.redo_path())
  _ = (tree.bookmark(name), tree.bookmarks(), tree.rows(), tree.draw(state => state))
  _ = tree.save(state => state.bytes)
  _ = tree.route(id, other)
}

// Nor can making a tree. The exception is for a map of 2^48 entries, and this one has none yet.
pub fn start(initial: Text) -> UndoTree<Text> {
  claim never panics except [sorted.SortedMap.count_one_more]
  claim terminates

  UndoTree<Text>.new(initial)
}

// Nor can restoring one, whatever the bytes. The exception is for a save of 2^48 states.
pub fn restore(bytes: [u8]) -> UndoTree<Text> {
  claim never panics except [sorted.SortedMap.count_one_more]
  claim terminates

  UndoTree<Text>.restore(bytes, state => state.utf8() else fail NotText {})
}

pub data NotText {}
