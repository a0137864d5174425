import undotree { Protected, UndoTree }
import ./helpers { Handle, id, line, numbers, record, states }

// Makes this tree, and leaves 6 as the current state.
//   0 ┬ 1 ─ 2
//     ├ 3 ─ 4
//     └ 5 ─ 6
fn three_attempts() -> UndoTree<Int> {
  var tree = UndoTree<Int>.new(0)
  for first in [1, 3, 5] {
    tree.go_to(id(0))
    record(edit tree, first, first + 1)
  }

  tree
}

test "a history that's within the limit is left as it is" {
  var tree = line(5)
  before = copy tree
  expect tree.trim(each(6, 100, Int.max_value())).is_empty()
  expect tree == before
}

test "a line is trimmed from its oldest end, and the limit isn't remembered" {
  var tree = line(5)
  expect states(tree.trim(3)) == [0, 1, 2]
  expect tree.root() == id(3) and numbers(tree.undo_path()) == [4, 3]
  expect tree.record(6) == id(6) and tree.size() == 4
}

test "old branches go from their tips, and the root goes once it has one child" {
  var tree = three_attempts()
  expect states(tree.trim(6)) == [2]
  expect states(tree.trim(4)) == [1, 4]
  expect states(tree.trim(2)) == [0, 3]
  expect tree.root() == id(5)
}

test "trimmed states come back oldest first, whatever order they went in" {
  var tree = three_attempts()
  expect states(tree.trim(2)) == [0, 1, 2, 3, 4]
}

test "once the current state is the root, the redo path is trimmed from its far end" {
  var tree = line(5)
  tree.go_to(id(1))
  expect states(tree.trim(3)) == [0, 4, 5]
  expect tree.root() == id(1) and tree.current == id(1) and numbers(tree.redo_path()) == [2, 3]
  expect tree.record(6) == id(6)
}

test "if redo's branch is trimmed, it takes the one that was visited before" {
  var tree = UndoTree<Int>.new(0)
  for state in 1..=3 {
    tree.record(state)
    tree.undo()
  }

  tree.go_to(id(2))
  tree.go_to(id(1))
  tree.undo()
  expect numbers(tree.redo_path()) == [1]
  expect states(tree.trim(3)) == [1]
  expect numbers(tree.redo_path()) == [2]
}

test "a limit of 1 or less leaves just the current state" {
  var tree = line(2)
  tree.undo()
  limit = each(1, 0, -1, Int.min_value())
  expect states(tree.trim(limit)) == [0, 2]
  expect numbers(tree.ids()) == [1] and not tree.can_undo() and not tree.can_redo()
  expect tree.trim(limit).is_empty()
}

test "trimmed handles are handed back, before and after reopening" {
  var tree = UndoTree<Handle>.new(Handle { slot: 10 })
  for first in [11, 13, 15] {
    tree.go_to(id(0))
    for slot in first..=first + 1 { tree.record(Handle { slot }) }
  }

  expect tree.trim(4).map(each => (each.id.number, each.state.slot)) == [(1, 11), (2, 12), (4, 14)]
  bytes = tree.save(handle => [u8(handle.slot)])
  tree = UndoTree<Handle>.restore(bytes, saved => Handle { slot: saved[0] })
  expect tree.trim(2).map(each => (each.id.number, each.state.slot)) == [(0, 10), (3, 13)]
}

test "a trim that would take a bookmarked state is refused, and changes nothing" {
  var tree = three_attempts()
  tree.set_bookmark_at("z", id(4))
  tree.set_bookmark_at("start", id(0))
  before = copy tree
  expect tree.trim(each(4, 3, 2, 1, 0)) fails Protected.bookmark("z")
  expect tree == before
}

test "a refused trim names a bookmark of the first bookmarked state whose turn comes" {
  var tree = line(2)
  tree.go_to(id(0))
  record(edit tree, 3, 4)
  tree.set_bookmark_at("a", id(1))
  tree.set_bookmark_at("z", id(2))
  tree.set_bookmark_at("y", id(2))
  expect tree.trim(2) fails Protected.bookmark("y")
  expect tree.prune(id(1)) fails Protected.bookmark("a")

  tree.remove_bookmark("y")
  tree.remove_bookmark("z")
  expect tree.trim(2) fails Protected.bookmark("a")
  expect tree.size() == 5
  expect states(tree.trim(4)) == [2]
}

test "a bookmark that a trim doesn't reach makes no difference" {
  var tree = three_attempts()
  tree.set_bookmark("here")
  tree.set_bookmark_at("next to go", id(4))
  expect states(tree.trim(5)) == [1, 2]
  tree.remove_bookmark("next to go")
  expect states(tree.trim(1)) == [0, 3, 4, 5]
  expect tree.bookmark("here") == id(6)
}
