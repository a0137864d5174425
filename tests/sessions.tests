// Short sessions in which one kind of call has to follow correctly from another.
import undotree { Protected, Route, UndoTree, UnknownId }
import ./helpers { id, ids, line, numbers, record, states }

fn reopen(edit tree: UndoTree<Int>) {
  tree = UndoTree<Int>.restore(tree.save(state => [u8(state)]), bytes => Int(bytes[0]))
}

fn drawing(tree: UndoTree<Int>) -> List<Text> { tree.draw(_ => "").lines().map(each => "{each}") }

// Records a line of states that branches off from #0.
fn start_again(edit tree: UndoTree<Int>, first: Int, last: Int) {
  tree.go_to(id(0))
  record(edit tree, first, last)
}

test "a bookmark only protects the state that it's on now" {
  var tree = line(2)
  tree.set_bookmark("m")
  start_again(edit tree, 3, 4)
  start_again(edit tree, 5, 5)
  tree.set_bookmark_at("m", id(4))
  expect states(tree.prune(id(1))) == [1, 2]
  expect tree.prune(id(3)) fails Protected.bookmark("m")

  tree.set_bookmark_at("m", id(5))
  expect states(tree.prune(id(3))) == [3, 4]
}

test "paths and routes follow the new root once the past is forgotten" {
  var tree = line(1)
  for state in 2..=4 {
    tree.record(state)
    tree.undo()
  }

  for number in [2, 0] { tree.go_to(id(number)) }
  tree.prune(id(2))
  expect tree.prune_outside(id(1)) fails Protected.current

  tree.go_to(id(1))
  expect states(tree.prune_outside(id(1))) == [0]
  expect tree.undo_path().is_empty() and numbers(tree.redo_path()) == [4]
  expect tree.route(id(3), id(4)) == Route { up: ids([3]), ancestor: id(1), down: ids([4]) }
  expect tree.route(id(0), id(4)) fails UnknownId { id: id(0) }
}

test "a trim can take the newest state, and tidying up then keeps the newest that's left" {
  var tree = line(1)
  tree.undo()
  record(edit tree, 2, 3)
  tree.go_to(id(1))
  expect states(tree.trim(3)) == [3]
  expect states(tree.prune_abandoned()) == []

  record(edit tree, 4, 4)
  expect states(tree.prune_abandoned()) == [2]
}

test "tidying up a reopened history keeps the redo path that it had" {
  var tree = line(2)
  start_again(edit tree, 3, 4)
  start_again(edit tree, 5, 5)
  for number in [3, 0] { tree.go_to(id(number)) }
  reopen(edit tree)
  expect states(tree.prune_abandoned()) == [1, 2]
  expect numbers(tree.redo_path()) == [3, 4]
  expect drawing(tree) == ["● #0", "├─○ #5", "○ #3", "○ #4"]
}

test "a trim goes as far as a bookmark, wherever that's moved and after reopening" {
  var tree = line(3)
  tree.set_bookmark_at("old", id(0))
  expect tree.trim(2) fails Protected.bookmark("old")
  reopen(edit tree)
  expect tree.trim(2) fails Protected.bookmark("old")

  tree.set_bookmark_at("old", id(2))
  expect states(tree.trim(2)) == [0, 1]
  expect tree.trim(1) fails Protected.bookmark("old")

  tree.set_bookmark_at("old", id(3))
  expect states(tree.trim(1)) == [2]
  expect drawing(tree) == ["● #3 [old]"]
}

test "another branch takes the lane once the largest is pruned back" {
  var tree = line(3)
  start_again(edit tree, 4, 5)
  expect drawing(tree) == ["○ #0", "├─○ #4", "│ ● #5", "○ #1", "○ #2", "○ #3"]

  tree.prune(id(2))
  expect drawing(tree) == ["○ #0", "├─○ #1", "○ #4", "● #5"]
}
