test "a new tree has one state, and nowhere to go" {
  var tree = UndoTree<Text>.new("blank")
  expect tree.state() == "blank" and tree.size() == 1 and tree.current == tree.root()
  expect not tree.can_undo() and not tree.can_redo()
  expect not tree.undo()
  expect not tree.redo()
}

test "an edit after an undo starts a branch, and keeps the old one" {
  var tree = UndoTree<Text>.new("blank")
  circle = tree.record("circle")
  tree.undo()
  square = tree.record("square")
  expect tree.children(tree.root()) == [circle, square]
  expect tree.get(circle) == "circle" and tree.state() == "square"
  expect not tree.can_redo()

  tree.undo()
  tree.redo()
  expect tree.current == square
}

test "recording an equal state still adds one" {
  var tree = UndoTree<Int>.new(7)
  expect "{tree.record(7)}" == "#1"
  expect tree.size() == 2
}

unique type Handle { slot: Int }

test "a state needn't be copyable or comparable" {
  var tree = UndoTree<Handle>.new(Handle { slot: 1 })
  tree.record(Handle { slot: 2 })
  tree.undo()
  expect tree.state().slot == 1
}
