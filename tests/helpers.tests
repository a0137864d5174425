// What several files of tests share.
import undotree { Id, Pruned, UndoTree }

pub fn id(number: Int) -> Id { Id { number } }

pub fn ids(numbers: [Int]) -> List<Id> { numbers.map(id) }

pub fn numbers(ids: [Id]) -> List<Int> { ids.map(each => each.number) }

// A state that can't be copied or compared.
pub unique data Handle { slot: Int }

// In a history of Ints, each state is its own id's number.
pub fn record(edit tree: UndoTree<Int>, first: Int, last: Int) {
  for state in first..=last { expect tree.record(state) == id(state) }
}

pub fn line(last: Int) -> UndoTree<Int> {
  var tree = UndoTree<Int>.new(0)
  record(edit tree, 1, last)
  tree
}

pub fn states(pruned: [Pruned<Int>]) -> List<Int> {
  expect pruned.all(each => each.id == id(each.state))
  pruned.map(each => each.state)
}

// Makes this tree, and leaves the square as the current state.
//   blank ┬ circle [first try]
//         └ square
pub fn sketches() -> UndoTree<Text> {
  var tree = UndoTree<Text>.new("blank")
  tree.record("circle")
  tree.set_bookmark("first try")
  tree.undo()
  tree.record("square")
  tree
}

pub fn save(tree: UndoTree<Text>) -> List<u8> { tree.save(state => state.bytes) }

pub fn restore(bytes: [u8]) -> UndoTree<Text> {
  UndoTree<Text>.restore(bytes, state => state.utf8_lossy())
}
