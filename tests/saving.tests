import undotree { Id, SaveFailed, UndoTree }
import ./by_hand { Draft, Mark, State }

fn id(number: Int) -> Id { Id { number } }

fn save(tree: UndoTree<Text>) -> List<u8> { tree.save(state => state.bytes) }

fn sketches() -> UndoTree<Text> {
  var tree = UndoTree<Text>.new("blank")
  tree.record("circle")
  tree.set_bookmark("first try")
  tree.undo()
  tree.record("square")
  tree
}

test "a save is laid out as FORMAT.md says" {
  draft = Draft {
    next_id: 3,
    clock: 3,
    current: 2,
    states: [
      State { id: 0, parent: -1, last_visit: 0, contents: "blank".bytes },
      State { id: 1, parent: 0, last_visit: 2, contents: "circle".bytes },
      State { id: 2, parent: 0, last_visit: 3, contents: "square".bytes },
    ],
    marks: [Mark { id: 1, name: "first try".bytes }],
  }

  expect save(sketches()) == draft.bytes()
  expect draft.bytes().size == 64 + 3 * 32 + 16 + "blankcirclesquarefirst try".size
}

test "a save holds nothing of pruned states or removed bookmarks" {
  var first = sketches(), second = sketches()
  first.record("a secret")
  second.record("")
  for name in ["private", "a", "b"] { first.set_bookmark_at(name, id(0)) }
  for name in ["b", "a"] { second.set_bookmark_at(name, id(0)) }
  first.remove_bookmark("private")
  first.undo()
  second.undo()
  first.prune(id(3))
  second.prune(id(3))
  expect save(first) == save(second)
}

unique type Handle { slot: Int }
data Jammed { slot: Int }

Jammed is Shown {
  fn text(self) -> Text { "slot {@slot} is jammed" }
}

// Returns a line of #0 to #3, which hold slots 10 to 13.
fn handles() -> UndoTree<Handle> {
  var tree = UndoTree<Handle>.new(Handle { slot: 10 })
  for slot in 11..=13 { tree.record(Handle { slot }) }
  tree
}

fn save_handles(tree: UndoTree<Handle>) -> List<u8> { tree.save(handle => [u8(handle.slot)]) }

test "saving stops at the first conversion that fails, and leaves the history as it was" {
  tree = handles()
  before = save_handles(tree)
  var converted = List<Int>()
  expect tree.save(handle => {
    converted.push(handle.slot)
    if handle.slot >= 12 { fail Jammed { slot: handle.slot } }
    []
  }) fails SaveFailed { id: id(2), cause: Jammed { slot: 12 } }

  expect converted == [10, 11, 12]
  expect save_handles(tree) == before and tree.state().slot == 13
}

test "a failed save says which state, and why" {
  expect "{SaveFailed { id: id(2), cause: Jammed { slot: 12 } }}"
    == "state #2 couldn't be saved: slot 12 is jammed"
}
