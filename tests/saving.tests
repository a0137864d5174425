import codec
import undotree { Protected, Pruned, RestoreFailed, SaveFailed, UndoTree, UnknownId }
import ./by_hand { Draft, Mark, State }
import ./helpers { Handle, id, restore, save, sketches }

fn reopen(edit tree: UndoTree<Text>) { tree = restore(save(tree)) }

test "a save is laid out as FORMAT.md says" {
  draft = Draft {
    next_id: 3,
    clock: 3,
    current: 2,
    states: [
      State { id: 0, parent: -1, last_visit: 0, contents: "blank".bytes },
      State { id: 1, parent: 0, last_visit: 2, contents: "circle".bytes },
      State { id: 2, parent: 0, last_visit: 3, contents: "square".bytes },
    ],
    marks: [Mark { id: 1, name: "first try".bytes }],
  }

  expect save(sketches()) == draft.bytes()
  expect draft.bytes().size == 64 + 3 * 32 + 16 + "blankcirclesquarefirst try".size
}

test "a save holds nothing of pruned states or removed bookmarks" {
  var first = sketches(), second = sketches()
  first.record("a secret")
  second.record("")
  for name in ["private", "a", "b"] { first.set_bookmark_at(name, id(0)) }
  for name in ["b", "a"] { second.set_bookmark_at(name, id(0)) }
  first.remove_bookmark("private")
  first.undo()
  second.undo()
  first.prune(id(3))
  second.prune(id(3))
  expect save(first) == save(second)
}

fn expect_sketches(take tree: UndoTree<Text>) {
  expect tree.draw(state => state) == "○ #0 blank\n├─○ #1 circle [first try]\n● #2 square"
  expect tree.current == id(2)
  expect tree.prune(id(1)) fails Protected.bookmark("first try")
  expect tree.undo() and tree.redo() and tree.current == id(2)
  expect tree.earlier() and tree.state() == "circle"
  expect tree.earlier() and tree.state() == "blank"
}

test "a reopened history is as it was" {
  expect_sketches(sketches())
  expect_sketches(restore(save(sketches())))
}

test "a reopened fork remembers the order in which its branches were visited" {
  reopens_each_time = each(false, true)
  var tree = UndoTree<Text>.new("")
  for _ in 1..=4 {
    tree.record("")
    tree.undo()
  }

  for number in [1, 4, 2] { tree.go_to(id(number)) }
  tree.undo()
  reopen(edit tree)
  expect tree.redo_path() == [id(2)]
  for (pruned, next) in [(2, 4), (4, 1), (1, 3)] {
    tree.prune(id(pruned))
    if reopens_each_time { reopen(edit tree) }
    expect tree.redo_path() == [id(next)]
  }
}

test "only the survivors are converted, and pruned ids stay used up" {
  var tree = UndoTree<u8>.new(0), saved = List<u8>(), restored = List<u8>()
  for state in 1..=5 { tree.record(u8(state)) }
  tree.go_to(id(3))
  tree.prune(id(4))
  tree.prune_outside(id(2))
  bytes = tree.save(state => {
    saved.push(state)
    [state]
  })

  tree = UndoTree<u8>.restore(bytes, state => {
    restored.push(state[0])
    state[0]
  })

  expect saved == [2, 3] and restored == [2, 3]
  expect tree.root() == id(2)
  for gone in [0, 5] { expect tree.go_to(id(gone)) fails UnknownId { id: id(gone) } }
  expect tree.record(6) == id(6) and tree.parent(id(6)) == id(3)
}

test "any bytes and any names come back exactly" {
  every_byte = List.filled_by(256, n => u8(n))
  var tree = UndoTree<List<u8>>.new([])
  tree.record(every_byte)
  tree.record([0])
  marks = [("", 0), ("two\nlines", 1), ("zero\u{0}byte", 1), ("é", 2)]
  for _, (name, number) in reverse marks { tree.set_bookmark_at(name, id(number)) }
  bytes = tree.save(state => state)
  reopened = UndoTree<List<u8>>.restore(bytes, state => state)
  expect reopened.get(id(0))?.size == 0 and reopened.get(id(1)) == every_byte
  expect reopened.bookmarks().map(mark => (mark.name[..], mark.id.number)) == marks
  expect reopened.save(state => state) == bytes
}

// The first release that could save wrote this. Every later one has to open it, so never change it.
const version_1_save = """
  89554e444f0d0a1a00000001000000000000013000000000000000080000000000000010000000000000000600000000
  000000050000000000000001ffffffffffffffff00000000000000010000000000000005626c616e6b00000000000000
  02000000000000000100000000000000100000000000000006636972636c650000000000000003000000000000000100
  0000000000000e000000000000000000000000000000040000000000000001000000000000000f000000000000000663
  617272c3a900000000000000060000000000000003000000000000000d00000000000000047374617200000000000000
  030000000000000004000000000000000000000000000000020000000000000009666972737420747279000000000000
  00020000000000000002c3a9e6456ed4
  """

test "a save from version 1 still opens" {
  var tree = restore(codec.from_hex(version_1_save.replace("\n", "")) else panic("it's hex"))
  expect tree.draw(state => state) == """
    ○ #1 blank
    ├─○ #2 circle [first try] [é]
    ├─○ #4 carré []
    ○ #3
    ● #6 star
    """

  tree.go_to(id(1))
  expect tree.redo_path() == [id(3), id(6)]
  for name in ["first try", "é"] { tree.remove_bookmark(name) }
  for (pruned, next) in [(3, 2), (2, 4)] {
    tree.prune(id(pruned))
    expect tree.redo_path() == [id(next)]
  }

  expect tree.record("next") == id(8)
}

data Jammed { slot: Int }

Jammed is Shown {
  fn text(self) -> Text { "slot {@slot} is jammed" }
}

// Returns a line of #0 to #3, which hold slots 10 to 13.
fn handles() -> UndoTree<Handle> {
  var tree = UndoTree<Handle>.new(Handle { slot: 10 })
  for slot in 11..=13 { tree.record(Handle { slot }) }
  tree
}

fn save_handles(tree: UndoTree<Handle>) -> List<u8> { tree.save(handle => [u8(handle.slot)]) }

test "saving stops at the first conversion that fails, and leaves the history as it was" {
  tree = handles()
  before = save_handles(tree)
  var converted = List<Int>()
  expect tree.save(handle => {
    converted.push(handle.slot)
    if handle.slot >= 12 { fail Jammed { slot: handle.slot } }
    []
  }) fails SaveFailed { id: id(2), cause: Jammed { slot: 12 } }

  expect converted == [10, 11, 12]
  expect save_handles(tree) == before and tree.state().slot == 13
}

test "restoring stops at the first conversion that fails, and hands back what it had made" {
  var converted = List<Int>()
  _ = UndoTree<Handle>.restore(save_handles(handles()), bytes => {
    slot = Int(bytes[0])
    converted.push(slot)
    if slot >= 12 { fail Jammed { slot } }
    Handle { slot }
  }) catch RestoreFailed(failure) {
    expect failure.id == id(2) and failure.cause == Jammed { slot: 12 }
    expect failure.made.map(each => (each.id, each.state.slot)) == [(id(0), 10), (id(1), 11)]
    expect converted == [10, 11, 12]
    return
  }

  panic("restoring didn't fail")
}

fn restore_inner(bytes: [u8]) -> UndoTree<Text> fails undotree.BadSave {
  restore(bytes) catch RestoreFailed(_) { panic("any bytes convert") }
}

// A state that's itself a history can be damaged while the one that holds it is sound.
test "a conversion's own refusal isn't taken for the save's" {
  _ = UndoTree<UndoTree<Text>>.restore(
    save(sketches()),
    restore_inner,
  ) catch RestoreFailed(failure) {
    expect failure.id == id(0) and failure.made.is_empty() and failure.cause is :not_a_save
    return
  }

  panic("restoring didn't fail")
}

test "a failed conversion says which state, and why" {
  expect "{RestoreFailed { id: id(2), cause: Jammed { slot: 12 }, made: List<Pruned<Handle>>() }}"
    == "state #2 couldn't be restored: slot 12 is jammed"
  expect "{SaveFailed { id: id(2), cause: Jammed { slot: 12 } }}"
    == "state #2 couldn't be saved: slot 12 is jammed"
}
