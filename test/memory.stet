// Checks that a tree's memory follows what it keeps, and not the most that it ever held.
import runtime
import tasks
import undotree { Id, UndoTree }

const count = 100_000

// What a tree may hold on the heap, besides what its states and names own.
const base_bytes = 64 << 10
const bytes_per_state = 450
const bytes_per_bookmark = 250

// The runtime only counts bytes exactly for work that has a limit, so this one is never reached.
const limit = 1 << 30

fn bytes_held() -> Int {
  limit - (runtime.read(:memory_left) else panic("there's a limit"))
}

fn check<T: Owned>(tree: UndoTree<T>, when: Str, bookmarks: Int = 0, owned_per_state: Int = 0) {
  held = bytes_held()
  allowed =
    base_bytes + tree.size() * (bytes_per_state + owned_per_state) + bookmarks * bytes_per_bookmark
  if held > allowed {
    panic("{when}, {tree.size()} states hold {held} bytes, which is over {allowed}")
  }
}

fn line() -> UndoTree<Int> {
  var tree = UndoTree<Int>.new(0)
  for n in 1..=count {
    tree.record(n)
    check(tree, "while recording")
  }

  // This shows that the measure sees the tree at all.
  if bytes_held() < count * 8 { panic("{count} states can't fit in {bytes_held()} bytes") }
  tree
}

fn prune_a_line() {
  var tree = line()
  tree.go_to(tree.root())
  tree.prune(Id { number: 1 })
  check(tree, "after prune")
}

fn prune_the_past() {
  var tree = line()
  tree.prune_outside(tree.current)
  check(tree, "after prune_outside")
}

fn prune_one_at_a_time() {
  var tree = line()
  while tree.undo() {
    tree.prune(tree.newest())
    check(tree, "while pruning one state at a time")
  }
}

// The survivors are spread thinly, so no stretch of the storage is wholly empty.
fn thin_out_a_fork() {
  var tree = UndoTree<Int>.new(0)
  for n in 1..=count {
    tree.record(n)
    if n % 100 == 0 { tree.set_bookmark("plan {n}") }
    tree.undo()
  }

  tree.prune_abandoned()
  check(tree, "after prune_abandoned", bookmarks: count / 100)
}

fn slide_a_window() {
  var tree = UndoTree<Text>.new("")
  for _ in 0..count {
    tree.record("x".repeat(4000))
    if tree.undo_path().get(99) is some(oldest) { tree.prune_outside(oldest) }
    check(tree, "while keeping 100 undos", owned_per_state: 4096)
  }
}

fn move_about() {
  var tree = UndoTree<Int>.new(0)
  tree.record(1)
  tree.undo()
  tree.record(2)
  before = bytes_held()
  for _ in 0..count {
    tree.earlier()
    tree.undo()
    tree.redo()
    tree.later()
  }

  if bytes_held() != before { panic("moving took {bytes_held() - before} bytes") }
  check(tree, "after moving")
}

fn remove_bookmarks() {
  var tree = UndoTree<Int>.new(0)
  for n in 0..count { tree.set_bookmark("{n}") }
  for left in reverse 0..count {
    tree.remove_bookmark("{left}")
    check(tree, "while removing bookmarks", bookmarks: left)
  }
}

// A drawing program's state, which holds its pixels itself and not behind a pointer.
data Canvas { pixels: [u8; 65_536] = [0; 65_536] }

fn prune_canvases() {
  var tree = UndoTree<Canvas>.new(Canvas {})
  for _ in 0..400 { tree.record(Canvas {}) }
  while tree.undo() { tree.prune(tree.newest()) }
  check(tree, "after pruning 400 canvases", owned_per_state: 12 * 65_536)
}

fn main() {
  measured(() => prune_a_line())
  measured(() => prune_the_past())
  measured(() => prune_one_at_a_time())
  measured(() => thin_out_a_fork())
  measured(() => slide_a_window())
  measured(() => move_about())
  measured(() => remove_bookmarks())
  measured(() => prune_canvases())
}

fn measured<E: Copy>(work: concurrent fn() fails E) fails E | tasks.StopReport {
  tasks.isolated(limits: tasks.Limits { memory: limit }, work)
}
