// Checks that a tree's memory follows what it keeps, and not the most that it ever held.
import runtime
import tasks
import undotree { Id, UndoTree }

const count = 100_000

// What a tree may hold on the heap, besides its states' and names' own bytes.
const base_bytes = 64 << 10
const bytes_per_state = 450
const bytes_per_bookmark = 250

// A table doubles as it grows, and isn't shrunk until it has halved.
const slots_per_state = 4

// The count includes what the task takes to pass states around, which outlasts the tree.
const slots_for_calls = 8

// The runtime only counts bytes exactly for work that has a limit, so this one is never reached.
const limit = 1 << 30

fn bytes_held() -> Int {
  limit - (runtime.read(:memory_left) else panic("there's a limit"))
}

// One state's own bytes. An Int's are left out, since it has to fit in `bytes_per_state`.
data OwnBytes { in_place: Int = 0, on_heap: Int = 0 }

fn check<T: Owned>(tree: UndoTree<T>, when: Str, own: OwnBytes = OwnBytes {}, bookmarks: Int = 0) {
  held = bytes_held()
  slots = tree.size() * slots_per_state + slots_for_calls
  allowed = base_bytes
    + tree.size() * (bytes_per_state + own.on_heap)
    + slots * own.in_place
    + bookmarks * bytes_per_bookmark
  if held > allowed {
    panic("{when}, {tree.size()} states hold {held} bytes, which is over {allowed}")
  }
}

// A state to try, and how many times to record it.
data Sample<T: Owned> { state: T, bytes: OwnBytes, count: Int }

fn line<T: Owned + Copy>(sample: Sample<T>) -> UndoTree<T> {
  var tree = UndoTree<T>.new(sample.state)
  for _ in 0..sample.count {
    tree.record(sample.state)
    check(tree, "while recording", sample.bytes)
  }

  // This shows that the measure sees the tree at all.
  if bytes_held() < sample.count * 8 {
    panic("{tree.size()} states can't fit in {bytes_held()} bytes")
  }

  tree
}

fn prune_a_line<T: Owned + Copy>(sample: Sample<T>) {
  var tree = line(sample)
  tree.go_to(tree.root())
  tree.prune(Id { number: 1 })
  check(tree, "after prune", sample.bytes)
}

fn prune_the_past<T: Owned + Copy>(sample: Sample<T>) {
  var tree = line(sample)
  tree.prune_outside(tree.current)
  check(tree, "after prune_outside", sample.bytes)
}

fn prune_one_at_a_time<T: Owned + Copy>(sample: Sample<T>) {
  var tree = line(sample)
  while tree.undo() {
    tree.prune(tree.newest())
    check(tree, "while pruning one state at a time", sample.bytes)
  }
}

// The survivors are spread thinly, so no stretch of the storage is wholly empty.
fn thin_out_a_fork<T: Owned + Copy>(sample: Sample<T>) {
  var tree = UndoTree<T>.new(sample.state)
  for n in 1..=sample.count {
    tree.record(sample.state)
    if n % 100 == 0 { tree.set_bookmark("plan {n}") }
    tree.undo()
  }

  tree.prune_abandoned()
  check(tree, "after prune_abandoned", sample.bytes, bookmarks: sample.count / 100)
}

fn slide_a_window<T: Owned + Copy>(sample: Sample<T>) {
  var tree = UndoTree<T>.new(sample.state)
  for _ in 0..sample.count {
    tree.record(sample.state)
    if tree.undo_path().get(99) is some(oldest) { tree.prune_outside(oldest) }
    check(tree, "while keeping 100 undos", sample.bytes)
  }
}

fn trim_and_carry_on<T: Owned + Copy>(sample: Sample<T>) {
  var tree = line(sample)
  for n in 0..1000 {
    tree.trim(100)
    check(tree, "while keeping 100 states", sample.bytes)
    if n % 3 == 0 { tree.undo() }
    tree.record(sample.state)
  }
}

// Nothing of the save stays behind, and a restored tree gives memory back as any other does.
fn reopen_and_prune<T: Owned + Copy>(sample: Sample<T>) {
  var tree = line(sample)
  tree = UndoTree<T>.restore(tree.save(_ => List.filled(500, u8(0))), _ => sample.state) catch _ {
    panic("a good save was refused")
  }

  check(tree, "after restore", sample.bytes)
  tree.prune_outside(tree.current)
  check(tree, "after restore and prune_outside", sample.bytes)
}

fn prune_in_every_way<T: Owned + Copy>(sample: Sample<T>) {
  measured(() => prune_a_line(sample))
  measured(() => prune_the_past(sample))
  measured(() => prune_one_at_a_time(sample))
  measured(() => thin_out_a_fork(sample))
  measured(() => slide_a_window(sample))
  measured(() => trim_and_carry_on(sample))
  measured(() => reopen_and_prune(sample))
}

fn move_about() {
  var tree = UndoTree<Int>.new(0)
  tree.record(1)
  tree.undo()
  tree.record(2)
  before = bytes_held()
  for _ in 0..count {
    tree.earlier()
    tree.undo()
    tree.redo()
    tree.later()
  }

  if bytes_held() != before { panic("moving took {bytes_held() - before} bytes") }
  check(tree, "after moving")
}

fn remove_bookmarks() {
  var tree = UndoTree<Int>.new(0)
  for n in 0..count { tree.set_bookmark("{n}") }
  for left in reverse 0..count {
    tree.remove_bookmark("{left}")
    check(tree, "while removing bookmarks", bookmarks: left)
  }
}

// A drawing program's state, which holds its pixels itself and not behind a pointer.
data Canvas<n> { pixels: [u8; n] }

fn canvases<n>(how_many: Int) -> Sample<Canvas<n>> {
  Sample { state: Canvas { pixels: [0; n] }, bytes: OwnBytes { in_place: n }, count: how_many }
}

fn main() {
  prune_in_every_way(Sample { state: 0, bytes: OwnBytes {}, count })
  prune_in_every_way(Sample { state: "x".repeat(4096), bytes: OwnBytes { on_heap: 4096 }, count })
  prune_in_every_way(canvases<1024>(10_000))
  prune_in_every_way(canvases<65_536>(1500))
  measured(() => move_about())
  measured(() => remove_bookmarks())
}

fn measured<E: Copy>(work: concurrent fn() fails E) fails E | tasks.StopReport {
  tasks.isolated(limits: tasks.Limits { memory: limit }, work)
}
