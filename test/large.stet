// Runs every call on large trees of awkward shapes. Recursion would overflow the stack on these,
// and a call that looked at every state for each step wouldn't finish.
import undotree { Id, UndoTree }
import ./helpers { check, grown }

const count = 1_000_000

fn steps_forward(edit tree: UndoTree<Int>) -> Int {
  tree.go_to(tree.root())
  var steps = 0
  while tree.later() { steps += 1 }
  steps
}

fn deep() {
  var tree = grown(:line, count)
  check(tree.undo_path().size == count, "every edit can be undone")
  check(tree.route(tree.root(), tree.current).down.size == count, "the route has every edit")
  check(tree.draw(n => "{n}").lines().size == count + 1, "every state is drawn")
  check(steps_forward(edit tree) == count, "stepping visits every state")
  while tree.undo() {}
  while tree.redo() {}
  check(tree.state() == count, "redo returns to the end")
  while tree.earlier() {}
  check(tree.prune_abandoned().is_empty(), "the redo path is kept")
  check(tree.prune(Id { number: 1 }).size == count, "the whole line is pruned")
}

fn wide() {
  var tree = UndoTree<Int>.new(0)
  for n in 1..=count {
    tree.record(n)
    if n % 10 == 0 { tree.set_bookmark("plan {n}") }
    tree.undo()
  }

  check(steps_forward(edit tree) == count, "stepping visits every state")
  check(tree.rows().size == count + 1, "every state has a row")
  tree.prune_abandoned()
  check(tree.size() == count / 10 + 1, "only the root and the bookmarks are left")
}

fn forking() {
  var tree = UndoTree<Int>.new(0)
  for n in 1..=count / 2 {
    tree.record(-n)
    tree.undo()
    tree.record(n)
  }

  check(steps_forward(edit tree) == count, "stepping visits every state")
  check(tree.rows().all(row => row.lane <= 1), "the rows stay narrow")
  for number in 1..count by 2 { tree.prune(Id { number }) }
  check(tree.size() == count / 2 + 1, "each side branch is pruned")
}

fn sliding() {
  var tree = UndoTree<Int>.new(0)
  kept = count / 10
  for n in 1..=count {
    tree.record(n)
    if tree.size() > kept { tree.prune_outside(tree.children(tree.root())[0]) }
  }

  check(tree.get(tree.root()) == count - kept + 1, "only the latest states are left")
}

fn main() {
  timed("deep", () => deep())
  timed("wide", () => wide())
  timed("forking", () => forking())
  timed("sliding", () => sliding())
}

fn timed<E>(name: Str, work: fn() fails E) fails E {
  start = Clock.monotonic()
  work()
  Console.print("{name}: {Clock.monotonic() - start}")
}
