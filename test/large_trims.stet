// Trims a million states in awkward shapes, with a limit on time, and trims after every edit.
import tasks
import undotree { Id, Protected, UndoTree }
import ./helpers { Growth, check, grown, ids, in_time }

const count = 1_000_000

// Each trim takes 1 to 3 seconds. The rest is for a slower machine.
const time_limit = 15s

fn trimmed(take tree: UndoTree<Int>, limit: Int) -> UndoTree<Int> {
  before = tree.size()
  start = Clock.monotonic()
  pruned = tree.trim(limit)
  Console.print("  to {limit}: {Clock.monotonic() - start}")
  check(tree.size() == limit and pruned.size == before - limit, "just enough states go")
  check(pruned.all(each => each.state == each.id.number), "each comes back with its id")
  tree
}

fn trimmed_in_time(take tree: UndoTree<Int>, limit: Int) -> UndoTree<Int> {
  tasks.isolated(limits: tasks.Limits { cpu: :total(time_limit) }, () => trimmed(tree, limit))
}

// Returns the 100 ids that are left.
fn trim_a_million(growth: Growth) -> List<Id> {
  Console.print("{growth}")
  tree = grown(growth, count)
  at_once = trimmed_in_time(tree, 100).ids()
  by_halves = trimmed_in_time(trimmed_in_time(tree, count / 2), 100).ids()
  check(at_once == by_halves, "two trims leave what one would")
  check(at_once.has(tree.current), "the current state is left")
  at_once
}

fn trim_each_shape() {
  check(trim_a_million(:line) == ids(999_901, count), "the newest states are left")
  check(trim_a_million(:undone_line) == ids(0, 99), "the nearest redos are left")
  newest = ids(999_902, count)
  check(trim_a_million(:wide_fork) == ids(0, 0) + newest, "the newest children are left")
  check(trim_a_million(:forking) == ids(999_900, 999_900) + newest, "the end is left")
  _ = trim_a_million(:scattered)
}

fn many_attempts() {
  var history = UndoTree<Int>.new(0)
  for _ in 0..1000 {
    history.go_to(Id { number: 0 })
    for edit_number in 0..50 {
      history.record(edit_number)

      // This is README.md's line for keeping 200 states.
      _ = history.trim(200) catch Protected(_) {}
      check(history.size() <= 200, "no trim leaves more than 200 states")
    }
  }

  expected = ids(0, 0) + ids(49_801, 49_849) + ids(49_851, 50_000)
  check(history.ids() == expected, "the start and the latest attempts are left")
}

fn main() {
  trim_each_shape()
  in_time(time_limit, () => many_attempts())
}
