// What the scripts share. It has no `main`, so it isn't run as one.
import random
import tasks
import undotree { Id, UndoTree }

pub fn check(holds: Bool, what: Str) {
  if not holds { panic("it's not so that {what}") }
}

// Fails if the work takes more than this much of the processor's time.
pub fn in_time<E: Copy>(limit: Duration, work: concurrent fn() fails E) fails E | tasks.StopReport {
  tasks.isolated(limits: tasks.Limits { cpu: :total(limit) }, work)
}

pub fn ids(first: Int, last: Int) -> List<Id> {
  List.filled_by(last - first + 1, at => Id { number: first + at })
}

// The awkward shapes that a history can grow in. Each script lists those that it tries.
pub type Growth =
  | line
  | undone_line       // It ends back at its start.
  | bookmarked_line   // Every new state has a bookmark.
  | wide_fork         // Every new state is a child of the start.
  | undone_wide_fork  // The same, but it ends back at its start.
  | forking           // Every odd state is undone, and the even one after it carries on.
  | side_branches     // Every even state is undone, and the odd one after it carries on.
  | scattered         // Each state's parent is drawn from all those before it.

// Records the states 1 to `count`, which all descend from the current one.
pub fn grow(edit tree: UndoTree<Int>, growth: Growth, count: Int, edit rng: random.Rng) {
  var made: List<Id> = [tree.current]
  for n in 1..=count {
    match growth {
      :line | :undone_line | :bookmarked_line | :undone_wide_fork | :side_branches => {}
      :wide_fork => tree.go_to(made[0])
      :forking => if n % 2 == 0 { tree.undo() }
      :scattered => tree.go_to(made[rng.below(n)])
    }

    made.push(tree.record(n))
    if growth is :bookmarked_line { tree.set_bookmark("plan {n}") }
    if growth is :undone_wide_fork or (growth is :side_branches and n % 2 == 0) { tree.undo() }
  }

  if growth is :undone_line { tree.go_to(made[0]) }
}

// Returns #0 and `count` more states, each of which is its own id's number.
pub fn grown(growth: Growth, count: Int) -> UndoTree<Int> {
  var tree = UndoTree<Int>.new(0), rng = random.new(1)
  grow(edit tree, growth, count, edit rng)
  tree
}
