// Checks how long refusals take. A bookmark can make an editor's trim or prune fail after every
// edit, so those that README.md calls quick mustn't slow down as the history grows.
import random
import undotree { Id, Protected, UndoTree, UnknownId }
import ./helpers { Growth, check, grow, grown, ids, in_time }
import ./long_past

const short = 3000
const long = 300_000
const few_hundred = 500
const growths: List<Growth> = [:line, :wide_fork, :forking, :scattered]

fn expect_refusal(expected: Protected, prune: fn() fails UnknownId | Protected) {
  prune() catch Protected(reason) {
    if reason == expected { return }
  }

  panic("pruning wasn't refused for the right reason")
}

// Takes the best of many tries, so that a busy machine makes little difference.
fn time_to_refuse(expected: Protected, prune: fn() fails UnknownId | Protected) -> Duration {
  var best = 1h
  for _ in 0..50 {
    start = Clock.monotonic()
    expect_refusal(expected, prune)
    best = min(best, Clock.monotonic() - start)
  }

  best
}

// The oldest states all have their turns before any of those that are then grown from the last.
fn time_to_refuse_trim(growth: Growth, count: Int, seed: Int) -> Duration {
  var tree = UndoTree<Int>.new(0), rng = random.new(seed)
  oldest = 1 + rng.below(few_hundred)
  grow(edit tree, growths[rng.below(growths.size)], oldest, edit rng)
  tree.set_bookmark_at("old", Id { number: rng.below(oldest) })
  grow(edit tree, growth, count, edit rng)
  limit = [1, 200, count][seed % 3]
  time_to_refuse(:bookmark("old"), () => _ = tree.trim(limit))
}

// Uses up some ids, and leaves the tree with the states that it had.
fn record_and_prune(edit tree: UndoTree<Int>, count: Int) {
  here = tree.current
  top = tree.record(0)
  for n in 1..count { tree.record(n) }
  tree.go_to(here)
  tree.prune(top)
}

// Among and after the newest survivors, there are gaps in the ids that can be as long as the past.
fn time_to_refuse_prune_outside(growth: Growth, count: Int, seed: Int) -> Duration {
  var tree = UndoTree<Int>.new(0), past_rng = random.new(seed), rng = random.new(seed)
  tree.set_bookmark("start")
  grow(edit tree, growth, count, edit past_rng)
  for _ in 0..2 {
    grow(edit tree, growths[rng.below(growths.size)], few_hundred / 2, edit rng)
    record_and_prune(edit tree, [1, count / 4, count][rng.below(3)])
  }

  top = tree.ids()[tree.size() - 1 - rng.below(few_hundred)]
  expected: Protected = if tree.branch(top).has(tree.current) {
    :bookmark("start")
  } else {
    :current
  }

  time_to_refuse(expected, () => _ = tree.prune_outside(top))
}

fn check_no_slower<E>(what: Str, time_with: fn(Int) -> Duration fails E) fails E {
  when_short = time_with(short)
  when_long = time_with(long)
  Console.print("{what}: {when_short}, and then {when_long}")
  if when_long > when_short * 4 + 20us { panic("a refusal got slower as the history grew") }
}

// This draws the shapes, and the states that each call is about.
fn compare_short_and_long() {
  for at, growth in growths {
    for seed in at * 6..(at + 1) * 6 {
      check_no_slower("trim {growth} {seed}", count => time_to_refuse_trim(growth, count, seed))
      check_no_slower(
        "prune_outside {growth} {seed}",
        count => time_to_refuse_prune_outside(growth, count, seed),
      )
    }
  }
}

type Call = prune_current | prune_bookmarked | prune_outside_current | prune_outside_bookmarked

fn refuse(edit tree: UndoTree<Int>, fork: Id, side: Id, call: Call) {
  match call {
    :prune_current => expect_refusal(:current, () => _ = tree.prune(fork))
    :prune_bookmarked => expect_refusal(:bookmark("side"), () => _ = tree.prune(side))
    :prune_outside_current => expect_refusal(:current, () => _ = tree.prune_outside(side))
    :prune_outside_bookmarked =>
      expect_refusal(:bookmark("past"), () => _ = tree.prune_outside(fork))
  }
}

fn refuse_recent_prunes() {
  for call in Call.all {
    long_past.repeat_in_each(
      "{call}",
      (edit history) => refuse(edit history.tree, history.fork, history.side, call),
    )
  }
}

fn after_many_previews() -> UndoTree<Int> {
  var tree = UndoTree<Int>.new(0)
  tree.set_bookmark("start")
  for n in 1..=100_000 { tree.record(n) }
  for _ in 0..200_000 {
    preview = tree.record(0)
    tree.undo()
    tree.prune(preview)
  }

  tree
}

fn refuse_to_forget(take tree: UndoTree<Int>) {
  for number in [100_000, 99_900] {
    for _ in 0..10_000 {
      expect_refusal(:bookmark("start"), () => _ = tree.prune_outside(Id { number }))
    }
  }

  if tree.size() != 100_001 { panic("a refusal removed some states") }
}

// These are README.md's lines for keeping 100 undos.
fn keep_100_undos(edit history: UndoTree<Int>) {
  var oldest = history.current
  for _ in 0..100 { oldest = history.parent(oldest) else oldest }
  _ = history.prune_outside(oldest) catch Protected(_) {}
}

fn keep_undos_despite_a_bookmark() {
  var tree = UndoTree<Int>.new(0)
  for n in 1..=200_000 {
    tree.record(n)
    keep_100_undos(edit tree)
    if n == 1000 { tree.set_bookmark("first draft") }
  }

  check(tree.get(tree.root()) == 1000, "the bookmark holds on to the past")
  tree.remove_bookmark("first draft")
  keep_100_undos(edit tree)
  check(tree.undo_path().size == 100, "the past goes once the bookmark has")
}

fn trim_despite_a_bookmark() {
  var history = UndoTree<Int>.new(0)
  for n in 1..=200_000 {
    history.record(n)
    if n == 1 { history.set_bookmark("saved") }
    pruned = history.trim(200) catch Protected(reason) {
      check(n > 200 and reason == :bookmark("saved"), "only the bookmark stops a trim")
      continue
    }

    check(n <= 200, "each trim that reaches the bookmark is refused")
    check(pruned.map(each => each.id) == if n == 200 { ids(0, 0) } else { [] }, "only #0 goes")
  }

  check(history.size() == 200_000, "the bookmark holds on to the past")
  history.remove_bookmark("saved")
  history.trim(200)
  check(history.ids() == ids(199_801, 200_000), "the past goes once the bookmark has")
}

// This one may look at the whole history, and at a bookmark on every state.
fn refuse_a_million() {
  count = 1_000_000
  var tree = grown(:line, count)
  for id in tree.ids() { tree.set_bookmark_at("plan {id}", id) }
  _ = tree.trim(100) catch Protected(reason) {
    check(reason == :bookmark("plan #0") and tree.size() == count + 1, "nothing is removed")
    return
  }

  panic("bookmarked states were trimmed")
}

fn main() {
  compare_short_and_long()
  refuse_recent_prunes()
  tree = after_many_previews()
  in_time(2s, () => refuse_to_forget(tree))
  in_time(30s, () => keep_undos_despite_a_bookmark())
  in_time(15s, () => trim_despite_a_bookmark())
  in_time(15s, () => refuse_a_million())
}
