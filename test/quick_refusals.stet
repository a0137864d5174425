// Checks that the refusals which README.md calls quick take no longer in a long history than in a
// short one. It draws the shapes, and the states that each call is about.
import random
import undotree { Id, Protected, UndoTree, UnknownId }
import ./helpers { Growth, grow }

const short = 3000
const long = 300_000
const few_hundred = 500
const growths: List<Growth> = [:line, :wide_fork, :forking, :scattered]

// Takes the best of many tries, so that a busy machine makes little difference.
fn time_to_refuse(expected: Protected, prune: fn() fails UnknownId | Protected) -> Duration {
  var best = 1h
  for _ in 0..50 {
    start = Clock.monotonic()
    prune() catch Protected(reason) {
      best = min(best, Clock.monotonic() - start)
      if reason == expected { continue }
    }

    panic("pruning wasn't refused for the right reason")
  }

  best
}

// The oldest states all have their turns before any of those that are then grown from the last.
fn time_to_refuse_trim(growth: Growth, count: Int, seed: Int) -> Duration {
  var tree = UndoTree<Int>.new(0), rng = random.new(seed)
  oldest = 1 + rng.below(few_hundred)
  grow(edit tree, growths[rng.below(growths.size)], oldest, edit rng)
  tree.set_bookmark_at("old", Id { number: rng.below(oldest) })
  grow(edit tree, growth, count, edit rng)
  limit = [1, 200, count][seed % 3]
  time_to_refuse(:bookmark("old"), () => _ = tree.trim(limit))
}

// Uses up some ids, and leaves the tree with the states that it had.
fn record_and_prune(edit tree: UndoTree<Int>, count: Int) {
  here = tree.current
  top = tree.record(0)
  for n in 1..count { tree.record(n) }
  tree.go_to(here)
  tree.prune(top)
}

// Among and after the newest survivors, there are gaps in the ids that can be as long as the past.
fn time_to_refuse_prune_outside(growth: Growth, count: Int, seed: Int) -> Duration {
  var tree = UndoTree<Int>.new(0), past_rng = random.new(seed), rng = random.new(seed)
  tree.set_bookmark("start")
  grow(edit tree, growth, count, edit past_rng)
  for _ in 0..2 {
    grow(edit tree, growths[rng.below(growths.size)], few_hundred / 2, edit rng)
    record_and_prune(edit tree, [1, count / 4, count][rng.below(3)])
  }

  top = tree.ids()[tree.size() - 1 - rng.below(few_hundred)]
  expected: Protected = if tree.branch(top).has(tree.current) {
    :bookmark("start")
  } else {
    :current
  }

  time_to_refuse(expected, () => _ = tree.prune_outside(top))
}

fn check_no_slower<E>(what: Str, time_with: fn(Int) -> Duration fails E) fails E {
  when_short = time_with(short)
  when_long = time_with(long)
  Console.print("{what}: {when_short}, and then {when_long}")
  if when_long > when_short * 4 + 20us { panic("a refusal got slower as the history grew") }
}

fn main() {
  for at, growth in growths {
    for seed in at * 6..(at + 1) * 6 {
      check_no_slower("trim {growth} {seed}", count => time_to_refuse_trim(growth, count, seed))
      check_no_slower(
        "prune_outside {growth} {seed}",
        count => time_to_refuse_prune_outside(growth, count, seed),
      )
    }
  }
}
