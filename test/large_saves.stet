// Saves and restores a million states in awkward shapes, with limits on time and memory.
import crc
import tasks
import undotree { BadSave, Id, UndoTree }
import ./helpers { Growth, check, grown }

const count = 1_000_000
const growths: List<Growth> = [:line, :undone_wide_fork, :side_branches, :bookmarked_line]

// Each way takes under a second. The rest is for a slower machine.
const time_limit = 10s

// What restoring may take, for each byte that it's given and besides.
const memory_per_byte = 16
const base_memory = 1 << 20

fn save(tree: UndoTree<Int>) -> List<u8> {
  tasks.isolated(
    limits: tasks.Limits { cpu: :total(time_limit) },
    () => tree.save(state => u64(state).be_bytes()[..]),
  )
}

fn restore(bytes: [u8]) -> UndoTree<Int> {
  memory = base_memory + bytes.size * memory_per_byte
  tasks.isolated(
    limits: tasks.Limits { cpu: :total(time_limit), memory },
    () => UndoTree<Int>.restore(bytes, state => Int(state.be64(0) else panic("it has 8 bytes"))),
  )
}

fn reopen(growth: Growth) {
  tree = grown(growth, count)
  start = Clock.monotonic()
  bytes = save(tree)
  saved_at = Clock.monotonic()
  var reopened = restore(bytes)
  Console.print("{growth}: saved in {saved_at - start}, restored in {Clock.monotonic() - saved_at}")

  check(reopened.ids() == tree.ids() and reopened.current == tree.current, "the ids are the same")
  for id in tree.ids() {
    check(reopened.get(id) == tree.get(id), "each state is the same")
    check(reopened.parent(id) == tree.parent(id), "each parent is the same")
  }

  check(reopened.bookmarks() == tree.bookmarks(), "the bookmarks are the same")
  check(reopened.redo_path() == tree.redo_path(), "redo leads to the same place")
  check(save(reopened) == bytes, "saving again gives the same bytes")
  if growth is :line {
    reopened.prune_outside(Id { number: count - 99 })
    check(reopened.size() == 100 and save(reopened).size <= 7456, "the past takes no room")
  }
}

fn mend_checksum(edit bytes: List<u8>) {
  end = bytes.size - 4
  bytes.store_be32(end, crc.crc32(0, bytes[..end]))
}

// Ids and visits that differ only in their high bits would crowd a weak hash table, and one that's
// indexed by them wouldn't fit in memory.
fn spread_out() {
  var bytes = save(grown(:undone_wide_fork, count))
  for at in [20, 28] { bytes.store_be64(at, 1 << 62) }
  for n in 1..=count {
    at = 52 + n * 40
    bytes.store_be64(at, u64(n) << 40)
    bytes.store_be64(at + 16, u64(count + 1 - n) << 40)
  }

  mend_checksum(edit bytes)
  check(restore(bytes).redo_path() == [Id { number: 1 << 40 }], "the oldest was visited last")
}

fn overstated(stated: u64) {
  var bytes = save(UndoTree<Int>.new(0))
  bytes.store_be64(44, stated)
  mend_checksum(edit bytes)
  _ = restore(bytes) catch BadSave.damaged { return }
  panic("a count of {stated} wasn't refused")
}

fn main() {
  for growth in growths { reopen(growth) }
  spread_out()
  for stated in [1 << 24, 1 << 40] { overstated(u64(stated)) }
}
