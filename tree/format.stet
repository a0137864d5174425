// The bytes of a saved history, as FORMAT.md describes them. People keep these files, so a change
// to the layout needs a new version, and this one still has to be read.
import crc
import ./shape { Id }

// All that a save holds.
pub data Save {
  next_number: Int,
  visits: Int,
  current: Id,
  states: List<SavedState>,
  bookmarks: List<Bookmark>,
}

pub data SavedState { id: Id, parent: Id, last_visit: Int, bytes: List<u8> }

pub data Bookmark { name: Text, id: Id }

// What's saved as the root's parent.
pub const no_parent = Id { number: -1 }

const opening_mark: [u8; 8] = [0x89, 'U', 'N', 'D', 'O', '\r', '\n', 0x1a]
const version: u32 = 1

// The header is the opening mark, the version and the size of the whole save.
const size_at = 12
const checksum_size = 4

pub fn encode(save: Save) -> List<u8> {
  var out = List<u8>()
  out.extend(opening_mark)
  out.put_be32(version)
  out.put_be64(0)  // The size goes here once it's known.
  put_body(edit out, save)
  out.store_be64(size_at, u64(out.size + checksum_size))
  out.put_be32(crc.crc32(0, out))
  out
}

fn put_body(edit out: List<u8>, save: Save) {
  put_number(edit out, save.next_number)
  put_number(edit out, save.visits)
  put_number(edit out, save.current.number)
  put_states(edit out, save.states)
  put_bookmarks(edit out, save.bookmarks)
}

fn put_states(edit out: List<u8>, states: [SavedState]) {
  put_number(edit out, states.size)
  for state in states { put_state(edit out, state) }
}

fn put_state(edit out: List<u8>, state: SavedState) {
  put_number(edit out, state.id.number)
  put_number(edit out, state.parent.number)
  put_number(edit out, state.last_visit)
  put_sized(edit out, state.bytes)
}

fn put_bookmarks(edit out: List<u8>, bookmarks: [Bookmark]) {
  put_number(edit out, bookmarks.size)
  for mark in bookmarks { put_bookmark(edit out, mark) }
}

fn put_bookmark(edit out: List<u8>, mark: Bookmark) {
  put_number(edit out, mark.id.number)
  put_sized(edit out, mark.name.bytes)
}

fn put_sized(edit out: List<u8>, bytes: [u8]) {
  put_number(edit out, bytes.size)
  out.extend(bytes)
}

// Numbers are in two's complement.
fn put_number(edit out: List<u8>, number: Int) { out.put_be64(u64.wrap(number)) }
