// The bytes of a saved history, as FORMAT.md describes them. People keep these files, so a change
// to the layout needs a new version, and this one still has to be read.
import crc
import cursor { Cursor }
import ./shape { Id }

// All that a save holds.
pub data Save {
  next_number: Int,
  visits: Int,
  current: Id,
  states: List<SavedState>,
  bookmarks: List<Bookmark>,
}

pub data SavedState { id: Id, parent: Id, last_visit: Int, bytes: List<u8> }

pub data Bookmark { name: Text, id: Id }

// Why some bytes can't be restored.
pub type BadSave = not_a_save | unknown_version(u32) | damaged

pub BadSave is Shown {
  fn text(self) -> Text {
    match self {
      :not_a_save => "this isn't a saved history"
      :unknown_version(found) =>
        "this history was saved in version {found} of the format, which this program can't read"
      :damaged => "this saved history is damaged"
    }
  }
}

// What's saved as the root's parent.
pub const no_parent = Id { number: -1 }

const opening_mark: [u8; 8] = [0x89, 'U', 'N', 'D', 'O', '\r', '\n', 0x1a]
const version: u32 = 1

// The header is the opening mark, the version and the size of the whole save.
const size_at = 12
const header_size = 20
const checksum_size = 4

pub fn encode(save: Save) -> List<u8> {
  var out = List<u8>()
  out.extend(opening_mark)
  out.put_be32(version)
  out.put_be64(0)  // The size goes here once it's known.
  put_body(edit out, save)
  out.store_be64(size_at, u64(out.size + checksum_size))
  out.put_be32(crc.crc32(0, out))
  out
}

fn put_body(edit out: List<u8>, save: Save) {
  put_number(edit out, save.next_number)
  put_number(edit out, save.visits)
  put_number(edit out, save.current.number)
  put_states(edit out, save.states)
  put_bookmarks(edit out, save.bookmarks)
}

fn put_states(edit out: List<u8>, states: [SavedState]) {
  put_number(edit out, states.size)
  for state in states { put_state(edit out, state) }
}

fn put_state(edit out: List<u8>, state: SavedState) {
  put_number(edit out, state.id.number)
  put_number(edit out, state.parent.number)
  put_number(edit out, state.last_visit)
  put_sized(edit out, state.bytes)
}

fn put_bookmarks(edit out: List<u8>, bookmarks: [Bookmark]) {
  put_number(edit out, bookmarks.size)
  for mark in bookmarks { put_bookmark(edit out, mark) }
}

fn put_bookmark(edit out: List<u8>, mark: Bookmark) {
  put_number(edit out, mark.id.number)
  put_sized(edit out, mark.name.bytes)
}

fn put_sized(edit out: List<u8>, bytes: [u8]) {
  put_number(edit out, bytes.size)
  out.extend(bytes)
}

// Numbers are in two's complement.
fn put_number(edit out: List<u8>, number: Int) { out.put_be64(u64.wrap(number)) }

// Reads what `encode` wrote. It doesn't check that there could be such a history.
pub fn decode(bytes: [u8]) -> Save fails BadSave {
  var input = cursor.new(checked_body(bytes))
  save = read_body(edit input) catch cursor.Error(_) { fail :damaged }
  if not input.is_at_end() { fail :damaged }
  save
}

// Returns what's between the header and the checksum.
fn checked_body(bytes: [u8]) -> [u8] fails BadSave {
  if not bytes.starts_with(opening_mark) { fail :not_a_save }

  // This comes before the other checks, since another version may have different ones.
  found = bytes.be32(opening_mark.size) else fail :damaged
  if found != version { fail :unknown_version(found) }

  // A checksum alone could match by chance, or by design, after bytes are cut off or added.
  end = bytes.size - checksum_size
  if end < header_size or bytes.load_be64(size_at) != u64(bytes.size) { fail :damaged }
  if bytes.load_be32(end) != crc.crc32(0, bytes[..end]) { fail :damaged }
  bytes[header_size..end]
}

fn read_body(edit input: Cursor) -> Save {
  next_number = read_number(edit input)
  visits = read_number(edit input)
  current = Id { number: read_number(edit input) }
  states = read_states(edit input)
  Save { next_number, visits, current, states, bookmarks: read_bookmarks(edit input) }
}

fn read_states(edit input: Cursor) -> List<SavedState> {
  count = read_count(edit input)
  var found = List<SavedState>()
  for _ in 0..count { found.push(read_state(edit input)) }
  found
}

fn read_state(edit input: Cursor) -> SavedState {
  id = Id { number: read_number(edit input) }
  parent = Id { number: read_number(edit input) }
  last_visit = read_number(edit input)
  SavedState { id, parent, last_visit, bytes: read_sized(edit input) }
}

fn read_bookmarks(edit input: Cursor) -> List<Bookmark> {
  count = read_count(edit input)
  var found = List<Bookmark>()
  for _ in 0..count { found.push(read_bookmark(edit input)) }
  found
}

fn read_bookmark(edit input: Cursor) -> Bookmark {
  id = Id { number: read_number(edit input) }
  Bookmark { id, name: read_sized(edit input).into_text() else fail BadSave.damaged }
}

fn read_sized(edit input: Cursor) -> List<u8> {
  size = read_count(edit input)
  copy input.bytes(size)
}

// A count may be far more than the bytes could hold, so no memory is ever reserved for one.
fn read_count(edit input: Cursor) -> Size {
  Size.of(read_number(edit input)) else fail BadSave.damaged
}

fn read_number(edit input: Cursor) -> Int { Int.wrap(input.be64()) }
