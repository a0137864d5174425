// The bytes of a saved history, as FORMAT.md describes them. People keep these files, so a change
// to the layout needs a new version, and this one still has to be read.
import crc
import cursor { Cursor }
import ./bookmarks { Bookmark }
import ./shape { Id }

// All that a save holds.
pub data Save {
  next_number: Int,
  visits: Int,
  current: Id,
  states: List<SavedState>,
  bookmarks: List<Bookmark>,
}

pub data SavedState { id: Id, parent: Id, last_visit: Int, bytes: List<u8> }

// Why some bytes can't be restored.
pub type BadSave = not_a_save | unknown_version(u32) | damaged

pub BadSave is Shown {
  fn text(self) -> Text {
    match self {
      :not_a_save => "this isn't a saved history"
      :unknown_version(found) =>
        "this history was saved in version {found} of the format, which this program can't read"
      :damaged => "this saved history is damaged"
    }
  }
}

// What's saved as the root's parent.
pub const no_parent = Id { number: -1 }

const opening_mark: [u8; 8] = [0x89, 'U', 'N', 'D', 'O', '\r', '\n', 0x1a]
const version: u32 = 1

// The header is the opening mark, the version and the size of the whole save.
const size_at = 12
const header_size = 20
const checksum_size = 4

pub fn encode(save: Save) -> List<u8> {
  claim is_encoding(result, save)

  var out = List<u8>()
  out.extend(opening_mark)
  out.put_be32(version)
  out.put_be64(0)  // The size goes here once it's known.
  put_body(edit out, save)
  out.store_be64(size_at, u64(out.size + checksum_size))
  out.put_be32(crc.crc32(0, out))
  out
}

fn put_body(edit out: List<u8>, save: Save) {
  claim out == old out + body_bytes(save)

  put_number(edit out, save.next_number)
  put_number(edit out, save.visits)
  put_number(edit out, save.current.number)
  put_states(edit out, save.states)
  put_bookmarks(edit out, save.bookmarks)
}

fn put_states(edit out: List<u8>, states: [SavedState]) {
  claim out == old out + states_bytes(states)

  put_number(edit out, states.size)
  for done, state in states {
    invariant out == old out + number_bytes(states.size) + states[..done].flat_map(state_bytes)

    put_state(edit out, state)
  }
}

fn put_state(edit out: List<u8>, state: SavedState) {
  claim out == old out + state_bytes(state)

  put_number(edit out, state.id.number)
  put_number(edit out, state.parent.number)
  put_number(edit out, state.last_visit)
  put_sized(edit out, state.bytes)
}

fn put_bookmarks(edit out: List<u8>, bookmarks: [Bookmark]) {
  claim out == old out + bookmarks_bytes(bookmarks)

  put_number(edit out, bookmarks.size)
  for done, mark in bookmarks {
    invariant out
      == old out + number_bytes(bookmarks.size) + bookmarks[..done].flat_map(bookmark_bytes)

    put_bookmark(edit out, mark)
  }
}

fn put_bookmark(edit out: List<u8>, mark: Bookmark) {
  claim out == old out + bookmark_bytes(mark)

  put_number(edit out, mark.id.number)
  put_sized(edit out, mark.name.bytes)
}

fn put_sized(edit out: List<u8>, bytes: [u8]) {
  claim out == old out + sized_bytes(bytes)

  put_number(edit out, bytes.size)
  out.extend(bytes)
}

// Numbers are in two's complement.
fn put_number(edit out: List<u8>, number: Int) {
  claim out == old out + number_bytes(number)

  out.put_be64(u64.wrap(number))
}

// Reads what `encode` wrote. It doesn't check that there could be such a history.
pub fn decode(bytes: [u8]) -> Save fails BadSave {
  claim if succeeds { is_intact(bytes) }
  claim every save: Save {
    if is_encoding(bytes, save) { succeeds and result == save }
  }

  claim (fails BadSave.not_a_save) == not has_mark(bytes)
  claim (fails BadSave.unknown_version(_)) == names_other_version(bytes)
  claim if fails BadSave.unknown_version(found) { bytes.be32(8) == found }

  var input = cursor.new(checked_body(bytes))
  save = read_body(edit input) catch _ { fail :damaged }
  if not input.is_at_end() { fail :damaged }
  save
}

// Returns what's between the header and the checksum.
fn checked_body(bytes: [u8]) -> [u8] fails BadSave {
  if not bytes.starts_with(opening_mark) { fail :not_a_save }

  // This comes before the other checks, since another version may have different ones.
  found = bytes.be32(opening_mark.size) else fail :damaged
  if found != version { fail :unknown_version(found) }

  // A checksum alone could match by chance, or by design, after bytes are cut off or added.
  end = bytes.size - checksum_size
  if end < header_size or bytes.load_be64(size_at) != u64(bytes.size) { fail :damaged }
  if bytes.load_be32(end) != crc.crc32(0, bytes[..end]) { fail :damaged }
  bytes[header_size..end]
}

fn read_body(edit input: Cursor) -> Save {
  claim every save: Save {
    if (old input.rest).starts_with(body_bytes(save)) {
      succeeds and result == save and old input.rest == body_bytes(save) + input.rest
    }
  }

  next_number = read_number(edit input)
  visits = read_number(edit input)
  current = Id { number: read_number(edit input) }
  states = read_states(edit input)
  Save { next_number, visits, current, states, bookmarks: read_bookmarks(edit input) }
}

fn read_states(edit input: Cursor) -> List<SavedState> {
  claim every states: List<SavedState> {
    if (old input.rest).starts_with(states_bytes(states)) {
      succeeds and result == states and old input.rest == states_bytes(states) + input.rest
    }
  }

  count = read_count(edit input)
  var found = List<SavedState>()
  for done in 0..count {
    invariant every states: List<SavedState> {
      if (old input.rest).starts_with(states_bytes(states)) {
        count == states.size
          and found == states[..done]
          and old input.rest
            == number_bytes(count) + states[..done].flat_map(state_bytes) + input.rest
      }
    }

    found.push(read_state(edit input))
  }

  found
}

fn read_state(edit input: Cursor) -> SavedState {
  claim every state: SavedState {
    if (old input.rest).starts_with(state_bytes(state)) {
      succeeds and result == state and old input.rest == state_bytes(state) + input.rest
    }
  }

  id = Id { number: read_number(edit input) }
  parent = Id { number: read_number(edit input) }
  last_visit = read_number(edit input)
  SavedState { id, parent, last_visit, bytes: read_sized(edit input) }
}

fn read_bookmarks(edit input: Cursor) -> List<Bookmark> {
  claim every marks: List<Bookmark> {
    if (old input.rest).starts_with(bookmarks_bytes(marks)) {
      succeeds and result == marks and old input.rest == bookmarks_bytes(marks) + input.rest
    }
  }

  count = read_count(edit input)
  var found = List<Bookmark>()
  for done in 0..count {
    invariant every marks: List<Bookmark> {
      if (old input.rest).starts_with(bookmarks_bytes(marks)) {
        count == marks.size
          and found == marks[..done]
          and old input.rest
            == number_bytes(count) + marks[..done].flat_map(bookmark_bytes) + input.rest
      }
    }

    found.push(read_bookmark(edit input))
  }

  found
}

fn read_bookmark(edit input: Cursor) -> Bookmark {
  claim every mark: Bookmark {
    if (old input.rest).starts_with(bookmark_bytes(mark)) {
      succeeds and result == mark and old input.rest == bookmark_bytes(mark) + input.rest
    }
  }

  id = Id { number: read_number(edit input) }
  Bookmark { id, name: read_sized(edit input).into_text() else fail BadSave.damaged }
}

fn read_sized(edit input: Cursor) -> List<u8> {
  claim every bytes: List<u8> {
    if (old input.rest).starts_with(sized_bytes(bytes)) {
      succeeds and result == bytes and old input.rest == sized_bytes(bytes) + input.rest
    }
  }

  size = read_count(edit input)
  copy input.bytes(size)
}

// A count may be far more than the bytes could hold, so no memory is ever reserved for one.
fn read_count(edit input: Cursor) -> Size {
  Size.of(read_number(edit input)) else fail BadSave.damaged
}

fn read_number(edit input: Cursor) -> Int {
  claim every number: Int {
    if (old input.rest).starts_with(number_bytes(number)) {
      succeeds and result == number and old input.rest == number_bytes(number) + input.rest
    }
  }

  Int.wrap(input.be64())
}

// The claims above are written in terms of these definitions, which are never compiled.

pub spec fn is_encoding(bytes: [u8], save: Save) -> Bool {
  is_intact(bytes) and bytes[20..bytes.size - 4] == body_bytes(save)
}

// Whether the mark, the version, the size and the checksum are all right.
pub spec fn is_intact(bytes: [u8]) -> Bool {
  bytes.size >= 24
    and has_mark(bytes)
    and big_endian(bytes[8..12]) == 1
    and big_endian(bytes[12..20]) == bytes.size
    and big_endian(bytes[bytes.size - 4..]) == crc.crc32_of(0, bytes[..bytes.size - 4])
}

pub spec fn has_mark(bytes: [u8]) -> Bool { bytes.starts_with(opening_mark) }

pub spec fn names_other_version(bytes: [u8]) -> Bool {
  has_mark(bytes) and bytes.size >= 12 and big_endian(bytes[8..12]) != 1
}

spec fn body_bytes(save: Save) -> List<u8> {
  number_bytes(save.next_number)
    + number_bytes(save.visits)
    + number_bytes(save.current.number)
    + states_bytes(save.states)
    + bookmarks_bytes(save.bookmarks)
}

spec fn states_bytes(states: [SavedState]) -> List<u8> {
  number_bytes(states.size) + states.flat_map(state_bytes)
}

spec fn state_bytes(state: SavedState) -> List<u8> {
  number_bytes(state.id.number)
    + number_bytes(state.parent.number)
    + number_bytes(state.last_visit)
    + sized_bytes(state.bytes)
}

spec fn bookmarks_bytes(marks: [Bookmark]) -> List<u8> {
  number_bytes(marks.size) + marks.flat_map(bookmark_bytes)
}

spec fn bookmark_bytes(mark: Bookmark) -> List<u8> {
  number_bytes(mark.id.number) + sized_bytes(mark.name.bytes)
}

spec fn sized_bytes(bytes: [u8]) -> List<u8> { number_bytes(bytes.size) + bytes }

spec fn number_bytes(number: Int) -> List<u8> { big_endian_bytes(number.floor_mod(1 << 64), 8) }

// A save that has any one byte changed is no longer intact.
pub proof fn change_shows(bytes: [u8], at: Int, byte: u8) {
  require is_intact(bytes) and 0 <= at < bytes.size and byte != bytes[at]
  claim not is_intact(bytes.with_item_at(at, byte))

  end = bytes.size - 4
  if at < end { crc.crc32_shows_change(0, bytes[..end], at, byte) }
}
