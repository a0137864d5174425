// Writes saves as another program would, from FORMAT.md, and shares no code with the package.
import crc

pub data State { id: Int, parent: Int, last_visit: Int, contents: List<u8> = [] }
pub data Mark { id: Int, name: List<u8> }

pub data Draft {
  next_id: Int,
  clock: Int,
  current: Int,
  states: List<State>,
  marks: List<Mark> = [],
}

pub fn number(n: Int) -> List<u8> { copy u64.wrap(n).be_bytes()[..] }

// Returns the fields between the size and the checksum.
pub fn Draft.body(self) -> List<u8> {
  var out = number(@next_id) + number(@clock) + number(@current) + number(@states.size)
  for state in @states {
    out += number(state.id) + number(state.parent) + number(state.last_visit)
    out += number(state.contents.size) + state.contents
  }

  out += number(@marks.size)
  for mark in @marks { out += number(mark.id) + number(mark.name.size) + mark.name }
  out
}

// Puts a correct header and checksum around any bytes.
pub fn sealed(body: [u8]) -> List<u8> {
  var out: List<u8> = [0x89, 0x55, 0x4e, 0x44, 0x4f, 0x0d, 0x0a, 0x1a, 0, 0, 0, 1]
  out += number(body.size + 24) + body
  out.put_be32(crc.crc32(0, out))
  out
}

pub fn Draft.bytes(self) -> List<u8> { sealed(@body()) }
