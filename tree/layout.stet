// Arranges a tree's states in rows and lanes, for display.
import ./counting { branch_size, lists_every_id }
import ./shape { Id, Shape, is_ascending }

// One state's place in a picture of the tree. Rows run down the page, and lanes from left to right.
pub data Row {
  id: Id,
  depth: Int,  // The number of undos from here to the root.
  lane: Int,
  // If so, its parent is one lane to the left. If not, they share a lane.
  starts_side_branch: Bool,
  bookmarks: List<Text> = [],  // These are sorted.
}

// Returns a row for each id, which have to be oldest first. A state is followed by its side
// branches, oldest first, and then by its main one, which stays in the same lane.
//
// The main branch is the one with the most states. A side branch is then less than half of its
// parent's, so n states need at most log2(n) + 1 lanes, however often the history forks.
pub fn rows(shape: Shape, ids: [Id]) -> List<Row> {
  proved require lists_every_id(shape, ids)

  // Every state has exactly one row.
  claim every id: Id { result.count(row => row.id == id) == Int(shape.has(id)) }
  claim every row in result { shape.has(row.id) and row.lane >= 0 }
  claim never panics
  claim terminates

  sizes = branch_sizes(shape, ids)
  prove every id: Id { shape.has(id) == shape.is_within(id, shape.root) } by {
    shape.is_within_root(id)
  }

  var done = List<Row>()
  var waiting: List<Row> = [Row { id: shape.root, depth: 0, lane: 0, starts_side_branch: false }]
  while waiting.pop() is some(row) {
    invariant every each in waiting {
      shape.has(each.id) and 0 <= each.lane <= each.depth <= done.size
    }

    invariant every each in done { shape.has(each.id) and each.lane >= 0 }

    // Each state either has its row, or is in just one of the branches that are waiting.
    invariant done.size + ids_of(waiting).sum(top => branch_size(shape, ids, top)) == ids.size
    invariant every id: Id {
      done.count(each => each.id == id) + ids_of(waiting).count(top => shape.is_within(id, top))
        == Int(shape.has(id))
    }

    decreases ids.size - done.size

    children = shape.nodes[row.id].children
    proof counting.sizes_add_up(shape, ids, row.id)
    proof counting.comes_once(ids, row.id)
    prove every id: Id {
      Int(shape.is_within(id, row.id))
        == Int(id == row.id) + children.count(child => shape.is_within(id, child))
    } by {
      counting.is_in_one_child(shape, id, row.id)
    }

    prove ids_of(waiting).sum(top => branch_size(shape, ids, top)) >= 0
    prove branch_size(shape, ids, row.id) >= 1
    prove done.size < ids.size
    prove every child in children { sizes.has(child) }
    if children.max_by(child => (sizes[child], child)) is some(main) {
      spec before = ids_of(waiting)
      add_children(edit waiting, row, children, main)
      proof permutation_sum(ids_of(waiting), before + children, top => branch_size(shape, ids, top))
    }

    done.push(row)
  }

  done
}

// Adds a row for each child, in reverse, since they're taken from the end.
fn add_children(edit waiting: List<Row>, parent: Row, children: [Id], main: Id) {
  proved require is_ascending(children) and children.has(main)
  claim is_permutation(ids_of(waiting), ids_of(old waiting) + children)
  claim every row in waiting { (old waiting).has(row) or is_below(row, parent, children) }

  proof counting.comes_once(children, main)
  depth = parent.depth + 1
  waiting.push(Row { id: main, depth, lane: parent.lane, starts_side_branch: false })
  for at, id in reverse children {
    invariant every row in waiting { (old waiting).has(row) or is_below(row, parent, children) }
    invariant every other: Id {
      ids_of(waiting).count_of(other)
        == ids_of(old waiting).count_of(other)
          + if other == main { 1 } else { children[at..].count_of(other) }
    }

    if id != main {
      waiting.push(Row { id, depth, lane: parent.lane + 1, starts_side_branch: true })
    }
  }
}

// Counts the states in the branch that begins at each id. Children are newer than their parents, so
// going from newest to oldest needs no recursion, which a long history would overflow.
fn branch_sizes(shape: Shape, ids: [Id]) -> Map<Id, Int> {
  proved require lists_every_id(shape, ids)
  claim every id: Id {
    if shape.has(id) { result.has(id) and result[id] == branch_size(shape, ids, id) }
  }

  claim never panics

  var sizes = Map<Id, Int>()
  for at, id in reverse ids {
    invariant every newer: Id {
      if ids[at..].has(newer) {
        sizes.has(newer) and sizes[newer] == branch_size(shape, ids, newer)
      }
    }

    spec children = shape.nodes[id].children
    proof counting.sizes_add_up(shape, ids, id)
    proof counting.comes_once(ids, id)
    prove every child in children { ids.has(child) and child > id }
    prove every child in children { ids[at + 1..].has(child) } by {
      counting.comes_after(ids, at, child)
    }

    prove every child in children {
      sizes.has(child) and sizes[child] == branch_size(shape, ids, child) and sizes[child] >= 0
    }

    proof sum_same(children, child => sizes[child], child => branch_size(shape, ids, child))
    prove children.sum(child => sizes[child]) < ids.size
    prove every n in 0..=children.size { 0 <= children[..n].sum(child => sizes[child]) < ids.size }
    below = shape.nodes[id].children.sum(child => sizes[child])
    sizes[id] = below + 1
  }

  sizes
}

// These are all the characters at which Unicode says that a line has to end.
const line_breaks: List<Text> = ["\n", "\u{b}", "\u{c}", "\r", "\u{85}", "\u{2028}", "\u{2029}"]

// Returns a row as a line of text, with no line break in it or after it.
pub fn line(row: Row, label: Str, is_current: Bool) -> Text {
  proved require row.lane >= 0

  // Only the caller's own label can put a control character in the drawing.
  claim label.has_controls() or not result.has_controls()

  proof lanes_have_no_controls(max(row.lane - 1, 0))
  proof lanes_have_no_controls(row.lane)
  proof printable_has_no_controls("{row.id}")
  var text = if row.starts_side_branch {
    "│ ".repeat(row.lane - 1) + "├─"
  } else {
    "│ ".repeat(row.lane)
  }

  prove not text.has_controls()
  text.add("{if is_current { "●" } else { "○" }} {row.id}")
  prove not text.has_controls()
  if not label.is_empty() { text.add(" {label}") }
  for name in row.bookmarks {
    invariant label.has_controls() or not text.has_controls()

    text.add(" [{blank_controls(name)}]")
  }

  for line_break in line_breaks {
    invariant label.has_controls() or not text.has_controls()

    proof replacing_adds_no_controls(text, line_break)
    text = text.replace(line_break, " ")
  }

  text
}

// Turns each control character into a space, since a name may come from someone else's save.
fn blank_controls(name: Str) -> Text {
  claim not result.has_controls()

  var text = ""
  for char in name.chars {
    text.push_char(if char is '\u{0}'..='\u{1f}' | '\u{7f}'..='\u{9f}' { ' ' } else { char })
  }

  text
}

spec fn ids_of(rows: [Row]) -> [Id] { rows.map(row => row.id) }

// Whether a row is for one of the children, one level down, in its parent's lane or the next.
spec fn is_below(row: Row, parent: Row, children: [Id]) -> Bool {
  children.has(row.id)
    and row.depth == parent.depth + 1
    and parent.lane <= row.lane <= parent.lane + 1
}

spec fn is_control(code: Int) -> Bool { code <= 0x1f or 0x7f <= code <= 0x9f }

spec fn has_no_controls(text: [u8]) -> Bool {
  every code in utf8_chars(text) { not is_control(code) }
}

proof fn lanes_have_no_controls(count: Int) {
  require count >= 0
  claim has_no_controls("│ ".repeat(count))
  decreases count

  if count > 0 {
    lanes_have_no_controls(count - 1)
    repeats_join_("│ ", 1, count - 1)
  }
}

proof fn printable_has_no_controls(text: [u8]) {
  require every byte in text { ' ' <= byte <= '~' }
  claim has_no_controls(text)
  decreases text.size

  if text.size > 0 { printable_has_no_controls(text[1..]) }
}

// A part either has no controls, like the space that replaces it, or can't be in such a text.
proof fn replacing_adds_no_controls(text: Str, part: Str) {
  claim if has_no_controls(text) { has_no_controls(text.replace(part, " ")) }

  if has_no_controls(part) {
    utf8_chars_replaced(text, part, " ", code => is_control(code))
  } else if text.find_bytes(part) is some(at) {
    utf8_chars_cut(text, at)
    prove text.bytes[at..] == part.bytes + text.bytes[at + part.size..]
    utf8_chars_join(part, text.bytes[at + part.size..])
  } else {
    prove text.replace(part, " ") == text
  }
}
