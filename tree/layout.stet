// Arranges a tree's states in rows and lanes, for display.
import ./shape { Id, Shape }

// One state's place in a picture of the tree. Rows run down the page, and lanes from left to right.
pub data Row {
  id: Id,
  depth: Int,  // The number of undos from here to the root.
  lane: Int,
  // If so, its parent is one lane to the left. If not, they share a lane.
  starts_side_branch: Bool,
  bookmarks: List<Text> = [],  // These are sorted.
}

// Returns a row for each id, which have to be oldest first. A state is followed by its side
// branches, oldest first, and then by its main one, which stays in the same lane.
//
// The main branch is the one with the most states. A side branch is then less than half of its
// parent's, so n states need at most log2(n) + 1 lanes, however often the history forks.
pub fn rows(shape: Shape, ids: [Id]) -> List<Row> {
  sizes = branch_sizes(shape, ids)
  var done = List<Row>()
  var waiting: List<Row> = [Row { id: shape.root, depth: 0, lane: 0, starts_side_branch: false }]
  while waiting.pop() is some(row) {
    children = shape.nodes[row.id].children
    if children.max_by(child => (sizes[child], child)) is some(main) {
      depth = row.depth + 1
      waiting.push(Row { id: main, depth, lane: row.lane, starts_side_branch: false })
      for _, id in reverse children {
        if id != main {
          waiting.push(Row { id, depth, lane: row.lane + 1, starts_side_branch: true })
        }
      }
    }

    done.push(row)
  }

  done
}

// Counts the states in the branch that begins at each id. Children are newer than their parents, so
// going from newest to oldest needs no recursion, which a long history would overflow.
fn branch_sizes(shape: Shape, ids: [Id]) -> Map<Id, Int> {
  var sizes = Map<Id, Int>()
  for _, id in reverse ids {
    below = shape.nodes[id].children.sum(child => sizes[child])
    sizes[id] = below + 1
  }

  sizes
}

// Returns a row as a line of text, with no line break in it or after it.
pub fn line(row: Row, label: Str, is_current: Bool) -> Text {
  var text = if row.starts_side_branch {
    "│ ".repeat(row.lane - 1) + "├─"
  } else {
    "│ ".repeat(row.lane)
  }

  text.add("{if is_current { "●" } else { "○" }} {row.id}")
  if not label.is_empty() { text.add(" {label}") }
  for name in row.bookmarks { text.add(" [{name}]") }
  text.replace("\r", " ").replace("\n", " ")
}
