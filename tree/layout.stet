// Arranges a tree's states in rows and lanes, for display.
import ./counting { branch_size, lists_every_id }
import ./shape { Id, Shape, is_ascending }

// One state's place in a picture of the tree. Rows run down the page, and lanes from left to right.
pub data Row {
  id: Id,
  depth: Int,  // The number of undos from here to the root.
  lane: Int,
  // If so, its parent is one lane to the left. If not, they share a lane.
  starts_side_branch: Bool,
  bookmarks: List<Text> = [],  // These are sorted.
}

// Returns a row for each id, which have to be oldest first. A state is followed by its side
// branches, oldest first, and then by its main one, which stays in the same lane.
//
// The main branch is the one with the most states. A side branch is then less than half of its
// parent's, so n states need at most log2(n) + 1 lanes, however often the history forks.
pub fn rows(shape: Shape, ids: [Id]) -> List<Row> {
  proved require lists_every_id(shape, ids)

  // Every state has exactly one row.
  claim every id: Id { result.count(row => row.id == id) == Int(shape.has(id)) }
  claim every row in result { shape.has(row.id) and row.lane >= 0 }
  claim never panics
  claim terminates

  sizes = branch_sizes(shape, ids)
  prove every id: Id { shape.has(id) == shape.is_within(id, shape.root) } by {
    shape.is_within_root(id)
  }

  var done = List<Row>()
  var waiting: List<Row> = [Row { id: shape.root, depth: 0, lane: 0, starts_side_branch: false }]
  while waiting.pop() is some(row) {
    invariant every each in waiting {
      shape.has(each.id) and 0 <= each.lane <= each.depth <= done.size
    }

    invariant every each in done { shape.has(each.id) and each.lane >= 0 }

    // Each state either has its row, or is in just one of the branches that are waiting.
    invariant done.size + ids_of(waiting).sum(top => branch_size(shape, ids, top)) == ids.size
    invariant every id: Id {
      done.count(each => each.id == id) + ids_of(waiting).count(top => shape.is_within(id, top))
        == Int(shape.has(id))
    }

    decreases ids.size - done.size

    children = shape.nodes[row.id].children
    proof counting.sizes_add_up(shape, ids, row.id)
    proof counting.comes_once(ids, row.id)
    prove every id: Id {
      Int(shape.is_within(id, row.id))
        == Int(id == row.id) + children.count(child => shape.is_within(id, child))
    } by {
      counting.is_in_one_child(shape, id, row.id)
    }

    prove ids_of(waiting).sum(top => branch_size(shape, ids, top)) >= 0
    prove branch_size(shape, ids, row.id) >= 1
    prove done.size < ids.size
    prove every child in children { sizes.has(child) }
    if children.max_by(child => (sizes[child], child)) is some(main) {
      spec before = ids_of(waiting)
      add_children(edit waiting, row, children, main)
      proof permutation_sum(ids_of(waiting), before + children, top => branch_size(shape, ids, top))
    }

    done.push(row)
  }

  done
}

// Adds a row for each child, in reverse, since they're taken from the end.
fn add_children(edit waiting: List<Row>, parent: Row, children: [Id], main: Id) {
  proved require is_ascending(children) and children.has(main)
  claim is_permutation(ids_of(waiting), ids_of(old waiting) + children)
  claim every row in waiting {
    (old waiting).has(row) or is_child_row(row, parent, children)
  }

  proof counting.comes_once(children, main)
  depth = parent.depth + 1
  waiting.push(Row { id: main, depth, lane: parent.lane, starts_side_branch: false })
  for at, id in reverse children {
    invariant every row in waiting {
      (old waiting).has(row) or is_child_row(row, parent, children)
    }

    invariant every other: Id {
      ids_of(waiting).count_of(other)
        == ids_of(old waiting).count_of(other)
          + if other == main { 1 } else { children[at..].count_of(other) }
    }

    if id != main {
      waiting.push(Row { id, depth, lane: parent.lane + 1, starts_side_branch: true })
    }
  }
}

// Counts the states in the branch that begins at each id. Children are newer than their parents, so
// going from newest to oldest needs no recursion, which a long history would overflow.
fn branch_sizes(shape: Shape, ids: [Id]) -> Map<Id, Int> {
  proved require lists_every_id(shape, ids)
  claim every id: Id {
    if shape.has(id) { result.has(id) and result[id] == branch_size(shape, ids, id) }
  }

  claim never panics

  var sizes = Map<Id, Int>()
  for at, id in reverse ids {
    invariant every newer: Id {
      if ids[at..].has(newer) {
        sizes.has(newer) and sizes[newer] == branch_size(shape, ids, newer)
      }
    }

    spec children = shape.nodes[id].children
    proof counting.sizes_add_up(shape, ids, id)
    proof counting.comes_once(ids, id)
    prove every child in children { ids.has(child) and child > id }
    prove every child in children { ids[at + 1..].has(child) } by {
      counting.comes_after(ids, at, child)
    }

    prove every child in children {
      sizes.has(child) and sizes[child] == branch_size(shape, ids, child) and sizes[child] >= 0
    }

    proof sum_same(children, child => sizes[child], child => branch_size(shape, ids, child))
    prove children.sum(child => sizes[child]) < ids.size
    prove every n in 0..=children.size { 0 <= children[..n].sum(child => sizes[child]) < ids.size }
    below = shape.nodes[id].children.sum(child => sizes[child])
    sizes[id] = below + 1
  }

  sizes
}

spec fn ids_of(rows: [Row]) -> [Id] { rows.map(row => row.id) }

// Whether a row is for one of the children, one level down, in its parent's lane or the next.
spec fn is_child_row(row: Row, parent: Row, children: [Id]) -> Bool {
  children.has(row.id)
    and row.depth == parent.depth + 1
    and parent.lane <= row.lane <= parent.lane + 1
}
