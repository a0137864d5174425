// Works out which states each kind of pruning is about. Nothing here changes the tree.
import ./shape { Id, Shape }

// Returns `top` and all that descends from it.
pub fn branch(shape: Shape, top: Id) -> Set<Id> {
  require shape.has(top)
  claim every id: Id { result.has(id) == shape.is_within(id, top) }

  branch_except(shape, top, none)
}

// Returns every state but `top` and its descendants, without looking at those.
pub fn outside(shape: Shape, top: Id) -> Set<Id> {
  require shape.has(top)
  claim every id: Id {
    result.has(id) == (shape.has(id) and not shape.is_within(id, top))
  }

  prove every id: Id { shape.has(id) == shape.is_within(id, shape.root) } by {
    shape.is_within_root(id)
  }

  if top == shape.root { Set() } else { branch_except(shape, shape.root, top) }
}

fn branch_except(shape: Shape, top: Id, spared: Id?) -> Set<Id> {
  require shape.has(top)
  proved require is_selected(shape, top, spared, top)
  claim every id: Id { result.has(id) == is_selected(shape, top, spared, id) }

  // The set keeps the order of insertion, so it's also the queue of states to look below.
  var found = Set.of([top]), done = 0
  while done < found.size {
    invariant found.has(top)
      and every id in found { shape.has(id) and is_selected(shape, top, spared, id) }
    invariant every id: Id {
      if shape.parent(id) is some(parent) and found.position(parent) is some(at) and at < done {
        spared == id or found.has(id)
      }
    }

    found.extend(shape.nodes[found.key_at(done)].children.filter(child => spared != child))
    done += 1
  }

  prove every id: Id {
    if is_selected(shape, top, spared, id) { found.has(id) }
  } by {
    reaches_descendant(shape, found, top, spared, id)
  }

  found
}

// Whether `id` is in the branch that begins at `top`, and not in the spared one.
spec fn is_selected(shape: Shape, top: Id, spared: Id?, id: Id) -> Bool {
  shape.is_within(id, top) and not (spared is some(other) and shape.is_within(id, other))
}

// A set that has the children of all its members has their other descendants too.
proof fn reaches_descendant(shape: Shape, found: Set<Id>, top: Id, spared: Id?, id: Id) {
  require found.has(top)
  require every child: Id {
    if shape.parent(child) is some(parent) and found.has(parent) {
      spared == child or found.has(child)
    }
  }

  claim if is_selected(shape, top, spared, id) { found.has(id) }
  decreases max(id.number, 0)

  if shape.parent(id) is some(parent) { reaches_descendant(shape, found, top, spared, parent) }
}
