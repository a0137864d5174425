// Works out which states each kind of pruning is about. Nothing here changes the tree.
import ./shape { Id, Shape }

// Returns `top` and all that descends from it.
pub fn branch(shape: Shape, top: Id) -> Set<Id> {
  require shape.has(top)
  claim every id: Id { result.has(id) == shape.is_within(id, top) }

  // The set keeps the order of insertion, so it's also the queue of states to look below.
  var found = Set.of([top]), done = 0
  while done < found.size {
    invariant found.has(top) and every id in found { shape.has(id) and shape.is_within(id, top) }
    invariant every id: Id {
      if shape.parent(id) is some(parent) and found.position(parent) is some(at) and at < done {
        found.has(id)
      }
    }

    found.extend(shape.nodes[found.key_at(done)].children)
    done += 1
  }

  prove every id: Id {
    if shape.is_within(id, top) { found.has(id) }
  } by {
    reaches_descendant(shape, found, top, id)
  }

  found
}

// A set that has the children of all its members has their other descendants too.
proof fn reaches_descendant(shape: Shape, found: Set<Id>, top: Id, id: Id) {
  require found.has(top)
  require every child: Id {
    if shape.parent(child) is some(parent) and found.has(parent) { found.has(child) }
  }

  claim if shape.is_within(id, top) { found.has(id) }
  decreases max(id.number, 0)

  if shape.parent(id) is some(parent) { reaches_descendant(shape, found, top, parent) }
}
