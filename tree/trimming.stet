// Works out which states a trim removes. Nothing here changes the tree.
import ./shape { Id, Shape }

// The states that a trim has taken so far, and what that leaves.
pub type Trim {
  pub readonly doomed: Set<Id> = Set(),  // These are in the order that they were taken.
  pub readonly root: Id,
  children_taken: Map<Id, Int> = Map(),
}

// Takes the oldest state that can go, again and again, until only `limit` are left. `ids` is all of
// the shape's, oldest first.
pub fn down_to(shape: Shape, ids: [Id], current: Id, limit: Int) -> Trim {
  var trim = Trim { root: shape.root }
  for id in ids {
    // Taking a state can only free its one neighbor. That's either its parent or the new root, so
    // it's older than any other that could go, and one pass over the ids is enough.
    var at = id
    while at != current and trim.is_end(shape, at) {
      if ids.size - trim.doomed.size <= limit { return trim }
      at = trim.take_end(shape, at)
    }
  }

  trim
}

// Whether a state is still there, and either has no children left or is the root with just one.
fn Trim.is_end(self, shape: Shape, id: Id) -> Bool {
  children_left = shape.nodes[id].children.size - (@children_taken.get(id) else 0)
  not @doomed.has(id) and children_left == Int(id == @root)
}

// Takes a state from an end of the tree, and returns the one that it was joined to.
fn Trim.take_end(edit self, shape: Shape, id: Id) -> Id {
  @doomed.add(id)
  if id == @root {
    @root = shape.nodes[id].children.first_where(child => not @doomed.has(child))
      else panic("the root has a child left")
    return @root
  }

  parent = shape.parent(id) else panic("only the root has no parent")
  @children_taken.increment(parent)
  parent
}
