// Works out which states each kind of pruning is about. Nothing here changes the tree.
import ./shape { Id, Shape, is_ascending }

// Returns `top` and all that descends from it.
pub fn branch(shape: Shape, top: Id) -> Set<Id> {
  require shape.has(top)
  claim every id: Id { result.has(id) == shape.is_within(id, top) }

  branch_except(shape, top, none)
}

// The states outside a branch. A bookmark can hold on to an ever longer past, and refusing to prune
// that shouldn't cost a look at it. So for a recent branch, only the branch is listed at first.
pub type Outside = listed(Set<Id>) | all_but(Set<Id>)

pub fn Outside.new(shape: Shape, top: Id, is_recent: Bool) -> Outside {
  proved require shape.has(top)
  claim result.surrounds(shape, top)

  if is_recent { :all_but(branch(shape, top)) } else { :listed(outside(shape, top)) }
}

// Whether one of the tree's states is outside the branch.
pub fn Outside.has(self, id: Id) -> Bool {
  match self {
    :listed(ids) => ids.has(id)
    :all_but(kept) => not kept.has(id)
  }
}

pub fn Outside.into_set(take self, shape: Shape, top: Id) -> Set<Id> {
  proved require shape.has(top) and @surrounds(shape, top)
  claim every id: Id {
    result.has(id) == (shape.has(id) and not shape.is_within(id, top))
  }

  match take self {
    :listed(ids) => ids
    :all_but(_) => outside(shape, top)
  }
}

// Returns every state but `top` and its descendants, without looking at those.
fn outside(shape: Shape, top: Id) -> Set<Id> {
  require shape.has(top)
  claim every id: Id {
    result.has(id) == (shape.has(id) and not shape.is_within(id, top))
  }

  prove every id: Id { shape.has(id) == shape.is_within(id, shape.root) } by {
    shape.is_within_root(id)
  }

  if top == shape.root { Set() } else { branch_except(shape, shape.root, top) }
}

// Returns every state that's neither one of the tips nor an ancestor of one.
pub fn off_the_way_to(shape: Shape, tips: [Id]) -> Set<Id> {
  proved require every tip in tips { shape.has(tip) }
  claim every id: Id {
    result.has(id) == (shape.has(id) and not leads_to_any(shape, id, tips))
  }

  claim every id: Id {
    if shape.parent(id) is some(parent) and result.has(parent) { result.has(id) }
  }

  var kept = Set<Id>()
  for done, tip in tips {
    invariant every id: Id { kept.has(id) == leads_to_any(shape, id, tips[..done]) }

    add_with_ancestors(shape, edit kept, tip)
  }

  Set.of(shape.nodes.keys().filter(id => not kept.has(id)))
}

pub fn oldest_first(ids: Set<Id>) -> List<Id> {
  claim is_ascending(result) and every id: Id { result.has(id) == ids.has(id) }

  ids.keys().sorted()
}

// It stops at the first state that's already kept, so tips that share a past only climb it once.
fn add_with_ancestors(shape: Shape, edit kept: Set<Id>, tip: Id) {
  proved require has_all_parents(shape, kept)
  claim has_all_parents(shape, kept)
  claim every id: Id {
    kept.has(id) == ((old kept).has(id) or shape.is_within(tip, id))
  }

  claim terminates

  var at = tip
  while not kept.has(at) {
    invariant every id: Id {
      if (old kept).has(id) { kept.has(id) }
    }

    invariant every id: Id {
      if kept.has(id) and not (old kept).has(id) { id > at }
    }

    invariant every id: Id {
      (kept.has(id) or shape.is_within(at, id)) == ((old kept).has(id) or shape.is_within(tip, id))
    }

    invariant every id in kept {
      if shape.parent(id) is some(parent) { parent == at or kept.has(parent) }
    }

    decreases max(at.number, 0)

    kept.add(at)
    at = shape.parent(at) else return
  }

  prove every id: Id {
    if shape.is_within(at, id) { kept.has(id) }
  } by {
    reaches_ancestor(shape, kept, at, id)
  }
}

fn branch_except(shape: Shape, top: Id, spared: Id?) -> Set<Id> {
  require shape.has(top)
  proved require is_selected(shape, top, spared, top)
  claim every id: Id { result.has(id) == is_selected(shape, top, spared, id) }
  claim terminates

  // The set keeps the order of insertion, so it's also the queue of states to look below.
  var found = Set.of([top]), done = 0
  while done < found.size {
    invariant found.has(top)
      and every id in found { shape.has(id) and is_selected(shape, top, spared, id) }
    invariant every id: Id {
      if shape.parent(id) is some(parent) and found.position(parent) is some(at) and at < done {
        spared == id or found.has(id)
      }
    }

    decreases shape.nodes.size - done

    proof pigeonhole(found.keys(), id => id, shape.nodes.keys())
    found.extend(shape.nodes[found.key_at(done)].children.filter(child => spared != child))
    done += 1
  }

  prove every id: Id {
    if is_selected(shape, top, spared, id) { found.has(id) }
  } by {
    reaches_descendant(shape, found, top, spared, id)
  }

  found
}

// Whether these are the states outside the branch that begins at `top`.
pub spec fn Outside.surrounds(self, shape: Shape, top: Id) -> Bool {
  match self {
    :listed(ids) => every id: Id {
      ids.has(id) == (shape.has(id) and not shape.is_within(id, top))
    }
    :all_but(kept) => every id: Id { kept.has(id) == shape.is_within(id, top) }
  }
}

pub spec fn leads_to_any(shape: Shape, id: Id, tips: [Id]) -> Bool {
  any tip in tips { shape.is_within(tip, id) }
}

spec fn has_all_parents(shape: Shape, ids: Set<Id>) -> Bool {
  every id in ids {
    if shape.parent(id) is some(parent) { ids.has(parent) }
  }
}

// Whether `id` is in the branch that begins at `top`, and not in the spared one.
spec fn is_selected(shape: Shape, top: Id, spared: Id?, id: Id) -> Bool {
  shape.is_within(id, top) and not (spared is some(other) and shape.is_within(id, other))
}

// A set that has the children of all its members has their other descendants too.
proof fn reaches_descendant(shape: Shape, found: Set<Id>, top: Id, spared: Id?, id: Id) {
  require found.has(top)
  require every child: Id {
    if shape.parent(child) is some(parent) and found.has(parent) {
      spared == child or found.has(child)
    }
  }

  claim if is_selected(shape, top, spared, id) { found.has(id) }
  decreases max(id.number, 0)

  if shape.parent(id) is some(parent) { reaches_descendant(shape, found, top, spared, parent) }
}

// A set that has the parents of all its members has their other ancestors too.
proof fn reaches_ancestor(shape: Shape, kept: Set<Id>, id: Id, top: Id) {
  require has_all_parents(shape, kept) and kept.has(id)
  claim if shape.is_within(id, top) { kept.has(top) }
  decreases max(id.number, 0)

  if shape.parent(id) is some(parent) { reaches_ancestor(shape, kept, parent, top) }
}
