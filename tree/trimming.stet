// Works out which states a trim removes. Nothing here changes the tree.
import sorted { SortedMap }
import ./counting { lists_every_id }
import ./protection { Protected, is_first_bookmark }
import ./shape { Id, Shape }
import ./storage

// The states that a trim has taken so far, and what that leaves.
pub type Trim {
  pub readonly doomed: Set<Id> = Set(),  // These are in the order that they were taken.
  pub readonly root: Id,
  children_taken: Map<Id, Int> = Map(),
}

// Works out the first `count` states to go. It starts at the oldest, and stops once it has them
// all, or soon after it comes to a bookmarked one.
//
// It takes `states` only to walk the ids in order without listing them all. That makes it generic,
// so undotree.stet's warning about guards applies here too.
pub fn plan<T: Owned>(
  shape: Shape,
  states: SortedMap<Id, T>,
  current: Id,
  marks: Map<Text, Id>,
  count: Int,
) -> Trim fails Protected {
  spec turns = first_to_go(shape, current, count)

  proved require states.is_valid() and every id: Id { states.has(id) == shape.has(id) }
  proved require shape.has(current) and 0 < count < states.size
  claim if succeeds {
    result.is_in_turn(shape, current) and result.doomed.size == count
  }

  claim succeeds == every _, id in marks { not turns.has(id) }
  claim never (fails Protected.current)
  claim if fails Protected.bookmark(name) { is_first_bookmark(marks, name, turns) }

  spec ids = storage.all_ids(states)
  oldest_marked = marks.values().min()
  var trim = Trim.new(shape), checked_at = 0
  for done, entry in states.iter() {
    // The next invariant implies this one, but is slow to prove without it.
    invariant done + _rest.entries().size == ids.size
    invariant _rest.entries().map(each => each.key) == ids[done..]
    invariant trim.is_in_turn(shape, current) and trim.doomed.size < count
    invariant every id: Id {
      if trim.can_take(shape, current, id) { done == 0 or id > ids[done - 1] }
    }

    // Without these steps the proof is slow, and a user's release has to find it again.
    prove entry.key == ids[done]
    prove every id in ids {
      if done == 0 or id > ids[done - 1] { id >= entry.key }
    }

    trim.take_up_to(shape, current, entry.key, count)

    // A check visits every bookmark. So it waits until one of them could have been taken, and
    // until four times as many ids are done as at the last check.
    is_due = oldest_marked is some(marked) and marked <= entry.key and done / 4 > checked_at
    if is_due or trim.doomed.size == count {
      proof begins_alike(shape, current, trim.doomed.size, count)
      protection.check_turns(marks, trim.doomed)
      checked_at = done
    }

    if trim.doomed.size == count { return trim }
  }

  proof trim.never_gets_stuck(shape, ids, current)
  panic("every state but the current one can be trimmed")
}

fn Trim.new(shape: Shape) -> Trim {
  claim result.doomed.size == 0 and every current: Id { result.is_in_turn(shape, current) }

  Trim { root: shape.root }
}

// Takes the oldest state that can go, again and again, until that's newer than `id` or `count` have
// gone in all. Call it with each id in turn, oldest first.
fn Trim.take_up_to(edit self, shape: Shape, current: Id, id: Id, count: Int) {
  proved require @is_in_turn(shape, current) and @doomed.size <= count and shape.has(id)
  proved require every other: Id {
    if @can_take(shape, current, other) { other >= id }
  }

  claim @is_in_turn(shape, current) and @doomed.size <= count
  claim @doomed.size == count or every other: Id {
    if @can_take(shape, current, other) { other > id }
  }

  claim terminates

  // Taking a state can only free its one neighbor. That's either its parent or the new root, so
  // it's older than any other that could go, and one pass over the ids is enough.
  var at = id
  while @doomed.size < count and at <= id and at != current and @is_end(shape, at) {
    invariant @is_in_turn(shape, current) and @doomed.size <= count and shape.has(at)
    invariant every other: Id {
      if @can_take(shape, current, other) { other == at or other > id }
    }

    decreases count - @doomed.size

    proof is_next(shape, current, @doomed.size, at)
    at = @take_end(shape, at)
  }
}

// Whether a state is still there, and either has no children left or is the root with just one.
fn Trim.is_end(self, shape: Shape, id: Id) -> Bool {
  proved require @is_sound(shape) and shape.has(id)
  claim result == is_at_end(shape, @doomed.keys(), id)

  not @doomed.has(id)
    and (@children_taken.get(id) else 0) == shape.nodes[id].children.size - Int(id == @root)
}

// Takes a state from an end of the tree, and returns the one that it was joined to.
fn Trim.take_end(edit self, shape: Shape, id: Id) -> Id {
  proved require @is_sound(shape) and is_at_end(shape, @doomed.keys(), id)
  claim @is_sound(shape) and @doomed.keys() == (old @doomed).keys() + [id]
  claim shape.has(result) and (result == @root or (id != old @root and result < id))
  claim every other: Id {
    if other != result and is_at_end(shape, @doomed.keys(), other) {
      other != id and is_at_end(shape, (old @doomed).keys(), other)
    }
  }

  @doomed.add(id)
  prove every other: Id {
    children_left(shape, @doomed.keys(), other)
      == children_left(shape, (old @doomed).keys(), other) - Int(shape.parent(id) == other)
  } by {
    loses_one_child(shape, (old @doomed).keys(), id, other)
  }

  if id == @root {
    proof counts_children(shape, @doomed.keys(), id)
    prove any child in shape.nodes[id].children { not @doomed.has(child) }
    @root = shape.nodes[id].children.first_where(child => not @doomed.has(child))
      else panic("the root has a child left")
    proof passes_on_root(shape, old @doomed, @doomed, id, @root)
    return @root
  }

  proof counts_children(shape, (old @doomed).keys(), id)
  prove shape.is_tree_without(@doomed, @root)
  prove shape.parent(id) is not none
  parent = shape.parent(id) else panic("only the root has no parent")
  @children_taken.increment(parent)
  parent
}

// The first `count` states that a trim takes, in the order that it takes them.
pub spec fn first_to_go(shape: Shape, current: Id, count: Int) -> [Id] {
  decreases max(count, 0)

  if count <= 0 { return [] }
  gone = first_to_go(shape, current, count - 1)
  ends = shape.nodes.keys().filter(id => id != current and is_at_end(shape, gone, id))
  if ends.min_by(id => id.number) is some(oldest) { gone + [oldest] } else { gone }
}

// Whether a state hasn't gone, and has either a parent and no children left, or no parent and one.
spec fn is_at_end(shape: Shape, gone: [Id], id: Id) -> Bool {
  has_parent = shape.parent(id) is some(parent) and not gone.has(parent)
  shape.has(id) and not gone.has(id) and children_left(shape, gone, id) == Int(not has_parent)
}

spec fn children_left(shape: Shape, gone: [Id], id: Id) -> Int {
  if shape.nodes.get(id) is some(node) {
    node.children.count(child => not gone.has(child))
  } else {
    0
  }
}

// Whether what's left is one tree, and each survivor's count of children is right.
spec fn Trim.is_sound(self, shape: Shape) -> Bool {
  shape.is_tree_without(@doomed, @root) and every id, node in shape.nodes {
    @doomed.has(id)
      or (@children_taken.get(id) else 0)
        == node.children.size - children_left(shape, @doomed.keys(), id)
  }
}

// Whether the states that were taken are just those whose turns come first.
pub spec fn Trim.is_in_turn(self, shape: Shape, current: Id) -> Bool {
  @is_sound(shape)
    and not @doomed.has(current)
    and @doomed.keys() == first_to_go(shape, current, @doomed.size)
}

spec fn Trim.can_take(self, shape: Shape, current: Id, id: Id) -> Bool {
  id != current and is_at_end(shape, @doomed.keys(), id)
}

// A trim can carry on until just one state is left.
proof fn Trim.never_gets_stuck(self, shape: Shape, ids: [Id], current: Id) {
  require lists_every_id(shape, ids) and shape.has(current) and @is_in_turn(shape, current)
  require every id: Id { not @can_take(shape, current, id) }
  claim @doomed.size >= ids.size - 1

  leaves_only_current(shape, @doomed, @root, current)
  pigeonhole(ids, id => id, @doomed.keys() + [current])
}

// A deeper trim begins by taking the same states.
proof fn begins_alike(shape: Shape, current: Id, fewer: Int, count: Int) {
  spec start = first_to_go(shape, current, fewer)
  spec whole = first_to_go(shape, current, count)

  require 0 <= fewer <= count

  claim start.size <= whole.size and whole[..start.size] == start

  decreases count

  if fewer < count { begins_alike(shape, current, fewer, count - 1) }
}

// The oldest state that can go is the one that goes next.
proof fn is_next(shape: Shape, current: Id, count: Int, id: Id) {
  spec gone = first_to_go(shape, current, count)

  require count >= 0 and id != current and is_at_end(shape, gone, id)
  require every other: Id {
    if other != current and is_at_end(shape, gone, other) { id <= other }
  }

  claim first_to_go(shape, current, count + 1) == gone + [id]
}

proof fn counts_children(shape: Shape, gone: [Id], id: Id) {
  claim (children_left(shape, gone, id) == 0) == every child: Id {
    if shape.parent(child) == id { gone.has(child) }
  }
}

// Taking a state lowers its parent's count of children, and no other.
proof fn loses_one_child(shape: Shape, gone: [Id], id: Id, other: Id) {
  require not gone.has(id)
  claim children_left(shape, gone + [id], other)
    == children_left(shape, gone, other) - Int(shape.parent(id) == other)

  if shape.nodes.get(other) is some(node) {
    if node.children.find(id) is some(at) {
      count_differs_at(
        node.children,
        at,
        child => not gone.has(child),
        child => not (gone + [id]).has(child),
      )
    } else {
      count_same(node.children, child => not gone.has(child), child => not (gone + [id]).has(child))
    }
  }
}

// A root that has just one child left can go, and that child is then the oldest state.
proof fn passes_on_root(shape: Shape, before: Set<Id>, after: Set<Id>, root: Id, child: Id) {
  require shape.is_tree_without(before, root) and children_left(shape, before.keys(), root) == 1
  require shape.parent(child) == root and not before.has(child)
  require every id: Id { after.has(id) == (id == root or before.has(id)) }
  claim shape.is_tree_without(after, child)

  loses_one_child(shape, before.keys(), child, root)
  counts_children(shape, before.keys() + [child], root)
  prove every id: Id {
    if shape.parent(id) == root and not before.has(id) { id == child }
  }

  prove every id: Id {
    if shape.has(id) and not after.has(id) { child <= id }
  } by {
    survivors_are_within(shape, after, child, id)
  }
}

// If only `top` has no parent left, every survivor is in its branch.
proof fn survivors_are_within(shape: Shape, doomed: Set<Id>, top: Id, id: Id) {
  require every each: Id {
    if shape.has(each) and not doomed.has(each) and each != top {
      shape.parent(each) is some(parent) and not doomed.has(parent)
    }
  }

  claim if shape.has(id) and not doomed.has(id) { shape.is_within(id, top) }
  decreases max(id.number, 0)

  if shape.parent(id) is some(parent) { survivors_are_within(shape, doomed, top, parent) }
}

// If nothing can go, only the current state is left, since a larger tree has two ends.
proof fn leaves_only_current(shape: Shape, doomed: Set<Id>, root: Id, current: Id) {
  require shape.is_tree_without(doomed, root) and shape.has(current) and not doomed.has(current)
  require every id: Id { id == current or not is_at_end(shape, doomed.keys(), id) }
  claim every id: Id {
    if shape.has(id) and not doomed.has(id) { id == current }
  }

  prove every id: Id {
    if shape.has(id) and not doomed.has(id) and id != root { shape.is_within(current, id) }
  } by {
    leads_to_current(shape, doomed, root, current, id)
  }

  // Only one of the root's children can lead there, so the root is an end too.
  if shape.nodes[root].children.first_where(id => not doomed.has(id)) is some(child) {
    prove shape.parent(child) == root and shape.is_within(current, child)
    prove every other: Id {
      if shape.parent(other) == root and not doomed.has(other) { other == child }
    } by {
      shape.siblings_are_apart(current, child, other)
    }

    loses_one_child(shape, doomed.keys(), child, root)
    counts_children(shape, doomed.keys() + [child], root)
    prove is_at_end(shape, doomed.keys(), root)
  } else {
    prove every id: Id {
      if shape.has(id) and not doomed.has(id) { id == root }
    } by {
      is_alone(shape, doomed, root, id)
    }
  }
}

// A root with no children left is the only survivor.
proof fn is_alone(shape: Shape, doomed: Set<Id>, root: Id, id: Id) {
  require shape.is_tree_without(doomed, root)
  require every child in shape.nodes[root].children { doomed.has(child) }
  claim if shape.has(id) and not doomed.has(id) { id == root }
  decreases max(id.number, 0)

  if shape.parent(id) is some(parent) { is_alone(shape, doomed, root, parent) }
}

// If no other state is an end, going down from any survivor leads to the current one.
proof fn leads_to_current(shape: Shape, doomed: Set<Id>, root: Id, current: Id, id: Id) {
  require shape.is_tree_without(doomed, root)
    and shape.has(id)
    and not doomed.has(id)
    and id != root
  require every each: Id { each == current or not is_at_end(shape, doomed.keys(), each) }
  claim shape.is_within(current, id)
  decreases max(shape.next_number - id.number, 0)

  if id != current {
    prove not is_at_end(shape, doomed.keys(), id)
    counts_children(shape, doomed.keys(), id)
    if shape.nodes[id].children.first_where(each => not doomed.has(each)) is some(child) {
      leads_to_current(shape, doomed, root, current, child)
      shape.is_within_parent(current, child, id)
    }
  }
}
