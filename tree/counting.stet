// Facts about how many states a tree or a branch has, for proofs. None of it is compiled.
import ./shape { Id, Shape, is_ascending }

pub spec fn lists_every_id(shape: Shape, ids: [Id]) -> Bool {
  is_ascending(ids) and every id: Id { ids.has(id) == shape.has(id) }
}

// How many of these ids are in the branch that begins at `top`.
pub spec fn branch_size(shape: Shape, ids: [Id], top: Id) -> Int {
  ids.count(id => shape.is_within(id, top))
}

// A state that's below `top` is in the branch of exactly one of its children.
pub proof fn is_in_one_child(shape: Shape, id: Id, top: Id) {
  require shape.has(top)
  claim Int(shape.is_within(id, top))
    == Int(id == top) + shape.nodes[top].children.count(child => shape.is_within(id, child))
  decreases max(id.number, 0)

  children = shape.nodes[top].children
  if id != top and shape.parent(id) is some(parent) {
    if parent == top {
      count_same(children, child => shape.is_within(id, child), child => child == id)
    } else {
      is_in_one_child(shape, parent, top)
      count_same(
        children,
        child => shape.is_within(id, child),
        child => shape.is_within(parent, child),
      )
    }
  }
}

// A branch is made up of its top and its children's branches.
pub proof fn sizes_add_up(shape: Shape, ids: [Id], top: Id) {
  require shape.has(top)
  claim branch_size(shape, ids, top)
    == ids.count_of(top) + shape.nodes[top].children.sum(child => branch_size(shape, ids, child))

  if ids.last() is some(last) {
    rest = ids[..ids.size - 1]
    sizes_add_up(shape, rest, top)
    is_in_one_child(shape, last, top)
    one_more_id(shape, rest, last, shape.nodes[top].children)
  }
}

proof fn one_more_id(shape: Shape, ids: [Id], id: Id, tops: [Id]) {
  claim tops.sum(top => branch_size(shape, ids + [id], top))
    == tops.sum(top => branch_size(shape, ids, top)) + tops.count(top => shape.is_within(id, top))

  if not tops.is_empty() { one_more_id(shape, ids, id, tops[..tops.size - 1]) }
}

pub proof fn comes_once(ids: [Id], id: Id) {
  require is_ascending(ids) and ids.has(id)
  claim ids.count_of(id) == 1
}

pub proof fn comes_after(ids: [Id], at: Int, id: Id) {
  require is_ascending(ids) and 0 <= at < ids.size and ids.has(id) and id > ids[at]
  claim ids[at + 1..].has(id)
}

// If each id goes to just one of two lists, their sizes add up.
pub proof fn is_split(ids: [Id], kept: [Id], gone: [Id]) {
  require is_ascending(ids) and is_ascending(kept) and gone.all_distinct(id => id)
  require every id: Id { Int(ids.has(id)) == Int(kept.has(id)) + Int(gone.has(id)) }
  claim ids.size == kept.size + gone.size

  pigeonhole(ids, id => id, kept + gone)
  pigeonhole(kept + gone, id => id, ids)
}
