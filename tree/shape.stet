// The shape of an undo tree: which state was made from which, and the branch that redo takes from
// each. It knows nothing of the states themselves, so no change to it can touch one.

// Identifies a state within one tree. Numbers start at 0, rise in the order that states are made,
// and are never reused.
pub data Id { number: Int }

pub Id is Ordered

pub Id is Shown {
  fn text(self) -> Text { "#{@number}" }
}

pub data Node {
  parent: Id?,
  children: List<Id> = [],  // These are oldest first.
  redo: Id? = none,         // The child whose branch was visited last.
}

pub type Shape {
  pub readonly nodes: Map<Id, Node>,
  pub readonly root: Id,
  pub readonly next_number: Int,
}
  claim @nodes.has(@root)
  claim every id, _ in @nodes { @root <= id and 0 <= id.number < @next_number }
  // Only the root has no parent. A parent is older than its child, so there are no cycles.
  claim every id, node in @nodes { (node.parent is none) == (id == @root) }
  claim every id, node in @nodes {
    if node.parent is some(parent) {
      parent < id and @nodes.get(parent) is some(above) and above.children.has(id)
    }
  }
  claim every id, node in @nodes {
    every child in node.children { @nodes.get(child) is some(below) and below.parent == id }
  }
  // Redo has somewhere to go exactly when there's a child.
  claim every _, node in @nodes {
    if node.redo is some(child) { node.children.has(child) } else { node.children.is_empty() }
  }

pub fn Shape.new() -> Shape {
  root = Id { number: 0 }
  Shape { nodes: Map.of_pairs([(root, Node { parent: none })]), root, next_number: 1 }
}

pub fn Shape.has(self, id: Id) -> Bool { @nodes.has(id) }

pub fn Shape.parent(self, id: Id) -> Id? { (try @nodes.get(id)).parent }

pub fn Shape.redo(self, id: Id) -> Id? { (try @nodes.get(id)).redo }

// Adds a child to `parent`, and returns its id.
pub fn Shape.add(edit self, parent: Id) -> Id {
  require @has(parent)
  claim result.number == old @next_number and @next_number == result.number + 1
  claim @parent(result) == parent and @root == old @root
  claim every id: Id { @has(id) == (id == result or (old self).has(id)) }
  claim every id: Id { id == result or @parent(id) == (old self).parent(id) }

  id = Id { number: @next_number }
  @next_number += 1
  edit above = @nodes[parent]
  above.children.push(id)
  above.redo = id
  @nodes[id] = Node { parent }
  id
}

// Notes that the caller has climbed out of this branch, so that redo leads back into it. Nothing
// needs noting on the way down, since the only way back to a parent is to climb to it.
pub fn Shape.leave(edit self, branch: Id) {
  require @parent(branch) is not none
  claim @has_same_links(old self)
  claim every id: Id {
    @redo(id) == if @parent(branch) == id { some(branch) } else { (old self).redo(id) }
  }

  parent = @parent(branch) else panic("the root is never left")
  @nodes[parent].redo = branch
}

// Whether `id` is in the branch that begins at `top`, and so is `top` or descends from it.
pub spec fn Shape.is_within(self, id: Id, top: Id) -> Bool {
  decreases max(id.number, 0)
  claim if result { top <= id }

  id == top or (@parent(id) is some(parent) and @is_within(parent, top))
}

// Whether two shapes have the same ids and parents, and differ at most in where redo leads.
pub spec fn Shape.has_same_links(self, other: Shape) -> Bool {
  @root == other.root and @next_number == other.next_number and every id: Id {
    @has(id) == other.has(id) and @parent(id) == other.parent(id)
  }
}
