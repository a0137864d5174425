// The shape of an undo tree: which state was made from which, and the branch that redo takes from
// each. It knows nothing of the states themselves, so no change to it can touch one.
import ./shrinking { Peak }

// Identifies a state within one tree. Numbers start at 0, rise in the order that states are made,
// and are never reused.
pub data Id { number: Int }

pub Id is Ordered

pub Id is Shown {
  fn text(self) -> Text { "#{@number}" }
}

pub data Node {
  parent: Id?,
  children: List<Id> = [],  // These are oldest first.
  redo: Id? = none,         // The child whose branch was visited last.
  last_visit: Int = 0,      // Ranks this branch among its siblings, in case `redo`'s is pruned.
}

pub type Shape {
  pub readonly nodes: Map<Id, Node>,
  pub readonly root: Id,
  pub readonly next_number: Int,
  pub readonly visits: Int = 0,  // The clock for each node's `last_visit`.
  nodes_peak: Peak = Peak {},
}
  claim @nodes.has(@root)
  claim every id, _ in @nodes { @root <= id and 0 <= id.number < @next_number }
  // Only the root has no parent. A parent is older than its child, so there are no cycles.
  claim every id, node in @nodes { (node.parent is none) == (id == @root) }
  claim every id, node in @nodes {
    if node.parent is some(parent) {
      parent < id and @nodes.get(parent) is some(above) and above.children.has(id)
    }
  }
  claim every id, node in @nodes {
    every child in node.children { @nodes.get(child) is some(below) and below.parent == id }
  }
  claim every _, node in @nodes { is_ascending(node.children) }
  claim every _, node in @nodes { node.has_valid_redo() }
  // The table is shrunk once it has under half of its peak.
  claim @nodes_peak.size / 2 <= @nodes.size
  // No two branches have the same rank, and redo leads to the child with the highest.
  claim every _, node in @nodes { 0 <= node.last_visit <= @visits }
  claim every a: Id {
    every b: Id {
      if @nodes.has(a) and @nodes.has(b) and a != b { rank(@nodes, a) != rank(@nodes, b) }
    }
  }
  claim every _, node in @nodes {
    if node.parent is some(parent) and @nodes.get(parent)?.redo is some(chosen) {
      node.last_visit <= rank(@nodes, chosen)
    }
  }

pub fn Shape.new() -> Shape {
  root = Id { number: 0 }
  Shape { nodes: Map.of_pairs([(root, Node { parent: none })]), root, next_number: 1 }
}

// Starts to rebuild a shape from its root and its counters. `put_back` adds the other states.
pub fn Shape.rooted_at(root: Id, last_visit: Int, next_number: Int, visits: Int) -> Shape {
  proved require 0 <= root.number < next_number and 0 <= last_visit <= visits
  claim result.root == root and result.next_number == next_number and result.visits == visits
  claim result.last_visit(root) == last_visit and every id: Id { result.has(id) == (id == root) }

  nodes = Map.of_pairs([(root, Node { parent: none, last_visit })])
  Shape { nodes, root, next_number, visits }
}

pub fn Shape.has(self, id: Id) -> Bool { @nodes.has(id) }

pub fn Shape.parent(self, id: Id) -> Id? { (try @nodes.get(id)).parent }

pub fn Shape.redo(self, id: Id) -> Id? { (try @nodes.get(id)).redo }

// Adds a child to `parent`, and returns its id.
pub fn Shape.add(edit self, parent: Id) -> Id {
  proved require @has(parent)
  claim result.number == old @next_number and @next_number == result.number + 1
  claim @parent(result) == parent and @root == old @root
  claim every id: Id { @has(id) == (id == result or (old self).has(id)) }
  claim every id: Id { id == result or @parent(id) == (old self).parent(id) }
  claim every id: Id { id == result or @last_visit(id) == (old self).last_visit(id) }

  id = Id { number: @next_number }
  @next_number = one_more(@next_number)
  edit above = @nodes[parent]
  above.children.push(id)
  above.redo = id
  @visits = one_more(@visits)
  @nodes[id] = Node { parent, last_visit: @visits }
  id
}

// Adds a state whose id and rank were given out before. It has to be newer than all the others.
pub fn Shape.put_back(edit self, id: Id, parent: Id, last_visit: Int) {
  proved require @has(parent) and id.number < @next_number and 0 <= last_visit <= @visits
  proved require every other: Id {
    if @has(other) { other < id and @last_visit(other) != last_visit }
  }

  claim @root == old @root and @next_number == old @next_number and @visits == old @visits
  claim @parent(id) == parent and @last_visit(id) == last_visit
  claim every other: Id { @has(other) == (other == id or (old self).has(other)) }
  claim every other: Id { other == id or @parent(other) == (old self).parent(other) }
  claim every other: Id {
    other == id or @last_visit(other) == (old self).last_visit(other)
  }

  is_outranked = @redo(parent) is some(rival) and @nodes[rival].last_visit > last_visit
  edit above = @nodes[parent]
  above.children.push(id)
  if not is_outranked { above.redo = id }
  @nodes[id] = Node { parent, last_visit }
}

// Notes that the caller has climbed out of this branch, so that redo leads back into it. Nothing
// needs noting on the way down, since the only way back to a parent is to climb to it.
pub fn Shape.leave(edit self, branch: Id) {
  proved require @parent(branch) is not none
  claim @has_same_links(old self)
  claim every id: Id {
    @redo(id) == if @parent(branch) == id { some(branch) } else { (old self).redo(id) }
  }

  claim @visits > old @visits and every id: Id {
    @last_visit(id) == if id == branch { @visits } else { (old self).last_visit(id) }
  }

  parent = @parent(branch) else never
  @nodes[parent].redo = branch
  @visits = one_more(@visits)
  @nodes[branch].last_visit = @visits
}

// No other panic in the package can be reached. At a billion calls a second, this takes 292 years.
pub fn one_more(count: Int) -> Int {
  count.checked_add(1) else panic("a tree can only count 2^63 edits and moves")
}

// Removes some ids. Those that are left have to form one tree, which begins at `root`.
pub fn Shape.remove(edit self, doomed: Set<Id>, root: Id) {
  proved require @is_tree_without(doomed, root)
  claim @root == root and @next_number == old @next_number
  claim every id: Id { @has(id) == ((old self).has(id) and not doomed.has(id)) }
  claim every id: Id {
    if @has(id) and id != root { @parent(id) == (old self).parent(id) }
  }

  claim every id: Id {
    if (old self).redo(id) is some(child) and @has(id) and @has(child) { @redo(id) == child }
  }

  claim every id: Id {
    if @has(id) { @last_visit(id) == (old self).last_visit(id) }
  }

  size_before = @nodes.size
  parents = surviving_parents(@nodes, doomed)
  remove_nodes(edit @nodes, doomed)
  spec survivors = @nodes
  forget_children(edit @nodes, parents, doomed)

  // Every child that's still listed has survived, so the new root is nobody's child.
  prove every id, node in @nodes {
    every child in node.children { (old self).parent(child) == id and not doomed.has(child) }
  }

  @nodes[root].parent = none
  @root = root
  prove every id: Id {
    if @nodes.has(id) {
      rank(@nodes, id) == rank(old @nodes, id) and rank(survivors, id) == rank(old @nodes, id)
    }
  }

  prove every id, node in @nodes {
    if node.parent is some(parent) {
      (old self).parent(id) == parent
        and @nodes.get(parent) is some(above)
        and above.children.has(id)
    }
  }

  prove every id, node in @nodes {
    if node.redo is some(chosen) {
      @nodes.has(chosen) and ((old self).redo(id) == chosen or node.redoes_last_visit(survivors))
    }
  }

  if @nodes_peak.note_removal(size_before, @nodes.size) { @nodes.shrink_to_fit() }
}

// Returns the states that lose a child. It's a set so that each is mended once, however many of its
// children go.
fn surviving_parents(nodes: Map<Id, Node>, doomed: Set<Id>) -> Set<Id> {
  proved require every id in doomed { nodes.has(id) }
  claim every parent in result {
    not doomed.has(parent) and any id in doomed { nodes.get(id)?.parent == parent }
  }

  claim every id in doomed {
    if nodes.get(id)?.parent is some(parent) { doomed.has(parent) or result.has(parent) }
  }

  var parents = Set<Id>()
  for id in doomed {
    if nodes[id].parent is some(parent) and not doomed.has(parent) { parents.add(parent) }
  }

  parents
}

fn remove_nodes(edit nodes: Map<Id, Node>, doomed: Set<Id>) {
  claim every id: Id {
    nodes.get(id) == if doomed.has(id) { none } else { (old nodes).get(id) }
  }

  for id in doomed { nodes.swap_remove(id) }
}

// Takes the doomed ids out of each parent's children. If its redo led to one, it's pointed at the
// last visited of the rest.
fn forget_children(edit nodes: Map<Id, Node>, parents: Set<Id>, doomed: Set<Id>) {
  proved require every parent in parents {
    nodes.get(parent) is some(node)
      and every child in node.children { doomed.has(child) or nodes.has(child) }
  }

  claim every id: Id { nodes.has(id) == (old nodes).has(id) }
  claim every id, node in nodes {
    if parents.has(id) {
      node.has_forgotten((old nodes)[id], doomed, old nodes)
    } else {
      node == (old nodes)[id]
    }
  }

  for parent in parents {
    invariant every id: Id { nodes.has(id) == (old nodes).has(id) }
    invariant every id, node in nodes {
      if parents.has(id) and not _rest.has(id) {
        node.has_forgotten((old nodes)[id], doomed, old nodes)
      } else {
        node == (old nodes)[id]
      }
    }

    children = without(nodes[parent].children, doomed)
    prove every child in children { nodes.has(child) }
    redo = if nodes[parent].redo is some(child) and children.has(child) {
      some(child)
    } else {
      children.max_by(other => nodes[other].last_visit)
    }

    nodes[parent] = Node { ..nodes[parent], redo, children }
  }
}

fn without(ids: [Id], doomed: Set<Id>) -> List<Id> {
  claim every id: Id { result.has(id) == (ids.has(id) and not doomed.has(id)) }
  claim if is_ascending(ids) { is_ascending(result) }

  ids.filter(id => not doomed.has(id))
}

// Whether this node is `before` without its doomed children.
spec fn Node.has_forgotten(self, before: Node, doomed: Set<Id>, nodes: Map<Id, Node>) -> Bool {
  is_redo_mended = if before.redo is some(child) and @children.has(child) {
    @redo == child
  } else {
    @redoes_last_visit(nodes)
  }

  @parent == before.parent
    and @last_visit == before.last_visit
    and @has_valid_redo()
    and (is_ascending(@children) or not is_ascending(before.children))
    and is_redo_mended
    and every id: Id {
      @children.has(id) == (before.children.has(id) and not doomed.has(id))
    }
}

// Whether no child ranks above the one that redo leads to.
spec fn Node.redoes_last_visit(self, nodes: Map<Id, Node>) -> Bool {
  if @redo is some(chosen) {
    every child in @children { rank(nodes, child) <= rank(nodes, chosen) }
  } else {
    true
  }
}

spec fn rank(nodes: Map<Id, Node>, id: Id) -> Int { nodes.get(id)?.last_visit else 0 }

// When this branch was last left, or if it never has been, when it was made.
pub spec fn Shape.last_visit(self, id: Id) -> Int { rank(@nodes, id) }

// Whether redo leads to one of the children, if there are any.
spec fn Node.has_valid_redo(self) -> Bool {
  if @redo is some(child) { @children.has(child) } else { @children.is_empty() }
}

// Whether the ids that aren't doomed form one tree, which begins at `root`.
pub spec fn Shape.is_tree_without(self, doomed: Set<Id>, root: Id) -> Bool {
  @has(root) and not doomed.has(root) and (every id in doomed { @has(id) }) and every id: Id {
    if @has(id) and not doomed.has(id) {
      root <= id and (id == root) != (@parent(id) is some(parent) and not doomed.has(parent))
    }
  }
}

// Whether `id` is in the branch that begins at `top`, and so is `top` or descends from it.
pub spec fn Shape.is_within(self, id: Id, top: Id) -> Bool {
  decreases max(id.number, 0)
  claim if result { top <= id and @has(top) == @has(id) }

  id == top or (@parent(id) is some(parent) and @is_within(parent, top))
}

pub proof fn Shape.is_within_root(self, id: Id) {
  claim if @has(id) { @is_within(id, @root) }
  decreases max(id.number, 0)

  if @parent(id) is some(parent) { @is_within_root(parent) }
}

// What's in a child's branch is in its parent's too.
pub proof fn Shape.is_within_parent(self, id: Id, child: Id, top: Id) {
  require @parent(child) == top
  claim if @is_within(id, child) { @is_within(id, top) }
  decreases max(id.number, 0)

  if @parent(id) is some(parent) { @is_within_parent(parent, child, top) }
}

// No state is in the branches of two siblings.
pub proof fn Shape.siblings_are_apart(self, id: Id, a: Id, b: Id) {
  claim if @parent(a) == @parent(b) and @has(id) and @is_within(id, a) and @is_within(id, b) {
    a == b
  }

  decreases max(id.number, 0)

  if @parent(id) is some(parent) { @siblings_are_apart(parent, a, b) }
}

// Two of this shape's states are related in the same way in any shape that has all of its links.
pub proof fn Shape.is_within_both(self, other: Shape, id: Id, top: Id) {
  require every child: Id {
    if @parent(child) is some(parent) { other.parent(child) == parent }
  }

  claim if @has(id) and @has(top) { @is_within(id, top) == other.is_within(id, top) }
  decreases max(id.number, 0)

  if @parent(id) is some(parent) { @is_within_both(other, parent, top) }
}

// Whether two shapes have the same ids and parents, and differ at most in where redo leads.
pub spec fn Shape.has_same_links(self, other: Shape) -> Bool {
  @root == other.root and @next_number == other.next_number and every id: Id {
    @has(id) == other.has(id) and @parent(id) == other.parent(id)
  }
}

// Whether two shapes also have the same order of visits, and so can't be told apart.
pub spec fn Shape.is_same_as(self, other: Shape) -> Bool {
  @has_same_links(other)
    and @visits == other.visits
    and every id: Id { @last_visit(id) == other.last_visit(id) }
}

// Redo needn't be saved, since the order of visits settles it.
pub proof fn Shape.has_same_redo(self, other: Shape, id: Id) {
  require @is_same_as(other)
  claim @redo(id) == other.redo(id)
}

// Whether these ids are in the order that they were made, with none repeated.
pub spec fn is_ascending(ids: [Id]) -> Bool {
  opaque

  every j in 0..ids.size {
    every i in 0..j { ids[i] < ids[j] }
  }
}
