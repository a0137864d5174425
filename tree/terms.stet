// The terms that undotree.stet's claims are written in, and two lemmas about them. Callers can use
// the public ones in their own claims. None of it is compiled.
part of undotree

// Whether this id's number is used up, even if its state has since been pruned.
pub spec fn UndoTree.has_issued(self, id: Id) -> Bool { id.number < @shape.next_number }

// Whether `id` is `top` or descends from it.
pub spec fn UndoTree.is_within(self, id: Id, top: Id) -> Bool { @shape.is_within(id, top) }

// Whether the current state is in the branch that begins at `top`.
pub spec fn UndoTree.holds_current(self, top: Id) -> Bool { @is_within(@current, top) }

pub spec fn UndoTree.are_siblings(self, a: Id, b: Id) -> Bool {
  a != b and @parent(a) is not none and @parent(a) == @parent(b)
}

// Whether, of two siblings, the branch that held the current state more recently is `a`'s.
pub spec fn UndoTree.was_visited_after(self, a: Id, b: Id) -> Bool {
  not @holds_current(b) and (@holds_current(a) or @shape.last_visit(a) > @shape.last_visit(b))
}

// Whether every two siblings are in the same order of visits as before, unless the current state
// is now in one of their branches.
pub spec fn UndoTree.keeps_visit_order(self, before: UndoTree<T>) -> Bool {
  every a: Id {
    every b: Id {
      if @are_siblings(a, b) and not @holds_current(a) and not @holds_current(b) {
        @was_visited_after(a, b) == before.was_visited_after(a, b)
      }
    }
  }
}

// A move keeps that order if it gives a new rank to just the branches that it leaves.
proof fn UndoTree.has_moved_in_order(self, before: UndoTree<T>) {
  require @shape.has_same_links(before.shape)
  require every top: Id {
    if before.holds_current(top) and not before.is_within(@current, top) {
      @shape.last_visit(top) > before.shape.visits
    } else {
      @shape.last_visit(top) == before.shape.last_visit(top)
    }
  }

  claim @keeps_visit_order(before)

  prove every top: Id {
    if @has(top) { @holds_current(top) == before.is_within(@current, top) }
  } by {
    @shape.is_within_both(before.shape, @current, top)
  }

  prove every a: Id {
    every b: Id {
      if before.are_siblings(a, b) { not (before.holds_current(a) and before.holds_current(b)) }
    }
  } by {
    before.shape.siblings_are_apart(before.current, a, b)
  }
}

// The child that redo would move to, if this were the current state.
pub spec fn UndoTree.redo_from(self, id: Id) -> Id? {
  claim if result is some(child) { @parent(child) == id } else { @children(id).is_empty() }

  @shape.redo(id)
}

// The states that repeated undos would reach from this one, nearest first.
pub spec fn UndoTree.undos_from(self, id: Id) -> [Id] {
  decreases max(id.number, 0)

  if @parent(id) is some(parent) { [parent] + @undos_from(parent) } else { [] }
}

// The states that repeated redos would reach from this one, nearest first.
pub spec fn UndoTree.redos_from(self, id: Id) -> [Id] {
  decreases max(@shape.next_number - id.number, 0)

  if @redo_from(id) is some(child) { [child] + @redos_from(child) } else { [] }
}

// Whether a state is the current one or has a bookmark.
pub spec fn UndoTree.is_protected(self, id: Id) -> Bool {
  protection.is_protected(@current, @marks, id)
}

// Whether tidying up keeps a state for its own sake, and not just as the way to another.
pub spec fn UndoTree.is_in_use(self, id: Id) -> Bool {
  @is_protected(id) or id == @newest() or @redos_from(@current).has(id)
}

// The states that a trim to this limit is about, in the order that it takes them.
pub spec fn UndoTree.over_limit(self, limit: Int) -> [Id] {
  trimming.first_to_go(@shape, @current, @size() - max(limit, 1))
}

// Whether this bookmark is on the first of these states that has any, and is its first by name.
pub spec fn UndoTree.is_first_bookmark(self, name: Text, ids: [Id]) -> Bool {
  protection.is_first_bookmark(@marks, name, ids)
}

// Whether this tree is `before` without exactly the states in `pruned`, and is otherwise the same.
// They're listed oldest first and only once, so that no handle is released twice.
pub spec fn UndoTree.is_pruned_from(self, before: UndoTree<T>, pruned: [Pruned<T>]) -> Bool {
  @current == before.current
    and identical(@marks, before.marks)
    and @shape.next_number == before.shape.next_number
    and (every id: Id {
      if @has(id) { identical(@get(id), before.get(id)) }
    })
    and (every id: Id {
      if @has(id) and id != @root() { @parent(id) == before.parent(id) }
    })
    and (every id: Id {
      if before.redo_from(id) is some(child) and @has(id) and @has(child) {
        @redo_from(id) == child
      }
    })
    and (every each in pruned { identical(before.get(each.id), some(each.state)) })
    and is_ascending(pruned.map(each => each.id))
    and every id: Id {
      pruned.any(each => each.id == id) == (before.has(id) and not @has(id))
    }
}

// Whether an id has the same state and parent in both trees, or is missing from both.
pub spec fn UndoTree.has_same_state(self, other: UndoTree<T>, id: Id) -> Bool {
  identical(@get(id), other.get(id)) and @parent(id) == other.parent(id)
}

// Whether two trees have the same states, links and bookmarks, as before and after a move.
pub spec fn UndoTree.has_same_history(self, other: UndoTree<T>) -> Bool {
  identical(@states, other.states)
    and @shape.has_same_links(other.shape)
    and identical(@marks, other.marks)
}

pub spec fn UndoTree.differs_only_in_bookmark(self, other: UndoTree<T>, name: Str) -> Bool {
  identical(@states, other.states)
    and identical(@shape, other.shape)
    and @current == other.current
    and every each: Text { each == name or @bookmark(each) == other.bookmark(each) }
}

// Whether a save has all that there is to this tree, leaving aside the states' own bytes.
internal spec fn UndoTree.is_described_by(self, saved: Save) -> Bool {
  saves.describes(saved, @shape) and saved.current == @current and every mark: Bookmark {
    saved.bookmarks.has(mark) == (@bookmark(mark.name) == mark.id)
  }
}

// Whether the counters are low enough for a save of this tree to be restored.
pub spec fn UndoTree.has_room(self) -> Bool { saves.has_room(@shape) }

// Whether two trees have the same ids, parents, order of visits, counters, current state and
// bookmarks. That's all that a call's answer depends on, apart from the states themselves.
pub spec fn UndoTree.has_same_outline(self, other: UndoTree<T>) -> Bool {
  @shape.is_same_as(other.shape)
    and @current == other.current
    and (every id: Id { @redo_from(id) == other.redo_from(id) })
    and every name: Text { @bookmark(name) == other.bookmark(name) }
}

// Two trees that have the same save differ in nothing but their states' own contents.
internal proof fn UndoTree.save_settles_outline(self, other: UndoTree<T>, saved: Save) {
  require @is_described_by(saved) and other.is_described_by(saved)
  claim @has_same_outline(other)

  saves.settles_shape(saved, @shape, other.shape)
  prove every id: Id { @redo_from(id) == other.redo_from(id) } by {
    @shape.has_same_redo(other.shape, id)
  }

  prove every name: Text {
    if @bookmark(name) is some(id) { saved.bookmarks.has(Bookmark { name, id }) }
  }

  prove every name: Text {
    if other.bookmark(name) is some(id) { saved.bookmarks.has(Bookmark { name, id }) }
  }
}

// Whether these ids are in the order that they were made, with none repeated.
pub spec fn is_ascending(ids: [Id]) -> Bool { shape.is_ascending(ids) }
