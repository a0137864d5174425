// An undo history that keeps every branch. Undo a few steps and record a new state, and the states
// that you undid are still there, on a branch of their own.

pub module

part tree/terms

// These cover the package's own code. proved.stet also rules out its calls of `panic`, and covers
// the libraries that it uses. This module is generic, so a guard here that needs a claim would stop
// a user's release. Write `proved require` or `else panic`, and not `require` or `else never`.
must only panic explicitly
must terminate

import sorted { SortedMap }
import ./tree/bookmarks
import ./tree/counting
import ./tree/drawing
import ./tree/format { Save, SavedState }
import ./tree/layout
import ./tree/protection
import ./tree/routes
import ./tree/saves
import ./tree/selections
import ./tree/shape { Shape }
import ./tree/shrinking { Peak }
import ./tree/storage
import ./tree/trimming

pub type Id = shape.Id
pub type Route = routes.Route
pub type Row = layout.Row
pub type Bookmark = bookmarks.Bookmark
pub type Pruned<T> = storage.Pruned<T>
pub type Protected = protection.Protected
pub type BadSave = format.BadSave

// The tree has no state with this id, because it was pruned or never made.
pub data UnknownId { id: Id }

pub UnknownId is Shown {
  fn text(self) -> Text { "there is no state {@id}" }
}

pub data UnknownBookmark { name: Text }

pub UnknownBookmark is Shown {
  fn text(self) -> Text { "there is no bookmark named \"{@name}\"" }
}

// Saving stopped, because the caller's conversion failed for this state.
pub data SaveFailed<E> { id: Id, cause: E }

pub SaveFailed<E: Shown> is Shown {
  fn text(self) -> Text { "state {@id} couldn't be saved: {@cause}" }
}

// Restoring stopped, because the caller's conversion failed for this state. The states before it
// are in `made`, oldest first.
pub data RestoreFailed<T, E> { id: Id, cause: E, made: List<Pruned<T>> }

pub RestoreFailed<T, E: Shown> is Shown {
  fn text(self) -> Text { "state {@id} couldn't be restored: {@cause}" }
}

// A tree of whole states, one of which is the current one. It's never empty.
pub type UndoTree<T: Owned> {
  states: SortedMap<Id, T>,
  states_peak: Peak = Peak {},
  shape: Shape,
  marks: Map<Text, Id> = Map(),
  marks_peak: Peak = Peak {},
  pub readonly current: Id,
}
  claim @states.is_valid()
  claim every id: Id { @states.has(id) == @shape.has(id) }
  // The current state and the bookmarked ones always exist.
  claim @shape.has(@current)
  claim every _, id in @marks { @shape.has(id) }
  // A branch only overtakes a sibling by being visited.
  claim every method { @keeps_visit_order(old self) }

// Starts a history whose only state is `initial`.
pub fn UndoTree.new(take initial: T) -> UndoTree<T> {
  claim identical(result.get(result.current), some(old initial))
  claim every id: Id { result.has(id) == (id == result.current) }

  links = Shape.new()
  var states = SortedMap<Id, T>.new()
  _ = states.put(links.root, initial)
  UndoTree { states, current: links.root, shape: links }
}

// Returns the current state.
pub fn UndoTree.state(self) -> read T {
  claim identical(some(result), @get(@current))

  @get(@current) else panic("the current state is never pruned")
}

// Returns the state with this id, or none if the tree has no such state.
pub fn UndoTree.get(self, id: Id) -> read T? { @states.get(id) }

pub fn UndoTree.has(self, id: Id) -> Bool {
  claim result == (@get(id) is not none)

  @shape.has(id)
}

// Returns the number of states.
pub fn UndoTree.size(self) -> Size {
  claim result == @ids().size

  @states.size
}

// Returns every state's id, oldest first.
pub fn UndoTree.ids(self) -> List<Id> {
  claim every id: Id { result.has(id) == @has(id) }
  claim is_ascending(result)

  storage.ids_in(@states)
}

// Returns the oldest state, from which all the others descend.
pub fn UndoTree.root(self) -> Id {
  claim @has(result) and every id: Id {
    if @has(id) { result <= id }
  }

  @shape.root
}

// Returns the most recently made state that survives.
pub fn UndoTree.newest(self) -> Id {
  claim @has(result) and every id: Id {
    if @has(id) { id <= result }
  }

  @states.last()?.key else panic("a tree is never empty")
}

// Returns the state that this one was made from, or none for the root or an unknown id.
pub fn UndoTree.parent(self, id: Id) -> Id? { @shape.parent(id) }

// Returns the states that were made from this one, oldest first. An unknown id has none.
pub fn UndoTree.children(self, id: Id) -> [Id] {
  from self
  claim every child: Id { result.has(child) == (@parent(child) == id) }
  claim is_ascending(result)

  if @shape.nodes.get(id) is some(node) { node.children } else { [] }
}

// Returns a state and all that descends from it, oldest first, which is what `prune` would remove.
// The list is empty for an unknown id.
pub fn UndoTree.branch(self, top: Id) -> List<Id> {
  claim every id: Id { result.has(id) == (@has(top) and @is_within(id, top)) }
  claim is_ascending(result)

  if @has(top) { selections.oldest_first(selections.branch(@shape, top)) } else { [] }
}

// Adds a state as a child of the current one, and moves to it. Any states that had been undone stay
// in the tree.
pub fn UndoTree.record(edit self, take state: T) -> ignorable Id {
  claim @current == result and identical(@get(result), some(old state))
  claim @parent(result) == old @current
  claim not (old self).has_issued(result) and @has_issued(result)
  claim every id: Id {
    if (old self).has_issued(id) { id < result and @has_issued(id) }
  }

  claim every id: Id { id == result or @has_same_state(old self, id) }
  claim identical(@marks, old @marks)

  id = @shape.add(@current)
  _ = @states.put(id, state)
  @current = id
  prove every top: Id {
    if (old self).has(top) { @holds_current(top) == (old self).holds_current(top) }
  } by {
    (old @shape).is_within_both(@shape, old @current, top)
  }

  id
}

pub fn UndoTree.can_undo(self) -> Bool { @parent(@current) is not none }

pub fn UndoTree.can_redo(self) -> Bool {
  claim result == not @children(@current).is_empty()

  @shape.redo(@current) is not none
}

// Moves to the current state's parent. At the root, it returns false and changes nothing.
pub fn UndoTree.undo(edit self) -> ignorable Bool {
  claim result == (old self).can_undo()
  claim if result { (old self).parent(old @current) == @current } else { identical(self, old self) }
  claim if result { @redo_from(@current) == old @current }
  claim @has_same_history(old self)

  parent = @parent(@current) else return false
  @shape.leave(@current)
  @current = parent
  proof @has_moved_in_order(old self)
  true
}

// Moves to the child whose branch was visited last. If the current state has no children, it
// returns false and changes nothing.
pub fn UndoTree.redo(edit self) -> ignorable Bool {
  claim result == (old self).can_redo()
  claim if result { @parent(@current) == old @current } else { identical(self, old self) }
  claim if result { @redo_from(old @current) == @current }
  claim every other: Id {
    if @are_siblings(@current, other) and result { (old self).was_visited_after(@current, other) }
  }

  claim @has_same_history(old self) and identical(@shape, old @shape)

  @current = @shape.redo(@current) else return false
  true
}

// Returns the states that repeated undos would reach, nearest first.
pub fn UndoTree.undo_path(self) -> List<Id> {
  claim result == @undos_from(@current)
  claim terminates

  var path = List<Id>(), at = @current
  while @parent(at) is some(parent) {
    invariant path + @undos_from(at) == @undos_from(@current)
    decreases at.number

    path.push(parent)
    at = parent
  }

  path
}

// Returns the states that repeated redos would reach, nearest first.
pub fn UndoTree.redo_path(self) -> List<Id> {
  // This follows from the next claim, but only by induction. `prune_abandoned`'s proof needs it.
  claim every id in result { @has(id) }
  claim result == @redos_from(@current)
  claim terminates

  var path = List<Id>(), at = @current
  while @shape.redo(at) is some(child) {
    invariant path + @redos_from(at) == @redos_from(@current)
    decreases @shape.next_number - at.number

    path.push(child)
    at = child
  }

  path
}

// Moves to the newest state that's older than the current one, on whichever branch it is. At the
// oldest state, it returns false and changes nothing.
pub fn UndoTree.earlier(edit self) -> ignorable Bool {
  claim if result { @current < old @current } else { identical(self, old self) }
  claim every id: Id {
    if @has(id) and id < old @current { result and id <= @current }
  }

  claim @has_same_history(old self)

  var older = @states.iter().less_than(@current).descending()
  id = older.next()?.key else return false
  @move_to(id)
  true
}

// Moves to the oldest state that's newer than the current one, on whichever branch it is. At the
// newest state, it returns false and changes nothing.
pub fn UndoTree.later(edit self) -> ignorable Bool {
  claim if result { @current > old @current } else { identical(self, old self) }
  claim every id: Id {
    if @has(id) and id > old @current { result and id >= @current }
  }

  claim @has_same_history(old self)

  var newer = @states.iter().greater_than(@current)
  id = newer.next()?.key else return false
  @move_to(id)
  true
}

// Returns the way from `start` up to its nearest common ancestor with `end`, and down to `end`.
pub fn UndoTree.route(self, start: Id, end: Id) -> Route fails UnknownId {
  claim succeeds == (@has(start) and @has(end))
  claim if succeeds {
    routes.is_climb(@shape, start, result.up, result.ancestor)
      and routes.is_climb(@shape, end, result.down.reversed(), result.ancestor)
      and routes.is_nearest_ancestor(@shape, result.ancestor, start, end)
  }

  @check_known(start)
  @check_known(end)
  routes.between(@shape, start, end)
}

// Moves to any state, as if by undoing and redoing along the route to it.
pub fn UndoTree.go_to(edit self, id: Id) fails UnknownId {
  claim succeeds == (old self).has(id)
  claim if succeeds { @current == id } else { identical(self, old self) }
  claim @has_same_history(old self)

  @check_known(id)
  @move_to(id)
}

fn UndoTree.move_to(edit self, id: Id) {
  proved require @has(id)
  claim @current == id and @has_same_history(old self)

  up = routes.between(@shape, @current, id).up
  for done, branch in up {
    invariant @shape.has_same_links(old @shape) and @shape.visits >= old @shape.visits
    invariant every top: Id {
      if up[..done].has(top) {
        @shape.last_visit(top) > old @shape.visits
      } else {
        @shape.last_visit(top) == (old @shape).last_visit(top)
      }
    }

    @shape.leave(branch)
  }

  @current = id
  proof @has_moved_in_order(old self)
}

fn UndoTree.check_known(self, id: Id) fails UnknownId {
  if not @has(id) { fail UnknownId { id } }
}

// Gives the current state a name, which protects it from pruning. If the name was in use, it moves
// here, and this returns the state that it was on.
pub fn UndoTree.set_bookmark(edit self, name: Str) -> ignorable Id? {
  claim result == (old self).bookmark(name) and @bookmark(name) == @current
  claim @differs_only_in_bookmark(old self, name)

  @marks.put(name, @current)
}

// Does the same for any state, without moving to it.
pub fn UndoTree.set_bookmark_at(edit self, name: Str, id: Id) -> ignorable Id? fails UnknownId {
  claim succeeds == (old self).has(id)
  claim if succeeds {
    result == (old self).bookmark(name) and @bookmark(name) == id
  }

  claim if succeeds { @differs_only_in_bookmark(old self, name) } else { identical(self, old self) }

  @check_known(id)
  @marks.put(name, id)
}

// Removes a name but not its state. Returns that state's id, or none if the name wasn't in use.
pub fn UndoTree.remove_bookmark(edit self, name: Str) -> ignorable Id? {
  claim result == (old self).bookmark(name) and @bookmark(name) is none
  claim @differs_only_in_bookmark(old self, name)

  size_before = @marks.size
  removed = @marks.swap_remove(name)
  if @marks_peak.note_removal(size_before, @marks.size) { @marks.shrink_to_fit() }
  removed
}

// Returns the id that has this name.
pub fn UndoTree.bookmark(self, name: Str) -> Id? { @marks.get(name) }

// Returns every bookmark, sorted by the bytes of its name.
pub fn UndoTree.bookmarks(self) -> List<Bookmark> {
  claim result.size == @marks.size and bookmarks.are_in_order(result)
  claim every mark: Bookmark { result.has(mark) == (@bookmark(mark.name) == mark.id) }

  var all = @marks.map((name, id) => Bookmark { name, id })
  all.sort_by(mark => mark.name[..])
  all
}

// Moves to a bookmarked state, as `go_to` does.
pub fn UndoTree.go_to_bookmark(edit self, name: Str) fails UnknownBookmark {
  claim succeeds == ((old self).bookmark(name) is not none)
  claim if succeeds { @bookmark(name) == @current } else { identical(self, old self) }
  claim @has_same_history(old self)

  id = @bookmark(name) else fail UnknownBookmark { name }
  @move_to(id)
}

// Removes a state and all that descends from it, and returns those states, oldest first.
pub fn UndoTree.prune(edit self, top: Id) -> ignorable List<Pruned<T>> fails UnknownId | Protected {
  claim succeeds
    == ((old self).has(top) and every id: Id {
      if (old self).is_protected(id) { not (old self).is_within(id, top) }
    })

  claim if succeeds { @is_pruned_from(old self, result) } else { identical(self, old self) }
  claim if succeeds {
    every id: Id {
      @has(id) == ((old self).has(id) and not (old self).is_within(id, top))
    }
  }

  // A refusal names what's really in the way.
  claim (fails UnknownId { id: top }) == not (old self).has(top)
  claim (fails Protected.current) == (old self).holds_current(top)
  claim if fails Protected.bookmark(name) { @bookmark(name) is some(id) and @is_within(id, top) }

  @check_known(top)
  doomed = selections.branch(@shape, top)
  protection.check(@current, @marks, id => doomed.has(id))
  proof @shape.is_within_root(@current)
  @remove(doomed, @shape.root)
}

// Makes `top` the root, by removing its ancestors and their other branches. Returns those states,
// oldest first.
pub fn UndoTree.prune_outside(edit self, top: Id) -> ignorable List<Pruned<T>>
    fails UnknownId | Protected {
  claim succeeds
    == ((old self).has(top) and every id: Id {
      if (old self).is_protected(id) { (old self).is_within(id, top) }
    })

  claim if succeeds { @is_pruned_from(old self, result) } else { identical(self, old self) }
  claim if succeeds {
    every id: Id { @has(id) == (old self).is_within(id, top) }
  }

  // A refusal names what's really in the way.
  claim (fails UnknownId { id: top }) == not (old self).has(top)
  claim (fails Protected.current) == ((old self).has(top) and not (old self).holds_current(top))
  claim if fails Protected.bookmark(name) {
    @bookmark(name) is some(id) and not @is_within(id, top)
  }

  @check_known(top)
  is_recent = storage.is_recent(@states, top, @shape.next_number)
  doomed = selections.Outside.new(@shape, top, is_recent)
  protection.check(@current, @marks, id => doomed.has(id))
  @remove(doomed.into_set(@shape, top), top)
}

// Removes each state that's neither on the way to the current state, the newest one or a bookmark,
// nor on the redo path. Returns those states, oldest first. It's never refused.
pub fn UndoTree.prune_abandoned(edit self) -> ignorable List<Pruned<T>> {
  claim @is_pruned_from(old self, result) and @root() == (old self).root()
  claim every id: Id {
    @has(id) == any tip: Id { (old self).is_in_use(tip) and (old self).is_within(tip, id) }
  }

  tips = @redo_path() + @marks.values() + [@current, @newest()]
  doomed = selections.off_the_way_to(@shape, tips)

  // Without these steps the proof is slow, and a user's release has to find it again.
  prove every id: Id { tips.has(id) == @is_in_use(id) }
  prove every tip in tips { @is_within(tip, tip) and not doomed.has(tip) }
  proof @shape.is_within_root(@current)
  @remove(doomed, @shape.root)
}

// Removes states until no more than `limit` are left, or just one if that's below 1. Each time it
// takes the oldest, other than the current one, that has no children left or is the root with just
// one. Returns those states, oldest first. It's refused if any of them has a bookmark.
pub fn UndoTree.trim(edit self, limit: Int) -> ignorable List<Pruned<T>> fails Protected {
  claim succeeds == every id: Id {
    if (old self).is_protected(id) { not (old self).over_limit(limit).has(id) }
  }

  claim if succeeds { @is_pruned_from(old self, result) } else { identical(self, old self) }
  claim if succeeds {
    every id: Id {
      @has(id) == ((old self).has(id) and not (old self).over_limit(limit).has(id))
    }
  }

  // It always reaches the limit, and never goes below it.
  claim if succeeds { @size() == min((old self).size(), max(limit, 1)) }
  claim if (old self).size() <= max(limit, 1) { succeeds and identical(self, old self) }

  // Only a bookmark can be in the way, and the refusal names the first that the trim comes to.
  claim never (fails Protected.current)
  claim if fails Protected.bookmark(name) { @is_first_bookmark(name, @over_limit(limit)) }

  if @size() <= max(limit, 1) { return [] }
  trim = trimming.plan(@shape, @states, @current, @marks, @size() - max(limit, 1))
  pruned = @remove(trim.doomed, trim.root)
  proof counting.is_split(
    storage.all_ids(old @states),
    storage.all_ids(@states),
    trim.doomed.keys(),
  )
  pruned
}

// This is the only place where states leave the tree.
fn UndoTree.remove(edit self, doomed: Set<Id>, root: Id) -> List<Pruned<T>> {
  proved require @shape.is_tree_without(doomed, root)
  proved require every id: Id {
    if @is_protected(id) { not doomed.has(id) }
  }

  claim @is_pruned_from(old self, result) and @root() == root
  claim every id: Id { @has(id) == ((old self).has(id) and not doomed.has(id)) }

  @shape.remove(doomed, root)
  prove every top: Id {
    if @shape.has(top) {
      @shape.is_within(@current, top) == (old self).holds_current(top)
    }
  } by {
    @shape.is_within_both(old @shape, @current, top)
  }

  size_before = @states.size
  pruned = storage.take_states(edit @states, selections.oldest_first(doomed))
  if @states_peak.note_removal(size_before, @states.size) { storage.repack(edit @states) }
  pruned
}

// Returns a row for every state, laid out for a picture of the tree. Each state is followed by its
// side branches, oldest first, and then by its largest branch, which stays in its lane. Of several
// that are as large, that's the newest.
pub fn UndoTree.rows(self) -> List<Row> {
  claim every id: Id { result.count(row => row.id == id) == Int(@has(id)) }
  claim every row in result { @has(row.id) and row.lane >= 0 }

  var names = Map<Id, List<Text>>()
  for mark in @bookmarks() { names.get_or_insert(mark.id, []).push(mark.name) }

  var rows = layout.rows(@shape, @ids())
  for edit row in rows {
    if names.swap_remove(row.id) is some(found) { row.bookmarks = found }
  }

  rows
}

// Draws `rows()` as text, with a line for each state and no line break at the end. The current
// state has a filled circle, and bookmarks are in brackets, with spaces for control characters.
pub fn UndoTree.draw<T: Owned, E>(self, label: fn(T) -> Text fails E) -> Text fails E {
  var lines = List<Text>()
  for row in @rows() {
    state = @get(row.id) else panic("every row has a state")
    lines.push(drawing.line(row, label(state), row.id == @current))
  }

  lines.join("\n")
}

// Returns the whole history as bytes, which FORMAT.md describes. Each state is converted once,
// oldest first, and the first failure stops the work.
pub fn UndoTree.save<T: Owned, E>(self, to_bytes: fn(T) -> List<u8> fails E) -> List<u8>
    fails SaveFailed<E> {
  claim if succeeds {
    any saved: Save {
      format.is_encoding(result, saved) and @is_described_by(saved)
    }
  }

  // This is only proved for the conversions that proved.stet and the scripts pass. None of those
  // can fail, so it says nothing yet about one that does. tests/saving.tests tries that.
  claim if fails SaveFailed(failure) { @get(failure.id) is some(state) and to_bytes(state) fails }

  // Whatever mentions `to_bytes` is only about conversions that have no effects.
  claim if succeeds {
    any saved: Save {
      format.is_encoding(result, saved) and every each in saved.states {
        @get(each.id) is some(state) and to_bytes(state) returns bytes and bytes == each.bytes
      }
    }
  }

  ids = @ids()
  var states = List<SavedState>()
  for done, id in ids {
    invariant states.size == done
    invariant every at, each in states { each.id == ids[at] and saves.is_in(each, @shape) }
    invariant every each in states {
      @get(each.id) is some(state) and to_bytes(state) returns bytes and bytes == each.bytes
    }

    state = @get(id) else panic("every id has a state")
    bytes = to_bytes(state) catch cause { fail SaveFailed { id, cause } }
    states.push(saves.describe(@shape, id, bytes))
  }

  saved = Save {
    next_number: @shape.next_number,
    visits: @shape.visits,
    current: @current,
    states,
    bookmarks: @bookmarks(),
  }

  prove every id: Id {
    if @shape.has(id) { ids.has(id) }
  }

  prove every at, id in ids { saved.states[at].id == id }
  prove saves.lists(saved.states, @shape)
  prove @is_described_by(saved)
  format.encode(saved)
}

// Makes a new history from what `save` returned. Everything else is checked first, and then each
// state is converted once, oldest first. The first failure stops the work.
pub fn UndoTree.restore<T: Owned, E>(bytes: [u8], from_bytes: fn([u8]) -> T fails E) -> UndoTree<T>
    fails BadSave | RestoreFailed<T, E> {
  claim every saved: Save {
    if succeeds and format.is_encoding(bytes, saved) { result.is_described_by(saved) }
  }

  claim if succeeds { result.has_room() }

  // A failed conversion hands back every state before it, oldest first and only once.
  claim every saved: Save {
    if fails RestoreFailed(failure) and format.is_encoding(bytes, saved) {
      is_ascending(failure.made.map(each => each.id)) and every id: Id {
        failure.made.any(each => each.id == id)
          == (id < failure.id and saved.states.any(each => each.id == id))
      }
    }
  }

  // Whatever mentions `from_bytes` is only about conversions that have no effects.
  claim every saved: Save {
    if fails RestoreFailed(failure) and format.is_encoding(bytes, saved) {
      any each in saved.states { each.id == failure.id and from_bytes(each.bytes) fails }
    }
  }

  claim every saved: Save {
    if succeeds and format.is_encoding(bytes, saved) {
      every each in saved.states {
        from_bytes(each.bytes) returns state and identical(result.get(each.id), some(state))
      }
    }
  }

  // It refuses all bytes that aren't intact, and no save of a tree that has room to carry on.
  claim (fails BadSave.not_a_save) == not format.has_mark(bytes)
  claim (fails BadSave.unknown_version(_)) == format.names_other_version(bytes)
  claim if not format.is_intact(bytes) { fails BadSave(_) }
  claim every saved: Save {
    every original: Shape {
      if format.is_encoding(bytes, saved)
          and saves.describes(saved, original)
          and saves.has_room(original) {
        never (fails BadSave(_))
      }
    }
  }

  saved = format.decode(bytes)
  links = saves.rebuild(saved)
  var states = SortedMap<Id, T>.new()
  for done, each in saved.states {
    invariant states.is_valid()
    invariant every id: Id {
      states.has(id) == saved.states[..done].any(made => made.id == id)
    }

    invariant every made in saved.states[..done] {
      from_bytes(made.bytes) returns back and identical(states.get(made.id), some(back))
    }

    state = from_bytes(each.bytes) catch cause {
      made = storage.take_states(edit states, storage.ids_in(states))
      fail RestoreFailed { id: each.id, cause, made }
    }

    _ = states.put(each.id, state)
  }

  marks = Map.of(saved.bookmarks, mark => (mark.name, mark.id))
  UndoTree { states, shape: links, marks, current: saved.current }
}
