// Refuses pruning that would take the current state or a bookmarked one.
import ./shape { Id }

// Pruning was refused, because it would have removed the current state or a bookmarked one. The
// current state is reported first, and otherwise the first such bookmark by name. A trim chooses
// among just the bookmarks of the first bookmarked state whose turn comes.
pub type Protected = current | bookmark(Text)

pub Protected is Shown {
  fn text(self) -> Text {
    match self {
      :current => "pruning would remove the current state"
      :bookmark(name) => "pruning would remove the state bookmarked as \"{name}\""
    }
  }
}

// Refuses a prune if any protected state is doomed.
pub fn check(current: Id, marks: Map<Text, Id>, is_doomed: pure fn(Id) -> Bool) fails Protected {
  claim succeeds == every id: Id {
    if is_protected(current, marks, id) { not is_doomed(id) }
  }

  claim (fails Protected.current) == is_doomed(current)
  claim if fails Protected.bookmark(name) { marks.get(name) is some(id) and is_doomed(id) }

  if is_doomed(current) { fail Protected.current }
  if first_name(marks, is_doomed) is some(name) { fail Protected.bookmark(name) }
}

// Refuses a trim at the first of these states that has a bookmark. The set is in the order of
// turns, and a trim never gives the current state one.
pub fn check_turns(marks: Map<Text, Id>, doomed: Set<Id>) fails Protected {
  claim succeeds == every _, id in marks { not doomed.has(id) }
  claim never (fails Protected.current)
  claim if fails Protected.bookmark(name) { is_first_bookmark(marks, name, doomed.keys()) }

  turn = marks.filter_map((_, id) => doomed.position(id)).min() else return
  prove every _, id in marks { not doomed.keys()[..turn].has(id) }
  name = first_name(marks, id => doomed.position(id) == turn)
    else panic("that turn came from a bookmark")
  fail Protected.bookmark(name)
}

// Returns the first by name of the bookmarks that are in the way.
fn first_name(marks: Map<Text, Id>, is_in_the_way: pure fn(Id) -> Bool) -> Text? {
  claim if result is some(name) { marks.get(name) is some(id) and is_in_the_way(id) }
  claim every other, id in marks {
    if is_in_the_way(id) { result is some(name) and name <= other }
  }

  marks.filter((_, id) => is_in_the_way(id)).keys().min()
}

pub spec fn is_protected(current: Id, marks: Map<Text, Id>, id: Id) -> Bool {
  id == current or any _, marked in marks { marked == id }
}

// Whether this bookmark is on the first of these states that has any, and is its first by name.
pub spec fn is_first_bookmark(marks: Map<Text, Id>, name: Text, ids: [Id]) -> Bool {
  any turn in 0..ids.size {
    marks.get(name) == ids[turn] and every other, id in marks {
      not ids[..turn].has(id) and (id != ids[turn] or name <= other)
    }
  }
}
