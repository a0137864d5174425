// The names that a caller gives to states.
import ./shape { Id }

pub data Bookmark { name: Text, id: Id }

// Whether these bookmarks are sorted by name, with no name repeated.
pub spec fn are_in_order(marks: [Bookmark]) -> Bool {
  every j in 0..marks.size {
    every i in 0..j { marks[i].name < marks[j].name }
  }
}
