// Goes between a tree's shape and what a save says about it.
import ./format { BadSave, Save, SavedState, no_parent }
import ./shape { Id, Shape }

// A restored counter leaves room for about as many calls again, which would take over a century.
const max_counter = 1 << 62

// Returns what's saved for one state.
pub fn describe(shape: Shape, id: Id, take bytes: List<u8>) -> SavedState {
  proved require shape.has(id)

  node = shape.nodes[id]
  SavedState { id, parent: node.parent else no_parent, last_visit: node.last_visit, bytes }
}

// Returns the shape that a save describes. It fails if no history could have had that save.
pub fn rebuild(save: Save) -> Shape fails BadSave {
  if save.next_number > max_counter or save.visits > max_counter { fail :damaged }
  links = link_states(save.states, save.next_number, save.visits) else fail :damaged
  if not links.has(save.current) { fail :damaged }
  for at, mark in save.bookmarks {
    if not links.has(mark.id) { fail :damaged }
    if at > 0 and save.bookmarks[at - 1].name >= mark.name { fail :damaged }
  }

  links
}

// Returns none unless the states are one tree, oldest first, and each has a rank of its own.
fn link_states(states: [SavedState], next_number: Int, visits: Int) -> Shape? {
  root = try states.first()
  if root.parent != no_parent or not is_in_range(root, next_number, visits) { return none }

  var links = Shape.rooted_at(root.id, root.last_visit, next_number, visits)
  var ranks = Set.of([root.last_visit])
  for at in 1..states.size {
    state = states[at]
    if state.id <= states[at - 1].id or not is_in_range(state, next_number, visits) { return none }
    if not links.has(state.parent) or ranks.has(state.last_visit) { return none }
    ranks.add(state.last_visit)
    links.put_back(state.id, state.parent, state.last_visit)
  }

  links
}

fn is_in_range(state: SavedState, next_number: Int, visits: Int) -> Bool {
  0 <= state.id.number < next_number and 0 <= state.last_visit <= visits
}
