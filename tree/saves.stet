// Goes between a tree's shape and what a save says about it.
import ./bookmarks { are_in_order }
import ./format { BadSave, Save, SavedState, no_parent }
import ./shape { Id, Shape }

// A restored counter leaves room for about as many calls again, which would take over a century.
const max_counter = 1 << 62

// Returns what's saved for one state.
pub fn describe(shape: Shape, id: Id, take bytes: List<u8>) -> SavedState {
  proved require shape.has(id)
  claim result.id == id and result.bytes == old bytes and is_in(result, shape)

  node = shape.nodes[id]
  SavedState { id, parent: node.parent else no_parent, last_visit: node.last_visit, bytes }
}

// Returns the shape that a save describes. It fails if no history could have had that save.
pub fn rebuild(save: Save) -> Shape fails BadSave {
  claim if succeeds { describes(save, result) and has_room(result) } else { fails BadSave.damaged }
  claim every original: Shape {
    if describes(save, original) and has_room(original) { succeeds }
  }

  if save.next_number > max_counter or save.visits > max_counter { fail :damaged }
  links = link_states(save.states, save.next_number, save.visits) else fail :damaged
  if not links.has(save.current) { fail :damaged }
  for at, mark in save.bookmarks {
    invariant every each in save.bookmarks[..at] { links.has(each.id) }
    invariant are_in_order(save.bookmarks[..at])

    if not links.has(mark.id) { fail :damaged }
    if at > 0 and save.bookmarks[at - 1].name >= mark.name { fail :damaged }
  }

  links
}

// Returns none unless the states are one tree, oldest first, and each has a rank of its own.
fn link_states(states: [SavedState], next_number: Int, visits: Int) -> Shape? {
  claim if result is some(links) {
    lists(states, links) and links.next_number == next_number and links.visits == visits
  }

  claim every original: Shape {
    if lists(states, original)
        and original.next_number == next_number
        and original.visits == visits {
      result is not none
    }
  }

  root = try states.first()
  if root.parent != no_parent or not is_in_range(root, next_number, visits) { return none }

  var links = Shape.rooted_at(root.id, root.last_visit, next_number, visits)
  var ranks = Set.of([root.last_visit])
  for at in 1..states.size {
    invariant links.next_number == next_number and links.visits == visits
    invariant lists(states[..at], links)
    invariant every id: Id {
      if links.has(id) { id <= states[at - 1].id and ranks.has(links.last_visit(id)) }
    }

    invariant every rank in ranks {
      any each in states[..at] { each.last_visit == rank }
    }

    state = states[at]
    if state.id <= states[at - 1].id or not is_in_range(state, next_number, visits) { return none }
    if not links.has(state.parent) or ranks.has(state.last_visit) { return none }
    ranks.add(state.last_visit)
    links.put_back(state.id, state.parent, state.last_visit)
  }

  links
}

fn is_in_range(state: SavedState, next_number: Int, visits: Int) -> Bool {
  0 <= state.id.number < next_number and 0 <= state.last_visit <= visits
}

// The claims above are written in terms of these definitions, which are never compiled.

pub spec fn has_room(shape: Shape) -> Bool {
  shape.next_number <= 1 << 62 and shape.visits <= 1 << 62
}

// Whether a save has just this shape, and a current state and bookmarks that could go with it.
pub spec fn describes(save: Save, shape: Shape) -> Bool {
  lists(save.states, shape)
    and save.next_number == shape.next_number
    and save.visits == shape.visits
    and shape.has(save.current)
    and are_in_order(save.bookmarks)
    and every mark in save.bookmarks { shape.has(mark.id) }
}

// Whether these are all of the shape's states, oldest first.
pub spec fn lists(states: [SavedState], shape: Shape) -> Bool {
  (every state in states { is_in(state, shape) })
    and (every j in 0..states.size {
      every i in 0..j { states[i].id < states[j].id }
    })
    and every id: Id {
      if shape.has(id) {
        any state in states { state.id == id }
      }
    }
}

pub spec fn is_in(state: SavedState, shape: Shape) -> Bool {
  shape.has(state.id)
    and state.parent == (shape.parent(state.id) else no_parent)
    and state.last_visit == shape.last_visit(state.id)
}

// A save leaves nothing about the shape open.
pub proof fn settles_shape(save: Save, a: Shape, b: Shape) {
  require describes(save, a) and describes(save, b)
  claim a.is_same_as(b)
}
