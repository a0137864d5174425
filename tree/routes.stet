// Finds the way from one state to another.
import ./shape { Id, Shape }

// The way from one state to another: undo each state in `up`, which arrives at `ancestor`, and then
// redo each state in `down`.
pub data Route {
  up: List<Id>,    // Begins with the start, unless that's the ancestor.
  ancestor: Id,    // The nearest common ancestor, which is in neither list.
  down: List<Id>,  // Ends with the destination, unless that's the ancestor.
}

pub fn between(shape: Shape, start: Id, end: Id) -> Route {
  proved require shape.has(start) and shape.has(end)
  claim is_climb(shape, start, result.up, result.ancestor)
  claim is_climb(shape, end, result.down.reversed(), result.ancestor)
  claim is_nearest_ancestor(shape, result.ancestor, start, end)

  // It climbs out of just the branches that hold the start and not the end.
  claim every id: Id {
    result.up.has(id) == (shape.is_within(start, id) and not shape.is_within(end, id))
  }

  claim terminates

  var from_start = start, from_end = end, up = List<Id>(), down = List<Id>()
  while from_start != from_end {
    invariant shape.has(from_start) and shape.has(from_end)
    invariant is_climb(shape, start, up, from_start) and is_climb(shape, end, down, from_end)
    invariant every id: Id {
      (shape.is_within(start, id) and shape.is_within(end, id))
        == (shape.is_within(from_start, id) and shape.is_within(from_end, id))
    }

    invariant every id: Id {
      shape.is_within(start, id) == (up.has(id) or shape.is_within(from_start, id))
    }

    invariant every id in up { id > from_start }
    decreases from_start.number + from_end.number

    // The newer of the two can't be an ancestor of the other, so that one has to climb.
    if from_start > from_end {
      up.push(from_start)
      from_start = shape.parent(from_start) else never
    } else {
      down.push(from_end)
      from_end = shape.parent(from_end) else never
    }
  }

  down.reverse()
  Route { up, ancestor: from_start, down }
}

// Whether going from child to parent leads from `start`, through each of `steps`, to `top`. The
// steps include the start and leave out the top.
pub spec fn is_climb(shape: Shape, start: Id, steps: [Id], top: Id) -> Bool {
  if steps.size == 0 { return start == top }
  steps[0] == start
    and shape.parent(steps[steps.size - 1]) == top
    and every i in 1..steps.size { shape.parent(steps[i - 1]) == steps[i] }
}

// Whether the branches that hold both `a` and `b` are exactly those that hold `ancestor`.
pub spec fn is_nearest_ancestor(shape: Shape, ancestor: Id, a: Id, b: Id) -> Bool {
  every top: Id {
    shape.is_within(ancestor, top) == (shape.is_within(a, top) and shape.is_within(b, top))
  }
}
