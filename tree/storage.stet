// Looks after the map that holds a tree's states. It knows nothing of how they're linked.
//
// This module is generic, so undotree.stet's warning about guards applies here too.
import sorted { SortedMap }
import ./shape { Id, is_ascending }

// A state that pruning removed, or that a failed restore had made. If it's a handle, this is the
// time to release it.
pub data Pruned<T> { id: Id, state: T }

// Returns every id, oldest first.
pub fn ids_in<T: Owned>(states: SortedMap<Id, T>) -> List<Id> {
  proved require states.is_valid()
  claim is_ascending(result) and every id: Id { result.has(id) == states.has(id) }

  proof states.is_ascending_when_valid()
  spec entries = states.entries()

  // Without this step the proof is slow, and is lost for some types of state.
  prove every j in 0..entries.size {
    every i in 0..j { entries[i].key < entries[j].key }
  }

  states.keys()
}

// Whether more survivors are older than this one than newer. `next_number` is the next id's.
pub fn is_recent<T: Owned>(states: SortedMap<Id, T>, id: Id, next_number: Int) -> Bool {
  proved require states.is_valid()

  // If few ids were given out since this one, that settles it with no counting. In a history that
  // has no gaps in its ids, it does so for the newer half.
  ids_since = i128(next_number) - id.number
  if ids_since < states.size / 2 { return true }

  // But pruned states used up ids too, and can make the newest survivor look old. So count in from
  // both ends, which takes a step for each state on the shorter side.
  var newest_first = states.iter().descending()
  for oldest in states.iter() {
    if oldest.key == id { return false }
    if newest_first.next()?.key == id { return true }
  }

  false
}

// Removes these states from the map, and returns them.
pub fn take_states<T: Owned>(edit states: SortedMap<Id, T>, ids: [Id]) -> List<Pruned<T>> {
  proved require states.is_valid() and is_ascending(ids)
  proved require every id in ids { states.has(id) }
  claim states.is_valid() and result.size == ids.size
  claim is_ascending(result.map(each => each.id))
  claim every at, each in result {
    each.id == ids[at] and identical((old states).get(each.id), some(each.state))
  }

  claim every id: Id {
    if ids.has(id) { not states.has(id) } else { identical(states.get(id), (old states).get(id)) }
  }

  var pruned = List<Pruned<T>>()
  for done, id in ids {
    invariant states.is_valid() and pruned.size == done
    invariant every at, each in pruned {
      each.id == ids[at] and identical((old states).get(each.id), some(each.state))
    }

    invariant every other: Id {
      if ids[..done].has(other) {
        not states.has(other)
      } else {
        identical(states.get(other), (old states).get(other))
      }
    }

    state = states.remove(id) else panic("every id in the shape has a state")
    pruned.push(Pruned { id, state })
  }

  pruned
}

// Moves the states to a new map. One that has shrunk keeps hundreds of spare slots, each as large
// as a state.
pub fn repack<T: Owned>(edit states: SortedMap<Id, T>) {
  proved require states.is_valid()
  claim states.is_valid() and every id: Id { identical(states.get(id), (old states).get(id)) }

  ids = ids_in(states)
  kept = take_states(edit states, ids)
  states = SortedMap.new()
  for done, each in take kept {
    invariant states.is_valid()
    invariant every id: Id {
      if ids[..done].has(id) {
        identical(states.get(id), (old states).get(id))
      } else {
        not states.has(id)
      }
    }

    _ = states.put(each.id, take each.state)
  }
}

// The same as `ids_in`, for a proof about a map whose ids the code doesn't list.
pub spec fn all_ids<T: Owned>(states: SortedMap<Id, T>) -> [Id] {
  require states.is_valid()
  claim result.size == states.size and is_ascending(result)
  claim every id: Id { result.has(id) == states.has(id) }

  proof states.is_ascending_when_valid()
  proof states.size_counts_entries()

  spec entries = states.entries()
  prove every j in 0..entries.size {
    every i in 0..j { entries[i].key < entries[j].key }
  }

  entries.map(entry => entry.key)
}
