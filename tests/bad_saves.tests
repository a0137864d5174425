// Gives `restore` bytes that have been damaged, or that another program wrote.
import undotree { BadSave, Id, UndoTree }
import ./by_hand { Draft, Mark, State, number, sealed }
import ./helpers { save, sketches }

// Returns why these bytes are refused, which has to be before any state is converted.
fn refusal(bytes: [u8]) -> BadSave? {
  var converted = 0
  _ = UndoTree<Int>.restore(bytes, _ => {
    converted += 1
    0
  }) catch BadSave(reason) {
    expect converted == 0
    return reason
  }

  none
}

fn good_save() -> List<u8> { save(sketches()) }

test "bytes without the opening mark aren't a saved history" {
  expect refusal(each("", "hello", "a text that's longer than any header").bytes) == :not_a_save
}

test "a save that's cut short is refused" {
  bytes = good_save()
  expect refusal(bytes) is none
  for size in 0..bytes.size {
    expect refusal(bytes[..size]) == if size < 8 { :not_a_save } else { :damaged }
  }
}

test "a save with any one byte changed is refused" {
  good = good_save()
  for at in 0..good.size {
    for change in 1..=255 {
      var bytes = copy good
      bytes[at] ^= u8(change)
      expected: BadSave = match at {
        0..=7 => :not_a_save
        8..=11 => :unknown_version(bytes.load_be32(8))
        else => :damaged
      }

      expect refusal(bytes) == expected
    }
  }
}

test "a save with bytes added is damaged" {
  for byte in 0..=255 { expect refusal(good_save() + [u8(byte)]) == :damaged }
  expect refusal(good_save() + good_save()) == :damaged
}

test "a later version is reported, whatever follows it" {
  var bytes = good_save()
  bytes[11] += 1
  expect refusal(bytes) == :unknown_version(2)
  expect refusal(bytes[..12]) == :unknown_version(2)
}

// Its ids have gaps, and #4 was visited after #6.
//   2 ┬ 4 ─ 7
//     └ 6
fn sound_draft() -> Draft {
  Draft {
    next_id: 9,
    clock: 20,
    current: 6,
    states: [
      State { id: 2, parent: -1, last_visit: 2 },
      State { id: 4, parent: 2, last_visit: 20 },
      State { id: 6, parent: 2, last_visit: 6 },
      State { id: 7, parent: 4, last_visit: 0 },
    ],
    marks: [Mark { id: 4, name: "a".bytes }, Mark { id: 2, name: "b".bytes }],
  }
}

fn restored(draft: Draft) -> UndoTree<List<u8>> {
  UndoTree<List<u8>>.restore(draft.bytes(), state => state)
}

test "a save that's written by hand is restored" {
  var tree = restored(sound_draft())
  expect tree.draw(_ => "") == "○ #2 [b]\n├─● #6\n○ #4 [a]\n○ #7"
  expect tree.save(state => state) == sound_draft().bytes()
  expect tree.record([]) == Id { number: 9 }
}

type Fault =
  | no_states
  | id_twice
  | ids_out_of_order
  | negative_id
  | second_root
  | root_with_parent
  | missing_parent
  | own_parent
  | newer_parent
  | missing_current
  | missing_bookmarked
  | name_twice
  | names_out_of_order
  | name_not_text
  | next_id_in_use
  | next_id_full
  | clock_full
  | clock_behind
  | negative_visit
  | siblings_tied
  | tied_with_root

fn draft_with(fault: Fault) -> Draft {
  var draft = sound_draft()
  match fault {
    :no_states => draft = Draft { ..draft, states: [], marks: [] }
    :id_twice => draft.states[3].id = 6
    :ids_out_of_order => draft.states.swap(1, 2)
    :negative_id => {
      draft.states.insert(0, State { id: -2, parent: -1, last_visit: 1 })
      draft.states[1].parent = -2
    }
    :second_root => draft.states[3].parent = -1
    :root_with_parent => draft.states[0].parent = 1
    :missing_parent => draft.states[3].parent = 5
    :own_parent => draft.states[3].parent = 7
    :newer_parent => draft.states[2].parent = 7
    :missing_current => draft.current = 5
    :missing_bookmarked => draft.marks[1].id = 5
    :name_twice => draft.marks[1].name = "a".bytes
    :names_out_of_order => draft.marks.swap(0, 1)
    :name_not_text => draft.marks[1].name = [0xff]
    :next_id_in_use => draft.next_id = 7
    :next_id_full => draft.next_id = Int.max_value()
    :clock_full => draft.clock = Int.max_value()
    :clock_behind => draft.clock = 19
    :negative_visit => draft.states[3].last_visit = -1
    :siblings_tied => draft.states[2].last_visit = 20
    :tied_with_root => draft.states[3].last_visit = 2
  }

  draft
}

test "an impossible history is damaged, though its checksum is right" {
  expect refusal(draft_with(each(Fault.all)).bytes()) == :damaged
}

test "a count or a size that the bytes don't bear out is damaged" {
  var body = Draft {
    next_id: 1,
    clock: 0,
    current: 0,
    states: [State { id: 0, parent: -1, last_visit: 0 }],
    marks: [Mark { id: 0, name: [] }],
  }.body()

  expect refusal(sealed(body)) is none and sealed(body).size < 200

  // These are the count of states, the state's size, the count of bookmarks and the name's size.
  at = each(24, 56, 64, 80)
  body[at..at + 8].copy_from(number(each(2, 1 << 40, Int.max_value(), -1, Int.min_value())))
  expect refusal(sealed(body)) == :damaged
}

test "bytes between the last bookmark and the checksum are damage" {
  expect refusal(sealed(sound_draft().body() + [0])) == :damaged
}

test "a counter may be 2^62 and no more, which leaves room to carry on" {
  limit = 1 << 62
  expect refusal(Draft { ..sound_draft(), next_id: limit + 1 }.bytes()) == :damaged
  expect refusal(Draft { ..sound_draft(), clock: limit + 1 }.bytes()) == :damaged

  var tree = restored(Draft { ..sound_draft(), next_id: limit, clock: limit })
  expect tree.record([]) == Id { number: limit }
  expect tree.undo() and tree.undo() and tree.redo() and tree.redo()
  expect tree.current == Id { number: limit }
}

test "a history that has passed a counter's limit still saves, but won't restore" {
  limit = 1 << 62
  var tree = restored(
    each(Draft { ..sound_draft(), next_id: limit }, Draft { ..sound_draft(), clock: limit })
  )

  tree.record([])
  expect refusal(tree.save(state => state)) == :damaged
}

// Most changes to a save stop at its checksum, so these are made behind it.
test "a save with any field changed is damaged, or works and saves as it came" {
  var body = sound_draft().body()
  value = each(-2, -1, 0, 1, 2, 3, 4, 5, 6, 7, 8, 20, 1 << 62, Int.max_value(), Int.min_value())
  at = each(0..body.size - 7)
  body[at..at + 8].copy_from(number(value))
  bytes = sealed(body)
  var tree = UndoTree<List<u8>>.restore(bytes, state => state) catch BadSave(reason) {
    expect reason == :damaged
    return
  }

  expect tree.save(state => state) == bytes
  expect tree.rows().size == tree.size() and tree.bookmarks().all(mark => tree.has(mark.id))
  tree.go_to(tree.root())
  var visited: List<Id> = [tree.current]
  while tree.later() {
    visited.push(tree.current)
    expect tree.undo() and tree.redo() and tree.current == visited.last()
  }

  expect visited == tree.ids() and tree.record([]) > visited[visited.size - 1]
}
