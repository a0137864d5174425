import ./tests/helpers { Handle, id, ids, restore, save, states }

test "a new tree has one state, and nowhere to go" {
  var tree = UndoTree<Text>.new("blank")
  expect tree.state() == "blank" and tree.size() == 1 and tree.current == tree.root()
  expect not tree.can_undo() and not tree.can_redo()
  expect not tree.undo()
  expect not tree.redo()
}

test "an edit after an undo starts a branch, and keeps the old one" {
  var tree = UndoTree<Text>.new("blank")
  circle = tree.record("circle")
  tree.undo()
  square = tree.record("square")
  expect tree.children(tree.root()) == [circle, square]
  expect tree.get(circle) == "circle" and tree.state() == "square"
  expect not tree.can_redo()

  tree.undo()
  tree.redo()
  expect tree.current == square
}

test "recording an equal state still adds one" {
  var tree = UndoTree<Int>.new(7)
  expect "{tree.record(7)}" == "#1"
  expect tree.size() == 2
}

test "a state needn't be copyable or comparable" {
  var tree = UndoTree<Handle>.new(Handle { slot: 1 })
  tree.record(Handle { slot: 2 })
  tree.undo()
  expect tree.state().slot == 1
}

// Makes a tree in which each state is its own id's number, and state n + 1 is made from parents[n].
fn grown(parents: [Int]) -> UndoTree<Int> {
  var tree = UndoTree<Int>.new(0)
  for at, parent in parents {
    tree.go_to(id(parent))
    tree.record(at + 1)
  }

  tree
}

// Makes this tree, and leaves 6 as the current state.
//   0 ─ 1 ┬ 2 ┬ 3
//         │   └ 5
//         └ 4 ─ 6
fn sample() -> UndoTree<Int> { grown([0, 1, 2, 1, 2, 4]) }

fn route(up: [Int], ancestor: Int, down: [Int]) -> Route {
  Route { up: ids(up), ancestor: id(ancestor), down: ids(down) }
}

test "a route goes up to the nearest common ancestor and down again" {
  tree = sample()
  expect tree.route(id(3), id(6)) == route([3, 2], 1, [4, 6])
  expect tree.route(id(5), id(3)) == route([5], 2, [3])
  expect tree.route(id(0), id(5)) == route([], 0, [1, 2, 5])
  expect tree.route(id(6), id(1)) == route([6, 4], 1, [])
  expect tree.route(id(4), id(4)) == route([], 4, [])
}

test "an unknown id is refused" {
  var tree = sample()
  unknown = id(each(7, -1, Int.max_value(), Int.min_value()))
  expect tree.route(id(0), unknown) fails UnknownId { id: unknown }
  expect tree.route(unknown, id(0)) fails UnknownId { id: unknown }
  expect tree.go_to(unknown) fails UnknownId { id: unknown }
  expect tree.get(unknown) is none and tree.parent(unknown) is none
  expect tree.children(unknown).is_empty() and tree.state() == 6
}

test "each refusal says what was wrong" {
  expect "{UnknownId { id: id(7) }}" == "there is no state #7"
  expect "{UnknownBookmark { name: "draft" }}" == `there is no bookmark named "draft"`
  expect "{Protected.current}" == "pruning would remove the current state"
  expect "{Protected.bookmark("draft")}" == `pruning would remove the state bookmarked as "draft"`
}

test "redo follows the branch that was visited last, and not the newest" {
  var tree = sample()
  tree.go_to(id(3))
  tree.go_to(id(0))
  while tree.redo() {}
  expect tree.state() == 3
}

test "earlier and later cross branches in the order that states were made" {
  var tree = sample(), seen: List<Int> = [tree.state()]
  expect not tree.later()
  while tree.earlier() { seen.push(tree.state()) }
  while tree.later() { seen.push(tree.state()) }
  expect seen == [6, 5, 4, 3, 2, 1, 0, 1, 2, 3, 4, 5, 6]
  expect tree.ids() == ids([0, 1, 2, 3, 4, 5, 6]) and tree.newest() == id(6)
}

test "a chronological step counts as a visit to its branch" {
  var tree = sample()
  tree.earlier()
  tree.undo()
  tree.undo()
  tree.redo()
  expect tree.state() == 2
}

test "a bookmark leads back to its state, and can be moved and removed" {
  var tree = sample()
  expect tree.set_bookmark("draft") is none
  expect tree.set_bookmark_at("best", id(3)) is none
  tree.go_to_bookmark("best")
  expect tree.state() == 3
  expect tree.set_bookmark("draft") == id(6)
  expect tree.bookmarks().map(mark => "{mark.name} {mark.id}") == ["best #3", "draft #3"]

  expect tree.remove_bookmark("best") == id(3)
  expect tree.remove_bookmark("best") is none
  expect tree.go_to_bookmark("best") fails UnknownBookmark { name: "best" }
  expect tree.size() == 7
}

test "a bookmark stays where it was if it can't be moved" {
  var tree = sample()
  tree.set_bookmark("draft")
  expect tree.set_bookmark_at("draft", id(9)) fails UnknownId { id: id(9) }
  expect tree.bookmark("draft") == id(6)
}

test "any text is a name, and names are compared exactly" {
  var tree = sample()
  names: List<Text> = ["", " ", "A", "a", "é"]
  for at, name in names { tree.set_bookmark_at(name, id(at)) }
  expect tree.bookmarks().map(mark => mark.name) == names
}

test "pruning removes a whole branch, and hands its states back" {
  var tree = sample()
  expect states(tree.prune(id(2))) == [2, 3, 5]
  expect tree.ids() == ids([0, 1, 4, 6]) and tree.children(id(1)) == ids([4])
  expect tree.prune(id(3)) fails UnknownId { id: id(3) }
  tree.earlier()
  tree.earlier()
  expect tree.state() == 1
}

test "pruning the current state or a bookmarked one is refused, and changes nothing" {
  var tree = sample()
  tree.set_bookmark_at("z", id(3))
  tree.set_bookmark_at("keep", id(5))
  before = copy tree
  expect tree.prune(id(each(0, 1, 4, 6))) fails Protected.current
  expect tree.prune(id(each(2, 5))) fails Protected.bookmark("keep")
  expect tree == before
}

test "the id of a pruned state isn't given out again" {
  var tree = UndoTree<Int>.new(0)
  first = tree.record(1)
  tree.undo()
  tree.prune(first)
  expect not tree.can_redo()
  expect tree.record(2) > first
  expect tree.get(first) is none
}

test "if redo's branch is pruned, it takes the one that was visited before" {
  var tree = UndoTree<Int>.new(0)
  for state in 1..=4 {
    tree.record(state)
    tree.undo()
  }

  for number in [2, 3, 0] { tree.go_to(id(number)) }
  tree.prune(id(3))
  tree.redo()
  expect tree.state() == 2
}

test "a pruned handle is handed back, though it can't be copied" {
  var tree = UndoTree<Handle>.new(Handle { slot: 1 })
  second = tree.record(Handle { slot: 2 })
  tree.undo()
  expect tree.prune(second).map(each => each.state.slot) == [2]
}

test "pruning outside a branch makes it the whole tree" {
  var tree = sample()
  expect tree.prune_outside(id(0)).is_empty()
  expect states(tree.prune_outside(id(4))) == [0, 1, 2, 3, 5]
  expect tree.root() == id(4) and tree.parent(id(4)) is none and tree.state() == 6
  expect tree.undo()
  expect not tree.undo()
  expect not tree.earlier()
}

test "pruning outside a branch is refused unless it holds the current state and every bookmark" {
  var tree = sample()
  tree.set_bookmark_at("start", id(0))
  before = copy tree
  expect tree.prune_outside(id(2)) fails Protected.current
  expect tree.prune_outside(id(4)) fails Protected.bookmark("start")
  expect tree.prune_outside(id(7)) fails UnknownId { id: id(7) }
  expect tree == before
}

test "the undo and redo paths list where those calls would lead" {
  var tree = sample()
  tree.go_to(id(2))
  expect tree.undo_path() == ids([1, 0]) and tree.redo_path() == ids([5])
}

test "pruning what's abandoned keeps the undo path, the redo path and the way to each bookmark" {
  var tree = sample()
  tree.set_bookmark_at("fork", id(2))
  tree.go_to(id(1))
  expect states(tree.prune_abandoned()) == [3, 5]
  expect tree.prune_abandoned().is_empty()

  tree.remove_bookmark("fork")
  expect states(tree.prune_abandoned()) == [2]
  expect tree.undo_path() == ids([0]) and tree.redo_path() == ids([4, 6])
}

test "looking back through the history doesn't let tidying up take the latest work" {
  var tree = grown([0, 0, 2, 3, 4, 5])
  while tree.earlier() {}
  expect states(tree.prune_abandoned()) == []
  expect tree.redo_path() == ids([1])
}

test "tidying up keeps the newest state only until there's a newer one" {
  var tree = grown([0, 0, 0])
  tree.go_to(id(1))
  expect states(tree.prune_abandoned()) == [2]
  tree.record(4)
  expect states(tree.prune_abandoned()) == [3]
}

test "if the newest state was pruned, tidying up keeps the newest that survives" {
  var tree = grown([0, 0, 0])
  tree.go_to(id(1))
  tree.prune(id(3))
  expect states(tree.prune_abandoned()) == []
}

test "a drawing shows the branches, the bookmarks and the current state" {
  var tree = sample()
  tree.set_bookmark_at("second", id(3))
  tree.set_bookmark_at("first", id(3))
  expect tree.draw(state => "is {state}") == """
    ○ #0 is 0
    ○ #1 is 1
    ├─○ #4 is 4
    │ ● #6 is 6
    ○ #2 is 2
    ├─○ #3 is 3 [first] [second]
    ○ #5 is 5
    """
}

test "side branches come oldest first, and the newest of the largest stays in its lane" {
  tree = grown([0, 0, 0, 0, 0, 2, 4])
  expect tree.draw(_ => "") == """
    ○ #0
    ├─○ #1
    ├─○ #2
    │ ○ #6
    ├─○ #3
    ├─○ #5
    ○ #4
    ● #7
    """
}

test "the lanes to the left of a side branch carry on past it" {
  tree = grown([0, 0, 1, 1, 2, 2, 3, 3, 4, 4, 5, 5, 6, 6])
  expect tree.draw(_ => "") == """
    ○ #0
    ├─○ #1
    │ ├─○ #3
    │ │ ├─○ #7
    │ │ ○ #8
    │ ○ #4
    │ ├─○ #9
    │ ○ #10
    ○ #2
    ├─○ #5
    │ ├─○ #11
    │ ○ #12
    ○ #6
    ├─○ #13
    ● #14
    """
}

test "a label's failure is passed on" {
  expect sample().draw(state => fail UnknownId { id: id(state) }) fails UnknownId { id: id(0) }
}

test "a line break in a label or a name doesn't break the drawing" {
  var tree = UndoTree<Text>.new("two\nlines")
  tree.record("")
  tree.set_bookmark("a\rb")
  expect tree.draw(state => state) == "○ #0 two lines\n● #1 [a b]"
}

test "nor does a line break that was pasted from a word processor" {
  var tree = UndoTree<Text>.new("two\u{b}lines")
  tree.set_bookmark("a\u{2028}b")
  expect tree.draw(state => state) == "● #0 two lines [a b]"
}

test "a restored bookmark's control characters are drawn as spaces, and kept everywhere else" {
  name = "a\u{1b}[2J\t\u{9b}b"
  var theirs = UndoTree<Text>.new("blank")
  theirs.set_bookmark(name)
  var tree = restore(save(theirs))
  expect tree.draw(state => state) == "● #0 blank [a [2J  b]"
  expect tree.draw(_ => "\u{1b}[31mred") == "● #0 \u{1b}[31mred [a [2J  b]"
  expect tree.rows()[0].bookmarks == [name] and tree.bookmarks() == [Bookmark { name, id: id(0) }]

  tree.record("circle")
  expect tree.trim(1) fails Protected.bookmark(name)
  expect "{Protected.bookmark(name)}".contains(name) and "{UnknownBookmark { name }}".contains(name)
  tree.go_to_bookmark(name)
  expect tree.current == id(0)
}

// White space that isn't safe to print moves to another line, unless it's a tab.
fn on_one_line(text: Str) -> Text {
  var line = ""
  for char in text.chars {
    line.push_char(
      if char.is_space() and char.is_unsafe_to_print() and char != '\t' { ' ' } else { char }
    )
  }

  line
}

fn with_spaces_for_controls(name: Str) -> Text {
  name.char_list().map(char => if "{char}".has_controls() { " " } else { "{char}" }).join("")
}

fn expect_drawn_on_one_line(label: Str, name: Str) {
  var tree = UndoTree<Text>.new("<{label}>")
  tree.set_bookmark(name)
  drawn_name = on_one_line(with_spaces_for_controls(name))
  expect tree.draw(state => state) == "● #0 <{on_one_line(label)}> [{drawn_name}]"
}

test "any label and name are drawn on one line, the name with no controls" (
  label: Text,
  name: Text,
) {
  expect_drawn_on_one_line(label, name)
}

test "every character is drawn as it is, unless it breaks the line or is a control in a name" {
  for block in 0..0x1100 {
    var text = ""
    for code in block * 256..(block + 1) * 256 {
      if Char.of(u32(code)) is some(char) { text.push_char(char) }
    }

    expect_drawn_on_one_line(text, text)
  }
}

test "a history that forks at every step stays narrow, whichever child goes on" {
  var tree = UndoTree<Int>.new(0)
  goes_on = each(0, 1)
  for _ in 0..100 {
    fork = tree.current
    tree.record(0)
    tree.undo()
    tree.record(0)
    tree.go_to(tree.children(fork)[goes_on])
  }

  expect tree.rows().all(row => row.lane <= 1)
}
