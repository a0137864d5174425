// Compares the package with a slow model that's written from SPEC.md, and shares no code with it.
import random
import undotree { Protected, Pruned, UndoTree }
import ./helpers { id, numbers, restore, save }

type Name = red | green | blue

// A step's number picks one of the ids that have been given out, or the next one, which is unknown.
type Step =
  | record
  | undo
  | redo
  | earlier
  | later
  | go_to(u8)
  | set_bookmark(Name)
  | set_bookmark_at(Name, u8)
  | remove_bookmark(Name)
  | go_to_bookmark(Name)
  | prune(u8)
  | prune_outside(u8)
  | prune_abandoned
  | trim(u8)
  | reopen

// States are numbered in the order they were made.
type Model {
  parents: List<Int?> = [none],
  kept: List<Int> = [0],
  visits: List<Int> = [0],  // Every state that has been the current one, in turn.
  bookmarks: Map<Name, Int> = Map(),
}

fn Model.current(self) -> Int { @visits[@visits.size - 1] }

fn Model.pick(self, choice: u8) -> Int { Int(choice) % (@parents.size + 1) }

// Returns a state and all that it ever descended from, nearest first.
fn Model.line(self, state: Int) -> List<Int> {
  var line: List<Int> = [state]
  while @parents[line[line.size - 1]] is some(parent) { line.push(parent) }
  line
}

fn Model.parent(self, state: Int) -> Int? {
  @kept.first_where(other => @kept.has(state) and @parents[state] == other)
}

fn Model.children(self, state: Int) -> List<Int> {
  @kept.filter(other => @kept.has(state) and @parents[other] == state)
}

fn Model.branch(self, top: Int) -> List<Int> {
  @kept.filter(state => @kept.has(top) and @line(state).has(top))
}

fn Model.last_visited_child(self, state: Int) -> Int? {
  children = @children(state)
  if children.is_empty() { return none }
  for _, visit in reverse @visits {
    if @line(visit).first_where(above => children.has(above)) is some(child) { return child }
  }

  panic("a state is visited when it's made")
}

fn Model.redo_path(self) -> List<Int> {
  var path = List<Int>()
  while @last_visited_child(path.last() else @current()) is some(child) { path.push(child) }
  path
}

// Returns the states that a trim would remove, in turn, by taking them from a copy one by one.
fn Model.trimmed(self, limit: Int) -> List<Int> {
  var rest = copy self, turns = List<Int>()
  while rest.kept.size > max(limit, 1) {
    next = rest.kept.filter(state => rest.can_trim(state)).min() else panic("one can always go")
    rest.kept.retain(state => state != next)
    turns.push(next)
  }

  turns
}

fn Model.can_trim(self, state: Int) -> Bool {
  children = @children(state)
  state != @current() and (children.is_empty() or (@parent(state) is none and children.size == 1))
}

// Moves to a state, and returns false if there's no such state.
fn Model.visit(edit self, state: Int?) -> Bool {
  found = state else return false
  if @kept.has(found) { @visits.push(found) }
  @kept.has(found)
}

fn Model.refusal(self, doomed: [Int]) -> Protected? {
  if doomed.has(@current()) { return :current }
  :bookmark(try @names_on(doomed).first())
}

fn Model.names_on(self, states: [Int]) -> List<Text> {
  @bookmarks.filter((_, state) => states.has(state)).map((name, _) => "{name.name}").sorted()
}

// Returns a branch's states in the order of their rows, each with what's drawn to its left.
fn Model.picture(self, top: Int, margin: Str, starts_side_branch: Bool) -> List<(Int, Text)> {
  var picture: List<(Int, Text)> = [(top, if starts_side_branch { margin + "├─" } else { margin })]
  below: Text = if starts_side_branch { margin + "│ " } else { margin }
  children = @children(top)
  main = children.sorted_by(child => @branch(child).size).last() else return picture
  for child in children {
    if child != main { picture.append(@picture(child, below, true)) }
  }

  picture + @picture(main, below, false)
}

fn content(state: Int) -> Text { "state {state}" }

// Expects `prune` to remove just the doomed states, unless the model refuses.
fn expect_pruning(
  edit model: Model,
  doomed: [Int],
  prune: fn() -> List<Pruned<Text>> fails undotree.UnknownId | Protected,
) {
  refusal = model.refusal(doomed)
  pruned = prune() catch Protected(reason) {
    expect refusal == reason
    return
  }

  expect refusal is none
  expect pruned == doomed.map(state => Pruned { id: id(state), state: content(state) })
  model.kept.retain(state => not doomed.has(state))
}

fn take_step(edit tree: UndoTree<Text>, edit model: Model, step: Step) {
  here = model.current()
  match step {
    :record => {
      state = model.parents.size
      expect tree.record(content(state)) == id(state)
      model.parents.push(here)
      model.kept.push(state)
      model.visits.push(state)
    }
    :undo => expect tree.undo() == model.visit(model.parent(here))
    :redo => expect tree.redo() == model.visit(model.last_visited_child(here))
    :earlier => expect tree.earlier() == model.visit(model.kept.filter(n => n < here).max())
    :later => expect tree.later() == model.visit(model.kept.filter(n => n > here).min())
    :go_to(choice) => {
      state = model.pick(choice)
      if model.visit(state) {
        tree.go_to(id(state))
      } else {
        expect tree.go_to(id(state)) fails undotree.UnknownId { id: id(state) }
      }
    }
    :set_bookmark(name) => {
      expect tree.set_bookmark(name.name)?.number == model.bookmarks.put(name, here)
    }
    :set_bookmark_at(name, choice) => {
      state = model.pick(choice)
      if model.kept.has(state) {
        expect tree.set_bookmark_at(name.name, id(state))?.number
          == model.bookmarks.put(name, state)
      } else {
        expect tree.set_bookmark_at(name.name, id(state)) fails undotree.UnknownId { .. }
      }
    }
    :remove_bookmark(name) => {
      expect tree.remove_bookmark(name.name)?.number == model.bookmarks.swap_remove(name)
    }
    :go_to_bookmark(name) => if model.visit(model.bookmarks.get(name)) {
      tree.go_to_bookmark(name.name)
    } else {
      expect tree.go_to_bookmark(name.name) fails undotree.UnknownBookmark { .. }
    }
    :prune(choice) => {
      top = model.pick(choice)
      if model.kept.has(top) {
        doomed = model.branch(top)
        expect_pruning(edit model, doomed, () => tree.prune(id(top)))
      } else {
        expect tree.prune(id(top)) fails undotree.UnknownId { .. }
      }
    }
    :prune_outside(choice) => {
      top = model.pick(choice)
      if model.kept.has(top) {
        doomed = model.kept.filter(state => not model.line(state).has(top))
        expect_pruning(edit model, doomed, () => tree.prune_outside(id(top)))
      } else {
        expect tree.prune_outside(id(top)) fails undotree.UnknownId { .. }
      }
    }
    :prune_abandoned => {
      tips = model.redo_path() + model.bookmarks.values() + [here] + model.kept.last_items(1)
      doomed = model.kept.filter(state => not tips.any(tip => model.line(tip).has(state)))
      expect_pruning(edit model, doomed, () => tree.prune_abandoned())
    }
    // The limit is anything from -1 to one more than the tree's size.
    :trim(choice) => {
      limit = model.kept.size + 1 - Int(choice) % (model.kept.size + 3)
      turns = model.trimmed(limit)
      if turns.flat_map(state => model.names_on([state])).first() is some(name) {
        expect tree.trim(limit) fails Protected.bookmark(name)
      } else {
        expect_pruning(edit model, turns.sorted(), () => tree.trim(limit))
      }
    }
    // The model doesn't change, since no later call should be able to tell.
    :reopen => {
      bytes = save(tree)
      tree = restore(bytes)
      expect save(tree) == bytes
      own_bytes = model.kept.sum(state => content(state).size)
        + model.bookmarks.keys().sum(name => name.name.size)
      expect bytes.size - own_bytes <= 64 * model.kept.size + 32 * model.bookmarks.size + 256
    }
  }
}

fn compare(tree: UndoTree<Text>, model: Model) {
  here = model.current()
  expect tree.current == id(here) and tree.state() == content(here)
  expect numbers(tree.ids()) == model.kept and tree.size() == model.kept.size
  expect tree.root().number == model.kept.min() and tree.newest().number == model.kept.max()
  expect tree.can_undo() == (model.parent(here) is not none)
  expect tree.can_redo() == not model.children(here).is_empty()
  expect numbers(tree.undo_path()) == model.line(here)[1..].filter(state => model.kept.has(state))
  expect numbers(tree.redo_path()) == model.redo_path()
  expect tree.bookmarks().map(mark => (mark.name, mark.id.number))
    == model.bookmarks.map((name, state) => ("{name.name}", state)).sorted()

  for state in 0..=model.parents.size {
    expect tree.has(id(state)) == model.kept.has(state)
    expect tree.get(id(state)) == if model.kept.has(state) { some(content(state)) } else { none }
    expect tree.parent(id(state))?.number == model.parent(state)
    expect numbers(tree.children(id(state))) == model.children(state)
    expect numbers(tree.branch(id(state))) == model.branch(state)
  }

  for state in model.kept {
    route = tree.route(id(here), id(state))
    from_here = model.line(here)
    from_there = model.line(state)
    expect numbers(route.up) == from_here.filter(n => not from_there.has(n))
    expect route.ancestor.number == from_here.first_where(n => from_there.has(n))
    expect numbers(route.down) == from_there.filter(n => not from_here.has(n)).reversed()
  }
}

// Reads the rows as a person would, and expects to find the model's tree in them.
fn compare_rows(rows: [undotree.Row], model: Model) {
  expect rows.map(row => row.id.number).sorted() == model.kept
  for at, row in rows {
    state = row.id.number
    parents_lane = if row.starts_side_branch { row.lane - 1 } else { row.lane }
    above = rows[..at].last_where(other => other.lane <= parents_lane)
    expect above?.id.number == model.parent(state) and (above?.lane else 0) == parents_lane
    expect row.depth == model.line(state).count(other => model.kept.has(other)) - 1
    expect 1 << row.lane <= rows.size
    expect row.bookmarks == model.names_on([state])
  }
}

fn compare_drawing(tree: UndoTree<Text>, model: Model) {
  picture = model.picture(model.kept[0], "", false)
  expect tree.rows().map(row => row.id.number) == picture.map(((state, _)) => state)
  lines = picture.map(((state, margin)) => {
    circle = if state == model.current() { "●" } else { "○" }
    names = model.names_on([state]).map(name => " [{name}]").join("")
    "{margin}{circle} #{state} {content(state)}{names}"
  })

  expect tree.draw(state => state) == lines.join("\n")
}

fn run(steps: [Step]) {
  var tree = UndoTree<Text>.new(content(0)), model = Model {}
  for step in steps {
    take_step(edit tree, edit model, step)
    compare(tree, model)
    compare_rows(tree.rows(), model)
    compare_drawing(tree, model)
  }
}

// The model is too slow for hundreds of records in a row. The sessions below are longer.
type Session = List<Step> where it.size <= 100

test "it agrees with the model" (steps: Session) { run(steps) }

// Generated lists are short and seldom record, so these steps are weighted to grow a bushy tree.
fn random_step(edit rng: random.Rng) -> Step {
  choice = u8(rng.below(256))
  name = Name.all[rng.below(3)]
  match rng.below(100) {
    0..=27 => :record
    28..=45 => :undo
    46..=60 => :redo
    61..=65 => :earlier
    66..=70 => :later
    71..=82 => :go_to(choice)
    83..=84 => :set_bookmark(name)
    85..=86 => :set_bookmark_at(name, choice)
    87..=89 => :remove_bookmark(name)
    90..=92 => :go_to_bookmark(name)
    93..=94 => :prune_outside(choice)
    95 => :prune_abandoned
    else => :prune(choice)
  }
}

test "it agrees with the model over long sessions" {
  set_time_limit(120s)
  var rng = random.new(each(0..30))
  run(List.filled_by(200, _ => random_step(edit rng)))
}

test "it agrees with the model over long sessions that are often reopened" {
  set_time_limit(120s)
  var rng = random.new(each(30..45))
  run(List.filled_by(200, _ => if rng.below(4) == 0 { :reopen } else { random_step(edit rng) }))
}

// Most of these trims take a few states at most, so that the tree can grow between them.
test "it agrees with the model over long sessions that are often trimmed" {
  set_time_limit(120s)
  var rng = random.new(each(45..75))
  run(List.filled_by(200, _ => match rng.below(100) {
    0..=7 => :trim(u8(rng.below(5)))
    8 => :trim(u8(rng.below(256)))
    9..=11 => :reopen
    else => random_step(edit rng)
  }))
}

test "it agrees with the model on every trim of every tree of six states" {
  set_time_limit(120s)
  var grown = UndoTree<Text>.new(content(0)), grown_model = Model {}
  for state in 1..6 {
    for step in [Step.go_to(u8(each(0..state))), :record] {
      take_step(edit grown, edit grown_model, step)
    }
  }

  for current in 0..6 {
    for choice in 0..9 {
      var tree = copy grown, model = copy grown_model
      for step in [Step.go_to(u8(current)), :trim(u8(choice))] {
        take_step(edit tree, edit model, step)
      }

      compare(tree, model)
    }
  }
}

// The sessions above seldom have several bookmarks in the way of one trim.
test "it agrees with the model on ever deeper trims of a tree with several bookmarks" {
  var rng = random.new(each(0..100)), tree = UndoTree<Text>.new(content(0)), model = Model {}
  size = 2 + rng.below(40)
  var steps = List<Step>()
  for state in 1..size { steps.extend([:go_to(u8(rng.below(state))), :record]) }
  for name in Name.all { steps.push(:set_bookmark_at(name, u8(rng.below(size)))) }
  steps.push(:go_to(u8(rng.below(size))))
  for choice in 2..size by 5 { steps.push(:trim(u8(choice))) }

  for step in steps { take_step(edit tree, edit model, step) }
  compare(tree, model)
}

// Only a fork with three or more branches shows which one redo falls back on, and the sessions
// above seldom make one and then prune it.
test "it agrees with the model as a wide fork's branches are visited and then pruned" {
  var rng = random.new(each(0..30)), steps = List<Step>(), tops = List<u8>()
  reopens = each(false, true)
  for top in 1..16 by 3 {
    steps.extend([:record, :record, :undo, :record, :go_to(0)])
    tops.push(u8(top))
  }

  rng.shuffle(edit tops)
  for top in tops {
    for _ in 0..rng.below(6) { steps.push(:go_to(u8(rng.below(16)))) }
    if reopens { steps.push(:reopen) }
    steps.extend([:go_to(0), :prune(top)])
  }

  run(steps)
}
