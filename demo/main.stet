// A budgeting tool that explores rival scenarios, and then throws away the one that lost.
import undotree { Id, Protected, UndoTree }

data Budget { change: Text, monthly_savings: Int }

fn describe(budget: Budget) -> Text { "{budget.change}, saving {budget.monthly_savings}" }

fn consider(edit history: UndoTree<Budget>, change: Str, cost: Int) -> ignorable Id {
  history.record(Budget { change, monthly_savings: history.state().monthly_savings - cost })
}

fn discard(edit history: UndoTree<Budget>, scenario: Id) {
  pruned = history.prune(scenario) catch Protected(reason) {
    Console.print("Can't discard {scenario}: {reason}")
    return
  }

  for each in pruned { Console.print("Discarded {each.id}: {each.state.change}") }
}

fn main() {
  var history = UndoTree<Budget>.new(Budget { change: "today", monthly_savings: 900 })
  car = consider(edit history, "buy a car", 400)
  suburbs = consider(edit history, "move to the suburbs", -250)
  history.set_bookmark("driving")

  // Undoing and then recording starts a second branch, and the first one stays.
  history.undo()
  history.undo()
  consider(edit history, "buy a bike", 30)
  consider(edit history, "move downtown", 200)
  Console.print(history.draw(describe))

  route = history.route(history.current, suburbs)
  Console.print("To switch: undo {route.up} back to {route.ancestor}, then redo {route.down}")

  discard(edit history, car)
  history.remove_bookmark("driving")
  discard(edit history, car)
  Console.print(history.draw(describe))
}
