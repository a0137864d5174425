import system { FakeLog, FakeStdout }

test "the losing scenario is only discarded once its bookmark is gone" {
  var stdout = FakeStdout.new()
  code = with Console = edit stdout, Log = FakeLog.new() { main() }
  expect code == 0
  expect stdout.out.utf8_lossy() == """
    ○ #0 today, saving 900
    ├─○ #1 buy a car, saving 500
    │ ○ #2 move to the suburbs, saving 750 [driving]
    ○ #3 buy a bike, saving 870
    ● #4 move downtown, saving 670
    To switch: undo [#4, #3] back to #0, then redo [#1, #2]
    Can't discard #1: pruning would remove the state bookmarked as "driving"
    Discarded #1: buy a car
    Discarded #2: move to the suburbs
    ○ #0 today, saving 900
    ○ #3 buy a bike, saving 870
    ● #4 move downtown, saving 670

    """
}
