import system { FakeLog, FakeStdout }

test "the demo shows a deleted record that a move brings back" {
  set_time_limit(120s)
  var stdout = FakeStdout.new()
  code = with Console = edit stdout, Log = FakeLog.new() { main() }
  printed = stdout.out.utf8_lossy()
  expect code == 0

  // Plain lines have an example with a swap and one with a move, and records have one with a move.
  expect printed.count("Silent damage: delete + move, same item") == 3
  expect printed.ends_with(
    "| note = itemC1   |                 | note = itemA1   | note = itemA1\n"
  )
}
