import system { FakeLog, FakeStdout }

test "the worn heater is noticed on day 6, and the sticking relay on day 9" {
  var stdout = FakeStdout.new()
  code = with Console = edit stdout, Log = FakeLog.new() { main() }
  expect code == 0

  output = stdout.out.utf8_lossy()
  days = output.split_text("Day ").list()
  expect days.find_where(day => day.contains("! sluggish on upward")) == 6
  expect days.find_where(day => day.contains("! hunting")) == 9
  expect output.ends_with("  settling time: 83 min at first, 83 min lately\n")
}
