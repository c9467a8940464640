import system { FakeLog, FakeStdout }

test "the demo locates each fault" {
  set_time_limit(120s)
  var stdout = FakeStdout.new()
  code = with Console = edit stdout, Log = FakeLog.new() { main() }
  printed = stdout.out.utf8_lossy()
  expect code == 0
  expect printed.contains("tick 1: 480 modules are present, and the tail hears 2083")
  expect printed.contains("is 480 (serial 70723); section 401 damaged")
  expect printed.contains("is 480 (serial 70723); section 401 is given up for noise")
  expect printed.contains("tick 7: 400 modules are present, and the tail is absent")
  expect printed.contains("is 400 (serial 70763); section 401 is silent")
  expect printed.contains("tick 10: 212 modules are present, and the tail is absent")
  expect printed.ends_with("is 212 (serial 70807); section 213 is broken\n")
}
