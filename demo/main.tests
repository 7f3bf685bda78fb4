import system { FakeLog, FakeStdout }

test "each restart of the flight has what it should" {
  var stdout = FakeStdout.new()
  code = with Console = edit stdout, Log = FakeLog.new() { main() }
  expect code == 0
  printed = stdout.out.utf8_lossy()
  expect printed.lines().filter_map(line => line.strip_prefix("  now: ")) == [
    "factory, 00 km, 00 pictures",
    "+3.2 hPa, 12 km, 40 pictures",
    "+3.2 hPa, 12 km, 00 pictures",
    "factory, 00 km, 00 pictures",
  ]

  expect printed.contains("damaged: camera, at byte 160\n")
  expect printed.contains("outdated: calibration v1\n  orphaned: track v1\n")
}
