import system { FakeLog, FakeStdout }

test "each restart of the flight has what it should" {
  var stdout = FakeStdout.new()
  code = with Console = edit stdout, Log = FakeLog.new() { main() }
  expect code == 0
  printed = stdout.out.utf8_lossy()
  expect printed.lines().filter_map(line => line.strip_prefix("  now: ")) == [
    "factory, 00 km, 00 pictures",
    "+3.2 hPa, 12 km, 40 pictures",
    "+3.2 hPa, 12 km, 00 pictures",
    "+3.2 hPa, 12 km, 00 pictures",
    "320 Pa, 12 km, 00 pictures",
    "320 Pa, 12 km, 00 pictures",
  ]

  expect printed.contains("damaged: camera, at byte 272\n")
  expect printed.contains("kept: calibration v1, track v1, camera v1\n  repaired: calibration v1\n")
  expect printed.contains("kept: calibration v1, track v1, camera v1\n  converted: calibration")
  expect printed.contains("kept: calibration v2, track v1, camera v1\n  now: ")
}
