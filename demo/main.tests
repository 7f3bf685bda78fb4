import system { FakeLog, FakeStdout }

test "each restart of the flight has what it should" {
  var stdout = FakeStdout.new()
  code = with Console = edit stdout, Log = FakeLog.new() { main() }
  expect code == 0
  printed = stdout.out.utf8_lossy()
  expect printed.lines().filter_map(line => line.strip_prefix("  now: ")) == [
    "factory, 00 km, 00 pictures",
    "+3.2 hPa, 12 km, 40 pictures",
    "+3.2 hPa, 12 km, 00 pictures",
    "+3.2 hPa, 12 km, 00 pictures",
    "320 Pa, 12 km, 00 pictures",
    "320 Pa, 12 km, 00 pictures",
  ]

  expect printed.contains("damaged: camera, at byte 272\n")
  expect printed.contains("kept: calibration v1, track v1, camera v1\n  repaired: calibration v1\n")
  expect printed.contains("kept: calibration v1, track v1, camera v1\n  converted: calibration")
  expect printed.contains("kept: calibration v2, track v1, camera v1\n  now: ")
}

test "with both versions there, the new firmware keeps the one that the track depends on" {
  var heap = WarmHeap.new(1024)
  version_1 = heap.allocate("calibration", 1, "+3.0 hPa")
  version_2 = heap.allocate("calibration", 2, "900 Pa")
  (needed, expected) = each((version_1, "300 Pa"), (version_2, "900 Pa"))
  _ = heap.allocate("track", 1, "12 km", [needed])
  for _ in 0..2 {
    flight = with Console = FakeStdout.new() { boot(heap.reset(), calibration_version: 2) }
    expect flight.heap.contents(flight.calibration).utf8_lossy() == expected
    expect flight.heap.contents(flight.track).utf8_lossy() == "12 km"
    heap = flight.heap
  }

  expect WarmHeap.recover(heap.reset()).reclaim("calibration", 1) fails :outdated(2)
}
