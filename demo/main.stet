// A weather balloon's computer, which resets five times during its flight.

import warmheap { Block, Label, Memory, Report, WarmHeap }

data Flight { heap: WarmHeap, calibration: Block, track: Block, camera: Block }

// What a task does as it starts: it gets its block back, if it can.
fn start_task(edit heap: WarmHeap, name: Str, version: u32) -> Block? {
  block: Block? = heap.reclaim(name, version) catch refusal {
    Console.print("  {name} starts afresh: {refusal}")
    none
  }

  // Any other version has to go now, or the tasks that depended on it would wait for it.
  heap.discard_unclaimed(name)
  block
}

// Version 1 of the calibration is in hectopascals, and version 2 is in pascals.
fn in_pascals(calibration: Str) -> Text {
  offset = calibration.strip_suffix(" hPa")?.to_float() else return "factory"
  "{(offset * 100.0).to_fixed(0)} Pa"
}

// Returns the calibration as version 2. If there's one already, it has to make way, unless the
// track depends on it.
fn convert(edit heap: WarmHeap, version_1: Block, version_2: Block?) -> Block {
  if version_2 is some(block) {
    heap.free(block) catch :needed_by(_) {
      heap.free(version_1) catch :needed_by(_) {}
      return block
    }
  }

  heap.replace(version_1, in_pascals(heap.contents(version_1).utf8_lossy()), version: 2)
  Console.print("  converted: calibration v1 to v2")
  version_1
}

// The same code serves for the first start and for every restart.
fn boot(take memory: Memory, calibration_version: u32) -> Flight {
  var heap = WarmHeap.recover(memory)

  // The new firmware claims both versions, since the track may depend on either.
  old_calibration: Block? = if calibration_version == 2 {
    heap.reclaim("calibration", 1) catch _ { none }
  } else {
    none
  }

  saved_calibration: Block? = if old_calibration is none {
    start_task(edit heap, "calibration", calibration_version)
  } else {
    heap.reclaim("calibration", 2) catch _ { none }
  }

  saved_track = start_task(edit heap, "track", 1)
  saved_camera = start_task(edit heap, "camera", 1)
  print_report(heap.finish_recovery())

  // Blocks are converted or made afterward, since those that nobody claims may have filled the
  // memory.
  calibration = match old_calibration {
    some(block) => convert(edit heap, block, saved_calibration)
    none => saved_calibration
      else heap.allocate("calibration", calibration_version, "factory", with_spare: true)
  }

  track = saved_track else heap.allocate("track", 1, "00 km", [calibration])
  camera = saved_camera else heap.allocate("camera", 1, "00 pictures")

  values = [calibration, track, camera].map(block => heap.contents(block).utf8_lossy())
  Console.print("  now: {values.join(", ")}")
  Flight { heap, calibration, track, camera }
}

fn print_report(report: Report) {
  print_labels("kept", report.kept)
  print_labels("repaired", report.repaired)
  print_labels("outdated", report.outdated)
  print_labels("orphaned", report.orphaned)
  print_labels("unclaimed", report.unclaimed)
  for block in report.damaged {
    Console.print("  damaged: {block.label?.name else "a header"}, at byte {block.address}")
  }
}

fn print_labels(fate: Str, labels: [Label]) {
  if labels.is_empty() { return }
  Console.print("  {fate}: {labels.map(label => "{label.name} v{label.version}").join(", ")}")
}

fn main() {
  Console.print("Launch")
  var flight = boot(Memory.new(1024), calibration_version: 1)
  flight.heap.replace(flight.calibration, "+3.2 hPa")
  flight.heap.write(flight.track, 0, "12")
  flight.heap.seal(flight.track)
  flight.heap.write(flight.camera, 0, "40")
  flight.heap.seal(flight.camera)

  Console.print("A reset, halfway through replacing the calibration")
  flight.heap.interrupt_after(40)
  flight.heap.replace(flight.calibration, "+3.4 hPa")
  flight = boot(flight.heap.reset(), calibration_version: 1)

  Console.print("A reset, after a particle has hit the camera's block")
  var memory = flight.heap.reset()
  memory.flip_bit(memory.bytes.find_bytes("40 pictures") else panic("it was saved"), 2)
  flight = boot(memory, calibration_version: 1)

  Console.print("A reset, after a particle has hit the calibration, which has a spare")
  memory = flight.heap.reset()
  memory.flip_bit(memory.bytes.find_bytes("+3.2 hPa") else panic("it was saved"), 2)
  flight = boot(memory, calibration_version: 1)

  Console.print("A reset into new firmware, which has another format for the calibration")
  flight = boot(flight.heap.reset(), calibration_version: 2)

  Console.print("Another reset, with the new firmware")
  _ = boot(flight.heap.reset(), calibration_version: 2)
}
