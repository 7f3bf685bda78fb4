// A weather balloon's computer, which resets three times during its flight.

import warmheap { Block, Label, Memory, Report, WarmHeap }

data Flight { heap: WarmHeap, calibration: Block, track: Block, camera: Block }

// What a task does as it starts: it gets its block back, or else makes a new one.
fn start_task(edit heap: WarmHeap, label: Label, fresh: [u8], depends_on: [Block] = []) -> Block {
  block = heap.reclaim(label.name, label.version) catch refusal {
    Console.print("  {label.name} starts afresh: {refusal}")
    heap.allocate(label.name, label.version, fresh, depends_on)
  }

  // Any other version has to go now, or the tasks that depended on it would wait for it.
  heap.discard_unclaimed(label.name)
  block
}

// The same code serves for the first start and for every restart.
fn boot(take memory: Memory, calibration_version: u32) -> Flight {
  var heap = WarmHeap.recover(memory)
  calibration_label = Label { name: "calibration", version: calibration_version }
  calibration = start_task(edit heap, calibration_label, "factory")
  track = start_task(edit heap, Label { name: "track", version: 1 }, "00 km", [calibration])
  camera = start_task(edit heap, Label { name: "camera", version: 1 }, "00 pictures")
  print_report(heap.finish_recovery())

  values = [calibration, track, camera].map(block => heap.contents(block).utf8_lossy())
  Console.print("  now: {values.join(", ")}")
  Flight { heap, calibration, track, camera }
}

fn print_report(report: Report) {
  print_labels("kept", report.kept)
  print_labels("outdated", report.outdated)
  print_labels("orphaned", report.orphaned)
  print_labels("unclaimed", report.unclaimed)
  for block in report.damaged {
    Console.print("  damaged: {block.label?.name else "a header"}, at byte {block.address}")
  }
}

fn print_labels(fate: Str, labels: [Label]) {
  if labels.is_empty() { return }
  Console.print("  {fate}: {labels.map(label => "{label.name} v{label.version}").join(", ")}")
}

fn main() {
  Console.print("Launch")
  var flight = boot(Memory.new(1024), calibration_version: 1)
  flight.heap.replace(flight.calibration, "+3.2 hPa")
  flight.heap.write(flight.track, 0, "12")
  flight.heap.seal(flight.track)
  flight.heap.write(flight.camera, 0, "40")
  flight.heap.seal(flight.camera)

  Console.print("A reset, halfway through replacing the calibration")
  flight.heap.interrupt_after(40)
  flight.heap.replace(flight.calibration, "+3.4 hPa")
  flight = boot(flight.heap.reset(), calibration_version: 1)

  Console.print("A reset, after a particle has hit the camera's block")
  var memory = flight.heap.reset()
  memory.flip_bit(memory.bytes.find_bytes("40 pictures") else panic("it was saved"), 2)
  flight = boot(memory, calibration_version: 1)

  Console.print("A reset into new firmware, which has another format for the calibration")
  _ = boot(flight.heap.reset(), calibration_version: 2)
}
