#!/bin/sh
# Callers copy the README's examples, so this builds each as it's written, and then tries its `boot`.
set -eu
mkdir -p tmp/readme

# Prints the example that has this number.
example() {
  awk -v wanted="$1" '/^```/ { inside = $0 == "```stet" && ++count == wanted; next } inside' README.md |
    sed 's|balloon/warmheap|warmheap|'
}

# Builds and runs the program that's piped in, and saves what it prints.
run() {
  cat > tmp/readme/main.stet
  stet build tmp/readme/main.stet --dev -o tmp/readme/main
  tmp/readme/main > tmp/readme/printed
}

with_main() {
  example "$1" | sed '/^fn main/,$d'
  cat
}

# Each prints what its comments say.
for number in 1 2; do
  example $number | run
  example $number | sed -n 's|.*boot(.*  // ||p' | diff - tmp/readme/printed
done

with_main 1 <<'END' | run
fn main() {
  var heap = boot(Memory.new(4096))
  for _ in 1..300 { heap = boot(heap.reset()) }
}
END
tail -n 1 tmp/readme/printed | grep -x 'boot 300 kept 2 blocks'

# Whatever other firmware left, and wherever a reset or a flipped bit comes, it boots. A boot that
# failed would fail again each time, as the memory stays as it was.
with_main 1 <<'END' | run
fn main() {
  for name in ["calibration", "boots", "pictures"] {
    for size in 0..=192 by 16 {
      for step in 0..256 {
        var earlier = WarmHeap.new(256)
        _ = earlier.allocate(name, 2, List.filled(size, u8(0xff)))
        var memory = earlier.reset()
        memory.interrupt_after(step)
        memory = boot(memory).reset()
        memory = boot(memory).reset()
        memory.flip_bit(step, 0)
        _ = boot(memory)
      }
    }
  }
}
END

# Wherever a reset comes in the conversion, the next boot has the calibration and the track. The
# pictures fill the memory until the claim period ends.
with_main 2 <<'END' | run
fn main() {
  for step in 0..256 {
    var earlier = WarmHeap.new(256)
    calibration = earlier.allocate("calibration", 1, [3])
    _ = earlier.allocate("track", 1, "12 km", [calibration])
    _ = earlier.allocate("pictures", 1, [u8(7); 32])
    var memory = earlier.reset()
    memory.interrupt_after(step)
    memory = boot(memory).reset()
    Console.print("after the reset")
    _ = boot(memory)
  }
}
END
test "$(grep -A 1 -x 'after the reset' tmp/readme/printed | grep -c -x '300 Pa, 12 km')" = 256

# With both versions there, it keeps the one that the track depends on, wherever a reset comes.
# The first boot's memory has halted, so only the next two boots count.
expect_with_both_versions() {
  with_main 2 <<END | run
fn main() {
  for step in 0..256 {
    var earlier = WarmHeap.new(1024)
    versions = [
      earlier.allocate("calibration", 1, [3]),
      earlier.allocate("calibration", 2, u16(900).le_bytes()),
    ]

    _ = earlier.allocate("track", 1, "12 km", versions[$1])
    var memory = earlier.reset()
    memory.interrupt_after(step)
    memory = boot(memory).reset()
    Console.print("after the reset")
    _ = boot(boot(memory).reset())
  }
}
END
  test "$(grep -A 2 -x 'after the reset' tmp/readme/printed | grep -c -x "$2")" = 512
}

expect_with_both_versions 0..1 '300 Pa, 12 km'
expect_with_both_versions 1..2 '900 Pa, 12 km'
expect_with_both_versions 0..2 '900 Pa, 12 km'
