#!/bin/sh
# Callers copy the README's example, so this builds it as it's written, and then tries its `boot`.
set -eu
mkdir -p tmp/readme

example() { sed -n '/^```stet$/,/^```$/p' README.md | sed '/^```/d; s|balloon/warmheap|warmheap|'; }

# Builds and runs the program that's piped in, and saves what it prints.
run() {
  cat > tmp/readme/main.stet
  stet build tmp/readme/main.stet --dev -o tmp/readme/main
  tmp/readme/main > tmp/readme/printed
}

with_main() {
  example | sed '/^fn main/,$d'
  cat
}

# It prints what its comments say.
example | run
example | sed -n 's|.*  // boot |boot |p' | diff - tmp/readme/printed

with_main <<'END' | run
fn main() {
  var heap = boot(Memory.new(4096))
  for _ in 1..300 { heap = boot(heap.reset()) }
}
END
tail -n 1 tmp/readme/printed | grep -x 'boot 300 kept 2 blocks'

# Whatever other firmware left, and wherever a reset or a flipped bit comes, it boots. A boot that
# failed would fail again each time, as the memory stays as it was.
with_main <<'END' | run
fn main() {
  for name in ["calibration", "boots", "pictures"] {
    for size in 0..=192 by 16 {
      for step in 0..256 {
        var earlier = WarmHeap.new(256)
        _ = earlier.allocate(name, 2, List.filled(size, u8(0xff)))
        var memory = earlier.reset()
        memory.interrupt_after(step)
        memory = boot(memory).reset()
        memory = boot(memory).reset()
        memory.flip_bit(step, 0)
        _ = boot(memory)
      }
    }
  }
}
END
