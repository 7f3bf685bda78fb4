test "an extent joins the gaps on both sides of it" {
  var space = Space.new()
  space.release(Extent { start: 0, end: 10 })
  space.release(Extent { start: 20, end: 30 })
  expect space.reserve(11) is none
  space.release(Extent { start: 10, end: 20 })
  expect space.reserve(30) == Extent { start: 0, end: 30 }
  expect space.size == 0
}

test "a size that no memory could hold is refused" {
  var space = Space.new()
  space.release(Extent { start: 0, end: 0xffff_ffff })
  expect space.reserve(1 << 32) is none
}

test "an extent can be taken from either end of a gap, if all of it is free" {
  var space = Space.new()
  space.release(Extent { start: 10, end: 40 })
  expect not space.reserve_at(Extent { start: 9, end: 40 })
  expect not space.reserve_at(Extent { start: 10, end: 41 })
  expect space.reserve_at(Extent { start: 10, end: 20 })
  expect space.reserve_at(Extent { start: 30, end: 40 })
  expect space.reserve(10) == Extent { start: 20, end: 30 } and space.size == 0
}

type SmallSize = Int where 1 <= it <= 12
type Step = reserve(SmallSize) | release(u8)

// The plain version has a flag for each byte, and tries every run of free ones.
fn plain_best_fit(is_free: [Bool], size: Int) -> Extent? {
  var runs = List<Extent>(), at = 0
  for run in is_free.chunks_by(flag => flag) {
    if run[0] and run.size >= size { runs.push(Extent { start: at, end: at + run.size }) }
    at += run.size
  }

  best = try runs.min_by(run => (run.size(), run.start))
  Extent { start: best.start, end: best.start + size }
}

test "the free space agrees with a flag for each byte" (steps: List<Step>) {
  var space = Space.new(), is_free = List.filled(40, true), taken = List<Extent>()
  space.release(Extent { start: 0, end: 40 })
  for step in steps {
    match step {
      :reserve(size) => {
        reserved = space.reserve(size)
        expect reserved == plain_best_fit(is_free, size)
        extent = reserved else continue
        is_free[extent.start..extent.end].fill(false)
        taken.push(extent)
      }
      :release(pick) => if not taken.is_empty() {
        extent = taken.remove(Int(pick) % taken.size)
        space.release(extent)
        is_free[extent.start..extent.end].fill(true)
      }
    }

    expect space.size == is_free.count(flag => flag)
  }
}
