// Recoveries with many blocks. Each is quick, and would run out of time if it were quadratic.

import warmheap { Block, Label, WarmHeap }
import ./helpers { label, restarted }

const count = 100_000

test "a task can claim each block that it's told to wait for, however many there are" {
  var heap = WarmHeap.new(count * 80)
  pictures = List.filled_by(count, i => heap.allocate("picture {i}", 1, ""))
  _ = heap.allocate("album", 1, "", depends_on: pictures)

  heap = restarted(heap)
  for i in 0..count {
    expect heap.reclaim("album", 1) fails :waiting_for(next) and next.name == "picture {i}"
    _ = heap.reclaim("picture {i}", 1)
  }

  expect heap.reclaim("album", 1) succeeds
}

test "converting a block doesn't go over the lost blocks that have other labels" {
  var heap = WarmHeap.new((2 * count + 2) * 80)
  for i in 0..count { _ = heap.allocate("log {i}", 1, "") }
  needed = heap.allocate("radio", 1, "")
  for i in 0..count { _ = heap.allocate("log {i}", 2, "", depends_on: [needed]) }

  heap = restarted(heap)
  heap.discard_unclaimed("radio")
  for i in 0..count { heap.replace(heap.reclaim("log {i}", 1), "", version: 2) }
  heap = restarted(heap)
  for i in 0..count { expect heap.reclaim("log {i}", 2) succeeds }
}

// How the blocks are related.
type Shape = strangers | versions_of_one_name | one_needs_all | all_need_one

fn label_of(shape: Shape, i: Int) -> Label {
  if shape is :versions_of_one_name { label("log", u32(i)) } else { label("log {i}") }
}

fn heap_of(shape: Shape) -> WarmHeap {
  var heap = WarmHeap.new(count * 80), blocks = List<Block>()
  for i in 0..count {
    needed = match shape {
      :one_needs_all if i == count - 1 => count - 1
      :all_need_one => 1
      else => 0
    }

    made = label_of(shape, i)
    blocks.push(heap.allocate(made.name, made.version, "", blocks.first_items(needed)))
  }

  heap
}

test "asking again doesn't go back over the blocks that have been claimed" {
  shape = each(Shape.all)
  var heap = restarted(heap_of(shape))
  last = label_of(shape, count - 1)
  for i in 0..count {
    if shape is :one_needs_all and i < count - 1 {
      expect heap.reclaim(last.name, last.version) fails :waiting_for(_)
    }

    wanted = label_of(shape, i)
    _ = heap.reclaim(wanted.name, wanted.version)
  }

  is_discarding = each(false, true)
  for i in 0..count {
    name = label_of(shape, i).name
    if is_discarding {
      heap.discard_unclaimed(name)
    } else {
      expect heap.reclaim(name, count) fails :missing
    }
  }

  expect heap.finish_recovery().kept.size == count
}
