#!/bin/sh
# Copies README.md's track builder into another package, as a caller would, and tests it there.
set -e
. test/lib/caller.sh

example builder > src/main.stet
cat > src/main.tests <<'END'
import museum/firsttouch { OutOfHandles }

const limits =
  Limits { half_size: 4096, live_limit: 1024, largest_object: 16, root_count: 1, handle_count: 2 }

test "a builder that runs out of handles leaves just mine, and works once I release it" {
  var heap = CopyingHeap(limits)
  menu = heap.hold(heap.allocate([], [1]))
  expect build_track(edit heap, name: 7, seconds: 90) fails OutOfHandles {}
  expect heap.report().handles_in_use == 1 and heap.word(heap.read(menu), 0) == 1

  heap.release(menu)
  track = build_track(edit heap, name: 7, seconds: 90)
  expect heap.word(try heap.link(track, 0), 0) == 7 and heap.word(try heap.link(track, 1), 0) == 90
  expect heap.report().handles_in_use == 0
}

test "a track that's too large leaves no handle in use" {
  var heap = CopyingHeap(Limits { ..limits, largest_object: 2 })
  expect build_track(edit heap, name: 7, seconds: 90) fails :too_large
  expect heap.report().handles_in_use == 0
}

// Between them, these make it fail at each of its calls that can, and succeed.
test "however the builder ends, the handles in use are the ones that were before" {
  (my_count, spare_count, largest_object) = (each(0..=2), each(0..=2), each(1..=3))
  var heap = CopyingHeap(Limits { ..limits, largest_object, handle_count: my_count + spare_count })
  mine = List.filled_by(my_count, _ => heap.hold(heap.allocate([], [])))

  // The old menus may leave it no room at first.
  if largest_object > 1 and each(false, true) {
    loop {
      menus = heap.allocate([heap.root(old_menus_root)], []) catch :full { break }
      heap.set_root(old_menus_root, menus)
    }
  }

  is_built = build_track(edit heap, name: 7, seconds: 90) succeeds
  expect is_built == (spare_count == 2 and largest_object == 3)
  for handle in mine { heap.release(handle) }
  expect heap.report().handles_in_use == 0
}
END
stet test
