#!/bin/sh
# Copies README.md's track builder into another package, as a caller would, and tests it there.
set -e
. test/lib/caller.sh

example 2 > src/main.stet
cat > src/main.tests <<'END'
import museum/firsttouch { OutOfHandles }

const limits =
  Limits { half_size: 4096, live_limit: 1024, largest_object: 16, root_count: 1, handle_count: 2 }

test "a builder that runs out of handles leaves just mine, and works once I release it" {
  var heap = CopyingHeap(limits)
  menu = heap.hold(heap.allocate([], [1]))
  expect build_track(edit heap, name: 7, seconds: 90) fails OutOfHandles {}
  expect heap.report().handles_in_use == 1 and heap.word(heap.read(menu), 0) == 1

  heap.release(menu)
  track = build_track(edit heap, name: 7, seconds: 90)
  expect heap.word(try heap.link(track, 0), 0) == 7 and heap.word(try heap.link(track, 1), 0) == 90
  expect heap.report().handles_in_use == 0
}

test "a track that's too large leaves no handle in use" {
  var heap = CopyingHeap(Limits { ..limits, largest_object: 2 })
  expect build_track(edit heap, name: 7, seconds: 90) fails :too_large
  expect heap.report().handles_in_use == 0
}
END
stet test
