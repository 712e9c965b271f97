import firsttouch { OutOfHandles }
import system { FakeLog, FakeStdout }

test "the guide plays the right tracks on its last visit, 332 cycles later" {
  var stdout = FakeStdout.new()
  code = with Console = edit stdout, Log = FakeLog.new() { main() }
  expect code == 0
  expect stdout.out.utf8_lossy().lines() == [
    "Visit 0: stop 100, menu row 0, 45 s",
    "Visit 0: stop 105, menu row 5, 95 s",
    "Visit 0: stop 110, menu row 10, 145 s",
    "Visit 999: stop 103, menu row 3, 75 s",
    "Visit 999: stop 108, menu row 8, 125 s",
    "Visit 999: stop 101, menu row 1, 55 s",
    "332 cycles, which copied at most 113 words",
    "0 handles in use, and 3 at most",
    "Longest call: allocate, 15 steps of 80 allowed",
  ]
}

const roomy = Limits { half_size: 512, live_limit: 128, largest_object: 16, root_count: 3 }

test "a menu that runs out of handles leaves none in use" {
  var heap = CopyingHeap(Limits { ..roomy, handle_count: 2 })
  expect build_menu(edit heap, gallery: 1) fails OutOfHandles {}
  expect heap.report().handles_in_use == 0
}

// A menu takes three handles, objects of up to four words, and 61 words in all.
test "however a menu ends, the handles in use are the ones that were before" {
  (spare_count, largest_object, half_size) = (each(0..=3), each(2..=4), each(10..=70))
  limits = Limits {
    half_size,
    live_limit: 0,
    largest_object,
    root_count: 0,
    handle_count: 1 + spare_count,
  }

  var heap = CopyingHeap(limits)
  mine = heap.hold(heap.allocate([], [1]))
  _ = build_menu(edit heap, gallery: 1) succeeds
  expect heap.report().handles_in_use == 1 and heap.word(heap.read(mine), 0) == 1
}
