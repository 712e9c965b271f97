// Tests allocations: those that work, then those that are too large, and then a heap that's full.
import ./helpers {
  allocate_fillers, expect_panic, grow_chain, most_refusals, run_whole_cycle, usual, words_of,
}

test "a blank object is blank, even in memory that has been used" {
  var heap = CopyingHeap(small)
  for _ in 0..100 {
    object = heap.allocate_blank(link_count: 1, word_count: 1)
    expect heap.link(object, 0) is none and heap.word(object, 0) == 0
    _ = heap.allocate([object], [9, 9])
  }
}

test "what a new object links to survives, though no root leads to it" {
  var heap = CopyingHeap(small)
  for n in 0..200 {
    leaf = heap.allocate([], [u32(n)])
    holder = heap.allocate([leaf], [])
    expect heap.word(try heap.link(holder, 0), 0) == n
  }
}

test "the first cycle starts when less than half of the spare words are free" {
  var heap = CopyingHeap(usual)
  allocate_fillers(edit heap, 640)
  before = heap.report()
  expect before.cycles_started == 0 and before.most_copied == 0
  expect before.longest_call == Call { kind: :allocate, steps: 4 }

  allocate_fillers(edit heap, 1)
  after = heap.report()
  expect after.cycles_started == 1 and after.most_copied == 4
  expect after.longest_call == Call { kind: :allocate, steps: 8 }
}

test "between cycles, a larger object is still the longest call, or still refused" {
  var heap = CopyingHeap(small)
  for word_count in 0..6 {
    for _ in 0..2 { _ = heap.allocate_blank(0, word_count) }
    expect heap.report().longest_call == Call { kind: :allocate, steps: 1 + word_count }
  }

  heap.set_root(0, heap.allocate_blank(0, 5))
  run_whole_cycle(edit heap)
  expect (try heap.report().longest_call).steps > 7
  expect heap.allocate_blank(0, 6) fails :too_large
}

// The words are the null link, and the lowest and highest headers of an object that has moved.
test "data that looks like the heap's own marks is left alone" {
  var heap = CopyingHeap(usual)
  words: List<u32> = [2_147_483_647, 2_147_483_648, 4_294_967_295]
  made = heap.allocate([none, none], words)
  heap.set_link(made, 0, made)
  heap.set_root(0, made)
  allocate_fillers(edit heap, 10_000)

  object = try heap.root(0)
  expect words_of(heap, object) == words
  expect heap.link(object, 0) == object and heap.link(object, 1) is none
  expect heap.report().most_copied == 10
}

test "objects of the largest size that a header allows are moved whole" {
  limits = Limits { half_size: 180_000, live_limit: 98_301, largest_object: 32_767, root_count: 1 }
  var heap = CopyingHeap(limits)
  sound = heap.allocate_blank(0, 32_766)
  heap.set_word(sound, 32_765, 7)
  heap.set_root(0, sound)
  menu = heap.allocate_blank(32_766, 0)
  heap.set_link(menu, 32_765, heap.root(0))
  heap.set_root(0, menu)
  for _ in 0..10 { _ = heap.allocate_blank(0, 32_766) }

  expect heap.report().cycles_started >= 4
  expect heap.word(try heap.link(try heap.root(0), 32_765), 32_765) == 7
}

test "a heap with no roots keeps just its newest object" {
  var heap = CopyingHeap(Limits { half_size: 8, live_limit: 2, largest_object: 2, root_count: 0 })
  for n in 0..20 {
    object = heap.allocate([], [u32(n)])
    expect heap.word(object, 0) == n
  }
}

test "an object that's too large is refused, and nothing changes" {
  var heap = CopyingHeap(small)
  object = heap.allocate_blank(2, 3)
  expect heap.allocate_blank(3, 3) fails :too_large
  expect heap.allocate_blank(1 << 56, 1 << 56) fails :too_large
  expect heap.allocate_blank(Int.max_value(), Int.max_value()) fails :too_large
  expect heap.allocate([object], [1, 2, 3, 4, 5]) fails :too_large
  expect heap.word(object, 2) == 0 and heap.halves.gap() == 114
  expect "{Refusal.too_large}".contains("largest_object")
}

test "an object that's too large does no collecting, even during a cycle" {
  var heap = CopyingHeap(usual)
  heap.set_root(0, heap.allocate_blank(0, 15))
  allocate_fillers(edit heap, 636)
  expect heap.report().cycles_started == 0
  newest = heap.allocate([], [7, 8, 9])
  expect heap.report().cycles_started == 1

  for _ in 0..1000 { expect heap.allocate_blank(8, 8) fails :too_large }
  expect heap.word(newest, 0) == 7 and heap.report().most_copied == 4

  _ = heap.root(0)
  report = heap.report()
  expect report.longest_call == Call { kind: :root, steps: 17 } and report.most_copied == 20
}

fn allocate_with_expired_links(link_count: Int, word_count: Int) {
  var heap = CopyingHeap(small)
  expired: Ref? = heap.allocate([], [])
  _ = heap.allocate([], [])
  _ = heap.allocate(List.filled(link_count, expired), List.filled(word_count, u32(0)))
}

test "an object that's too large still has its links checked, unless they alone are too many" {
  expect allocate_with_expired_links(link_count: 6, word_count: 0) fails :too_large
  expect_panic(() => allocate_with_expired_links(link_count: 5, word_count: 1))
}

// Objects that are all links take the most steps to scan, and no read helps with the copying.
test "a cycle ends in time with live data exactly at the limit" {
  spare = each(14..40)
  garbage_size = each(1..=6)
  (root_count, handle_count) = each((1, 0), (50, 0), (1, 49))
  limits = Limits { ..small, half_size: 60 + spare, live_limit: 60, root_count, handle_count }
  var heap = CopyingHeap(limits), live = garbage_size
  for _ in 0..(60 - garbage_size) / 2 - 1 {
    grow_chain(edit heap)
    live += 2
  }

  grow_chain(edit heap, link_count: 60 - live - 1)
  for _ in 0..200 { expect heap.allocate_blank(garbage_size - 1, 0) succeeds }

  report = heap.report()
  expect report.most_copied == 60 and report.cycles_started >= 4
  expect (try report.longest_call).steps <= report.step_bound
}

test "a heap that's filled to the last word can still be read and emptied" {
  var heap = CopyingHeap(small), length = 0
  for _ in 0..200 {
    grow_chain(edit heap) catch :full { continue }
    length += 1
  }

  expect length == 60 and heap.report().most_copied == 120
  expect "{Refusal.full}".contains("live_limit")
  var node = heap.root(0)
  for _ in 0..length { node = heap.link(try node, 0) }
  expect node is none

  heap.set_root(0, none)
  run_whole_cycle(edit heap)
  for _ in 0..30 { expect grow_chain(edit heap) succeeds }
}

// This is the slowest way back. The heap is full of links, and the cycle has already copied the
// head of the list that's dropped, so it goes on to copy the rest. Then the next finds a full limit
// live.
test "a full heap recovers within two cycles' worth of calls, whenever data is dropped" {
  limits = Limits {
    half_size: each(150, 240, 600),
    live_limit: 60,
    largest_object: 2,
    root_count: 2,
  }

  var heap = CopyingHeap(limits)
  for _ in 0..29 { grow_chain(edit heap) }
  heap.set_root(1, heap.root(0))
  while heap.report().most_copied < limits.half_size {
    grow_chain(edit heap) catch :full { continue }
  }

  for _ in 0..each(0..=most_refusals(limits)) { expect grow_chain(edit heap) fails :full }

  heap.set_root(0, none)
  var refusals = 0
  for _ in 0..2 * limits.half_size {
    _ = heap.allocate([none], []) catch :full {
      refusals += 1
      continue
    }
  }

  expect 0 < refusals <= most_refusals(limits)
}

test "a heap that declared no roots and no live data still recovers" {
  limits = Limits { half_size: 8, live_limit: 0, largest_object: 2, root_count: 0 }
  var heap = CopyingHeap(limits), in_a_row = 0
  for _ in 0..100 {
    in_a_row = if heap.allocate([], [7]) succeeds { 0 } else { in_a_row + 1 }
    expect in_a_row < 10
  }
}

// This is how README.md says to call again.
test "a link that's kept in a root outlasts its allocation's refusals" {
  var heap = CopyingHeap(small)
  heap.set_root(1, heap.allocate([], [7]))
  while grow_chain(edit heap) succeeds {}
  for _ in 0..each(1..=most_refusals(small)) {
    expect heap.allocate([heap.root(1)], []) fails :full
  }

  heap.set_root(0, none)
  var track: Ref? = none
  for _ in 0..=most_refusals(small) {
    track = heap.allocate([heap.root(1)], []) catch :full { continue }
    break
  }

  expect heap.word(try heap.link(try track, 0), 0) == 7
}

test "a Ref expires even in an allocation that's refused as full" {
  expect_panic(() => {
    var heap = CopyingHeap(small)
    var list = heap.root(0)
    while grow_chain(edit heap) succeeds { list = heap.root(0) }
    _ = heap.link_count(list else return)
  })
}

test "an allocation that's refused as full still panics at an expired link" {
  expect_panic(() => {
    var heap = CopyingHeap(small)
    for _ in 0..60 { grow_chain(edit heap) }
    list = heap.root(0)
    expect heap.allocate([list], []) fails :full
    _ = heap.allocate([list], []) catch :full { return }
  })
}
