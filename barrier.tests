// Tests what a read gives during a cycle.
import ./helpers { expect_panic, run_until_flip, run_whole_cycle }

test "an object's links come before its data" {
  object = Ref { position: 4, shape: header.in_place(links: 2, words: 3), generation: 0 }
  expect object.link_position(0) == 5 and object.word_position(2) == 9
}

test "two links to one object are equal, though only one has been updated" {
  var heap = CopyingHeap(small)
  track = heap.allocate([], [7])
  heap.set_root(0, track)
  heap.set_root(1, heap.allocate([track], []))
  _ = run_until_flip(edit heap)

  direct = heap.root(0)
  menu = try heap.root(1)
  expect heap.halves.is_in_from_space(heap.halves.to[menu.position + 1])
  expect heap.link(menu, 0) == direct and direct != menu
}

test "reading a link can be the longest call" {
  var heap = CopyingHeap(small)
  heap.set_root(0, heap.allocate([heap.allocate_blank(0, 5)], []))
  _ = run_until_flip(edit heap)
  _ = heap.link(try heap.root(0), 0)
  expect heap.report().longest_call == Call { kind: :link, steps: 7 }
}

// The barrier has no mark to trust. It asks the link itself which half it leads to.
test "an old address that the scan has missed isn't given out" {
  expect_panic(() => {
    var heap = CopyingHeap(small)
    heap.set_root(0, heap.allocate([], [7]))
    missed = heap.halves.roots.get(0)
    run_whole_cycle(edit heap)
    heap.halves.roots.set(0, missed)
    _ = heap.root(0)
  })
}
