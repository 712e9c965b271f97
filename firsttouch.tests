import sim
import tasks

const small = Limits { half_size: 120, live_limit: 60, largest_object: 6, root_count: 3 }

// Allocates garbage until a cycle has just begun, so that nothing reachable has been copied.
fn CopyingHeap.run_until_flip(edit self) {
  before = @halves.to_start
  while @halves.to_start == before { _ = @allocate([], []) }
}

test "an object holds what it was given, and what's written to it" {
  var heap = CopyingHeap(small)
  expect heap.root(0) is none
  leaf = heap.allocate([], [7])
  pair = heap.allocate([none, leaf], [1, 0xffff_ffff])
  expect heap.link_count(pair) == 2 and heap.word_count(pair) == 2
  expect heap.link(pair, 0) is none and heap.word(try heap.link(pair, 1), 0) == 7

  heap.set_word(pair, 0, 5)
  heap.set_link(pair, 0, pair)
  heap.set_link(pair, 1, none)
  expect heap.word(pair, 0) == 5 and heap.word(pair, 1) == 0xffff_ffff
  expect heap.link(pair, 0) == pair and heap.link(pair, 1) is none
}

test "a blank object is blank, even in memory that has been used" {
  var heap = CopyingHeap(small)
  for _ in 0..100 {
    object = heap.allocate_blank(link_count: 1, word_count: 1)
    expect heap.link(object, 0) is none and heap.word(object, 0) == 0
    _ = heap.allocate([object], [9, 9])
  }
}

test "two links to one object are equal, though only one has been updated" {
  var heap = CopyingHeap(small)
  track = heap.allocate([], [7])
  heap.set_root(0, track)
  heap.set_root(1, heap.allocate([track], []))
  heap.run_until_flip()

  direct = heap.root(0)
  menu = try heap.root(1)
  expect heap.halves.is_in_from_space(heap.halves.memory[menu.address + 1])
  expect heap.link(menu, 0) == direct and direct != menu
}

test "what a new object links to survives, though no root leads to it" {
  var heap = CopyingHeap(small)
  for n in 0..200 {
    leaf = heap.allocate([], [u32(n)])
    holder = heap.allocate([leaf], [])
    expect heap.word(try heap.link(holder, 0), 0) == n
  }
}

test "an object that's too large is refused, and nothing changes" {
  var heap = CopyingHeap(small)
  object = heap.allocate_blank(2, 3)
  expect heap.allocate_blank(3, 3) fails :too_large
  expect heap.allocate_blank(1 << 56, 1 << 56) fails :too_large
  expect heap.allocate([object], [1, 2, 3, 4, 5]) fails :too_large
  expect heap.word(object, 2) == 0 and heap.halves.gap() == 114
  expect "{Refusal.too_large}".contains("largest_object")
}

test "the report names the first of the longest calls" {
  var heap = CopyingHeap(small)
  _ = heap.root(0)
  expect heap.report()
    == Report { longest_call: none, step_bound: 54, cycles_started: 0, most_copied: 0 }

  heap.set_root(0, heap.allocate_blank(0, 5))
  heap.run_until_flip()
  expect heap.report().longest_call == Call { kind: :allocate, steps: 6 }

  // Reading the root now copies all six words.
  _ = heap.root(0)
  expect heap.report() == Report {
    longest_call: Call { kind: :root, steps: 7 },
    step_bound: 54,
    cycles_started: 1,
    most_copied: 7,
  }

  // The scan visits three roots and two headers, and then the new object takes two words.
  _ = heap.allocate([], [1])
  expect heap.report().longest_call == Call { kind: :root, steps: 7 }
}

test "reading a link can be the longest call" {
  var heap = CopyingHeap(small)
  heap.set_root(0, heap.allocate([heap.allocate_blank(0, 5)], []))
  heap.run_until_flip()
  _ = heap.link(try heap.root(0), 0)
  expect heap.report().longest_call == Call { kind: :link, steps: 7 }
}

type Mistake =
  | read_expired
  | write_expired
  | store_expired
  | allocate_with_expired
  | compare_expired
  | link_past_end
  | link_before_start
  | word_past_end
  | word_before_start
  | root_past_end
  | root_before_start

fn make_mistake(mistake: Mistake?) {
  var heap = CopyingHeap(small)
  stale = heap.allocate_blank(1, 1)
  fresh = heap.allocate_blank(1, 1)
  match mistake else return {
    :read_expired => _ = heap.link(stale, 0)
    :write_expired => heap.set_word(stale, 0, 1)
    :store_expired => heap.set_root(0, stale)
    :allocate_with_expired => _ = heap.allocate([stale], [])
    :compare_expired => if stale == fresh { heap.set_root(0, none) }
    :link_past_end => _ = heap.link(fresh, 1)
    :link_before_start => heap.set_link(fresh, -1, none)
    :word_past_end => heap.set_word(fresh, 1, 0)
    :word_before_start => _ = heap.word(fresh, -1)
    :root_past_end => heap.set_root(3, none)
    :root_before_start => _ = heap.root(-1)
  }
}

test "an expired Ref or a bad index panics" {
  make_mistake(none)
  sim.allow_panics(1)
  mistake = each(Mistake.all)
  expect tasks.isolated(() => make_mistake(mistake)) fails tasks.StopReport { .. }
}
