// Tests reading, writing, the report, and the mistakes that panic. The tests of barrier.stet and
// allocation.stet also use what's declared here.
import ./helpers { expect_panic, run_until_flip, usual }

const small = Limits { half_size: 120, live_limit: 60, largest_object: 6, root_count: 3 }

// Lets the other test files look at a heap's memory.
pub fn halves_of(heap: CopyingHeap) -> read Halves { heap.halves }

pub fn position_of(object: Ref) -> u32 { object.position }

test "an object holds what it was given, and what's written to it" {
  var heap = CopyingHeap(small)
  expect heap.root(0) is none
  leaf = heap.allocate([], [7])
  pair = heap.allocate([none, leaf], [1, 0xffff_ffff])
  expect heap.link_count(pair) == 2 and heap.word_count(pair) == 2
  expect heap.link(pair, 0) is none and heap.word(try heap.link(pair, 1), 0) == 7

  heap.set_word(pair, 0, 5)
  heap.set_link(pair, 0, pair)
  heap.set_link(pair, 1, none)
  expect heap.word(pair, 0) == 5 and heap.word(pair, 1) == 0xffff_ffff
  expect heap.link(pair, 0) == pair and heap.link(pair, 1) is none
}

test "the report names the first of the longest calls" {
  var heap = CopyingHeap(small)
  _ = heap.root(0)
  expect heap.report()
    == Report { longest_call: none, step_bound: 54, cycles_started: 0, most_copied: 0 }

  heap.set_root(0, heap.allocate_blank(0, 5))
  _ = run_until_flip(edit heap)
  expect heap.report().longest_call == Call { kind: :allocate, steps: 6 }

  // Reading the root now copies all six words.
  _ = heap.root(0)
  expect heap.report() == Report {
    longest_call: Call { kind: :root, steps: 7 },
    step_bound: 54,
    cycles_started: 1,
    most_copied: 7,
  }

  // The scan visits three roots and two headers, and then the new object takes two words.
  _ = heap.allocate([], [1])
  expect heap.report().longest_call == Call { kind: :root, steps: 7 }
}

test "limits that are wrong in two ways are refused for their half first" {
  huge = Limits { ..usual, half_size: 2_000_000_000, live_limit: 2_000_000_000 }
  expect CopyingHeap(huge) fails :half_too_small(2_000_000_034)
  expect CopyingHeap(Limits { ..huge, half_size: 2_000_000_034 }) fails :too_much_memory
}

type Mistake =
  | read_expired
  | write_expired
  | store_expired
  | allocate_with_expired
  | compare_expired
  | link_past_end
  | link_before_start
  | word_past_end
  | word_before_start
  | root_past_end
  | read_root_past_end
  | root_before_start

fn make_mistake(mistake: Mistake?, handle_count: WordCount) {
  var heap = CopyingHeap(Limits { ..small, handle_count })
  stale = heap.allocate_blank(1, 1)
  fresh = heap.allocate_blank(1, 1)
  match mistake else return {
    :read_expired => _ = heap.link(stale, 0)
    :write_expired => heap.set_word(stale, 0, 1)
    :store_expired => heap.set_root(0, stale)
    :allocate_with_expired => _ = heap.allocate([stale], [])
    :compare_expired => if stale == fresh { heap.set_root(0, none) }
    :link_past_end => _ = heap.link(fresh, 1)
    :link_before_start => heap.set_link(fresh, -1, none)
    :word_past_end => heap.set_word(fresh, 1, 0)
    :word_before_start => _ = heap.word(fresh, -1)
    :root_past_end => heap.set_root(3, none)
    :read_root_past_end => _ = heap.root(3)
    :root_before_start => _ = heap.root(-1)
  }
}

test "an expired Ref or a bad index panics" {
  handle_count = each(0, 2)
  make_mistake(none, handle_count)
  mistake = each(Mistake.all)
  expect_panic(() => make_mistake(mistake, handle_count))
}

type MixUp =
  | compare
  | link
  | word
  | set_link
  | set_word
  | store
  | allocate
  | link_count
  | word_count

// The two heaps have made as many allocations, and their latest objects have the same address.
fn mix_up_heaps(mix_up: MixUp?) {
  var a = CopyingHeap(small), b = CopyingHeap(small)
  _ = a.allocate_blank(0, 1)
  _ = b.allocate_blank(0, 3)
  (of_a, of_b) = (a.allocate_blank(1, 3), b.allocate_blank(1, 1))
  expect of_a.position == of_b.position
  match mix_up else return {
    :compare => if of_a == of_b { b.set_root(0, none) }
    :link => _ = b.link(of_a, 0)
    :word => _ = b.word(of_a, 0)
    :set_link => b.set_link(of_b, 0, of_a)
    :set_word => b.set_word(of_a, 2, 9)
    :store => b.set_root(0, of_a)
    :allocate => _ = b.allocate([of_a], [])
    :link_count => _ = b.link_count(of_a)
    :word_count => _ = b.word_count(of_a)
  }
}

test "a Ref from another heap panics" {
  mix_up_heaps(none)
  mix_up = each(MixUp.all)
  expect_panic(() => mix_up_heaps(mix_up))
}

// A Ref passes for another heap's if the two counts are ever the same.
test "heaps start their counts far apart, and use all 62 bits" {
  starts = List.filled_by(100, _ => CopyingHeap(small).generation).sorted()
  for index in 1..starts.size { expect starts[index] - starts[index - 1] > 1 << 24 }
  expect starts[0] < 1 << 61 <= starts[99]
}
