// What the tests of the heap's public calls share.
import sim
import tasks
import ./firsttouch { CopyingHeap, Handle, Limits, Ref, halves_of }

// These are the limits of README.md's first example.
pub const usual = Limits { half_size: 4096, live_limit: 1024, largest_object: 16, root_count: 1 }

pub fn heap_with(handle_count: Int) -> CopyingHeap { CopyingHeap(Limits { ..usual, handle_count }) }

// A filler is an object of four words that nothing keeps. The default count takes many cycles.
pub fn allocate_fillers(edit heap: CopyingHeap, count: Int = 10_000) {
  for _ in 0..count { _ = heap.allocate([], [1, 2, 3]) }
}

// Allocates objects with these words until a cycle has just begun, so that nothing else has been
// copied. Returns the last of them.
pub fn run_until_flip(edit heap: CopyingHeap, words: [u32] = []) -> Ref {
  before = heap.report().cycles_started
  loop {
    newest = heap.allocate([], words)
    if heap.report().cycles_started > before { return newest }
  }
}

// Allocates, or tries to, until a new cycle has started and ended.
pub fn run_whole_cycle(edit heap: CopyingHeap) {
  before = heap.report().cycles_started
  while heap.report().cycles_started == before or halves_of(heap).is_collecting() {
    _ = heap.allocate([], []) catch :full { continue }
  }
}

// Adds an object to the front of the chain in a handle, or else in root 0. All of its links lead to
// the rest of the chain.
pub fn grow_chain(
  edit heap: CopyingHeap,
  link_count: Int = 1,
  word_count: Int = 0,
  held_in: Handle? = none,
) {
  rest: Ref? = if held_in is some(handle) { heap.read(handle) } else { heap.root(0) }
  front = heap.allocate(List.filled(link_count, rest), List.filled(word_count, u32(0)))
  if held_in is some(handle) { heap.repoint(handle, front) } else { heap.set_root(0, front) }
}

pub fn words_of(heap: CopyingHeap, object: Ref) -> List<u32> {
  List.filled_by(heap.word_count(object), index => heap.word(object, index))
}

// README.md's two cycles' worth of calls, by its formulas.
pub fn most_refusals(limits: Limits) -> Int {
  room = (limits.half_size - limits.live_limit) / 2 - limits.largest_object
  roots = limits.root_count + limits.handle_count
  top_rate = (2 * limits.live_limit + roots).ceil_div(room)
  two_cycles = 2 * (roots + limits.half_size + limits.live_limit)
  1 + two_cycles / (top_rate * limits.largest_object)
}

// The program runs in a task of its own, so it has to make its own heap.
pub fn expect_panic<E: Copy>(program: concurrent fn() -> () fails E) {
  sim.allow_panics(1)
  expect tasks.isolated(program) fails tasks.StopReport { .. }
}
