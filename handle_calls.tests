// Tests the calls on handles, as a program that imports the package makes them.
import ./firsttouch { Call, CopyingHeap, Handle, Limits, OutOfHandles, Ref, Report }
import ./helpers {
  allocate_fillers, expect_panic, grow_chain, heap_with, most_refusals, run_until_flip, usual,
  words_of,
}

const refusals_with_one_handle = most_refusals(Limits { ..usual, handle_count: 1 })

// What's live in the tests of garbage: a chain of 60 objects of 16 words, and the newest filler.
const chain_and_filler = 60 * 16 + 4

fn handle_counts(heap: CopyingHeap) -> (Int, Int) {
  report = heap.report()
  (report.handles_in_use, report.most_handles_in_use)
}

test "two held children become a track's links" {
  var heap = heap_with(3)
  title = heap.hold(heap.allocate([], [7]))
  sound = heap.hold(heap.allocate([], [8]))
  allocate_fillers(edit heap)

  track = heap.allocate([heap.read(title), heap.read(sound)], [])
  expect heap.word(try heap.link(track, 0), 0) == 7 and heap.word(try heap.link(track, 1), 0) == 8
  expect heap.link(track, 0) == heap.read(title) and heap.link(track, 1) == heap.read(sound)
  expect handle_counts(heap) == (2, 2)
}

test "a hold fails while all handles are in use, and changes nothing" {
  var heap = heap_with(2)
  object = heap.allocate([], [5])
  (first, second) = (heap.hold(object), heap.hold(object))
  before = heap.report()
  expect heap.hold(object) fails OutOfHandles {}
  expect heap.word(object, 0) == 5 and heap.report() == before
  expect "{OutOfHandles {}}".contains("handle_count")

  heap.release(first)
  expect handle_counts(heap) == (1, 2)
  allocate_fillers(edit heap)
  expect heap.word(heap.read(second), 0) == 5
  expect heap.hold(heap.read(second)) succeeds
}

test "there are no handles unless the limits declare some" {
  var heap = CopyingHeap(usual)
  expect heap.hold(heap.allocate([], [5])) fails OutOfHandles {}
  expect handle_counts(heap) == (0, 0)
}

type HandleCall = hold | read | repoint | release

// Each test of a panic first runs with no call, to show that only the call can be at fault.
fn make_call(edit heap: CopyingHeap, call: HandleCall?, handle: Handle, object: Ref) {
  match call else return {
    :hold => _ = heap.hold(object) catch _ { return }
    :read => _ = heap.read(handle)
    :repoint => heap.repoint(handle, object)
    :release => heap.release(handle)
  }
}

fn use_released(call: HandleCall?, holds_between: Int, is_slot_reused: Bool) {
  var heap = heap_with(1)
  first = heap.hold(heap.allocate([], [1]))
  copies = [first, first]
  heap.release(copies[0])
  object = heap.allocate([], [2])
  for _ in 0..holds_between { heap.release(heap.hold(object)) }
  if is_slot_reused { expect heap.word(heap.read(heap.hold(object)), 0) == 2 }
  make_call(edit heap, call, copies[1], object)
}

test "a released handle panics, however many have been handed out since" {
  (holds_between, is_slot_reused) = (each(0, 100_000), each(true, false))
  use_released(none, holds_between, is_slot_reused)
  call: HandleCall = each(:read, :repoint, :release)
  expect_panic(() => use_released(call, holds_between, is_slot_reused))
}

fn use_in_other_heap(call: HandleCall?, other_count: Int) {
  var heap = heap_with(1), other = heap_with(other_count)
  handle = heap.hold(heap.allocate([], [1]))
  object = other.allocate([], [1])
  for _ in 0..other_count { _ = other.hold(object) }
  make_call(edit other, call, handle, object)
}

test "a handle from another heap panics" {
  other_count = each(0, 1)
  use_in_other_heap(none, other_count)
  call: HandleCall = each(:read, :repoint, :release)
  expect_panic(() => use_in_other_heap(call, other_count))
}

fn use_bad_address(call: HandleCall?, handle_count: Int, is_foreign: Bool) {
  var heap = heap_with(handle_count), other = heap_with(1)
  expired = heap.allocate([], [1])
  handle = heap.hold(expired)
  _ = heap.allocate([], [2])
  _ = other.allocate([], [1])
  foreign = other.allocate([], [2])
  make_call(edit heap, call, handle, if is_foreign { foreign } else { expired })
}

test "an old address or another heap's can't be held, whether or not a handle is free" {
  (handle_count, is_foreign) = (each(1, 2), each(true, false))
  use_bad_address(none, handle_count, is_foreign)
  call: HandleCall = each(:hold, :repoint)
  expect_panic(() => use_bad_address(call, handle_count, is_foreign))
}

test "a handle can be the cursor at the back of a queue" {
  var heap = heap_with(2)
  first = heap.allocate([none], [1])
  (front, back) = (heap.hold(first), heap.hold(first))
  for number in u32(2)..=200 {
    entry = heap.allocate([none], [number])
    heap.set_link(heap.read(back), 0, entry)
    heap.repoint(back, entry)
    allocate_fillers(edit heap, 50)
  }

  var entry = heap.read(front)
  for number in 1..200 {
    expect heap.word(entry, 0) == number
    entry = try heap.link(entry, 0)
  }

  expect heap.word(entry, 0) == 200 and heap.link(entry, 0) is none and entry == heap.read(back)
}

test "a held link outlasts its allocation's refusals" {
  var heap = heap_with(1)
  title = heap.hold(heap.allocate([], [42]))
  while grow_chain(edit heap, word_count: 14) succeeds {}
  expect heap.report().most_copied > 1024

  heap.set_root(0, none)
  var track: Ref? = none
  for _ in 0..=refusals_with_one_handle {
    track = heap.allocate([heap.read(title)], []) catch :full { continue }
    break
  }

  expect heap.word(try heap.link(try track, 0), 0) == 42
}

test "5,000 handles raise the step bound as 5,000 roots would, and keep to it" {
  expect CopyingHeap(usual).report().step_bound == 80
  var heap = heap_with(5000)
  expect heap.report().step_bound == 128

  object = heap.allocate([], [7])
  handles = List.filled_by(5000, _ => heap.hold(object))
  allocate_fillers(edit heap)
  for handle in handles { expect heap.read(handle) == heap.read(handles[0]) }
  expect (try heap.report().longest_call).steps <= 128
}

test "what released handles held is garbage" {
  var heap = heap_with(100)
  handles = List.filled_by(60, _ => heap.hold(heap.allocate_blank(0, 15)))
  for handle in handles { heap.release(handle) }
  for _ in 0..60 { grow_chain(edit heap, word_count: 14) }
  allocate_fillers(edit heap)
  expect heap.report().most_copied <= chain_and_filler and handle_counts(heap) == (0, 60)
}

test "what a repointed handle held is garbage" {
  var heap = heap_with(1)
  for _ in 0..60 { grow_chain(edit heap, word_count: 14) }
  handle = heap.hold(try heap.root(0))
  heap.set_root(0, none)
  heap.repoint(handle, heap.allocate([], []))
  allocate_fillers(edit heap)
  expect heap.report().most_copied == 5
}

test "only a read that moves its object is recorded, and no call on a handle ends an address" {
  var heap = heap_with(2)
  handle = heap.hold(heap.allocate_blank(0, 15))
  newest = run_until_flip(edit heap, words: [7])

  other = heap.hold(newest)
  heap.repoint(other, heap.read(other))
  heap.release(other)
  expect heap.report().longest_call == Call { kind: :allocate, steps: 16 }

  expect heap.read(handle) != newest
  expect heap.report().longest_call == Call { kind: :handle, steps: 17 }
  expect heap.word(newest, 0) == 7 and heap.report().cycles_started == 1
}

test "a root and a handle share one move" {
  var heap = heap_with(1)
  big = heap.allocate_blank(0, 15)
  heap.set_root(0, big)
  handle = heap.hold(big)
  allocate_fillers(edit heap, 636)
  expect heap.report().cycles_started == 0
  allocate_fillers(edit heap, 1)
  expect heap.report().cycles_started == 1

  by_handle = heap.read(handle)
  report = heap.report()
  expect report.longest_call == Call { kind: :handle, steps: 17 } and report.most_copied == 20
  expect heap.root(0) == by_handle and heap.report() == report
}

test "an object isn't copied if its handle is repointed ahead of the scan" {
  var heap = heap_with(1)
  handle = heap.hold(heap.allocate_blank(0, 15))
  allocate_fillers(edit heap, 636)
  expect heap.report().cycles_started == 0
  newest = heap.allocate([], [7, 8, 9])
  expect heap.report().cycles_started == 1

  heap.repoint(handle, newest)
  allocate_fillers(edit heap, 100)
  object = heap.read(handle)
  expect words_of(heap, object) == [7, 8, 9]
  expect heap.report().most_copied == 4 and heap.report().cycles_started == 1
}

fn compare_empty_objects(then_read_root: Bool) {
  limits = Limits { half_size: 6, live_limit: 2, largest_object: 1, root_count: 0, handle_count: 1 }
  var heap = CopyingHeap(limits)
  expect heap.report().step_bound == 8
  handle = heap.hold(heap.allocate([], []))
  for _ in 0..1000 {
    other = heap.allocate([], [])
    expect other != heap.read(handle)
  }

  if then_read_root { _ = heap.root(0) }
}

test "with a handle and no roots, empty objects are told apart, and root 0 isn't the handle's" {
  compare_empty_objects(then_read_root: false)
  expect_panic(() => compare_empty_objects(then_read_root: true))
}

test "a heap draws one random number when it's made, and none for its handles" {
  var heap = heap_with(2)
  handle = heap.hold(heap.allocate([], []))
  allocate_fillers(edit heap)
  heap.repoint(handle, heap.read(handle))
  heap.release(handle)
  _ = heap.release_all()
  expect Random.bytes.calls.size == 1 and Random.below.calls.size == 0
}

fn hold_words(edit heap: CopyingHeap, words: [u32]) -> List<Handle> {
  words.map(word => heap.hold(heap.allocate([], [word])))
}

fn held_words(edit heap: CopyingHeap, handles: [Handle]) -> List<u32> {
  handles.map(handle => heap.word(heap.read(handle), 0))
}

test "after releasing all, every handle can be held again" {
  var heap = heap_with(3)
  _ = hold_words(edit heap, [1, 2, 3])
  expect heap.release_all() == 3
  expect handle_counts(heap) == (0, 3)

  handles = hold_words(edit heap, [4, 5, 6])
  expect hold_words(edit heap, [7]) fails OutOfHandles {}
  allocate_fillers(edit heap)
  expect held_words(edit heap, handles) == [4, 5, 6]
}

fn use_after_release_all(call: HandleCall?, which: Int, holds_between: Int) {
  var heap = heap_with(2)
  handles = List.filled_by(which + 1, _ => heap.hold(heap.allocate([], [1])))
  old_handle = handles[which]
  expect heap.release_all() == handles.size
  for _ in 0..holds_between { _ = heap.hold(heap.allocate([], [2])) }
  make_call(edit heap, call, old_handle, heap.allocate([], [3]))
}

test "a handle from before releasing all panics, whether or not its slot is in use again" {
  (which, holds_between) = (each(0, 1), each(0, 1, 2))
  use_after_release_all(none, which, holds_between)
  call: HandleCall = each(:read, :repoint, :release)
  expect_panic(() => use_after_release_all(call, which, holds_between))
}

test "releasing all gives the number of handles that were in use" {
  var without = CopyingHeap(usual)
  expect without.release_all() == 0

  var heap = heap_with(3)
  object = heap.allocate([], [1])
  handles = List.filled_by(3, _ => heap.hold(object))
  heap.release(handles[1])
  expect heap.release_all() == 2
  expect heap.release_all() == 0
  expect handle_counts(heap) == (0, 3)
}

test "releasing all leaves the roots and the addresses alone, even as a cycle starts" {
  var heap = heap_with(2)
  catalog = heap.allocate([], [7])
  heap.set_root(0, catalog)
  _ = heap.hold(catalog)
  handle = heap.hold(heap.allocate([], [8]))
  cycles = each(0, 1)
  if cycles == 1 { _ = run_until_flip(edit heap, words: [1, 2, 3]) }

  object = heap.read(handle)
  expect heap.release_all() == 2
  expect heap.word(object, 0) == 8 and heap.report().cycles_started == cycles

  again = heap.hold(object)
  allocate_fillers(edit heap)
  expect heap.word(heap.read(again), 0) == 8 and heap.word(try heap.root(0), 0) == 7
}

test "what all the handles held is garbage" {
  var heap = heap_with(4)
  for _ in 0..4 {
    chain = heap.hold(heap.allocate_blank(1, 14))
    for _ in 1..15 { grow_chain(edit heap, word_count: 14, held_in: chain) }
  }

  expect heap.release_all() == 4
  for _ in 0..60 { grow_chain(edit heap, word_count: 14) }
  allocate_fillers(edit heap)
  expect heap.report().most_copied <= chain_and_filler
}

test "a full heap recovers when all its handles are released" {
  var heap = heap_with(1)
  chain = heap.hold(heap.allocate_blank(1, 14))
  loop {
    grow_chain(edit heap, word_count: 14, held_in: chain) catch :full { break }
  }

  expect heap.release_all() == 1
  is_refused = List.filled_by(10_000, _ => allocate_fillers(edit heap, 1) fails :full)
  expect is_refused.count(refused => refused) <= refusals_with_one_handle
    and is_refused.last() == false
}

test "a day of visitors each hand the guide back" {
  var heap = heap_with(2)
  for visitor in u32(1)..=1000 {
    handles = hold_words(edit heap, [visitor, visitor + 1000])
    allocate_fillers(edit heap, 50)
    expect held_words(edit heap, handles) == [visitor, visitor + 1000]
    expect heap.release_all() == 2
  }

  expect handle_counts(heap) == (0, 2)
}

test "releasing all leaves another heap's handles alone" {
  var first = heap_with(1), second = heap_with(1)
  _ = hold_words(edit first, [1])
  handles = hold_words(edit second, [2])
  expect first.release_all() == 1
  expect held_words(edit second, handles) == [2] and handle_counts(second) == (1, 1)
}

test "releasing far more handles than the step bound changes only the report's number in use" {
  var heap = heap_with(5000)
  object = heap.allocate([], [7])
  for _ in 0..5000 { _ = heap.hold(object) }
  before = heap.report()
  expect heap.release_all() == 5000
  expect heap.report() == Report { ..before, handles_in_use: 0 }
}
