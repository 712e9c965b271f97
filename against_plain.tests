// Makes each call on both the real heap and the plain one, and compares them.
import random
import ./firsttouch {
  Call, CallKind, CopyingHeap, Handle, Limits, OutOfHandles, Ref, halves_of, position_of,
}
import ./halves { Halves, half_bit, null }
import ./header
import ./helpers { most_refusals }
import ./plain { Id, Object, PlainHeap }

type Twins {
  limits: Limits,
  heap: CopyingHeap,
  plain: PlainHeap,

  // Every Ref that the program has been given since its last allocation.
  given: List<Given> = [],

  // The handles that are in use, in the plain heap's order.
  handles: List<Handle> = [],
  most_handles: Int = 0,

  // This is worked out from what each call did to the memory, and not from the heap's own count.
  longest_call: Call? = none,

  // The plain heap's live size when the latest cycle started.
  live_at_flip: Int = 0,
}

// A Ref that the real heap has given, and the same object in the plain one.
data Given { ref: Ref, id: Id }

fn Twins.new(limits: Limits) -> Twins {
  Twins {
    limits,
    heap: CopyingHeap(limits),
    plain: PlainHeap { roots: List<Id?>.filled(limits.root_count, none) },
  }
}

fn Twins.memory(self) -> read Halves { halves_of(@heap) }

fn Twins.receive(edit self, ref: Ref?, id: Id?) -> Given? {
  expect (ref is none) == (id is none)
  received = Given { ref: try ref, id: try id }
  expect is_in_use(@memory(), position_of(received.ref))
  for other in @given {
    expect (other.ref == received.ref) == (other.id == received.id)
  }

  object = @plain.objects[received.id]
  expect @heap.link_count(received.ref) == object.links.size
  expect @heap.word_count(received.ref) == object.words.size
  for index, word in object.words { expect @heap.word(received.ref, index) == word }
  @given.push(received)
  received
}

// Whether a position is in the to-space, and not in its gap.
fn is_in_use(space: Halves, position: u32) -> Bool {
  position < space.gap_start or space.gap_end <= position < space.to.size
}

// Makes a read. One that copies an object takes a step for each word, and one to mend its link.
fn Twins.measure_read(edit self, kind: CallKind, read_from: fn(edit CopyingHeap) -> Ref?) -> Ref? {
  before = @memory().gap_start
  ref = read_from(edit @heap)
  copied = @memory().gap_start - before
  if copied > 0 { @expect_reported(kind, 1 + copied) }
  ref
}

fn Twins.root(edit self, index: Int) -> Given? {
  ref = @measure_read(:root, (edit heap) => heap.root(index))
  @receive(ref, @plain.roots[index])
}

fn Twins.link(edit self, object: Given, index: Int) -> Given? {
  ref = @measure_read(:link, (edit heap) => heap.link(object.ref, index))
  @receive(ref, @plain.objects[object.id].links[index])
}

fn Twins.set_root(edit self, index: Int, target: Given?) {
  @heap.set_root(index, target?.ref)
  @plain.roots[index] = target?.id
}

fn Twins.hold(edit self, object: Given) {
  if @handles.size == @limits.handle_count {
    expect @heap.hold(object.ref) fails OutOfHandles {}
    return
  }

  @handles.push(@heap.hold(object.ref))
  @plain.handles.push(object.id)
  @most_handles = max(@most_handles, @handles.size)
}

fn Twins.read(edit self, index: Int) -> Given? {
  handle = @handles[index]
  ref = @measure_read(:handle, (edit heap) => heap.read(handle))
  @receive(ref, @plain.handles[index])
}

fn Twins.repoint(edit self, index: Int, object: Given) {
  @heap.repoint(@handles[index], object.ref)
  @plain.handles[index] = object.id
}

fn Twins.release(edit self, index: Int) {
  @heap.release(@handles.remove(index))
  _ = @plain.handles.remove(index)
}

fn Twins.release_all(edit self) {
  expect @heap.release_all() == @plain.handles.size
  @handles.clear()
  @plain.handles.clear()
}

// Returns none if the heap is full.
fn Twins.allocate(edit self, links: [Given?], words: [u32]) -> Given? {
  @given.clear()
  before = copy @memory()
  cycles = @heap.report().cycles_started
  ref: Ref? = @heap.allocate(links.map(link => link?.ref), words) catch :full { none }
  size = if ref is none { 0 } else { 1 + links.size + words.size }
  has_flipped = @heap.report().cycles_started > cycles
  @expect_reported(:allocate, size + collection_steps(before, @memory(), size, has_flipped))
  if has_flipped {
    @live_at_flip =
      size + @plain.live_size(if ref is none { [] } else { links.map(link => link?.id) })
  }

  expect @memory().copied() <= @live_at_flip
  if ref is none { return none }

  id = @plain.allocate(Object { links: links.map(link => link?.id), words: copy words })
  @receive(ref, id)
}

fn Twins.expect_reported(edit self, kind: CallKind, steps: Int) {
  if steps > (@longest_call?.steps else 0) { @longest_call = Call { kind, steps } }
  expect @heap.report().longest_call == @longest_call
  expect steps <= @heap.report().step_bound
}

// The steps that the collector took in an allocation which added `size` words.
fn collection_steps(before: Halves, after: Halves, size: Int, has_flipped: Bool) -> Int {
  if not has_flipped { return steps_in_cycle(after) - steps_in_cycle(before) }

  // The old cycle ended, and a new one began.
  new_words = before.to.size - before.gap_end + size
  copied = after.from_used - new_words
  whole_cycle = after.roots.links.size + copied + visits(after.from[..copied])
  whole_cycle - steps_in_cycle(before) + after.copied()
}

fn steps_in_cycle(space: Halves) -> Int {
  reached = space.roots.links.size + visits(space.to[..space.next_object])
  reached - space.roots_left - (space.links_end - space.next_link) + space.copied()
}

// Counts the headers and links of some objects.
fn visits(objects: [u32]) -> Int {
  var at = 0, count = 0
  while at < objects.size {
    count += 1 + header.link_count(objects[at])
    at += header.size_of(objects[at])
  }

  count
}

// Compares all that's reachable with the plain heap. It reads the memory directly, since going
// through the barrier would finish the cycle's copying and hide what's left half done.
fn Twins.expect_same_objects(self) {
  space = @memory()
  stale = half_bit
  var addresses = Map<Id, u32>(), pending = List<(u32, Id?)>()
  for index, id in @plain.roots { pending.push((space.roots.get(index), id)) }
  for index, id in @plain.handles {
    pending.push((space.roots.get(space.roots.index_of_handle(@handles[index])), some(id)))
  }

  for object in @given {
    pending.push((space.link_to(position_of(object.ref)), some(object.id)))
  }

  while pending.pop() is some((stored, target)) {
    expect (stored == null) == (target is none)
    id = target else continue

    // This is a position in the to-space, or one in the from-space with the top bit set.
    link = stored ^ space.to_half
    is_moved = link >= stale and header.is_moved(space.from[link - stale])
    address = if is_moved { header.new_position(space.from[link - stale]) } else { link }
    if not space.is_collecting() { expect is_in_use(space, link) }
    if addresses.get(id) is some(known) {
      expect address == known
      continue
    }

    addresses[id] = address
    object = @plain.objects[id]
    words = if address >= stale { space.from[address - stale..] } else { space.to[address..] }
    expect words[0] == header.in_place(object.links.size, object.words.size)
    expect words[1 + object.links.size..object.size()] == object.words
    for index, child in object.links { pending.push((words[1 + index], child)) }
  }

  expect Set.of(addresses.values()).size == addresses.size
  report = @heap.report()
  expect report.handles_in_use == @handles.size and report.most_handles_in_use == @most_handles
}

// Reads or writes something at random.
fn Twins.touch(edit self, edit rng: random.Rng) {
  if rng.chance(0.3) { @touch_handle(edit rng) }
  object = rng.choice(@given)
  target = if rng.chance(0.1) { none } else { rng.choice(@given) }
  if object is some(picked) and rng.chance(0.8) {
    link_count = @plain.objects[picked.id].links.size
    word_count = @plain.objects[picked.id].words.size
    if link_count > 0 and rng.chance(0.8) {
      _ = @link(picked, rng.below(link_count))
    } else if link_count > 1 {
      // The first link is left alone, so that long chains can grow.
      index = 1 + rng.below(link_count - 1)
      @heap.set_link(picked.ref, index, target?.ref)
      @plain.objects[picked.id].links[index] = target?.id
    } else if word_count > 0 {
      (index, value) = (rng.below(word_count), random_word(edit rng))
      @heap.set_word(picked.ref, index, value)
      @plain.objects[picked.id].words[index] = value
    }
  } else {
    _ = @root(rng.below(@plain.roots.size))
  }
}

fn Twins.touch_handle(edit self, edit rng: random.Rng) {
  if rng.chance(0.02) { @release_all() }
  object = rng.choice(@given)
  if @handles.is_empty() or rng.chance(0.3) {
    if object is some(picked) { @hold(picked) }
    return
  }

  index = rng.below(@handles.size)
  match rng.below(4) {
    0 => @release(index)
    1 => if object is some(picked) { @repoint(index, picked) }
    else => _ = @read(index)
  }
}

// Half of the words look like addresses, which the collector has to leave alone.
fn random_word(edit rng: random.Rng) -> u32 {
  if rng.chance(0.5) { u32(rng.below(400)) } else { u32.wrap(rng.next()) }
}

// Allocates a random object, which is either garbage or the new head of a root's chain. If that
// would take live data over `most_live`, it clears a root instead. Returns false if it's refused.
fn Twins.grow(edit self, edit rng: random.Rng, most_live: Int) -> Bool {
  largest = @limits.largest_object
  size = if rng.chance(0.2) { largest } else { 1 + rng.below(largest) }
  root = rng.below(@plain.roots.size)
  var links = List<Given?>(), words = List<u32>()
  for _ in 0..rng.below(size) { links.push(rng.choice(@given)) }
  while 1 + links.size + words.size < size { words.push(random_word(edit rng)) }

  is_kept = not links.is_empty() and rng.chance(0.6)
  if is_kept { links[0] = @root(root) }
  if size + @plain.live_size(links.map(link => link?.id)) > most_live {
    if rng.chance(0.2) { @set_root(root, none) }
    return true
  }

  object = @allocate(links, words) else return false
  if is_kept { @set_root(root, object) }
  true
}

// A third of these have the smallest halves that are allowed, and some have objects that are too
// large to be copied as a block. A third have no handles.
fn random_limits(edit rng: random.Rng) -> Limits {
  largest_object = 1 + rng.below(if rng.chance(0.7) { 8 } else { 48 })
  live_limit = largest_object + rng.below(100)
  spare = 2 * largest_object + 2 + max(0, rng.below(90) - 30)
  (root_count, handle_count) = (1 + rng.below(5), max(0, rng.below(9) - 2))
  Limits { half_size: live_limit + spare, live_limit, largest_object, root_count, handle_count }
}

test "within the limit, the heap acts like the plain one and refuses nothing" (seed: u64) {
  var rng = random.new(seed)
  limits = random_limits(edit rng)
  var twins = Twins(limits)
  touches = 1 + rng.below(8)
  for _ in 0..400 {
    expect twins.grow(edit rng, limits.live_limit)
    for _ in 0..rng.below(touches) { twins.touch(edit rng) }
    twins.expect_same_objects()
  }

  expect twins.heap.report().most_copied <= limits.live_limit
}

test "over the limit, nothing is lost, and the heap recovers when data is dropped" (seed: u64) {
  var rng = random.new(seed)
  limits = random_limits(edit rng)
  var twins = Twins(limits)
  for _ in 0..300 {
    if not twins.grow(edit rng, most_live: Int.max_value()) {
      expect twins.heap.report().most_copied > limits.live_limit
    }

    for _ in 0..rng.below(4) { twins.touch(edit rng) }
    twins.expect_same_objects()
  }

  for root in 0..limits.root_count { twins.set_root(root, none) }
  if rng.chance(0.5) { twins.release_all() }
  while not twins.handles.is_empty() { twins.release(0) }
  twins.given.clear()
  var refusals = 0
  for _ in 0..most_refusals(limits) + 100 {
    refusals += Int(not twins.grow(edit rng, limits.live_limit))
  }

  expect refusals <= most_refusals(limits)

  // Once a whole cycle has been within the limit, nothing is refused. In a tight half, the call
  // that ends one cycle may always start the next, so this counts their starts.
  for root in 0..limits.root_count { twins.set_root(root, none) }
  cycles = twins.heap.report().cycles_started
  while twins.heap.report().cycles_started < cycles + 2 { _ = twins.allocate([], []) }
  for _ in 0..100 { expect twins.grow(edit rng, limits.live_limit) }
  twins.expect_same_objects()
}
