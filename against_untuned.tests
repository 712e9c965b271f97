// Makes each call on both the real heap and the untuned one, and expects the same answers.
import random
import ./firsttouch { CopyingHeap, Handle, Limits, OutOfHandles, Ref }
import ./untuned { UntunedHeap }

// `handles` has each handle that's in use, as each of the heaps knows it.
type Pair { heap: CopyingHeap, untuned: UntunedHeap, handles: List<(Handle, Int)> = [] }

// One object, as each of the heaps knows it.
data Both { ref: Ref, address: Int }

fn Pair.new(limits: Limits) -> Pair {
  Pair { heap: CopyingHeap(limits), untuned: UntunedHeap(limits) }
}

fn Pair.receive(self, ref: Ref?, address: Int?) -> Both? {
  expect @heap.report() == @untuned.report()
  expect (ref is none) == (address is none)
  object = Both { ref: try ref, address: try address }
  expect @heap.link_count(object.ref) == @untuned.link_count(object.address)
  expect @heap.word_count(object.ref) == @untuned.word_count(object.address)
  for index in 0..@heap.word_count(object.ref) {
    expect @heap.word(object.ref, index) == @untuned.word(object.address, index)
  }

  object
}

// Returns none if the heaps are full.
fn Pair.allocate(edit self, links: [Both?], words: [u32]) -> Both? {
  ref: Ref? = @heap.allocate(links.map(link => link?.ref), words) catch :full { none }
  address: Int? = @untuned.allocate(links.map(link => link?.address), words) catch :full { none }
  @receive(ref, address)
}

fn Pair.allocate_blank(edit self, link_count: Size, word_count: Size) -> Both? {
  ref: Ref? = @heap.allocate_blank(link_count, word_count) catch :full { none }
  (links, words) = (List<Int?>.filled(link_count, none), List.filled(word_count, u32(0)))
  address: Int? = @untuned.allocate(links, words) catch :full { none }
  @receive(ref, address)
}

fn Pair.root(edit self, index: Int) -> Both? { @receive(@heap.root(index), @untuned.root(index)) }

fn Pair.link(edit self, object: Both, index: Int) -> Both? {
  target = @receive(@heap.link(object.ref, index), @untuned.link(object.address, index))
  expect (target?.ref == object.ref) == (target?.address == object.address)
  target
}

fn Pair.set_root(edit self, index: Int, target: Both?) {
  @heap.set_root(index, target?.ref)
  @untuned.set_root(index, target?.address)
}

fn Pair.set_link(edit self, object: Both, index: Int, target: Both?) {
  @heap.set_link(object.ref, index, target?.ref)
  @untuned.set_link(object.address, index, target?.address)
}

fn Pair.set_word(edit self, object: Both, index: Int, value: u32) {
  @heap.set_word(object.ref, index, value)
  @untuned.set_word(object.address, index, value)
}

fn Pair.hold(edit self, object: Both) {
  untuned = @untuned.hold(object.address) catch _ {
    expect @heap.hold(object.ref) fails OutOfHandles {}
    return
  }

  @handles.push((@heap.hold(object.ref), untuned))
}

// Reads a handle at random, and may then repoint it or release it.
fn Pair.use_handle(edit self, edit rng: random.Rng, object: Both?) {
  if @handles.is_empty() { return }
  index = rng.below(@handles.size)
  (handle, untuned) = @handles[index]
  if rng.chance(0.5) {
    _ = @receive(@heap.read(handle), @untuned.read_handle(untuned))
  }

  if rng.chance(0.4) {
    _ = @handles.remove(index)
    @heap.release(handle)
    @untuned.release(untuned)
  } else if rng.chance(0.5) and object is some(target) {
    @heap.repoint(handle, target.ref)
    @untuned.repoint(untuned, target.address)
  }
}

fn Pair.release_all(edit self) {
  expect @heap.release_all() == @untuned.release_all()
  expect @heap.report() == @untuned.report()
  @handles.clear()
}

// Follows a few links at random from a root.
fn Pair.wander(edit self, edit rng: random.Rng, root_count: Int) -> Both? {
  var object = try @root(rng.below(root_count))
  while @heap.link_count(object.ref) > 0 and rng.chance(0.7) {
    object = @link(object, rng.below(@heap.link_count(object.ref))) else break
  }

  object
}

test "random programs get the untuned heap's answers, within the limit and over it" (seed: u64) {
  var rng = random.new(seed)
  largest_object = 1 + rng.below(1 << rng.below(8))
  live_limit = rng.below(20 * largest_object)
  half_size = live_limit + 2 * largest_object + 2 + max(0, rng.below(40 * largest_object) - 20)
  root_count = 1 + rng.below(1 << rng.below(6))
  some_handles = 1 + rng.below(1 << rng.below(6))
  (handle_count, releasing_all) = each((0, 0.05), (some_handles, 0.0), (some_handles, 0.05))
  var pair = Pair(Limits { half_size, live_limit, largest_object, root_count, handle_count })

  // The rarer it is for a root to be cleared, the further the program goes over its limit.
  clearing = rng.float() * rng.float()
  for _ in 0..300 {
    size = 1 + rng.below(if rng.chance(0.5) { min(4, largest_object) } else { largest_object })
    link_count = if rng.chance(0.3) { 0 } else { rng.below(size) }
    object = if rng.chance(0.2) {
      pair.allocate_blank(link_count, size - 1 - link_count)
    } else {
      shared = pair.wander(edit rng, root_count)
      links = List.filled_by(link_count, _ => {
        if rng.chance(0.2) { pair.root(rng.below(root_count)) } else { shared }
      })

      pair.allocate(links, List.filled_by(size - 1 - link_count, _ => u32.wrap(rng.next())))
    }

    if rng.chance(0.5) { pair.set_root(rng.below(root_count), object) }
    if rng.chance(clearing) { pair.set_root(rng.below(root_count), none) }
    if rng.chance(0.3) and object is some(kept) { pair.hold(kept) }
    if rng.chance(0.5) { pair.use_handle(edit rng, object) }
    if rng.chance(releasing_all) { pair.release_all() }
    other = pair.wander(edit rng, root_count) else continue
    (links, words) = (pair.heap.link_count(other.ref), pair.heap.word_count(other.ref))
    if links > 0 { pair.set_link(other, rng.below(links), object) }
    if words > 0 { pair.set_word(other, rng.below(words), u32.wrap(rng.next())) }
  }
}

// With no roots, a refusal's flip starts a cycle that has nothing to do.
test "a chain that outgrows a heap with no roots gets the untuned heap's answers" {
  var pair = Pair(Limits {
    half_size: each(10..40),
    live_limit: each(0, 2),
    largest_object: 3,
    root_count: 0,
  })

  var chain: Both? = none, refusals = 0
  for n in 0..200 {
    chain = pair.allocate([chain], [u32(n)])
    refusals += Int(chain is none)
  }

  expect refusals > 0
}

// This is bench/day's catalog and menus, for one room. test/day.sh runs the whole day.
test "a guide's menus get the untuned heap's answers" {
  limits = Limits { half_size: 17_000, live_limit: 8500, largest_object: 32, root_count: 2 }
  var pair = Pair(limits), rng = random.new(1)
  (room, menu) = (0, 1)
  pair.set_root(room, pair.allocate_blank(20, 0))
  for list in 0..20 {
    tracks = pair.allocate_blank(20, 0)
    pair.set_link(try pair.root(room), list, tracks)
    for place in 0..20 {
      title = pair.allocate([], List.filled_by(4 + rng.below(17), _ => u32.wrap(rng.next())))
      track = pair.allocate([title], [u32(list), u32(place), 0])
      pair.set_link(try pair.link(try pair.root(room), list), place, track)
    }
  }

  for visit in 0..400 {
    list = rng.below(20)
    pair.set_root(menu, pair.allocate_blank(20, 0))
    for place in 0..20 {
      track = pair.link(try pair.link(try pair.root(room), list), place)
      row = pair.allocate([track], [u32(place)])
      pair.set_link(try pair.root(menu), place, row)
    }

    for place in 0..20 {
      track = try pair.link(try pair.link(try pair.root(menu), place), 0)
      expect pair.link(track, 0) is not none
      pair.set_word(track, 2, u32(visit))
    }
  }

  expect pair.heap.report().cycles_started >= 5
}
