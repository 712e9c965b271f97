// A heap of linked objects that tidies itself a little in each allocation, by Baker's method, so
// that no call takes long.
//
// Objects move. A Ref is valid until the next allocation, so keep what you need for longer in a
// handle or one of the heap's roots, or linked from one, and read it from there again.

pub module

// The calls' private workings.
part barrier, allocation

// The claims compare each call with model.stet's heap, whose objects never move. Their terms are in
// promises.stet, and proved.stet has what they add up to for a whole program. A call is `proper` if
// it and all earlier ones were only given this heap's own Refs, whether expired or not.
part promises, proofs/calls

import clock
import ./halves { Halves, Position, null }
import ./handle_table
import ./header
import ./layout { Layout }
import ./limits
import ./model { Model }
import ./pace { Pace }

pub type Limits = limits.Limits
pub type BadLimits = limits.BadLimits
pub type Handle = handle_table.Handle
pub type OutOfHandles = handle_table.OutOfHandles

// The ranges of the numbers in Limits. Test one that's read at run time with `of`.
pub type WordCount = limits.WordCount
pub type ObjectSize = header.ObjectSize

// A number of links or data words to ask for. A Size wouldn't do, since a request that's larger
// than any Size has to be refused too.
pub type Count = Int where it >= 0

// The address of an object in one heap. Any other heap refuses it, as if it had expired.
//
// Only a few allocations really move objects away from a Ref, but every one of them makes it
// expire. That way, a program that keeps one too long panics in its first test, and not once a
// week.
pub type Ref {
  // Where it is in the to-space.
  position: u32,

  // The object's header, so that an index can be tested without reading it again.
  shape: u32,
  generation: Int,
}

pub Ref is Equal {
  // Refs from either side of an allocation can have different addresses for one object, or the same
  // address for two, so there's no answer to give. Refs from two heaps are refused in the same way.
  fn equals(self, other: Self) -> Bool {
    claim @generation == other.generation

    if @generation != other.generation { expired() }
    @position == other.position
  }
}

pub type Refusal = too_large | full

pub Refusal is Shown {
  fn text(self) -> Text {
    match self {
      :too_large => "the object is larger than the heap's largest_object"
      :full => "the heap has no room, since live data has gone over its live_limit"
    }
  }
}

// The calls whose length varies. Each of the others reads or writes a few words at most.
// `handle` is the read of a handle.
pub type CallKind = allocate | link | root | handle

// A step is one word that's written, copied or scanned.
pub data Call { kind: CallKind, steps: Int }

pub data Report {
  // The first of the longest calls so far, or none if nothing has been allocated.
  longest_call: Call?,

  // No call can take more steps than this. It depends only on the limits.
  step_bound: Int,
  cycles_started: Int,

  // The most words that one cycle has copied. If it's above the live limit, the program has been
  // over that limit. Live data may have peaked higher between two flips.
  most_copied: Int,

  // If these keep rising, the program is forgetting to release handles.
  handles_in_use: Int = 0,
  most_handles_in_use: Int = 0,
}

// It's unique because a copy that was made by accident would be one very long pause.
pub unique type CopyingHeap {
  halves: Halves,
  pace: Pace,

  // Counts allocations, and so tells a valid Ref from one that has expired. It starts at a random
  // number, so the same comparison tells this heap's Refs from another's.
  generation: Int,
  longest_call: Call = Call { kind: :allocate, steps: 0 },
  cycles_started: Int = 0,

  // This leaves out the latest cycle, whose count is still in `halves`.
  most_copied_earlier: Int = 0,

  // These two let an allocation between cycles skip `make_room`, and are 0 during a cycle. An
  // object of up to `quick_size` words is allowed, fits and can't make the longest call. One that's
  // placed below `flip_below` starts the next cycle.
  quick_size: WordCount = 0,
  flip_below: Position = 0,
}
  claim every pub method {
    @pace.limits == old @pace.limits
      and @max_effort() == (old self).max_effort()
      and if (old self).keeps_pace() { @keeps_pace() }
  }
  claim every pub method except [hold, repoint, release, release_all] {
    @keeps_handles_of(old self)
  }

// Takes all the memory that the heap will ever use. This is the one call that isn't short, so make
// it before the sound starts. Every root starts as none, and no handle is in use.
//
// It fails if the limits can't work together. A lack of memory stops the program instead.
pub fn CopyingHeap.new(limits: Limits) -> CopyingHeap fails BadLimits uses Random {
  claim succeeds == (Pace(limits) succeeds)
  claim if succeeds { result.keeps_pace() and result.pace.limits == limits }
  claim if succeeds {
    result.is_intact()
      and result.model() == Model.empty(limits.declared_roots())
      and result.most_to_copy() == 0
      and result.backlog() == 0
      and result.longest() is none
      and result.has_true_handles()
      and result.handles_in_use() == 0
      and result.most_handles_in_use() == 0
  }

  // Given enough room, the longest call doesn't grow with the data or the roots.
  spec smallest_half = limits.live_limit + 2 * limits.largest_object + 2
  spec advised_half = 3 * smallest_half + limits.declared_roots()
  claim if succeeds and limits.half_size >= advised_half {
    result.step_bound() <= 5 * limits.largest_object
  }

  pace = Pace(limits)
  start = clock.random_id(1 << 62)
  CopyingHeap { pace, halves: Halves(limits, first_serial: start), generation: start }
}

// Don't make a call below `inline` if it has work of its own. Its guards would be proved again
// wherever it's called, which can take a caller minutes, or fail for a size that's refused anyway.
// The optimizer inlines small functions by itself. An allocation is too large for that, so the two
// here are inline, and do nothing but call parts that are small enough.

// Makes an object with these links and data words. All earlier Refs expire, unless it's refused as
// too large.
//
// It only fails with :full if live data has gone over the limit. What the roots and handles lead to
// is kept then, but `links` expire too, and an object that only they led to is lost. A refused call
// still does its share of collecting, so drop some data, read the links from handles or roots
// again, and repeat the call until it works.
pub inline fn CopyingHeap.allocate(edit self, links: [Ref?], words: [u32]) -> Ref fails Refusal {
  spec contents = (old self).object_of(links, words)
  spec is_proper = (old self).is_intact() and every link in links { (old self).is_own(link) }

  claim if is_proper and succeeds { @has_added(contents, result, old self) }
  claim if is_proper and fails refusal { @has_refused(refusal, old self) }
  claim if (old self).keeps_pace() {
    (fails :too_large) == (contents.size() > @pace.limits.largest_object)
  }

  claim if (old self).keeps_pace() and @is_within_limit() {
    succeeds == (1 + links.size + words.size <= @pace.limits.largest_object)
  }

  claim if succeeds { @is_current(result) }
  claim if not fails :too_large {
    every link in links { (old self).accepts(link) }
  }

  claim never allocates
  claim never frees

  @check_links(links)
  steps = @reserve(1 + links.size + words.size)
  proof if is_proper { object_is_kept(old self, self, links, words) }
  object = @store_object(links, words)
  prove if (old self).keeps_pace() { @can_publish(steps, @halves.room()) }
  @publish(object, steps)
}

// Like allocate, for an object whose links are all none and whose words are all 0.
pub inline fn CopyingHeap.allocate_blank(edit self, link_count: Count, word_count: Count) -> Ref
    fails Refusal {
  spec contents = model.Object.blank(link_count, word_count)
  spec is_proper = (old self).is_intact()

  claim if is_proper and succeeds { @has_added(contents, result, old self) }
  claim if is_proper and fails refusal { @has_refused(refusal, old self) }
  claim if (old self).keeps_pace() {
    (fails :too_large) == (1 + link_count + word_count > @pace.limits.largest_object)
  }

  claim if (old self).keeps_pace() and @is_within_limit() {
    succeeds == (1 + link_count + word_count <= @pace.limits.largest_object)
  }

  claim if succeeds { @is_current(result) }
  claim never allocates
  claim never frees

  steps = @reserve(blank_size(link_count, word_count))
  object = @store_blank(link_count, word_count)
  prove if (old self).keeps_pace() { @can_publish(steps, @halves.room()) }
  @publish(object, steps)
}

// Reading a root or a link goes through Baker's barrier, which may move the object that it leads
// to. That's why these edit the heap.
//
// In all of the calls below, an index that's out of range or a Ref that has expired is a panic.

pub fn CopyingHeap.root(edit self, index: Int) -> Ref? {
  spec is_proper = (old self).is_intact()
  spec target = (old self).model().roots.get(index) else none

  claim if is_proper { @has_read(target, :root, result, old self) }
  claim if result is some(found) { @is_read_from(found, @halves.roots.links[index]) }
  claim never allocates
  claim never frees

  @follow(:in_root(@halves.roots.index_of_number(index)), :root)
}

pub fn CopyingHeap.link(edit self, object: Ref, index: Int) -> Ref? {
  spec id = (old self).id_of(object)
  spec is_proper = (old self).is_intact() and (old self).is_own(object)
  spec target = (old self).model().object(id).links.get(index) else none

  claim if is_proper { @has_read(target, :link, result, old self) }
  claim if result is some(found) {
    @is_read_from(found, @halves.to[object.link_position(index)])
  }

  claim (old self).accepts(object)
  claim never allocates
  claim never frees

  @follow(:in_object(@unexpired(object), index), :link)
}

pub fn CopyingHeap.word(self, object: Ref, index: Int) -> u32 {
  spec is_proper = @is_intact() and @is_own(object)
  claim if is_proper { result == @model().object(@id_of(object)).words[index] }
  claim @accepts(object)
  claim never allocates
  claim never frees

  position = @unexpired(object).word_position(index)
  proof if is_proper { ref_has_shape(self, object) }
  @halves.to[position]
}

pub fn CopyingHeap.set_root(edit self, index: Int, target: Ref?) {
  spec before = old self
  spec written = before.model().with_root(index, before.target_of(target))
  spec is_proper = before.is_intact() and before.is_own(target)
  claim if is_proper { @has_written(written, before) }
  claim before.accepts(target)
  claim never allocates
  claim never frees

  @write_root(@halves.roots.index_of_number(index), target)
}

pub fn CopyingHeap.set_link(edit self, object: Ref, index: Int, target: Ref?) {
  spec before = old self
  spec id = before.id_of(object)
  spec written = before.model().with_link(id, index, before.target_of(target))
  spec is_proper = before.is_intact() and before.is_own(object) and before.is_own(target)
  claim if is_proper { @has_written(written, before) }
  claim before.accepts(object) and before.accepts(target)
  claim never allocates
  claim never frees

  (position, link) = (@unexpired(object).link_position(index), @link_to(target))
  @halves.store(position, link)
  @halves.note_write(proof_only(written))
  proof if is_proper {
    layout.intact_after_set_link(before.layout(), id, index, before.target_of(target), link)
  }
}

pub fn CopyingHeap.set_word(edit self, object: Ref, index: Int, value: u32) {
  spec before = old self
  spec id = before.id_of(object)
  spec written = before.model().with_word(id, index, value)
  spec is_proper = before.is_intact() and before.is_own(object)
  claim if is_proper { @has_written(written, before) }
  claim before.accepts(object)
  claim never allocates
  claim never frees

  @halves.store(@unexpired(object).word_position(index), value)
  @halves.note_write(proof_only(written))
  proof if is_proper {
    ref_has_shape(before, object)
    layout.intact_after_set_word(before.layout(), id, object.position, index, value)
  }
}

pub fn CopyingHeap.link_count(self, object: Ref) -> Int {
  claim if @is_intact() and @is_own(object) { result == @model().object(@id_of(object)).links.size }
  claim @accepts(object)
  claim never allocates
  claim never frees

  header.link_count(@unexpired(object).shape)
}

pub fn CopyingHeap.word_count(self, object: Ref) -> Int {
  claim if @is_intact() and @is_own(object) { result == @model().object(@id_of(object)).words.size }
  claim @accepts(object)
  claim never allocates
  claim never frees

  header.word_count(@unexpired(object).shape)
}

// A handle keeps an object, and all that it leads to, until it's released. None of these five calls
// makes a Ref expire. A handle that has been released, or is from another heap, is a panic.

// Each call gives a new handle, even for an object that's held already. It fails, and changes
// nothing, if the limits' `handle_count` are in use.
pub fn CopyingHeap.hold(edit self, object: Ref) -> Handle fails OutOfHandles {
  spec before = old self
  spec is_proper = before.is_intact() and before.has_true_handles() and before.is_own(object)
  claim if is_proper and succeeds {
    @has_put(result, before.id_of(object), before) and not before.has_handed_out(result)
  }

  claim if succeeds { @has_counted(1, before) }
  claim if before.keeps_pace() { fails == (before.handles_in_use() == @limits().handle_count) }
  claim if fails { identical(self, before) }
  claim before.accepts(object)
  claim never allocates
  claim never frees

  // The Ref is checked even if there turns out to be no handle.
  link = @link_to(object)
  handle = @halves.roots.hold(link)
  spec (index, id) = (@root_of(handle), before.id_of(object))
  @halves.note_write(proof_only(before.model().with_root(index, id)))
  proof if is_proper { layout.intact_after_hold(before.layout(), index, id, link) }
  handle
}

// Gives the object's present address, through the barrier.
pub fn CopyingHeap.read(edit self, handle: Handle) -> Ref {
  spec before = old self
  claim if before.is_intact() { @has_read(before.held_by(handle), :handle, result, before) }
  claim @is_read_from(result, @halves.roots.links[@root_of(handle)])
  claim before.has_handle(handle)
  claim never allocates
  claim never frees

  @follow(:in_root(@halves.roots.index_of_handle(handle)), :handle) else halves.corrupt()
}

// Makes the handle, and so each copy of it, hold another object.
pub fn CopyingHeap.repoint(edit self, handle: Handle, object: Ref) {
  spec before = old self
  spec is_proper = before.is_intact() and before.has_true_handles() and before.is_own(object)
  claim if is_proper { @has_put(handle, before.id_of(object), before) }
  claim @has_counted(0, before)
  claim before.has_handle(handle) and before.accepts(object)
  claim never allocates
  claim never frees

  @write_root(@halves.roots.index_of_handle(handle), object)
}

// Ends the handle and each copy of it, which makes room for another.
pub fn CopyingHeap.release(edit self, handle: Handle) {
  spec before = old self
  claim if before.is_intact() and before.has_true_handles() { @has_put(handle, none, before) }
  claim @has_counted(-1, before)
  claim before.has_handle(handle) and not @has_handle(handle)
  claim never allocates
  claim never frees

  @halves.roots.release(handle)
  @halves.note_write(proof_only(before.model().with_root(@root_of(handle), none)))
  proof if before.is_intact() {
    layout.intact_after_set_root(before.layout(), @root_of(handle), none, null)
  }
}

// Ends every handle that's in use, even those that the program has lost, and returns their number.
// It takes a fixed time, however many there are.
pub fn CopyingHeap.release_all(edit self) -> Int {
  spec before = old self
  spec root_count = before.halves.roots.numbered_count
  spec written = before.model().without_roots_from(root_count)
  claim if before.is_intact() { @has_written(written, before) }
  claim if before.has_true_handles() { @has_true_handles() }
  claim result == before.handles_in_use() and @has_counted(-result, before)

  // No handle from before is in use, or can be given out again.
  claim every handle: Handle {
    not @has_handle(handle) and if before.has_handed_out(handle) { @has_handed_out(handle) }
  }

  // Nothing changes that a root leads to.
  claim @model().objects == before.model().objects and every index in 0..root_count {
    @model().roots.get(index) == before.model().roots.get(index)
  }

  // A loop that cleared the roots wouldn't show in the steps, and could be far over their bound.
  claim @halves.roots.links == before.halves.roots.links
  claim never panics
  claim never allocates
  claim never frees

  released_count = @halves.roots.release_all()
  @halves.note_write(proof_only(written))
  proof if before.is_intact() { layout.intact_after_close_roots(before.layout(), root_count) }
  released_count
}

pub fn CopyingHeap.report(self) -> Report {
  claim if @keeps_pace() and result.longest_call is some(call) { call.steps <= result.step_bound }
  claim result.step_bound == (@pace.top_rate + 3) * @limits().largest_object
  claim result.longest_call == @longest()
  claim if @is_intact() { result.most_copied <= @most_to_copy() }
  claim result.handles_in_use == @handles_in_use()
    and result.most_handles_in_use == @most_handles_in_use()
  claim @is_within_limit() == (result.most_copied <= @limits().live_limit)
  claim never allocates
  claim never frees

  Report {
    longest_call: if @longest_call.steps > 0 { @longest_call } else { none },
    step_bound: @step_bound(),
    cycles_started: @cycles_started,
    most_copied: @most_copied(),
    handles_in_use: @halves.roots.handles.in_use,
    most_handles_in_use: @halves.roots.handles.most_in_use,
  }
}

// At worst, an allocation makes its full effort and handles three of the largest objects: the one
// that takes the scan past its effort, the new one, and the new one again when it moves in a flip.
fn CopyingHeap.step_bound(self) -> Int { @pace.max_effort() + 3 * @pace.limits.largest_object }

fn CopyingHeap.most_copied(self) -> Int { max(@most_copied_earlier, @halves.copied()) }

fn CopyingHeap.record(edit self, kind: CallKind, steps: Int) {
  if steps > @longest_call.steps { @longest_call = Call { kind, steps } }
}
