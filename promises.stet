// The terms that firsttouch.stet's claims are written in. None of this is compiled.
part of firsttouch

// The heap has the sizes in its limits, and the collector is keeping its pace. This holds of a new
// heap, and after every call.
internal spec fn CopyingHeap.keeps_pace(self) -> Bool {
  @keeps_pace_with(@halves.room()) and (@halves.is_collecting() or @halves.room() >= @pace.low_room)
}

// This much also holds partway through an allocation, of the room that it will leave.
spec fn CopyingHeap.keeps_pace_with(self, room: Int) -> Bool {
  @halves.to.size == @pace.limits.half_size
    and @halves.roots.links.size == @pace.limits.declared_roots()
    and @halves.roots.numbered_count == @pace.limits.root_count
    and @handles().count() == @pace.limits.handle_count
    and @halves.largest_object == @pace.limits.largest_object
    and 0 <= @longest_call.steps <= @step_bound()
    and @has_true_shortcuts()
    and room >= 0
    and (if @halves.is_collecting() { @halves.to.size - @halves.from_used < @pace.low_room })
    and if @is_within_limit() { @is_on_schedule(room) }
}

// An allocation that skips `make_room` would have got nothing else from it.
spec fn CopyingHeap.has_true_shortcuts(self) -> Bool {
  if @halves.is_collecting() { return @quick_size == 0 and @flip_below == 0 }

  @quick_size <= min(@longest_call.steps, @pace.limits.largest_object)
    and if @quick_size > 0 { @flip_below == @halves.gap_start + @pace.low_room }
}

// A link is none, or was given out since the latest allocation. A call that's given any other
// doesn't return.
spec fn CopyingHeap.accepts(self, link: Ref?) -> Bool {
  if link is some(object) { object.generation == @generation }
}

// The Ref hasn't expired, and its position is inside a half.
spec fn CopyingHeap.is_current(self, object: Ref) -> Bool {
  object.generation == @generation and object.position < @halves.to.size
}

// The Ref was made from this link, which names the to-space and not the half that's being emptied.
spec fn CopyingHeap.is_read_from(self, object: Ref, link: u32) -> Bool {
  @is_current(object) and link == @halves.to_half + object.position
}

internal spec fn CopyingHeap.limits(self) -> Limits { @pace.limits }

// The steps of collecting that a refused call does.
internal spec fn CopyingHeap.max_effort(self) -> Int { @pace.max_effort() }

// No cycle has found more live data than was declared.
spec fn CopyingHeap.is_within_limit(self) -> Bool { @most_copied() <= @pace.limits.live_limit }

// The cycle can end in this much room if it's within the limit. Between cycles, the next one could.
spec fn CopyingHeap.is_on_schedule(self, room: Int) -> Bool {
  if not @halves.is_collecting() { return room >= @pace.low_room - @pace.limits.largest_object }

  @pace.is_on_time(@work_left_within_limit(), room)
}

spec fn CopyingHeap.work_left_within_limit(self) -> Int {
  @halves.unscanned() + 2 * (@pace.limits.live_limit - @halves.copied())
}

// The objects and roots that the program has written, as if nothing had ever moved. The handles'
// roots come after the numbered ones.
internal spec fn CopyingHeap.model(self) -> Model { @halves.ledger.model }

// The memory holds the model. This is true of a new heap, and after every call whose Refs are its
// own.
internal spec fn CopyingHeap.is_intact(self) -> Bool { @layout().is_intact() }

spec fn CopyingHeap.layout(self) -> Layout { @halves.layout() }

// Which of the model's objects a Ref leads to.
internal spec fn CopyingHeap.id_of(self, object: Ref) -> Int { @layout().id_in_to(object.position) }

internal spec fn CopyingHeap.target_of(self, link: Ref?) -> Int? {
  if link is some(object) { @id_of(object) } else { none }
}

// The Ref hasn't expired, and has the position and the shape of an object in the to-space.
internal spec fn CopyingHeap.is_valid(self, object: Ref) -> Bool {
  object.generation == @generation
    and @layout().is_at(@id_of(object), object.position)
    and object.shape == @layout().place(@id_of(object)).header()
}

// A link is none, has expired or is valid. So is every Ref that this heap has ever given out.
internal spec fn CopyingHeap.is_own(self, link: Ref?) -> Bool {
  if link is some(object) { object.generation < @generation or @is_valid(object) }
}

spec fn CopyingHeap.keeps_refs_of(self, earlier: CopyingHeap) -> Bool {
  @generation == earlier.generation and every object: Ref {
    if earlier.is_valid(object) {
      @is_valid(object) and @id_of(object) == earlier.id_of(object)
    }
  }
}

internal spec fn CopyingHeap.object_of(self, links: [Ref?], words: [u32]) -> model.Object {
  model.Object { links: links.map(link => @target_of(link)), words }
}

spec fn CopyingHeap.handles(self) -> handle_table.HandleTable { @halves.roots.handles }

// The index of a handle's root, in memory and in the model.
spec fn CopyingHeap.root_of(self, handle: Handle) -> Int {
  @halves.roots.numbered_count + handle.slot
}

// The handle is in use. A call that's given any other doesn't return.
internal spec fn CopyingHeap.has_handle(self, handle: Handle) -> Bool { @handles().has(handle) }

// No later hold can give this handle.
internal spec fn CopyingHeap.has_handed_out(self, handle: Handle) -> Bool {
  @handles().has_handed_out(handle)
}

internal spec fn CopyingHeap.handles_in_use(self) -> Int { @handles().in_use }

internal spec fn CopyingHeap.most_handles_in_use(self) -> Int { @handles().most_in_use }

// Which of the model's objects a handle holds, or none if it isn't in use.
internal spec fn CopyingHeap.held_by(self, handle: Handle) -> Int? {
  if @has_handle(handle) { @held_in(handle.slot) } else { none }
}

spec fn CopyingHeap.held_in(self, slot: Int) -> Int? {
  @model().roots.get(@halves.roots.numbered_count + slot) else none
}

// A handle that's in use has an object, and a vacant slot keeps nothing alive.
internal spec fn CopyingHeap.has_true_handles(self) -> Bool {
  @model().roots.size == @halves.roots.numbered_count + @handles().count()
    and every slot in 0..@handles().count() {
      (@held_in(slot) is none) == @handles().is_vacant(slot)
    }
}

// The same handles are in use, and hold the same objects.
spec fn CopyingHeap.keeps_handles_of(self, earlier: CopyingHeap) -> Bool {
  identical(@handles(), earlier.handles())
    and @halves.roots.numbered_count == earlier.halves.roots.numbered_count
    and @model().roots.size == earlier.model().roots.size
    and every slot in 0..@handles().count() { @held_in(slot) == earlier.held_in(slot) }
}

spec fn CopyingHeap.has_counted(self, change: Int, earlier: CopyingHeap) -> Bool {
  @handles_in_use() == earlier.handles_in_use() + change
    and @most_handles_in_use() == max(earlier.most_handles_in_use(), @handles_in_use())
}

// The words that can be reached from the roots, the handles or the object that's just been
// allocated.
internal spec fn CopyingHeap.live_size(self, newest: Ref?) -> Int {
  @model().live_size(@target_of(newest))
}

// No cycle so far has copied more than this, and the latest one won't.
internal spec fn CopyingHeap.most_to_copy(self) -> Int {
  max(@most_copied_earlier, @layout().live_at_flip())
}

// The steps of collecting that may have to come before allocations are safe from being refused.
// It's 0 unless live data has been over the limit in the last two cycles.
internal spec fn CopyingHeap.backlog(self) -> Int { @backlog_with(@halves.room()) }

spec fn CopyingHeap.backlog_with(self, room: Int) -> Int {
  limits = @pace.limits
  next_cycle = limits.declared_roots() + 2 * limits.live_limit
  if not @halves.is_collecting() {
    return if @is_on_schedule(room) { 0 } else { next_cycle }
  }

  live = @layout().live_at_flip()
  this_cycle = @halves.unscanned() + 2 * (live - @halves.copied())

  // A cycle that began over the limit may end with no room. Then the call that ends it is refused,
  // however little it had to do, and it takes another cycle to find that data has been dropped.
  if live > limits.live_limit { return this_cycle + @pace.max_effort() + next_cycle }
  if @is_on_schedule(room) { 0 } else { this_cycle }
}

// An allocation that leaves live data within the limit doesn't add to the backlog, and one that's
// refused as full takes a whole call's effort off it.
spec fn CopyingHeap.is_recovering(self, newest: Ref?, is_full: Bool, earlier: CopyingHeap) -> Bool {
  if @live_size(newest) <= @pace.limits.live_limit {
    @backlog() <= earlier.backlog() - if is_full { @pace.max_effort() } else { 0 }
  }
}

// The words that have been allocated, copied or scanned since an earlier time.
internal spec fn CopyingHeap.steps_since(self, earlier: CopyingHeap) -> Int {
  @layout().steps() - earlier.layout().steps()
}

internal spec fn CopyingHeap.longest(self) -> Call? {
  if @longest_call.steps > 0 { @longest_call } else { none }
}

// A call of this many steps is within the bound, and is the longest if no earlier one was as long.
spec fn CopyingHeap.has_recorded(self, kind: CallKind, steps: Int, earlier: CopyingHeap) -> Bool {
  steps <= @step_bound()
    and if steps > earlier.longest_call.steps {
      @longest_call.kind == kind and @longest_call.steps == steps
    } else {
      @longest_call == earlier.longest_call
    }
}

// A read that copies an object takes one more step, to write its link. One that doesn't is no
// longer than any allocation, and isn't recorded.
spec fn CopyingHeap.has_recorded_read(
  self,
  kind: CallKind,
  copied: Int,
  earlier: CopyingHeap,
) -> Bool {
  @has_recorded(kind, if copied > 0 { 1 + copied } else { 0 }, earlier)
}

// A read or a write doesn't end any Ref, start or end a cycle, or set the collector back.
spec fn CopyingHeap.is_in_same_cycle_as(self, earlier: CopyingHeap) -> Bool {
  @is_intact()
    and @keeps_refs_of(earlier)
    and @cycles_started == earlier.cycles_started
    and @halves.is_collecting() == earlier.halves.is_collecting()
    and @most_to_copy() == earlier.most_to_copy()
    and @backlog() <= earlier.backlog()
}

// These five say what each kind of call has done, given the heap as it was before.

spec fn CopyingHeap.has_written(self, written: Model, earlier: CopyingHeap) -> Bool {
  @is_in_same_cycle_as(earlier)
    and @model() == written
    and @steps_since(earlier) == 0
    and @longest_call == earlier.longest_call
}

// A hold, a repoint or a release writes its own handle's root, and disturbs no other handle.
spec fn CopyingHeap.has_put(self, handle: Handle, target: Int?, earlier: CopyingHeap) -> Bool {
  @has_written(earlier.model().with_root(@root_of(handle), target), earlier)
    and @has_true_handles()
    and @held_by(handle) == target
    and @has_handed_out(handle)
    and every other: Handle {
      (identical(other, handle) or @held_by(other) == earlier.held_by(other))
        and if earlier.has_handed_out(other) { @has_handed_out(other) }
    }
}

spec fn CopyingHeap.has_read(
  self,
  target: Int?,
  kind: CallKind,
  answer: Ref?,
  earlier: CopyingHeap,
) -> Bool {
  @is_in_same_cycle_as(earlier)
    and @model() == earlier.model()
    and (if earlier.keeps_pace() { @has_recorded_read(kind, @steps_since(earlier), earlier) })
    and @target_of(answer) == target
    and if answer is some(object) { @is_valid(object) }
}

spec fn CopyingHeap.has_added(
  self,
  contents: model.Object,
  answer: Ref,
  earlier: CopyingHeap,
) -> Bool {
  @is_intact()
    and @model() == earlier.model().with_object(contents)
    and @generation > earlier.generation
    and @is_valid(answer)
    and @id_of(answer) == earlier.model().objects.size
    and @most_to_copy() <= max(earlier.most_to_copy(), @live_size(answer))
    and if earlier.keeps_pace() {
      @is_recovering(answer, false, earlier)
        and @has_recorded(:allocate, @steps_since(earlier), earlier)
    }
}

spec fn CopyingHeap.has_refused(self, refusal: Refusal, earlier: CopyingHeap) -> Bool {
  if refusal is :too_large { return identical(self, earlier) }

  @is_intact()
    and @model() == earlier.model()
    and @generation > earlier.generation
    and @most_to_copy() <= max(earlier.most_to_copy(), @live_size(none))
    and if earlier.keeps_pace() {
      earlier.backlog() > 0
        and @is_recovering(none, true, earlier)
        and @has_recorded(:allocate, @steps_since(earlier), earlier)
    }
}

// The backlog is never more than a cycle over a whole half, one call, and a cycle at the limit.
internal proof fn backlog_is_bounded(heap: CopyingHeap) {
  spec limits = heap.limits()

  require heap.keeps_pace(), heap.is_intact()

  claim 0
    <= heap.backlog()
    <= heap.max_effort() + 2 * (limits.declared_roots() + limits.half_size + limits.live_limit)
}
