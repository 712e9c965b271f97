// The parts of an allocation, in the order that it calls them. It checks its links, reserves room,
// stores the object, and publishes it as a Ref.
part of firsttouch

// The words that a blank object would take. A sum that would overflow comes out as the largest Int,
// which is too large as well. `allocate` adds its sizes plainly, since they can't overflow, and
// calling this would slow its callers' builds.
fn blank_size(link_count: Count, word_count: Count) -> Int {
  link_count.saturating_add(word_count).saturating_add(1)
}

// This is the whole rule, and only `make_room` refuses an object by it.
inline fn CopyingHeap.is_too_large(self, size: Int) -> Bool { size > @pace.limits.largest_object }

// An allocation's links are checked even if it will be refused, unless they alone make it too
// large. Then there may be too many for a short call.
fn CopyingHeap.check_links(self, links: [Ref?]) {
  if not @is_too_large(1 + links.size) {
    for link in links {
      if link is some(object) { _ = @unexpired(object) }
    }
  }
}

// Sees that there's room for `size` words. Returns the steps that the call will have taken once it
// has filled them in.
fn CopyingHeap.reserve(edit self, size: Int) -> Int {
  require size >= 1
  claim if succeeds { @has_reserved(size, result, old self) }

  if size <= @quick_size { return size }

  @make_room(size)
}

// Does an allocation's share of the cycle, and records the call. This is `simd` so that the scan
// copies with wide vectors, and isn't inlined into every loop that allocates.
simd fn CopyingHeap.make_room(edit self, size: Int) -> Int {
  require size >= 1
  claim if succeeds { @has_reserved(size, result, old self) }
  claim if (old self).is_intact() and fails refusal { @has_refused(refusal, old self) }
  claim if fails and (old self).keeps_pace() {
    @keeps_pace() and (size > @pace.limits.largest_object or not @is_within_limit())
  }

  if @is_too_large(size) { fail Refusal.too_large }
  proof if @is_intact() { layout.copies_only_live(@layout()) }
  steps = if @halves.is_collecting() { @collect_for(size) } else { 0 }
  proof if @is_intact() { layout.copies_only_live(@layout()) }

  if size > @halves.room() {
    // Only a new cycle can find out whether the program has dropped something.
    if not @halves.is_collecting() { @start_cycle(proof_only(none)) }
    @generation += 1
    @record(:allocate, steps)
    fail Refusal.full
  }

  @record(:allocate, steps + size)
  if not @halves.is_collecting() {
    @quick_size = min(@longest_call.steps, @pace.limits.largest_object)
    @flip_below = @halves.gap_start + @pace.low_room
  }

  steps + size
}

// These two write a new object in the room that has been reserved, and return its position.

fn CopyingHeap.store_object(edit self, links: [Ref?], words: [u32]) -> u32 {
  spec before = (old self).layout()
  spec contents = (old self).object_of(links, words)
  spec is_proper = (old self).is_intact() and every link in links { (old self).is_own(link) }

  object = @halves.place(links.size, words.size)
  for index, link in links {
    invariant if is_proper {
      every k in 0..index {
        before.leads_to(@halves.to[object + 1 + k], contents.links[k], false)
      }
    }

    @halves.store(Int(object) + 1 + index, @link_to(link))
    proof if is_proper { link_is_fresh(old self, before, link) }
  }

  @halves.store_all(Int(object) + 1 + links.size, words)
  prove if is_proper { before.is_allocation(contents, @halves.to) }
  @halves.note_object(proof_only(before), proof_only(contents))
  object
}

fn CopyingHeap.store_blank(edit self, link_count: Count, word_count: Count) -> u32 {
  spec before = (old self).layout()
  spec contents = model.Object.blank(link_count, word_count)

  object = @halves.place(link_count, word_count)
  @halves.fill(Int(object) + 1, link_count, null)
  @halves.fill(Int(object) + 1 + link_count, word_count, 0)
  prove before.is_allocation(contents, @halves.to)
  @halves.note_object(proof_only(before), proof_only(contents))
  object
}

// The last part of an allocation starts a cycle if one is due. The flip comes after the links have
// been stored so that only the new object has to move at once, and not all that it links to.
fn CopyingHeap.publish(edit self, object: u32, steps: Int) -> Ref {
  spec before = (old self).layout()
  spec id = before.places.size - 1
  spec is_proper = before.is_intact() and before.is_at(id, object)
  spec is_reserved =
    (old self).can_publish(steps, (old self).halves.room()) and object == before.gap_end

  claim @model() == before.model and @generation == old @generation + 1
  claim if is_reserved { @keeps_pace() }
  claim if is_proper {
    @is_intact()
      and @is_valid(result)
      and @id_of(result) == id
      and @most_to_copy() <= max((old self).most_to_copy(), @live_size(result))
  }

  claim if is_proper and is_reserved {
    @is_recovering(result, false, old self)
      and @has_recorded(:allocate, steps + @steps_since(old self), old self)
      and @steps_since(old self) >= 0
  }

  proof if is_proper { layout.read_header(before, id, object) }
  shape = @halves.to[object]
  var position = object
  if object < @flip_below { position = @start_cycle_with(object, steps) }

  proof if is_proper { layout.read_header(@layout(), id, position) }
  @generation += 1
  Ref { position, shape, generation: @generation }
}

// Returns the object's position after the flip. This is `simd` mainly so that it isn't inlined,
// which would crowd the registers of every loop that allocates.
simd fn CopyingHeap.start_cycle_with(edit self, object: u32, steps: Int) -> u32 {
  spec before = (old self).layout()
  spec id = before.id_in_to(object)
  spec is_proper = before.is_intact() and before.is_at(id, object)
  claim @model() == before.model
  claim if is_proper {
    @is_intact()
      and @layout().is_at(id, result)
      and @most_copied_earlier <= (old self).most_to_copy()
      and @layout().live_at_flip() <= @model().live_size(id)
      and @steps_since(old self) == @halves.copied()
  }

  link = @halves.link_to(object)
  @start_cycle(proof_only(object))
  proof if is_proper {
    layout.read_header(before, id, object)
    layout.read_target(@layout(), link, id)
  }

  (position, copied) = @halves.move(link)
  @record(:allocate, steps + copied)
  position
}

fn CopyingHeap.start_cycle(edit self, newest: ProofOnly<u32?>) {
  spec before = (old self).layout()
  claim @layout() == before.after_flip(before.target_at(newest))
  claim if before.is_intact() { @is_intact() and @steps_since(old self) == 0 }
  claim if before.is_intact() {
    @layout().live_at_flip() <= @model().live_size(before.target_at(newest))
      and @most_copied_earlier <= (old self).most_to_copy()
  }

  @most_copied_earlier = @most_copied()
  @cycles_started += 1
  (@quick_size, @flip_below) = (0, 0)
  @halves.flip(newest)
  proof if before.is_intact() {
    layout.intact_after_flip(before, before.target_at(newest))
    layout.flip_keeps_only_live(before, before.target_at(newest))
    layout.copies_only_live(before)
  }
}

inline fn CopyingHeap.collect_for(edit self, size: ObjectSize) -> Int {
  work_left = @pace.work_left(@halves.unscanned(), @halves.copied(), @halves.from_used)
  @halves.scan(@pace.effort(size, work_left, @halves.room()))
}
