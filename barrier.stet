// Baker's read barrier, which turns a link in memory into a Ref for the program, and the tests that
// a Ref has to pass to become a link again.
part of firsttouch

// Where a link is read from. A root may be a numbered one or a handle's.
type Source = in_root(Int) | in_object(Ref, Int)

// The barrier. If a link is stale, this moves its object and mends the link before the program can
// see it. It's inline, so each call that reads gets only the code for its own kind of source.
inline fn CopyingHeap.follow(edit self, source: Source, kind: CallKind) -> Ref? {
  spec is_proper = (old self).is_intact() and (old self).has_source(source)

  link = @load(source)
  proof if is_proper {
    source_leads_to_target(self, source, link)
    layout.read_target(@layout(), link, @target_in(source))
  }

  if @halves.is_in_to_space(link) { return @ref_to(@halves.position_of(link)) }

  if link == null { return none }
  position = @bring_over(link, kind)
  new_link = @halves.link_to(position)
  proof if is_proper { intact_after_mend(old self, @layout(), source, new_link) }
  @mend(source, new_link)
  proof if is_proper { refs_are_kept(old self, self) }
  @ref_to(position)
}

inline fn CopyingHeap.load(self, source: Source) -> u32 {
  match source {
    :in_root(index) => @halves.roots.get(index)
    :in_object(object, index) => @halves.to[object.link_position(index)]
  }
}

inline fn CopyingHeap.mend(edit self, source: Source, link: u32) {
  match source {
    :in_root(index) => @halves.roots.set(index, link)
    :in_object(object, index) => @halves.store(object.link_position(index), link)
  }
}

// Returns the new position of the object that a stale link leads to, and moves it if need be. This
// is `simd` to copy with wide vectors, and so that it isn't inlined. That keeps the barrier small
// enough to go in every caller's loop.
simd fn CopyingHeap.bring_over(edit self, link: u32, kind: CallKind) -> u32 {
  spec before = old self

  claim @layout().has_moved(link, result, before.layout())
  claim if before.keeps_pace() {
    @keeps_pace() and @has_recorded_read(kind, @halves.copied() - before.halves.copied(), before)
  }

  claim if before.is_intact() and before.layout().has_old(link - before.layout().from_half()) {
    @backlog() <= before.backlog()
  }

  if not @halves.is_collecting() { halves.corrupt() }
  proof if @is_intact() { layout.copies_only_live(@layout()) }
  (position, copied) = @halves.move(link)
  if copied > 0 { @record(kind, 1 + copied) }
  position
}

// These two test the program's index, and return where that link or data word is in the to-space.

inline fn Ref.link_position(self, index: Int) -> Int {
  require 0 <= index < header.link_count(@shape)

  Int(@position) + 1 + index
}

inline fn Ref.word_position(self, index: Int) -> Int {
  require 0 <= index < header.word_count(@shape)

  Int(@position) + 1 + header.link_count(@shape) + index
}

fn expired() -> never {
  panic("a Ref is from another heap, or was kept across an allocation: use a handle or a root")
}

inline fn CopyingHeap.unexpired(self, object: Ref) -> Ref {
  if object.generation != @generation { expired() }
  object
}

inline fn CopyingHeap.link_to(self, target: Ref?) -> u32 {
  if target is some(object) { @halves.link_to(@unexpired(object).position) } else { null }
}

inline fn CopyingHeap.ref_to(self, position: u32) -> Ref {
  spec is_object = @is_intact() and @layout().has_object_at(position)
  claim if is_object { @is_valid(result) }

  Ref { position, shape: @halves.to[position], generation: @generation }
}

// Writes need no barrier, since the program is never given a stale link to store.
inline fn CopyingHeap.write_root(edit self, index: Int, target: Ref?) {
  spec before = old self
  spec written = before.model().with_root(index, before.target_of(target))
  spec is_proper = before.is_intact() and before.is_own(target)

  link = @link_to(target)
  @halves.roots.set(index, link)
  @halves.note_write(proof_only(written))
  proof if is_proper {
    layout.intact_after_set_root(before.layout(), index, before.target_of(target), link)
  }
}
