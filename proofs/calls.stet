// What holds partway through the heap's calls.
part of firsttouch

// There's room for an object of this size, and its allocation will have taken `steps` once it's
// been stored.
spec fn CopyingHeap.has_reserved(self, size: Int, steps: Int, earlier: CopyingHeap) -> Bool {
  room = @halves.room() - size
  @layout().follows(earlier.layout(), steps - size)
    and @generation == earlier.generation
    and @most_copied_earlier == earlier.most_copied_earlier
    and if earlier.keeps_pace() {
      size <= @pace.limits.largest_object
        and @can_publish(steps, room)
        and @has_recorded(:allocate, steps, earlier)
        and if earlier.is_intact() { @backlog_with(room) <= earlier.backlog() }
    }
}

// An allocation that leaves less than `low_room` will start a cycle, and has steps to spare for it.
spec fn CopyingHeap.can_publish(self, steps: Int, room: Int) -> Bool {
  @keeps_pace_with(room)
    and (@halves.is_collecting() or @flip_below == @halves.gap_start + @pace.low_room)
    and steps + @pace.limits.largest_object <= @step_bound()
    and steps <= @longest_call.steps
}

// The source is an open root, or one of the links of a valid Ref's object.
spec fn CopyingHeap.has_source(self, source: Source) -> Bool {
  match source {
    :in_root(index) => 0 <= index < @layout().open_roots
    :in_object(object, index) => @is_valid(object) and 0 <= index < header.link_count(object.shape)
  }
}

// Which of the model's objects a source's link leads to.
spec fn CopyingHeap.target_in(self, source: Source) -> Int? {
  match source {
    :in_root(index) => @model().roots.get(index) else none
    :in_object(object, index) => @model().object(@id_of(object)).links.get(index) else none
  }
}

proof fn source_leads_to_target(heap: CopyingHeap, source: Source, link: u32) {
  require heap.is_intact(), heap.has_source(source), link == heap.load(source)
  claim heap.layout().leads_to(link, heap.target_in(source), true)

  match source {
    :in_root(index) => layout.read_root(heap.layout(), index)
    :in_object(object, index) => {
      layout.read_link(heap.layout(), heap.id_of(object), object.position, index)
    }
  }
}

// The barrier stores a link to the same target, in the layout that the move has left.
proof fn intact_after_mend(heap: CopyingHeap, moved: Layout, source: Source, link: u32) {
  spec target = heap.target_in(source)
  spec mended = match source {
    :in_root(index) => Layout { ..moved, roots: model.replaced(moved.roots, index, link) }
    :in_object(object, index) => moved.after_store(object.position + 1 + index, link)
  }

  require heap.is_intact(), heap.has_source(source), moved.is_intact()
  require moved.model == heap.model(), moved.keeps_places_of(heap.layout())
  require moved.open_roots == heap.layout().open_roots, moved.leads_to(link, target, false)

  claim mended.is_intact()

  match source {
    :in_root(index) => layout.intact_after_set_root(moved, index, target, link)
    :in_object(object, index) => {
      layout.intact_after_set_link(moved, heap.id_of(object), index, target, link)
    }
  }
}

proof fn ref_has_shape(heap: CopyingHeap, object: Ref) {
  spec contents = heap.model().object(heap.id_of(object))

  require heap.is_intact(), heap.is_valid(object)

  claim header.link_count(object.shape) == contents.links.size
  claim header.word_count(object.shape) == contents.words.size
}

proof fn link_is_fresh(heap: CopyingHeap, later: Layout, link: Ref?) {
  require heap.is_intact(), later.is_intact(), later.keeps_places_of(heap.layout())
  require if link is some(object) { heap.is_valid(object) }
  claim if link is some(object) {
    later.leads_to(later.to_half + object.position, heap.id_of(object), false)
      and object.position < later.to.size
  }
}

proof fn refs_are_kept(earlier: CopyingHeap, later: CopyingHeap) {
  require later.is_intact(), later.generation == earlier.generation
  require later.layout().keeps_places_of(earlier.layout())
  claim later.keeps_refs_of(earlier)

  prove every object: Ref {
    if earlier.is_valid(object) {
      later.is_valid(object) and later.id_of(object) == earlier.id_of(object)
    }
  } by {
    layout.read_header(later.layout(), earlier.id_of(object), object.position)
  }
}

// Collecting doesn't change which objects an allocation's links lead to.
proof fn object_is_kept(earlier: CopyingHeap, later: CopyingHeap, links: [Ref?], words: [u32]) {
  require later.is_intact(), later.generation == earlier.generation
  require later.layout().keeps_places_of(earlier.layout())
  require every link in links { earlier.is_own(link) }
  claim every link in links { later.is_own(link) }
  claim if (every link in links { earlier.accepts(link) }) {
    later.object_of(links, words) == earlier.object_of(links, words)
  }

  refs_are_kept(earlier, later)
}
