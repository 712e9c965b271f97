// Each step of a cycle keeps a layout intact, and leaves its model alone.
part of layout

pub proof fn intact_after_move(
  before: Layout,
  object: Int,
  position: Int,
  copied: Int,
  to: [u32],
  from: [u32],
) {
  spec id = before.id_in_from(object)
  spec after = before.after_move(object, copied, to, from)

  require before.is_intact(), before.has_old(object)
  require is_move(
    before.to, before.from, to, from, object, before.gap_start, before.gap_end, position, copied,
  )

  claim after.is_intact() and after.is_at(id, position) and after.keeps_places_of(before)
  claim after.live_at_flip() == before.live_at_flip() and after.steps() == before.steps() + copied

  unfold before.is_intact()
  prove before.has_header(id)
  if copied != 0 {
    prove before.place(id).to < 0
      and before.place(id).from == object
      and copied == before.place(id).size()
    intact_after_copy(before, object, copied, to, from)
  }
}

proof fn intact_after_copy(before: Layout, object: Int, copied: Int, to: [u32], from: [u32]) {
  spec place = before.place(before.id_in_from(object))
  spec after = before.after_move(object, copied, to, from)

  require before.is_intact(),
    place.from == object,
    object >= 0,
    place.to < 0,
    copied == place.size()
  require not header.is_moved(word_at(before.from, object))
  require is_move(
    before.to, before.from, to, from, object, before.gap_start, before.gap_end, before.gap_start,
    copied,
  )

  claim after.is_intact()

  unfold before.is_intact()
  prove after.has_bounds()
  prove after.has_places()
  prove after.has_headers()
  prove after.has_words()
  prove after.has_links()
  prove after.has_roots()
  unfold after.is_intact()
}

// The link that the scan is at belongs to a copy.
pub proof fn read_next_link(layout: Layout) {
  spec id = layout.owner(layout.next_link)
  spec position = layout.place(id).to

  require layout.is_intact(), layout.next_link < layout.links_end

  claim layout.is_at(id, position)
  claim 0 <= layout.next_link - position - 1 < layout.model.object(id).links.size
}

// The scan can pass a link or a root once it isn't stale.

pub proof fn intact_after_pass_link(before: Layout) {
  spec link = word_at(before.to, before.next_link)
  spec after = Layout { ..before, next_link: before.next_link + 1 }

  require before.is_intact(), before.next_link < before.links_end
  require not 0 <= link - before.from_half() < before.to.size

  claim after.is_intact()

  if after.next_link < after.links_end {
    prove after.owner(after.next_link) == before.owner(before.next_link)
  }
}

pub proof fn intact_after_pass_root(before: Layout) {
  spec link = before.root(before.roots.size - before.roots_left)
  spec after = Layout { ..before, roots_left: before.roots_left - 1 }

  require before.is_intact(), before.roots_left > 0
  require not 0 <= link - before.from_half() < before.to.size

  claim after.is_intact()

  unfold before.is_intact()
}

pub proof fn intact_after_pass_header(before: Layout) {
  spec after = before.after_header()

  require before.is_intact(),
    before.next_link == before.links_end,
    before.next_object < before.gap_start

  claim after.is_intact() and after.steps() == before.steps() + 1

  unfold before.is_intact()
  id = before.owner(before.next_object)
  prove before.is_at(id, before.next_object)
  read_header(before, id, before.next_object)
  sum_differs_at(
    before.places,
    id,
    place => place.data_below(before.next_object),
    place => place.data_below(after.next_object),
  )
  prove after.has_bounds()
  prove after.has_places()
  if after.next_link < after.links_end { prove after.owner(after.next_link) == id }
  prove after.has_owners()
  prove after.has_links()
  unfold after.is_intact()
}

pub proof fn intact_after_flip(before: Layout, newest: Int?) {
  spec after = before.after_flip(newest)

  require before.is_intact(), before.roots_left == 0, before.next_link == before.links_end
  require before.next_object == before.gap_start

  claim after.is_intact() and after.steps() == before.steps()
  claim if newest is some(id) and before.place(id).to >= 0 {
    after.leads_to(before.link_to(newest), newest, true)
  }

  prove every id in 0..after.places.size { after.places[id] == before.place_after_flip(newest, id) }
  if newest is some(id) { model.start_is_live(before.model, newest, id) }
  prove every root in before.model.roots {
    if root is some(id) { before.model.is_live(newest, id) }
  }

  prove after.has_bounds()
  prove after.has_places()
  prove after.has_headers()
  prove after.has_words()
  prove every id in 0..after.places.size {
    every index in 0..after.model.object(id).links.size { after.has_link(id, index) }
  } by {
    prove before.has_link(id, index)
    if before.model.is_live(newest, id) and before.model.object(id).links[index] is some(target) {
      model.link_is_live(before.model, newest, id, target)
    }
  }

  prove after.has_roots()
  sum_bounds(after.places, place => place.size_if(place.from >= 0 and place.to >= 0), 0, 0)
  sum_bounds(after.places, place => place.size_if(place.to >= 0), 0, 0)
  flip_keeps_only_live(before, newest)
}

// A cycle's places add up to no more than what's live in the model, or than the old half held.
pub proof fn flip_keeps_only_live(before: Layout, newest: Int?) {
  spec after = before.after_flip(newest)

  require before.is_intact()

  claim after.live_at_flip() <= before.model.live_size(newest)
  claim after.live_at_flip() <= before.used()

  unfold before.is_intact()
  ids = range_list(0, before.places.size)
  prove every id in ids { before.fits(before.places[id], before.model.object(id)) }
  prove after.live_at_flip()
    == ids.sum(id => before.place(id).size_if(before.place_after_flip(newest, id).from >= 0))
  prove before.places == ids.map(id => before.place(id))
  prove before.used() == ids.sum(id => before.place(id).size_if(before.place(id).to >= 0))
}

pub proof fn copies_only_live(layout: Layout) {
  require layout.is_intact()
  claim layout.gap_start <= layout.live_at_flip() <= layout.to.size
  claim layout.links_end <= layout.next_object and layout.roots_left <= layout.roots.size
}

// These three are the branches of the scan's loop.

pub proof fn scan_stale_link(
  start: Layout,
  steps: Int,
  now: Layout,
  object: Int,
  copied: Int,
  link: u32,
  to: [u32],
  from: [u32],
) {
  spec position = link - now.to_half
  spec moved = now.after_move(object, copied, to, from)

  require now.follows(start, steps), now.next_link < now.links_end, 0 <= object < now.to.size
  require word_at(now.to, now.next_link) == now.from_half() + object
  require is_move(now.to, now.from, to, from, object, now.gap_start, now.gap_end, position, copied)

  claim moved.after_store(now.next_link, link).follows(start, steps + copied)

  if start.is_intact() {
    holder = now.owner(now.next_link)
    at = now.place(holder).to
    index = now.next_link - at - 1

    // The scan is at one of the holder's links, so the model has a target for it.
    read_next_link(now)
    target = now.model.object(holder).links[index]

    // The stale link leads to the old position of its target, so that's the object that was moved.
    read_link(now, holder, at, index)
    read_target(now, word_at(now.to, now.next_link), target)
    intact_after_move(now, object, position, copied, to, from)
    intact_after_set_link(moved, holder, index, target, link)
  }
}

pub proof fn scan_link(start: Layout, steps: Int, now: Layout) {
  require now.follows(start, steps), now.next_link < now.links_end
  require not 0 <= word_at(now.to, now.next_link) - now.from_half() < now.to.size
  claim Layout { ..now, next_link: now.next_link + 1 }.follows(start, steps + 1)

  if start.is_intact() { intact_after_pass_link(now) }
}

pub proof fn scan_header(start: Layout, steps: Int, now: Layout) {
  require now.follows(start, steps), now.next_link == now.links_end, now.next_object < now.gap_start
  claim now.after_header().follows(start, steps + 1)

  if start.is_intact() { intact_after_pass_header(now) }
}
