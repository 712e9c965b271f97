// Says what it means for the two halves to hold a model: where each object is, and what has to be
// in each of its words. None of this is compiled.
part proofs/reading, proofs/collecting, proofs/writing

import ./halves { half_bit, null }
import ./header { max_object_size, moved_bit }
import ./moving { is_move }
import ./model { Model, Object, replaced }

// The position of an object that isn't in a half.
pub const nowhere = -1

// An object's shape, and its position in each half. One that's in both has been copied. One that's
// in neither was garbage at some flip.
pub spec data Place { link_count: Int, word_count: Int, to: Int, from: Int }

// What a proof remembers about the halves, beside what's in them. Layout explains the fields.
pub spec data Ledger { model: Model, places: List<Place>, owners: List<Int>, earlier_steps: Int }

// The fields of Halves, as values that a proof can take apart and put together.
pub spec data Layout {
  to: List<u32>,
  from: List<u32>,
  roots: List<u32>,
  open_roots: Int,
  to_half: Int,
  gap_start: Int,
  gap_end: Int,
  roots_left: Int,
  next_link: Int,
  links_end: Int,
  next_object: Int,
  model: Model,

  // The place of each of the model's objects.
  places: List<Place>,

  // The id of the object that each copied word is part of.
  owners: List<Int>,

  // The steps that were taken before the latest flip.
  earlier_steps: Int,
}

pub spec fn Place.of_new(object: Object, position: Int) -> Place {
  Place {
    link_count: object.links.size,
    word_count: object.words.size,
    to: position,
    from: nowhere,
  }
}

pub spec fn Place.size(self) -> Int { 1 + @link_count + @word_count }

pub spec fn Place.header(self) -> Int { @word_count * 0x1_0000 + @link_count }

// The memory holds the model.
pub spec fn Layout.is_intact(self) -> Bool {
  opaque
  @has_bounds()
    and @has_places()
    and @has_owners()
    and @has_headers()
    and @has_words()
    and @has_links()
    and @has_roots()
    and @has_totals()
}

pub spec fn Layout.ledger(self) -> Ledger {
  Ledger { model: @model, places: @places, owners: @owners, earlier_steps: @earlier_steps }
}

pub spec fn Layout.has(self, id: Int) -> Bool { 0 <= id < @places.size }

pub spec fn Layout.place(self, id: Int) -> Place {
  if @has(id) {
    @places[id]
  } else {
    Place { link_count: 0, word_count: 0, to: nowhere, from: nowhere }
  }
}

// Whether an object is at this position in the to-space.
pub spec fn Layout.is_at(self, id: Int, position: Int) -> Bool {
  @has(id) and position >= 0 and @places[id].to == position
}

pub spec fn Layout.from_half(self) -> Int { half_bit - @to_half }

// The positions that divide the to-space are in order, and each list has the right size.
spec fn Layout.has_bounds(self) -> Bool {
  0 <= @next_link <= @links_end <= @next_object <= @gap_start <= @gap_end <= @to.size
    and @from.size == @to.size < null
    and 0 <= @roots_left <= @roots.size
    and (@to_half == 0 or @to_half == half_bit)
    and @roots.size == @model.roots.size
    and @places.size == @model.objects.size
    and @owners.size == @gap_start
}

// Copies are below the gap and new objects are above it, and no two objects overlap.
spec fn Layout.has_places(self) -> Bool {
  (every id in 0..@places.size { @fits(@places[id], @model.object(id)) })
    and every a in 0..@places.size {
      every b in 0..@places.size { a == b or are_apart(@places[a], @places[b]) }
    }
}

spec fn Layout.fits(self, place: Place, object: Object) -> Bool {
  place.link_count == object.links.size
    and place.word_count == object.words.size
    and place.size() <= max_object_size
    and (place.from < 0 or place.from + place.size() <= @from.size)
    and (place.to < 0 or place.from < 0 or place.to + place.size() <= @gap_start)
    and (place.to < 0 or place.from >= 0 or @gap_end <= place.to <= @to.size - place.size())
    and (place.to < 0 or not place.to < @next_object < place.to + place.size())
}

spec fn are_apart(a: Place, b: Place) -> Bool {
  (a.to < 0 or b.to < 0 or a.to + a.size() <= b.to or b.to + b.size() <= a.to)
    and (a.from < 0 or b.from < 0 or a.from + a.size() <= b.from or b.from + b.size() <= a.from)
}

// The copies have no space between them, and the scan's links are those of one of them.
spec fn Layout.has_owners(self) -> Bool {
  (every position, id in @owners {
    @has(id) and 0 <= @places[id].to <= position < @places[id].to + @places[id].size()
  })
    and if @next_link < @links_end {
      place = @place(@owner(@next_link))
      place.to < @next_link and @links_end == place.to + 1 + place.link_count
    }
}

pub spec fn Layout.owner(self, position: Int) -> Int {
  if 0 <= position < @owners.size { @owners[position] } else { nowhere }
}

pub spec fn word_at(words: [u32], position: Int) -> u32 {
  if 0 <= position < words.size { words[position] } else { 0 }
}

// A word of an object's latest version, which is its copy if it has one.
spec fn Layout.word(self, place: Place, offset: Int) -> u32 {
  if place.to >= 0 { word_at(@to, place.to + offset) } else { word_at(@from, place.from + offset) }
}

spec fn Place.is_kept(self) -> Bool { @to >= 0 or @from >= 0 }

spec fn Layout.has_headers(self) -> Bool {
  every id in 0..@places.size { @has_header(id) }
}

spec fn Layout.has_header(self, id: Int) -> Bool {
  place = @place(id)
  (if place.is_kept() { @word(place, 0) == place.header() })
    and if place.to >= 0 and place.from >= 0 { word_at(@from, place.from) == moved_bit + place.to }
}

spec fn Layout.has_words(self) -> Bool {
  every id in 0..@places.size {
    every index in 0..@model.object(id).words.size { @has_word(id, index) }
  }
}

spec fn Layout.has_word(self, id: Int, index: Int) -> Bool {
  place = @place(id)
  if place.is_kept() {
    @word(place, 1 + place.link_count + index) == word_at(@model.object(id).words, index)
  }
}

spec fn Layout.has_links(self) -> Bool {
  every id in 0..@places.size {
    every index in 0..@model.object(id).links.size { @has_link(id, index) }
  }
}

spec fn Layout.has_link(self, id: Int, index: Int) -> Bool {
  require 0 <= index < @model.object(id).links.size

  place = @place(id)
  may_be_stale = place.to < 0 or @is_unscanned(place.to + 1 + index)
  if place.is_kept() {
    @leads_to(@word(place, 1 + index), @model.object(id).links[index], may_be_stale)
  }
}

spec fn Layout.is_unscanned(self, position: Int) -> Bool {
  @next_link <= position < @links_end or @next_object <= position < @gap_start
}

spec fn Layout.has_roots(self) -> Bool {
  every index in 0..@model.roots.size {
    @leads_to(@root(index), @model.roots[index], index >= @roots.size - @roots_left)
  }
}

spec fn Layout.root(self, index: Int) -> u32 {
  if index < @open_roots { word_at(@roots, index) } else { null }
}

// A link holds its target's address in the to-space, or until it's scanned, the one that it had in
// the from-space.
pub spec fn Layout.leads_to(self, link: Int, target: Int?, may_be_stale: Bool) -> Bool {
  id = target else return link == null
  place = @place(id)
  (place.to >= 0 and link == @to_half + place.to)
    or (may_be_stale and place.from >= 0 and link == @from_half() + place.from)
}

// The copies fill the space below the gap, and with the new objects, all but the gap. What was live
// fitted in a half.
spec fn Layout.has_totals(self) -> Bool {
  @gap_start == @places.sum(place => place.size_if(place.from >= 0 and place.to >= 0))
    and @used() == @places.sum(place => place.size_if(place.to >= 0))
    and @live_at_flip() <= @from.size
}

spec fn Place.size_if(self, is_counted: Bool) -> Int {
  if is_counted { @size() } else { 0 }
}

pub spec fn Layout.used(self) -> Int { @to.size - (@gap_end - @gap_start) }

// The words that were live when the latest cycle started.
pub spec fn Layout.live_at_flip(self) -> Int {
  @places.sum(place => place.size_if(place.from >= 0))
}

// The words that have ever been allocated, copied or scanned. It's worked out from where the
// objects and the scan are, and not from the heap's own count. The scan skips an object's data.
pub spec fn Layout.steps(self) -> Int {
  scanned =
    @roots.size - @roots_left + @next_object - (@links_end - @next_link) - @data_below(@next_object)
  @earlier_steps + @used() + scanned
}

spec fn Layout.data_below(self, position: Int) -> Int {
  @places.sum(place => place.data_below(position))
}

spec fn Place.data_below(self, position: Int) -> Int {
  if 0 <= @to < position { @word_count } else { 0 }
}

// These two find the object that starts at a position.

pub spec fn Layout.id_in_to(self, position: Int) -> Int {
  @places.find_where(place => place.to == position) else nowhere
}

pub spec fn Layout.id_in_from(self, position: Int) -> Int {
  @places.find_where(place => place.from == position) else nowhere
}

// These two say whether there is one.

pub spec fn Layout.has_object_at(self, position: Int) -> Bool {
  @is_at(@id_in_to(position), position)
}

pub spec fn Layout.has_old(self, position: Int) -> Bool {
  position >= 0 and @has(@id_in_from(position))
}

pub spec fn Layout.target_at(self, position: u32?) -> Int? {
  if position is some(at) { @id_in_to(at) } else { none }
}

pub spec fn Layout.link_to(self, target: Int?) -> Int {
  if target is some(id) { @to_half + @place(id).to } else { null }
}

// No object that was in the to-space has moved, and no other has changed its old position.
pub spec fn Layout.keeps_places_of(self, earlier: Layout) -> Bool {
  @places.size == earlier.places.size and every id, was in earlier.places {
    @places[id] == was or (was.to < 0 and @places[id] == Place { ..was, to: @places[id].to })
  }
}

// Nothing has happened since an earlier layout but this many steps of collecting.
pub spec fn Layout.follows(self, earlier: Layout, steps: Int) -> Bool {
  @model == earlier.model
    and if earlier.is_intact() {
      @is_intact()
        and @keeps_places_of(earlier)
        and @live_at_flip() == earlier.live_at_flip()
        and @steps() == earlier.steps() + steps
    }
}

// The object that a stale link led to has its one copy at this position.
pub spec fn Layout.has_moved(self, link: Int, position: Int, earlier: Layout) -> Bool {
  old_position = link - earlier.from_half()
  if earlier.is_intact() and earlier.has_old(old_position) {
    @follows(earlier, @gap_start - earlier.gap_start)
      and @has_object_at(position)
      and @id_in_to(position) == earlier.id_in_from(old_position)
  }
}

// The rest say what each change to the halves does to their layout. The lemmas in proofs/ show that
// each one keeps it intact.

// The object at a position in the from-space has been moved, which copied `copied` words.
pub spec fn Layout.after_move(self, object: Int, copied: Int, to: [u32], from: [u32]) -> Layout {
  id = @id_in_from(object)
  if copied == 0 { return self }

  Layout {
    ..self,
    to,
    from,
    gap_start: @gap_start + copied,
    places: replaced(@places, id, Place { ..@place(id), to: @gap_start }),
    owners: @owners + range_list(0, copied).map(_ => id),
  }
}

pub spec fn Layout.after_store(self, position: Int, value: u32) -> Layout {
  Layout { ..self, to: replaced(@to, position, value) }
}

// The scan has passed the next header.
pub spec fn Layout.after_header(self) -> Layout {
  first_word = word_at(@to, @next_object)
  Layout {
    ..self,
    next_link: @next_object + 1,
    links_end: @next_object + 1 + header.link_count(first_word),
    next_object: @next_object + header.size_of(first_word),
  }
}

// The object has been written at the end of the gap.
pub spec fn Layout.after_allocation(self, object: Object, to: [u32]) -> Layout {
  position = @gap_end - object.size()
  place = Place.of_new(object, position)
  Layout {
    ..self,
    to,
    gap_end: position,
    model: @model.with_object(object),
    places: @places + [place],
  }
}

// Only live objects keep a place. So the proof that every link leads to a place, which the rest of
// the cycle keeps true, is also the proof that it copies no garbage.
pub spec fn Layout.after_flip(self, newest: Int?) -> Layout {
  Layout {
    to: @from,
    from: @to,
    roots: @roots,
    open_roots: @open_roots,
    to_half: @from_half(),
    gap_start: 0,
    gap_end: @to.size,
    roots_left: @roots.size,
    next_link: 0,
    links_end: 0,
    next_object: 0,
    model: @model,
    places: range_list(0, @places.size).map(id => @place_after_flip(newest, id)),
    owners: [],
    earlier_steps: @steps(),
  }
}

spec fn Layout.place_after_flip(self, newest: Int?, id: Int) -> Place {
  from = if @model.is_live(newest, id) { @place(id).to } else { nowhere }
  Place { ..@place(id), to: nowhere, from }
}
