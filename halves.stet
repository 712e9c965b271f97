// The heap's memory, which is its roots and two halves of 32-bit words. An address has its half's
// number in the top bit, and a position in that half below it.
//
// The program works in one half, the to-space. A cycle empties the other, the from-space, by
// copying what's reachable to the start of the to-space. New objects go at its end:
//
//     scanned copies | unscanned copies | gap | new objects
//
// A link that leads into the from-space is stale. Since it names its half, the flip makes it so
// without touching it. XOR with the to-space's number puts it past the end of that half, and null
// is there too. So the read barrier is one comparison.
//
// Only unscanned copies and roots can hold a stale link, and it's replaced before anyone sees it.
// So the program can't store one, and writes need no barrier.
import ./header { ObjectSize, max_address }
import ./layout { Layout, Ledger }
import ./limits { Limits, WordCount }
import ./model { Model, Object }
import ./moving
import ./roots { Roots }

pub const half_bit: u32 = 1 << 31

// The link that leads nowhere. No half is this large.
pub const null: u32 = 0x7fff_ffff

// Unused words start as this and not as 0, so that the system has to supply every page at the
// start, and not in the middle of some later call.
const unused: u32 = 0x7fff_ffff

// The index of a word in a half, or the end of a range of them.
pub type Position = Int where 0 <= it <= max_address

// A half's number, as it stands in an address.
pub type Half = u32 where it == 0 or it == half_bit

pub type Halves {
  pub readonly to: List<u32>,
  pub readonly from: List<u32>,
  pub readonly largest_object: ObjectSize,
  pub readonly to_half: Half = 0,

  // The words that objects, live or not, took up when the from-space was left.
  pub readonly from_used: WordCount = 0,

  // The free words of the to-space are gap_start..gap_end.
  pub readonly gap_start: Position = 0,
  pub readonly gap_end: Position,

  // The scan has yet to visit the last roots_left roots, the links next_link..links_end of one
  // object, and the objects next_object..gap_start. It can stop between any two links.
  pub readonly roots_left: WordCount = 0,
  pub readonly next_link: Position = 0,
  pub readonly links_end: Position = 0,
  pub readonly next_object: Position = 0,

  // These are writable, since Roots keeps its own rules.
  pub roots: Roots,

  // What the memory stands for, which layout.stet explains.
  pub readonly ledger: ProofOnly<Ledger>,
} where gap_end <= to.size
  claim @next_object <= @gap_start <= @gap_end and @next_link <= @links_end
  claim @from.size == @to.size <= max_address

pub fn Halves.new(limits: Limits, first_serial: Int) -> Halves {
  spec empty = Model.empty(limits.declared_roots())
  require limits.fit_in_memory(), first_serial >= 0
  claim result.layout().is_intact() and result.ledger.places.size == 0
  claim result.ledger.model == empty

  // The system may put off supplying a page of zeros until it's used.
  claim not result.to.has(0) and not result.from.has(0) and not result.roots.links.has(0)

  Halves {
    to: List.filled(limits.half_size, unused),
    from: List.filled(limits.half_size, unused),
    largest_object: limits.largest_object,
    roots: Roots(limits, first_serial),
    gap_end: limits.half_size,
    ledger: proof_only(Ledger { model: empty, places: [], owners: [], earlier_steps: 0 }),
  }
}

pub fn Halves.gap(self) -> Int { @gap_end - @gap_start }

// The words that have been copied since the last flip.
pub fn Halves.copied(self) -> WordCount { @gap_start }

// The roots and copied words that the scan hasn't passed.
pub fn Halves.unscanned(self) -> Int {
  @roots_left + (@links_end - @next_link) + (@gap_start - @next_object)
}

pub fn Halves.is_collecting(self) -> Bool { @unscanned() > 0 }

// The words that new objects can take. During a cycle, enough of the gap is kept back to copy all
// the rest of the from-space, so that a copy finds room however much turns out to be live.
pub fn Halves.room(self) -> Int {
  if @is_collecting() { @gap_end - @from_used } else { @gap() }
}

// Makes an object, and returns its position. The caller has to store its links and data.
pub inline fn Halves.place(edit self, link_count: Size, word_count: Size) -> u32 {
  require 1 + link_count + word_count <= @gap()

  @gap_end -= 1 + link_count + word_count
  @to[@gap_end] = header.in_place(link_count, word_count)
  u32(@gap_end)
}

pub inline fn Halves.store(edit self, position: Int, value: u32) { @to[position] = value }

pub inline fn Halves.store_all(edit self, position: Int, values: [u32]) {
  @to[position..position + values.size].copy_from(values)
}

pub inline fn Halves.fill(edit self, position: Int, count: Size, value: u32) {
  @to[position..position + count].fill(value)
}

// These two tell the model what the program has just written. They compile to nothing.

pub inline fn Halves.note_write(edit self, model: ProofOnly<Model>) {
  @ledger = proof_only(Ledger { ..@ledger, model })
}

pub inline fn Halves.note_object(edit self, before: ProofOnly<Layout>, object: ProofOnly<Object>) {
  proved require @layout() == Layout { ..before, to: @to, gap_end: before.gap_end - object.size() }
  claim @layout() == before.after_allocation(object, @to)
  claim if before.is_intact() and before.is_allocation(object, @to) {
    @layout().is_intact()
      and before.places.size == before.model.objects.size
      and @layout().live_at_flip() == before.live_at_flip()
      and @layout().steps() == before.steps() + object.size()
  }

  @ledger = proof_only(before.after_allocation(object, @to).ledger())
  proof if before.is_intact() and before.is_allocation(object, @to) {
    layout.intact_after_allocation(before, object, @to)
  }
}

// These two convert between a position in the to-space and the link that leads there.

pub inline fn Halves.link_to(self, position: u32) -> u32 {
  claim if position < half_bit { result == @to_half + position }

  position ^ @to_half
}

pub inline fn Halves.position_of(self, link: u32) -> u32 {
  claim result == if link >= @to_half { link - @to_half } else { link + @to_half }

  link ^ @to_half
}

pub inline fn Halves.is_in_to_space(self, link: u32) -> Bool {
  claim result == (0 <= link - @to_half < @to.size)

  @position_of(link) < @to.size
}

pub fn Halves.is_in_from_space(self, link: u32) -> Bool { @is_in_to_space(link ^ half_bit) }

// Returns the position of the one copy of the object that a stale link leads to, and the number of
// words that were copied, which is 0 if the copy had been made already.
pub inline fn Halves.move(edit self, link: u32) -> (u32, Size) {
  spec before = (old self).layout()
  spec old_position = link - before.from_half()

  claim result.0 < @to.size and result.1 <= @largest_object
  claim @layout().has_moved(link, result.0, before) and @gap_start == before.gap_start + result.1

  object = @position_of(link ^ half_bit)
  (position, copied) =
    moving.move(edit @to, edit @from, object, @gap_start, @gap_end, @largest_object)
  @gap_start += copied
  spec after = before.after_move(object, copied, @to, @from)
  @ledger = proof_only(after.ledger())
  proof if before.is_intact() and before.has_old(old_position) {
    prove object == old_position
    layout.intact_after_move(before, object, position, copied, @to, @from)
    layout.read_header(after, before.id_in_from(object), position)
  }

  (position, copied)
}

// Starts a cycle by swapping the halves. It takes constant time, since the roots are scanned a few
// at a time, and are read through the barrier like any other link. Only the proofs need the
// position of the newest object, which is live though no root may lead to it.
pub fn Halves.flip(edit self, newest: ProofOnly<u32?>) {
  spec id = (old self).layout().target_at(newest)
  require not @is_collecting()
  claim @layout() == (old self).layout().after_flip(id)

  @ledger = proof_only(@layout().after_flip(id).ledger())
  @from_used = @to.size - @gap()
  swap(edit @to, edit @from)
  @to_half ^= half_bit
  (@gap_start, @gap_end) = (0, @to.size)
  (@roots_left, @next_link, @links_end, @next_object) = (@roots.links.size, 0, 0, 0)
}

// Scans until it has taken `effort` steps or the cycle has ended, and returns the steps that it
// took. A step visits a header or a link, or copies a word. An object is copied whole, so the last
// one can take the scan past its effort.
pub inline fn Halves.scan(edit self, effort: Size) -> Int {
  claim 0 <= result <= effort + @largest_object
  claim result >= effort or not @is_collecting()

  // No step is wasted, and nothing changes but the cycle's own progress.
  claim @progress() >= (old self).progress() + result
  claim @is_later_in_cycle_than(old self)
  claim @layout().follows((old self).layout(), result)
  claim terminates

  var left: Int = effort
  if @roots_left > 0 { left -= @scan_roots(effort) }
  spec start = (old self).layout()
  spec var now = @layout()

  // The loop works on locals, which stay in registers.
  var next_link: Position = @next_link, links_end: Position = @links_end
  var next_object: Position = @next_object, gap_start: Position = @gap_start
  (largest_object, to_half, from_half) = (@largest_object, @to_half, @to_half ^ half_bit)
  gap_end = @gap_end
  edit to = @to[..]
  edit from = @from[..]
  while left > 0 {
    invariant now == Layout { ..now, to, from, gap_start, next_link, links_end, next_object }
    invariant now
      == Layout { ..now, roots: @roots.links, roots_left: @roots_left, gap_end, to_half }
    invariant now.open_roots == @roots.open_count()
    invariant now.follows(start, effort - left)

    if next_link < links_end {
      object = to[next_link] ^ from_half
      if object < from.size {
        (position, copied) =
          moving.move(edit to, edit from, object, gap_start, gap_end, largest_object)
        link = position ^ to_half
        proof layout.scan_stale_link(start, effort - left, now, object, copied, link, to, from)
        spec now = now.after_move(object, copied, to, from).after_store(next_link, link)
        to[next_link] = link
        gap_start += copied
        left -= copied
      }

      proof layout.scan_link(start, effort - left, now)
      spec now = Layout { ..now, next_link: next_link + 1 }
      next_link += 1
    } else if next_object < gap_start {
      first_word = to[next_object]
      object_end = next_object + header.size_of(first_word)
      if object_end > gap_start { corrupt() }
      next_link = next_object + 1
      links_end = next_link + header.link_count(first_word)
      next_object = object_end
      proof layout.scan_header(start, effort - left, now)
      spec now = now.after_header()
    } else {
      break
    }

    left -= 1
  }

  (@next_link, @links_end, @next_object, @gap_start) =
    (next_link, links_end, next_object, gap_start)
  @ledger = proof_only(now.ledger())
  effort - left
}

// The first part of a scan, which ends when it has taken `effort` steps or passed the last root.
// A closed root takes a step, as a null one does.
fn Halves.scan_roots(edit self, effort: Size) -> Size {
  spec start = (old self).layout()
  claim @layout().follows(start, result)

  var steps = 0
  while steps < effort and @roots_left > 0 {
    invariant @layout().follows(start, steps)

    index = @roots.links.size - @roots_left
    if index < @roots.open_count() and @is_in_from_space(@roots.get(index)) {
      proof if start.is_intact() {
        layout.read_root(@layout(), index)
        layout.read_target(@layout(), @roots.get(index), @ledger.model.roots[index])
      }

      (position, copied) = @move(@roots.get(index))
      proof if start.is_intact() {
        layout.intact_after_set_root(
          @layout(),
          index,
          @ledger.model.roots[index],
          @link_to(position),
        )
      }

      @roots.set(index, @link_to(position))
      steps += copied
    }

    proof if start.is_intact() { layout.intact_after_pass_root(@layout()) }
    @roots_left -= 1
    steps += 1
  }

  steps
}

// Only a bug here can lead to this.
pub fn corrupt() -> never { panic("the heap is corrupt") }

pub spec fn Halves.layout(self) -> Layout {
  Layout {
    to: @to,
    from: @from,
    roots: @roots.links,
    open_roots: @roots.open_count(),
    to_half: @to_half,
    gap_start: @gap_start,
    gap_end: @gap_end,
    roots_left: @roots_left,
    next_link: @next_link,
    links_end: @links_end,
    next_object: @next_object,
    model: @ledger.model,
    places: @ledger.places,
    owners: @ledger.owners,
    earlier_steps: @ledger.earlier_steps,
  }
}

// Rises by one for each word that's copied, and by one for each word or root that the scan passes.
spec fn Halves.progress(self) -> Int { 2 * @copied() - @unscanned() }

spec fn Halves.is_later_in_cycle_than(self, earlier: Halves) -> Bool {
  @gap_start >= earlier.gap_start
    and @gap_end == earlier.gap_end
    and @to.size == earlier.to.size
    and @roots.numbered_count == earlier.roots.numbered_count
    and identical(@roots.handles, earlier.roots.handles)
    and @from_used == earlier.from_used
}
