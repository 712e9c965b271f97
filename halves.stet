// The heap's memory, which is one list of 32-bit words. An address is an index into it.
//
//     null | roots | first half | second half
//
// The program works in one half, the to-space. A cycle empties the other, the from-space, by
// copying what's reachable to the start of the to-space. New objects go at its end:
//
//     scanned copies | unscanned copies | gap | new objects
//
// Only unscanned copies and roots can hold an address in the from-space, and `follow` replaces such
// an address before anyone sees it. So the program can't store one, and writes need no barrier.
import ./header { ObjectSize, max_address }

// The link that leads nowhere.
pub const null: u32 = 0
pub const first_root = 1

// Unused words start as this and not as 0, so that the system has to supply every page at the
// start, and not in the middle of some later call.
const unused: u32 = 0x7fff_ffff

pub type Position = Int where 0 <= it <= max_address

pub type Halves {
  pub readonly memory: List<u32>,
  pub readonly root_count: Position,
  pub readonly half_size: Position,
  pub readonly largest_object: ObjectSize,
  pub readonly to_start: Position,
  pub readonly from_start: Position,

  // The words that objects, live or not, took up when the from-space was left.
  pub readonly from_used: Position = 0,

  // The free words of the to-space are gap_start..gap_end.
  pub readonly gap_start: Position,
  pub readonly gap_end: Position,

  // The scan has yet to visit the links next_link..links_end, which are roots or belong to one
  // object, and the objects next_object..gap_start. It can stop between any two links.
  pub readonly next_link: Position = 0,
  pub readonly links_end: Position = 0,
  pub readonly next_object: Position,
}
  claim @to_start <= @next_object <= @gap_start <= @gap_end <= @to_start + @half_size
  claim @next_link <= @links_end
  claim (@to_start - @from_start).abs() == @half_size
  claim max(@to_start, @from_start) + @half_size <= max_address

// The number of words of memory that a heap takes.
pub fn total_size(root_count: Position, half_size: Position) -> Int {
  first_root + root_count + 2 * half_size
}

pub fn Halves.new(root_count: Position, half_size: Position, largest_object: ObjectSize) -> Halves {
  require total_size(root_count, half_size) <= max_address

  to_start = first_root + root_count
  var memory = List.filled(total_size(root_count, half_size), unused)
  memory[..to_start].fill(null)
  Halves {
    memory,
    root_count,
    half_size,
    largest_object,
    to_start,
    from_start: to_start + half_size,
    gap_start: to_start,
    gap_end: to_start + half_size,
    next_object: to_start,
  }
}

pub fn Halves.gap(self) -> Int { @gap_end - @gap_start }

// The words that have been copied since the last flip.
pub fn Halves.copied(self) -> Int { @gap_start - @to_start }

// The roots and copied words that the scan hasn't passed.
pub fn Halves.unscanned(self) -> Int { (@links_end - @next_link) + (@gap_start - @next_object) }

pub fn Halves.is_collecting(self) -> Bool { @unscanned() > 0 }

// The words that new objects can take. During a cycle, enough of the gap is kept back to copy all
// the rest of the from-space, so that a copy finds room however much turns out to be live.
pub fn Halves.room(self) -> Int {
  if @is_collecting() { @gap() - (@from_used - @copied()) } else { @gap() }
}

// Makes an object, and returns its address. The caller has to store its links and data.
pub fn Halves.place(edit self, size: ObjectSize, link_count: Size) -> u32 {
  require size <= @room() <= @gap(), link_count < size

  @gap_end -= size
  @memory[@gap_end] = header.in_place(size, link_count)
  u32(@gap_end)
}

pub fn Halves.link_count(self, object: u32) -> Int { header.link_count(@memory[object]) }

pub fn Halves.word_count(self, object: u32) -> Int {
  header.size_of(@memory[object]) - 1 - @link_count(object)
}

// A slot is the address of a root, a link or a data word. These three test the program's index.

pub fn Halves.root_slot(self, index: Int) -> Int {
  require 0 <= index < @root_count

  first_root + index
}

pub fn Halves.link_slot(self, object: u32, index: Int) -> Int {
  require 0 <= index < @link_count(object)

  Int(object) + 1 + index
}

pub fn Halves.word_slot(self, object: u32, index: Int) -> Int {
  require 0 <= index < @word_count(object)

  Int(object) + 1 + @link_count(object) + index
}

pub fn Halves.store(edit self, slot: Int, value: u32) { @memory[slot] = value }

pub fn Halves.is_in_from_space(self, address: u32) -> Bool {
  // An address below the start wraps to a large number, so one comparison tests both ends.
  address -% u32(@from_start) < u32(@half_size)
}

// Baker's read barrier. Returns the link in a slot, after moving its object out of the from-space
// if it's still there, and the number of words that were copied for that.
pub inline fn Halves.follow(edit self, slot: Int) -> (u32, Size) {
  claim not @is_in_from_space(result.0) and result.1 <= @largest_object

  link = @memory[slot]
  if not @is_in_from_space(link) { return (link, 0) }
  if not @is_collecting() { corrupt() }
  (address, copied) = @move(link)
  @memory[slot] = address
  (address, copied)
}

// Returns the address of a from-space object's one copy, and the number of words that were copied,
// which is 0 if the copy had been made already.
pub inline fn Halves.move(edit self, object: u32) -> (u32, Size) {
  claim not @is_in_from_space(result.0) and result.1 <= @largest_object

  first_word = @memory[object]
  if header.is_moved(first_word) {
    copy_address = header.new_address(first_word)
    if not @to_start <= copy_address < @gap_start { corrupt() }
    return (copy_address, 0)
  }

  size = header.size_of(first_word)
  if not 1 <= size <= min(@largest_object, @gap()) { corrupt() }
  address = u32(@gap_start)
  @memory.copy_items(object, address, size)
  @memory[object] = header.moved_to(address)
  @gap_start += size
  (address, size)
}

// Starts a cycle by swapping the halves. It takes constant time, since the roots are scanned a few
// at a time, and are read through the barrier like any other link.
pub fn Halves.flip(edit self) {
  require not @is_collecting()

  @from_used = @half_size - @gap()
  (@to_start, @from_start) = (@from_start, @to_start)
  @gap_start = @to_start
  @gap_end = @to_start + @half_size
  @next_link = first_root
  @links_end = first_root + @root_count
  @next_object = @to_start
}

// Scans until it has taken `effort` steps or the cycle has ended, and returns the steps that it
// took. A step visits a header or a link, or copies a word. An object is copied whole, so the last
// one can take the scan past its effort.
pub fn Halves.scan(edit self, effort: Size) -> Int {
  claim 0 <= result <= effort + @largest_object
  claim result >= effort or not @is_collecting()

  // No step is wasted, and nothing changes but the cycle's own progress.
  claim @progress() >= (old self).progress() + result
  claim @is_later_in_cycle_than(old self)

  var steps = 0
  while steps < effort {
    invariant @progress() >= (old self).progress() + steps and @is_later_in_cycle_than(old self)

    if @next_link < @links_end {
      (_, copied) = @follow(@next_link)
      @next_link += 1
      steps += 1 + copied
    } else if @next_object < @gap_start {
      first_word = @memory[@next_object]
      (size, link_count) = (header.size_of(first_word), header.link_count(first_word))
      if not link_count < size <= @gap_start - @next_object { corrupt() }
      @next_link = @next_object + 1
      @links_end = @next_link + link_count
      @next_object += size
      steps += 1
    } else {
      break
    }
  }

  steps
}

// Only a bug here, or a Ref from another heap, can lead to this.
fn corrupt() -> never { panic("the heap is corrupt") }

// Rises by one for each word that's copied, and by one for each word or root that the scan passes.
spec fn Halves.progress(self) -> Int { 2 * @copied() - @unscanned() }

spec fn Halves.is_later_in_cycle_than(self, earlier: Halves) -> Bool {
  @gap_start >= earlier.gap_start
    and @gap_end == earlier.gap_end
    and @to_start == earlier.to_start
    and @from_used == earlier.from_used
}
