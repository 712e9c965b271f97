// The heap's memory, which is one list of 32-bit words. An address is an index into it.
//
//     null | roots | first half | second half
//
// Objects are allocated in one half, the to-space, from its end downward.
import ./header { ObjectSize, max_address }

// The link that leads nowhere.
pub const null: u32 = 0
pub const first_root = 1

// Unused words start as this and not as 0, so that the system has to supply every page at the
// start, and not in the middle of some later call.
const unused: u32 = 0x7fff_ffff

pub type Position = Int where 0 <= it <= max_address

pub type Halves {
  pub readonly memory: List<u32>,
  pub readonly root_count: Position,
  pub readonly half_size: Position,
  pub readonly to_start: Position,

  // The free words of the to-space are gap_start..gap_end.
  pub readonly gap_start: Position,
  pub readonly gap_end: Position,
}

// The number of words of memory that a heap takes.
pub fn total_size(root_count: Position, half_size: Position) -> Int {
  first_root + root_count + 2 * half_size
}

pub fn Halves.new(root_count: Position, half_size: Position) -> Halves {
  require total_size(root_count, half_size) <= max_address

  to_start = first_root + root_count
  var memory = List.filled(total_size(root_count, half_size), unused)
  memory[..to_start].fill(null)
  Halves {
    memory,
    root_count,
    half_size,
    to_start,
    gap_start: to_start,
    gap_end: to_start + half_size,
  }
}

pub fn Halves.gap(self) -> Int { @gap_end - @gap_start }

// Makes an object, and returns its address. The caller has to store its links and data.
pub fn Halves.place(edit self, size: ObjectSize, link_count: Size) -> u32 {
  require size <= @gap(), link_count < size

  @gap_end -= size
  @memory[@gap_end] = header.in_place(size, link_count)
  u32(@gap_end)
}

pub fn Halves.link_count(self, object: u32) -> Int { header.link_count(@memory[object]) }

pub fn Halves.word_count(self, object: u32) -> Int {
  header.size_of(@memory[object]) - 1 - @link_count(object)
}

// A slot is the address of a root, a link or a data word. These three test the program's index.

pub fn Halves.root_slot(self, index: Int) -> Int {
  require 0 <= index < @root_count

  first_root + index
}

pub fn Halves.link_slot(self, object: u32, index: Int) -> Int {
  require 0 <= index < @link_count(object)

  Int(object) + 1 + index
}

pub fn Halves.word_slot(self, object: u32, index: Int) -> Int {
  require 0 <= index < @word_count(object)

  Int(object) + 1 + @link_count(object) + index
}

pub fn Halves.store(edit self, slot: Int, value: u32) { @memory[slot] = value }
