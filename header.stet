// The first word of an object, which its links and then its data words follow.
//
//     in place:  0 | word count, 15 bits | link count, 16 bits
//     moved:     1 | new position, 31 bits

pub const moved_bit: u32 = 1 << 31

// These two limits come from the widths of the header's fields.
pub const max_object_size = (1 << 15) - 1
pub const max_address = (1 << 31) - 1

// A number of words, which includes the header.
pub type ObjectSize = Int where 1 <= it <= max_object_size

pub fn in_place(links: Size, words: Size) -> u32 {
  require 1 + links + words <= max_object_size
  claim not is_moved(result) and link_count(result) == links and word_count(result) == words

  u32(words * 0x1_0000 + links)
}

pub fn moved_to(position: u32) -> u32 {
  require position <= max_address
  claim is_moved(result) and new_position(result) == position

  position + moved_bit
}

pub fn is_moved(header: u32) -> Bool { header >= moved_bit }

pub fn new_position(header: u32) -> u32 {
  require is_moved(header)

  header - moved_bit
}

pub fn size_of(header: u32) -> Int { 1 + link_count(header) + word_count(header) }

pub fn link_count(header: u32) -> Int { Int(header % 0x1_0000) }

pub fn word_count(header: u32) -> Int { Int(header / 0x1_0000) }
