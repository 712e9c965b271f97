// Moves one object from the from-space to the to-space.
import ./header { ObjectSize }
import ./halves { Position, corrupt, stale }

// A small object is copied as a whole block, along with whatever follows it, since that's faster
// than branching on its size. The extra words land in the gap, where nothing reads them. Its links
// have to be in the block's first row, which is one vector.
const block = 32
const row = 8

// What to OR into the first row of a copy, for each number of links.
const stale_bits: [[u32; row]; row] = make_stale_bits()

fn make_stale_bits() -> [[u32; row]; row] {
  var bits = [[u32(0); row]; row]
  for link_count in 0..row {
    for k in 1..=link_count { bits[link_count][k] = stale }
  }

  bits
}

// Returns the address of a from-space object's one copy, and the number of words that were copied,
// which is 0 if the copy had been made already. All of `to` from `gap_start` on has to be free.
pub inline fn move(
  edit to: [u32],
  edit from: [u32],
  object: Size,
  gap_start: Position,
  largest_object: ObjectSize,
) -> (u32, Size) {
  first_word = from[object]
  if header.is_moved(first_word) {
    copy_address = header.new_address(first_word)
    if copy_address >= gap_start { corrupt() }
    return (copy_address, 0)
  }

  (size, link_count) = (header.size_of(first_word), header.link_count(first_word))
  if size > largest_object { corrupt() }
  is_small = size <= block and link_count < row
  if is_small and gap_start <= to.size - block and object <= from.size - block {
    copy_block(edit to[gap_start..gap_start + block], from[object..object + block], link_count)
  } else {
    if size > to.size - gap_start { corrupt() }
    copy_exactly(edit to[gap_start..gap_start + size], from[object..object + size], link_count)
  }

  from[object] = header.moved_to(u32(gap_start))
  (u32(gap_start), size)
}

// These two copy an object, and make the copy's links stale.

inline fn copy_block(edit to: [u32], from: [u32], link_count: Size) {
  require to.size == block, from.size == block, link_count < row

  var first_row = [u32(0); row]
  for k in 0..row { first_row[k] = from[k] | stale_bits[link_count][k] }
  for k in 0..row { to[k] = first_row[k] }
  to[row..block].copy_from(from[row..block])
}

fn copy_exactly(edit to: [u32], from: [u32], link_count: Size) {
  require to.size == from.size, link_count < to.size

  to.copy_from(from)
  for edit link in to[1..1 + link_count] { link |= stale }
}
