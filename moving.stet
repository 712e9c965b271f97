// Moves one object from the from-space to the to-space.
import ./header { ObjectSize }
import ./halves { Position, corrupt }

// A small object is copied as a whole block, along with whatever follows it, since that's faster
// than branching on its size. The extra words land in the gap, where nothing reads them.
const block = 32

// Returns the position of a from-space object's one copy, and the number of words that were copied,
// which is 0 if the copy had been made already. All of `to` from `gap_start` on has to be free.
pub inline fn move(
  edit to: [u32],
  edit from: [u32],
  object: Size,
  gap_start: Position,
  largest_object: ObjectSize,
) -> (u32, Size) {
  first_word = from[object]
  if header.is_moved(first_word) {
    position = header.new_position(first_word)
    if position >= gap_start { corrupt() }
    return (position, 0)
  }

  size = header.size_of(first_word)
  if size > largest_object { corrupt() }
  if size <= block and gap_start <= to.size - block and object <= from.size - block {
    to[gap_start..gap_start + block].copy_from(from[object..object + block])
  } else {
    if size > to.size - gap_start { corrupt() }
    to[gap_start..gap_start + size].copy_from(from[object..object + size])
  }

  from[object] = header.moved_to(u32(gap_start))
  (u32(gap_start), size)
}
