// Moves one object from the from-space to the to-space.
import ./header { ObjectSize }
import ./halves { Position, corrupt }

// A small object is copied as a whole block, along with whatever follows it, since that's faster
// than branching on its size. The extra words land in the gap, where nothing reads them.
const block = 32

// Returns the position of a from-space object's one copy, and the number of words that were copied,
// which is 0 if the copy had been made already. The words gap_start..gap_end have to be free.
pub inline fn move(
  edit to: [u32],
  edit from: [u32],
  object: Size,
  gap_start: Position,
  gap_end: Position,
  largest_object: ObjectSize,
) -> (u32, Size) {
  require gap_end <= to.size
  claim is_move(old to, old from, to, from, object, gap_start, gap_end, result.0, result.1)

  first_word = from[object]
  if header.is_moved(first_word) {
    position = header.new_position(first_word)
    if position >= gap_start { corrupt() }
    return (position, 0)
  }

  size = header.size_of(first_word)
  if size > largest_object { corrupt() }
  if size <= block and gap_start <= gap_end - block and object <= from.size - block {
    to[gap_start..gap_start + block].copy_from(from[object..object + block])
  } else {
    if size > gap_end - gap_start { corrupt() }
    to[gap_start..gap_start + size].copy_from(from[object..object + size])
  }

  from[object] = header.moved_to(u32(gap_start))
  (u32(gap_start), size)
}

// What a move does to the two halves. It may leave anything in the gap's first 32 words, which is
// the only work that isn't counted in steps.
pub spec fn is_move(
  old_to: [u32],
  old_from: [u32],
  to: [u32],
  from: [u32],
  object: Int,
  gap_start: Int,
  gap_end: Int,
  position: Int,
  copied: Int,
) -> Bool {
  first_word = old_from.get(object) else return false
  if header.is_moved(first_word) {
    return position == header.new_position(first_word)
      and copied == 0
      and to == old_to
      and from == old_from
  }

  position == gap_start
    and copied == header.size_of(first_word)
    and 0 <= gap_start <= gap_end - copied
    and gap_end <= to.size == old_to.size
    and object + copied <= from.size == old_from.size
    and (every at in 0..to.size {
      gap_start <= at < min(gap_start + max(copied, 32), gap_end) or to[at] == old_to[at]
    })
    and (every at in gap_start..gap_start + copied { to[at] == old_from[at - gap_start + object] })
    and every at in 0..from.size {
      from[at] == if at == object { header.moved_bit + position } else { old_from[at] }
    }
}
