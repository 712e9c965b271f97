// The halves have no use for a live limit.
fn new_halves(
  root_count: Int,
  half_size: Int,
  largest_object: Int,
  handle_count: Int = 0,
) -> Halves {
  limits = Limits { half_size, live_limit: 0, largest_object, root_count, handle_count }
  Halves(limits, first_serial: 0)
}

test "objects are laid out from the end of the half" {
  var halves = new_halves(root_count: 2, half_size: 10, largest_object: 6)
  expect halves.to.size == 10 and halves.from.size == 10 and halves.roots.links == [null, null]

  object = halves.place(link_count: 2, word_count: 3)
  expect object == 4 and halves.gap() == 4
  expect header.link_count(halves.to[object]) == 2 and header.word_count(halves.to[object]) == 3

  expect halves.place(link_count: 0, word_count: 3) == 0 and halves.gap() == 0
}

// A cycle has just begun. Both roots lead to a ring of two objects, which hold 11 and 22, and a
// third object is garbage. Each of the three takes three words.
fn flipped_ring() -> Halves {
  var halves = new_halves(root_count: 2, half_size: 12, largest_object: 3)
  first = halves.place(link_count: 1, word_count: 1)
  second = halves.place(link_count: 1, word_count: 1)
  garbage = halves.place(link_count: 1, word_count: 1)
  for (object, link, word) in [(first, second, 11), (second, first, 22), (garbage, first, 33)] {
    halves.store(Int(object) + 1, link)
    halves.store(Int(object) + 2, u32(word))
  }

  for index in 0..2 { halves.roots.set(index, first) }
  halves.flip(proof_only(none))
  halves
}

test "an object is copied when it's first touched, and only then" {
  var halves = flipped_ring()
  expect halves.copied() == 0

  expect halves.move(halves.roots.get(0)) == (0, 3)
  expect halves.move(halves.roots.get(0)) == (0, 0)
  expect halves.move(halves.roots.get(1)) == (0, 0)
  expect halves.move(halves.to[1]) == (3, 3)
  expect halves.move(halves.to[4]) == (0, 0)
}

test "a scan of any pace copies what's reachable, and leaves the garbage" {
  effort = each(1..15)
  var halves = flipped_ring(), steps = 0
  while halves.is_collecting() { steps += halves.scan(effort) }

  // That's two roots, two headers, two links and six copied words.
  expect steps == 12 and halves.copied() == 6
  expect halves.roots.get(0) == half_bit and halves.roots.get(1) == half_bit
  expect halves.to[1..3] == [half_bit + 3, 11] and halves.to[4..6] == [half_bit, 22]
}

test "a closed root keeps nothing alive, still takes a step, and loses its link when it's opened again" {
  var halves = new_halves(root_count: 1, half_size: 12, largest_object: 3, handle_count: 2)
  halves.roots.set(0, halves.place(link_count: 0, word_count: 2))
  for _ in 0..2 {
    _ = halves.roots.hold(halves.place(link_count: 0, word_count: 2))
  }

  halves.flip(proof_only(none))
  expect halves.roots.release_all() == 2

  // That's three roots, and the header and three copied words of the numbered root's object.
  expect halves.scan(100) == 7 and halves.copied() == 3
  handle = halves.roots.hold(half_bit)
  expect halves.roots.get(0) == half_bit and halves.roots.get(1) == half_bit
  halves.roots.release(handle)
  expect halves.roots.get(1) == null
}

test "room is kept for the whole from-space until the cycle ends" {
  var halves = flipped_ring()
  expect halves.room() == 3
  _ = halves.scan(1)
  expect halves.room() == 3
  _ = halves.scan(100)
  expect halves.room() == 6
}

test "each space is exactly one half, and null is in neither" {
  var halves = new_halves(root_count: 0, half_size: 12, largest_object: 3)
  for _ in 0..3 {
    for position in u32(0)..27 {
      (here, there) = (halves.link_to(position), halves.link_to(position) ^ half_bit)
      expect halves.is_in_to_space(here) == (position < 12)
      expect halves.is_in_from_space(there) == (position < 12)
      expect not halves.is_in_from_space(here) and not halves.is_in_to_space(there)
      expect here != null and there != null
    }

    expect not halves.is_in_to_space(null) and not halves.is_in_from_space(null)
    link = halves.link_to(0)
    halves.flip(proof_only(none))
    expect halves.is_in_from_space(link)
  }
}
