// The sizes cover both sides of each test that chooses between a block and an exact copy.
test "a copy has the object's words, and nothing else is harmed" {
  link_count = each(0, 1, 7, 8, 9)
  word_count = each(0, 22, 23, 24, 25, 31, 32)
  size = 1 + link_count + word_count
  var from = List.filled_by(3 + max(size, each(0, 31, 32)), n => u32(100 + n))
  gap_end = 2 + max(size, each(0, 31, 32))
  var to = List.filled(gap_end + 32, u32(7))
  from[3] = header.in_place(link_count, word_count)
  before = copy from

  expect move(edit to, edit from, object: 3, gap_start: 2, gap_end, largest_object: 50) == (2, size)
  expect to[..2] == [7, 7] and to[gap_end..].all(word => word == 7)
  expect to[2..2 + size] == before[3..3 + size]

  expect from[..3] == before[..3] and from[4..] == before[4..]
  expect move(edit to, edit from, object: 3, gap_start: 2 + size, gap_end, largest_object: 50)
    == (2, 0)
}
