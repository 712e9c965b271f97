test "objects are laid out from the end of the half, each with its links before its data" {
  var halves = Halves(root_count: 2, half_size: 10)
  expect halves.memory.size == 23 and halves.memory[..3] == [null, null, null]
  expect halves.root_slot(1) == 2

  object = halves.place(size: 6, link_count: 2)
  expect object == 7 and halves.gap() == 4
  expect halves.link_count(object) == 2 and halves.word_count(object) == 3
  expect halves.link_slot(object, 0) == 8 and halves.word_slot(object, 2) == 12

  expect halves.place(size: 4, link_count: 0) == 3 and halves.gap() == 0
}
