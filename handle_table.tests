// Tests the table of slots and serial numbers by itself. handle_calls.tests has the heap's calls.

test "a slot is reused at once, under a new serial number" {
  var table = HandleTable(count: 2, first_serial: each(0, (1 << 62) - 1))
  (first, second) = (table.hand_out(), table.hand_out())
  expect table.hand_out() fails OutOfHandles {}

  table.release(first)
  third = table.hand_out()
  expect third.slot == first.slot
  expect not table.has(first) and table.has(second) and table.has(third)
}

test "a handle from a larger table isn't in use, though its serial number is" {
  var small = HandleTable(count: 1, first_serial: 1), large = HandleTable(count: 2, first_serial: 0)
  _ = small.hand_out()
  expect not small.has(large.hand_out()) and not small.has(large.hand_out())
}

test "releasing all ends every handle, whether or not its slot has been reused" {
  var table = HandleTable(count: 3, first_serial: 0)
  earlier = List.filled_by(3, _ => table.hand_out())
  table.release(earlier[each(0..3)])
  expect table.release_all() == 2

  for slot in 0..3 {
    expect not earlier.any(handle => table.has(handle))
    expect table.slot_of(table.hand_out()) == slot
  }

  expect not earlier.any(handle => table.has(handle))
  expect table.hand_out() fails OutOfHandles {}
}

// A step either hands one out, or releases one of those that are in use.
test "handles can be released in any order, or all at once" (first: List<u8?>, second: List<u8?>) {
  count = each(0, 1, 5)
  var table = HandleTable(count, first_serial: 0), most = 0, ended = List<Handle>()
  for steps in [first, second, first] {
    var in_use = List<Handle>()
    for step in steps {
      if step is some(choice) and not in_use.is_empty() {
        handle = in_use.remove(Int(choice) % in_use.size)
        table.release(handle)
        ended.push(handle)
      } else if in_use.size < count {
        in_use.push(table.hand_out())
      } else {
        expect table.hand_out() fails OutOfHandles {}
      }

      most = max(most, in_use.size)
      expect table.in_use == in_use.size and table.most_in_use == most
      expect Set.of(in_use.map(handle => table.slot_of(handle))).size == in_use.size
      expect not ended.any(handle => table.has(handle))
    }

    expect table.release_all() == in_use.size
    ended.append(in_use)
  }
}
