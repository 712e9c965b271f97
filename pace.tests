const roomy = Limits { half_size: 3020, live_limit: 1000, largest_object: 10, root_count: 4 }

test "the top rate fits the longest cycle into half of the spare words" {
  pace = Pace(roomy)
  expect pace.low_room == 1010 and pace.top_rate == 3 and pace.max_effort() == 30
}

test "effort rises as the room shrinks, but not past the top rate" {
  var pace = Pace(roomy)
  expect pace.effort(size: 4, work_left: 600, room: 900) == 4
  expect pace.effort(size: 4, work_left: 600, room: 300) == 8
  expect pace.effort(size: 4, work_left: 600, room: 299) == 12
  expect pace.effort(size: 4, work_left: 600, room: 4) == 12
  expect pace.effort(size: 4, work_left: 600, room: 0) == 30
}

test "effort doesn't depend on the calls before it" (calls: List<(u8, u8)>) {
  var pace = Pace(roomy)
  for (work_left, room) in calls {
    var fresh = Pace(roomy)
    expect pace.effort(4, work_left, room) == fresh.effort(4, work_left, room)
  }
}

test "the work that's left is judged by the live limit until that's known to be wrong" {
  pace = Pace(roomy)
  expect pace.work_left(unscanned: 7, copied: 400, from_used: 2015) == 1207
  expect pace.work_left(unscanned: 7, copied: 1000, from_used: 2015) == 7
  expect pace.work_left(unscanned: 7, copied: 1015, from_used: 2015) == 2007
}

test "limits that can't be met are refused" {
  expect Pace(Limits { ..roomy, half_size: 1022 }) succeeds
  expect Pace(Limits { ..roomy, half_size: 1021 }) fails :half_too_small(1022)
  expect Pace(Limits { ..roomy, half_size: (1 << 30) - 3 }) succeeds
  expect Pace(Limits { ..roomy, half_size: (1 << 30) - 2 }) fails :too_much_memory
}

test "a handle counts as a root in the top rate, and as four words of memory" {
  expect Pace(Limits { ..roomy, handle_count: 996 }).top_rate == 3
  expect Pace(Limits { ..roomy, handle_count: 997 }).top_rate == 4

  large = Limits { ..roomy, half_size: (1 << 30) - 23 }
  expect Pace(Limits { ..large, handle_count: 10 }) succeeds
  expect Pace(Limits { ..large, handle_count: 11 }) fails :too_much_memory
  expect Pace(Limits { ..roomy, handle_count: max_address }) fails :too_much_memory
}

test "a refusal says what to change" {
  expect "{BadLimits.half_too_small(1022)}"
    == "half_size has to be at least 1022 for these limits, "
      + "and 3066 plus root_count and handle_count to keep every call short"
  expect "{BadLimits.too_much_memory}".ends_with("fewer than 2147483647 words")
}

// The largest size that the refusal of a half that's too small names, and a word for each root and
// each handle.
fn advised_half_size(wanted: Limits) -> Int {
  _ = Pace(wanted) catch refusal {
    message = "{refusal}"
    sizes = message.words().filter_map(word => word.to_int())
    named = sizes.max() else panic("the refusal names a size")
    return named + wanted.root_count + wanted.handle_count
  }

  panic("the half is too small")
}

test "a half of the size that a refusal advises doesn't stop for a whole cycle" {
  wanted = Limits { half_size: 1_000_000, live_limit: 1_000_000, largest_object: 16, root_count: 1 }
  pace = Pace(Limits { ..wanted, half_size: advised_half_size(wanted) })
  expect pace.max_effort() <= 32
}

// A rate of 2 makes the step bound five of the largest objects, however much is live.
test "the size that a refusal advises keeps calls short, for any limits" (
  live_limit: u16,
  root_count: u16,
  handle_count: u16,
  largest_object: ObjectSize,
) {
  scale = each(1, 1000)
  wanted = Limits {
    half_size: 0,
    live_limit: scale * live_limit,
    largest_object,
    root_count: scale * root_count,
    handle_count: each(0, scale * handle_count),
  }

  expect Pace(Limits { ..wanted, half_size: advised_half_size(wanted) }).top_rate <= 2
}
