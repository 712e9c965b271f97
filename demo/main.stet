// An audio guide's day. In each gallery it builds nested menus of tracks, the visitor queues a few,
// and they play while the old menus are collected.
import firsttouch { CopyingHeap, Limits, Ref }

// The heap's roots.
const menu_root = 0
const queue_front = 1
const queue_back = 2

// A menu is a link to each of its entries. A gallery has two rooms, a room has two walls, and a
// wall has three tracks.
const menu_widths = [2, 2, 3]
const tracks_per_gallery = 12

// A track has two words of data.
const stop_word = 0
const seconds_word = 1

// An entry in the play queue has two links.
const track_link = 0
const next_link = 1

// Builds the menu at this level, and all that's below it. Each level holds its own menu while the
// next one allocates, so none of them needs a root.
fn build_menu(edit heap: CopyingHeap, gallery: Int, level: Int = 0, number: Int = 0) -> Ref {
  decreases menu_widths.size - level
  claim heap.report().handles_in_use == (old heap).report().handles_in_use

  width = menu_widths.get(level) else return build_track(edit heap, gallery, row: number)
  menu = heap.hold(heap.allocate_blank(link_count: width, word_count: 0))
  for index in 0..width {
    entry = build_menu(edit heap, gallery, level + 1, number * width + index) catch failure {
      heap.release(menu)
      fail failure
    }

    // Building the entry may have moved the menu, so it's read from its handle again.
    heap.set_link(heap.read(menu), index, entry)
  }

  built = heap.read(menu)
  heap.release(menu)
  built
}

fn build_track(edit heap: CopyingHeap, gallery: Int, row: Int) -> Ref {
  heap.allocate([], [u32(gallery * 100 + row), u32(45 + 10 * row)])
}

// Rows number a gallery's tracks in order, across all of its menus.
fn track_in_row(edit heap: CopyingHeap, row: Int) -> Ref? {
  var entry = try heap.root(menu_root), rows_below = tracks_per_gallery
  for width in menu_widths {
    rows_below /= width
    entry = try heap.link(entry, row / rows_below % width)
  }

  entry
}

fn enqueue(edit heap: CopyingHeap, row: Int) {
  track = track_in_row(edit heap, row)
  entry = heap.allocate([track, none], [])
  if heap.root(queue_back) is some(back) {
    heap.set_link(back, next_link, entry)
  } else {
    heap.set_root(queue_front, entry)
  }

  heap.set_root(queue_back, entry)
}

// Removes the first entry of the queue, and returns its track.
fn dequeue(edit heap: CopyingHeap) -> Ref? {
  entry = try heap.root(queue_front)
  next = heap.link(entry, next_link)
  heap.set_root(queue_front, next)
  if next is none { heap.set_root(queue_back, none) }
  heap.link(entry, track_link)
}

// The menu and the queue reach a track by different links, and those always compare equal.
fn row_of(edit heap: CopyingHeap, track: Ref) -> Int? {
  for row in 0..tracks_per_gallery {
    if track_in_row(edit heap, row) == track { return row }
  }

  none
}

fn main() {
  limits = Limits {
    half_size: 512,
    live_limit: 128,
    largest_object: 16,
    root_count: 3,
    handle_count: menu_widths.size,
  }

  var heap = CopyingHeap(limits)
  for visit in 0..1000 {
    heap.set_root(menu_root, build_menu(edit heap, gallery: 1 + visit % 9))
    for choice in 0..3 {
      enqueue(edit heap, row: (visit + 5 * choice) % tracks_per_gallery)
    }

    while dequeue(edit heap) is some(track) {
      row = row_of(edit heap, track) else panic("a queued track isn't on the menu")
      (stop, seconds) = (heap.word(track, stop_word), heap.word(track, seconds_word))
      if visit % 999 == 0 {
        Console.print("Visit {visit}: stop {stop}, menu row {row}, {seconds} s")
      }
    }
  }

  report = heap.report()
  Console.print("{report.cycles_started} cycles, which copied at most {report.most_copied} words")
  Console.print("{report.handles_in_use} handles in use, and {report.most_handles_in_use} at most")
  if report.longest_call is some(call) {
    Console.print(
      "Longest call: {call.kind.name}, {call.steps} steps of {report.step_bound} allowed"
    )
  }
}
