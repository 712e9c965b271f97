// An audio guide's day. In each gallery it builds a menu of tracks, the visitor queues a few, and
// they play while the old menus are collected.
import firsttouch { CopyingHeap, Limits, Ref }

// The heap's roots.
const menu_root = 0
const queue_front = 1
const queue_back = 2

// A menu is a link to each of its tracks. A track has two words of data.
const tracks_per_menu = 12
const stop_word = 0
const seconds_word = 1

// An entry in the play queue has two links.
const track_link = 0
const next_link = 1

fn menu(edit heap: CopyingHeap) -> Ref { heap.root(menu_root) else panic("no menu has been built") }

fn build_menu(edit heap: CopyingHeap, gallery: Int) {
  heap.set_root(menu_root, heap.allocate_blank(link_count: tracks_per_menu, word_count: 0))
  for row in 0..tracks_per_menu {
    track = heap.allocate([], [u32(gallery * 100 + row), u32(45 + 10 * row)])

    // That allocation may have moved the menu, so it's read from its root again.
    heap.set_link(menu(edit heap), row, track)
  }
}

fn enqueue(edit heap: CopyingHeap, row: Int) {
  track = heap.link(menu(edit heap), row)
  entry = heap.allocate([track, none], [])
  if heap.root(queue_back) is some(back) {
    heap.set_link(back, next_link, entry)
  } else {
    heap.set_root(queue_front, entry)
  }

  heap.set_root(queue_back, entry)
}

// Removes the first entry of the queue, and returns its track.
fn dequeue(edit heap: CopyingHeap) -> Ref? {
  entry = try heap.root(queue_front)
  next = heap.link(entry, next_link)
  heap.set_root(queue_front, next)
  if next is none { heap.set_root(queue_back, none) }
  heap.link(entry, track_link)
}

// The menu and the queue reach a track by different links, and those always compare equal.
fn row_of(edit heap: CopyingHeap, track: Ref) -> Int? {
  for row in 0..tracks_per_menu {
    if heap.link(menu(edit heap), row) == track { return row }
  }

  none
}

fn main() {
  limits = Limits { half_size: 512, live_limit: 128, largest_object: 16, root_count: 3 }
  var heap = CopyingHeap(limits)
  for visit in 0..1000 {
    build_menu(edit heap, gallery: 1 + visit % 9)
    for choice in 0..3 {
      enqueue(edit heap, row: (visit + 5 * choice) % tracks_per_menu)
    }

    while dequeue(edit heap) is some(track) {
      row = row_of(edit heap, track) else panic("a queued track isn't on the menu")
      (stop, seconds) = (heap.word(track, stop_word), heap.word(track, seconds_word))
      if visit % 999 == 0 {
        Console.print("Visit {visit}: stop {stop}, menu row {row}, {seconds} s")
      }
    }
  }

  report = heap.report()
  Console.print("{report.cycles_started} cycles, which copied at most {report.most_copied} words")
  if report.longest_call is some(call) {
    Console.print(
      "Longest call: {call.kind.name}, {call.steps} steps of {report.step_bound} allowed"
    )
  }
}
