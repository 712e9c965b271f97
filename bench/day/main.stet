// An audio guide's heavy day. The argument is the number of menus to build. It prints a checksum of
// all that it read, and the heap's report, so that two builds can be compared.
import firsttouch { CopyingHeap, Limits, Ref }
import random

const limits = Limits { half_size: 524_288, live_limit: 262_144, largest_object: 32, root_count: 4 }

// The heap's roots.
const catalog_root = 0
const menu_root = 1
const queue_front = 2
const queue_back = 3

// The catalog links to its rooms, a room to its lists, and a list to its tracks.
const room_count = 30
const lists_per_room = 20
const tracks_per_list = 20

// A track has a link to its title, and three words.
const title_link = 0
const stop_word = 0
const seconds_word = 1
const plays_word = 2

// A menu links to its rows, and then to the list that it shows. A row or an entry of the queue
// links to a track, and an entry also links to the next.
const list_link = tracks_per_list
const track_link = 0
const next_link = 1

const queue_length = 200
const tracks_per_visit = 3

fn root(edit heap: CopyingHeap, index: Int) -> Ref {
  heap.root(index) else panic("a root is empty")
}

fn child(edit heap: CopyingHeap, object: Ref, index: Int) -> Ref {
  heap.link(object, index) else panic("a link is missing")
}

fn list_at(edit heap: CopyingHeap, room: Int, list: Int) -> Ref {
  child(edit heap, child(edit heap, root(edit heap, catalog_root), room), list)
}

fn build_catalog(edit heap: CopyingHeap, edit rng: random.Rng) {
  heap.set_root(catalog_root, heap.allocate_blank(room_count, 0))
  for room in 0..room_count {
    new_room = heap.allocate_blank(lists_per_room, 0)
    heap.set_link(root(edit heap, catalog_root), room, new_room)
    for list in 0..lists_per_room {
      new_list = heap.allocate_blank(tracks_per_list, 0)
      heap.set_link(child(edit heap, root(edit heap, catalog_root), room), list, new_list)
      for place in 0..tracks_per_list {
        title = heap.allocate([], List.filled_by(4 + rng.below(17), _ => u32.wrap(rng.next())))
        stop = (room * lists_per_room + list) * tracks_per_list + place
        track = heap.allocate([title], [u32(stop), u32(30 + rng.below(300)), 0])
        heap.set_link(list_at(edit heap, room, list), place, track)
      }
    }
  }
}

fn build_menu(edit heap: CopyingHeap, room: Int, list: Int) {
  menu = heap.allocate_blank(tracks_per_list + 1, 0)
  heap.set_link(menu, list_link, list_at(edit heap, room, list))
  heap.set_root(menu_root, menu)
  for place in 0..tracks_per_list {
    tracks = child(edit heap, root(edit heap, menu_root), list_link)
    row = heap.allocate([heap.link(tracks, place)], [u32(place)])
    heap.set_link(root(edit heap, menu_root), place, row)
  }
}

fn track_in_row(edit heap: CopyingHeap, place: Int) -> Ref {
  child(edit heap, child(edit heap, root(edit heap, menu_root), place), track_link)
}

// Returns a checksum of every row's track and title.
fn read_menu(edit heap: CopyingHeap) -> u64 {
  var sum: u64 = 0
  menu = root(edit heap, menu_root)
  for place in 0..tracks_per_list {
    track = child(edit heap, child(edit heap, menu, place), track_link)
    for word in [stop_word, seconds_word, plays_word] { sum = sum +% u64(heap.word(track, word)) }
    title = child(edit heap, track, title_link)
    for index in 0..heap.word_count(title) { sum = sum +% u64(heap.word(title, index)) }
  }

  sum
}

// The track that's playing is the one at the front of the queue.
fn is_playing(edit heap: CopyingHeap, track: Ref) -> Bool {
  heap.root(queue_front) is some(entry) and heap.link(entry, track_link) == track
}

fn enqueue(edit heap: CopyingHeap, track: Ref) {
  entry = heap.allocate([track, none], [])
  if heap.root(queue_back) is some(back) {
    heap.set_link(back, next_link, entry)
  } else {
    heap.set_root(queue_front, entry)
  }

  heap.set_root(queue_back, entry)
}

// The queue is long enough that this never empties it.
fn play_next(edit heap: CopyingHeap) {
  entry = root(edit heap, queue_front)
  heap.set_root(queue_front, heap.link(entry, next_link))
  track = child(edit heap, entry, track_link)
  heap.set_word(track, plays_word, heap.word(track, plays_word) + 1)
}

fn main() -> u8 {
  [argument] = Env.args() else return usage()
  menu_count = argument.to_int() else return usage()

  var heap = CopyingHeap(limits), rng = random.new(1)
  build_catalog(edit heap, edit rng)

  var checksum: u64 = 0, playing = 0
  for visit in 0..menu_count {
    build_menu(edit heap, rng.below(room_count), rng.below(lists_per_room))
    checksum = checksum *% 31 +% read_menu(edit heap)
    playing += Int(is_playing(edit heap, track_in_row(edit heap, rng.below(tracks_per_list))))
    for _ in 0..tracks_per_visit {
      enqueue(edit heap, track_in_row(edit heap, rng.below(tracks_per_list)))
    }

    if visit * tracks_per_visit >= queue_length {
      for _ in 0..tracks_per_visit { play_next(edit heap) }
    }
  }

  report = heap.report()
  call = report.longest_call else panic("something was allocated")
  Console.print("Checksum {checksum}, and {playing} tracks were playing already")
  Console.print("{report.cycles_started} cycles, which copied at most {report.most_copied} words")
  Console.print("Longest call: {call.kind.name}, {call.steps} steps of {report.step_bound} allowed")
  0
}

fn usage() -> u8 {
  Log.line("give the number of menus to build, such as 5000000")
  2
}
