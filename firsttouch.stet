// A heap of linked objects that tidies itself a little in each allocation, by Baker's method, so
// that no call takes long.
//
// Objects move. A Ref is valid until the next allocation, so keep what you need for longer in one
// of the heap's roots, or linked from one, and read it from there again.

pub module

import ./halves { Halves, null }
import ./header
import ./pace { Pace }

pub type Limits = pace.Limits
pub type BadLimits = pace.BadLimits

// The ranges of the numbers in Limits.
pub type WordCount = halves.Position
pub type ObjectSize = header.ObjectSize

// The address of an object. Nothing ties it to one heap, so use it only with the one it came from.
//
// Only a few allocations really move objects away from a Ref, but every one of them makes it
// expire. That way, a program that keeps one too long panics in its first test, and not once a
// week.
pub type Ref { address: u32, generation: Int }

pub Ref is Equal {
  // Refs from either side of an allocation can have different addresses for one object, or the same
  // address for two, so there's no answer to give.
  fn equals(self, other: Self) -> Bool {
    if @generation != other.generation { expired() }
    @address == other.address
  }
}

fn expired() -> never {
  panic("a Ref was kept across an allocation: keep the object in a root")
}

pub type Refusal = too_large | full

pub Refusal is Shown {
  fn text(self) -> Text {
    match self {
      :too_large => "the object is larger than the heap's largest_object"
      :full => "the heap has no room, since live data has gone over its live_limit"
    }
  }
}

// It's unique because a copy that was made by accident would be one very long pause.
pub unique type CopyingHeap {
  halves: Halves,
  pace: Pace,

  // Counts allocations, and so tells a valid Ref from one that has expired.
  generation: Int = 0,
}

// Takes all the memory that the heap will ever use. This is the one call that isn't short, so make
// it before the sound starts. Every root starts as none.
pub fn CopyingHeap.new(limits: Limits) -> CopyingHeap fails BadLimits {
  CopyingHeap {
    pace: Pace(limits),
    halves: Halves(limits.root_count, limits.half_size, limits.largest_object),
  }
}

// Makes an object with these links and data words. All earlier Refs expire, unless it's refused as
// too large.
//
// It only fails with :full if live data has gone over the limit. Nothing is lost then, and a
// refused call still does its share of collecting, so drop some data and call again until it works.
pub fn CopyingHeap.allocate(edit self, links: [Ref?], words: [u32]) -> Ref fails Refusal {
  object = @reserve(links.size, words.size)
  for index, link in links { @halves.store(Int(object) + 1 + index, @link_to(link)) }
  for index, word in words { @halves.store(Int(object) + 1 + links.size + index, word) }
  @publish(object)
}

// Like allocate, for an object whose links are all none and whose words are all 0.
pub fn CopyingHeap.allocate_blank(edit self, link_count: Size, word_count: Size) -> Ref
    fails Refusal {
  object = @reserve(link_count, word_count)
  for index in 0..link_count + word_count { @halves.store(Int(object) + 1 + index, 0) }
  @publish(object)
}

// Reading a root or a link may move the object that it leads to, which is why these edit the heap.
// In all of the calls below, an index that's out of range or a Ref that has expired is a panic.

pub fn CopyingHeap.root(edit self, index: Int) -> Ref? { @follow(@halves.root_slot(index)) }

pub fn CopyingHeap.link(edit self, object: Ref, index: Int) -> Ref? {
  @follow(@halves.link_slot(@address_of(object), index))
}

pub fn CopyingHeap.word(self, object: Ref, index: Int) -> u32 {
  @halves.memory[@halves.word_slot(@address_of(object), index)]
}

pub fn CopyingHeap.set_root(edit self, index: Int, target: Ref?) {
  @halves.store(@halves.root_slot(index), @link_to(target))
}

pub fn CopyingHeap.set_link(edit self, object: Ref, index: Int, target: Ref?) {
  @halves.store(@halves.link_slot(@address_of(object), index), @link_to(target))
}

pub fn CopyingHeap.set_word(edit self, object: Ref, index: Int, value: u32) {
  @halves.store(@halves.word_slot(@address_of(object), index), value)
}

pub fn CopyingHeap.link_count(self, object: Ref) -> Int { @halves.link_count(@address_of(object)) }

pub fn CopyingHeap.word_count(self, object: Ref) -> Int { @halves.word_count(@address_of(object)) }

fn CopyingHeap.address_of(self, object: Ref) -> u32 {
  if object.generation != @generation { expired() }
  object.address
}

fn CopyingHeap.link_to(self, target: Ref?) -> u32 {
  if target is some(object) { @address_of(object) } else { null }
}

inline fn CopyingHeap.follow(edit self, slot: Int) -> Ref? {
  (address, _) = @halves.follow(slot)
  if address == null { none } else { Ref { address, generation: @generation } }
}

// The first part of an allocation does its share of the cycle, and then places the object.
inline fn CopyingHeap.reserve(edit self, link_count: Size, word_count: Size) -> u32 {
  size = 1 + link_count + word_count
  if size > @pace.limits.largest_object { fail Refusal.too_large }
  if @halves.is_collecting() { _ = @collect_for(size) }

  if size > @halves.room() {
    // Only a new cycle can find out whether the program has dropped something.
    if not @halves.is_collecting() { @halves.flip() }
    @generation += 1
    fail Refusal.full
  }

  @halves.place(size, link_count)
}

// The last part of an allocation starts a cycle if one is due. The flip comes after the links have
// been stored so that only the new object has to move at once, and not all that it links to.
inline fn CopyingHeap.publish(edit self, object: u32) -> Ref {
  var address = object
  if not @halves.is_collecting() and @halves.room() < @pace.low_room {
    @halves.flip()
    address = @halves.move(object).0
  }

  @generation += 1
  Ref { address, generation: @generation }
}

fn CopyingHeap.collect_for(edit self, size: ObjectSize) -> Int {
  work_left = @pace.work_left(@halves.unscanned(), @halves.copied(), @halves.from_used)
  @halves.scan(@pace.effort(size, work_left, @halves.room()))
}
