// Keeps track of which handles are in use. Each has a slot, and roots.stet keeps the object that it
// holds in that slot's root.
//
// Slots are reused, but serial numbers never are. So a handle that has been released can't pass for
// the one that has taken its slot.
//
// Slots are opened in order, as they're needed. Releasing all handles just closes them again, which
// takes a fixed time however many there are. What's left in a closed slot is never read.
import ./header { max_address }
import ./limits { WordCount }

// Keeps an object alive, and finds it again after any number of allocations. Copies of a handle are
// the same handle. It has no `==`, since two that differ may hold one object.
pub type Handle { internal readonly slot: Slot, serial: Serial }

// The index of a handle's entry in the table.
type Slot = Int where 0 <= it <= max_address

type Serial = Int where it >= 0

// The serial number of a slot that isn't in use.
const vacant = -1

pub data OutOfHandles {}

pub OutOfHandles is Shown {
  fn text(self) -> Text {
    "the heap's handles are all in use: release one, or raise handle_count"
  }
}

pub type HandleTable {
  // The serial number of each open slot's handle.
  serials: List<Int>,

  // The first open_slots are open, and the rest are closed.
  pub readonly open_slots: Size = 0,

  // A stack that grows downward. The open slots that are vacant are
  // vacant_slots[in_use..open_slots].
  vacant_slots: List<u32>,
  next_serial: Serial,
  pub readonly in_use: Size = 0,
  pub readonly most_in_use: Size = 0,
}
  claim @in_use <= @open_slots <= @most_in_use <= @serials.size == @vacant_slots.size
  claim @in_use == @serials[..@open_slots].count(serial => serial != vacant)
  claim every serial in @serials { vacant <= serial < @next_serial }
  claim every at in @in_use..@open_slots {
    @vacant_slots[at] < @open_slots and @serials[@vacant_slots[at]] == vacant
  }
  claim every a in @in_use..@open_slots {
    every b in @in_use..a { @vacant_slots[a] != @vacant_slots[b] }
  }

// Handles from two tables only pass for each other if their serial numbers meet, so start each
// table at a random one.
pub fn HandleTable.new(count: WordCount, first_serial: Int) -> HandleTable {
  require first_serial >= 0
  claim result.count() == count and result.in_use == 0 and result.most_in_use == 0
  claim every slot in 0..count { result.is_vacant(slot) }

  // The system may put off supplying a page of zeros until it's used.
  claim not result.serials.has(0) and every at in 1..count { result.vacant_slots[at] != 0 }

  HandleTable {
    serials: List.filled(count, vacant),
    vacant_slots: List.filled_by(count, slot => u32(slot)),
    next_serial: first_serial,
  }
}

pub inline fn HandleTable.hand_out(edit self) -> Handle fails OutOfHandles {
  claim fails == (old @in_use == @count())
  claim if fails { identical(self, old self) }
  claim if succeeds {
    @has(result)
      and (old self).is_vacant(result.slot)
      and not (old self).has_handed_out(result)
      and @differs_only_at(result.slot, old self)
      and @in_use == old @in_use + 1
  }

  if @in_use == @open_slots {
    if @open_slots == @vacant_slots.size { fail OutOfHandles {} }
    @vacant_slots[@in_use] = u32(@open_slots)
    @open_slots += 1
    @most_in_use = max(@most_in_use, @open_slots)
  }

  handle = Handle { slot: @vacant_slots[@in_use], serial: @next_serial }
  @serials[handle.slot] = handle.serial
  @next_serial += 1
  @in_use += 1
  handle
}

pub inline fn HandleTable.release(edit self, handle: Handle) {
  claim (old self).has(handle) and @is_vacant(handle.slot)
  claim @differs_only_at(handle.slot, old self) and @in_use == old @in_use - 1

  slot = @slot_of(handle)
  @serials[slot] = vacant
  @in_use -= 1
  @vacant_slots[@in_use] = u32(slot)
}

// Returns the number that were in use.
pub inline fn HandleTable.release_all(edit self) -> Size {
  claim result == old @in_use and @in_use == 0
  claim every slot in 0..@count() { @is_vacant(slot) }

  // It writes to no slot, and goes on from the same serial number.
  claim identical(self, HandleTable { ..old self, in_use: 0, open_slots: 0 })

  released_count = @in_use
  (@in_use, @open_slots) = (0, 0)
  released_count
}

// Tests the program's handle.
pub inline fn HandleTable.slot_of(self, handle: Handle) -> Slot {
  if not @has(handle) { released() }
  handle.slot
}

pub inline fn HandleTable.has(self, handle: Handle) -> Bool {
  handle.slot < @open_slots and @serials[handle.slot] == handle.serial
}

fn released() -> never { panic("a Handle has been released, or is from another heap") }

// The rest are the terms of the claims.

pub spec fn HandleTable.count(self) -> Int { @serials.size }

pub spec fn HandleTable.is_vacant(self, slot: Int) -> Bool { @serial_in(slot) == vacant }

spec fn HandleTable.serial_in(self, slot: Int) -> Int {
  if 0 <= slot < @open_slots { @serials[slot] } else { vacant }
}

// The handle's serial number has been used, so no later handle can be the same as it.
pub spec fn HandleTable.has_handed_out(self, handle: Handle) -> Bool {
  handle.serial < @next_serial
}

spec fn HandleTable.differs_only_at(self, slot: Int, earlier: HandleTable) -> Bool {
  @serials.size == earlier.serials.size
    and (every at in 0..@serials.size { at == slot or @serial_in(at) == earlier.serial_in(at) })
    and @next_serial >= earlier.next_serial
    and @most_in_use == max(earlier.most_in_use, @in_use)
}
