// Keeps track of which handles are in use. Each has a slot, and the object that it holds is in the
// heap's root for that slot.
//
// Slots are reused, but serial numbers never are. So a handle that has been released can't pass for
// the one that has taken its slot.
import ./halves { Position }

// Keeps an object alive, and finds it again after any number of allocations. Copies of a handle are
// the same handle. It has no `==`, since two that differ may hold one object.
pub type Handle { slot: Position, serial: Serial }

type Serial = Int where it >= 0

// The serial number of a slot that isn't in use.
const vacant = -1

pub data OutOfHandles {}

pub OutOfHandles is Shown {
  fn text(self) -> Text {
    "the heap's handles are all in use: release one, or raise handle_count"
  }
}

pub type Handles {
  // The serial number of each slot's handle.
  serials: List<Int>,

  // A stack that grows downward. The vacant slots are vacant_slots[in_use..].
  vacant_slots: List<u32>,
  next_serial: Serial,
  pub readonly in_use: Size = 0,
  pub readonly most_in_use: Size = 0,
}

// Handles from two tables only pass for each other if their serial numbers meet, so start each
// table at a random one.
pub fn Handles.new(count: Position, first_serial: Int) -> Handles {
  require first_serial >= 0

  Handles {
    serials: List.filled(count, vacant),
    vacant_slots: List.filled_by(count, slot => u32(slot)),
    next_serial: first_serial,
  }
}

pub inline fn Handles.hand_out(edit self) -> Handle fails OutOfHandles {
  if @in_use == @vacant_slots.size { fail OutOfHandles {} }

  handle = Handle { slot: @vacant_slots[@in_use], serial: @next_serial }
  @serials[handle.slot] = handle.serial
  @next_serial += 1
  @in_use += 1
  @most_in_use = max(@most_in_use, @in_use)
  handle
}

pub inline fn Handles.release(edit self, handle: Handle) {
  slot = @slot_of(handle)
  @serials[slot] = vacant
  @in_use -= 1
  @vacant_slots[@in_use] = u32(slot)
}

// Tests the program's handle.
pub inline fn Handles.slot_of(self, handle: Handle) -> Position {
  if not @has(handle) { released() }
  handle.slot
}

pub inline fn Handles.has(self, handle: Handle) -> Bool {
  handle.slot < @serials.size and @serials[handle.slot] == handle.serial
}

fn released() -> never { panic("a Handle has been released, or is from another heap") }
