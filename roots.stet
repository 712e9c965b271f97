// The links that a cycle starts from. The program numbers the first ones, and each of the rest
// belongs to a slot of the handle table:
//
//     numbered roots | roots of open slots | roots of closed slots
//
// A root is closed when its slot is, and then counts as null, whatever was left in it. That's how
// releasing all handles drops their objects without visiting them.
import ./halves { null }
import ./handle_table { Handle, HandleTable, OutOfHandles }
import ./limits { Limits, WordCount }

pub type Roots {
  pub readonly links: List<u32>,
  pub readonly numbered_count: WordCount,
  pub readonly handles: HandleTable,
} where numbered_count + handles.open_slots <= links.size
  claim @links.size == @numbered_count + @handles.count()

pub fn Roots.new(limits: Limits, first_serial: Int) -> Roots {
  require limits.fit_in_memory(), first_serial >= 0

  Roots {
    links: List.filled(limits.all_roots(), null),
    numbered_count: limits.root_count,
    handles: HandleTable(limits.handle_count, first_serial),
  }
}

// The roots from this index on are closed.
pub inline fn Roots.open_count(self) -> Int { @numbered_count + @handles.open_slots }

// These two test the program's number or handle, and return its root's index. A number mustn't
// reach a handle's root.

pub inline fn Roots.index_of_number(self, number: Int) -> Int {
  require 0 <= number < @numbered_count

  number
}

pub inline fn Roots.index_of_handle(self, handle: Handle) -> Int {
  @numbered_count + @handles.slot_of(handle)
}

pub inline fn Roots.get(self, index: Int) -> u32 {
  require 0 <= index < @open_count()

  @links[index]
}

pub inline fn Roots.set(edit self, index: Int, link: u32) {
  require 0 <= index < @open_count()

  @links[index] = link
}

// The new handle's slot may have been closed, so this link replaces whatever was left in its root.
pub inline fn Roots.hold(edit self, link: u32) -> Handle fails OutOfHandles {
  handle = @handles.hand_out()
  @links[@numbered_count + handle.slot] = link
  handle
}

pub inline fn Roots.release(edit self, handle: Handle) {
  @set(@index_of_handle(handle), null)
  @handles.release(handle)
}

// Returns the number of handles that were in use.
pub inline fn Roots.release_all(edit self) -> Size { @handles.release_all() }
