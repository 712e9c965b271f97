// The limits that a program declares, and whether they can work together.
import ./header { ObjectSize, max_address }

// A number of words. A root is one word, so this counts roots too, and the handles that have them.
pub type WordCount = Int where 0 <= it <= max_address

// What a program declares about its heap. Sizes are in 32-bit words, and an object takes one word
// for its header, one for each link and one for each word of data.
pub data Limits {
  // The size of each half. The more of it that's spare, the less each allocation has to copy.
  half_size: WordCount,

  // The most that's ever reachable from the roots, the handles and the object being allocated.
  live_limit: WordCount,

  // An object is copied whole, so the longest call grows with this.
  largest_object: ObjectSize,
  root_count: WordCount,

  // The most handles that may be in use at once. A cycle scans each as it does a root.
  handle_count: WordCount = 0,
}

pub type BadLimits = half_too_small(Size) | too_much_memory

pub BadLimits is Shown {
  fn text(self) -> Text {
    match self {
      // In the smallest half that's allowed, one allocation may have to do a whole cycle.
      :half_too_small(needed) => "half_size has to be at least {needed} for these limits, "
        + "and {3 * needed} plus root_count and handle_count to keep every call short"
      :too_much_memory =>
        "the roots, the handles and both halves " + "have to take fewer than {max_address} words"
    }
  }
}

internal fn Limits.check(self) fails BadLimits {
  // The allocation that starts a cycle can be of the largest size, and has to leave a word of room.
  needed = @live_limit + 2 * (@largest_object + 1)
  if @half_size < needed { fail :half_too_small(needed) }
  if not @fit_in_memory() { fail :too_much_memory }
}

// A handle has a root of its own, a 64-bit serial number and a place in the list of vacant ones.
const words_per_handle = 4

// This counts all of a heap's words.
internal fn Limits.fit_in_memory(self) -> Bool {
  2 * @half_size + @root_count + words_per_handle * @handle_count < max_address
}

// The numbered roots, and one for each handle.
internal fn Limits.all_roots(self) -> Int { @root_count + @handle_count }

// The claims use this in place of `all_roots`, so that a slip there can't change them too.
internal spec fn Limits.declared_roots(self) -> Int { @root_count + @handle_count }
