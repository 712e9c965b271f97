// The heap as it was before it was tuned, in one piece and without its claims. The real one has to
// give the same answers, down to each refusal and each number in its report. So this shares none of
// its code, and isn't to be made faster.
import ./firsttouch { Call, CallKind, Limits, OutOfHandles, Refusal, Report }

const null = 0
const first_root = 1

// A header is a size and a link count, or else this bit and the object's new address.
const moved_bit = 1 << 31
const size_unit = 1 << 16

// Objects are known by their addresses, which the caller mustn't keep across an allocation. A
// handle is the address of a root that comes after the numbered ones.
pub type UntunedHeap {
  limits: Limits,
  low_room: Int,
  top_rate: Int,
  memory: List<u32>,
  to_start: Int,
  from_start: Int,
  from_used: Int = 0,
  gap_start: Int,
  gap_end: Int,
  next_link: Int = 0,
  links_end: Int = 0,
  next_object: Int,
  longest_call: Call = Call { kind: :allocate, steps: 0 },
  cycles_started: Int = 0,
  most_copied_earlier: Int = 0,

  // The last of these is handed out next.
  free_handles: List<Int>,
  most_handles_in_use: Int = 0,
}

pub fn UntunedHeap.new(limits: Limits) -> UntunedHeap {
  low_room = (limits.half_size - limits.live_limit) / 2
  most_work = max(1, limits.root_count + limits.handle_count + 2 * limits.live_limit)
  to_start = first_root + limits.root_count + limits.handle_count
  UntunedHeap {
    limits,
    low_room,
    top_rate: most_work.ceil_div(low_room - limits.largest_object),
    memory: List.filled(to_start + 2 * limits.half_size, u32(null)),
    to_start,
    from_start: to_start + limits.half_size,
    gap_start: to_start,
    gap_end: to_start + limits.half_size,
    next_object: to_start,
    free_handles: List.filled_by(limits.handle_count, n => to_start - 1 - n),
  }
}

pub fn UntunedHeap.allocate(edit self, links: [Int?], words: [u32]) -> Int fails Refusal {
  size = 1 + links.size + words.size
  if size > @limits.largest_object { fail :too_large }
  steps = if @is_collecting() { @scan(@effort(size)) } else { 0 }
  if size > @room() {
    if not @is_collecting() { @flip() }
    @record(:allocate, steps)
    fail :full
  }

  @gap_end -= size
  var object = @gap_end, copied = 0
  @memory[object] = u32(size * size_unit + links.size)
  for index, link in links { @set_link(object, index, link) }
  for index, word in words { @set_word(object, index, word) }
  if not @is_collecting() and @room() < @low_room {
    @flip()
    (object, copied) = @move(object)
  }

  @record(:allocate, steps + size + copied)
  object
}

pub fn UntunedHeap.root(edit self, index: Int) -> Int? { @read(first_root + index, :root) }

pub fn UntunedHeap.link(edit self, object: Int, index: Int) -> Int? {
  @read(object + 1 + index, :link)
}

pub fn UntunedHeap.word(self, object: Int, index: Int) -> u32 {
  @memory[object + 1 + @link_count(object) + index]
}

pub fn UntunedHeap.set_root(edit self, index: Int, target: Int?) {
  @memory[first_root + index] = u32(target else null)
}

pub fn UntunedHeap.set_link(edit self, object: Int, index: Int, target: Int?) {
  @memory[object + 1 + index] = u32(target else null)
}

pub fn UntunedHeap.set_word(edit self, object: Int, index: Int, value: u32) {
  @memory[object + 1 + @link_count(object) + index] = value
}

pub fn UntunedHeap.hold(edit self, object: Int) -> Int fails OutOfHandles {
  handle = @free_handles.pop() else fail OutOfHandles {}
  @repoint(handle, object)
  @most_handles_in_use = max(@most_handles_in_use, @handles_in_use())
  handle
}

pub fn UntunedHeap.read_handle(edit self, handle: Int) -> Int? { @read(handle, :handle) }

pub fn UntunedHeap.repoint(edit self, handle: Int, object: Int) { @memory[handle] = u32(object) }

pub fn UntunedHeap.release(edit self, handle: Int) {
  @memory[handle] = u32(null)
  @free_handles.push(handle)
}

// It clears every handle's root, from the last to the first. The order decides which roots later
// handles get, and so which objects a cycle copies first.
pub fn UntunedHeap.release_all(edit self) -> Int {
  count = @handles_in_use()
  first_handle = first_root + @limits.root_count
  @free_handles.clear()
  for handle in reverse first_handle..first_handle + @limits.handle_count { @release(handle) }
  count
}

pub fn UntunedHeap.link_count(self, object: Int) -> Int { Int(@memory[object]) % size_unit }

pub fn UntunedHeap.word_count(self, object: Int) -> Int {
  @size_of(object) - 1 - @link_count(object)
}

pub fn UntunedHeap.report(self) -> Report {
  Report {
    longest_call: if @longest_call.steps > 0 { @longest_call } else { none },
    step_bound: (@top_rate + 3) * @limits.largest_object,
    cycles_started: @cycles_started,
    most_copied: max(@most_copied_earlier, @copied()),
    handles_in_use: @handles_in_use(),
    most_handles_in_use: @most_handles_in_use,
  }
}

fn UntunedHeap.handles_in_use(self) -> Int { @limits.handle_count - @free_handles.size }

fn UntunedHeap.size_of(self, object: Int) -> Int { Int(@memory[object]) / size_unit }

fn UntunedHeap.copied(self) -> Int { @gap_start - @to_start }

fn UntunedHeap.unscanned(self) -> Int { (@links_end - @next_link) + (@gap_start - @next_object) }

fn UntunedHeap.is_collecting(self) -> Bool { @unscanned() > 0 }

fn UntunedHeap.room(self) -> Int {
  gap = @gap_end - @gap_start
  if @is_collecting() { gap - (@from_used - @copied()) } else { gap }
}

fn UntunedHeap.effort(self, size: Int) -> Int {
  if size > @room() { return @top_rate * @limits.largest_object }
  most_live = if @copied() <= @limits.live_limit { @limits.live_limit } else { @from_used }
  work_left = @unscanned() + 2 * (most_live - @copied())
  min(work_left.ceil_div(@room()), @top_rate) * size
}

fn UntunedHeap.record(edit self, kind: CallKind, steps: Int) {
  if steps > @longest_call.steps { @longest_call = Call { kind, steps } }
}

fn UntunedHeap.read(edit self, slot: Int, kind: CallKind) -> Int? {
  (address, copied) = @follow(slot)
  if copied > 0 { @record(kind, 1 + copied) }
  if address == null { none } else { address }
}

fn UntunedHeap.follow(edit self, slot: Int) -> (Int, Int) {
  link = Int(@memory[slot])
  if not @from_start <= link < @from_start + @limits.half_size { return (link, 0) }
  (address, copied) = @move(link)
  @memory[slot] = u32(address)
  (address, copied)
}

fn UntunedHeap.move(edit self, object: Int) -> (Int, Int) {
  if @memory[object] >= moved_bit { return (Int(@memory[object]) - moved_bit, 0) }
  (address, size) = (@gap_start, @size_of(object))
  for offset in 0..size { @memory[address + offset] = @memory[object + offset] }
  @memory[object] = u32(moved_bit + address)
  @gap_start += size
  (address, size)
}

fn UntunedHeap.flip(edit self) {
  @most_copied_earlier = max(@most_copied_earlier, @copied())
  @cycles_started += 1
  @from_used = @limits.half_size - (@gap_end - @gap_start)
  (@to_start, @from_start) = (@from_start, @to_start)
  (@gap_start, @gap_end) = (@to_start, @to_start + @limits.half_size)
  (@next_link, @links_end) = (first_root, first_root + @limits.root_count + @limits.handle_count)
  @next_object = @to_start
}

fn UntunedHeap.scan(edit self, effort: Int) -> Int {
  var steps = 0
  while steps < effort and @is_collecting() {
    if @next_link < @links_end {
      (_, copied) = @follow(@next_link)
      @next_link += 1
      steps += 1 + copied
    } else {
      @next_link = @next_object + 1
      @links_end = @next_link + @link_count(@next_object)
      @next_object += @size_of(@next_object)
      steps += 1
    }
  }

  steps
}
