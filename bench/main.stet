// Times the heap with its live data at the limit, and checks that the data survives. The argument
// is the size of a half in words, of which a quarter is live.
import firsttouch { CopyingHeap, Limits }

// The live data is a list in each root, and a node is a header, two links and a number.
const list_count = 64
const node_size = 4

// The clock counts in microseconds, so calls are timed in batches.
const batch_size = 64

data Times { calls: Int = 0, total: Duration = 0s, batches: List<Duration> = [] }

fn Times.add_batch(edit self, calls: Int, time: Duration) {
  @calls += calls
  @total += time
  @batches.push(time)
}

fn Times.print(edit self, name: Str) {
  @batches.sort()
  mean = F64(@total.micros()) * 1000.0 / F64(@calls)
  slow = @batches[@batches.size * 999 / 1000].micros()
  slowest = @batches[@batches.size - 1].micros()
  Console.print("{name}: {mean.to_fixed(1)} ns each, over {@calls.with_commas()}")
  Console.print("  {batch_size} in a row: 99.9% within {slow} us, the slowest {slowest} us")
}

fn rebuild(edit heap: CopyingHeap, list: Int, length: Int, edit times: Times) {
  heap.set_root(list, none)
  for first in 0..length by batch_size {
    start = Clock.monotonic()
    for n in first..first + batch_size {
      rest = heap.root(list)
      heap.set_root(list, heap.allocate([rest, rest], [u32(n)]))
    }

    times.add_batch(batch_size, Clock.monotonic() - start)
  }
}

fn walk(edit heap: CopyingHeap, list: Int, length: Int, edit times: Times) {
  var next = heap.root(list)
  for first in 0..length by batch_size {
    start = Clock.monotonic()
    for n in first..first + batch_size {
      node = next else panic("a list has lost its end")
      if heap.word(node, 0) != length - 1 - n { panic("a node has lost its number") }
      next = heap.link(node, n % 2)
    }

    times.add_batch(batch_size, Clock.monotonic() - start)
  }
}

fn main() -> u8 {
  smallest = 4 * list_count * batch_size * node_size
  [argument] = Env.args() else return usage(smallest)
  half_size = argument.to_int() else return usage(smallest)
  if not smallest <= half_size < (1 << 30) - list_count / 2 { return usage(smallest) }

  length = half_size / smallest * batch_size
  live_limit = list_count * length * node_size
  var heap =
    CopyingHeap(Limits { half_size, live_limit, largest_object: 16, root_count: list_count })
  var allocations = Times {}, reads = Times {}, list = 0
  while allocations.calls < 20_000_000 or heap.report().cycles_started < 4 {
    rebuild(edit heap, list % list_count, length, edit allocations)
    if list >= list_count { walk(edit heap, list * 7 % list_count, length, edit reads) }
    list += 1
  }

  allocations.print("Allocate a node, and read and write a root")
  reads.print("Read a link and a word")
  report = heap.report()
  call = report.longest_call else panic("something was allocated")
  Console.print(
    "{report.cycles_started} cycles copied at most {report.most_copied} of {live_limit}"
  )
  Console.print("Longest call: {call.kind.name}, {call.steps} steps of {report.step_bound} allowed")
  0
}

fn usage(smallest: Int) -> u8 {
  Log.line("give the size of a half in words, from {smallest} to {(1 << 30) - list_count / 2 - 1}")
  2
}
