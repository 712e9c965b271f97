# Reviews

## 2027-01-09, second review, at 91ba652
One small bug, which slows a caller's build. I saw no wrong answer, lost data or panic in a correct program. The first review's bug, below, is still there, and `allocate_blank(44100, 0)` has it too.

### Bug: a function that makes many calls on the heap takes minutes to build
Input, in a package that has added this one. It's a catalog that's written out in the source, with a line for each of 1,000 tracks:

```stet
import museum/firsttouch { CopyingHeap, Limits }

fn main() {
  var heap =
    CopyingHeap(Limits { half_size: 65536, live_limit: 16384, largest_object: 16, root_count: 1 })
  heap.set_root(0, heap.allocate([heap.root(0)], [1, 90]))
  heap.set_root(0, heap.allocate([heap.root(0)], [2, 90]))
  // And so on, up to track 1,000.
  Console.print("{heap.report().cycles_started} cycles")
}
```

**Right answer:** it builds in seconds. The same program builds in 0.5 s if each line calls a helper that makes those three calls, and README.md doesn't say that a helper is needed.

**What happened:** `stet build` took 4 minutes, and 3.5 again after one number was changed. `stet check --fresh` took 221 s, against 3 s with the helper. The time grows faster than the function does: 100 lines built in 3 s, 200 in 10 s and 400 in 36 s. `stet build --dev` took 4 s, and the built program's answer is right.

### For the owner to decide
1. **In a JavaScript build, allocations make garbage for the engine to collect.** README.md lists "No call but `CopyingHeap(limits)` allocates or frees memory" as proved, and names no target, but Stet doesn't check that claim for JavaScript. Release a loop of 20 million `heap.set_root(0, heap.allocate_blank(0, 3))` with `--js`, and run it with `node --trace-gc`. The engine stopped to collect about 1,700 times, for under 0.1 ms as a rule and 2.7 ms at worst, while the report's longest call was 8 steps. It never stopped with the allocation moved out of the loop, or in a Wasm build. So a guide that runs as JavaScript gets the pauses that it came here to avoid.
2. **Some limits that can't be met end the program, though README.md says that `CopyingHeap(limits)` fails.** A `catch` that falls back to a smaller heap doesn't run for either of these:
   - A half that there's no memory for stops it with "The program ran out of memory". I saw that with a half of 100 million and 300 MB allowed, and with a half of 600 million in Wasm.
   - A `largest_object` of 40,000 or a `half_size` of 3 billion, if it's read at run time, panics where the `Limits` are built. README.md doesn't mention `ObjectSize` or `WordCount`, which a caller needs in order to test them first.
3. **The first size that the error suggests gives very long calls.** With a live limit of 262,144, a largest object of 32 and one root, the error says that the half "has to be at least 262210". In that half, with live data at the limit, allocating four words took up to 69,916 steps, and 45 µs on average. The error's second size has a bound of 160 steps. README.md and NOTES.md both name this gap.

### What I tried
All of it was run from another package, in places where the first review didn't look.
- **Other builds.** 10,000 random programs of 2,000 turns against a model of my own, with 605,000 cycles and 341,000 refusals. They gave the same answers and totals natively, with `--dev`, `--min` and `--no-avx512`, as JavaScript and as Wasm. The benchmark's data survived in those last two, and a half 256 times as large made its calls at most three times as slow. Builds for arm64 and RISC-V Linux compile, but I couldn't run them. This machine can't build for Mac or Windows.
- **Sharing and moving a heap.** 3,000 tasks, 16 at a time, each grew a chain through its own handle in one shared heap. 1,000 heaps were moved within a list while their Refs were kept. Nothing was lost. Dropping an 800 MB heap took 4.5 ms.
- **A caller's checks.** A bad index on a branch that's never taken doesn't stop a build, nor does `must only panic explicitly`. A caller's own `claim never allocates` is accepted, and `stet prove deps` proves all 188 claims. Another heap's Ref still panics in generated tests and simulations, and an expired one does in a list's `has`, `find`, `push_unique` and `dedup`.
- **Starting a child process** between cycles caused no page faults afterward.

## 2027-01-09, at e5ad4bc
One small bug, which stops a caller's build. I saw no wrong answer, lost data or panic in a correct program.

### Bug: a program that asks for a very large object doesn't build
Input, in a package that has added this one:

```stet
import museum/firsttouch { CopyingHeap, Limits }

fn main() {
  limits = Limits { half_size: 4096, live_limit: 1024, largest_object: 16, root_count: 1 }
  var heap = CopyingHeap(limits)
  _ = heap.allocate_blank(0, 44100) catch refusal {
    Console.print("{refusal}")
    return
  }

  Console.print("allocated")
}
```

**Right answer:** it builds, and prints "the object is larger than the heap's largest_object". README.md says that an object is refused as too large exactly when it's larger than `largest_object`, and the program handles that refusal.

**What happened:** `stet check`, `stet build` and `stet release` all fail, and name no line of the caller's:

    deps/museum.firsttouch/halves.stet:127:19: error: unproved: This call may not satisfy a `require` clause. This is in package `museum/firsttouch`. Its author needs to fix it.

It happens from 32,767 data words up, wherever the compiler can see the size. So it does with `allocate([], [0; 44100])` and `allocate([], List.filled(44100, u32(0)))` too. With `allocate_blank(0, 1 << 31)`, the error is at firsttouch.stet:252. The right answer comes with 32,766 words, with a size that's read at run time, and under `stet run` or `stet test`.

### For the owner to decide
These keep to the rules as they're written, but could hurt a user. The first two use a half of 4,096, a live limit of 1,024, a largest object of 16 and one root.

1. **One visitor's excess can get the next visitor a refusal, well after release all.** With 1 handle, hold a chain of 179 objects of size 16, and allocate 133 unkept objects of three data words. None is refused. Release all, and go on allocating those small objects. The first 175 work and the 176th is refused as full, with nothing kept at all. The only warning is the report's `most_copied`. With other chains, up to 124 were refused after release all, of the 321 that are allowed.
2. **README.md's `build_track` leaks a handle, against the advice below it.** With its 2 handles, hold a menu and call it. It fails with `OutOfHandles` and leaves `title` in use. Release the menu, and every later call still fails, until release all. Callers are likely to copy this example.
3. **The reported longest call can be a hundred times quicker than the slowest.** Take a half of 100 million, a live limit of 25 million, a largest object of 32,767, a million handles, and 4 million roots that lead to scattered one-word objects. The report's longest call was 32,767 steps, which is a blank object that takes 4 µs to fill. An allocation during a cycle took 0.39 ms, in each of three runs.

### What I tried
All but the demo was run from another package.
- 400,000 random programs against a model of my own, with 79 million cycles and 51 million refusals. They used every call, within the limit and over it, with the smallest halves, no roots, a live limit of 0, objects on either side of 32 words, and data that looks like links or headers. Contents, equality, counts of handles, the step bound and the most refusals all agreed with README.md.
- Heaps of 8 GiB that were nearly all halves, all roots or all handles, and limits just too large or too small. Memory was as README.md says, and a program took 3 page faults in two whole cycles of an 800 MB heap.
- Expired Refs compared by `!=` and inside lists, records and optionals, handles that were released or from another heap, and a root's number that would reach a handle. Each panics. Copying a heap, or using a Ref or a handle as a key, doesn't compile.
- The demo, and a release of README.md's example on handles.
