# Reviews

## 2027-01-09, at e5ad4bc
One small bug, which stops a caller's build. I saw no wrong answer, lost data or panic in a correct program.

### Bug: a program that asks for a very large object doesn't build
Input, in a package that has added this one:

```stet
import museum/firsttouch { CopyingHeap, Limits }

fn main() {
  limits = Limits { half_size: 4096, live_limit: 1024, largest_object: 16, root_count: 1 }
  var heap = CopyingHeap(limits)
  _ = heap.allocate_blank(0, 44100) catch refusal {
    Console.print("{refusal}")
    return
  }

  Console.print("allocated")
}
```

**Right answer:** it builds, and prints "the object is larger than the heap's largest_object". README.md says that an object is refused as too large exactly when it's larger than `largest_object`, and the program handles that refusal.

**What happened:** `stet check`, `stet build` and `stet release` all fail, and name no line of the caller's:

    deps/museum.firsttouch/halves.stet:127:19: error: unproved: This call may not satisfy a `require` clause. This is in package `museum/firsttouch`. Its author needs to fix it.

It happens from 32,767 data words up, wherever the compiler can see the size. So it does with `allocate([], [0; 44100])` and `allocate([], List.filled(44100, u32(0)))` too. With `allocate_blank(0, 1 << 31)`, the error is at firsttouch.stet:252. The right answer comes with 32,766 words, with a size that's read at run time, and under `stet run` or `stet test`.

### For the owner to decide
These keep to the rules as they're written, but could hurt a user. The first two use a half of 4,096, a live limit of 1,024, a largest object of 16 and one root.

1. **One visitor's excess can get the next visitor a refusal, well after release all.** With 1 handle, hold a chain of 179 objects of size 16, and allocate 133 unkept objects of three data words. None is refused. Release all, and go on allocating those small objects. The first 175 work and the 176th is refused as full, with nothing kept at all. The only warning is the report's `most_copied`. With other chains, up to 124 were refused after release all, of the 321 that are allowed.
2. **README.md's `build_track` leaks a handle, against the advice below it.** With its 2 handles, hold a menu and call it. It fails with `OutOfHandles` and leaves `title` in use. Release the menu, and every later call still fails, until release all. Callers are likely to copy this example.
3. **The reported longest call can be a hundred times quicker than the slowest.** Take a half of 100 million, a live limit of 25 million, a largest object of 32,767, a million handles, and 4 million roots that lead to scattered one-word objects. The report's longest call was 32,767 steps, which is a blank object that takes 4 µs to fill. An allocation during a cycle took 0.39 ms, in each of three runs.

### What I tried
All but the demo was run from another package.
- 400,000 random programs against a model of my own, with 79 million cycles and 51 million refusals. They used every call, within the limit and over it, with the smallest halves, no roots, a live limit of 0, objects on either side of 32 words, and data that looks like links or headers. Contents, equality, counts of handles, the step bound and the most refusals all agreed with README.md.
- Heaps of 8 GiB that were nearly all halves, all roots or all handles, and limits just too large or too small. Memory was as README.md says, and a program took 3 page faults in two whole cycles of an 800 MB heap.
- Expired Refs compared by `!=` and inside lists, records and optionals, handles that were released or from another heap, and a root's number that would reach a handle. Each panics. Copying a heap, or using a Ref or a handle as a key, doesn't compile.
- The demo, and a release of README.md's example on handles.
