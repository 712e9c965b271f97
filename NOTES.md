# Notes

## Open questions
None.

## Rules that must always hold
1. Whatever I can reach from a root or a handle stays exactly as I last wrote it, even if I go over the limit.
2. I'm never given an address in the half that's being emptied, and an address that I kept too long, or got from another heap, is refused, not followed.
3. Two links to one object always compare equal, and links to different objects never do.
4. Every call is short: none takes more steps than a bound that I can read when I make the heap. In a native or Wasm build, none asks the system for memory. A script build isn't covered by that, and its JavaScript engine may pause any call to collect garbage.
5. While my live data, which includes all that my handles lead to, stays within the limit that I declared, no allocation is refused for lack of room.
6. If I go over the limit and then come back within it, allocations work again after two cycles' worth of refusals at most.
7. The longest call that's reported is the longest that I made.
8. Until I release it, by itself or with all the rest, a handle gives me the object that I last put in it, with all that it leads to as I last wrote it, even over the limit.
9. A released handle never gives me an object, and never disturbs another handle.
10. After I release all, no handle that I was given before gives me an object, or disturbs a handle that I'm given later.
11. Releasing all changes nothing that I can reach from a root.
12. A builder that I copy from the README or the demo never leaves a handle of its own in use, whether it succeeds or fails.
13. An object is refused as too large exactly when it's larger than my largest object, however I write its size.

## Other rules
- Calls are measured in steps, and not in time.
- A function with 1,000 lines of calls on the heap builds in under 10 s, with no helper, whichever calls it makes.
- An address lasts until the next allocation.
- Over the limit, an allocation may be refused. It keeps nothing for a retry, since handles serve for that.
- Any half in which a cycle can finish is accepted, since the step bound can be read at the start.
- A new heap may draw one random number, and nothing else may.
- An allocation that's refused as too large changes nothing, and my addresses stay valid. It may not check its links, since there may be any number of them.
- Only an allocation starts or ends a cycle, or makes an address expire. Reading, writing and the calls on handles never do.
- Of two calls that tie for the longest, the report names the first.
- Each handle that I declare counts as one more root in the step bound, the advised half and the most refusals, whether or not it's in use. No root's number reaches a handle.
- A hold that finds every handle in use fails with a reason that no allocation gives, and changes nothing. It checks its address first.
- Hold, repoint, release and release all take a fixed time, however many handles are declared or in use, and aren't recorded. A handle's read that moves its object is counted as a root's is, under its own name.
- A handle from another heap is refused as surely as an address is.
