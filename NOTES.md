# Notes

## Open questions
None.

## Rules that must always hold
1. Whatever I can reach from a root or a handle stays exactly as I last wrote it, even if I go over the limit. A handle gives me the object that I last put in it until I release it, and releasing one or all changes nothing that I can still reach.
2. I'm never given an address in the half that's being emptied, and an address that I kept too long, or got from another heap, is refused, not followed.
3. Two links to one object always compare equal, and links to different objects never do.
4. Every call is short: none takes more steps than a bound that I can read when I make the heap. In a native or Wasm build, none asks the system for memory. A script build isn't covered by that, and its JavaScript engine may pause any call to collect garbage.
5. While my live data, which includes all that my handles lead to, stays within the limit that I declared, no allocation is refused for lack of room. If I go over the limit and then come back within it, allocations work again after two cycles' worth of refusals at most.
6. The longest call that's reported is the longest that I made.
7. A handle that I've released, by itself or with all the rest, never gives me an object, and never disturbs another handle, even one that I'm given later.
8. A builder that I copy from the README or the demo never leaves a handle of its own in use, whether it succeeds or fails.
9. An object is refused as too large exactly when it's larger than my largest object, however I write its size.

## Other rules
- A hold checks its address before it looks for a handle, so a bad address panics even if every handle is in use.
- No root's number reaches a handle. One that's `root_count` or more panics, however many handles I declared.
- A handle's read that moves its object is reported under its own name, `:handle`.
