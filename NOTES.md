# Notes

## Open questions
- **Is "the longest call" meant in time or in work?** The spec doesn't say. It's reported in steps, where a step is one word that's written, copied or scanned. The spare words of the block that a small object is copied in aren't counted. Reading a clock would cost more than most calls do, and would measure the scheduler too. But a step's time varies sixtyfold, and a call of 3,000 steps has taken 36 µs where one of 4,096 took under 1 µs. bench/ shows what ordinary calls come to in time.
- **How long may the program keep an address?** The spec doesn't say. Here it's until the next allocation, since any allocation may swap the halves. Longer than that, an object has to be in a root or linked from one.
- **What should happen when live data goes over the limit?** The spec only promises something within it. Here calls stay short and nothing that a root leads to is lost, and allocations are refused when there's no room.
- **Should a refused allocation keep the objects that it was asked to link to?** Here it doesn't. A refusal may swap the halves, so its links expire, and an object that's in no root is lost. Calling again with the same links panics, which a program only finds out once it has been over its limit. The other way is for the heap to hold the refused links and offer a `retry` call, but they'd then count as live data while it's trying to recover.
- **Should limits that make calls long be refused?** The spec wants every call short, but gives no number. Here any half in which a cycle can finish is accepted, and in the smallest, one allocation may do a whole cycle, which takes 4 ms for a million live words. The report's `step_bound` shows that at the start. The other way is for Limits to name the most steps that a call may take, which every caller would have to add.
- **May the package ask for `may use Random`?** Stet has no globals, so nothing else can tell two heaps apart when they're made alike. A new heap draws one number, and each program that imports the package has to grant that. The other way is for callers to number their heaps, which fails silently if two get the same number.

## Rules that must always hold
1. Whatever I can reach from a root stays exactly as I last wrote it, even if I go over the limit.
2. I'm never given an address in the half that's being emptied, and an address that I kept too long, or got from another heap, is refused, not followed.
3. Two links to one object always compare equal, and links to different objects never do.
4. Every call is short: none takes more steps than a bound that I can read when I make the heap, and none asks the system for memory.
5. While my live data stays within the limit that I declared, no allocation is refused for lack of room.
6. If I go over the limit and then come back within it, allocations work again after two cycles' worth of refusals at most.
7. The longest call that's reported is the longest that I made.

## Other rules
- An allocation that's refused as too large changes nothing, and my addresses stay valid. It may not check its links, since there may be any number of them.
- Only an allocation starts or ends a cycle. Reading and writing never do.
- Of two calls that tie for the longest, the report names the first.
