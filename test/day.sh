#!/bin/sh
# Runs the whole of the heavy day, and expects what the heap printed before it was tuned.
set -e
stet build bench/day/main.stet -o tmp/test-day
tmp/test-day 5000000 > tmp/test-day.txt
diff - tmp/test-day.txt <<END
Checksum 2903812197307712291, and 451 tracks were playing already
2788 cycles, which copied at most 230056 words
Longest call: allocate, 131 steps of 256 allowed
END
