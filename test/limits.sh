#!/bin/sh
# Gives limits to README.md's example that reads them at run time, in another package.
set -e
. test/lib/caller.sh

example fallback > src/main.stet
stet build src/main.stet -o tmp/main

tmp/main 4096 1024 16 1 0 > out.txt
echo 'the step bound is 80' | diff - out.txt

while read -r numbers; do
  tmp/main $numbers > out.txt
  echo 'the step bound is 40' | diff - out.txt
done <<END
1000 1024 16 1 0
2000000000 1024 16 1 0
3000000000 1024 16 1 0
4096 -1 16 1 0
4096 1024 0 1 0
4096 1024 32768 1 0
4096 1024 16 -1 0
4096 1024 16 1 -1
99999999999999999999 1024 16 1 0
END

grep -q 'lack of memory stops the program' "$package/README.md"

# No five numbers may make one of the example's guards fail.
{ echo 'must only panic explicitly'; example fallback; } > src/main.stet
stet prove

# The expected answers come from README.md's words. None of these heaps that can be made is large.
cat > src/main.tests <<'END'
const most = 2_147_483_647

test "the example falls back just when the limits are out of range or can't work together" {
  half_size = each(Int.min_value(), -1, 0, 4, 4096, 65_536, 1 << 30, most, most + 1, Int.max_value())
  live_limit = each(-1, 0, 4062, 4063, most, most + 1)
  largest_object = each(0, 1, 16, 32_767, 32_768)
  (root_count, handle_count) = (each(-1, 0, most, most + 1), each(-1, 0, most, most + 1))

  can_work = [half_size, live_limit, root_count, handle_count].all(count => 0 <= count <= most)
    and 1 <= largest_object <= 32_767
    and half_size >= live_limit + 2 * largest_object + 2
    and 2 * half_size + root_count + 4 * handle_count < most
  heap = make_heap(limits_of(half_size, live_limit, largest_object, root_count, handle_count))
  expect (heap.report().step_bound != CopyingHeap(small).report().step_bound) == can_work
}
END

# Each limit has a row in README.md, whose range is just what its type allows.
for limit in half_size live_limit largest_object root_count handle_count; do
  set -- $(grep "^| \`$limit\` |" "$package/README.md" | tr -d '|`,')
  type=$2 low=$3 high=$5
  cat >> src/main.tests <<END
test "the range of $limit" {
  expect $type.of($low - 1) is none and $type.of($high + 1) is none
  expect Limits { ..small, $limit: $low }.$limit == $type.of($low)
  expect Limits { ..small, $limit: $high }.$limit == $type.of($high)
}
END
done
stet test
