#!/bin/sh
# Builds functions in another package that make many calls on the heap, with no loop or helper.
set -e
. test/lib/caller.sh

# A machine's first build compiles Stet's own runtime too, so that one isn't timed.
example queue > src/main.stet
stet build src/main.stet -o tmp/main

# Prints some code as many times as the first argument says, with each time's number in place of N.
repeat() {
  seq "$1" | code=$2 awk '{ code = ENVIRON["code"]; gsub(/N/, $0, code); print code }'
}

# Builds the code on standard input as the body of main, and expects it to print the argument.
expect_quick_build() {
  {
    echo 'import museum/firsttouch { CopyingHeap, Limits }'
    echo 'fn main() {'
    cat
    echo '}'
  } > src/main.stet
  timeout 10 stet build src/main.stet -o tmp/main
  tmp/main > out.txt
  echo "$1" | diff - out.txt
}

expect_quick_build "$(seq 1000 -1 1; echo 0 cycles)" <<END
  var heap = CopyingHeap(Limits { half_size: 65536, live_limit: 16384, largest_object: 16, root_count: 1 })
$(repeat 1000 '  heap.set_root(0, heap.allocate([heap.root(0)], [N, 90]))')
  var next = heap.root(0)
  while next is some(track) {
    Console.print("{heap.word(track, 0)}")
    next = heap.link(track, 0)
  }
  Console.print("{heap.report().cycles_started} cycles")
END

expect_quick_build '45150, with 0 handles in use' <<END
  limits = Limits { half_size: 4096, live_limit: 1024, largest_object: 16, root_count: 1, handle_count: 1 }
  var heap = CopyingHeap(limits), sum = 0
$(repeat 300 '  handleN = heap.hold(heap.allocate_blank(0, 1))
  heap.set_word(heap.read(handleN), 0, N)
  sum += heap.word(heap.read(handleN), 0)
  heap.release(handleN)')
  Console.print("{sum}, with {heap.report().handles_in_use} handles in use")
END

# One line for each of the heap's calls. None of them adds to the sum.
cat > calls.txt <<END
  sum += CopyingHeap(limits).report().most_copied
  _ = heap.allocate([none], [N])
  _ = heap.allocate([], [N]) catch refusal { panic("{refusal}") }
  _ = heap.allocate_blank(1, N % 8)
  sum += Int(heap.root(0) is some(_))
  sum += Int(heap.link(object, 0) is some(_))
  sum += heap.word(object, 0)
  heap.set_root(1, object)
  heap.set_link(object, 1, object)
  heap.set_word(object, 1, N)
  sum += heap.link_count(object) - 2
  sum += heap.word_count(object) - 2
  heap.release(heap.hold(object))
  sum += Int(heap.read(handle) != object)
  heap.repoint(handle, object)
  sum += heap.release_all() / 2
END

# A call that's added later needs a line too.
for name in $(sed -n 's/^pub .*fn CopyingHeap\.\([a-z_]*\).*/\1/p' "$package/firsttouch.stet"); do
  [ "$name" = new ] || grep -qF ".$name(" calls.txt || { echo "no line calls $name"; exit 1; }
done

while IFS= read -r call; do
  echo "1,000 lines of:$call"
  expect_quick_build 0 <<END
  limits = Limits { half_size: 4096, live_limit: 1024, largest_object: 16, root_count: 2, handle_count: 2 }
  var heap = CopyingHeap(limits), sum = 0
  handle = heap.hold(heap.allocate_blank(2, 2))
  object = heap.read(handle)
  sum += heap.word(object, 0)
$(repeat 1000 "$call")
  Console.print("{sum}")
END
done < calls.txt
