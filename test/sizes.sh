#!/bin/sh
# Asks for objects whose sizes are written in another package's source. The compiler can see those
# sizes only in a plain build, so `stet run` and `stet test` wouldn't do.
set -e
. test/lib/caller.sh

# Starts a program whose main makes a heap with these limits.
begin() {
  echo 'import museum/firsttouch { CopyingHeap, Limits, Ref }' > src/main.stet
  echo "  var heap = CopyingHeap(Limits { $1, root_count: 1 })" > body.txt
  : > expected.txt
  request_count=0
}

add_line() { echo "  $1" >> body.txt; }

# Has main make a call, and expects an answer. Each call is at the top of a function of its own,
# which is where the compiler looks hardest.
request() {
  request_count=$((request_count + 1))
  cat >> src/main.stet <<END
fn request_$request_count(edit heap: CopyingHeap) -> Text {
  object = heap.$1 catch :too_large { return "too large" }
  "{heap.link_count(object)} links, {heap.word_count(object)} words"
}
END
  add_line "Console.print(\"$1: {request_$request_count(edit heap)}\")"
  echo "$1: $2" >> expected.txt
}

build_and_run() {
  { echo 'fn main() {'; cat body.txt; echo '}'; } >> src/main.stet
  stet build src/main.stet -o tmp/main
  tmp/main > out.txt
  diff expected.txt out.txt
}

begin 'half_size: 4096, live_limit: 1024, largest_object: 16'
add_line 'first = heap.allocate([], [5])'
request 'allocate_blank(0, 32_767)' 'too large'
request 'allocate_blank(0, 44_100)' 'too large'
request 'allocate_blank(44_100, 0)' 'too large'
request 'allocate_blank(20_000, 20_000)' 'too large'
request 'allocate_blank(0, 2_147_483_648)' 'too large'
request 'allocate([], List.filled(44_100, u32(0)))' 'too large'
add_line 'if heap.word(first, 0) != 5 { panic("the first object has changed") }'
build_and_run

begin 'half_size: 400_000, live_limit: 100_000, largest_object: 32_767'
add_line 'first = heap.allocate_blank(0, 32_766)'
request 'allocate_blank(0, 32_767)' 'too large'
add_line 'if heap.word_count(first) != 32_766 { panic("the first object has changed") }'
build_and_run

# Expects the right answer to a call that asks for this many links and data words.
request_for() {
  if [ "$1" -ge "$largest" ] || [ "$2" -ge $((largest - $1)) ]; then
    request "$3" 'too large'
  else
    request "$3" "$1 links, $2 words"
  fi
}

request_blanks() {
  request_for 0 "$1" "allocate_blank(0, $1)"
  request_for "$1" 0 "allocate_blank($1, 0)"
  request_for "$1" "$1" "allocate_blank($1, $1)"
}

# The sizes lie on both sides of the largest object, of the header's fields and of the integer
# types' ranges, up to the largest Int. Each is tried as links, as data words and as both.
for largest in 1 16 32767; do
  begin "half_size: 400_000, live_limit: 100_000, largest_object: $largest"
  for size in 0 $((largest / 2)) $((largest - 1)) "$largest" 32766 32767 65535 65536; do
    request_for 0 "$size" "allocate([], [0; $size])"
    request_for "$size" 0 "allocate([none; $size], [])"
    request_for "$size" "$size" "allocate(List<Ref?>.filled($size, none), List.filled($size, u32(0)))"
    request_blanks "$size"
  done

  for bits in 31 32 56 62; do
    for offset in -1 0 1; do request_blanks $(((1 << bits) + offset)); done
  done

  request_blanks 9223372036854775807
  build_and_run
done
