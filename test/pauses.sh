#!/bin/sh
# Counts the times that a JavaScript engine stops to collect garbage while the heap is in use, and
# expects README.md and NOTES.md to promise no more than is so.
set -e
command -v node > /dev/null || { echo 'node is missing' > "$SKIP_FILE"; exit 0; }
. test/lib/caller.sh

cat > src/main.stet <<'END'
import museum/firsttouch { CopyingHeap, Limits }

fn main() {
  var heap = CopyingHeap(Limits { half_size: 4096, live_limit: 1024, largest_object: 16, root_count: 1 })
  for _ in 0..20_000_000 { heap.set_root(0, heap.allocate_blank(0, 3)) }
  Console.print("done")
}
END

# Expects the text on standard input to have the words in $2. $1 says what that text is.
expect_mention() { grep -q "$2" || { echo "$1 doesn't mention \"$2\""; exit 1; }; }

stet build src/main.stet --js tmp
node --trace-gc tmp/main.js > out.txt
grep -qx done out.txt
if grep -q Scavenge out.txt; then
  sed '/^```/q' "$package/README.md" | expect_mention "The README's top" 'script build can pause'
  grep 'allocates or frees' "$package/README.md" | expect_mention "The README's promise" 'script build'
  grep 'Every call is short' "$package/NOTES.md" | expect_mention "The notes' rule" 'script build'
fi

# The promise has to name the builds that it does cover. Stet checks its claims for both of them,
# and Wasm is tried here too, since it runs in the same engine.
grep 'allocates or frees' "$package/README.md" | expect_mention "The README's promise" 'native or Wasm build'
grep 'Every call is short' "$package/NOTES.md" | expect_mention "The notes' rule" 'native or Wasm build'

stet build src/main.stet --target wasm32-wasip1 -o tmp/main.wasm
cat > tmp/host.mjs <<'END'
import { readFileSync } from "node:fs";
import { WASI } from "node:wasi";

const wasi = new WASI({ version: "preview1" });
const { instance } = await WebAssembly.instantiate(readFileSync("tmp/main.wasm"), wasi.getImportObject());

// Loading it has left garbage, which mustn't count.
gc();
console.log("start");
wasi.start(instance);
END
node --no-warnings --expose-gc --trace-gc tmp/host.mjs > out.txt
sed -n '/^start$/,/^done$/p' out.txt > while-running.txt
printf 'start\ndone\n' | diff - while-running.txt
