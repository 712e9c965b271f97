#!/bin/sh
# Gives limits to README.md's example that reads them at run time, in another package.
set -e
. test/lib/caller.sh

example 3 > src/main.stet
[ -s src/main.stet ] || { echo 'README.md has no example that reads its limits'; exit 1; }
stet build src/main.stet -o tmp/main

tmp/main 4096 1024 16 1 0 > out.txt
echo 'the step bound is 80' | diff - out.txt

while read -r numbers; do
  tmp/main $numbers > out.txt
  echo 'the step bound is 40' | diff - out.txt
done <<END
1000 1024 16 1 0
2000000000 1024 16 1 0
3000000000 1024 16 1 0
4096 -1 16 1 0
4096 1024 0 1 0
4096 1024 32768 1 0
4096 1024 16 -1 0
4096 1024 16 1 -1
99999999999999999999 1024 16 1 0
END

grep -q 'lack of memory stops the program' "$package/README.md"
