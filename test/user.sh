#!/bin/sh
# Uses the package from another one. README.md's examples have to run there and print what it says,
# and handles mustn't be comparable, which the compiler only enforces between packages.
set -e
. test/lib/caller.sh

# The first program is set up by README.md's own commands, in an empty folder beside the package.
(
  beside=$(mktemp -d)
  trap 'rm -rf "$beside"' EXIT
  ln -s "$package" "$beside/firsttouch"
  mkdir "$beside/guide"
  cd "$beside/guide"
  example setup > ../setup.sh
  example run > ../run.sh
  sh -e ../setup.sh
  example queue > src/main.stet
  sh -e ../run.sh > "$user/out.txt"
)
example queue-output | diff - out.txt
diff - out.txt <<END
track 3
track 2
track 1
the longest call took 3 steps of 80 allowed
END

example builder > src/main.stet
stet run src/main.stet > out.txt
example builder-output | diff - out.txt
diff - out.txt <<END
90 seconds
0 handles in use
END

cat > src/main.stet <<END
import museum/firsttouch { Handle }

pub fn is_same(a: Handle, b: Handle) -> Bool { a == b }
END
if stet check src/main.stet > out.txt 2>&1; then exit 1; fi
grep -q not-comparable out.txt
