# Moves the script that includes this into a new package, which has added this one.
package=$PWD
user=$(mktemp -d)
trap 'rm -rf "$user"' EXIT
cd "$user"
mkdir src
head -1 "$package/package.stet" > package.stet
stet add "$package" museum/firsttouch
echo '  may use Random' >> package.stet

# Prints one of README.md's examples, by its number.
example() {
  awk -v n="$1" '/^```$/ { on = 0 } on { print } /^```stet/ { on = ++seen == n }' "$package/README.md"
}
