# Moves the script that includes this into a new package, which has added this one.
package=$PWD
user=$(mktemp -d)
trap 'rm -rf "$user"' EXIT
cd "$user"
mkdir src
head -1 "$package/package.stet" > package.stet
stet add "$package" museum/firsttouch
echo '  may use Random' >> package.stet

# Prints the block of README.md whose opening fence ends with name=$1, and fails if there's none.
example() {
  awk -v label="name=$1" '
    /^```/ { on = $NF == label; found += on; next }
    on { print }
    END { exit found != 1 }
  ' "$package/README.md" || { echo "README.md needs one block named $1" >&2; exit 1; }
}
