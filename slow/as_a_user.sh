#!/bin/sh
# Adds the package to an empty program, and proves and runs the README's examples there. The saved
# proofs aren't copied, so `stet prove` searches again, and can miss one that only just passes here.
set -eu

package=$(cd "$(dirname "$0")/.." && pwd)
folder=$(mktemp -d)
trap 'rm -rf "$folder"' EXIT
cd "$folder"

# Prints the README's block of one language and number.
block() {
  awk -v start="\`\`\`$1" -v wanted="$2" '
    $0 == "```" { inside = 0 }
    inside { print }
    $0 == start { inside = (++seen == wanted) }
  ' "$package/README.md"
}

# Adds a package to a new program of this name, and keeps what `stet add` says in NAME.added.
add_to() {
  stet new "$1" tool empty > /dev/null
  (cd "$1" && stet add "$2" survey/raking) > "$1.added" 2>&1 || { cat "$1.added"; exit 1; }
}

# `stet add` warns of a package's unproved guards and loops. This one has both, to show that the
# search below still has the words that it uses.
mkdir careless
cp "$package/package.stet" careless
cat > careless/raking.stet <<'END'
pub module

pub fn follow(links: [Int]) -> Int {
  var at = 0
  while links[at] != 0 { at = links[at] }
  at
}
END

add_to control "$folder/careless"
add_to user "$package"
for warning in 'unproved guard' 'may not terminate'; do
  grep -q "$warning" control.added || { echo "stet add no longer says: $warning"; exit 1; }
  if grep "$warning" user.added; then exit 1; fi
done

cd user
rm -f src/*.tests
examples=$(grep -c '^```stet$' "$package/README.md")
for example in $(seq "$examples"); do
  block stet "$example" > src/main.stet
  stet prove
  stet run src/main.stet > ../printed
  block text "$example" | diff - ../printed
done

stet prove deps
