#!/bin/sh
# Adds the package to an empty program, and proves and runs the README's examples there. `stet add`
# searches for the proofs again, and can miss one that only just passes here.
set -eu

package=$(cd "$(dirname "$0")/.." && pwd)
folder=$(mktemp -d)
trap 'rm -rf "$folder"' EXIT
cd "$folder"

# Prints the README's block of one language and number.
block() {
  awk -v start="\`\`\`$1" -v wanted="$2" '
    $0 == "```" { inside = 0 }
    inside { print }
    $0 == start { inside = (++seen == wanted) }
  ' "$package/README.md"
}

stet new user tool empty > /dev/null
cd user
stet add "$package" survey/raking > ../added 2>&1 || { cat ../added; exit 1; }
if grep -E 'unproved guard|may not terminate' ../added; then exit 1; fi

rm -f src/*.tests
for example in 1 2 3; do
  block stet "$example" > src/main.stet
  stet prove
  stet run src/main.stet > ../printed
  block text "$example" | diff - ../printed
done
