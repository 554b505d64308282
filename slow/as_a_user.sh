#!/bin/sh
# Adds the package to an empty program, and proves and runs the README's example there. `stet add`
# searches for the proofs again, and can miss one that only just passes here.
set -eu

package=$(cd "$(dirname "$0")/.." && pwd)
folder=$(mktemp -d)
trap 'rm -rf "$folder"' EXIT
cd "$folder"

block() { sed -n "/^\`\`\`$1\$/,/^\`\`\`\$/p" "$package/README.md" | sed '1d;$d'; }

stet new user tool empty > /dev/null
cd user
stet add "$package" survey/raking > ../added 2>&1 || { cat ../added; exit 1; }
if grep -E 'unproved guard|may not terminate' ../added; then exit 1; fi

rm -f src/*.tests
block stet > src/main.stet
stet prove
stet run src/main.stet > ../printed
block text | diff - ../printed
