#!/bin/sh
# README.md's example of drawing one frame while the next is worked out has to build in a user's
# program, and print what README.md says.
set -e
package=$PWD
folder=$(mktemp -d)
trap 'rm -rf "$folder"' EXIT
cd "$folder"
stet new renderer tool empty >/dev/null
cd renderer
stet add "$package" render/splatsort >/dev/null

# Prints that section's block in the language $1.
block() {
  sed -n '/^## Drawing one frame while/,/^## /p' "$package/README.md" |
    sed -n "/^\`\`\`$1\$/,/^\`\`\`\$/p" | grep -v '^```'
}

block stet >src/main.stet
block text >expected
stet build -o tmp/main
for cores in 1 4; do
  STET_CORES=$cores tmp/main >printed
  diff expected printed
done
