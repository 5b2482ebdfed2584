#!/bin/sh
# Every example in README.md has to build in a user's program with no warning of a slow guard, and
# print what README.md says.
set -e
package=$PWD
folder=$(mktemp -d)
trap 'rm -rf "$folder"' EXIT
cd "$folder"
stet new renderer tool empty >/dev/null
cd renderer
stet add "$package" render/splatsort >/dev/null

# Prints the block in the language $1 that belongs to example number $2.
block() {
  awk -v fence="\`\`\`$1" -v wanted=$2 '
    $0 == "```stet" { example += 1 }
    /^```/ { is_inside = $0 == fence && example == wanted; next }
    is_inside
  ' "$package/README.md"
}

examples=$(grep -c '^```stet$' "$package/README.md")
for example in $(seq $examples); do
  block stet $example >src/main.stet
  block text $example >expected
  stet build -o tmp/main >report 2>&1 || { cat report; exit 1; }
  if grep slow-guard report; then exit 1; fi
  for cores in 1 4; do
    STET_CORES=$cores tmp/main >printed
    diff expected printed
  done
done
