#!/bin/sh
# A program that relies on the package's claims has to prove them again, without proofs/found/, so
# this releases one. It takes over a minute. Run it from the project's top after changing a proof.
set -e
package=$PWD
folder=$(mktemp -d)
trap 'rm -rf "$folder"' EXIT
cd "$folder"
stet new renderer tool empty >/dev/null
cd renderer
stet add "$package" render/splatsort

cat >src/main.stet <<'END'
import render/splatsort { Splat }

fn back_to_front(depths: [F32]) -> List<Splat> {
  claim result.is_sorted_by(splat => splat.key)

  var splats = List.filled_by(depths.size, i => Splat.at_depth(depths[i], u32(i)))
  splatsort.sort(edit splats, threads: 4)
  splats
}

fn main() {
  Console.print("{back_to_front([2.5, 90.0, 2.5, 0.1]).map(splat => splat.number)}")
}
END

stet release
test "$(out/main)" = "[1, 0, 2, 3]"
