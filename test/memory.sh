#!/bin/sh
# A sort needs one scratch buffer the size of its input, a drawing order needs two such buffers, and
# neither needs much else. The claims only cover their parts, so this counts the whole.
set -e
. test_support/cost.sh

splat_bytes=8        # A key and a number.
scene_splat_bytes=16 # A center and a radius.
tile_bytes=48        # An origin of 24 bytes, and a list's own 24.
number_bytes=4
index_bytes=8
little_else=1000000

# The call $1 has to return $2. It has to hold $3 bytes, or the count has missed something, and it
# may hold only a little more.
holds() {
  peak=$(peak_bytes "$1" "$2")
  echo "$1: $((peak - $3)) bytes more than it has to hold"
  test "$peak" -ge $3
  test "$peak" -le $(($3 + little_else))
}

size=2000000
for threads in 1 3 20; do
  for is_scratch_kept in false true; do
    holds "sorts($size, $threads, $is_scratch_kept)" true $((2 * splat_bytes * size))
  done
done

# Draws a million splats. The arguments are the number of tiles, the spacing of the visible splats,
# the threads, whether the memory is kept, and for a pick, how many of the last tiles it names.
size=1000000
pick_size=500000
draws_within_limit() {
  tiles=$1 spacing=$2 threads=$3 is_kept=$4 picked_tiles=$5
  input=$((tile_bytes * tiles + scene_splat_bytes * size))
  pick=none picked=$size
  if [ -n "$picked_tiles" ]; then
    pick="List.filled_by($pick_size, k => $tiles - 1 - k % $picked_tiles)"
    picked=$((picked_tiles * size / tiles))
    input=$((input + index_bytes * pick_size))
  fi

  # Without kept memory, only the picked splats need the buffers, and one of those is freed before
  # the answer is made.
  if $is_kept; then
    own=$(((2 * splat_bytes + number_bytes) * size))
  else
    own=$((2 * splat_bytes * picked))
  fi

  scene="spaced_scene($tiles, $((size / tiles)), $spacing)"
  drawing="Drawing { scene: $scene, threads: $threads, pick: $pick, is_kept: $is_kept }"
  holds "$drawing.run()" $((picked / spacing)) $((input + own))
}

draws_within_limit 1 1 1 true
draws_within_limit 1 1 1 false
draws_within_limit 1 4 3 false
draws_within_limit 250000 4 20 true
draws_within_limit 1000000 1 1 true

# A pick is never copied, however long it is.
draws_within_limit 250000 4 20 true 250000
draws_within_limit 250000 4 20 false 10000
