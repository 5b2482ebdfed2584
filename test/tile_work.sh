#!/bin/sh
# What a scene's tiles add to a frame's work mustn't grow with the number of threads, or depend on
# where a pick is.
set -e
. test_support/cost.sh
status=0

# Prints the work of drawing the pick $3 from tiles of the sizes $1, on $2 threads. It has to draw
# $4 splats.
tiles_work() {
  frame_work "Drawing { scene: repeating_scene($1), threads: $2, pick: $3 }" $4
}

# Prints how much more work five million splats are in the tiles $1 than in 100, on $2 threads.
large="List.filled(100, 50_000)"
added_work() {
  more=$(tiles_work "$1" $2 none 2500000) &&
    less=$(tiles_work "$large" $2 none 2500000) &&
    echo $((more - less))
}

# The work $3 may be more than $2 by at most $4, or else by a quarter.
compare() {
  echo "$1: $2 and $3 units of work"
  if [ "$2" -le 0 ] || [ "$3" -gt $(($2 + ${4:-$2 / 4})) ]; then
    echo "  the second is too much"
    status=1
  fi
}

# The count makes a splat far dearer than real vector code does. So these tiles have 8 splats, where
# 100 would hide what the tiles cost.
scene="List.filled(1_000_000, 8)"
first=$(tiles_work "$scene" 4 "neighbors(0, 10_000)" 40000)
last=$(tiles_work "$scene" 4 "neighbors(990_000, 10_000)" 40000)
compare "a pick of the first tiles and of the last" $first $last

for scene in "List.filled(5_000_000, 1)" "with_empty_tiles($large, 10_000)"; do
  on_4=$(added_work "$scene" 4)
  on_64=$(added_work "$scene" 64)
  compare "what $scene adds on 4 threads and on 64" $on_4 $on_64
done

# The same goes for any scene and pick. Stepping over a tile is some tens of units, and neither the
# threads nor a pick's place may add more than two for each tile.
tiles=400000
for seed in $(seq 12); do
  on_1=$(frame_work "any_pick($seed, $tiles, 1)" 0)
  for threads in 4 64; do
    on_more=$(frame_work "any_pick($seed, $tiles, $threads)" 0)
    compare "scene $seed on 1 thread and on $threads" $on_1 $on_more $((2 * tiles))
  done

  works=
  for at in 0 $((seed * 30011)) $tiles; do
    works="$works $(frame_work "pick_at($seed, $tiles, $at)" 0)"
  done

  set -- $(printf '%s\n' $works | sort -n)
  compare "the best and the worst place for pick $seed" $1 $3 $((2 * tiles))
done

exit $status
