#!/bin/sh
# Parallel loops run in order in the other tests, so this is where threads really run together.
set -e
mkdir -p tmp
stet build bench/sort/main.stet -o tmp/sort

# Each of these fails if any thread count gives something other than a plain stable sort's result.
tmp/sort 20011
tmp/sort 5000003
tmp/sort 100000000 scattered

# So does this, if a frame of the renderer's load is out of order.
stet build bench/load/main.stet -o tmp/load
tmp/load 3000001 3

# The networks have other machine code on processors without AVX-512.
stet build bench/sort/main.stet --no-avx512 -o tmp/sort_avx2
tmp/sort_avx2 1000003

# These fail if any thread count gives a drawing order other than the one that's made by hand.
stet build bench/frames/main.stet -o tmp/frames
tmp/frames 1000003 7 2
tmp/frames 5000003 4900001 4
tmp/frames 100000000 50021 2

stet build bench/frames/main.stet --no-avx512 -o tmp/frames_avx2
tmp/frames_avx2 5000003 1001 4

# These fail if a pick gives another order than a scene of just its tiles does.
tmp/frames 1000003 7 2 60000
tmp/frames 100000000 50000 2 20
tmp/frames_avx2 5000003 1001 2 1500

# This fails if a scene of a million tiles or more gives a wrong answer, with or without a pick.
stet build bench/tiles/main.stet -o tmp/tiles
tmp/tiles 1
