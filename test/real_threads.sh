#!/bin/sh
# Parallel loops run in order in the other tests, so this is where threads really run together.
set -e
mkdir -p tmp
stet build bench/main.stet -o tmp/bench

# Each of these fails if any thread count gives something other than a plain stable sort's result.
tmp/bench 20011
tmp/bench 5000003
tmp/bench 100000000 scattered

# So does this, if a frame of the renderer's load is out of order.
stet build load/main.stet -o tmp/load
tmp/load 3000001 3

# The networks have other machine code on processors without AVX-512.
stet build bench/main.stet --no-avx512 -o tmp/bench_avx2
tmp/bench_avx2 1000003

# These fail if any thread count gives a drawing order other than the one that's made by hand.
stet build frames/main.stet -o tmp/frames
tmp/frames 1000003 7 2
tmp/frames 5000003 4900001 4
tmp/frames 100000000 50021 2

stet build frames/main.stet --no-avx512 -o tmp/frames_avx2
tmp/frames_avx2 5000003 1001 4

# These fail if a pick gives another order than a scene of just its tiles does.
tmp/frames 1000003 7 2 60000
tmp/frames 100000000 50000 2 20
tmp/frames_avx2 5000003 1001 2 1500

# This fails if a scene of a million tiles or more gives a wrong answer, with or without a pick.
stet build tiles/main.stet -o tmp/tiles
tmp/tiles 1
