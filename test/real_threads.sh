#!/bin/sh
# Parallel loops run in order in the other tests, so this is where threads really run together.
set -e
mkdir -p tmp
stet build bench/main.stet -o tmp/bench

# Each of these fails if any thread count gives something other than a plain stable sort's result.
tmp/bench 20011
tmp/bench 5000003
tmp/bench 100000000 scattered

# So does this, if a frame of the renderer's load is out of order.
stet build load/main.stet -o tmp/load
tmp/load 3000001 3

# The networks have other machine code on processors without AVX-512.
stet build bench/main.stet --no-avx512 -o tmp/bench_avx2
tmp/bench_avx2 1000003
