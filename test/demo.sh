#!/bin/sh
# The demo prints the same order for any number of threads, and refuses bad arguments.
set -e
mkdir -p tmp
stet build demo/main.stet -o tmp/demo

alone=$(tmp/demo 1000000 1 | grep '^Fingerprint')
for threads in 2 5 9223372036854775807; do
  test "$(tmp/demo 1000000 $threads | grep '^Fingerprint')" = "$alone"
done

tmp/demo 0
for args in many -1 4294967296 "10 0" "10 2 3"; do
  code=0
  tmp/demo $args 2>/dev/null || code=$?
  test $code = 2
done
