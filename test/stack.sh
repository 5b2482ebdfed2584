#!/bin/sh
# The proofs allow a sort to run out of stack, so this checks that a small one is enough.
set -e
mkdir -p tmp
stet build test_support/stack/main.stet --stack $((256 * 1024)) -o tmp/stack
tmp/stack
