#!/bin/sh
# Runs the programs in test/programs as optimized builds, which use the real vector instructions.
set -e
for name in published threads reference; do
  stet build "test/programs/$name.stet" -o "tmp/test-$name"
  "tmp/test-$name"
done
