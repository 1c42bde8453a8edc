#!/bin/sh
# Runs test/programs/memory.stet as an optimized build. A process has only one peak of memory, so
# each case gets its own.
set -e
stet build test/programs/memory.stet -o tmp/test-memory
count=$(tmp/test-memory count)
for number in $(seq 0 $((count - 1))); do
  tmp/test-memory "$number"
done
