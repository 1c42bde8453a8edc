#!/bin/sh
# Runs test/programs/limits.stet as an optimized build.
set -e
stet build test/programs/limits.stet -o tmp/test-limits
tmp/test-limits
