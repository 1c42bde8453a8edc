#!/bin/sh
# Runs test/programs/growth.stet as an optimized build.
set -e
stet build test/programs/growth.stet -o tmp/test-growth
tmp/test-growth
