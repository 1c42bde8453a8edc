#!/bin/sh
# Runs test/programs/going_back.stet as an optimized build.
set -e
stet build test/programs/going_back.stet -o tmp/test-going_back
tmp/test-going_back
