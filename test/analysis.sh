#!/bin/sh
# Runs test/programs/analysis.stet as an optimized build.
set -e
stet build test/programs/analysis.stet -o tmp/test-analysis
tmp/test-analysis
