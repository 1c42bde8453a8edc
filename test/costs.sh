#!/bin/sh
# Runs test/programs/costs.stet as an optimized build, on smaller endings than slow/costs.sh has.
set -e
stet build test/programs/costs.stet -o tmp/test-costs
tmp/test-costs 18
