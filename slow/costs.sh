#!/bin/sh
# Runs test/programs/costs.stet on endings of 22 to 24 empty cells, which takes a few minutes.
set -e
stet build test/programs/costs.stet -o tmp/slow-costs
tmp/slow-costs 22
