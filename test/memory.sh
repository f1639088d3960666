#!/bin/sh
# Leaves runs waiting that once were large, in a real build that may allocate under 100 MB.
set -e
stet build bench/memory/main.stet -o tmp/memory-test
tmp/memory-test
