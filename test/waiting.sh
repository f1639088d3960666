#!/bin/sh
# Gives a million keys to a run that's 50,000 calls deep, beside 10,000 others, in a real build.
set -e
stet build bench/waiting/main.stet -o tmp/waiting-test
timeout 10 tmp/waiting-test
