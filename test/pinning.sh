#!/bin/sh
# Pins and unpins a million procedures on a machine that has a run waiting, in a real build.
set -e
stet build bench/pinning/main.stet -o tmp/pinning-test
timeout 30 tmp/pinning-test
