#!/bin/sh
# Times suggestions for lopsided programs, which takes a real build.
set -e
stet build bench/lopsided/main.stet -o tmp/lopsided-test
tmp/lopsided-test
