#!/bin/sh
# Runs the busy kiosk at full size, with the threads and vector code that only a real build has.
# busy.expected is what the package printed before it was tuned.
set -e
stet build bench/busy/main.stet -o tmp/busy-test
for cores in 1 4; do
  STET_CORES=$cores tmp/busy-test > tmp/busy-test.out
  diff test/busy.expected tmp/busy-test.out
done
