#!/bin/sh
# Run this from the package's folder. It needs 17 GB of memory, so the gate leaves it out.
set -e
stet build slow/limits.stet -o tmp/limits
for case in many-calls longest-text text-too-long jump-too-long; do
  tmp/limits $case
done > tmp/limits.out
diff - tmp/limits.out <<END
many-calls makes 16777217 calls
longest-text takes 4294967308 bytes
text-too-long makes the program too large for the bytecode format
jump-too-long makes the program too large for the bytecode format
END
