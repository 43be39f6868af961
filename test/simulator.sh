#!/bin/sh
# Runs the benchmark at its full size, and checks that it finds the same collisions, from the same
# number of digits, as it did with the plain version in tests/plain/.
set -e
mkdir -p tmp
stet build bench/simulator.stet -o tmp/simulator
tmp/simulator > tmp/simulator.txt
diff - tmp/simulator.txt <<'END'
First collisions: 29758 decided, checksum 024ec535, 249168328 digits
Rallies: 5000 decided, checksum ae9c416e, 154530750 digits
END
