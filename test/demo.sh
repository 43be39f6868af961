#!/bin/sh
# Runs the example at its full size, and checks that it prints what README.md shows.
set -e
mkdir -p tmp
stet build demo/main.stet -o tmp/snooker
tmp/snooker > tmp/snooker.txt
test "$(wc -l < tmp/snooker.txt)" -eq 7
while IFS= read -r line; do
  grep -qxF "    $line" README.md || { echo "README.md doesn't show: $line"; exit 1; }
done < tmp/snooker.txt
