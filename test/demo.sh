#!/bin/sh
# Runs the example at its full size, and checks that it prints what README.md shows. Then tries its
# options.
set -e
mkdir -p tmp
stet build demo/main.stet -o tmp/snooker
tmp/snooker > tmp/snooker.txt
test "$(wc -l < tmp/snooker.txt)" -eq 7
while IFS= read -r line; do
  grep -qxF "    $line" README.md || { echo "README.md doesn't show: $line"; exit 1; }
done < tmp/snooker.txt

tmp/snooker --tables 100 --digits 4 > tmp/snooker.txt
diff - tmp/snooker.txt <<'END'
100 tables of 22 balls, to at most 4 digits
  29 begin with two balls meeting
  70 begin with a ball meeting a cushion
  1 are undecided
On demand        820,053 digits
Full length    1,593,444 digits
Saved            773,391 digits (48.5%)
END

for option in --tables --digits; do
  status=0
  tmp/snooker "$option" 0 > tmp/snooker.txt 2> tmp/snooker-errors.txt || status=$?
  test "$status" -eq 2 || { echo "$option 0 exited with $status"; exit 1; }
  test ! -s tmp/snooker.txt || { echo "$option 0 printed to standard output"; exit 1; }
  grep -qF -e "$option" tmp/snooker-errors.txt || { echo "$option 0 wasn't named"; exit 1; }
done
