#!/bin/sh
# Runs a museum's worth of panels against a year of readings a minute apart, and then a log whose
# mistyped year stretches it over the whole calendar.
set -eu
examples=$(dirname "$0")/../examples

awk 'NR == 1 { print; next } { for (i = 0; i < 20000; i++) print i " " $0 }' \
  "$examples/bureau.csv" > panels.csv
awk -F, 'NR == 1 { print; next }
  { for (m = 0; m < 1440; m++) printf "%s %02d:%02d,%s\n", $1, m / 60, m % 60, $2 }' \
  "$examples/apartment.csv" > minutes.csv

"$PROGRAM" panels.csv minutes.csv > out
grep -qx 'Joints at risk: 100000 of 120000' out
test "$(grep -c 'left side .*over its strain limit on 2025-11-10' out)" = 20000
grep -qx 'Recommended humidity: 43% to 61%' out

"$PROGRAM" panels.csv minutes.csv --humidistat > rounded
grep -qx 'Recommended humidity: 45% to 60%' rounded
sed '/^Recommended/,$d' out > above
sed '/^Recommended/,$d' rounded | cmp above -

printf 'time,humidity\n0000-01-01,55\n9999-12-01,20\n9999-12-31,20\n' > ages.csv
"$PROGRAM" "$examples/bureau.csv" ages.csv > out
grep -q 'readings are up to 3652394 days apart' out
grep -q 'left side .*over its strain limit on 9999-12-' out

# One very long name mustn't widen every other line.
awk 'NR == 2 { for (i = 0; i < 10000; i++) printf "0123456789" } NR <= 1001' panels.csv > long.csv
"$PROGRAM" long.csv "$examples/apartment.csv" > out
grep -qx 'Joints at risk: 1000 of 1000' out
test "$(wc -c < out)" -lt 1000000
