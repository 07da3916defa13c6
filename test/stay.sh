#!/bin/sh
# Runs the longest stay, to the calendar's last day. Its risks and clearances have to be those of a
# log that's written out for the whole century.
set -eu
examples=$(dirname "$0")/../examples

awk 'NR == 1 { print; next } { for (i = 0; i < 50; i++) print i " " $0 }' \
  "$examples/bureau.csv" > panels.csv

# The example's log has no 29 February, so the reading of the 28th holds through it.
sed '1d; s/^....//' "$examples/apartment.csv" | LC_ALL=C sort | awk '{ rest[NR] = $0 } END {
  print "time,humidity"
  for (year = 9900; year <= 9999; year++) for (day = 1; day <= NR; day++) print year rest[day]
}' > century.csv

"$PROGRAM" panels.csv "$examples/apartment.csv" --from 9900-01-01 --years 100 > stay
grep -qx '300 panels over 36,524 days, from 9900-01-01 to 9999-12-31' stay
grep -q '^  49 left side  *strain rises from .*% to 219% of its limit$' stay

tables() {
  sed -n '/^Joints at risk/,/^$/p; /^Clearance/,/^Recommended/p; /^Joints still at risk/,$p' "$1"
}

"$PROGRAM" panels.csv century.csv > written
tables written > expected
grep -qx 'Joints at risk: 250 of 300' expected
tables stay | diff expected -
