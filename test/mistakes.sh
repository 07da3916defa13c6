#!/bin/sh
# Puts one mistake far into a file that's read in many pieces, on all cores. It has to be refused
# with its line, and with no forecast.
set -eu
examples=$(dirname "$0")/../examples

awk 'NR == 1 { print; next } { for (i = 0; i < 4000; i++) print i " " $0 }' \
  "$examples/bureau.csv" > panels.csv
awk -F, 'NR == 1 { print; next }
  { for (m = 0; m < 1440; m += 10) printf "%s %02d:%02d,%s\n", $1, m / 60, m % 60, $2 }' \
  "$examples/apartment.csv" > log.csv
"$PROGRAM" panels.csv log.csv > out
grep -qx 'Joints at risk: 20000 of 24000' out

# expect_refused LINE PANELS LOG
expect_refused() {
  code=0
  "$PROGRAM" "$2" "$3" > out 2> err || code=$?
  test "$code" = 1
  test ! -s out
  grep -q "^panelcast: bad.csv:$1: " err
}

for line in 3 12345 24001; do
  for edit in 's/$/,/' 's/,/,x/' 's/,/",/' 's/^[^,]*//' 's/^[^,]*/0 left side/' 's/55$/0.55/'; do
    sed "$line$edit" panels.csv > bad.csv
    expect_refused "$line" bad.csv log.csv
  done
done

for line in 2 30000 52561; do
  for edit in 's/$/,/' 's/,.*/,100.1/' 's/,/,0./' 's/,.*/,/' 's/ ..:/ 24:/' 's/-.. /-32 /'; do
    sed "$line$edit" log.csv > bad.csv
    expect_refused "$line" panels.csv bad.csv
  done
done

# ditto LINE FILE adds a column of notes, with a ditto mark on that line and on the 24,000th.
ditto() {
  sed "s/\$/,/; 1s/\$/note/; $1s/\$/\"/; 24000s/\$/\"/" "$2" > bad.csv
}

for line in 2 23999; do
  ditto "$line" panels.csv
  expect_refused "$line" bad.csv log.csv
  grep -q 'swallowed a row' err
  ditto "$line" log.csv
  expect_refused "$line" panels.csv bad.csv
  grep -q 'swallowed a row' err
done
