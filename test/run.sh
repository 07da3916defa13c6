#!/bin/sh
# Tests the output and exit codes of the built program, $PROGRAM. It runs in an empty folder.
set -eu
examples=$(dirname "$0")/../examples

"$PROGRAM" "$examples/bureau.csv" "$examples/apartment.csv" > out
diff "$examples/report.txt" out

# A pipe can only be read once, whether or not it has a mistake in it.
cat "$examples/bureau.csv" | "$PROGRAM" /dev/stdin "$examples/apartment.csv" > out
diff "$examples/report.txt" out

code=0
printf 'time,humidity\n2027-01-01,x\n' | "$PROGRAM" "$examples/bureau.csv" /dev/stdin 2> err || code=$?
test "$code" = 1
grep -q ':2: humidity is "x"' err

code=0
"$PROGRAM" missing "$examples/apartment.csv" 2> err || code=$?
test "$code" = 2
grep -q 'no such file or folder' err

if [ -w /dev/full ]; then
  code=0
  "$PROGRAM" "$examples/bureau.csv" "$examples/apartment.csv" > /dev/full 2> err || code=$?
  test "$code" = 3
fi
