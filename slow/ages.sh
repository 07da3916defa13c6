#!/bin/sh
# Runs a log whose mistyped year stretches it over the whole calendar. That takes over a minute in
# the build that `stet test` makes, so run it by hand, in an empty folder, with the tool in $PROGRAM.
set -eu
examples=$(dirname "$0")/../examples

printf 'time,humidity\n0000-01-01,55\n9999-12-01,20\n9999-12-31,20\n' > ages.csv
"$PROGRAM" "$examples/bureau.csv" ages.csv > out
grep -q 'readings are up to 3652394 days apart' out
grep -q 'left side .*over its strain limit on 9999-12-' out
