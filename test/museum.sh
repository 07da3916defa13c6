#!/bin/sh
# Runs 100,000 different panels against a noisy year. The checksum is of the report that the plain
# readers and an exact simulation of every hour gave.
set -eu

# A generator of its own, in whole numbers, so that every awk writes the same files.
below='function below(n) { seed = seed * 16807 % 2147483647; return seed % n }'

awk "$below"' BEGIN {
  seed = 1
  split("ash beech birch cherry elm lime mahogany maple oak pine poplar spruce teak walnut", woods)
  split("flat rift quarter", cuts)
  split("bare wax oil veneer shellac varnish paint", finishes)
  printf "name,wood,cut,width_mm,thickness_mm,front,back,joint,swell_room_mm,shrink_room_mm,"
  print "measured_at_rh,diffusivity"
  for (i = 0; i < 100000; i++) {
    printf "panel %d,%s,", i, woods[1 + below(14)]
    printf "%s,", cuts[1 + below(3)]
    printf "%d,", 60 + below(841)
    printf "%.2f,", 3 + below(4201) / 100
    printf "%s,", finishes[1 + below(7)]
    printf "%s,%s,", finishes[1 + below(7)], i % 2 ? "fixed" : "floating"
    printf "%.1f,", below(30) / 10
    printf "%.2f,", below(400) / 100
    printf "%.1f,", 45 + below(101) / 10
    if (i % 10 == 0) printf "0.%d", 100 + below(500)
    print ""
  }
}' > panels.csv

awk "$below"' BEGIN {
  seed = 2
  print "time,humidity"
  split("31 28 31 30 31 30 31 31 30 31 30 31", lengths)
  for (month = 1; month <= 12; month++) for (day = 1; day <= lengths[month]; day++) {
    season = 260 + 2 * (++days < 200 ? days : 400 - days)
    for (hour = 0; hour < 24; hour++) for (minute = 0; minute < 60; minute += 10) {
      tenths = season + 6 * (hour < 12 ? hour : 24 - hour) - below(60)
      printf "2026-%02d-%02d %02d:%02d,%.1f\n", month, day, hour, minute, tenths / 10
    }
  }
}' > log.csv

"$PROGRAM" panels.csv log.csv > out
test "$(cksum < out)" = '3460681273 14436255'
