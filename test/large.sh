#!/bin/sh
# Runs the built program, $PROGRAM, on a long curve with many feeds, and on a very tall column.
set -eu

# Writes an ideal mixture's curve, given its relative volatility and a number of points.
ideal_curve() {
  awk -v a="$1" -v n="$2" 'BEGIN {
    print "x,y"
    for (i = 1; i <= n; i++) { x = i / (n + 1); printf "%.17g,%.17g\n", x, a * x / (a * x + 1 - x) }
  }'
}

fail() { echo "$1"; head -n 70 out; exit 1; }

ideal_curve 2.5 100000 > long.csv
feeds=$(awk 'BEGIN { for (i = 1; i <= 40; i++) printf "-f %d,%g,%g ", i, i / 41, i % 7 / 4 - 0.3 }')
"$PROGRAM" long.csv $feeds -d 0.9999 -b 0.0001 > out
[ "$(grep -o '<- feed [0-9]*' out | wc -l)" -eq 40 ] || fail 'expected 40 feed entries'
[ "$(grep -o '<- feed [0-9]*' out | sort -u | wc -l)" -eq 40 ] || fail 'expected each feed once'

# At total reflux, Fenske's equation gives 2 ln(99) / ln(1.0001) = 91,906.99 stages, of which one is
# the reboiler.
ideal_curve 1.0001 2000 > close.csv
"$PROGRAM" close.csv -f 100,0.5 -d 0.99 -b 0.01 -r 1e14 -r 2x --heating-price 0 --cooling-price 0 > out
grep -q '91,906 ideal trays' out || fail 'expected 91,906 trays'
grep -q 'no design: needs over 100,000 trays' out || fail 'expected stepping to give up at 2x'
[ "$(grep -cE '^ *[0-9]+ +0\.[0-9]+ +0\.[0-9]+' out)" -eq 91906 ] || fail 'expected every tray'

# That column just fits a --max-trays of its own height. Large figures have no commas here.
tallest='close.csv -f 100,0.5 -d 0.99 -b 0.01 -r 1e14 -r 2x --heating-price 0 --cooling-price 0'
"$PROGRAM" $tallest --max-trays 91906 > limited
grep -vx 'Tray limit      91906' limited | cmp - out || fail 'expected only the row for the limit'
code=0
"$PROGRAM" $tallest --max-trays 91905 > limited 2> out || code=$?
[ "$code" -eq 1 ] && [ ! -s limited ] || fail 'expected a refusal one tray lower'
grep -q 'needs 91906 trays' out || fail 'expected the fewest trays'

# Trays this poor take tens of thousands, and each is a place that any of the 40 feeds could enter.
ideal_curve 1.1 2000 > narrow.csv
for efficiency in 0.02,0.01 0.01,0.02; do
  "$PROGRAM" narrow.csv $feeds -d 0.9999 -b 0.0001 --efficiency $efficiency > out
  grep -qE ' [0-9]{2},[0-9]{3} real trays' out || fail 'expected tens of thousands of real trays'
  [ "$(grep -o '<- feed [0-9]*' out | wc -l)" -eq 40 ] || fail 'expected 40 real feed entries'
  [ "$(grep -o '<- feed [0-9]*' out | sort -u | wc -l)" -eq 40 ] || fail 'expected each feed once'
done
