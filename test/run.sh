#!/bin/sh
# Tests the output and exit codes of the built program, $PROGRAM. It runs in an empty folder.
set -eu

# Runs the program, and checks its exit code and that it prints the given text.
expect() {
  expected_code=$1
  expected_text=$2
  shift 2
  code=0
  "$PROGRAM" "$@" > out 2>&1 || code=$?
  if [ "$code" != "$expected_code" ] || ! grep -qF -- "$expected_text" out; then
    echo "$*: expected exit code $expected_code and '$expected_text', but got $code:"
    head -n 40 out
    exit 1
  fi
}

printf 'x,y\n0.2,0.5\n0.5,0.7\n0.8,0.8\n' > curve.csv
expect 0 'an azeotrope at 0.8000' curve.csv -f 100,0.3 -d 0.7 -b 0.05
expect 1 'beyond the azeotrope at 0.8000' curve.csv -f 100,0.3 -d 0.9 -b 0.05
expect 1 'at or below the minimum' curve.csv -f 100,0.3 -d 0.7 -b 0.05 -r 1x
expect 2 'no such file or folder' missing.csv -f 100,0.3 -d 0.7 -b 0.05
expect 0 'usage' --help

# Standard output is open only for reading here, so the report is lost.
code=0
"$PROGRAM" curve.csv -f 100,0.3 -d 0.7 -b 0.05 1< curve.csv 2> out || code=$?
if [ "$code" != 3 ] || ! grep -q '^trays: the output is incomplete' out; then
  echo "expected exit code 3 for lost output, but got $code:"
  cat out
  exit 1
fi
