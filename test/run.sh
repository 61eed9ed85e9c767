#!/bin/sh
# Runs the built program, $PROGRAM, on the example.
set -eu
example=$(dirname "$0")/../example

skydepth() {
  "$PROGRAM" --survey "$example/survey.json" --camera "$example/camera.csv" "$@"
}

# Prints the indented block of README.md that runs from one pattern to another.
readme() { sed -n "/^    $1/,/^    $2/p" "$example/../README.md" | sed 's/^    //'; }

readme 'Example Survey' 'Finished regions' | diff "$example/report.txt" -

# README.md's two commands print the report, and then the report with the picks.
mkdir tmp
ln -s "$PROGRAM" tmp/main
ln -s "$example" example
grep -E '^ +(tmp/main|--candidates) ' "$example/../README.md" | sh -e > out
{ cat example/report.txt example/report.txt; echo; readme 'Picks for' Forecast; } | diff - out

code=0
skydepth missing.csv > out 2> err || code=$?
test "$code" = 1
test ! -s out
grep -qF 'missing.csv: no such file or folder' err

# A report that couldn't be written isn't a success. Not every system has a device that's always full.
if [ -c /dev/full ]; then
  code=0
  skydepth "$example/exposures.csv" > /dev/full 2> err || code=$?
  test "$code" = 3
  grep -qF 'the output is incomplete' err
fi

"$PROGRAM" --help > out
grep -q usage out
