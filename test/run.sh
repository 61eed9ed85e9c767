#!/bin/sh
# Runs the built program, $PROGRAM, on the example.
set -eu
example=$(dirname "$0")/../example

skydepth() {
  "$PROGRAM" --survey "$example/survey.json" --camera "$example/camera.csv" "$@"
}

skydepth "$example/exposures.csv" > out
diff "$example/report.txt" out

skydepth --candidates "$example/candidates.csv" --night 2026-11-09 --picks 5 \
  "$example/exposures.csv" > out
{ cat "$example/report.txt"; echo; sed -n '/^    Picks for/,/^    Forecast/s/^    //p' "$example/../README.md"; } |
  diff - out

code=0
skydepth missing.csv > out 2> err || code=$?
test "$code" = 1
test ! -s out
grep -qF 'missing.csv: no such file or folder' err

# A report that couldn't be written isn't a success. Not every system has a device that's always full.
if [ -c /dev/full ]; then
  code=0
  skydepth "$example/exposures.csv" > /dev/full 2> err || code=$?
  test "$code" = 3
  grep -qF 'the output is incomplete' err
fi

"$PROGRAM" --help > out
grep -q usage out
