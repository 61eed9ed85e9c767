#!/bin/sh
# Makes one list in the input very long at a time. Each run takes about a second, and would take
# minutes if its work grew with the square of that list.
set -eu

# Prints a count of lines from an awk expression in i, with a separator after all but the last.
repeat() {
  awk -v count="$1" -v separator="$2" \
    "BEGIN { for (i = 0; i < count; i++) print ($3) (i < count - 1 ? separator : \"\") }"
}

# Takes a setting such as copies=1000. The other lists have one item.
run_with() (
  copies=1 shapes=1
  eval "$1"
  circle='"{\"type\": \"circle\", \"radius\": 0.5, \"ra\": " i % 360 ", \"dec\": " int(i / 360) - 70 "}"'
  cat > survey.json <<END
{"name": "Long", "nside": 512, "longitude": 0,
 "filters": [{"name": "0", "depth": 24, "nights": 1}],
 "seasons": [{"name": "All", "starts": "2020-01-01"}],
 "regions": [{"name": "All", "shapes": [$(repeat $shapes , "$circle")]}]}
END
  cat > camera.csv <<END
x,y,width,height,status,dead_since
0,0,2,2,live,
END
  cat > log.csv <<END
id,version,time,ra,dec,rotation,filter,status,depth
$(repeat $copies '' '"first," i ",2026-01-01T00:00:00Z,0,-70,0,0,accepted,24"')
END

  echo "$1"
  ulimit -t 20
  "$PROGRAM" --survey survey.json --camera camera.csv log.csv > out
  grep -q '^Finished:  0\.[6-8]. deg²' out
)

run_with shapes=50000
run_with copies=500000
