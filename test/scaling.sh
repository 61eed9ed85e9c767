#!/bin/sh
# Makes one list in the input very long at a time. Each run takes about a second, and would take
# minutes if its work grew with the square of that list.
set -eu

# Prints a count of lines from an awk expression in i, with a separator after all but the last.
repeat() {
  awk -v count="$1" -v separator="$2" \
    "BEGIN { for (i = 0; i < count; i++) print ($3) (i < count - 1 ? separator : \"\") }"
}

# Takes a setting such as copies=1000. The other lists are short.
run_with() (
  regions=1 shapes=1 patches=1 masks=1 exposures=1 copies=1 limit=
  eval "$1"
  max_per_night=${limit:+', "max_per_night": '$limit}
  circle='"{\"type\": \"circle\", \"radius\": 0.5, \"ra\": " i % 360 ", \"dec\": " int(i / 360) - 70 "}"'
  region='"{\"name\": \"" i "\", \"shapes\": [" '"$circle"' "]}"'
  cat > survey.json <<END
{"name": "Long", "nside": 512, "longitude": 0,
 "filters": [{"name": "g", "depth": 24, "nights": 1$max_per_night}],
 "seasons": [{"name": "All", "starts": "2020-01-01"}],
 "regions": [{"name": "All", "shapes": [$(repeat $shapes , "$circle")]},
             $(repeat $regions , "$region")]}
END
  cat > camera.csv <<END
x,y,width,height,status,dead_since
0,0,2,2,live,
$(repeat $patches '' 'i % 500 / 1000 "," int(i / 500) / 1000 ",0.001,0.001,dead,2027-01-01"')
$(repeat $masks '' 'i % 500 / 1000 "," int(i / 500) / 1000 ",0.002,0.002,mask,2027-01-01"')
END
  cat > log.csv <<END
id,version,time,ra,dec,rotation,filter,status,depth
$(repeat $exposures '' 'i ",1,2026-01-01T00:00:01." sprintf("%06d", i) "Z,0,-70,0,g,accepted,24"')
$(repeat $copies '' '"first," i ",2026-01-01T00:00:00Z,0,-70,0,g,accepted,24"')
END

  echo "$1"
  ulimit -t 20
  "$PROGRAM" --survey survey.json --camera camera.csv log.csv > out
  grep -Eq '^Finished regions: (All, )?0(,|$)|^Every region is finished' out
)

run_with regions=50000
run_with shapes=50000
run_with patches=100000
run_with masks=100000
run_with exposures=500000
run_with 'exposures=500000 limit=250000'
run_with copies=500000
