#!/bin/sh
# Runs the built program on a survey of a realistic size, and on the finest grid there is.
set -eu

# Takes an nside and a shape.
write_survey() {
  cat > survey.json <<EOF
{"name": "Large", "nside": $1, "longitude": -70.8,
 "filters": [{"name": "g", "depth": 24.3, "nights": 5}, {"name": "r", "depth": 24.3, "nights": 5},
             {"name": "i", "depth": 24.3, "nights": 5}, {"name": "z", "depth": 24.3, "nights": 5}],
 "seasons": [{"name": "Early", "starts": "2019-12-01"}, {"name": "Late", "starts": "2023-01-01"}],
 "regions": [{"name": "All", "shapes": [$2]}]}
EOF
}

skydepth() { "$PROGRAM" --survey survey.json --camera camera.csv "$@"; }

awk 'BEGIN {
  print "x,y,width,height,status"
  for (i = 0; i < 196; i++)
    print (i % 14 - 6.5) * 0.235 "," (int(i / 14) - 6.5) * 0.235 ",0.22,0.22," (i % 50 ? "live" : "dead")
}' > camera.csv

# Exposures are scattered evenly over the southern sky. The dates and filters come round again
# after 5,940 of them, a second later each time.
awk -v count="${EXPOSURES:-100000}" 'BEGIN {
  srand(1)
  print "id,time,ra,dec,rotation,filter,status,depth"
  for (i = 0; i < count; i++) {
    z = rand()
    second = int(i / 5940)
    printf "%d,%d-%02d-%02dT03:%02d:%02dZ,%.5f,%.5f,%.2f,%s,accepted,%.3f\n", i,
      2020 + i % 5, 1 + i % 11, 1 + i % 27, int(second / 60), second % 60,
      360 * rand(), -57.29577 * atan2(z, sqrt(1 - z * z)),
      360 * rand(), substr("griz", 1 + i % 4, 1), 23 + rand()
  }
}' > log.csv

write_survey "${NSIDE:-256}" '{"type": "box", "ra_from": 0, "ra_to": 360, "dec_from": -90, "dec_to": 0}'
skydepth log.csv > forward
grep -Eq '^Finished: .* of 20,[56]..\.[0-9]+ deg² \((9.|100)\..%\)' forward

{ head -n 1 log.csv; tail -n +2 log.csv | sort -r; } > reordered.csv
skydepth reordered.csv > reordered
diff forward reordered

write_survey 536870912 '{"type": "circle", "ra": 0, "dec": -90, "radius": 0.00002}'
skydepth log.csv > finest
grep -q '^Finished: .* of 0\.00000000125[0-9]* deg²' finest
