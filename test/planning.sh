#!/bin/sh
# Plans a night at full size: 300 picks from 20,000 candidates, with 100,000 exposures logged over
# 5,000 square degrees. Each run takes seconds, and would take minutes if it went back to the sky
# for every pick.
set -eu
ulimit -t 120

cat > survey.json <<EOF
{"name": "Large", "nside": ${NSIDE:-1024}, "longitude": -70.8,
 "filters": [{"name": "g", "depth": 25, "nights": 14}, {"name": "r", "depth": 25, "nights": 14},
             {"name": "i", "depth": 25, "nights": 14}, {"name": "z", "depth": 25, "nights": 14}],
 "seasons": [{"name": "All", "starts": "2019-12-01"}],
 "regions": [{"name": "All", "shapes": [
   {"type": "box", "ra_from": 310, "ra_to": 50, "dec_from": -60.8, "dec_to": 0}]}]}
EOF

awk 'BEGIN {
  print "x,y,width,height,status"
  for (i = 0; i < 64; i++) print (i % 8 - 3.5) * 0.25 "," (int(i / 8) - 3.5) * 0.25 ",0.24,0.24,live"
}' > camera.csv

# Takes a first id and a count, and scatters that many exposures over the survey. Each has its own
# time, on a day that an awk expression in i gives.
scatter() {
  awk -v first="$1" -v count="$2" 'BEGIN {
    srand(first)
    print "id,time,ra,dec,rotation,filter,status,depth"
    for (i = first; i < first + count; i++) {
      z = 0.873 * rand()
      printf "%d,%sT03:00:00.%06dZ,%.5f,%.5f,%.2f,%s,accepted,%.3f\n", i, '"$3"', i,
        (310 + 100 * rand()) % 360, -57.29577 * atan2(z, sqrt(1 - z * z)),
        360 * rand(), substr("griz", 1 + i % 4, 1), 23 + rand()
    }
  }'
}

scatter 1 100000 'sprintf("%d-%02d-%02d", 2020 + i % 5, 1 + i % 11, 1 + i % 27)' > log.csv
scatter 200000 20000 '"2024-06-02"' > candidates.csv

camera=camera.csv
skydepth() { "$PROGRAM" --survey survey.json --camera "$camera" log.csv "$@"; }
plan() { skydepth --candidates "$1" --night 2024-06-01 --picks 300; }

plan candidates.csv > planned
grep -qFx 'Picks for the night of 2024-06-01: 300 of 20,000 offered, 0 set aside' planned

{ head -n 1 candidates.csv; tail -n +2 candidates.csv | sort -r; } > reordered.csv
plan reordered.csv > reordered
diff planned reordered

# Takes the candidates that were planned, and checks that the forecast comes true. An area is printed
# finely enough to show a single cell.
check_forecast() {
  awk -F '[ ,]' 'NR == FNR { if ($5 == "finishes") picked[$2] = 1; next } FNR == 1 || $1 in picked' \
    planned "$1" > taken.csv
  skydepth taken.csv > after
  forecast=$(sed -n 's/^Forecast: //p' planned)
  test "$forecast" != "$(sed -n 's/^Finished: //p' planned)"
  test "$forecast" = "$(sed -n 's/^Finished: //p' after)"
}

check_forecast candidates.csv

# Takes a length, and plans with two dead strips that cross the camera. If their overhang widened the
# search for exposures or candidates, the longest would run out of time.
plan_with_strips() (
  { cat camera.csv; echo "0,0.3,$1,0.01,dead"; echo "0.3,0,0.01,$1,dead"; } > striped.csv
  camera=striped.csv
  plan candidates.csv
)

plan_with_strips 2 > flush
plan_with_strips 180 > overhanging
diff flush overhanging

# The slowest case: every candidate overlaps every pick, and no cell is ever deep enough.
# slow/planning.sh runs it with all of the candidates.
thousands=${CROWD_THOUSANDS:-3}
head -n $((1000 * thousands + 1)) candidates.csv |
  awk -F , -v OFS=, 'NR > 1 { $3 = 10 + rand() / 2; $4 = -20 + rand() / 2 } 1' > crowded.csv
sed 's/"depth": 25/"depth": 28/g' survey.json > deeper.json
mv deeper.json survey.json
plan crowded.csv > planned
grep -qF "300 of $thousands,000 offered" planned

# With a limit, the crowded picks soon fill the night, and go on by displacing each other.
sed 's/"depth": 28, "nights": 14/"depth": 25.2, "nights": 1, "max_per_night": 2/g' survey.json > limited.json
mv limited.json survey.json
plan crowded.csv > planned
check_forecast crowded.csv
