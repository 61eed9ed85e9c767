import ./helpers { refusal }

const survey = `
  {"name": "Test", "nside": 64, "longitude": -75,
   "filters": [{"name": "g", "depth": 24, "nights": 2, "max_seeing": 1.5},
               {"name": "r", "depth": 23, "nights": 1, "min_exposure_depth": 21}],
   "seasons": [{"name": "A", "starts": "2026-01-01"}, {"name": "B", "starts": "2026-07-01"}],
   "regions": [{"name": "Spot", "shapes": [{"type": "circle", "ra": 0, "dec": 0, "radius": 5}]}]}
  `

fn select_rows(rows: Str) -> Selection {
  promised = plan.parse(survey)
  var logged = Exposures.new()
  logged.add_log(
    "id,version,time,ra,dec,rotation,filter,status,depth,seeing\n{rows}",
    promised.filters,
  )
  select(logged, promised)
}

test "each exposure is counted once, or set aside with a reason" {
  selected = select_rows("""
    a,1,2026-07-01T05:00:00Z,0,0,0,g,accepted,23,1
    a,2,2026-07-01T05:00:00Z,0,0,0,g,accepted,23.2,1
    b,1,2026-07-02T05:00:00Z,0,0,0,r,accepted,22,2
    blurred,1,2026-07-02T05:01:00Z,0,0,0,g,accepted,23,2
    cloudy,1,2026-07-02T05:02:00Z,0,0,0,r,accepted,20,1
    trailed,1,2026-07-02T05:03:00Z,0,0,0,r,rejected,23,1
    guest,1,2026-07-02T05:04:00Z,0,0,0,z,accepted,23,1
    """)
  expect selected.counts == Counts {
    counted_by_season: [1, 1],
    extra_copies: 1,
    unusable: 3,
    in_other_filters: Map.of_pairs([("z", 1)]),
  }

  expect selected.bands[0].frames.map(frame => frame.weight) == [depth.weight_of(23_200)]
  expect selected.bands[1].goal == Goal { weight: depth.weight_of(23_000), nights: 1 }
}

test "an exposure that counts has to fall in a season" {
  expect refusal(() => select_rows("a,1,2026-01-01T05:00:00Z,0,0,0,g,accepted,23,1"))
    == "exposure a was taken before the first season"
}
