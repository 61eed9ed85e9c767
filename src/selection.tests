import random
import ./helpers { log_header, read_survey, refusal, unversioned_log_header }

const survey = `
  {"name": "Test", "nside": 64, "longitude": -75,
   "filters": [{"name": "g", "depth": 24, "nights": 2, "max_seeing": 1.5},
               {"name": "r", "depth": 23, "nights": 1, "min_exposure_depth": 21}],
   "seasons": [{"name": "A", "starts": "2026-01-01"}, {"name": "B", "starts": "2026-07-01"}],
   "regions": [{"name": "Spot", "shapes": [{"type": "circle", "ra": 0, "dec": 0, "radius": 5}]}]}
  `

fn select_logs(logs: [Text]) -> Selection {
  (promised, logged) = read_survey(survey, logs)
  select(logged, promised)
}

fn select_rows(rows: Str) -> Selection { select_logs([log_header + rows]) }

test "each exposure is counted once, or set aside with a reason" {
  selected = select_rows("""
    a,1,2026-07-01T05:00:00Z,0,0,0,g,accepted,23,1
    a,2,2026-07-01T05:00:00Z,0,0,0,g,accepted,23.2,1
    b,1,2026-07-02T05:00:00Z,0,0,0,r,accepted,22,2
    blurred,1,2026-07-02T05:01:00Z,0,0,0,g,accepted,23,2
    cloudy,1,2026-07-02T05:02:00Z,0,0,0,r,accepted,20,1
    trailed,1,2026-07-02T05:03:00Z,0,0,0,r,rejected,23,1
    guest,1,2026-07-02T05:04:00Z,0,0,0,z,accepted,23,1
    """)
  expect selected.counts == Counts {
    counted_by_season: [1, 1],
    extra_copies: 1,
    unusable: 3,
    in_other_filters: Map.of_pairs([("z", 1)]),
  }

  expect selected.bands[0].frames.map(frame => frame.weight) == [depth.weight_of(23_200)]
  expect selected.bands[1].goal == Goal { weight: depth.weight_of(23_000), nights: 1 }
}

test "an exposure that counts has to fall in a season" {
  expect refusal(() => select_rows("a,1,2026-01-01T05:00:00Z,0,0,0,g,accepted,23,1"))
    == "exposure a was taken before the first season"
}

// A copy of one of three exposures, of which the last is in an unrequired filter.
data Drawn { id: Int, version: Int?, is_accepted: Bool, seeing: Int }

fn random_copy(edit rng: random.Rng) -> Drawn {
  Drawn {
    id: rng.below(3),
    version: if rng.below(3) == 0 { none } else { rng.below(5) - 1 },
    is_accepted: rng.below(2) == 0,
    seeing: 1 + rng.below(2),
  }
}

// A log with just this row.
fn Drawn.log(self) -> Text {
  status = if @is_accepted { "accepted" } else { "rejected" }
  rest = "2026-07-01T05:00:00Z,0,0,0,{["g", "r", "z"][@id]},{status},23,{@seeing}"
  version = @version else return unversioned_log_header + "e{@id},{rest}"
  log_header + "e{@id},{version},{rest}"
}

test "a rejection with no version leaves no copy counted, and is refused only if in doubt" (
  seed: u32,
) {
  var rng = random.new(seed)
  for _ in 0..20 {
    rows = List.filled_by(1 + rng.below(10), _ => random_copy(edit rng))
    rejected = rows.filter(row => row.version is none and not row.is_accepted).map(row => row.id)
    in_doubt =
      rows.filter(row => rejected.has(row.id) and row.is_accepted and (row.version else 1) > 1)
    selected = select_logs(rows.map(row => row.log())) catch e {
      expect in_doubt.any(row => e.message.contains("rejects exposure e{row.id},"))
      continue
    }

    for id, band in selected.bands { expect not rejected.has(id) or band.frames.is_empty() }
    expect in_doubt.is_empty()
    expect selected
      == select_logs(rows.map(row => Drawn { ..row, version: row.version else 1 }.log()))
  }
}
