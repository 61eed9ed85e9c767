import ./helpers { read_survey }
import ./report

// At nside 1 there are twelve cells, and four of them are on the equator, 90 degrees apart.
const equator = `
  {"name": "Equator", "nside": 1, "longitude": 0,
   "filters": [{"name": "g", "depth": 24, "nights": 2}, {"name": "r", "depth": 23, "nights": 1}],
   "seasons": [{"name": "A", "starts": "2026-01-01"}, {"name": "B", "starts": "2026-07-01"}],
   "regions": [
     {"name": "One", "shapes": [{"type": "circle", "ra": 0, "dec": 0, "radius": 5}]},
     {"name": "Two", "shapes": [{"type": "circle", "ra": 90, "dec": 0, "radius": 5},
                                {"type": "circle", "ra": 180, "dec": 0, "radius": 5}]}]}
  `

fn summarize_rows(plan_text: Str, rows: Str) -> Summary {
  log = "id,time,ra,dec,rotation,filter,status,depth\n{rows}"
  (promised, logged) = read_survey(plan_text, [log])
  summarize(promised, camera.parse("x,y,width,height,status\n0,0,1,1,live"), logged)
}

test "a survey that was worked out by hand" {
  found = summarize_rows(equator, """
    1,2026-02-01T23:00:00Z,0,0,0,g,accepted,23.7
    2,2026-02-02T23:00:00Z,359.9,0,0,g,accepted,23.7
    3,2026-08-01T23:00:00Z,0,0,0,r,accepted,23
    4,2026-02-01T23:30:00Z,90,0,0,g,accepted,23
    5,2026-02-02T00:30:00Z,90,0,0,g,accepted,23
    """)
  expect (found.promised, found.finished) == (3, 1)
  expect found.filters.map(filter => filter.met) == [1, 1]
  expect found.seasons.map(season => (season.exposures, season.finished)) == [(4, 0), (1, 1)]
  expect found.regions.map(region => region.name) == ["Two", "One"]
  expect found.regions[1].lacks.is_empty()
  expect found.regions[0].lacks[0] == FilterLack {
    filter: "g",
    short: 2,
    unobserved: 1,
    too_shallow: 1,
    mean_shortfall: 0.624,
    worst_shortfall: 0.624,
    too_few_nights: 1,
    most_nights_missing: 1,
  }
}

expect summarize_rows(equator, "").finished == 0

test "a region that's too small for the grid is refused, and not called finished" {
  expect summarize_rows(equator.replace(`"ra": 0`, `"ra": 20`), "") fails Invalid {
    message: "region One holds no cell at nside 1",
  }
}

test "regions with the same area left keep the survey file's order" {
  (first, second) = each(("One", "Two"), ("Two", "One"))
  renamed = equator.replace("Two", "?").replace("One", first).replace("?", second)
  found = summarize_rows(renamed, """
    1,2026-02-01T23:00:00Z,90,0,0,g,accepted,24
    2,2026-02-02T23:00:00Z,90,0,0,g,accepted,24
    3,2026-02-02T23:05:00Z,90,0,0,r,accepted,23
    """)
  expect found.regions.map(region => (region.name, region.unfinished)) == [(first, 1), (second, 1)]
}

test "a cell needs every night that the plan asks for, however many that is" {
  nights = each(1, 4, 30, 400)
  demanding = equator.replace(`"nights": 2`, `"nights": ` + "{nights}")
  var rows = "r,2026-02-01T23:00:00Z,0,0,0,r,accepted,23\n"
  for night in 0..nights {
    if night == nights - 1 { expect summarize_rows(demanding, rows).finished == 0 }
    rows.add("{night},{Moment.from_seconds(1_800_000_000 + night * 86_400)},0,0,0,g,accepted,30\n")
  }

  expect summarize_rows(demanding, rows).finished == 1
}

test "ten exposures that are exactly deep enough finish a cell, and a thousandth less doesn't" {
  (depth, finished) = each(("22.75", 1), ("22.7496", 1), ("22.749", 0))
  var rows = "r,2026-02-01T23:00:00Z,0,0,0,r,accepted,23\n"
  for day in 10..20 {
    rows.add("{day},2026-02-{day}T23:00:00Z,0,0,0,g,accepted,{depth}\n")
  }

  expect summarize_rows(equator, rows).finished == finished
}

test "the required depth is shown as it was rounded" {
  found = summarize_rows(equator.replace(`"depth": 23`, `"depth": 23.0005`), "")
  expect found.filters[1].depth.to_fixed(3) == "23.001"
}

test "the printed depth is just enough to meet a filter" (thousandths: u8) {
  asked = "23.{Int(thousandths).zero_pad(3)}{each(0, 4, 5, 6)}"
  plan_text = equator.replace(`"depth": 23`, `"depth": ` + asked)
  lines = report.render(summarize_rows(plan_text, "")).lines()
  line = lines.first_where(one => one.starts_with("r ")) else panic("the filter has a row")
  printed = line.words().get(1)?.to_float() else panic("the row has a depth")
  for (reached, met) in [(printed, 1), (printed - 0.001, 0)] {
    found = summarize_rows(plan_text, "1,2026-02-01T23:00:00Z,0,0,0,r,accepted,{reached}")
    expect found.filters[1].met == met
  }
}
