// Runs random surveys from their input text to their summary, at the sky's awkward places.
import random
import ./camera
import ./exposures { Exposures }
import ./model { Filter, Place, Row, Sensor, Survey }
import ./plan
import ./summary { Summary }

table Site          | ra: F64 | dec: F64 {
  north_pole        | 10.1    | 90.0
  beside_south_pole | 200.1   | -88.1
  across_the_wrap   | 359.9   | 0.1
  where_faces_meet  | 90.1    | 41.9
}

fn between(edit rng: random.Rng, low: F64, high: F64) -> F64 { low + (high - low) * rng.float() }

fn random_depth(edit rng: random.Rng) -> F64 { F64(2250 + rng.below(150)) / 100.0 }

fn random_row(edit rng: random.Rng, id: Int, survey: Survey) -> Row {
  spread = survey.radius / 2.0
  ra_spread = if survey.middle.dec.abs() > 80.0 { 180.0 } else { spread }
  Row {
    id,
    version: 2,
    hour: 12 + rng.below(6 * 24),
    place: Place {
      ra: (survey.middle.ra + between(edit rng, -ra_spread, ra_spread)).floor_mod(360.0),
      dec: (survey.middle.dec + between(edit rng, -spread, spread)).clamp(-90.0, 90.0),
    },
    rotation: between(edit rng, -360.0, 360.0),
    filter: Filter.all[id % 2].name,
    is_accepted: true,
    depth: random_depth(edit rng),
  }
}

// The survey is some twenty cells across, at any nside.
fn random_survey(edit rng: random.Rng, site: Site) -> Survey {
  nside = 16 << rng.below(3)
  radius = 601.0 / F64(nside)
  sensors = List.filled_by(9, at => Sensor {
    x: F64(at % 3 - 1) * radius * 0.5,
    y: F64(at / 3 - 1) * radius * 0.4,
    width: between(edit rng, 0.4, 0.55) * radius,
    height: between(edit rng, 0.3, 0.45) * radius,
    is_dead: at == 2,
  })

  var survey = Survey {
    nside,
    middle: Place { ra: site.ra, dec: site.dec },
    radius,
    sensors,
    rows: [],
  }

  for id in 0..24 { survey.rows.push(random_row(edit rng, id, survey)) }
  for _ in 0..12 {
    original = survey.rows[rng.below(24)]
    survey.rows.push(Row {
      ..original,
      version: 1 + rng.below(3),
      is_accepted: rng.below(3) > 0,
      depth: random_depth(edit rng),
    })
  }

  survey
}

fn plan_text(survey: Survey) -> Text {
  (middle, radius) = (survey.middle, survey.radius)
  filters = Filter.all.map(filter => """
    \{"name": "{filter.name}", "depth": {filter.depth}, "nights": {filter.nights}}
    """)
  """
    \{"name": "Random", "nside": {survey.nside}, "longitude": 0, "filters": [{filters.join(",")}],
     "seasons": [\{"name": "A", "starts": "1970-01-01"},
                 \{"name": "B", "starts": "1970-01-0{1 + model.second_season}"}],
     "regions": [
       \{"name": "Circle", "shapes": [
         \{"type": "circle", "ra": {middle.ra}, "dec": {middle.dec}, "radius": {radius}}]},
       \{"name": "Box", "shapes": [\{"type": "box",
         "ra_from": {(middle.ra - radius).floor_mod(360.0)},
         "ra_to": {(middle.ra + radius).floor_mod(360.0)},
         "dec_from": {max(middle.dec - radius, -90.0)},
         "dec_to": {min(middle.dec + radius, 90.0)}}]}]}
    """
}

fn run(survey: Survey) -> Summary {
  var layout = "x,y,width,height,status\n"
  for sensor in survey.sensors {
    status = if sensor.is_dead { "dead" } else { "live" }
    layout.add("{sensor.x},{sensor.y},{sensor.width},{sensor.height},{status}\n")
  }

  var log = "id,version,time,ra,dec,rotation,filter,status,depth\n"
  for row in survey.rows {
    status = if row.is_accepted { "accepted" } else { "rejected" }
    log.add("{row.id},{row.version},{Moment.from_seconds(row.hour * 3600)},")
    log.add("{row.place.ra},{row.place.dec},{row.rotation},{row.filter},{status},{row.depth}\n")
  }

  var logged = Exposures.new()
  logged.add_log(log)
  summary.summarize(plan.parse(plan_text(survey)), camera.parse(layout), logged)
}

test "the summary matches the slow model" {
  var rng = random.new(each(0..8))
  survey = random_survey(edit rng, each(Site.all))
  found = run(survey)
  cells = survey.promised()

  expect 0 < found.finished < found.promised
  expect found.promised == cells.size
  expect found.finished == cells.count(cell => survey.is_finished(cell))
  expect found.seasons[0].finished
    == cells.count(cell => survey.is_finished(cell, model.second_season))
  for at, filter in Filter.all {
    expect found.filters[at].met == cells
      .map(cell => survey.reached(cell, filter))
      .count(reached => reached.depth >= filter.depth and reached.nights >= filter.nights)
  }
}

test "what a region lacks matches the slow model" {
  var rng = random.new(each(8..12))
  survey = random_survey(edit rng, each(Site.all))
  found = run(survey)
  circle = found.regions.first_where(region => region.name == "Circle") else panic("it's planned")
  cells = survey.promised().filter(cell => survey.is_in_circle(cell))

  expect circle.unfinished == cells.count(cell => not survey.is_finished(cell))
  for at, filter in Filter.all {
    lack = circle.lacks[at]
    seen = cells.map(cell => survey.reached(cell, filter)).filter(reached => reached.nights > 0)
    gaps = seen.map(reached => filter.depth - reached.depth).filter(gap => gap > 0.0)
    expect lack.unobserved == cells.size - seen.size
    expect lack.too_few_nights == seen.count(reached => reached.nights < filter.nights)
    expect lack.too_shallow == gaps.size
    expect lack.mean_shortfall.is_near(gaps.sum() / F64(gaps.size), 0.001)
  }
}

test "the order of the rows changes nothing" (seed: u16, site: Site) {
  var rng = random.new(seed)
  var survey = random_survey(edit rng, site)
  before = run(survey)
  rng.shuffle(edit survey.rows)
  expect run(survey) == before
}

test "an accepted exposure or copy never undoes progress" (seed: u16, site: Site, is_copy: Bool) {
  var rng = random.new(seed)
  var survey = random_survey(edit rng, site)
  before = run(survey)
  added = if is_copy {
    survey.rows[rng.below(24)]
  } else {
    random_row(edit rng, 24 + rng.below(2), survey)
  }

  survey.rows.push(Row { ..added, version: rng.below(5), depth: random_depth(edit rng) })
  after = run(survey)

  for at, season in before.seasons { expect after.seasons[at].finished >= season.finished }
  for at, filter in before.filters { expect after.filters[at].met >= filter.met }
}
