// Runs random surveys from their input text to their summary, at the sky's awkward places.
import json
import random
import time
import ./camera
import ./helpers { log_header, read_survey, refusal }
import ./model { Filter, Place, Reached, Rectangle, Row, Status, Survey }
import ./report
import ./summary { FilterLack, Summary }

pub table Site      | ra: F64 | dec: F64 {
  north_pole        | 10.1    | 90.0
  beside_south_pole | 200.1   | -88.1
  across_the_wrap   | 359.9   | 0.1
  where_faces_meet  | 90.1    | 41.9
}

fn between(edit rng: random.Rng, low: F64, high: F64) -> F64 { low + (high - low) * rng.float() }

fn random_depth(edit rng: random.Rng) -> F64 { F64(2250 + rng.below(150)) / 100.0 }

// Seeing comes in tenths, so that some of it is exactly at a cut.
fn random_seeing(edit rng: random.Rng) -> F64? {
  if rng.below(12) == 0 { none } else { F64(6 + rng.below(10)) / 10.0 }
}

pub const nights_observed = 18

// It's often the night's first or last second, which exposures in other filters may have too.
pub fn random_free_second(edit rng: random.Rng, night: Int, filter: Str, survey: Survey) -> Int {
  noon = 43_200 - ((survey.longitude * 240.0).to_int() else panic("it's finite"))
  loop {
    second = night * 86_400 + noon + [0, 86_399, rng.below(86_400)][rng.below(3)]
    if not survey.rows.any(row => row.filter == filter and row.second == second) { return second }
  }
}

pub fn random_row(edit rng: random.Rng, id: Int, filter: Str, survey: Survey) -> Row {
  spread = survey.radius / 2.0
  ra_spread = if survey.middle.dec.abs() > 80.0 { 180.0 } else { spread }
  night = survey.seasons[0] + rng.below(nights_observed)
  Row {
    id,
    version: 2,
    second: random_free_second(edit rng, night, filter, survey),
    place: Place {
      ra: (survey.middle.ra + between(edit rng, -ra_spread, ra_spread)).floor_mod(360.0),
      dec: (survey.middle.dec + between(edit rng, -spread, spread)).clamp(-90.0, 90.0),
    },
    rotation: between(edit rng, -360.0, 360.0),
    filter,
    is_accepted: true,
    depth: random_depth(edit rng),
    seeing: random_seeing(edit rng),
  }
}

// The depth takes about as many exposures as the nights do, so either may hold a cell back. No
// single exposure is exactly that deep, which the model's floats couldn't decide.
fn random_filter(edit rng: random.Rng, name: Str) -> Filter {
  nights = 1 + rng.below(7)
  Filter {
    name,
    depth: F64(23_003 + 160 * nights + 10 * rng.below(40)) / 1000.0,
    nights,
    max_seeing: if rng.below(2) == 0 { F64(13 + rng.below(2)) / 10.0 } else { none },
    min_exposure_depth: if rng.below(2) == 0 { F64(2260 + rng.below(20)) / 100.0 } else { none },
    max_per_night: if rng.below(2) == 0 { 1 + rng.below(3) } else { none },
  }
}

// It may be anywhere on the camera, or hang off it.
fn random_mask(edit rng: random.Rng, radius: F64, first_night: Int) -> Rectangle {
  Rectangle {
    x: between(edit rng, -0.8, 0.8) * radius,
    y: between(edit rng, -0.8, 0.8) * radius,
    width: between(edit rng, 0.05, 0.6) * radius,
    height: between(edit rng, 0.05, 0.6) * radius,
    status: :mask,
    dead_since: if rng.below(3) == 0 { none } else { first_night + rng.below(nights_observed) },
  }
}

// One sensor is dead, one dies partway through, and so does a patch in the middle. There are two
// masks.
fn random_layout(edit rng: random.Rng, radius: F64, first_night: Int) -> List<Rectangle> {
  var layout = List.filled_by(9, at => Rectangle {
    x: F64(at % 3 - 1) * radius * 0.5,
    y: F64(at / 3 - 1) * radius * 0.4,
    width: between(edit rng, 0.4, 0.55) * radius,
    height: between(edit rng, 0.3, 0.45) * radius,
    status: if at is 2 | 3 { :dead } else { :live },
    dead_since: if at == 3 { first_night + rng.below(nights_observed) } else { none },
  })

  // The others may overlap, but the program refuses that of one with a date.
  layout[3].width = min(layout[3].width, 0.44 * radius)
  layout[3].height = min(layout[3].height, 0.34 * radius)

  layout.push(Rectangle {
    ..layout[4],
    width: 0.2 * radius,
    status: :dead,
    dead_since: first_night + rng.below(nights_observed),
  })

  // This one reaches from the dying sensor across the gaps, and onto its neighbors.
  layout.push(Rectangle {
    ..layout[3],
    width: between(edit rng, 0.62, 0.7) * radius,
    height: between(edit rng, 0.52, 0.6) * radius,
    status: :mask,
    dead_since: first_night + rng.below(nights_observed),
  })

  layout.push(random_mask(edit rng, radius, first_night))

  rng.shuffle(edit layout)
  layout
}

// The survey is some twenty cells across, at any nside.
pub fn random_survey(edit rng: random.Rng, site: Site) -> Survey {
  nside = 16 << rng.below(3)
  radius = 601.0 / F64(nside)
  first_night = [-9, 20_000][rng.below(2)]
  season_count = 1 + rng.below(6)
  var names: List<Text> = ["u", "g", "r", "i", "z"]
  rng.shuffle(edit names)
  var survey = Survey {
    nside,
    longitude: F64(rng.below(1441) - 720) / 4.0,
    filters: List.filled_by(1 + rng.below(4), at => random_filter(edit rng, names[at])),
    seasons: List.filled_by(season_count, at => first_night + at * nights_observed / season_count),
    middle: Place { ra: site.ra, dec: site.dec },
    radius,
    layout: random_layout(edit rng, radius, first_night),
    rows: [],
  }

  // Each filter that the survey doesn't require gets a few exposures too.
  for at, name in names {
    count = if survey.filters.get(at) is some(filter) { 10 + 5 * filter.nights } else { at }
    for _ in 0..count {
      survey.rows.push(random_row(edit rng, survey.rows.size, name, survey))
    }
  }

  exposures = survey.rows.size
  for _ in 0..exposures / 2 {
    original = survey.rows[rng.below(exposures)]
    survey.rows.push(Row {
      ..original,
      version: 1 + rng.below(3),
      is_accepted: rng.below(3) > 0,
      depth: random_depth(edit rng),
      seeing: random_seeing(edit rng),
    })
  }

  survey
}

fn date_text(night: Int) -> Text { "{time.date(Moment.from_seconds(night * 86_400))}" }

fn filter_text(filter: Filter) -> Text {
  var text = """
    \{"name": "{filter.name}", "depth": {filter.depth}, "nights": {filter.nights}
    """
  if filter.max_seeing is some(limit) { text.add(`, "max_seeing": ` + "{limit}") }
  if filter.min_exposure_depth is some(limit) { text.add(`, "min_exposure_depth": ` + "{limit}") }
  if filter.max_per_night is some(limit) { text.add(`, "max_per_night": ` + "{limit}") }
  text + "}"
}

pub fn plan_text(survey: Survey) -> Text {
  (middle, radius) = (survey.middle, survey.radius)
  seasons = survey.seasons.map(night => """
    \{"name": "From {night}", "starts": "{date_text(night)}"}
    """)
  """
    \{"name": "Random", "nside": {survey.nside}, "longitude": {survey.longitude},
     "filters": [{survey.filters.map(filter_text).join(",")}],
     "seasons": [{seasons.join(",")}],
     "regions": [
       \{"name": "Circle", "shapes": [
         \{"type": "circle", "ra": {middle.ra}, "dec": {middle.dec}, "radius": {radius}}]},
       \{"name": "Box", "shapes": [\{"type": "box",
         "ra_from": {(middle.ra - radius).floor_mod(360.0)},
         "ra_to": {(middle.ra + radius).floor_mod(360.0)},
         "dec_from": {max(middle.dec - radius, -90.0)},
         "dec_to": {min(middle.dec + radius, 90.0)}}]}]}
    """
}

pub fn layout_text(layout: [Rectangle]) -> Text {
  var text = "x,y,width,height,status,dead_since\n"
  for rectangle in layout {
    Rectangle { x, y, width, height, status, dead_since } = rectangle
    text.add("{x},{y},{width},{height},{status},{dead_since.map(date_text) else ""}\n")
  }

  text
}

pub fn log_text(rows: [Row]) -> Text {
  var log: Text = log_header
  for row in rows {
    status = if row.is_accepted { "accepted" } else { "rejected" }
    seeing = row.seeing.map(width => "{width}") else ""
    log.add("{row.id},{row.version},{Moment.from_seconds(row.second)},{row.place.ra},")
    log.add("{row.place.dec},{row.rotation},{row.filter},{status},{row.depth},{seeing}\n")
  }

  log
}

// Takes only the plan from the survey.
fn run_files(survey: Survey, layout: Str, logs: [Text]) -> Summary {
  (promised, logged) = read_survey(plan_text(survey), logs)
  summary.summarize(promised, camera.parse(layout), logged)
}

pub fn run(survey: Survey) -> Summary {
  run_files(survey, layout_text(survey.layout), [log_text(survey.rows)])
}

test "the summary matches the slow model" {
  seed = each(0..48)
  var rng = random.new(seed)
  survey = random_survey(edit rng, Site.all[seed % 4])
  found = run(survey)
  cells = survey.measure()

  expect 0 < found.finished < found.promised
  expect found.promised == cells.size
  expect found.finished == cells.count(cell => cell.is_finished())
  expect found.filters.size == survey.filters.size and found.seasons.size == survey.seasons.size
  for at, filter in survey.filters {
    shown = found.filters[at]
    expect (shown.name, shown.depth, shown.nights) == (filter.name, filter.depth, filter.nights)
    expect shown.met == cells.count(cell => cell.reached[at].meets(filter))
  }

  for at, season in found.seasons {
    expect season.name == "From {survey.seasons[at]}"
    expect season.finished == cells.count(cell => cell.is_finished_by[at])
    expect season.newly_finished == cells.count(cell => cell.is_finished_by.find(true) == at)
  }
}

fn expect_lack(lack: FilterLack, filter: Filter, cells: [Reached]) {
  seen = cells.filter(reached => reached.nights > 0)
  gaps = seen.map(reached => filter.depth - reached.depth).filter(gap => gap > 0.0)
  missing = seen.map(reached => filter.nights - reached.nights).filter(nights => nights > 0)
  expect lack.filter == filter.name
  expect lack.short == cells.count(reached => not reached.meets(filter))
  expect lack.unobserved == cells.size - seen.size
  expect lack.too_few_nights == missing.size
  expect lack.most_nights_missing == (missing.max() else 0)
  expect lack.too_shallow == gaps.size
  expect lack.mean_shortfall.is_near(gaps.sum() / F64(max(gaps.size, 1)), 0.001)
  expect lack.worst_shortfall.is_near(gaps.max() else 0.0, 0.001)
}

test "what a region lacks matches the slow model" {
  seed = each(48..72)
  var rng = random.new(seed)
  survey = random_survey(edit rng, Site.all[seed % 4])
  found = run(survey)
  promised = survey.measure()
  ranking = [
    ("Circle", promised.filter(cell => survey.is_in_circle(cell.place))),
    ("Box", promised.filter(cell => survey.is_in_box(cell.place))),
  ].sorted_by(((_, cells)) => -cells.count(cell => not cell.is_finished()))

  expect found.regions.size == ranking.size
  for rank, (name, cells) in ranking {
    region = found.regions[rank]
    expect (region.name, region.promised) == (name, cells.size)
    expect region.unfinished == cells.count(cell => not cell.is_finished())

    var shown = 0
    for at, filter in survey.filters {
      if cells.all(cell => cell.reached[at].meets(filter)) { continue }
      expect_lack(region.lacks[shown], filter, cells.map(cell => cell.reached[at]))
      shown += 1
    }

    expect region.lacks.size == shown
  }
}

test "what became of the rows matches the slow model" (seed: u16, site: Site) {
  var rng = random.new(seed)
  survey = random_survey(edit rng, site)
  found = run(survey)
  exposures = Map.of(survey.rows, row => (row.id, row)).values()
  counted = survey.filters.flat_map(filter => survey.counted(filter))
  others = exposures.filter(row => not survey.filters.any(filter => filter.name == row.filter))
  var by_filter = Map<Text, Int>()
  for row in others { by_filter.increment(row.filter) }

  expect found.exposures == summary.ExposureCounts {
    counted: counted.size,
    unusable: exposures.size - counted.size - others.size,
    in_other_filters: by_filter,
    extra_copies: survey.rows.size - exposures.size,
  }

  for at, season in found.seasons {
    expect season.exposures == counted.count(row => survey.season_of(row) == at)
  }
}

test "the order of the rows changes nothing" (seed: u16, site: Site) {
  var rng = random.new(seed)
  var survey = random_survey(edit rng, site)
  before = run(survey)
  rng.shuffle(edit survey.rows)
  after = run(survey)
  expect after == before

  // Maps are equal in any order, but they're printed in just one.
  expect report.render(after) == report.render(before)
  expect json.encode(after) == json.encode(before)
}

test "reprocessing every exposure, no deeper, adds only copies" (seed: u16, site: Site) {
  var rng = random.new(seed)
  var survey = random_survey(edit rng, site)
  var expected = run(survey)
  expected.exposures.extra_copies += survey.rows.size
  survey.rows += survey.rows.map(row => Row { ..row, depth: row.depth - 0.1 * F64(rng.below(2)) })
  expect run(survey) == expected
}

test "rejected exposures, or a dead or masked camera, leave every cell unobserved" (
  seed: u16,
  site: Site,
) {
  var rng = random.new(seed)
  var survey = random_survey(edit rng, site)
  cover: Status? = each(none, :dead, :mask)
  if cover is some(status) {
    survey.layout += survey.layout
      .filter(one => one.status != :mask)
      .map(one => Rectangle { ..one, status, dead_since: survey.seasons[0] })
  } else {
    survey.rows += survey.rows.map(row => Row { ..row, is_accepted: false })
  }

  found = run(survey)
  expect found.finished == 0
  for region in found.regions {
    expect region.lacks.map(lack => lack.unobserved) == survey.filters.map(_ => region.promised)
  }
}

fn expect_no_less_progress(found: Summary, than: Summary) {
  for at, season in than.seasons { expect found.seasons[at].finished >= season.finished }
  for at, filter in than.filters { expect found.filters[at].met >= filter.met }
}

test "an accepted exposure or copy never undoes progress" (seed: u16, site: Site, is_copy: Bool) {
  var rng = random.new(seed)
  var survey = random_survey(edit rng, site)
  before = run(survey)
  added = if is_copy {
    survey.rows[rng.below(survey.rows.size)]
  } else {
    random_row(edit rng, -1, survey.filters[rng.below(survey.filters.size)].name, survey)
  }

  survey.rows.push(Row {
    ..added,
    version: rng.below(5),
    is_accepted: true,
    depth: random_depth(edit rng),
    seeing: random_seeing(edit rng),
  })

  expect_no_less_progress(run(survey), than: before)
}

test "a mask never adds progress" (seed: u16, site: Site) {
  var rng = random.new(seed)
  var survey = random_survey(edit rng, site)
  unmasked = run(survey)
  survey.layout.push(random_mask(edit rng, survey.radius, survey.seasons[0]))
  rng.shuffle(edit survey.layout)
  expect_no_less_progress(unmasked, than: run(survey))
}

test "a dead strip blocks what a mask would, however far it overhangs" (seed: u16, site: Site) {
  var rng = random.new(seed)
  var survey = random_survey(edit rng, site)
  drawn = Rectangle { ..random_mask(edit rng, survey.radius, first_night: 0), dead_since: none }
  across = 3.2 * survey.radius  // That spans the camera from wherever a mask is drawn.
  longer = between(edit rng, across, 180.0)
  (mask, strip) = if rng.below(2) == 0 {
    (Rectangle { ..drawn, width: across }, Rectangle { ..drawn, width: longer, status: :dead })
  } else {
    (Rectangle { ..drawn, height: across }, Rectangle { ..drawn, height: longer, status: :dead })
  }

  masked = run(Survey { ..survey, layout: survey.layout + [mask] })
  survey.layout.insert(rng.below(survey.layout.size + 1), strip)
  expect run(survey) == masked
}

test "raising or removing a limit never undoes progress" (seed: u16, site: Site, is_removed: Bool) {
  var rng = random.new(seed)
  var survey = random_survey(edit rng, site)
  (changed, limit) = (rng.below(survey.filters.size), 1 + rng.below(2))
  survey.filters[changed].max_per_night = limit
  before = run(survey)
  survey.filters[changed].max_per_night = if is_removed { none } else { limit + 1 }
  expect_no_less_progress(run(survey), than: before)
}

// Adds columns of zeros to a file, and writes each name in lower, upper or mixed case.
fn with_random_case(edit rng: random.Rng, file: Str, added: [Text]) -> Text {
  lines = file.lines()
  var names = List<Text>()
  for name in ([copy lines[0]] + added).join(",").split(',') {
    capitals = [0, name.size, rng.below(name.size)][rng.below(3)]
    names.push(name[..capitals].upper_ascii() + name[capitals..])
  }

  rows = lines[1..].map(line => line + ",0".repeat(added.size))
  "{names.join(",")}\n{rows.join("\n")}"
}

test "the case of the columns' names changes nothing" (seed: u16, site: Site) {
  var rng = random.new(seed)
  survey = random_survey(edit rng, site)
  layout = with_random_case(edit rng, layout_text(survey.layout), ["b", "b"])
  log = with_random_case(edit rng, log_text(survey.rows), ["b", "b"])
  expect run_files(survey, layout, [log]) == run(survey)
}

test "any column that's read is refused if it's there twice, in any case" (seed: u16) {
  var rng = random.new(seed)
  survey = random_survey(edit rng, :north_pole)
  var files = [layout_text(survey.layout), log_text(survey.rows)]
  edit file = files[rng.below(2)]
  columns = file.lines()[0].split(',').list()
  repeated: Text = columns[rng.below(columns.size)]
  file = with_random_case(edit rng, file, [repeated])
  expect refusal(() => run_files(survey, files[0], [files[1]]))
    == "the header has two columns named {repeated}"
}

test "a log that loses its seeing column is refused, or changes nothing" (seed: u16, site: Site) {
  var rng = random.new(seed)
  var survey = random_survey(edit rng, site)
  rng.shuffle(edit survey.rows)
  count = rng.below(6)
  (moved, kept) = (survey.rows[..count], survey.rows[count..])
  logs = [log_text(kept), log_text(moved).replace("seeing", "fwhm")]
  needing = moved.first_where(
    row => row.is_accepted and survey.filters.any(filter => {
      filter.name == row.filter and filter.max_seeing is not none
    })
  )

  if needing is some(row) {
    expect refusal(() => run_files(survey, layout_text(survey.layout), logs))
      .starts_with("the header has no column named seeing, which filter {row.filter}'s")
  } else {
    expect run_files(survey, layout_text(survey.layout), logs) == run(survey)
  }
}
