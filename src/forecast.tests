// Plans a night of each of many random surveys.
import random
import ./helpers { read_survey }
import ./model { Row, Survey }
import ./random_surveys as surveys { Site }
import ./summary

data Scenario { survey: Survey, night: Int, candidates: List<Row>, max_picks: Int }

// The night may be before, among or after the logged ones, and the dates on which sensors die. Some
// candidates are twins, so that they tie, and their ids are also used in the log.
fn random_scenario(edit rng: random.Rng, site: Site) -> Scenario {
  var survey = surveys.random_survey(edit rng, site)
  filters = survey.rows.map(row => row.filter)
  quarters_kept = rng.below(5)
  survey.rows.retain(row => row.id % 4 < quarters_kept)

  night = survey.seasons[0] + rng.below(surveys.nights_observed + 2)
  var with_candidates = copy survey, candidates = List<Row>()
  for id in 0..30 {
    var row = if id > 0 and rng.below(4) == 0 {
      Row { ..candidates[rng.below(id)], id }
    } else {
      surveys.random_row(edit rng, id, filters[rng.below(filters.size)], survey)
    }

    row.second = surveys.random_free_second(edit rng, night, row.filter, with_candidates)
    with_candidates.rows.push(row)
    candidates.push(row)
  }

  Scenario { survey, night, candidates, max_picks: 1 + rng.below(40) }
}

fn Scenario.run(self) -> Forecast {
  (promised, logged) = read_survey(surveys.plan_text(@survey), [surveys.log_text(@survey.rows)])
  layout = camera.parse(surveys.layout_text(@survey.layout))

  // A log's other columns are ignored in a file of candidates.
  date = time.Date.from_day_number(@night)
  request = parse_request(surveys.log_text(@candidates), promised, date, @max_picks)
  summary.summarize(promised, layout, logged, request).forecast else panic("one was requested")
}

test "the picks match the slow model" {
  set_time_limit(120s)
  seed = each(0..32)
  var rng = random.new(seed)
  scenario = random_scenario(edit rng, Site.all[seed % 4])
  Scenario { survey, candidates, max_picks, .. } = scenario
  found = scenario.run()

  expect found.offered == candidates.size
  expect found.set_aside == candidates.size - survey.usable(candidates).size
  expect not found.picks.is_empty()
  expect found.picks == survey.pick(candidates, max_picks).map(pick => Pick {
    id: "{pick.row.id}",
    filter: pick.row.filter,
    finishes: pick.finishes,
    meets: pick.meets,
    helps: pick.helps,
  })
}

test "the forecast comes true when the picks are logged" (seed: u16, site: Site) {
  var rng = random.new(seed)
  var scenario = random_scenario(edit rng, site)
  (found, before) = (scenario.run(), surveys.run(scenario.survey))
  picked = scenario.candidates.filter(row => found.picks.any(pick => pick.id == "{row.id}"))
  scenario.survey.rows += picked.map(row => Row { ..row, id: -1 - row.id })
  after = surveys.run(scenario.survey)

  expect after.finished == found.finished
  expect after.finished == before.finished + found.picks.sum(pick => pick.finishes)
  expect after.exposures.counted == before.exposures.counted + found.picks.size
  for at, filter in before.filters {
    in_filter = found.picks.filter(pick => pick.filter == filter.name)
    expect after.filters[at].met == filter.met + in_filter.sum(pick => pick.meets)
  }
}

test "no candidate is picked while a deeper one of the same field is left" (seed: u16, site: Site) {
  var rng = random.new(seed)
  var scenario = random_scenario(edit rng, site)

  // Each field is offered again, a little deeper or shallower, or a lot.
  scenario.candidates += scenario.candidates.map(row => Row {
    ..row,
    id: row.id + scenario.candidates.size,
    depth: row.depth + [-0.5, -0.001, 0.001, 0.5][rng.below(4)],
  })

  var left = Map.of(scenario.survey.usable(scenario.candidates), ((row, _)) => ("{row.id}", row))
  for pick in scenario.run().picks {
    picked = left.swap_remove(pick.id) else panic("only a usable candidate is picked, and once")
    expect not left.any((_, row) => {
      (row.filter, row.place, row.rotation) == (picked.filter, picked.place, picked.rotation)
        and row.depth > picked.depth
    })
  }
}

test "the order of the candidates, or of the log, changes no pick" (seed: u16, site: Site) {
  var rng = random.new(seed)
  var scenario = random_scenario(edit rng, site)
  before = scenario.run()
  rng.shuffle(edit scenario.candidates)
  rng.shuffle(edit scenario.survey.rows)
  expect scenario.run() == before
}
