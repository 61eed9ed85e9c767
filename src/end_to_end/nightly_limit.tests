// A filter's max_per_night, in the report and then in the picks.
import server/scenarios { CommandResult }
import ../helpers { candidates_header, log_header }
import ./runner { Inputs, planning, refused }
import ./samples {
  Filter, Season, Survey, camera_header, first_season, g, on_equator, small_field, small_sensor,
  wide_field, wide_sensor,
}

// It takes three exposures of depth 24, which is one more than a night can give.
const limited = Filter { name: "g", depth: 24.5, nights: 1, max_per_night: 2 }
const two_a_night = Survey { ..wide_field, filters: [limited] }

const three_in_a_night = log_header + """
  1,1,2026-02-01T23:50:00Z,10,0,0,g,accepted,24,1
  2,1,2026-02-02T00:10:00Z,10,0,0,g,accepted,24,1
  3,1,2026-02-02T11:59:59Z,10,0,0,g,accepted,24,1
  """

const one_tonight = log_header + "1,1,2026-03-01T22:00:00Z,10,0,0,g,accepted,24,1"
const triplets = candidates_header + "a,10,0,0,g,24,1\nb,10,0,0,g,24,1\nc,10,0,0,g,24,1\n"

const as_deep_as_two = """
  S
  Finished:  0.00 deg² of 12.43 deg² (0.0%)
  Cells:     0 of 237, at HEALPix nside 256
  Exposures: 3 counted, 0 rejected or below the cuts
  Copies:    0 extra, not counted again

  Filter   Depth  Nights  Meets both  Share
  g       24.500       1   0.00 deg²   0.0%

  Season  Exposures  Newly finished   Finished  Share
  A               3       0.00 deg²  0.00 deg²   0.0%

  Unfinished regions, with the most area left first
  1. F: 12.43 deg² left of 12.43 deg² (0.0% finished)
     g falls short on 12.43 deg²
       12.43 deg² is too shallow, by 0.124 mag on average and 0.124 at worst

  """

test "a night's surplus adds no depth, but is still counted" with scenarios {
  inputs = Inputs { survey: two_a_night, camera: wide_sensor, logs: [three_in_a_night] }
  expect inputs.run() == CommandResult { stdout: as_deep_as_two }
}

test "the limit starts afresh at noon, and applies to the seasons" with scenarios {
  second_season = Season { name: "B", starts: "2026-02-02" }
  survey = Survey { ..two_a_night, seasons: [first_season, second_season] }
  log = three_in_a_night + "\n4,1,2026-02-02T12:00:00Z,10,0,0,g,accepted,24,1"
  stdout = """
    S
    Finished:  12.43 deg² of 12.43 deg² (100.0%)
    Cells:     237 of 237, at HEALPix nside 256
    Exposures: 4 counted, 0 rejected or below the cuts
    Copies:    0 extra, not counted again

    Filter   Depth  Nights  Meets both   Share
    g       24.500       1  12.43 deg²  100.0%

    Season  Exposures  Newly finished    Finished   Share
    A               3       0.00 deg²   0.00 deg²    0.0%
    B               1      12.43 deg²  12.43 deg²  100.0%

    Every region is finished.

    """
  inputs = Inputs { survey, camera: wide_sensor, logs: [log] }
  expect inputs.run() == CommandResult { stdout }
}

test "each filter has its own limit, or none" with scenarios {
  survey = Survey {
    ..wide_field,
    filters: [
      Filter { name: "g", depth: 24.3, nights: 1, max_per_night: 1 },
      Filter { name: "r", depth: 24.3, nights: 1 },
      Filter { name: "i", depth: 24.3, nights: 1, max_per_night: 2 },
    ],
  }

  log = log_header + """
    1,1,2026-02-01T22:00:00Z,10,0,0,g,accepted,24,1
    2,1,2026-02-01T22:01:00Z,10,0,0,g,accepted,24,1
    3,1,2026-02-01T22:02:00Z,10,0,0,r,accepted,24,1
    4,1,2026-02-01T22:03:00Z,10,0,0,r,accepted,24,1
    5,1,2026-02-01T22:04:00Z,10,0,0,i,accepted,24,1
    6,1,2026-02-01T22:05:00Z,10,0,0,i,accepted,24,1
    """
  stdout = `{"survey":"S","nside":256,"cell_area":0.052455852825697924,"promised":237,"finished":0,`
    + `"exposures":{"counted":6,"unusable":0,"in_other_filters":{},"extra_copies":0},`
    + `"filters":[{"name":"g","depth":24.3,"nights":1,"met":0},{"name":"r","depth":24.3,`
    + `"nights":1,"met":237},{"name":"i","depth":24.3,"nights":1,"met":237}],`
    + `"seasons":[{"name":"A","exposures":6,"newly_finished":0,"finished":0}],`
    + `"regions":[{"name":"F","promised":237,"unfinished":237,"lacks":[{"filter":"g","short":237,`
    + `"unobserved":0,"too_shallow":237,"mean_shortfall":0.3,"worst_shortfall":0.3,`
    + `"too_few_nights":0,"most_nights_missing":0}]}]}`
    + "\n"
  inputs = Inputs { survey, camera: wide_sensor, logs: [log] }
  expect inputs.run("--json") == CommandResult { stdout }
}

test "an exposure that's surplus on one cell fills another's gap" with scenarios {
  survey = Survey { ..wide_field, filters: [Filter { ..g, max_per_night: 1 }] }
  camera = camera_header + "-2.25,0,4,8,live,\n2.25,0,4,8,live,\n"
  log = log_header + """
    1,1,2026-02-01T22:00:00Z,10,0,0,g,accepted,24,1
    2,1,2026-02-01T22:05:00Z,11,0,0,g,accepted,24,1
    """
  stdout = """
    S
    Finished:  0.00 deg² of 12.43 deg² (0.0%)
    Cells:     0 of 237, at HEALPix nside 256
    Exposures: 2 counted, 0 rejected or below the cuts
    Copies:    0 extra, not counted again

    Filter   Depth  Nights  Meets both  Share
    g       24.300       1   0.00 deg²   0.0%

    Season  Exposures  Newly finished   Finished  Share
    A               2       0.00 deg²  0.00 deg²   0.0%

    Unfinished regions, with the most area left first
    1. F: 12.43 deg² left of 12.43 deg² (0.0% finished)
       g falls short on 12.43 deg²
         12.43 deg² is too shallow, by 0.300 mag on average and 0.300 at worst

    """
  inputs = Inputs { survey, camera, logs: [log] }
  expect inputs.run() == CommandResult { stdout }
}

test "rejections, cuts and copies don't use up the limit" with scenarios {
  survey = Survey { ..wide_field, filters: [Filter { ..limited, max_seeing: 1.5 }] }
  log = log_header + """
    1,1,2026-02-01T22:00:00Z,10,0,0,g,rejected,24,1
    2,1,2026-02-01T22:05:00Z,10,0,0,g,accepted,24,2
    3,1,2026-02-01T22:10:00Z,10,0,0,g,accepted,24,1
    3,1,2026-02-01T22:10:00Z,10,0,0,g,accepted,24,1
    4,1,2026-02-01T22:15:00Z,10,0,0,g,accepted,24,1
    5,1,2026-02-01T22:20:00Z,10,0,0,g,accepted,24,1
    """
  stdout = as_deep_as_two.replace("0 rejected", "2 rejected").replace("0 extra", "1 extra")
  inputs = Inputs { survey, camera: wide_sensor, logs: [log] }
  expect inputs.run() == CommandResult { stdout }
}

test "a limit of 0 is refused" with scenarios {
  survey = Survey { ..wide_field, filters: [Filter { ..limited, max_per_night: 0 }] }
  expect Inputs { survey, camera: wide_sensor }.run()
    == refused(`survey.json: "filters[0].max_per_night": must be at least 1`)
}

test "picking stops once the picks and the log have filled the night" with scenarios {
  inputs = Inputs {
    survey: two_a_night,
    camera: wide_sensor,
    logs: [one_tonight],
    candidates: triplets,
  }

  expect inputs.forecast(picks: 3) == """

    Picks for the night of 2026-03-01: 1 of 3 offered, 0 set aside
    1. a in g: finishes 0.00 deg², meets 0.00 deg², helps 12.43 deg²
    Forecast:  0.00 deg² of 12.43 deg² (0.0%)

    """
}

test "another night's surplus neither helps the picks nor hinders them" with scenarios {
  survey = Survey { ..wide_field, filters: [Filter { ..limited, depth: 24.7, nights: 2 }] }
  inputs = Inputs { survey, camera: wide_sensor, logs: [three_in_a_night], candidates: triplets }
  expect inputs.forecast(picks: 3) == """

    Picks for the night of 2026-03-01: 2 of 3 offered, 0 set aside
    1. a in g: finishes 0.00 deg², meets 0.00 deg², helps 12.43 deg²
    2. b in g: finishes 12.43 deg², meets 12.43 deg², helps 12.43 deg²
    Forecast:  12.43 deg² of 12.43 deg² (100.0%)

    """
}

test "a deeper pick displaces a logged exposure, and doesn't stack with it" with scenarios {
  survey = Survey { ..wide_field, filters: [Filter { ..limited, max_per_night: 1 }] }
  candidates = triplets + "deep,10,0,0,g,24.499,1"
  inputs = Inputs { survey, camera: wide_sensor, logs: [one_tonight], candidates }
  expect inputs.forecast() == """

    Picks for the night of 2026-03-01: 1 of 4 offered, 0 set aside
    1. deep in g: finishes 0.00 deg², meets 0.00 deg², helps 12.43 deg²
    Forecast:  0.00 deg² of 12.43 deg² (0.0%)

    """
}

test "a night's only place goes to the deepest candidate, and no pick is wasted" with scenarios {
  survey = Survey { ..small_field, filters: [Filter { ..g, max_per_night: 1 }] }
  candidates = candidates_header + "a,10,0,0,g,23,1\nb,10,0,0,g,23.5,1\nc,10,0,0,g,24,1\n"
  inputs = Inputs { survey, camera: small_sensor, candidates }
  expect inputs.forecast(picks: 3) == """

    Picks for the night of 2026-03-01: 1 of 3 offered, 0 set aside
    1. c in g: finishes 0.000 deg², meets 0.000 deg², helps 0.790 deg²
    Forecast:  0.000 deg² of 0.790 deg² (0.0%)

    """
}

test "a plan across right ascension 0 shares its night with the log, cell by cell" with scenarios {
  survey = Survey {
    nside: 256,
    filters: [Filter { ..g, nights: 2, max_per_night: 1 }],
    seasons: [first_season, Season { name: "B", starts: "2026-07-01" }],
    regions: [on_equator("Wrap", ra_from: 357.0, ra_to: 3.0)],
  }

  camera = camera_header + "0,0,3,3,live,\n"
  log = log_header + """
    1,1,2026-02-01T23:00:00Z,359.03,0,0,g,accepted,24,1
    2,1,2026-02-01T23:05:00Z,1.03,0,0,g,accepted,24,1
    3,1,2026-08-01T23:00:00Z,358.03,0,0,g,accepted,24,1
    4,1,2026-08-01T23:05:00Z,2.03,0,0,g,accepted,23,1
    """
  candidates = """
    id,ra,dec,rotation,filter,depth,status
    p,0.53,0,0,g,24,rejected
    q,2.53,0,0,g,24,accepted
    r,2.53,0,0,g,23.5,accepted
    """
  stdout = `{"survey":"S","nside":256,"cell_area":0.052455852825697924,"promised":228,`
    + `"finished":78,"exposures":{"counted":4,"unusable":0,"in_other_filters":{},`
    + `"extra_copies":0},"filters":[{"name":"g","depth":24.3,"nights":2,"met":78}],`
    + `"seasons":[{"name":"A","exposures":2,"newly_finished":0,"finished":0},{"name":"B",`
    + `"exposures":2,"newly_finished":78,"finished":78}],"regions":[{"name":"Wrap",`
    + `"promised":228,"unfinished":150,"lacks":[{"filter":"g","short":150,"unobserved":0,`
    + `"too_shallow":150,"mean_shortfall":0.395,"worst_shortfall":1.3,"too_few_nights":79,`
    + `"most_nights_missing":1}]}],"forecast":{"night":"2026-08-01","offered":3,`
    + `"set_aside":0,"picks":[{"id":"p","filter":"g","finishes":91,"meets":91,"helps":91},`
    + `{"id":"q","filter":"g","finishes":19,"meets":19,"helps":39}],"finished":188}}`
    + "\n"
  inputs = Inputs { survey, camera, logs: [log], candidates }
  expect inputs.run("--json " + planning(picks: 3, night: "2026-08-01")) == CommandResult { stdout }
}
