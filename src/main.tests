// These tests run the real main on a simulated machine.
import server/scenarios { CommandResult, run_command, start_command, write_file }
import ./end_to_end/runner { refused }
import ./end_to_end/samples { deep_row }
import ./helpers { candidates_header, log_header }

const survey_text: Str = embed "../example/survey.json"
const camera_text: Str = embed "../example/camera.csv"
const log_text: Str = embed "../example/exposures.csv"
const report_text: Str = embed "../example/report.txt"

pub const survey_and_camera = "--survey survey.json --camera camera.csv"

// Runs the scene on a new machine that has just these files, each given by its name and its text.
pub fn with_files(files: [(Text, Text)], scene: fn()) {
  on_disk = files.map(((name, text)) => (name[..], text.bytes))
  scenarios.run(main, autostart: false, files: on_disk, scene)
}

fn with_example(scene: fn()) {
  with_files(
    [("survey.json", survey_text), ("camera.csv", camera_text), ("log.csv", log_text)],
    scene,
  )
}

test "the example's report" with scenarios {
  with_example(() => {
    expect run_command("{survey_and_camera} log.csv") == CommandResult { stdout: report_text }
  })
}

test "a log that's given twice changes only the number of copies" with scenarios {
  with_example(() => {
    expect run_command("{survey_and_camera} log.csv log.csv")
      == CommandResult { stdout: report_text.replace("1 extra", "19 extra") }
  })
}

test "the report as JSON" with scenarios {
  with_example(() => {
    found = json.decode_strict<Summary>(run_command("{survey_and_camera} --json log.csv").stdout)
    expect report.render(found) == report_text
  })
}

test "bad input gives a reason and no report" with scenarios {
  with_example(() => {
    write_file("bad.csv", log_text.replace("359.7", "400"))
    expect run_command("{survey_and_camera} log.csv bad.csv") == CommandResult {
      exit_code: 1,
      stderr: "skydepth: bad.csv: ra: must be from 0 to 360 degrees, on line 5\n",
    }

    expect run_command("{survey_and_camera} missing.csv")
      == CommandResult { exit_code: 1, stderr: "skydepth: missing.csv: no such file or folder\n" }
    expect run_command(survey_and_camera).exit_code == 2
  })
}

test "a reader that goes away ends the tool with 141" with scenarios {
  with_example(() => {
    process = start_command("{survey_and_camera} log.csv")
    process.close_output()
    expect process.wait_for_exit(1m) == 141
  })
}

test "the rows may be spread over any number of logs, in any order" with scenarios {
  with_example(() => {
    lines = log_text.lines()
    var names = ""
    for at in reverse 1..lines.size {
      write_file("{at}.csv", "{lines[0]}\n{lines[at]}\n")
      names.add(" {at}.csv")
    }

    expect run_command("{survey_and_camera}{names}") == CommandResult { stdout: report_text }
  })
}

// A circle of 237 cells, which needs g to 24.3.
const circle = `
  {"name": "S", "nside": 256, "longitude": 0,
   "filters": [{"name": "g", "depth": 24.3, "nights": 1, "max_seeing": 1.5}],
   "seasons": [{"name": "A", "starts": "2026-01-01"}],
   "regions": [{"name": "F", "shapes": [{"type": "circle", "ra": 10, "dec": 0, "radius": 2}]}]}
  `

const camera_header = "x,y,width,height,status,dead_since\n"
const one_sensor = camera_header + "0,0,6,6,live,\n"

// The logs are named log1.csv, log2.csv and so on.
fn run_on(survey: Str, layout: Str, logs: [Text], options: Str = "") -> CommandResult {
  write_file("survey.json", survey)
  write_file("camera.csv", layout)
  var names = ""
  for at, log in logs {
    write_file("log{at + 1}.csv", log)
    names.add(" log{at + 1}.csv")
  }

  run_command("{survey_and_camera} {options}{names}")
}

fn circle_with_r() -> Text {
  circle.replace("1.5}", `1.5}, {"name": "r", "depth": 24, "nights": 1}`)
}

test "a mask lies across a gap, from the noon that starts its night" with scenarios {
  layout = camera_header + """
    -1.6,0,2.8,6,live,
    1.6,0,2.8,6,live,
    0,0,2,2,mask,2026-06-01
    """
  log = log_header + """
    101,1,2026-06-01T11:59:59Z,10,0,0,g,accepted,24.5,1
    102,1,2026-06-01T12:00:00Z,10,0,0,r,accepted,24.5,1
    """
  stdout = """
    S
    Finished:  7.55 deg² of 12.43 deg² (60.7%)
    Cells:     144 of 237, at HEALPix nside 256
    Exposures: 2 counted, 0 rejected or below the cuts
    Copies:    0 extra, not counted again

    Filter   Depth  Nights  Meets both  Share
    g       24.300       1  10.28 deg²  82.7%
    r       24.000       1   7.55 deg²  60.7%

    Season  Exposures  Newly finished   Finished  Share
    A               2       7.55 deg²  7.55 deg²  60.7%

    Unfinished regions, with the most area left first
    1. F: 4.88 deg² left of 12.43 deg² (60.7% finished)
       g falls short on 2.15 deg²
         2.15 deg² has no usable exposure
       r falls short on 4.88 deg²
         4.88 deg² has no usable exposure

    """
  with_example(() => {
    expect run_on(circle_with_r(), layout, [log]) == CommandResult { stdout }
  })
}

const dying_pair = camera_header + "-1.6,0,2.8,6,dead,2026-09-01\n1.6,0,2.8,6,dead,2026-09-01\n"

test "a mask over the whole camera fills no gap before its date" with scenarios {
  log = log_header + deep_row
  with_example(() => {
    unmasked = run_on(circle, dying_pair, [log])
    expect unmasked.stdout.contains("196 of 237")
    expect run_on(circle, dying_pair + "0,0,6,6,mask,2026-06-01\n", [log]) == unmasked
  })
}

test "a mask with no date always blocks, and may overlap another" with scenarios {
  layout = dying_pair + "0,0,6,6,mask,2026-06-01\n0,2,8,2,mask,\n"
  stdout = """
    S
    Finished:  8.39 deg² of 12.43 deg² (67.5%)
    Cells:     160 of 237, at HEALPix nside 256
    Exposures: 1 counted, 0 rejected or below the cuts
    Copies:    0 extra, not counted again

    Filter   Depth  Nights  Meets both  Share
    g       24.300       1   8.39 deg²  67.5%

    Season  Exposures  Newly finished   Finished  Share
    A               1       8.39 deg²  8.39 deg²  67.5%

    Unfinished regions, with the most area left first
    1. F: 4.04 deg² left of 12.43 deg² (67.5% finished)
       g falls short on 4.04 deg²
         4.04 deg² has no usable exposure

    """
  with_example(() => {
    expect run_on(circle, layout, [log_header + deep_row]) == CommandResult { stdout }
  })
}

// Each circle is a region, and is given by its ra, dec and radius.
fn survey_of(filters: Str, circles: [(F64, F64, F64)], longitude: F64 = 0.0) -> Text {
  regions = circles.map(((ra, dec, radius)) => """
    \{"name": "{ra} {dec}",
     "shapes": [\{"type": "circle", "ra": {ra}, "dec": {dec}, "radius": {radius}}]}
    """)
  """
    \{"name": "S", "nside": 256, "longitude": {longitude}, "filters": [{filters}],
     "seasons": [\{"name": "A", "starts": "2026-01-01"}], "regions": [{regions.join(",")}]}
    """
}

const g_and_r = `{"name": "g", "depth": 24.3, "nights": 1}, {"name": "r", "depth": 24, "nights": 1}`
const planning = "--candidates candidates.csv --night 2026-03-01"

// What planning a night adds to the report, which must be otherwise unchanged.
fn forecast_for(
  survey: Str,
  candidates: Str,
  logged: Str = "",
  layout: Str = one_sensor,
  picks: Int = 5,
  format: Str = "",
) -> Text {
  write_file("survey.json", survey)
  write_file("camera.csv", layout)
  write_file("log.csv", log_header + logged)
  write_file("candidates.csv", candidates)
  without = run_command("{survey_and_camera} {format} log.csv").stdout
  found = run_command("{survey_and_camera} {format} {planning} --picks {picks} log.csv")
  expect (found.exit_code, found.stderr) == (0, "")
  found.stdout.strip_prefix(without.trim_suffix("}\n")) else panic("the report changed")
}

test "one pick prepares the cells that the next finishes" with scenarios {
  candidates = candidates_header + """
    b,10,0,0,r,24,1
    c,10,0,0,g,24,1
    a,10,0,0,g,24.3,1
    d,10,0,0,z,25,1
    far,100,0,0,g,25,1
    """
  with_example(() => {
    expect forecast_for(survey_of(g_and_r, [(10.0, 0.0, 2.0)]), candidates) == """

      Picks for the night of 2026-03-01: 2 of 5 offered, 1 set aside
      1. a in g: finishes 0.00 deg², meets 12.43 deg², helps 12.43 deg²
      2. b in r: finishes 12.43 deg², meets 12.43 deg², helps 12.43 deg²
      Forecast:  12.43 deg² of 12.43 deg² (100.0%)

      """
  })
}

test "picks go by finishing, meeting, helping, depth and id, and stop at the number asked for"
    with scenarios {
  survey = survey_of(g_and_r, [(10.0, 0.0, 0.5), (30.0, 0.0, 1.0), (50.0, 0.0, 2.0)])
  logged = "1,1,2026-02-01T03:00:00Z,10,0,0,r,accepted,24,1"
  candidates = candidates_header + """
    9,50,0,0,g,24,1
    10,50,0,0,g,24,1
    0,30,0,0,r,23,1
    2,50,0,0,r,23,1
    middle,30,0,0,g,24.5,1
    small,10,0,0,g,24.5,1
    """
  with_example(() => {
    expect forecast_for(survey, candidates, logged, picks: 4, format: "--json")
      == `,"forecast":{"night":"2026-03-01","offered":6,"set_aside":0,"picks":[`
        + `{"id":"small","filter":"g","finishes":17,"meets":17,"helps":17},`
        + `{"id":"middle","filter":"g","finishes":0,"meets":62,"helps":62},`
        + `{"id":"10","filter":"g","finishes":0,"meets":0,"helps":241},`
        + `{"id":"9","filter":"g","finishes":0,"meets":241,"helps":241}],"finished":17}}`
        + "\n"
  })
}

test "a cell gains the night once, and the log counts even after it" with scenarios {
  circles = [(10.0, 0.0, 2.0), (30.0, 0.0, 1.0), (50.0, 0.0, 1.5)]
  survey = survey_of(`{"name": "g", "depth": 24.3, "nights": 2}`, circles, longitude: -70.8)
  logged = """
    1,1,2026-03-02T04:00:00Z,10,0,0,g,accepted,24.5,1
    2,1,2026-04-01T04:00:00Z,30,0,0,g,accepted,24.5,1
    """
  candidates = candidates_header + """
    1,10,0,0,g,25,1
    2,30,0,0,g,22,1
    3,50,0,0,g,24,1
    4,50,0,0,g,24,1
    5,50,0,0,g,24,1
    """
  with_example(() => {
    expect forecast_for(survey, candidates, logged) == """

      Picks for the night of 2026-03-01: 3 of 5 offered, 0 set aside
      1. 2 in g: finishes 3.25 deg², meets 3.25 deg², helps 3.25 deg²
      2. 3 in g: finishes 0.00 deg², meets 0.00 deg², helps 7.03 deg²
      3. 4 in g: finishes 0.00 deg², meets 0.00 deg², helps 7.03 deg²
      Forecast:  3.25 deg² of 22.71 deg² (14.3%)

      """
  })
}

test "picks use that night's camera, and count a cell in two regions once" with scenarios {
  circles = [(0.0, -90.0, 2.0), (40.0, -89.0, 1.5), (0.0, 0.0, 1.0)]
  survey = survey_of(`{"name": "g", "depth": 24, "nights": 1}`, circles)
  layout = camera_header + """
    -1.6,0,3,6,live,
    1.6,0,3,6,dead,2026-03-02
    0,1.71,7,3,mask,2026-03-01
    """
  candidates = candidates_header + """
    p,7,-90,0,g,24,1
    q,7,-90,180,g,24,1
    r,7,-90,90,g,24,1
    w,359.71,0.13,0,g,24,1
    """
  with_example(() => {
    expect forecast_for(survey, candidates, layout: layout, format: "--json")
      == `,"forecast":{"night":"2026-03-01","offered":4,"set_aside":0,"picks":[`
        + `{"id":"q","filter":"g","finishes":142,"meets":142,"helps":142},`
        + `{"id":"p","filter":"g","finishes":87,"meets":87,"helps":87},`
        + `{"id":"w","filter":"g","finishes":38,"meets":38,"helps":38},`
        + `{"id":"r","filter":"g","finishes":18,"meets":18,"helps":18}],"finished":285}}`
        + "\n"
  })
}

test "there's a forecast even with no picks, or no candidates" with scenarios {
  survey = circle.replace("1.5}", `1.5, "min_exposure_depth": 23}`)
  logged = "1,1,2026-02-01T03:00:00Z,7.03,0,0,g,accepted,24.5,1"
  unhelpful = """
    Filter,ID,RA,Dec,Rotation,DEPTH,Seeing,airmass
    g,blurred,10,0,0,25,1.51,1.2
    g,blank,10,0,0,25,,1.2
    g,faint,10,0,0,22.999,1,1.2
    G,other,10,0,0,25,1,1.2
    g,done,7.03,0,0,23,1.5,1.2
    """
  (candidates, offered, set_aside) = each((unhelpful, 5, 4), (candidates_header, 0, 0))
  with_example(() => {
    expect forecast_for(survey, candidates, logged) == """

      Picks for the night of 2026-03-01: 0 of {offered} offered, {set_aside} set aside
      Forecast:  6.61 deg² of 12.43 deg² (53.1%)

      """
  })
}

test "a candidate's id can't be repeated, even by one that would be set aside" with scenarios {
  with_example(() => {
    write_file("candidates.csv", candidates_header + "field7,10,0,0,g,24,1\nfield7,11,0,0,z,24,1")
    expect run_command("{survey_and_camera} {planning} --picks 5 log.csv")
      == refused("candidates.csv: two candidates have the id field7, on line 3")
  })
}

test "a night before the first season is refused" with scenarios {
  command = "{survey_and_camera} --candidates candidates.csv --picks 1 log.csv --night"
  with_example(() => {
    write_file("candidates.csv", candidates_header)
    expect run_command("{command} 2025-07-31")
      == refused("the night of 2025-07-31 is before the first season")
    expect run_command("{command} {each("2025-08-01", "9999-12-31")}").exit_code == 0
  })
}

test "planning needs all three of its options, with a real date and a count from 1" with scenarios {
  options = each(
    "--candidates candidates.csv",
    "--night 2026-03-01",
    "--picks 5",
    "--candidates candidates.csv --night 2026-03-01",
    "--candidates candidates.csv --picks 5",
    "--night 2026-03-01 --picks 5",
    "--candidates candidates.csv --night 2026-02-29 --picks 5",
    "--candidates candidates.csv --night 2026-03-01T00:00:00Z --picks 5",
    "--candidates candidates.csv --night 2026-03-01 --picks 0",
    "--candidates candidates.csv --night 2026-03-01 --picks -1",
    "--candidates candidates.csv --night 2026-03-01 --picks 1.5",
  )
  with_example(() => {
    write_file("candidates.csv", candidates_header)
    found = run_command("{survey_and_camera} {options} log.csv")
    expect (found.exit_code, found.stdout) == (2, "")
  })
}

const two_a_night = `{"name": "g", "depth": 24.5, "nights": 1, "max_per_night": 2}`

// The same region as in `circle`, with other filters.
fn circle_in(filters: Str) -> Text { survey_of(filters, [(10.0, 0.0, 2.0)]).replace("10 0", "F") }

const three_in_a_night = """
  1,1,2026-02-01T23:50:00Z,10,0,0,g,accepted,24,1
  2,1,2026-02-02T00:10:00Z,10,0,0,g,accepted,24,1
  3,1,2026-02-02T11:59:59Z,10,0,0,g,accepted,24,1
  """

const as_deep_as_two = """
  S
  Finished:  0.00 deg² of 12.43 deg² (0.0%)
  Cells:     0 of 237, at HEALPix nside 256
  Exposures: 3 counted, 0 rejected or below the cuts
  Copies:    0 extra, not counted again

  Filter   Depth  Nights  Meets both  Share
  g       24.500       1   0.00 deg²   0.0%

  Season  Exposures  Newly finished   Finished  Share
  A               3       0.00 deg²  0.00 deg²   0.0%

  Unfinished regions, with the most area left first
  1. F: 12.43 deg² left of 12.43 deg² (0.0% finished)
     g falls short on 12.43 deg²
       12.43 deg² is too shallow, by 0.124 mag on average and 0.124 at worst

  """

test "a night's surplus adds no depth, but is still counted" with scenarios {
  with_example(() => {
    expect run_on(circle_in(two_a_night), one_sensor, [log_header + three_in_a_night])
      == CommandResult { stdout: as_deep_as_two }
  })
}

test "the limit starts afresh at noon, and applies to the seasons" with scenarios {
  survey = circle_in(two_a_night).replace(`01"}`, `01"}, {"name": "B", "starts": "2026-02-02"}`)
  log = log_header + three_in_a_night + "\n4,1,2026-02-02T12:00:00Z,10,0,0,g,accepted,24,1"
  stdout = """
    S
    Finished:  12.43 deg² of 12.43 deg² (100.0%)
    Cells:     237 of 237, at HEALPix nside 256
    Exposures: 4 counted, 0 rejected or below the cuts
    Copies:    0 extra, not counted again

    Filter   Depth  Nights  Meets both   Share
    g       24.500       1  12.43 deg²  100.0%

    Season  Exposures  Newly finished    Finished   Share
    A               3       0.00 deg²   0.00 deg²    0.0%
    B               1      12.43 deg²  12.43 deg²  100.0%

    Every region is finished.

    """
  with_example(() => {
    expect run_on(survey, one_sensor, [log]) == CommandResult { stdout }
  })
}

test "each filter has its own limit, or none" with scenarios {
  survey = circle_in(`
    {"name": "g", "depth": 24.3, "nights": 1, "max_per_night": 1},
    {"name": "r", "depth": 24.3, "nights": 1},
    {"name": "i", "depth": 24.3, "nights": 1, "max_per_night": 2}
    `)
  log = log_header + """
    1,1,2026-02-01T22:00:00Z,10,0,0,g,accepted,24,1
    2,1,2026-02-01T22:01:00Z,10,0,0,g,accepted,24,1
    3,1,2026-02-01T22:02:00Z,10,0,0,r,accepted,24,1
    4,1,2026-02-01T22:03:00Z,10,0,0,r,accepted,24,1
    5,1,2026-02-01T22:04:00Z,10,0,0,i,accepted,24,1
    6,1,2026-02-01T22:05:00Z,10,0,0,i,accepted,24,1
    """
  stdout = `{"survey":"S","nside":256,"cell_area":0.052455852825697924,"promised":237,"finished":0,`
    + `"exposures":{"counted":6,"unusable":0,"in_other_filters":{},"extra_copies":0},`
    + `"filters":[{"name":"g","depth":24.3,"nights":1,"met":0},{"name":"r","depth":24.3,`
    + `"nights":1,"met":237},{"name":"i","depth":24.3,"nights":1,"met":237}],`
    + `"seasons":[{"name":"A","exposures":6,"newly_finished":0,"finished":0}],`
    + `"regions":[{"name":"F","promised":237,"unfinished":237,"lacks":[{"filter":"g","short":237,`
    + `"unobserved":0,"too_shallow":237,"mean_shortfall":0.3,"worst_shortfall":0.3,`
    + `"too_few_nights":0,"most_nights_missing":0}]}]}`
    + "\n"
  with_example(() => {
    expect run_on(survey, one_sensor, [log], options: "--json") == CommandResult { stdout }
  })
}

test "an exposure that's surplus on one cell fills another's gap" with scenarios {
  survey = circle_in(`{"name": "g", "depth": 24.3, "nights": 1, "max_per_night": 1}`)
  layout = camera_header + "-2.25,0,4,8,live,\n2.25,0,4,8,live,\n"
  log = log_header + """
    1,1,2026-02-01T22:00:00Z,10,0,0,g,accepted,24,1
    2,1,2026-02-01T22:05:00Z,11,0,0,g,accepted,24,1
    """
  stdout = """
    S
    Finished:  0.00 deg² of 12.43 deg² (0.0%)
    Cells:     0 of 237, at HEALPix nside 256
    Exposures: 2 counted, 0 rejected or below the cuts
    Copies:    0 extra, not counted again

    Filter   Depth  Nights  Meets both  Share
    g       24.300       1   0.00 deg²   0.0%

    Season  Exposures  Newly finished   Finished  Share
    A               2       0.00 deg²  0.00 deg²   0.0%

    Unfinished regions, with the most area left first
    1. F: 12.43 deg² left of 12.43 deg² (0.0% finished)
       g falls short on 12.43 deg²
         12.43 deg² is too shallow, by 0.300 mag on average and 0.300 at worst

    """
  with_example(() => {
    expect run_on(survey, layout, [log]) == CommandResult { stdout }
  })
}

test "rejections, cuts and copies don't use up the limit" with scenarios {
  survey = circle_in(two_a_night.replace("}", `, "max_seeing": 1.5}`))
  log = log_header + """
    1,1,2026-02-01T22:00:00Z,10,0,0,g,rejected,24,1
    2,1,2026-02-01T22:05:00Z,10,0,0,g,accepted,24,2
    3,1,2026-02-01T22:10:00Z,10,0,0,g,accepted,24,1
    3,1,2026-02-01T22:10:00Z,10,0,0,g,accepted,24,1
    4,1,2026-02-01T22:15:00Z,10,0,0,g,accepted,24,1
    5,1,2026-02-01T22:20:00Z,10,0,0,g,accepted,24,1
    """
  stdout = as_deep_as_two.replace("0 rejected", "2 rejected").replace("0 extra", "1 extra")
  with_example(() => {
    expect run_on(survey, one_sensor, [log]) == CommandResult { stdout }
  })
}

const triplets = candidates_header + "a,10,0,0,g,24,1\nb,10,0,0,g,24,1\nc,10,0,0,g,24,1\n"
const one_tonight = "1,1,2026-03-01T22:00:00Z,10,0,0,g,accepted,24,1"

test "picking stops once the picks and the log have filled the night" with scenarios {
  with_example(() => {
    expect forecast_for(circle_in(two_a_night), triplets, one_tonight, picks: 3) == """

      Picks for the night of 2026-03-01: 1 of 3 offered, 0 set aside
      1. a in g: finishes 0.00 deg², meets 0.00 deg², helps 12.43 deg²
      Forecast:  0.00 deg² of 12.43 deg² (0.0%)

      """
  })
}

test "another night's surplus neither helps the picks nor hinders them" with scenarios {
  survey = circle_in(`{"name": "g", "depth": 24.7, "nights": 2, "max_per_night": 2}`)
  with_example(() => {
    expect forecast_for(survey, triplets, three_in_a_night, picks: 3) == """

      Picks for the night of 2026-03-01: 2 of 3 offered, 0 set aside
      1. a in g: finishes 0.00 deg², meets 0.00 deg², helps 12.43 deg²
      2. b in g: finishes 12.43 deg², meets 12.43 deg², helps 12.43 deg²
      Forecast:  12.43 deg² of 12.43 deg² (100.0%)

      """
  })
}

test "a deeper pick displaces a logged exposure, and doesn't stack with it" with scenarios {
  survey = circle_in(`{"name": "g", "depth": 24.5, "nights": 1, "max_per_night": 1}`)
  with_example(() => {
    expect forecast_for(survey, triplets + "deep,10,0,0,g,24.499,1", one_tonight) == """

      Picks for the night of 2026-03-01: 1 of 4 offered, 0 set aside
      1. deep in g: finishes 0.00 deg², meets 0.00 deg², helps 12.43 deg²
      Forecast:  0.00 deg² of 12.43 deg² (0.0%)

      """
  })
}

test "a limit of 0 is refused" with scenarios {
  with_example(() => {
    expect run_on(circle_in(two_a_night.replace("2}", "0}")), one_sensor, [log_header])
      == refused(`survey.json: "filters[0].max_per_night": must be at least 1`)
  })
}

const g_alone = `{"name": "g", "depth": 24.3, "nights": 1}`

// A circle of 241 cells, and a sensor that covers it.
fn small_circle_in(filters: Str) -> Text {
  survey_of(filters, [(10.0, 0.0, 0.5)]).replace("10 0", "F").replace("256", "1024")
}

const small_sensor = camera_header + "0,0,2,2,live,\n"

test "a night's only place goes to the deepest candidate, and no pick is wasted" with scenarios {
  survey = small_circle_in(g_alone.replace("}", `, "max_per_night": 1}`))
  candidates = candidates_header + "a,10,0,0,g,23,1\nb,10,0,0,g,23.5,1\nc,10,0,0,g,24,1\n"
  with_example(() => {
    expect forecast_for(survey, candidates, layout: small_sensor, picks: 3) == """

      Picks for the night of 2026-03-01: 1 of 3 offered, 0 set aside
      1. c in g: finishes 0.000 deg², meets 0.000 deg², helps 0.790 deg²
      Forecast:  0.000 deg² of 0.790 deg² (0.0%)

      """
  })
}

test "depth breaks only a tie, to 0.001, in any filter and with no limit" with scenarios {
  survey = small_circle_in(
    `{"name": "g", "depth": 26, "nights": 1}, {"name": "r", "depth": 26, "nights": 1}`
  )
  candidates = candidates_header + """
    a,10,0,0,g,23,1
    c,10,0,0,g,23.5004,1
    b,10,0,0,g,23.5,1
    d,10,0,0,r,24,1
    e,11,0,0,g,25,1
    """
  with_example(() => {
    expect forecast_for(survey, candidates, layout: small_sensor, picks: 4) == """

      Picks for the night of 2026-03-01: 4 of 5 offered, 0 set aside
      1. d in r: finishes 0.000 deg², meets 0.000 deg², helps 0.790 deg²
      2. b in g: finishes 0.000 deg², meets 0.000 deg², helps 0.790 deg²
      3. c in g: finishes 0.000 deg², meets 0.000 deg², helps 0.790 deg²
      4. a in g: finishes 0.000 deg², meets 0.000 deg², helps 0.790 deg²
      Forecast:  0.000 deg² of 0.790 deg² (0.0%)

      """
  })
}

test "an option that's given twice is a bad command line, even with the same value" with scenarios {
  (name, again) = each(
    ("--candidates", "--candidates more.csv"),
    ("--candidates", "--candidates=candidates.csv"),
    ("--survey", "--survey survey.json"),
    ("--camera", "--camera camera.csv"),
    ("--night", "--night 2026-03-02"),
    ("--picks", "--picks 3"),
    ("--json", "--json"),
  )
  with_example(() => {
    write_file("candidates.csv", candidates_header + "a,10,0,0,g,25,1\n")
    write_file("more.csv", candidates_header + "b,10,0,0,g,23,1\n")
    found = run_command("{survey_and_camera} --json {planning} --picks 3 log.csv {again}")
    expect (found.exit_code, found.stdout) == (2, "")
    expect found.stderr.contains("{name} was given twice")
  })
}

test "a log that's named like an option doesn't repeat it" with scenarios {
  with_example(() => {
    write_file("--json", log_text)
    found = run_command("{survey_and_camera} --json -- --json")
    expect found.exit_code == 0 and found == run_command("{survey_and_camera} --json log.csv")
  })
}

test "a dead strip may be far wider than the camera" with scenarios {
  layout = small_sensor + "0,0.3,{each(2, 180)},0.1,dead,\n"
  log = log_header + """
    1,1,2026-03-01T23:00:00Z,10,0,0,g,accepted,25,1
    2,1,2026-03-01T23:05:00Z,30,0,0,g,accepted,25,1
    """
  stdout = """
    S
    Finished:  0.702 deg² of 0.790 deg² (88.7%)
    Cells:     214 of 241, at HEALPix nside 1024
    Exposures: 2 counted, 0 rejected or below the cuts
    Copies:    0 extra, not counted again

    Filter   Depth  Nights  Meets both  Share
    g       24.300       1  0.702 deg²  88.7%

    Season  Exposures  Newly finished    Finished  Share
    A               2      0.702 deg²  0.702 deg²  88.7%

    Unfinished regions, with the most area left first
    1. F: 0.089 deg² left of 0.790 deg² (88.7% finished)
       g falls short on 0.089 deg²
         0.089 deg² has no usable exposure

    """
  with_example(() => {
    expect run_on(small_circle_in(g_alone), layout, [log]) == CommandResult { stdout }
  })
}
