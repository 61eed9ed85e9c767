// These tests run the real main on a simulated machine.
import server/scenarios { CommandResult, run_command, start_command, write_file }
import ./end_to_end/runner { refused }
import ./helpers { candidates_header, log_header }

const survey_text: Str = embed "../example/survey.json"
const camera_text: Str = embed "../example/camera.csv"
const log_text: Str = embed "../example/exposures.csv"
const report_text: Str = embed "../example/report.txt"

pub const survey_and_camera = "--survey survey.json --camera camera.csv"

// Runs the scene on a new machine that has just these files, each given by its name and its text.
pub fn with_files(files: [(Text, Text)], scene: fn()) {
  on_disk = files.map(((name, text)) => (name[..], text.bytes))
  scenarios.run(main, autostart: false, files: on_disk, scene)
}

fn with_example(scene: fn()) {
  with_files(
    [("survey.json", survey_text), ("camera.csv", camera_text), ("log.csv", log_text)],
    scene,
  )
}

test "the example's report" with scenarios {
  with_example(() => {
    expect run_command("{survey_and_camera} log.csv") == CommandResult { stdout: report_text }
  })
}

test "a log that's given twice changes only the number of copies" with scenarios {
  with_example(() => {
    expect run_command("{survey_and_camera} log.csv log.csv")
      == CommandResult { stdout: report_text.replace("1 extra", "19 extra") }
  })
}

test "the report as JSON" with scenarios {
  with_example(() => {
    found = json.decode_strict<Summary>(run_command("{survey_and_camera} --json log.csv").stdout)
    expect report.render(found) == report_text
  })
}

test "bad input gives a reason and no report" with scenarios {
  with_example(() => {
    write_file("bad.csv", log_text.replace("359.7", "400"))
    expect run_command("{survey_and_camera} log.csv bad.csv") == CommandResult {
      exit_code: 1,
      stderr: "skydepth: bad.csv: ra: must be from 0 to 360 degrees, on line 5\n",
    }

    expect run_command("{survey_and_camera} missing.csv")
      == CommandResult { exit_code: 1, stderr: "skydepth: missing.csv: no such file or folder\n" }
    expect run_command(survey_and_camera).exit_code == 2
  })
}

test "a reader that goes away ends the tool with 141" with scenarios {
  with_example(() => {
    process = start_command("{survey_and_camera} log.csv")
    process.close_output()
    expect process.wait_for_exit(1m) == 141
  })
}

test "the rows may be spread over any number of logs, in any order" with scenarios {
  with_example(() => {
    lines = log_text.lines()
    var names = ""
    for at in reverse 1..lines.size {
      write_file("{at}.csv", "{lines[0]}\n{lines[at]}\n")
      names.add(" {at}.csv")
    }

    expect run_command("{survey_and_camera}{names}") == CommandResult { stdout: report_text }
  })
}

// A circle of 237 cells, which needs g to 24.3.
const circle = `
  {"name": "S", "nside": 256, "longitude": 0,
   "filters": [{"name": "g", "depth": 24.3, "nights": 1, "max_seeing": 1.5}],
   "seasons": [{"name": "A", "starts": "2026-01-01"}],
   "regions": [{"name": "F", "shapes": [{"type": "circle", "ra": 10, "dec": 0, "radius": 2}]}]}
  `

const camera_header = "x,y,width,height,status,dead_since\n"
const one_sensor = camera_header + "0,0,6,6,live,\n"

// Each circle is a region, and is given by its ra, dec and radius.
fn survey_of(filters: Str, circles: [(F64, F64, F64)], longitude: F64 = 0.0) -> Text {
  regions = circles.map(((ra, dec, radius)) => """
    \{"name": "{ra} {dec}",
     "shapes": [\{"type": "circle", "ra": {ra}, "dec": {dec}, "radius": {radius}}]}
    """)
  """
    \{"name": "S", "nside": 256, "longitude": {longitude}, "filters": [{filters}],
     "seasons": [\{"name": "A", "starts": "2026-01-01"}], "regions": [{regions.join(",")}]}
    """
}

const g_and_r = `{"name": "g", "depth": 24.3, "nights": 1}, {"name": "r", "depth": 24, "nights": 1}`
const planning = "--candidates candidates.csv --night 2026-03-01"

// What planning a night adds to the report, which must be otherwise unchanged.
fn forecast_for(
  survey: Str,
  candidates: Str,
  logged: Str = "",
  layout: Str = one_sensor,
  picks: Int = 5,
  format: Str = "",
) -> Text {
  write_file("survey.json", survey)
  write_file("camera.csv", layout)
  write_file("log.csv", log_header + logged)
  write_file("candidates.csv", candidates)
  without = run_command("{survey_and_camera} {format} log.csv").stdout
  found = run_command("{survey_and_camera} {format} {planning} --picks {picks} log.csv")
  expect (found.exit_code, found.stderr) == (0, "")
  found.stdout.strip_prefix(without.trim_suffix("}\n")) else panic("the report changed")
}

test "one pick prepares the cells that the next finishes" with scenarios {
  candidates = candidates_header + """
    b,10,0,0,r,24,1
    c,10,0,0,g,24,1
    a,10,0,0,g,24.3,1
    d,10,0,0,z,25,1
    far,100,0,0,g,25,1
    """
  with_example(() => {
    expect forecast_for(survey_of(g_and_r, [(10.0, 0.0, 2.0)]), candidates) == """

      Picks for the night of 2026-03-01: 2 of 5 offered, 1 set aside
      1. a in g: finishes 0.00 deg², meets 12.43 deg², helps 12.43 deg²
      2. b in r: finishes 12.43 deg², meets 12.43 deg², helps 12.43 deg²
      Forecast:  12.43 deg² of 12.43 deg² (100.0%)

      """
  })
}

test "picks go by finishing, meeting, helping, depth and id, and stop at the number asked for"
    with scenarios {
  survey = survey_of(g_and_r, [(10.0, 0.0, 0.5), (30.0, 0.0, 1.0), (50.0, 0.0, 2.0)])
  logged = "1,1,2026-02-01T03:00:00Z,10,0,0,r,accepted,24,1"
  candidates = candidates_header + """
    9,50,0,0,g,24,1
    10,50,0,0,g,24,1
    0,30,0,0,r,23,1
    2,50,0,0,r,23,1
    middle,30,0,0,g,24.5,1
    small,10,0,0,g,24.5,1
    """
  with_example(() => {
    expect forecast_for(survey, candidates, logged, picks: 4, format: "--json")
      == `,"forecast":{"night":"2026-03-01","offered":6,"set_aside":0,"picks":[`
        + `{"id":"small","filter":"g","finishes":17,"meets":17,"helps":17},`
        + `{"id":"middle","filter":"g","finishes":0,"meets":62,"helps":62},`
        + `{"id":"10","filter":"g","finishes":0,"meets":0,"helps":241},`
        + `{"id":"9","filter":"g","finishes":0,"meets":241,"helps":241}],"finished":17}}`
        + "\n"
  })
}

test "a cell gains the night once, and the log counts even after it" with scenarios {
  circles = [(10.0, 0.0, 2.0), (30.0, 0.0, 1.0), (50.0, 0.0, 1.5)]
  survey = survey_of(`{"name": "g", "depth": 24.3, "nights": 2}`, circles, longitude: -70.8)
  logged = """
    1,1,2026-03-02T04:00:00Z,10,0,0,g,accepted,24.5,1
    2,1,2026-04-01T04:00:00Z,30,0,0,g,accepted,24.5,1
    """
  candidates = candidates_header + """
    1,10,0,0,g,25,1
    2,30,0,0,g,22,1
    3,50,0,0,g,24,1
    4,50,0,0,g,24,1
    5,50,0,0,g,24,1
    """
  with_example(() => {
    expect forecast_for(survey, candidates, logged) == """

      Picks for the night of 2026-03-01: 3 of 5 offered, 0 set aside
      1. 2 in g: finishes 3.25 deg², meets 3.25 deg², helps 3.25 deg²
      2. 3 in g: finishes 0.00 deg², meets 0.00 deg², helps 7.03 deg²
      3. 4 in g: finishes 0.00 deg², meets 0.00 deg², helps 7.03 deg²
      Forecast:  3.25 deg² of 22.71 deg² (14.3%)

      """
  })
}

test "picks use that night's camera, and count a cell in two regions once" with scenarios {
  circles = [(0.0, -90.0, 2.0), (40.0, -89.0, 1.5), (0.0, 0.0, 1.0)]
  survey = survey_of(`{"name": "g", "depth": 24, "nights": 1}`, circles)
  layout = camera_header + """
    -1.6,0,3,6,live,
    1.6,0,3,6,dead,2026-03-02
    0,1.71,7,3,mask,2026-03-01
    """
  candidates = candidates_header + """
    p,7,-90,0,g,24,1
    q,7,-90,180,g,24,1
    r,7,-90,90,g,24,1
    w,359.71,0.13,0,g,24,1
    """
  with_example(() => {
    expect forecast_for(survey, candidates, layout: layout, format: "--json")
      == `,"forecast":{"night":"2026-03-01","offered":4,"set_aside":0,"picks":[`
        + `{"id":"q","filter":"g","finishes":142,"meets":142,"helps":142},`
        + `{"id":"p","filter":"g","finishes":87,"meets":87,"helps":87},`
        + `{"id":"w","filter":"g","finishes":38,"meets":38,"helps":38},`
        + `{"id":"r","filter":"g","finishes":18,"meets":18,"helps":18}],"finished":285}}`
        + "\n"
  })
}

test "there's a forecast even with no picks, or no candidates" with scenarios {
  survey = circle.replace("1.5}", `1.5, "min_exposure_depth": 23}`)
  logged = "1,1,2026-02-01T03:00:00Z,7.03,0,0,g,accepted,24.5,1"
  unhelpful = """
    Filter,ID,RA,Dec,Rotation,DEPTH,Seeing,airmass
    g,blurred,10,0,0,25,1.51,1.2
    g,blank,10,0,0,25,,1.2
    g,faint,10,0,0,22.999,1,1.2
    G,other,10,0,0,25,1,1.2
    g,done,7.03,0,0,23,1.5,1.2
    """
  (candidates, offered, set_aside) = each((unhelpful, 5, 4), (candidates_header, 0, 0))
  with_example(() => {
    expect forecast_for(survey, candidates, logged) == """

      Picks for the night of 2026-03-01: 0 of {offered} offered, {set_aside} set aside
      Forecast:  6.61 deg² of 12.43 deg² (53.1%)

      """
  })
}

test "a candidate's id can't be repeated, even by one that would be set aside" with scenarios {
  with_example(() => {
    write_file("candidates.csv", candidates_header + "field7,10,0,0,g,24,1\nfield7,11,0,0,z,24,1")
    expect run_command("{survey_and_camera} {planning} --picks 5 log.csv")
      == refused("candidates.csv: two candidates have the id field7, on line 3")
  })
}

test "a night before the first season is refused" with scenarios {
  command = "{survey_and_camera} --candidates candidates.csv --picks 1 log.csv --night"
  with_example(() => {
    write_file("candidates.csv", candidates_header)
    expect run_command("{command} 2025-07-31")
      == refused("the night of 2025-07-31 is before the first season")
    expect run_command("{command} {each("2025-08-01", "9999-12-31")}").exit_code == 0
  })
}

test "planning needs all three of its options, with a real date and a count from 1" with scenarios {
  options = each(
    "--candidates candidates.csv",
    "--night 2026-03-01",
    "--picks 5",
    "--candidates candidates.csv --night 2026-03-01",
    "--candidates candidates.csv --picks 5",
    "--night 2026-03-01 --picks 5",
    "--candidates candidates.csv --night 2026-02-29 --picks 5",
    "--candidates candidates.csv --night 2026-03-01T00:00:00Z --picks 5",
    "--candidates candidates.csv --night 2026-03-01 --picks 0",
    "--candidates candidates.csv --night 2026-03-01 --picks -1",
    "--candidates candidates.csv --night 2026-03-01 --picks 1.5",
  )
  with_example(() => {
    write_file("candidates.csv", candidates_header)
    found = run_command("{survey_and_camera} {options} log.csv")
    expect (found.exit_code, found.stdout) == (2, "")
  })
}

// A circle of 241 cells, and a sensor that covers it.
fn small_circle_in(filters: Str) -> Text {
  survey_of(filters, [(10.0, 0.0, 0.5)]).replace("10 0", "F").replace("256", "1024")
}

const small_sensor = camera_header + "0,0,2,2,live,\n"

test "depth breaks only a tie, to 0.001, in any filter and with no limit" with scenarios {
  survey = small_circle_in(
    `{"name": "g", "depth": 26, "nights": 1}, {"name": "r", "depth": 26, "nights": 1}`
  )
  candidates = candidates_header + """
    a,10,0,0,g,23,1
    c,10,0,0,g,23.5004,1
    b,10,0,0,g,23.5,1
    d,10,0,0,r,24,1
    e,11,0,0,g,25,1
    """
  with_example(() => {
    expect forecast_for(survey, candidates, layout: small_sensor, picks: 4) == """

      Picks for the night of 2026-03-01: 4 of 5 offered, 0 set aside
      1. d in r: finishes 0.000 deg², meets 0.000 deg², helps 0.790 deg²
      2. b in g: finishes 0.000 deg², meets 0.000 deg², helps 0.790 deg²
      3. c in g: finishes 0.000 deg², meets 0.000 deg², helps 0.790 deg²
      4. a in g: finishes 0.000 deg², meets 0.000 deg², helps 0.790 deg²
      Forecast:  0.000 deg² of 0.790 deg² (0.0%)

      """
  })
}

test "an option that's given twice is a bad command line, even with the same value" with scenarios {
  (name, again) = each(
    ("--candidates", "--candidates more.csv"),
    ("--candidates", "--candidates=candidates.csv"),
    ("--survey", "--survey survey.json"),
    ("--camera", "--camera camera.csv"),
    ("--night", "--night 2026-03-02"),
    ("--picks", "--picks 3"),
    ("--json", "--json"),
  )
  with_example(() => {
    write_file("candidates.csv", candidates_header + "a,10,0,0,g,25,1\n")
    write_file("more.csv", candidates_header + "b,10,0,0,g,23,1\n")
    found = run_command("{survey_and_camera} --json {planning} --picks 3 log.csv {again}")
    expect (found.exit_code, found.stdout) == (2, "")
    expect found.stderr.contains("{name} was given twice")
  })
}

test "a log that's named like an option doesn't repeat it" with scenarios {
  with_example(() => {
    write_file("--json", log_text)
    found = run_command("{survey_and_camera} --json -- --json")
    expect found.exit_code == 0 and found == run_command("{survey_and_camera} --json log.csv")
  })
}
