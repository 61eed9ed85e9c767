// These tests run the real main on a simulated machine.
import server/scenarios { CommandResult, run_command, start_command, write_file }

const survey_text: Str = embed "../example/survey.json"
const camera_text: Str = embed "../example/camera.csv"
const log_text: Str = embed "../example/exposures.csv"
const report_text: Str = embed "../example/report.txt"

const inputs = "--survey survey.json --camera camera.csv"

fn with_example(scene: fn()) {
  files = [("survey.json", survey_text), ("camera.csv", camera_text), ("log.csv", log_text)]
  scenarios.run(main, autostart: false, files: files.map(x => (x.0, x.1.bytes)), scene)
}

test "the example's report" with scenarios {
  with_example(() => {
    expect run_command("{inputs} log.csv") == CommandResult { stdout: report_text }
  })
}

test "a log that's given twice changes only the number of copies" with scenarios {
  with_example(() => {
    expect run_command("{inputs} log.csv log.csv")
      == CommandResult { stdout: report_text.replace("1 extra", "19 extra") }
  })
}

test "the report as JSON" with scenarios {
  with_example(() => {
    found = json.decode_strict<Summary>(run_command("{inputs} --json log.csv").stdout)
    expect report.render(found) == report_text
  })
}

test "bad input gives a reason and no report" with scenarios {
  with_example(() => {
    write_file("bad.csv", log_text.replace("359.7", "400"))
    expect run_command("{inputs} log.csv bad.csv") == CommandResult {
      exit_code: 1,
      stderr: "skydepth: bad.csv: ra: must be from 0 to 360 degrees, on line 5\n",
    }

    expect run_command("{inputs} missing.csv")
      == CommandResult { exit_code: 1, stderr: "skydepth: missing.csv: no such file or folder\n" }
    expect run_command(inputs).exit_code == 2
  })
}

test "a reader that goes away ends the tool with 141" with scenarios {
  with_example(() => {
    process = start_command("{inputs} log.csv")
    process.close_output()
    expect process.wait_for_exit(1m) == 141
  })
}

test "the rows may be spread over any number of logs, in any order" with scenarios {
  with_example(() => {
    lines = log_text.lines()
    var names = ""
    for at in reverse 1..lines.size {
      write_file("{at}.csv", "{lines[0]}\n{lines[at]}\n")
      names.add(" {at}.csv")
    }

    expect run_command("{inputs}{names}") == CommandResult { stdout: report_text }
  })
}

// A circle of 237 cells, which needs g to 24.3.
const circle = `
  {"name": "S", "nside": 256, "longitude": 0,
   "filters": [{"name": "g", "depth": 24.3, "nights": 1, "max_seeing": 1.5}],
   "seasons": [{"name": "A", "starts": "2026-01-01"}],
   "regions": [{"name": "F", "shapes": [{"type": "circle", "ra": 10, "dec": 0, "radius": 2}]}]}
  `

const camera_header = "x,y,width,height,status,dead_since\n"
const one_sensor = camera_header + "0,0,6,6,live,\n"
const log_header = "id,version,time,ra,dec,rotation,filter,status,depth,seeing\n"

// The logs are named log1.csv, log2.csv and so on.
fn run_on(survey: Str, layout: Str, logs: [Text]) -> CommandResult {
  write_file("survey.json", survey)
  write_file("camera.csv", layout)
  var names = ""
  for at, log in logs {
    write_file("log{at + 1}.csv", log)
    names.add(" log{at + 1}.csv")
  }

  run_command("{inputs}{names}")
}

fn refused(message: Str) -> CommandResult {
  CommandResult { exit_code: 1, stderr: "skydepth: {message}\n" }
}

const renamed_copy = "exposures 101 and 101_v2 have the same time and filter, but copies of an "
  + "exposure must share one id"

test "a copy under a new id is refused, and not counted twice" with scenarios {
  log = log_header + """
    101,1,2026-02-01T03:00:00Z,10,0,0,g,accepted,24,1
    101_v2,2,2026-02-01T03:00:00Z,10,0,0,g,accepted,24,1
    """
  with_example(() => {
    expect run_on(circle, one_sensor, [log]) == refused("log1.csv: {renamed_copy}, on line 3")
  })
}

test "a renamed copy is refused whatever its log, zone, pointing and status" with scenarios {
  first = log_header + "101,1,2026-02-01T03:00:00Z,10,0,0,g,accepted,24.5,1\n"
  second = log_header + "101_v2,2,2026-01-31T23:00:00-04:00,10.0002,0,0,g,rejected,,\n"
  with_example(() => {
    expect run_on(circle, one_sensor, [first, second])
      == refused("log2.csv: {renamed_copy}, on line 2")
  })
}

const finished_circle = """
  S
  Finished:  12.43 deg² of 12.43 deg² (100.0%)
  Cells:     237 of 237, at HEALPix nside 256
  Exposures: 1 counted, 0 rejected or below the cuts
  Copies:    1 extra, not counted again

  Filter   Depth  Nights  Meets both   Share
  g       24.300       1  12.43 deg²  100.0%

  Season  Exposures  Newly finished    Finished   Share
  A               1      12.43 deg²  12.43 deg²  100.0%

  Every region is finished.

  """

const deep_row = "101,1,2026-02-01T03:00:00Z,10,0,0,g,accepted,24.5,1"

test "a column is read whatever the case of its name" with scenarios {
  layout = "{each("x,y,width,height,status", "X,Y,Width,Height,Status")},Dead_Since\n"
    + "0,0,6,6,dead,2026-06-01\n"
  log = """
    {each("id,Version,time,ra,dec", "ID,Version,time,RA,Dec")},rotation,filter,status,depth,Seeing,b,B
    101,1,2026-02-01T03:00:00Z,10,0,0,g,rejected,,,1,2
    101,2,2026-02-01T03:00:00Z,10,0,0,g,accepted,24.5,1,1,2
    """
  with_example(() => {
    expect run_on(circle, layout, [log]) == CommandResult { stdout: finished_circle }
  })
}

test "two names for one column are refused" with scenarios {
  log = log_header.replace("\n", ",DEPTH\n") + "{deep_row},22\n"
  with_example(() => {
    expect run_on(circle, one_sensor, [log])
      == refused("log1.csv: the header has two columns named depth")
  })
}

test "a log with no seeing column is refused where the survey cuts on seeing" with scenarios {
  log = log_header.replace("seeing", "fwhm") + deep_row
  with_example(() => {
    expect run_on(circle, one_sensor, [log]) == refused(
      "log1.csv: the header has no column named seeing, which filter g's max_seeing needs, on line 2"
    )
  })
}

fn circle_with_r() -> Text {
  circle.replace("1.5}", `1.5}, {"name": "r", "depth": 24, "nights": 1}`)
}

test "a seeing may be blank, or its column left out where no cut needs it" with scenarios {
  first = log_header + """
    101,1,2026-02-01T03:00:00Z,10,0,0,g,accepted,24,1
    102,1,2026-02-01T03:00:01Z,10,0,0,g,accepted,24,1
    104,1,2026-02-02T03:00:00Z,10,0,0,g,accepted,24,
    """
  second = """
    id,time,ra,dec,rotation,filter,status,depth
    103,2026-02-01T03:00:00Z,10,0,0,r,accepted,24
    105,2026-02-03T03:00:00Z,10,0,0,g,rejected,
    """
  stdout = """
    S
    Finished:  12.43 deg² of 12.43 deg² (100.0%)
    Cells:     237 of 237, at HEALPix nside 256
    Exposures: 3 counted, 2 rejected or below the cuts
    Copies:    0 extra, not counted again

    Filter   Depth  Nights  Meets both   Share
    g       24.300       1  12.43 deg²  100.0%
    r       24.000       1  12.43 deg²  100.0%

    Season  Exposures  Newly finished    Finished   Share
    A               3      12.43 deg²  12.43 deg²  100.0%

    Every region is finished.

    """
  with_example(() => {
    expect run_on(circle_with_r(), one_sensor, [first, second]) == CommandResult { stdout }
  })
}

test "a mask lies across a gap, from the noon that starts its night" with scenarios {
  layout = camera_header + """
    -1.6,0,2.8,6,live,
    1.6,0,2.8,6,live,
    0,0,2,2,mask,2026-06-01
    """
  log = log_header + """
    101,1,2026-06-01T11:59:59Z,10,0,0,g,accepted,24.5,1
    102,1,2026-06-01T12:00:00Z,10,0,0,r,accepted,24.5,1
    """
  stdout = """
    S
    Finished:  7.55 deg² of 12.43 deg² (60.7%)
    Cells:     144 of 237, at HEALPix nside 256
    Exposures: 2 counted, 0 rejected or below the cuts
    Copies:    0 extra, not counted again

    Filter   Depth  Nights  Meets both  Share
    g       24.300       1  10.28 deg²  82.7%
    r       24.000       1   7.55 deg²  60.7%

    Season  Exposures  Newly finished   Finished  Share
    A               2       7.55 deg²  7.55 deg²  60.7%

    Unfinished regions, with the most area left first
    1. F: 4.88 deg² left of 12.43 deg² (60.7% finished)
       g falls short on 2.15 deg²
         2.15 deg² has no usable exposure
       r falls short on 4.88 deg²
         4.88 deg² has no usable exposure

    """
  with_example(() => {
    expect run_on(circle_with_r(), layout, [log]) == CommandResult { stdout }
  })
}

const dying_pair = camera_header + "-1.6,0,2.8,6,dead,2026-09-01\n1.6,0,2.8,6,dead,2026-09-01\n"

test "a mask over the whole camera fills no gap before its date" with scenarios {
  log = log_header + deep_row
  with_example(() => {
    unmasked = run_on(circle, dying_pair, [log])
    expect unmasked.stdout.contains("196 of 237")
    expect run_on(circle, dying_pair + "0,0,6,6,mask,2026-06-01\n", [log]) == unmasked
  })
}

test "a mask with no date always blocks, and may overlap another" with scenarios {
  layout = dying_pair + "0,0,6,6,mask,2026-06-01\n0,2,8,2,mask,\n"
  stdout = """
    S
    Finished:  8.39 deg² of 12.43 deg² (67.5%)
    Cells:     160 of 237, at HEALPix nside 256
    Exposures: 1 counted, 0 rejected or below the cuts
    Copies:    0 extra, not counted again

    Filter   Depth  Nights  Meets both  Share
    g       24.300       1   8.39 deg²  67.5%

    Season  Exposures  Newly finished   Finished  Share
    A               1       8.39 deg²  8.39 deg²  67.5%

    Unfinished regions, with the most area left first
    1. F: 4.04 deg² left of 12.43 deg² (67.5% finished)
       g falls short on 4.04 deg²
         4.04 deg² has no usable exposure

    """
  with_example(() => {
    expect run_on(circle, layout, [log_header + deep_row]) == CommandResult { stdout }
  })
}
