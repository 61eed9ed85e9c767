// Runs the real main on a simulated machine. The tests here use the files in example/, to try the
// output, the exit codes and the command line. end_to_end/ has a file for each other topic.
import server/scenarios { CommandResult, run_command, start_command, write_file }
import ./end_to_end/runner { planning }
import ./helpers { candidates_header }

const survey_text: Str = embed "../example/survey.json"
const camera_text: Str = embed "../example/camera.csv"
const log_text: Str = embed "../example/exposures.csv"
const report_text: Str = embed "../example/report.txt"

pub const survey_and_camera = "--survey survey.json --camera camera.csv"

// Runs the scene on a new machine that has just these files, each given by its name and its text.
pub fn with_files(files: [(Text, Text)], scene: fn()) {
  on_disk = files.map(((name, text)) => (name[..], text.bytes))
  scenarios.run(main, autostart: false, files: on_disk, scene)
}

fn with_example(scene: fn()) {
  with_files(
    [("survey.json", survey_text), ("camera.csv", camera_text), ("log.csv", log_text)],
    scene,
  )
}

test "the example's report" with scenarios {
  with_example(() => {
    expect run_command("{survey_and_camera} log.csv") == CommandResult { stdout: report_text }
  })
}

test "a log that's given twice changes only the number of copies" with scenarios {
  with_example(() => {
    expect run_command("{survey_and_camera} log.csv log.csv")
      == CommandResult { stdout: report_text.replace("1 extra", "19 extra") }
  })
}

test "the rows may be spread over any number of logs, in any order" with scenarios {
  with_example(() => {
    lines = log_text.lines()
    var names = ""
    for at in reverse 1..lines.size {
      write_file("{at}.csv", "{lines[0]}\n{lines[at]}\n")
      names.add(" {at}.csv")
    }

    expect run_command("{survey_and_camera}{names}") == CommandResult { stdout: report_text }
  })
}

test "the report as JSON" with scenarios {
  with_example(() => {
    found = json.decode_strict<Summary>(run_command("{survey_and_camera} --json log.csv").stdout)
    expect report.render(found) == report_text
  })
}

test "bad input gives a reason and no report" with scenarios {
  with_example(() => {
    write_file("bad.csv", log_text.replace("359.7", "400"))
    expect run_command("{survey_and_camera} log.csv bad.csv") == CommandResult {
      exit_code: 1,
      stderr: "skydepth: bad.csv: ra: must be from 0 to 360 degrees, on line 5\n",
    }

    expect run_command("{survey_and_camera} missing.csv")
      == CommandResult { exit_code: 1, stderr: "skydepth: missing.csv: no such file or folder\n" }
    expect run_command(survey_and_camera).exit_code == 2
  })
}

test "a reader that goes away ends the tool with 141" with scenarios {
  with_example(() => {
    process = start_command("{survey_and_camera} log.csv")
    process.close_output()
    expect process.wait_for_exit(1m) == 141
  })
}

test "planning needs all three of its options, with a real date and a count from 1" with scenarios {
  options = each(
    "--candidates candidates.csv",
    "--night 2026-03-01",
    "--picks 5",
    "--candidates candidates.csv --night 2026-03-01",
    "--candidates candidates.csv --picks 5",
    "--night 2026-03-01 --picks 5",
    "--candidates candidates.csv --night 2026-02-29 --picks 5",
    "--candidates candidates.csv --night 2026-03-01T00:00:00Z --picks 5",
    "--candidates candidates.csv --night 2026-03-01 --picks 0",
    "--candidates candidates.csv --night 2026-03-01 --picks -1",
    "--candidates candidates.csv --night 2026-03-01 --picks 1.5",
  )
  with_example(() => {
    write_file("candidates.csv", candidates_header)
    found = run_command("{survey_and_camera} {options} log.csv")
    expect (found.exit_code, found.stdout) == (2, "")
  })
}

test "an option that's given twice is a bad command line, even with the same value" with scenarios {
  (name, again) = each(
    ("--candidates", "--candidates more.csv"),
    ("--candidates", "--candidates=candidates.csv"),
    ("--survey", "--survey survey.json"),
    ("--camera", "--camera camera.csv"),
    ("--night", "--night 2026-03-02"),
    ("--picks", "--picks 3"),
    ("--json", "--json"),
  )
  with_example(() => {
    write_file("candidates.csv", candidates_header + "a,10,0,0,g,25,1\n")
    write_file("more.csv", candidates_header + "b,10,0,0,g,23,1\n")
    found = run_command("{survey_and_camera} --json {planning(picks: 3)} log.csv {again}")
    expect (found.exit_code, found.stdout) == (2, "")
    expect found.stderr.contains("{name} was given twice")
  })
}

test "a flag that's given twice is refused with no plan too" with scenarios {
  with_example(() => {
    found = run_command("{survey_and_camera} --json --json log.csv")
    expect (found.exit_code, found.stdout) == (2, "")
    expect found.stderr.contains("--json was given twice")
  })
}

test "a log that's named like an option doesn't repeat it" with scenarios {
  with_example(() => {
    write_file("--json", log_text)
    found = run_command("{survey_and_camera} --json -- --json")
    expect found.exit_code == 0 and found == run_command("{survey_and_camera} --json log.csv")
  })
}
