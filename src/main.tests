// These tests run the real main on a simulated machine.
import server/scenarios { CommandResult, run_command, start_command, write_file }

const survey_text: Str = embed "../example/survey.json"
const camera_text: Str = embed "../example/camera.csv"
const log_text: Str = embed "../example/exposures.csv"
const report_text: Str = embed "../example/report.txt"

const inputs = "--survey survey.json --camera camera.csv"

fn with_example(scene: fn()) {
  files = [("survey.json", survey_text), ("camera.csv", camera_text), ("log.csv", log_text)]
  scenarios.run(main, autostart: false, files: files.map(x => (x.0, x.1.bytes)), scene)
}

test "the example's report" with scenarios {
  with_example(() => {
    expect run_command("{inputs} log.csv") == CommandResult { stdout: report_text }
  })
}

test "a log that's given twice changes only the number of copies" with scenarios {
  with_example(() => {
    expect run_command("{inputs} log.csv log.csv")
      == CommandResult { stdout: report_text.replace("1 extra", "19 extra") }
  })
}

test "the report as JSON" with scenarios {
  with_example(() => {
    found = json.decode_strict<Summary>(run_command("{inputs} --json log.csv").stdout)
    expect report.render(found) == report_text
  })
}

test "bad input gives a reason and no report" with scenarios {
  with_example(() => {
    write_file("bad.csv", log_text.replace("359.7", "400"))
    expect run_command("{inputs} log.csv bad.csv") == CommandResult {
      exit_code: 1,
      stderr: "skydepth: bad.csv: ra: must be from 0 to 360 degrees, on line 5\n",
    }

    expect run_command("{inputs} missing.csv")
      == CommandResult { exit_code: 1, stderr: "skydepth: missing.csv: no such file or folder\n" }
    expect run_command(inputs).exit_code == 2
  })
}

test "a reader that goes away ends the tool with 141" with scenarios {
  with_example(() => {
    process = start_command("{inputs} log.csv")
    process.close_output()
    expect process.wait_for_exit(1m) == 141
  })
}

test "the rows may be spread over any number of logs, in any order" with scenarios {
  with_example(() => {
    lines = log_text.lines()
    var names = ""
    for at in reverse 1..lines.size {
      write_file("{at}.csv", "{lines[0]}\n{lines[at]}\n")
      names.add(" {at}.csv")
    }

    expect run_command("{inputs}{names}") == CommandResult { stdout: report_text }
  })
}
