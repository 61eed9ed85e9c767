// Runs the command on a test's own files.
import json
import server/scenarios { CommandResult, run_command }
import ../helpers { log_header }
import ../main { survey_and_camera, with_files }
import ./samples { Survey }

pub data Inputs {
  survey: Survey,                   // survey.json
  camera: Text,                     // camera.csv
  logs: List<Text> = [log_header],  // log1.csv, log2.csv and so on
  candidates: Text = "",            // candidates.csv, which is read only for a plan
}

pub fn Inputs.run(self, options: Str = "") -> CommandResult {
  logs = List.filled_by(@logs.size, at => ("log{at + 1}.csv", @logs[at]))
  others: List<(Text, Text)> = [
    ("survey.json", json.encode(@survey)),
    ("camera.csv", @camera),
    ("candidates.csv", @candidates),
  ]

  var found = CommandResult {}
  with_files(others + logs, () => {
    found = run_command("{survey_and_camera} {options} {logs.map(((name, _)) => name).join(" ")}")
  })

  found
}

pub fn planning(picks: Int = 5, night: Str = "2026-03-01") -> Text {
  "--candidates candidates.csv --night {night} --picks {picks}"
}

// What planning the night of 2026-03-01 adds to the report, which must be otherwise unchanged.
pub fn Inputs.forecast(self, picks: Int = 5, format: Str = "") -> Text {
  without = @run(format).stdout
  found = @run("{format} {planning(picks)}")
  expect (found.exit_code, found.stderr) == (0, "")

  // In JSON, the forecast comes before the report's closing brace.
  found.stdout.strip_prefix(without.trim_suffix("}\n")) else panic("the report changed")
}

pub fn refused(message: Str) -> CommandResult {
  CommandResult { exit_code: 1, stderr: "skydepth: {message}\n" }
}
