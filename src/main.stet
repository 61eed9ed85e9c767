// skydepth --survey FILE --camera FILE [--json] [--candidates FILE --night DATE --picks N]
//   EXPOSURES...
import cli
import io
import json
import system
import time
import ./camera
import ./exposures { Exposures }
import ./forecast { Request }
import ./input { Invalid }
import ./nights
import ./plan { Plan }
import ./report
import ./summary { Summary }

// Reports how much of a sky survey has reached its required depth in every filter, and ranks the
// regions that still fall short. Given candidates, it also picks what to observe on a night.
data Options {
  survey: cli.File,       // the filters, seasons and promised regions, as JSON
  camera: cli.File,       // the sensors' layout, as CSV
  json: Bool,             // print the report as JSON
  candidates: cli.File?,  // the exposures that could be taken, as CSV
  night: time.Date?,      // the day on which the night to plan starts
  picks: PickCount?,      // the most candidates to pick
  logs: Logs,             // the exposure logs, as CSV
}
  where (candidates is none) == (night is none) and (night is none) == (picks is none),
    "--candidates, --night and --picks must be given together"

type PickCount = Int where it >= 1
type Logs = List<cli.File> where it.size > 0

Options is cli.Cli {
  night as "--night DATE", picks as "--picks N", logs as "EXPOSURES"
}

fn read_options() -> Options {
  options = cli.read<Options>("skydepth", reject_repeats: true)

  // That lets a flag be repeated. Whatever follows `--` is a log's name.
  args = Env.args()
  option_count = args.find_where(arg => arg == "--") else args.size
  if args[..option_count].count(arg => arg == "--json") > 1 {
    fail cli.invalid("skydepth", "--json was given twice")
  }

  options
}

// Passes a file's text to `parse`, and puts the file's name in any failure.
fn load<T: Owned>(file: cli.File, parse: fn(Str) -> T fails Invalid) -> T {
  text = io.read_text(file.path()) catch e { fail Invalid { message: "{e.unquoted()}" } }
  parse(text) catch e { fail Invalid { message: "{file.text()}: {e.message}" } }
}

fn load_request(options: Options, promised: Plan) -> Request? {
  (file, night, picks) = (try options.candidates, try options.night, try options.picks)
  if promised.season_of(nights.starting_on(night)) is none {
    fail Invalid { message: "the night of {night} is before the first season" }
  }

  load(file, text => forecast.parse_request(text, promised, night, picks))
}

fn summarize_files(options: Options) -> Summary {
  promised = load(options.survey, plan.parse)
  layout = load(options.camera, camera.parse)
  request = load_request(options, promised)
  var logged = Exposures.new()
  for log in options.logs { load(log, text => logged.add_log(text, promised.filters)) }
  summary.summarize(promised, layout, logged, request)
}

fn main() -> u8 {
  options = read_options() catch e { return cli.report(e) }
  found = summarize_files(options) catch e {
    return io.report(1, "skydepth: {system.unquoted_line(e.message)}")
  }

  output = if options.json { "{json.encode(found)}\n" } else { report.render(found) }
  io.with_stdout(add => add(output)) catch e {
    return io.report(3, "skydepth: the output is incomplete: {e}")
  }

  0
}
