// skydepth --survey FILE --camera FILE [--json] EXPOSURES...
import cli
import io
import json
import system
import ./camera
import ./exposures { Exposures }
import ./input { Invalid }
import ./plan
import ./report
import ./summary { Summary }

// Reports how much of a sky survey has reached its required depth in every filter, and ranks the
// regions that still fall short.
data Options {
  survey: cli.File,  // the filters, seasons and promised regions, as JSON
  camera: cli.File,  // the sensors' layout, as CSV
  json: Bool,        // print the report as JSON
  logs: Logs,        // the exposure logs, as CSV
}

type Logs = List<cli.File> where it.size > 0

Options is cli.Cli { logs as "EXPOSURES" }

// Passes a file's text to `parse`, and puts the file's name in any failure.
fn load<T: Owned>(file: cli.File, parse: fn(Str) -> T fails Invalid) -> T {
  text = io.read_text(file.path()) catch e { fail Invalid { message: "{e.unquoted()}" } }
  parse(text) catch e { fail Invalid { message: "{file.text()}: {e.message}" } }
}

fn summarize_files(options: Options) -> Summary {
  promised = load(options.survey, plan.parse)
  layout = load(options.camera, camera.parse)
  var logged = Exposures.new()
  for log in options.logs { load(log, text => logged.add_log(text, promised.filters)) }
  summary.summarize(promised, layout, logged)
}

fn main() -> u8 {
  options = cli.read<Options>("skydepth") catch e { return cli.report(e) }
  found = summarize_files(options) catch e {
    return io.report(1, "skydepth: {system.unquoted_line(e.message)}")
  }

  output = if options.json { "{json.encode(found)}\n" } else { report.render(found) }
  io.with_stdout(add => add(output)) catch e {
    return io.report(3, "skydepth: the output is incomplete: {e}")
  }

  0
}
