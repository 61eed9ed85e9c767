// What the tests of several modules share.
import random
import ./depth { Weight }
import ./exposures { Exposures }
import ./grid { Tile }
import ./input { Invalid }
import ./nights { Night }
import ./plan { Filter, Plan }
import ./pointing { Pointing }
import ./stacking { Frame }

pub const log_header = "id,version,time,ra,dec,rotation,filter,status,depth,seeing\n"
pub const unversioned_log_header = log_header.replace("version,", "")
pub const candidates_header = "id,ra,dec,rotation,filter,depth,seeing\n"

// The message with which a reader refuses its input.
pub fn refusal<T>(parse: fn() -> T fails Invalid) -> Text {
  _ = parse() catch e { return e.message }
  "it was accepted"
}

pub fn read_logs(logs: [Text], filters: [Filter] = []) -> Exposures {
  var logged = Exposures.new()
  for log in logs { logged.add_log(log, filters) }
  logged
}

pub fn read_survey(survey: Str, logs: [Text]) -> (Plan, Exposures) {
  promised = plan.parse(survey)
  logged = read_logs(logs, promised.filters)
  (promised, logged)
}

// A frame that points at the equator.
pub fn frame(night: Night, weight: Weight, ra: F64 = 0.0) -> Frame {
  Frame { axes: Pointing.from_degrees(ra, 0.0, 0.0).axes(), night, weight }
}

// A number below `count`, which is often the first or the last.
pub fn often_an_end(edit rng: random.Rng, count: Int) -> Int {
  [0, count - 1, rng.below(count)][rng.below(3)]
}

// Many of these touch a face's edge or corner, where the poles and right ascension 0 are.
pub fn random_tile(edit rng: random.Rng, nside: Int) -> Tile {
  (x, y) = (often_an_end(edit rng, nside), often_an_end(edit rng, nside))
  Tile { nside, face: rng.below(12), x, y }
}
