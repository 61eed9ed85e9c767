// The exposure logs, with the rows that are copies of one exposure gathered together, and the
// candidates, which are exposures that could still be taken.
import csv
import time
import ./copies { Processing, Quality, Seeing }
import ./depth { Magnitude }
import ./input { Invalid }
import ./plan { Filter }
import ./pointing { Pointing }
import ./sky

// What the telescope did, which reprocessing can't change.
pub data Observation { time: Moment, filter: Text, pointing: Pointing }

pub data Exposure { observation: Observation, copies: List<Processing> }

// A filter and an instant, which no more than one exposure can have.
data Slot { filter: Text, time: Moment }

fn Observation.slot(self) -> Slot { Slot { filter: @filter, time: @time } }

pub type Exposures { pub readonly by_id: Map<Text, Exposure>, id_by_slot: Map<Slot, Text> }
  // One camera can't take two exposures in one filter at once.
  claim every id, one in @by_id {
    every other_id, other in @by_id {
      id == other_id
        or one.observation.filter != other.observation.filter
        or one.observation.time != other.observation.time
    }
  }
  claim every id, exposure in @by_id { @id_by_slot.get(exposure.observation.slot()) == id }
  claim every slot, id in @id_by_slot { @by_id.get(id)?.observation.slot() == slot }

pub fn Exposures.new() -> Exposures { Exposures { by_id: Map(), id_by_slot: Map() } }

pub fn Exposures.add(edit self, id: Str, observation: Observation, processing: Processing) {
  // A row is refused only if it would move its own exposure, or has another's filter and instant.
  claim fails == any had_id, had in old @by_id {
    if had_id == id {
      had.observation != observation
    } else {
      had.observation.filter == observation.filter and had.observation.time == observation.time
    }
  }

  // A copy joins its exposure, and leaves every other exposure alone.
  claim if succeeds {
    @by_id.get(id) is some(now)
      and now.observation == observation
      and now.copies == ((old @by_id).get(id)?.copies else []) + [processing]
  }

  claim every other: Text {
    other == id or identical(@by_id.get(other), (old @by_id).get(other))
  }

  slot = observation.slot()
  if @id_by_slot.get(slot) is some(taken_by) and taken_by != id {
    fail Invalid {
      message: "exposures {taken_by} and {id} have the same time and filter, but copies of an "
        + "exposure must share one id",
    }
  }

  edit exposure = @by_id.get_or_insert(id, Exposure { observation, copies: [] })
  if exposure.observation != observation {
    fail Invalid { message: "copies of exposure {id} differ in time, filter, pointing or rotation" }
  }

  exposure.copies.push(processing)
  @id_by_slot[slot] = id
}

// Adds the rows of one log, which is CSV. It needs a seeing column only if one of `filters` would
// cut its rows on seeing.
pub fn Exposures.add_log(edit self, text: Str, filters: [Filter]) {
  needing_seeing = names_needing_seeing(filters)
  input.each_row<Row>(text, ["version", "seeing"], (row, missing) => {
    row.check_columns(missing, needing_seeing)
    @add(row.id, row.observation(), row.processing(missing))
  })
}

// Reads the candidates, which are CSV, as the exposures that they'd be if they were taken at
// `moment` and accepted. They're keyed by id.
pub fn parse_candidates(text: Str, filters: [Filter], moment: Moment) -> Map<Text, Exposure> {
  needing_seeing = names_needing_seeing(filters)
  var by_id = Map<Text, Exposure>()
  input.each_row<CandidateRow>(text, ["seeing"], (candidate, missing) => {
    row = candidate.accepted_at(moment)
    row.check_columns(missing, needing_seeing)
    if by_id.has(row.id) {
      fail Invalid { message: "two candidates have the id {row.id}" }
    }

    by_id[row.id] = Exposure { observation: row.observation(), copies: [row.processing(missing)] }
  })

  by_id
}

fn names_needing_seeing(filters: [Filter]) -> Set<Text> {
  Set.of(filters.filter(one => one.max_seeing is not none).map(one => one.name))
}

type Label = Text where not it.is_empty(), "can't be blank"
type Rotation = F64 where -360.0 <= it <= 360.0, "must be from -360 to 360 degrees"
type Status = accepted | rejected

data Row {
  id: Label,
  version: Int = copies.default_version,
  time: time.Timestamp,
  ra: sky.RightAscension,
  dec: sky.Declination,
  rotation: Rotation,
  filter: Label,
  status: Status,
  depth: F64?,
  seeing: F64?,
}

Row is csv.Csv

fn Row.check_columns(self, missing: [Str], needing_seeing: Set<Text>) {
  if missing.has("seeing") and @status is :accepted and needing_seeing.has(@filter) {
    fail Invalid {
      message: "the header has no column named seeing, which filter {@filter}'s max_seeing needs",
    }
  }
}

fn Row.observation(self) -> Observation {
  Observation {
    time: @time.moment(),
    filter: @filter,
    pointing: Pointing.from_degrees(@ra, @dec, @rotation),
  }
}

fn Row.processing(self, missing: [Str]) -> Processing {
  // Failed processing often leaves nonsense for the depth and the seeing, which nothing will use.
  if @status is :rejected {
    return :rejected(if missing.has("version") { none } else { @version })
  }

  magnitude = @depth else fail Invalid { message: "an accepted exposure needs a depth" }
  checked = Magnitude.of(magnitude)
    else fail Invalid { message: "depth: must be a magnitude from 5 to 35" }
  seeing = if @seeing is some(given) { Seeing.of(given) } else { none }
  if @seeing is not none and seeing is none {
    fail Invalid { message: "seeing: must be above 0 arcseconds" }
  }

  :accepted(@version, Quality { depth: depth.millimag(checked), seeing })
}

data CandidateRow {
  id: Label,
  ra: sky.RightAscension,
  dec: sky.Declination,
  rotation: Rotation,
  filter: Label,
  depth: F64?,
  seeing: F64?,
}

CandidateRow is csv.Csv

fn CandidateRow.accepted_at(self, moment: Moment) -> Row {
  Row {
    id: @id,
    time: time.Timestamp.of(moment),
    ra: @ra,
    dec: @dec,
    rotation: @rotation,
    filter: @filter,
    status: :accepted,
    depth: @depth,
    seeing: @seeing,
  }
}
