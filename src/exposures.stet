// The exposure logs, with the rows that are copies of one exposure gathered together, and the
// candidates, which are exposures that could still be taken.
import csv
import time
import ./copies { Processing, Quality, Seeing }
import ./depth { Magnitude }
import ./input { CsvFile, Invalid }
import ./plan { Filter }
import ./pointing { Pointing }
import ./sky

// What the telescope did, which reprocessing can't change.
pub data Observation { time: Moment, filter: Text, pointing: Pointing }

pub data Exposure { observation: Observation, copies: List<Processing> }

// A filter and an instant, which no more than one exposure can have.
data Slot { filter: Text, time: Moment }

fn Observation.slot(self) -> Slot { Slot { filter: @filter, time: @time } }

pub type Exposures { pub readonly by_id: Map<Text, Exposure>, id_by_slot: Map<Slot, Text> }
  // One camera can't take two exposures in one filter at once.
  claim every id, one in @by_id {
    every other_id, other in @by_id {
      id == other_id
        or one.observation.filter != other.observation.filter
        or one.observation.time != other.observation.time
    }
  }
  claim every id, exposure in @by_id { @id_by_slot.get(exposure.observation.slot()) == id }
  claim every slot, id in @id_by_slot { @by_id.get(id)?.observation.slot() == slot }

pub fn Exposures.new() -> Exposures { Exposures { by_id: Map(), id_by_slot: Map() } }

pub fn Exposures.add(edit self, id: Str, observation: Observation, processing: Processing) {
  // A row is refused only if it would move its own exposure, or has another's filter and instant.
  claim fails == any had_id, had in old @by_id {
    if had_id == id {
      had.observation != observation
    } else {
      had.observation.filter == observation.filter and had.observation.time == observation.time
    }
  }

  // A copy joins its exposure, and leaves every other exposure alone.
  claim if succeeds {
    @by_id.get(id) is some(now)
      and now.observation == observation
      and now.copies == ((old @by_id).get(id)?.copies else []) + [processing]
  }

  claim every other: Text {
    other == id or identical(@by_id.get(other), (old @by_id).get(other))
  }

  slot = observation.slot()
  if @id_by_slot.get(slot) is some(taken_by) and taken_by != id {
    fail Invalid {
      message: "exposures {taken_by} and {id} have the same time and filter, but copies of an "
        + "exposure must share one id",
    }
  }

  edit exposure = @by_id.get_or_insert(id, Exposure { observation, copies: [] })
  if exposure.observation != observation {
    fail Invalid { message: "copies of exposure {id} differ in time, filter, pointing or rotation" }
  }

  exposure.copies.push(processing)
  @id_by_slot[slot] = id
}

// Adds the rows of one log, which is CSV.
pub fn Exposures.add_log(edit self, text: Str, filters: [Filter]) {
  log = input.open_csv<Row>(text, optional_columns: ["version", "seeing"])
  has_versions = log.has_column("version")
  each_row_checking_seeing(log, filters, row => {
    @add(row.id, row.observation(), row.processing(has_versions))
  })
}

// Reads the candidates, which are CSV, as the exposures that they'd be if they were taken at
// `moment` and accepted. They're keyed by id.
pub fn parse_candidates(text: Str, filters: [Filter], moment: Moment) -> Map<Text, Exposure> {
  file = input.open_csv<CandidateRow>(text, optional_columns: ["seeing"])
  var by_id = Map<Text, Exposure>()
  each_row_checking_seeing(file, filters, candidate => {
    if by_id.has(candidate.id) {
      fail Invalid { message: "two candidates have the id {candidate.id}" }
    }

    row = candidate.accepted_at(moment)
    by_id[row.id] = Exposure { observation: row.observation(), copies: [row.accepted_copy()] }
  })

  by_id
}

// A row of a log, or of a file of candidates.
trait ExposureRow {
  accepted_filter(self) -> Str?  // This is none for a rejection.
}

// A file needs a seeing column only if one of `filters` would cut an accepted row on seeing.
fn each_row_checking_seeing<T: ExposureRow + csv.Csv + Owned>(
  file: CsvFile<T>,
  filters: [Filter],
  handle: fn(T) fails Invalid,
) {
  has_seeing = file.has_column("seeing")
  cut_on_seeing = Set.of(filters.filter(one => one.max_seeing is not none).map(one => one.name))
  file.each_row(row => {
    if not has_seeing and row.accepted_filter() is some(filter) and cut_on_seeing.has(filter) {
      fail Invalid {
        message: "the header has no column named seeing, which filter {filter}'s max_seeing needs",
      }
    }

    handle(row)
  })
}

type Label = Text where not it.is_empty(), "can't be blank"
type Rotation = F64 where -360.0 <= it <= 360.0, "must be from -360 to 360 degrees"
type Status = accepted | rejected

data Row {
  id: Label,
  version: Int = copies.default_version,
  time: time.Timestamp,
  ra: sky.RightAscension,
  dec: sky.Declination,
  rotation: Rotation,
  filter: Label,
  status: Status,
  depth: F64?,
  seeing: F64?,
}

Row is csv.Csv

Row is ExposureRow {
  fn accepted_filter(self) -> Str? {
    if @status is :accepted { @filter } else { none }
  }
}

fn Row.observation(self) -> Observation {
  Observation {
    time: @time.moment(),
    filter: @filter,
    pointing: Pointing.from_degrees(@ra, @dec, @rotation),
  }
}

// A rejection's depth and seeing aren't checked, since failed processing often leaves nonsense.
fn Row.processing(self, has_version: Bool) -> Processing {
  match @status {
    :accepted => @accepted_copy()
    :rejected => :rejected(if has_version { @version } else { none })
  }
}

fn Row.accepted_copy(self) -> Processing {
  magnitude = @depth else fail Invalid { message: "an accepted exposure needs a depth" }
  checked = Magnitude.of(magnitude)
    else fail Invalid { message: "depth: must be a magnitude from 5 to 35" }
  seeing = if @seeing is some(given) { Seeing.of(given) } else { none }
  if @seeing is not none and seeing is none {
    fail Invalid { message: "seeing: must be above 0 arcseconds" }
  }

  :accepted(@version, Quality { depth: depth.millimag(checked), seeing })
}

data CandidateRow {
  id: Label,
  ra: sky.RightAscension,
  dec: sky.Declination,
  rotation: Rotation,
  filter: Label,
  depth: F64?,
  seeing: F64?,
}

CandidateRow is csv.Csv

CandidateRow is ExposureRow {
  fn accepted_filter(self) -> Str? { @filter }
}

fn CandidateRow.accepted_at(self, moment: Moment) -> Row {
  Row {
    id: @id,
    time: time.Timestamp.of(moment),
    ra: @ra,
    dec: @dec,
    rotation: @rotation,
    filter: @filter,
    status: :accepted,
    depth: @depth,
    seeing: @seeing,
  }
}
