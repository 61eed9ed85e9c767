import random
import tasks
import ./helpers { candidates_header, log_header, read_logs, refusal }

const first = "e1,1,2026-03-02T03:00:00Z,360,-30,-90,g,accepted,23.5,0.9\n"

test "copies in different logs are one exposure, however they spell its time and angles" {
  again = "e1,2,2026-03-01T23:00:00-04:00,0,-30.0,270,g,rejected,-99,nan\n"
  exposures = read_logs([log_header + first, log_header + again])
  expect exposures.by_id.size == 1
  expect exposures.by_id["e1"].copies
    == [:accepted(1, Quality { depth: 23_500, seeing: 0.9 }), :rejected(2)]
}

test "the version and the seeing may be left out, and other columns are ignored" {
  log = "id,time,ra,dec,rotation,filter,status,depth,airmass\n"
    + "e1,2026-03-02T03:00:00Z,1,2,3,g,accepted,23,1.2\n"
  expect read_logs([log]).by_id["e1"].copies
    == [:accepted(1, Quality { depth: 23_000, seeing: none })]
}

test "a name is matched past a byte-order mark, quotes and spaces, and lines keep their numbers" {
  log = "\u{FEFF}\r\n\"ID\", Version ,time,ra,dec,rotation,filter,status,depth,SEEING,\"a\nb\"\r\n"
    + first.replace("\n", ",0\r\n")
  expect read_logs([log]).by_id["e1"].copies == read_logs([log_header + first]).by_id["e1"].copies
  expect refusal(() => read_logs([log.replace("23.5", "")]))
    == "an accepted exposure needs a depth, on line 4"
}

test "only A to Z lose their case, and only in the header" {
  expect refusal(() => read_logs([log_header.replace("id", "İD") + first]))
    == "the header has no column named id"
  expect refusal(() => read_logs([log_header + first.replace("accepted", "Accepted")]))
    == "status: must be one of the allowed values (accepted, rejected), on line 2"
}

test "a copy can't change what the telescope did" {
  (was, now) = each(("T03", "T04"), ("360", "359"), ("-30", "-31"), ("-90", "90"), (",g,", ",r,"))
  expect refusal(() => read_logs([log_header + first + first.replace(was, now)]))
    == "copies of exposure e1 differ in time, filter, pointing or rotation, on line 3"
}

test "a bad row is refused, with the reason" {
  (good, bad, message) = each(
    ("e1", "", "id: can't be blank"),
    ("360", "361", "ra: must be from 0 to 360 degrees"),
    ("-30", "-91", "dec: must be from -90 to 90 degrees"),
    ("-90", "inf", "rotation: must be from -360 to 360 degrees"),
    ("23.5", "", "an accepted exposure needs a depth"),
    ("23.5", "99", "depth: must be a magnitude from 5 to 35"),
    ("0.9", "-1", "seeing: must be above 0 arcseconds"),
  )
  expect refusal(() => read_logs([log_header + first.replace(good, bad)])) == "{message}, on line 2"
}

test "a log may have no rows, but it needs its header" {
  expect read_logs([log_header]).by_id.is_empty()
  expect refusal(() => read_logs([""])) == "the file is empty"
  expect refusal(() => read_logs([first])) == "the header has no column named id"
}

test "a damaged log is read or refused, without a crash" (position: u16, new_byte: u8?) {
  var log = (log_header + first).into_bytes()
  index = Int(position) % log.size
  if new_byte is some(byte) { log[index] = byte } else { log.truncate(index) }
  _ = tasks.isolated(limits: tasks.Limits { cpu: :total(1s) }, () => refusal(() => read_logs([
    log.utf8_lossy(),
  ])))
}

test "rows with different ids are different exposures, however alike the ids are" {
  other = first.replace("e1", each("E1", "e01", "e1b")).replace(":00Z", ":01Z")
  expect read_logs([log_header + first + other]).by_id.size == 2
}

test "a filter's name is kept as it's written" {
  expect read_logs([log_header + first.replace(",g,", ",G,")]).by_id["e1"].observation.filter == "G"
}

data Drawn { id: Int, filter: Text, time: Moment }

// There are few times and filters, so rows often share them. A third of the rows are true copies.
fn random_rows(edit rng: random.Rng) -> List<Drawn> {
  var rows = List<Drawn>()
  for id in 0..2 + rng.below(8) {
    is_copy = id > 0 and rng.below(3) == 0
    rows.push(
      if is_copy {
        rows[rng.below(rows.size)]
      } else {
        delay = [0s, 1us, 1s, 1h][rng.below(4)]
        Drawn { id, filter: ["g", "G", "r"][rng.below(3)], time: Moment.epoch() + delay }
      }
    )
  }

  rows
}

test "logs are refused just when two ids share a filter and an instant" (seed: u32) {
  var rng = random.new(seed)
  rows = random_rows(edit rng)
  var logs: List<Text> = [log_header, log_header, log_header]
  for row in rows {
    written = time.Timestamp.of(row.time).format_with_offset([0, 60, -210][rng.below(3)])
    (version, status) = (rng.below(3), ["accepted", "rejected"][rng.below(2)])
    logs[rng.below(3)].add(
      "{row.id},{version},{written},{row.id % 2},0,0,{row.filter},{status},23,1\n"
    )
  }

  clashes = rows.flat_map(one => {
    rows
      .filter(other => other.id != one.id and (other.filter, other.time) == (one.filter, one.time))
      .map(other => "exposures {one.id} and {other.id} have the same time and filter")
  })

  if clashes.is_empty() {
    expect read_logs(logs).by_id.size == Set.of(rows.map(row => row.id)).size
  } else {
    message = refusal(() => read_logs(logs))
    expect clashes.any(clash => message.starts_with(clash))
  }
}

const first_candidate = "e1,360,-30,-90,g,23.5,0.9\n"

// Only g is cut on seeing.
fn read_candidates(text: Str) -> Map<Text, Exposure> {
  moment = time.parse("2026-03-02T03:00:00Z") else panic("that's a timestamp")
  parse_candidates(text, [Filter { name: "g", depth: 24.0, nights: 1, max_seeing: 1.5 }], moment)
}

test "a candidate is read as the accepted exposure that it would be" {
  text = each(
    candidates_header + first_candidate,
    "Filter,ID,RA,Dec,Rotation,DEPTH,Seeing,status,time,Time\ng,e1,0,-30,270,23.5,0.9,rejected,a,b",
  )
  expect read_candidates(text) == read_logs([log_header + first]).by_id
}

test "a bad candidate is refused in the same words as a bad exposure" {
  (good, bad) = each(
    ("e1", ""),
    ("360", "361"),
    ("-30", "-91"),
    ("-90", "inf"),
    (",g,", ",,"),
    ("23.5", ""),
    ("23.5", "99"),
    ("0.9", "-1"),
  )
  row = first_candidate.replace(good, bad).replace(",g,", each(",g,", ",unrequired,"))
  message = refusal(() => read_candidates(candidates_header + row))
  expect message.ends_with("on line 2")
  expect message == refusal(() => read_logs([log_header + first.replace(good, bad)]))
}

test "there may be no candidates, but they need their header" {
  expect read_candidates(candidates_header).is_empty()
  expect refusal(() => read_candidates("")) == "the file is empty"
  expect refusal(() => read_candidates(first_candidate)) == "the header has no column named id"
  expect refusal(() => read_candidates("RA," + candidates_header))
    == "the header has two columns named ra"
}

test "candidates need a seeing column only where a cut does" {
  without = "id,ra,dec,rotation,filter,depth\na,0,0,0,r,24\n"
  expect read_candidates(without).size == 1
  expect refusal(() => read_candidates(without + "b,0,0,0,g,24\n"))
    == "the header has no column named seeing, which filter g's max_seeing needs, on line 3"
}

test "candidates may be alike in all but their ids" {
  one = candidates_header + first_candidate
  expect read_candidates(one + first_candidate.replace("e1", "E1")).size == 2
  expect refusal(() => read_candidates(one + first_candidate))
    == "two candidates have the id e1, on line 3"
}
