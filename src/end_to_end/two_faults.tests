// Which refusal is given when the input has more than one fault.
import server/scenarios
import ../helpers { candidates_header, log_header }
import ./runner { Inputs, planning, refused }
import ./samples { Filter, Survey, deep_row, g, speck, wide_field, wide_sensor }

test "the survey is checked first, then the camera, night, candidates and logs" with scenarios {
  var inputs = Inputs { survey: Survey { ..wide_field, filters: [] }, camera: "", logs: [""] }
  too_early = planning(night: "2025-12-31")
  expect inputs.run(too_early) == refused("survey.json: the plan has no filters")

  inputs.survey = wide_field
  expect inputs.run(too_early) == refused("camera.csv: the file is empty")

  inputs.camera = wide_sensor
  expect inputs.run(too_early) == refused("the night of 2025-12-31 is before the first season")
  expect inputs.run(planning()) == refused("candidates.csv: the file is empty")

  inputs.candidates = candidates_header
  expect inputs.run(planning()) == refused("log1.csv: the file is empty")
}

test "an exposure before the first season is refused before a region with no cell" with scenarios {
  inputs = Inputs {
    survey: Survey { ..wide_field, regions: wide_field.regions + [speck] },
    camera: wide_sensor,
    logs: [log_header + "early9,1,2026-01-01T11:59:59Z,10,0,0,g,accepted,25,1\n"],
    candidates: "id,ra,dec,rotation,filter,depth\np,10,0,0,g,24\n",
  }

  expect inputs.run(planning(picks: 3, night: "2026-08-01"))
    == refused("exposure early9 was taken before the first season")
}

test "a bad depth is refused before an exposure's clash, but after a candidate's" with scenarios {
  inputs = Inputs {
    survey: wide_field,
    camera: wide_sensor,
    logs: [log_header + "{deep_row}\n102,1,2026-02-01T03:00:00Z,10,0,0,g,accepted,99,1"],
    candidates: candidates_header + "a,10,0,0,g,24,1\na,10,0,0,g,99,1",
  }

  expect inputs.run() == refused("log1.csv: depth: must be a magnitude from 5 to 35, on line 3")
  expect inputs.run(planning())
    == refused("candidates.csv: two candidates have the id a, on line 3")
}

test "a row's need for a seeing column is refused before its depth or its id" with scenarios {
  inputs = Inputs {
    survey: Survey { ..wide_field, filters: [Filter { ..g, max_seeing: 1.5 }] },
    camera: wide_sensor,
    logs: [
      "id,time,ra,dec,rotation,filter,status,depth\n1,2026-02-01T03:00:00Z,10,0,0,g,accepted,99",
    ],
    candidates: "id,ra,dec,rotation,filter,depth\na,10,0,0,r,24\na,10,0,0,g,99",
  }

  reason = "the header has no column named seeing, which filter g's max_seeing needs"
  expect inputs.run() == refused("log1.csv: {reason}, on line 2")
  expect inputs.run(planning()) == refused("candidates.csv: {reason}, on line 3")
}
