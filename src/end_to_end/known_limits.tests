// The mistakes that README.md warns of, which the program doesn't notice.
import json
import server/scenarios
import ../helpers { candidates_header, log_header }
import ../summary { Summary }
import ./runner { Inputs, planning }
import ./samples {
  Filter, Survey, camera_header, deep_row, g, small_field, small_sensor, speck, wide_field,
  wide_sensor,
}

fn Inputs.summary(self, options: Str = "") -> Summary {
  json.decode_strict<Summary>(@run("--json {options}").stdout)
}

fn finished_by(log: Str, survey: Survey = small_field, camera: Str = small_sensor) -> Int {
  Inputs { survey, camera, logs: [log] }.summary().finished
}

test "a log that's cut short in its last value is read as whole" with scenarios {
  survey = Survey { ..small_field, filters: [Filter { ..g, max_seeing: 1.5 }] }
  log = log_header + "1,1,2026-03-01T23:00:00Z,10,0,0,g,accepted,25,1.9\n"
  expect finished_by(log, survey) == 0
  expect finished_by(log.trim_suffix(".9\n"), survey) == 241
}

test "two lone quotation marks swallow the rows between them" with scenarios {
  (note, finished) = each(("same", 0), (`"`, 241))
  log = """
    id,version,time,ra,dec,rotation,filter,status,depth,seeing,note
    1,1,2026-03-01T23:00:00Z,10,0,0,g,accepted,25,1,{note}
    1,2,2026-03-01T23:00:00Z,10,0,0,g,rejected,25,1,{note}
    """
  expect finished_by(log) == finished
}

test "a misnamed optional column is ignored" with scenarios {
  (column, finished) = each(("dead_since", 241), ("dead since", 0))
  camera = "x,y,width,height,status,{column}\n0,0,2,2,dead,2026-06-01\n"
  expect finished_by(log_header + deep_row, small_field, camera) == finished
}

test "a dated dead rectangle fills the gap between two always-dead sensors" with scenarios {
  camera = camera_header + """
    -0.55,0,1,2,dead,
    0.55,0,1,2,dead,
    0,0,0.5,2,dead,2026-06-01
    """
  expect finished_by(log_header + deep_row, small_field, camera) == 27
}

test "a shape that holds no cell adds nothing to a region that has others" with scenarios {
  var inputs = Inputs { survey: wide_field, camera: wide_sensor, logs: [log_header + deep_row] }
  without = inputs.summary()
  inputs.survey.regions[0].shapes += speck.shapes
  expect inputs.summary() == without
}

test "a night in the past is planned with the camera as it was then" with scenarios {
  inputs = Inputs {
    survey: small_field,
    camera: small_sensor + "0.5,0,1,2,dead,2026-06-01\n",
    logs: [log_header + "1,1,2026-03-01T23:00:00Z,10,0,0,g,accepted,24,1\n"],
    candidates: candidates_header + "a,10,0,0,g,25,1\n",
  }

  (night, finished) = each(("2027-01-08", 120), ("2026-01-08", 241))
  expect inputs.summary(planning(night: night)).forecast?.finished == finished
}
