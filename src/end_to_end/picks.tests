// Picking candidates for a night. Picks under a max_per_night are in nightly_limit.tests.
import server/scenarios
import ../helpers { candidates_header, log_header }
import ./runner { Inputs, planning, refused }
import ./samples {
  Filter, Season, Survey, camera_header, circle, deep_row, g, r, small_field, small_sensor,
  wide_field, wide_sensor,
}

test "one pick prepares the cells that the next finishes" with scenarios {
  survey = Survey { ..wide_field, filters: [g, r] }
  candidates = candidates_header + """
    b,10,0,0,r,24,1
    c,10,0,0,g,24,1
    a,10,0,0,g,24.3,1
    d,10,0,0,z,25,1
    far,100,0,0,g,25,1
    """
  inputs = Inputs { survey, camera: wide_sensor, candidates }
  expect inputs.forecast() == """

    Picks for the night of 2026-03-01: 2 of 5 offered, 1 set aside
    1. a in g: finishes 0.00 deg², meets 12.43 deg², helps 12.43 deg²
    2. b in r: finishes 12.43 deg², meets 12.43 deg², helps 12.43 deg²
    Forecast:  12.43 deg² of 12.43 deg² (100.0%)

    """
}

test "picks go by finishing, meeting, helping, depth and id, and stop at the number asked for"
    with scenarios {
  regions = [
    circle("Small", ra: 10.0, dec: 0.0, radius: 0.5),
    circle("Middle", ra: 30.0, dec: 0.0, radius: 1.0),
    circle("Large", ra: 50.0, dec: 0.0, radius: 2.0),
  ]
  survey = Survey { nside: 256, filters: [g, r], regions }
  log = log_header + "1,1,2026-02-01T03:00:00Z,10,0,0,r,accepted,24,1"
  candidates = candidates_header + """
    9,50,0,0,g,24,1
    10,50,0,0,g,24,1
    0,30,0,0,r,23,1
    2,50,0,0,r,23,1
    middle,30,0,0,g,24.5,1
    small,10,0,0,g,24.5,1
    """
  inputs = Inputs { survey, camera: wide_sensor, logs: [log], candidates }
  expect inputs.forecast(picks: 4, format: "--json")
    == `,"forecast":{"night":"2026-03-01","offered":6,"set_aside":0,"picks":[`
      + `{"id":"small","filter":"g","finishes":17,"meets":17,"helps":17},`
      + `{"id":"middle","filter":"g","finishes":0,"meets":62,"helps":62},`
      + `{"id":"10","filter":"g","finishes":0,"meets":0,"helps":241},`
      + `{"id":"9","filter":"g","finishes":0,"meets":241,"helps":241}],"finished":17}}`
      + "\n"
}

test "depth breaks only a tie, to 0.001, in any filter and with no limit" with scenarios {
  filters = [Filter { ..g, depth: 26.0 }, Filter { ..r, depth: 26.0 }]
  survey = Survey { ..small_field, filters }
  candidates = candidates_header + """
    a,10,0,0,g,23,1
    c,10,0,0,g,23.5004,1
    b,10,0,0,g,23.5,1
    d,10,0,0,r,24,1
    e,11,0,0,g,25,1
    """
  inputs = Inputs { survey, camera: small_sensor, candidates }
  expect inputs.forecast(picks: 4) == """

    Picks for the night of 2026-03-01: 4 of 5 offered, 0 set aside
    1. d in r: finishes 0.000 deg², meets 0.000 deg², helps 0.790 deg²
    2. b in g: finishes 0.000 deg², meets 0.000 deg², helps 0.790 deg²
    3. c in g: finishes 0.000 deg², meets 0.000 deg², helps 0.790 deg²
    4. a in g: finishes 0.000 deg², meets 0.000 deg², helps 0.790 deg²
    Forecast:  0.000 deg² of 0.790 deg² (0.0%)

    """
}

test "a cell gains the night once, and the log counts even after it" with scenarios {
  regions = [
    circle("Seen that night", ra: 10.0, dec: 0.0, radius: 2.0),
    circle("Seen later", ra: 30.0, dec: 0.0, radius: 1.0),
    circle("Unseen", ra: 50.0, dec: 0.0, radius: 1.5),
  ]
  survey = Survey { nside: 256, longitude: -70.8, filters: [Filter { ..g, nights: 2 }], regions }
  log = log_header + """
    1,1,2026-03-02T04:00:00Z,10,0,0,g,accepted,24.5,1
    2,1,2026-04-01T04:00:00Z,30,0,0,g,accepted,24.5,1
    """
  candidates = candidates_header + """
    1,10,0,0,g,25,1
    2,30,0,0,g,22,1
    3,50,0,0,g,24,1
    4,50,0,0,g,24,1
    5,50,0,0,g,24,1
    """
  inputs = Inputs { survey, camera: wide_sensor, logs: [log], candidates }
  expect inputs.forecast() == """

    Picks for the night of 2026-03-01: 3 of 5 offered, 0 set aside
    1. 2 in g: finishes 3.25 deg², meets 3.25 deg², helps 3.25 deg²
    2. 3 in g: finishes 0.00 deg², meets 0.00 deg², helps 7.03 deg²
    3. 4 in g: finishes 0.00 deg², meets 0.00 deg², helps 7.03 deg²
    Forecast:  3.25 deg² of 22.71 deg² (14.3%)

    """
}

test "picks use that night's camera, and count a cell in two regions once" with scenarios {
  regions = [
    circle("Pole", ra: 0.0, dec: -90.0, radius: 2.0),
    circle("Beside the pole", ra: 40.0, dec: -89.0, radius: 1.5),
    circle("Wrap", ra: 0.0, dec: 0.0, radius: 1.0),
  ]
  survey = Survey { nside: 256, filters: [Filter { ..g, depth: 24.0 }], regions }
  camera = camera_header + """
    -1.6,0,3,6,live,
    1.6,0,3,6,dead,2026-03-02
    0,1.71,7,3,mask,2026-03-01
    """
  candidates = candidates_header + """
    p,7,-90,0,g,24,1
    q,7,-90,180,g,24,1
    r,7,-90,90,g,24,1
    w,359.71,0.13,0,g,24,1
    """
  inputs = Inputs { survey, camera, candidates }
  expect inputs.forecast(format: "--json")
    == `,"forecast":{"night":"2026-03-01","offered":4,"set_aside":0,"picks":[`
      + `{"id":"q","filter":"g","finishes":142,"meets":142,"helps":142},`
      + `{"id":"p","filter":"g","finishes":87,"meets":87,"helps":87},`
      + `{"id":"w","filter":"g","finishes":38,"meets":38,"helps":38},`
      + `{"id":"r","filter":"g","finishes":18,"meets":18,"helps":18}],"finished":285}}`
      + "\n"
}

test "there's a forecast even with no picks, or no candidates" with scenarios {
  with_cuts = Filter { ..g, max_seeing: 1.5, min_exposure_depth: 23.0 }
  survey = Survey { ..wide_field, filters: [with_cuts] }
  log = log_header + "1,1,2026-02-01T03:00:00Z,7.03,0,0,g,accepted,24.5,1"
  unhelpful = """
    Filter,ID,RA,Dec,Rotation,DEPTH,Seeing,airmass
    g,blurred,10,0,0,25,1.51,1.2
    g,blank,10,0,0,25,,1.2
    g,faint,10,0,0,22.999,1,1.2
    G,other,10,0,0,25,1,1.2
    g,done,7.03,0,0,23,1.5,1.2
    """
  (candidates, offered, set_aside) = each((unhelpful, 5, 4), (candidates_header, 0, 0))
  inputs = Inputs { survey, camera: wide_sensor, logs: [log], candidates }
  expect inputs.forecast() == """

    Picks for the night of 2026-03-01: 0 of {offered} offered, {set_aside} set aside
    Forecast:  6.61 deg² of 12.43 deg² (53.1%)

    """
}

test "a candidate's id can't be repeated, even by one that would be set aside" with scenarios {
  candidates = candidates_header + "field7,10,0,0,g,24,1\nfield7,11,0,0,z,24,1"
  expect Inputs { survey: wide_field, camera: wide_sensor, candidates }.run(planning())
    == refused("candidates.csv: two candidates have the id field7, on line 3")
}

test "a night before the first season is refused" with scenarios {
  seasons = [Season { name: "A", starts: "2025-08-01" }, Season { name: "B", starts: "2026-08-01" }]
  survey = Survey { ..wide_field, longitude: -70.8, seasons }
  log = log_header + deep_row
  inputs = Inputs { survey, camera: wide_sensor, logs: [log], candidates: candidates_header }
  expect inputs.run(planning(picks: 1, night: "2025-07-31"))
    == refused("the night of 2025-07-31 is before the first season")
  expect inputs.run(planning(picks: 1, night: each("2025-08-01", "9999-12-31"))).exit_code == 0
}
