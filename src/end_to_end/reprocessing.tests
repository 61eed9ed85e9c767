// Copies of an exposure, and the rejections that withdraw them.
import server/scenarios { CommandResult }
import ../helpers { log_header, unversioned_log_header }
import ./runner { Inputs, refused }
import ./samples { Survey, circle, g, small_field, small_sensor, wide_field, wide_sensor }

test "a poorer copy lowers the depth only once the deeper one is rejected" with scenarios {
  regions = [
    circle("Kept", ra: 10.0, dec: 0.0, radius: 1.0),
    circle("Corrected", ra: 30.0, dec: 0.0, radius: 1.0),
  ]
  survey = Survey { nside: 256, filters: [g], regions }
  log = log_header + """
    a,1,2026-02-01T23:00:00Z,10,0,0,g,accepted,24.5,1
    a,2,2026-02-01T23:00:00Z,10,0,0,g,accepted,24,1
    b,1,2026-02-01T23:10:00Z,30,0,0,g,accepted,24.5,1
    b,1,2026-02-01T23:10:00Z,30,0,0,g,rejected,,
    b,2,2026-02-01T23:10:00Z,30,0,0,g,accepted,24,1
    old,1,2025-06-01T23:00:00Z,30,0,0,g,rejected,99,-1
    """
  stdout = """
    S
    Finished:  3.20 deg² of 6.45 deg² (49.5%)
    Cells:     61 of 123, at HEALPix nside 256
    Exposures: 2 counted, 1 rejected or below the cuts
    Copies:    3 extra, not counted again

    Filter   Depth  Nights  Meets both  Share
    g       24.300       1   3.20 deg²  49.5%

    Season  Exposures  Newly finished   Finished  Share
    A               2       3.20 deg²  3.20 deg²  49.5%

    Unfinished regions, with the most area left first
    1. Corrected: 3.25 deg² left of 3.25 deg² (0.0% finished)
       g falls short on 3.25 deg²
         3.25 deg² is too shallow, by 0.300 mag on average and 0.300 at worst

    Finished regions: Kept

    """
  inputs = Inputs { survey, camera: wide_sensor, logs: [log] }
  expect inputs.run() == CommandResult { stdout }
}

const renamed_copy = "exposures 101 and 101_v2 have the same time and filter, but copies of an "
  + "exposure must share one id"

test "a copy under a new id is refused, and not counted twice" with scenarios {
  log = log_header + """
    101,1,2026-02-01T03:00:00Z,10,0,0,g,accepted,24,1
    101_v2,2,2026-02-01T03:00:00Z,10,0,0,g,accepted,24,1
    """
  inputs = Inputs { survey: wide_field, camera: wide_sensor, logs: [log] }
  expect inputs.run() == refused("log1.csv: {renamed_copy}, on line 3")
}

test "a renamed copy is refused whatever its log, zone, pointing and status" with scenarios {
  first = log_header + "101,1,2026-02-01T03:00:00Z,10,0,0,g,accepted,24.5,1\n"
  second = log_header + "101_v2,2,2026-01-31T23:00:00-04:00,10.0002,0,0,g,rejected,,\n"
  inputs = Inputs { survey: wide_field, camera: wide_sensor, logs: [first, second] }
  expect inputs.run() == refused("log2.csv: {renamed_copy}, on line 2")
}

test "a rejection with no version is refused if the exposure was reprocessed" with scenarios {
  accepted = log_header + "e77,2,2026-03-01T23:00:00Z,10,0,0,g,accepted,25,1\n"
  rejected = unversioned_log_header + "e77,2026-03-01T23:00:00Z,10,0,0,g,rejected,,\n"
  logs = each([accepted, rejected], [rejected, accepted])
  inputs = Inputs { survey: small_field, camera: small_sensor, logs }
  expect inputs.run() == refused(
    "a log with no version column rejects exposure e77, which has an accepted version above 1, "
      + "so the rejection needs a version"
  )
}

test "otherwise, a log with no version column has version 1" with scenarios {
  first = unversioned_log_header + """
    e1,2026-03-01T23:00:00Z,10,0,0,g,rejected,,
    e2,2026-03-01T23:05:00Z,10,0,0,g,accepted,25,1
    e3,2026-03-01T23:10:00Z,10,0,0,g,rejected,,
    """
  second = log_header + """
    e1,1,2026-03-01T23:00:00Z,10,0,0,g,accepted,25,1
    e2,1,2026-03-01T23:05:00Z,10,0,0,g,rejected,,
    e2,2,2026-03-01T23:05:00Z,10,0,0,g,accepted,24,1
    e3,2,2026-03-01T23:10:00Z,10,0,0,g,rejected,,
    """
  stdout = """
    S
    Finished:  0.000 deg² of 0.790 deg² (0.0%)
    Cells:     0 of 241, at HEALPix nside 1024
    Exposures: 1 counted, 2 rejected or below the cuts
    Copies:    4 extra, not counted again

    Filter   Depth  Nights  Meets both  Share
    g       24.300       1  0.000 deg²   0.0%

    Season  Exposures  Newly finished    Finished  Share
    A               1      0.000 deg²  0.000 deg²   0.0%

    Unfinished regions, with the most area left first
    1. F: 0.790 deg² left of 0.790 deg² (0.0% finished)
       g falls short on 0.790 deg²
         0.790 deg² is too shallow, by 0.300 mag on average and 0.300 at worst

    """
  inputs = Inputs { survey: small_field, camera: small_sensor, logs: [first, second] }
  expect inputs.run() == CommandResult { stdout }
}
