// The light that masks and dead rectangles block.
import server/scenarios { CommandResult }
import ../helpers { log_header }
import ./runner { Inputs, refused }
import ./samples { Survey, camera_header, deep_row, g, r, small_field, small_sensor, wide_field }

// Two sensors with a gap between them, which both outlive the exposures.
const dying_pair = camera_header + "-1.6,0,2.8,6,dead,2026-09-01\n1.6,0,2.8,6,dead,2026-09-01\n"

test "a mask lies across a gap, from the noon that starts its night" with scenarios {
  survey = Survey { ..wide_field, filters: [g, r] }
  camera = camera_header + """
    -1.6,0,2.8,6,live,
    1.6,0,2.8,6,live,
    0,0,2,2,mask,2026-06-01
    """
  log = log_header + """
    101,1,2026-06-01T11:59:59Z,10,0,0,g,accepted,24.5,1
    102,1,2026-06-01T12:00:00Z,10,0,0,r,accepted,24.5,1
    """
  stdout = """
    S
    Finished:  7.55 deg² of 12.43 deg² (60.7%)
    Cells:     144 of 237, at HEALPix nside 256
    Exposures: 2 counted, 0 rejected or below the cuts
    Copies:    0 extra, not counted again

    Filter   Depth  Nights  Meets both  Share
    g       24.300       1  10.28 deg²  82.7%
    r       24.000       1   7.55 deg²  60.7%

    Season  Exposures  Newly finished   Finished  Share
    A               2       7.55 deg²  7.55 deg²  60.7%

    Unfinished regions, with the most area left first
    1. F: 4.88 deg² left of 12.43 deg² (60.7% finished)
       g falls short on 2.15 deg²
         2.15 deg² has no usable exposure
       r falls short on 4.88 deg²
         4.88 deg² has no usable exposure

    """
  inputs = Inputs { survey, camera, logs: [log] }
  expect inputs.run() == CommandResult { stdout }
}

test "a mask over the whole camera fills no gap before its date" with scenarios {
  unmasked = Inputs { survey: wide_field, camera: dying_pair, logs: [log_header + deep_row] }
  masked = Inputs { ..unmasked, camera: dying_pair + "0,0,6,6,mask,2026-06-01\n" }
  found = unmasked.run()
  expect found.stdout.contains("196 of 237")
  expect masked.run() == found
}

test "a mask with no date always blocks, and may overlap another" with scenarios {
  camera = dying_pair + "0,0,6,6,mask,2026-06-01\n0,2,8,2,mask,\n"
  stdout = """
    S
    Finished:  8.39 deg² of 12.43 deg² (67.5%)
    Cells:     160 of 237, at HEALPix nside 256
    Exposures: 1 counted, 0 rejected or below the cuts
    Copies:    0 extra, not counted again

    Filter   Depth  Nights  Meets both  Share
    g       24.300       1   8.39 deg²  67.5%

    Season  Exposures  Newly finished   Finished  Share
    A               1       8.39 deg²  8.39 deg²  67.5%

    Unfinished regions, with the most area left first
    1. F: 4.04 deg² left of 12.43 deg² (67.5% finished)
       g falls short on 4.04 deg²
         4.04 deg² has no usable exposure

    """
  inputs = Inputs { survey: wide_field, camera, logs: [log_header + deep_row] }
  expect inputs.run() == CommandResult { stdout }
}

test "a dead strip may be far wider than the camera" with scenarios {
  camera = small_sensor + "0,0.3,{each(2, 180)},0.1,dead,\n"
  log = log_header + """
    1,1,2026-03-01T23:00:00Z,10,0,0,g,accepted,25,1
    2,1,2026-03-01T23:05:00Z,30,0,0,g,accepted,25,1
    """
  stdout = """
    S
    Finished:  0.702 deg² of 0.790 deg² (88.7%)
    Cells:     214 of 241, at HEALPix nside 1024
    Exposures: 2 counted, 0 rejected or below the cuts
    Copies:    0 extra, not counted again

    Filter   Depth  Nights  Meets both  Share
    g       24.300       1  0.702 deg²  88.7%

    Season  Exposures  Newly finished    Finished  Share
    A               2      0.702 deg²  0.702 deg²  88.7%

    Unfinished regions, with the most area left first
    1. F: 0.089 deg² left of 0.790 deg² (88.7% finished)
       g falls short on 0.089 deg²
         0.089 deg² has no usable exposure

    """
  inputs = Inputs { survey: small_field, camera, logs: [log] }
  expect inputs.run() == CommandResult { stdout }
}

test "a dated patch may hang off a sensor only inside an undated dead strip" with scenarios {
  patch = "1,0.3,0.5,0.2,dead,2026-06-01\n"
  (long_strip, short_strip) = ("0,0.3,4,0.4,dead,\n", "0,0.3,2,0.4,dead,\n")
  stdout = """
    S
    Finished:  2.83 deg² of 12.43 deg² (22.7%)
    Cells:     54 of 237, at HEALPix nside 256
    Exposures: 1 counted, 0 rejected or below the cuts
    Copies:    0 extra, not counted again

    Filter   Depth  Nights  Meets both  Share
    g       24.300       1   2.83 deg²  22.7%

    Season  Exposures  Newly finished   Finished  Share
    A               1       2.83 deg²  2.83 deg²  22.7%

    Unfinished regions, with the most area left first
    1. F: 9.60 deg² left of 12.43 deg² (22.7% finished)
       g falls short on 9.60 deg²
         9.60 deg² has no usable exposure

    """
  camera = small_sensor + long_strip + patch
  inputs = Inputs { survey: wide_field, camera, logs: [log_header + deep_row] }
  expect inputs.run() == CommandResult { stdout }
  expect Inputs { ..inputs, camera: small_sensor + short_strip + patch }.run() == refused(
    "camera.csv: the rectangle at x 1, y 0.3 has a dead_since date, so it must lie within one "
      + "sensor or clear of the others, or else have the status mask"
  )
}
