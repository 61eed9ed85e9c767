// The regions: their order in the report, and what each lacks.
import server/scenarios { CommandResult }
import ../helpers { log_header }
import ./runner { Inputs, refused }
import ./samples { Filter, Survey, circle, deep_row, g, on_equator, speck, wide_field, wide_sensor }

test "regions are ranked by the area left, and then in the survey's order" with scenarios {
  var pair = circle("Pair", ra: 0.0, dec: 90.0, radius: 1.0)
  pair.shapes += on_equator("Pair", ra_from: 269.0, ra_to: 271.0).shapes
  regions = [
    on_equator("Wrap", ra_from: 359.0, ra_to: 1.0),
    on_equator("Zed", ra_from: 89.0, ra_to: 91.0),
    on_equator("Abe", ra_from: 179.0, ra_to: 181.0),
    pair,
  ]
  survey = Survey { nside: 256, filters: [Filter { ..g, nights: 3 }], regions }
  log = log_header + """
    1,1,2026-02-01T23:00:00Z,359.9,0,0,g,accepted,24,1
    2,1,2026-02-02T23:00:00Z,0.1,0,30,g,accepted,24,1
    3,1,2026-02-03T23:00:00Z,360,0,0,g,accepted,24,1
    4,1,2026-02-01T23:10:00Z,90,0,0,g,accepted,24,1
    5,1,2026-02-02T23:10:00Z,90,0,0,g,accepted,24,1
    6,1,2026-02-01T23:20:00Z,40,89.5,0,g,accepted,24,1
    7,1,2026-02-01T23:30:00Z,180,0,0,z,accepted,25,1
    8,1,2026-02-01T23:40:00Z,180,0,0,G,accepted,25,1
    """
  stdout = """
    S
    Finished:  3.78 deg² of 18.25 deg² (20.6%)
    Cells:     72 of 348, at HEALPix nside 256
    Exposures: 6 counted, 0 rejected or below the cuts, 1 in unrequired filter G, 1 in unrequired filter z
    Copies:    0 extra, not counted again

    Filter   Depth  Nights  Meets both  Share
    g       24.300       3   3.78 deg²  20.6%

    Season  Exposures  Newly finished   Finished  Share
    A               6       3.78 deg²  3.78 deg²  20.6%

    Unfinished regions, with the most area left first
    1. Pair: 6.92 deg² left of 6.92 deg² (0.0% finished)
       g falls short on 6.92 deg²
         3.78 deg² has no usable exposure
         3.15 deg² is too shallow, by 0.300 mag on average and 0.300 at worst
         3.15 deg² needs up to 2 more nights
    2. Zed: 3.78 deg² left of 3.78 deg² (0.0% finished)
       g falls short on 3.78 deg²
         3.78 deg² needs 1 more night
    3. Abe: 3.78 deg² left of 3.78 deg² (0.0% finished)
       g falls short on 3.78 deg²
         3.78 deg² has no usable exposure

    Finished regions: Wrap

    """
  inputs = Inputs { survey, camera: wide_sensor, logs: [log] }
  expect inputs.run() == CommandResult { stdout }
}

test "a region that holds no cell is refused" with scenarios {
  survey = Survey { ..wide_field, regions: wide_field.regions + [speck] }
  inputs = Inputs { survey, camera: wide_sensor, logs: [log_header + deep_row] }
  expect inputs.run() == refused("region Speck holds no cell at nside 256")
}
