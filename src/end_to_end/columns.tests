// How the CSV files' columns are matched, and when one may be left out.
import server/scenarios { CommandResult }
import ../helpers { log_header }
import ./runner { Inputs, refused }
import ./samples { Filter, Survey, deep_row, g, r, wide_field, wide_sensor }

const cut_on_seeing = Survey { ..wide_field, filters: [Filter { ..g, max_seeing: 1.5 }] }

test "a column is read whatever the case of its name" with scenarios {
  camera = "{each("x,y,width,height,status", "X,Y,Width,Height,Status")},Dead_Since\n"
    + "0,0,6,6,dead,2026-06-01\n"
  log = """
    {each("id,Version,time,ra,dec", "ID,Version,time,RA,Dec")},rotation,filter,status,depth,Seeing,b,B
    101,1,2026-02-01T03:00:00Z,10,0,0,g,rejected,,,1,2
    101,2,2026-02-01T03:00:00Z,10,0,0,g,accepted,24.5,1,1,2
    """
  stdout = """
    S
    Finished:  12.43 deg² of 12.43 deg² (100.0%)
    Cells:     237 of 237, at HEALPix nside 256
    Exposures: 1 counted, 0 rejected or below the cuts
    Copies:    1 extra, not counted again

    Filter   Depth  Nights  Meets both   Share
    g       24.300       1  12.43 deg²  100.0%

    Season  Exposures  Newly finished    Finished   Share
    A               1      12.43 deg²  12.43 deg²  100.0%

    Every region is finished.

    """
  inputs = Inputs { survey: cut_on_seeing, camera, logs: [log] }
  expect inputs.run() == CommandResult { stdout }
}

test "two names for one column are refused" with scenarios {
  log = log_header.replace("\n", ",DEPTH\n") + "{deep_row},22\n"
  inputs = Inputs { survey: cut_on_seeing, camera: wide_sensor, logs: [log] }
  expect inputs.run() == refused("log1.csv: the header has two columns named depth")
}

test "a log with no seeing column is refused where the survey cuts on seeing" with scenarios {
  log = log_header.replace("seeing", "fwhm") + deep_row
  inputs = Inputs { survey: cut_on_seeing, camera: wide_sensor, logs: [log] }
  expect inputs.run() == refused(
    "log1.csv: the header has no column named seeing, which filter g's max_seeing needs, on line 2"
  )
}

test "a seeing may be blank, or its column left out where no cut needs it" with scenarios {
  survey = Survey { ..cut_on_seeing, filters: cut_on_seeing.filters + [r] }
  first = log_header + """
    101,1,2026-02-01T03:00:00Z,10,0,0,g,accepted,24,1
    102,1,2026-02-01T03:00:01Z,10,0,0,g,accepted,24,1
    104,1,2026-02-02T03:00:00Z,10,0,0,g,accepted,24,
    """
  second = """
    id,time,ra,dec,rotation,filter,status,depth
    103,2026-02-01T03:00:00Z,10,0,0,r,accepted,24
    105,2026-02-03T03:00:00Z,10,0,0,g,rejected,
    """
  stdout = """
    S
    Finished:  12.43 deg² of 12.43 deg² (100.0%)
    Cells:     237 of 237, at HEALPix nside 256
    Exposures: 3 counted, 2 rejected or below the cuts
    Copies:    0 extra, not counted again

    Filter   Depth  Nights  Meets both   Share
    g       24.300       1  12.43 deg²  100.0%
    r       24.000       1  12.43 deg²  100.0%

    Season  Exposures  Newly finished    Finished   Share
    A               3      12.43 deg²  12.43 deg²  100.0%

    Every region is finished.

    """
  inputs = Inputs { survey, camera: wide_sensor, logs: [first, second] }
  expect inputs.run() == CommandResult { stdout }
}
