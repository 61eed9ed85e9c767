// Where a # is refused in a CSV file, and where it's allowed.
import server/scenarios { CommandResult }
import ../helpers { candidates_header, log_header }
import ./runner { Inputs, planning, refused }
import ./samples { camera_header, small_field, small_sensor }

test "a row that's commented out is refused, and not counted" with scenarios {
  log = log_header + """
    1,1,2026-03-01T23:00:00Z,10,0,0,g,accepted,23,1
    #2,1,2026-03-01T23:05:00Z,10,0,0,g,accepted,25,1
    """
  inputs = Inputs { survey: small_field, camera: small_sensor, logs: [log] }
  expect inputs.run() == refused("log1.csv: comments aren't supported, on line 3")
}

test "a sensor or a candidate that's commented out is refused too" with scenarios {
  candidates = candidates_header + " \t#a,10,0,0,g,24,1\n"
  expect Inputs { survey: small_field, camera: small_sensor, candidates }.run(planning(picks: 1))
    == refused("candidates.csv: comments aren't supported, on line 2")

  camera = "name,{camera_header}#a,0,0,6,6,live,\n"
  expect Inputs { survey: small_field, camera }.run()
    == refused("camera.csv: comments aren't supported, on line 2")
}

test "a # is still allowed in a header, in quotes and later in a row" with scenarios {
  camera = "#,x,y,width,height,status\n\"#1\",0,0,2,2,live\n"
  log = """
    id,version,time,ra,dec,rotation,filter,status,depth,seeing,note
    "#1",1,2026-03-01T23:00:00Z,10,0,0,g,accepted,24,1,"thin cloud
    # then clear"
    e#2,1,2026-03-01T23:05:00Z,10,0,0,g,accepted,24,1,#2 of 2
    """
  stdout = """
    S
    Finished:  0.790 deg² of 0.790 deg² (100.0%)
    Cells:     241 of 241, at HEALPix nside 1024
    Exposures: 2 counted, 0 rejected or below the cuts
    Copies:    0 extra, not counted again

    Filter   Depth  Nights  Meets both   Share
    g       24.300       1  0.790 deg²  100.0%

    Season  Exposures  Newly finished    Finished   Share
    A               2      0.790 deg²  0.790 deg²  100.0%

    Every region is finished.

    """
  inputs = Inputs { survey: small_field, camera, logs: [log] }
  expect inputs.run() == CommandResult { stdout }
}
