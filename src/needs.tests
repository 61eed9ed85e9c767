import ./helpers { frame }
import ./nights { Limit }
import ./stacking { Frame, Goal }

const planned_night = 7

// The need at the origin, for a goal of weight 10 on two nights.
fn need_after(take frames: List<Frame>, max_per_night: Limit? = none) -> Need {
  Need.at(
    sky.Position { ra: 0.0, dec: 0.0 }.direction(),
    Band.new(Goal { weight: 10, nights: 2, max_per_night }, frames),
    camera.parse("x,y,width,height,status\n0,0,2,2,live"),
    planned_night,
  )
}

// What an exposure gives a cell that has these frames, and needs no other filter.
fn gain_after(take frames: List<Frame>, weight: Weight, max_per_night: Limit? = none) -> Gain {
  Cell { needs: [need_after(frames, max_per_night)] }.gain(0, weight)
}

const finishing = Gain { finishes: 1, meets: 1, helps: 1 }

test "an unobserved cell is helped, but one night isn't two" {
  expect gain_after([], 50) == Gain { helps: 1 }
}

test "just enough depth meets a need, whether the other night is earlier or later" {
  logged = frame(each(6, 8), 4)
  expect gain_after([logged], 5) == Gain { helps: 1 }
  expect gain_after([logged], 6) == finishing
}

test "a cell that lacks only nights gains nothing from one that it has" {
  expect gain_after([frame(planned_night, 10)], 50) == Gain {}
}

test "a frame that missed the cell tonight hasn't given it the night" {
  expect gain_after([frame(6, 10), frame(planned_night, 10, ra: 5.0)], 1) == finishing
}

test "exposing a cell is the same as logging the frames" {
  var cell = Cell { needs: [need_after([]), need_after([])] }
  cell.expose(1, 3)
  cell.expose(1, 4)
  expect cell.needs
    == [need_after([]), need_after([frame(planned_night, 3), frame(planned_night, 4)])]
}

test "only the last filter to be met finishes a cell" {
  nearly = need_after([frame(6, 9)])
  var cell = Cell { needs: [nearly, nearly] }
  expect cell.gain(1, 1) == Gain { meets: 1, helps: 1 }
  cell.expose(0, 1)
  expect (cell.gain(0, 1), cell.gain(1, 1)) == (Gain {}, finishing)
}

test "on a full night, an exposure gives only what it has over the shallowest" {
  logged = [frame(6, 1), frame(planned_night, 2), frame(planned_night, 4)]
  expect gain_after(logged, each(1, 2), max_per_night: 2) == Gain {}
  expect gain_after(logged, each(3, 4), max_per_night: 2) == Gain { helps: 1 }
  expect gain_after(logged, 5, max_per_night: 2) == finishing
}

test "neither another night's frames nor those that missed the cell fill tonight" {
  logged = [frame(6, 9), frame(6, 9), frame(planned_night, 9, ra: 5.0)]
  expect gain_after(logged, 1, max_per_night: 1) == finishing
}

// A few times the largest limit below. The claims are slow to check on long lists.
type Run = List<u8> where it.size <= 20

test "picks share a night's limit with the log, and with each other" (logged: Run, picked: Run) {
  limit = each(1, 2, 5)
  var frames = logged.map(weight => frame(planned_night, i128(weight) + 1))
  var need = need_after(frames, limit)
  for weight in picked {
    need.expose(i128(weight) + 1)
    frames.push(frame(planned_night, i128(weight) + 1))
    expect need == need_after(frames, limit)
  }
}
