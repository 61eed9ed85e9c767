import ./helpers { frame }

fn square_camera() -> Camera { camera.parse("x,y,width,height,status\n0,0,2,2,live") }

// The stack at the origin, for a goal of weight 10 on two nights.
fn stack_of(take frames: List<Frame>, max_per_night: Limit? = none) -> Stack {
  origin = sky.Position { ra: 0.0, dec: 0.0 }.direction()
  Band.new(Goal { weight: 10, nights: 2, max_per_night }, frames).stack_at(origin, square_camera())
}

expect stack_of([]) == Stack {}

test "depth from a single night isn't enough" {
  expect stack_of([frame(7, 50), frame(7, 50)]) == Stack { weight: 100, nights: 1 }
}

test "nights without the depth aren't enough" {
  expect stack_of([frame(7, 4), frame(8, 5)]) == Stack { weight: 9, nights: 2 }
}

test "the goal is met on the first night that has both, whatever the frames' order" {
  expect stack_of([frame(9, 1), frame(7, 2), frame(8, 5), frame(7, 3)])
    == Stack { weight: 11, nights: 3, met_on: 8 }
}

test "a frame that missed the point gives it neither depth nor a night" {
  expect stack_of([frame(7, 10, ra: 359.5), frame(8, 10, ra: 358.5)])
    == Stack { weight: 10, nights: 1 }
}

test "a night gives only its deepest frames, wherever they come" {
  weights: [Weight; 4] = each([1, 2, 4, 4], [4, 4, 2, 1], [2, 4, 1, 4])
  (limit, weight) = each((1, 4), (2, 8), (3, 10), (4, 11), (Int.max_value(), 11))
  expect stack_of(weights.map(one => frame(7, one)), limit) == Stack { weight, nights: 1 }
}

test "each night has its own limit, and a surplus doesn't bring the goal forward" {
  frames = [7, 7, 8, 8, 9, 9].map(night => frame(night, 4))
  expect stack_of(frames, max_per_night: 1) == Stack { weight: 12, nights: 3, met_on: 9 }
}

test "a frame that missed the point doesn't use up its limit" {
  expect stack_of([frame(7, 9, ra: 5.0), frame(7, 3)], max_per_night: 1)
    == Stack { weight: 3, nights: 1 }
}

test "a cell is finished when its last filter is" {
  expect finished_on([Stack { met_on: 9 }, Stack { met_on: 4 }]) == 9
  expect finished_on([Stack { met_on: 9 }, Stack {}]) is none
}
