import random

// The tangent of one degree, in microdegrees.
const one_degree = 1_000_101

fn lands_at(pointing: Pointing, ra: F64, dec: F64, x: Int, y: Int) -> Bool {
  point = pointing.axes().project(Position { ra, dec }.direction()) else return false
  (point.x - x).abs() <= 1 and (point.y - y).abs() <= 1
}

test "with no rotation, x is east and y is north" {
  pointing = Pointing.from_degrees(40.0, 0.0, 0.0)
  expect lands_at(pointing, 41.0, 0.0, one_degree, 0)
  expect lands_at(pointing, 40.0, 1.0, 0, one_degree)
}

test "a rotation of 90 turns y to the east" {
  pointing = Pointing.from_degrees(40.0, 0.0, 90.0)
  expect lands_at(pointing, 41.0, 0.0, 0, one_degree)
  expect lands_at(pointing, 40.0, 1.0, -one_degree, 0)
}

test "the field carries on through right ascension 0 and over a pole" {
  expect lands_at(Pointing.from_degrees(359.5, 0.0, 0.0), 0.5, 0.0, one_degree, 0)
  expect lands_at(Pointing.from_degrees(10.0, 89.5, 0.0), 190.0, 89.5, 0, one_degree)
  expect lands_at(Pointing.from_degrees(10.0, -90.0, 0.0), 10.0, -89.0, 0, one_degree)
}

test "the opposite side of the sky isn't seen" {
  axes = Pointing.from_degrees(40.0, 30.0, 0.0).axes()
  expect axes.project(Position { ra: 220.0, dec: -30.0 }.direction()) is none
}

expect Pointing.from_degrees(360.0, 5.0, -90.0) == Pointing.from_degrees(0.0, 5.0, 270.0)

test "angles are rounded to the nearest millionth of a degree" {
  expect Pointing.from_degrees(10.1234566, -20.7654324, 359.9999996)
    == Pointing { ra: 10_123_457, dec: -20_765_432, rotation: 0 }
}

test "sky that's due north of the pointing is on a sensor that starts at x 0" {
  axes = Pointing.from_degrees(315.0, 20.0, 0.0).axes()
  north = Position { ra: 315.0, dec: 20.0 + F64(each(1..10)) / 10.0 }
  expect axes.project(north.direction())?.x == 0
}

test "a full turn never changes how an angle is rounded" (seed: u32) {
  var rng = random.new(seed)
  for _ in 0..100 {
    steps = rng.below(3_600_000_000)  // Of a ten-millionth of a degree.
    expect Pointing.from_degrees(0.0, 0.0, F64(steps) / 1e7)
      == Pointing.from_degrees(0.0, 0.0, F64(steps - 3_600_000_000) / 1e7)
  }
}
