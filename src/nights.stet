// A night runs from noon to noon at the telescope, by mean solar time, so midnight never splits
// one.
import time

// A night is known by the day number of the date on which it starts.
pub type Night = Int

// The most exposures of one night that a cell may stack in a filter.
pub type Limit = Int where it >= 1

// Degrees east of Greenwich.
pub type Longitude = F64 where -180.0 <= it <= 180.0, "must be from -180 to 180 degrees"

const seconds_per_day = 86_400
const seconds_per_degree = 240.0

pub fn starting_on(date: time.Date) -> Night { date.day_number() }

fn seconds_ahead_of_utc(longitude: Longitude) -> Int {
  (longitude * seconds_per_degree).round().to_int() else panic("a longitude is finite")
}

pub fn night_of(moment: Moment, longitude: Longitude) -> Night {
  offset = seconds_ahead_of_utc(longitude)
  (moment.seconds() + offset - seconds_per_day / 2).floor_div(seconds_per_day)
}

pub fn start_of(night: Night, longitude: Longitude) -> Moment {
  claim night_of(result, longitude) == night

  offset = seconds_ahead_of_utc(longitude)
  Moment.from_seconds(night * seconds_per_day + seconds_per_day / 2 - offset)
}

test "a night runs from local noon to local noon" {
  (longitude, timestamp, date) = each(
    (-75.0, "2026-03-01T16:59:59Z", "2026-02-28"),
    (-75.0, "2026-03-01T17:00:00Z", "2026-03-01"),
    (-75.0, "2026-03-02T09:00:00Z", "2026-03-01"),
    (150.0, "2026-03-01T09:00:00Z", "2026-03-01"),
    (150.0, "2026-03-02T05:00:00+10:00", "2026-03-01"),
    (150.0, "2026-03-02T02:00:00Z", "2026-03-02"),
    (0.0, "1950-01-02T03:00:00Z", "1950-01-01"),
    (0.0, "9999-12-31T23:00:00Z", "9999-12-31"),
  )
  moment = time.parse(timestamp) else panic("that's a timestamp")
  expect time.Date.parse(date).map(starting_on) == night_of(moment, longitude)
}

test "local noon is rounded to the nearest second" {
  (longitude, noon) = each((0.001, 43_200), (0.003, 43_199), (-0.001, 43_200), (-0.003, 43_201))
  expect night_of(Moment.from_seconds(noon), longitude) == 0
  expect night_of(Moment.from_seconds(noon) - 1ms, longitude) == -1
}
