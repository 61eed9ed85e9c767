// The camera's focal plane: rectangular sensors, some of them dead, with gaps between them,
// and masks over them.
import csv
import time
import ./input { Invalid }
import ./nights { Night }
import ./sky { Microdegrees }

// A place on the focal plane, measured from the optical axis.
pub data Point { x: Microdegrees, y: Microdegrees }

// A mask is a rectangle that never records light. It only blocks it, always if it has no date.
pub type Health = live | dead | dead_since(Night) | mask(since: Night?)

// A sensor includes its low edges and not its high ones, so two that touch leave no crack.
pub data Sensor { low: Point, high: Point, health: Health }

fn Sensor.holds(self, point: Point) -> Bool {
  @low.x <= point.x < @high.x and @low.y <= point.y < @high.y
}

fn Sensor.is_mask(self) -> Bool { @health is :mask(_) }

// Only these rectangles give the camera its size. The others may overhang it by any amount.
fn Sensor.ever_records(self) -> Bool { @health is :live | :dead_since(_) }

fn Sensor.blocks_on(self, night: Night) -> Bool {
  match @health {
    :live => false
    :dead | :mask(none) => true
    :dead_since(first_night) | :mask(some(first_night)) => night >= first_night
  }
}

// The farthest that the sensor gets from the optical axis along x, and along y.
fn Sensor.extent(self) -> Point { Point { x: max(-@low.x, @high.x), y: max(-@low.y, @high.y) } }

spec fn Sensor.is_within(self, limit: Int) -> Bool {
  -limit <= @low.x and @high.x <= limit and -limit <= @low.y and @high.y <= limit
}

// To spare each lookup a search of every sensor, the focal plane is cut into square bins, and each
// lists the sensors and masks that touch it. Nothing records past the bins.
const bins_across = 64

pub type Camera {
  pub readonly sensors: List<Sensor>,
  bin_width: Microdegrees,
  bins: List<List<Sensor>>,
}
  claim @bin_width > 0 and @bins.size == bins_across * bins_across
  claim every sensor in @sensors {
    not sensor.ever_records() or sensor.is_within(@bin_width * (bins_across / 2))
  }
  claim every listed in @bins {
    every sensor in listed { @sensors.has(sensor) }
  }
  claim every bin, listed in @bins {
    every sensor in @sensors {
      if sensor.touches_bin(bin, @bin_width) { listed.has(sensor) }
    }
  }

pub fn Camera.new(take sensors: List<Sensor>) -> Camera {
  claim result.sensors == old sensors

  var extent = 0
  for sensor in sensors {
    if not sensor.ever_records() { continue }
    extent = max(extent, max(sensor.extent().x, sensor.extent().y))
  }

  bin_width = extent / (bins_across / 2) + 1
  bins = List.filled_by(bins_across * bins_across, bin => {
    sensors.filter(sensor => sensor.touches_bin(bin, bin_width))
  })

  Camera { sensors, bin_width, bins }
}

fn Sensor.touches_bin(self, bin: Int, width: Microdegrees) -> Bool {
  x = (bin % bins_across - bins_across / 2) * width
  y = (bin / bins_across - bins_across / 2) * width
  @low.x < x + width and x < @high.x and @low.y < y + width and y < @high.y
}

// Whether light that fell on this point that night was recorded. A dead rectangle blocks any live
// one under it, which is how a layout describes a sensor that's only partly dead.
pub fn Camera.records(self, point: Point, night: Night) -> Bool {
  claim result
    == (@sensors.any(sensor => sensor.holds(point) and not sensor.is_mask())
      and not @sensors.any(sensor => sensor.holds(point) and sensor.blocks_on(night)))

  var is_on_sensor = false
  near = @sensors_near(point)
  for at, sensor in near {
    invariant is_on_sensor == near[..at].any(seen => seen.holds(point) and not seen.is_mask())

    if not sensor.holds(point) { continue }
    if sensor.blocks_on(night) { return false }
    if not sensor.is_mask() { is_on_sensor = true }
  }

  is_on_sensor
}

fn Camera.sensors_near(self, point: Point) -> [Sensor] {
  claim every sensor in result { @sensors.has(sensor) }
  claim every sensor in @sensors {
    if sensor.holds(point) {
      result.has(sensor) or (not sensor.ever_records() and result.is_empty())
    }
  }

  half = bins_across / 2
  (column, row) = (point.x.floor_div(@bin_width), point.y.floor_div(@bin_width))
  if not (-half <= column < half and -half <= row < half) { return [] }

  bin = (row + half) * bins_across + column + half

  @bins[bin]
}

// The camera sees nothing that's further than this from where it points, in radians.
pub fn Camera.field_radius(self) -> F64 {
  var radius = 0.0
  for sensor in @sensors {
    if not sensor.ever_records() { continue }
    radius = max(radius, F64(sensor.extent().x).hypot(F64(sensor.extent().y)))
  }

  (radius / F64(sky.microdegrees_per_degree)).to_radians().atan()
}

type Offset = F64 where -90.0 <= it <= 90.0, "must be from -90 to 90 degrees"
type Side = F64 where 0.0 < it <= 180.0, "must be above 0 and at most 180 degrees"
type Status = live | dead | mask

data Row { x: Offset, y: Offset, width: Side, height: Side, status: Status, dead_since: time.Date? }

Row is csv.Csv

fn Row.sensor(self) -> Sensor {
  health: Health = match (@status, @dead_since) {
    (:live, none) => :live
    (:live, some(_)) => fail Invalid { message: "a live sensor can't have a dead_since date" }
    (:dead, none) => :dead
    (:dead, some(date)) => :dead_since(nights.starting_on(date))
    (:mask, date) => :mask(date.map(nights.starting_on))
  }

  Sensor {
    low: point_at(@x - @width / 2.0, @y - @height / 2.0),
    high: point_at(@x + @width / 2.0, @y + @height / 2.0),
    health,
  }
}

fn point_at(x_degrees: F64, y_degrees: F64) -> Point {
  Point { x: sky.microdegrees(x_degrees), y: sky.microdegrees(y_degrees) }
}

fn Sensor.overlaps(self, other: Sensor) -> Bool {
  @low.x < other.high.x
    and other.low.x < @high.x
    and @low.y < other.high.y
    and other.low.y < @high.y
}

fn Sensor.encloses(self, other: Sensor) -> Bool {
  @low.x <= other.low.x
    and other.high.x <= @high.x
    and @low.y <= other.low.y
    and other.high.y <= @high.y
}

// A dead rectangle with a date records light until then. That's right for a sensor that died, and
// harmless for a patch within a sensor. But one that's partly on a sensor could be either, and as a
// patch it would fill the gap that it reaches into. Masks play no part in this.
fn ambiguous_rectangle(sensors: [Sensor]) -> Sensor? {
  claim if result is none { patches_fill_no_gap(sensors) }

  undated = sensors.filter(sensor => sensor.health is :live | :dead)
  live = undated.filter(sensor => sensor.health is :live)
  dated = sensors.filter(sensor => {
    sensor.health is :dead_since(_) and not undated.any(other => other.encloses(sensor))
  })

  if dated.first_where(sensor => live.any(other => other.overlaps(sensor))) is some(found) {
    return found
  }

  // What's left is the sensors that died, and the patches on those.
  died =
    dated.filter(sensor => dated.all(other => sensor.encloses(other) or not other.encloses(sensor)))
  died.first_where(
    sensor => died.any(other => other.overlaps(sensor) and not other.encloses(sensor))
  )
}

// Whether each dated dead rectangle on a live sensor is on some undated sensor throughout.
spec fn patches_fill_no_gap(sensors: [Sensor]) -> Bool {
  every patch in sensors {
    every shared: Point {
      if patch.health is :dead_since(_) and patch.holds(shared) and is_on(:live, shared, sensors) {
        every point: Point {
          if patch.holds(point) { is_on(:live, point, sensors) or is_on(:dead, point, sensors) }
        }
      }
    }
  }
}

spec fn is_on(health: Health, point: Point, sensors: [Sensor]) -> Bool {
  any sensor in sensors { sensor.health == health and sensor.holds(point) }
}

// Reads a layout, which is CSV with a row for each sensor or mask.
pub fn parse(text: Str) -> Camera {
  claim if succeeds { patches_fill_no_gap(result.sensors) }

  var sensors = List<Sensor>()
  input.each_row<Row>(text, ["dead_since"], (row, _) => sensors.push(row.sensor()))
  if sensors.all(sensor => sensor.is_mask()) {
    fail Invalid { message: "the camera has no sensors" }
  }

  if ambiguous_rectangle(sensors) is some(found) {
    x = sky.degrees((found.low.x + found.high.x) / 2)
    y = sky.degrees((found.low.y + found.high.y) / 2)
    fail Invalid {
      message: "the rectangle at x {x}, y {y} has a dead_since date, so it must lie within one "
        + "sensor or clear of the others, or else have the status mask",
    }
  }

  Camera.new(sensors)
}
