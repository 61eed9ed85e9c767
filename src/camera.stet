// The camera's focal plane: rectangular sensors, some of them dead, with gaps between them,
// and masks over them.
import csv
import time
import ./input { Invalid }
import ./nights { Night }
import ./sky { Microdegrees }

// A place on the focal plane, measured from the optical axis.
pub data Point { x: Microdegrees, y: Microdegrees }

// `since` is the first night on which a rectangle blocks light. Without it, it always does.
pub type Kind =
  | live                 // A working sensor.
  | dead(since: Night?)  // A sensor or a patch of one, which records light until it blocks it.
  | mask(since: Night?)  // A cover, which never records light.

// A rectangle includes its low edges and not its high ones, so two that touch leave no crack.
pub data Rectangle { low: Point, high: Point, kind: Kind }

fn Rectangle.holds(self, point: Point) -> Bool {
  @low.x <= point.x < @high.x and @low.y <= point.y < @high.y
}

fn Rectangle.is_mask(self) -> Bool { @kind is :mask(_) }

// Only these rectangles give the camera its size. The others may overhang it by any amount.
fn Rectangle.ever_records(self) -> Bool { @kind is :live | :dead(some(_)) }

fn Rectangle.blocks_on(self, night: Night) -> Bool {
  match @kind {
    :live => false
    :dead(since) | :mask(since) => if since is some(first) { night >= first } else { true }
  }
}

// The farthest that the rectangle gets from the optical axis along x, and along y.
fn Rectangle.extent(self) -> Point { Point { x: max(-@low.x, @high.x), y: max(-@low.y, @high.y) } }

spec fn Rectangle.is_within(self, limit: Int) -> Bool {
  -limit <= @low.x and @high.x <= limit and -limit <= @low.y and @high.y <= limit
}

// To spare each lookup a search of every rectangle, the focal plane is cut into square bins, and
// each lists the rectangles that touch it. Nothing records past the bins.
const bins_across = 64

pub type Camera {
  pub readonly rectangles: List<Rectangle>,
  bin_width: Microdegrees,
  bins: List<List<Rectangle>>,
}
  claim @bin_width > 0 and @bins.size == bins_across * bins_across
  claim every rectangle in @rectangles {
    not rectangle.ever_records() or rectangle.is_within(@bin_width * (bins_across / 2))
  }
  claim every listed in @bins {
    every rectangle in listed { @rectangles.has(rectangle) }
  }
  claim every bin, listed in @bins {
    every rectangle in @rectangles {
      if rectangle.touches_bin(bin, @bin_width) { listed.has(rectangle) }
    }
  }

pub fn Camera.new(take rectangles: List<Rectangle>) -> Camera {
  claim result.rectangles == old rectangles

  var extent = 0
  for rectangle in rectangles {
    if not rectangle.ever_records() { continue }
    extent = max(extent, max(rectangle.extent().x, rectangle.extent().y))
  }

  bin_width = extent / (bins_across / 2) + 1
  bins = List.filled_by(bins_across * bins_across, bin => {
    rectangles.filter(one => one.touches_bin(bin, bin_width))
  })

  Camera { rectangles, bin_width, bins }
}

fn Rectangle.touches_bin(self, bin: Int, width: Microdegrees) -> Bool {
  x = (bin % bins_across - bins_across / 2) * width
  y = (bin / bins_across - bins_across / 2) * width
  @low.x < x + width and x < @high.x and @low.y < y + width and y < @high.y
}

// Whether light that fell on this point that night was recorded. A dead rectangle blocks any live
// one under it, which is how a layout describes a sensor that's only partly dead.
pub fn Camera.records(self, point: Point, night: Night) -> Bool {
  claim result
    == (@rectangles.any(one => one.holds(point) and not one.is_mask())
      and not @rectangles.any(one => one.holds(point) and one.blocks_on(night)))

  var is_on_sensor = false
  near = @rectangles_near(point)
  for at, rectangle in near {
    invariant is_on_sensor == near[..at].any(seen => seen.holds(point) and not seen.is_mask())

    if not rectangle.holds(point) { continue }
    if rectangle.blocks_on(night) { return false }
    if not rectangle.is_mask() { is_on_sensor = true }
  }

  is_on_sensor
}

fn Camera.rectangles_near(self, point: Point) -> [Rectangle] {
  claim every rectangle in result { @rectangles.has(rectangle) }
  claim every rectangle in @rectangles {
    if rectangle.holds(point) {
      result.has(rectangle) or (not rectangle.ever_records() and result.is_empty())
    }
  }

  half = bins_across / 2
  (column, row) = (point.x.floor_div(@bin_width), point.y.floor_div(@bin_width))
  if not (-half <= column < half and -half <= row < half) { return [] }

  bin = (row + half) * bins_across + column + half

  @bins[bin]
}

// The camera sees nothing that's further than this from where it points, in radians.
pub fn Camera.field_radius(self) -> F64 {
  var radius = 0.0
  for rectangle in @rectangles {
    if not rectangle.ever_records() { continue }
    radius = max(radius, F64(rectangle.extent().x).hypot(F64(rectangle.extent().y)))
  }

  (radius / F64(sky.microdegrees_per_degree)).to_radians().atan()
}

type Offset = F64 where -90.0 <= it <= 90.0, "must be from -90 to 90 degrees"
type Side = F64 where 0.0 < it <= 180.0, "must be above 0 and at most 180 degrees"
type Status = live | dead | mask

data Row { x: Offset, y: Offset, width: Side, height: Side, status: Status, dead_since: time.Date? }

Row is csv.Csv

fn Row.rectangle(self) -> Rectangle {
  since = @dead_since.map(nights.starting_on)
  kind: Kind = match @status {
    :live if since is none => :live
    :live => fail Invalid { message: "a live sensor can't have a dead_since date" }
    :dead => :dead(since)
    :mask => :mask(since)
  }

  Rectangle {
    low: point_at(@x - @width / 2.0, @y - @height / 2.0),
    high: point_at(@x + @width / 2.0, @y + @height / 2.0),
    kind,
  }
}

fn point_at(x_degrees: F64, y_degrees: F64) -> Point {
  Point { x: sky.microdegrees(x_degrees), y: sky.microdegrees(y_degrees) }
}

fn Rectangle.overlaps(self, other: Rectangle) -> Bool {
  @low.x < other.high.x
    and other.low.x < @high.x
    and @low.y < other.high.y
    and other.low.y < @high.y
}

fn Rectangle.encloses(self, other: Rectangle) -> Bool {
  @low.x <= other.low.x
    and other.high.x <= @high.x
    and @low.y <= other.low.y
    and other.high.y <= @high.y
}

// A dead rectangle with a date records light until then. That's right for a sensor that died, and
// harmless for a patch within a sensor. But one that's partly on a sensor could be either, and as a
// patch it would fill the gap that it reaches into. Masks play no part in this.
fn ambiguous_rectangle(rectangles: [Rectangle]) -> Rectangle? {
  claim if result is none { patches_fill_no_gap(rectangles) }

  undated = rectangles.filter(one => one.kind is :live | :dead(none))
  live = undated.filter(one => one.kind is :live)
  dated = rectangles.filter(one => {
    one.kind is :dead(some(_)) and not undated.any(other => other.encloses(one))
  })

  if dated.first_where(one => live.any(other => other.overlaps(one))) is some(found) {
    return found
  }

  // What's left is the sensors that died, and the patches on those.
  died = dated.filter(one => dated.all(other => one.encloses(other) or not other.encloses(one)))
  died.first_where(one => died.any(other => other.overlaps(one) and not other.encloses(one)))
}

// Whether each dated dead rectangle on a live sensor is on some undated sensor throughout.
spec fn patches_fill_no_gap(rectangles: [Rectangle]) -> Bool {
  every patch in rectangles {
    every shared: Point {
      if patch.kind is :dead(some(_)) and patch.holds(shared) and is_on(:live, shared, rectangles) {
        every point: Point {
          if patch.holds(point) {
            is_on(:live, point, rectangles) or is_on(:dead(none), point, rectangles)
          }
        }
      }
    }
  }
}

spec fn is_on(kind: Kind, point: Point, rectangles: [Rectangle]) -> Bool {
  any rectangle in rectangles { rectangle.kind == kind and rectangle.holds(point) }
}

// Reads a layout, which is CSV with a row for each rectangle.
pub fn parse(text: Str) -> Camera {
  claim if succeeds { patches_fill_no_gap(result.rectangles) }

  file = input.open_csv<Row>(text, optional_columns: ["dead_since"])
  var rectangles = List<Rectangle>()
  file.each_row(row => rectangles.push(row.rectangle()))
  if rectangles.all(one => one.is_mask()) { fail Invalid { message: "the camera has no sensors" } }

  if ambiguous_rectangle(rectangles) is some(found) {
    x = sky.degrees((found.low.x + found.high.x) / 2)
    y = sky.degrees((found.low.y + found.high.y) / 2)
    fail Invalid {
      message: "the rectangle at x {x}, y {y} has a dead_since date, so it must lie within one "
        + "sensor or clear of the others, or else have the status mask",
    }
  }

  Camera.new(rectangles)
}
