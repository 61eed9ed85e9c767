// Places on the sky. Distances are worked out between unit vectors, which have no seam at right
// ascension 0 and nothing special at the poles.
import vectors

pub type Vector = vectors.Vec3<F64>

// An angle in millionths of a degree, for those that have to compare exactly.
pub type Microdegrees = Int

pub const microdegrees_per_degree = 1_000_000

// Round numbers put things exactly on an edge, where the floats' errors would choose the side.
// Adding this many degrees settles it: it's far more than those errors, and far less than any cell.
pub const tie_margin = 1e-11

// Halves are rounded up.
pub fn microdegrees(degrees: F64) -> Microdegrees {
  ((degrees + tie_margin) * F64(microdegrees_per_degree)).round().to_int()
    else panic("an angle's range is checked as it's read")
}

pub fn degrees(angle: Microdegrees) -> F64 { F64(angle) / F64(microdegrees_per_degree) }

pub type RightAscension = F64 where 0.0 <= it <= 360.0, "must be from 0 to 360 degrees"
pub type Declination = F64 where -90.0 <= it <= 90.0, "must be from -90 to 90 degrees"

// Right ascension and declination, in degrees.
pub data Position { ra: F64, dec: F64 }

pub fn Position.direction(self) -> Vector {
  (ra, dec) = (@ra.to_radians(), @dec.to_radians())
  vectors.vec3(dec.cos() * ra.cos(), dec.cos() * ra.sin(), dec.sin())
}

// At a pole, this is the east of someone who arrived along the position's own meridian.
pub fn Position.east(self) -> Vector {
  ra = @ra.to_radians()
  vectors.vec3(-ra.sin(), ra.cos(), 0.0)
}

pub fn Position.north(self) -> Vector { @direction().cross(@east()) }

pub fn Position.degrees_from(self, other: Position) -> F64 {
  (a, b) = (@direction(), other.direction())
  a.cross(b).length().atan2(a.dot(b)).to_degrees()
}

// Whether the straight line between two directions is at most `chord` long. A chord is never longer
// than its angle in radians, so passing an angle errs on the side of true.
pub fn are_within(a: Vector, b: Vector, chord: F64) -> Bool {
  (a - b).length_squared() <= chord * chord
}

// The directions that are within a chord of a center.
pub data Cap { center: Vector, chord: F64 }

pub fn Cap.contains(self, direction: Vector) -> Bool { are_within(direction, @center, @chord) }

test "right ascension 0 and 360 are the same place" {
  start = Position { ra: 0.0, dec: 20.0 }
  expect are_within(start.direction(), Position { ..start, ra: 360.0 }.direction(), 1e-12)
}

test "east and north point the way that the coordinates grow" {
  here = Position { ra: each(0.0, 100.0, 359.99), dec: each(-89.0, 0.0, 60.0) }
  expect Position { ..here, ra: here.ra + 0.1 }.direction().dot(here.east()) > 0.0
  expect Position { ..here, dec: here.dec + 0.1 }.direction().dot(here.north()) > 0.0
}
