// Where the telescope pointed, and where that puts each part of the sky on the focal plane.
import ./camera { Point }
import ./sky { Microdegrees, Position, Vector }

const full_turn = 360 * sky.microdegrees_per_degree
const microdegrees_per_radian = F64(sky.microdegrees_per_degree).to_degrees()

// The rotation is the angle of the camera's y axis, east of north. At 0, its x axis points east.
pub data Pointing { ra: Microdegrees, dec: Microdegrees, rotation: Microdegrees }

// Angles that differ by a full turn give equal pointings.
pub fn Pointing.from_degrees(ra: F64, dec: F64, rotation: F64) -> Pointing {
  Pointing {
    ra: sky.microdegrees(ra).floor_mod(full_turn),
    dec: sky.microdegrees(dec),
    rotation: sky.microdegrees(rotation).floor_mod(full_turn),
  }
}

// The optical axis and the focal plane's two axes, as directions in space.
pub data Axes { optical: Vector, x: Vector, y: Vector }

pub fn Pointing.axes(self) -> Axes {
  center = Position { ra: sky.degrees(@ra), dec: sky.degrees(@dec) }
  angle = sky.degrees(@rotation).to_radians()
  Axes {
    optical: center.direction(),
    x: center.east() * angle.cos() - center.north() * angle.sin(),
    y: center.east() * angle.sin() + center.north() * angle.cos(),
  }
}

// The gnomonic (tangent-plane) projection. It's none for the sky that's behind the camera, and for
// sky so nearly side-on that its distance from the axis doesn't fit in an Int.
pub fn Axes.project(self, direction: Vector) -> Point? {
  ahead = direction.dot(@optical)
  if ahead <= 0.0 { return none }

  scale = microdegrees_per_radian / ahead
  margin = sky.tie_margin * F64(sky.microdegrees_per_degree)
  Point {
    x: try (direction.dot(@x) * scale + margin).floor().to_int(),
    y: try (direction.dot(@y) * scale + margin).floor().to_int(),
  }
}
