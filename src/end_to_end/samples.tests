// The surveys, cameras and exposures that the tests in this folder start from.
import json { Json }

// A survey file. These aren't the program's own types, so they can hold what it refuses, and they
// don't follow a change to its format.
pub data Survey {
  name: Text = "S",
  nside: Int,
  longitude: F64 = 0.0,
  filters: List<Filter>,
  seasons: List<Season> = [first_season],
  regions: List<Region>,
}

pub Survey is Json

pub data Filter {
  name: Text,
  depth: F64,
  nights: Int,
  max_seeing: F64? = none,
  min_exposure_depth: F64? = none,
  max_per_night: Int? = none,
}

pub data Season { name: Text, starts: Text }
pub data Region { name: Text, shapes: List<Shape> }
pub data Circle { ra: F64, dec: F64, radius: F64 }
pub data Box { ra_from: F64, ra_to: F64, dec_from: F64, dec_to: F64 }
pub type Shape = circle(Circle) | box(Box)

pub Shape is Json { tag = :member("type") }

pub fn circle(name: Str, ra: F64, dec: F64, radius: F64) -> Region {
  Region { name, shapes: [:circle(Circle { ra, dec, radius })] }
}

// A box that reaches one degree north and south.
pub fn on_equator(name: Str, ra_from: F64, ra_to: F64) -> Region {
  Region { name, shapes: [:box(Box { ra_from, ra_to, dec_from: -1.0, dec_to: 1.0 })] }
}

pub const g = Filter { name: "g", depth: 24.3, nights: 1 }
pub const r = Filter { name: "r", depth: 24.0, nights: 1 }
pub const first_season = Season { name: "A", starts: "2026-01-01" }

// This has 237 cells, which make 12.43 deg².
pub const wide_field = Survey {
  nside: 256,
  filters: [g],
  regions: [circle("F", ra: 10.0, dec: 0.0, radius: 2.0)],
}

// This has 241 cells, which make 0.790 deg².
pub const small_field = Survey {
  nside: 1024,
  filters: [g],
  regions: [circle("F", ra: 10.0, dec: 0.0, radius: 0.5)],
}

// This holds no cell of wide_field's grid.
pub const speck = circle("Speck", ra: 50.0, dec: 5.0, radius: 0.01)

pub const camera_header = "x,y,width,height,status,dead_since\n"

// Each of these covers the field of its size in one exposure.
pub const wide_sensor = camera_header + "0,0,6,6,live,\n"
pub const small_sensor = camera_header + "0,0,2,2,live,\n"

// A row of a log, which points at the middle of both fields and is deep enough for g by itself.
pub const deep_row = "101,1,2026-02-01T03:00:00Z,10,0,0,g,accepted,24.5,1"
