// A slow model of the whole calculation, which calls none of the program's code. It numbers cells
// by ring, tries every exposure on every cell, projects by spherical trigonometry and adds depths
// as floats.

pub data Place { ra: F64, dec: F64 }

pub data Row {
  id: Int,
  version: Int,
  hour: Int,  // Since the start of 1970, at a telescope in Greenwich.
  place: Place,
  rotation: F64,
  filter: Text,
  is_accepted: Bool,
  depth: F64,
}

pub data Sensor { x: F64, y: F64, width: F64, height: F64, is_dead: Bool }

// What's promised is a circle and a box, both around `middle`.
pub data Survey { nside: Int, middle: Place, radius: F64, sensors: List<Sensor>, rows: List<Row> }

pub table Filter | depth: F64 | nights: Int {
  g              | 23.777     | 2
  r              | 23.333     | 3
}

// The first night of the second season.
pub const second_season = 4

fn sin(degrees: F64) -> F64 { degrees.to_radians().sin() }
fn cos(degrees: F64) -> F64 { degrees.to_radians().cos() }

// Equations 4 to 9 of Górski et al.
fn cells(nside: Int) -> List<Place> {
  var places = List<Place>()
  for ring in 1..4 * nside {
    (i, n) = (F64(min(ring, 4 * nside - ring)), F64(nside))
    z = if i < n { 1.0 - i * i / (3.0 * n * n) } else { 4.0 / 3.0 - 2.0 * i / (3.0 * n) }
    dec = (if ring > 2 * nside { -z } else { z }).asin().to_degrees()
    count = 4 * min(nside, min(ring, 4 * nside - ring))
    shift = if i < n or (ring - nside) % 2 == 0 { 0.5 } else { 0.0 }
    for j in 0..count {
      places.push(Place { ra: (F64(j) + shift) * 360.0 / F64(count), dec })
    }
  }

  places
}

fn cos_distance(a: Place, b: Place) -> F64 {
  sin(a.dec) * sin(b.dec) + cos(a.dec) * cos(b.dec) * cos(a.ra - b.ra)
}

pub fn Survey.is_in_circle(self, cell: Place) -> Bool { cos_distance(cell, @middle) > cos(@radius) }

pub fn Survey.promised(self) -> List<Place> {
  cells(@nside).filter(
    cell => (cell.dec - @middle.dec).abs() < @radius
      and (cos(cell.ra - @middle.ra) > cos(@radius) or @is_in_circle(cell))
  )
}

fn Survey.saw(self, row: Row, cell: Place) -> Bool {
  ahead = cos_distance(cell, row.place)
  turn = cell.ra - row.place.ra
  east = cos(cell.dec) * sin(turn) / ahead
  north =
    (cos(row.place.dec) * sin(cell.dec) - sin(row.place.dec) * cos(cell.dec) * cos(turn)) / ahead
  bearing = east.atan2(north).to_degrees() - row.rotation
  distance = east.hypot(north).to_degrees()
  under = @sensors.filter(
    sensor => (distance * sin(bearing) - sensor.x).abs() < sensor.width / 2.0
      and (distance * cos(bearing) - sensor.y).abs() < sensor.height / 2.0
  )
  ahead > 0.0 and not under.is_empty() and not under.any(sensor => sensor.is_dead)
}

pub data Reached { depth: F64, nights: Int }

pub fn Survey.reached(self, cell: Place, filter: Filter, before_night: Int = 1000) -> Reached {
  var best_by_id = Map<Int, F64>(), nights = Set<Int>()
  for row in @rows {
    night = (row.hour - 12) / 24
    if row.filter != filter.name or night >= before_night or not @saw(row, cell) { continue }
    if @rows.any(
      other => other.id == row.id and not other.is_accepted and other.version >= row.version
    ) {
      continue
    }

    best_by_id[row.id] = max(best_by_id.get(row.id) else 0.0, row.depth)
    nights.add(night)
  }

  var sum = 0.0
  for _, depth in best_by_id { sum += F64(10).pow(0.8 * depth) }
  Reached { depth: 1.25 * sum.log10(), nights: nights.size }
}

pub fn Survey.is_finished(self, cell: Place, before_night: Int = 1000) -> Bool {
  Filter.all.all(filter => {
    reached = @reached(cell, filter, before_night)
    reached.depth >= filter.depth and reached.nights >= filter.nights
  })
}
