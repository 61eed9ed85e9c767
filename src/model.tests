// A slow model of the whole calculation, which calls none of the program's code. It numbers cells
// by ring, tries every exposure on every cell, projects by spherical trigonometry and adds depths
// as floats.

pub data Place { ra: F64, dec: F64 }

pub data Row {
  id: Int,
  version: Int,
  second: Int,  // Since the start of 1970, in UTC.
  place: Place,
  rotation: F64,
  filter: Text,
  is_accepted: Bool,
  depth: F64,
  seeing: F64?,
}

pub type Status = live | dead | mask

// A night is the day number of its date.
pub data Rectangle {
  x: F64,
  y: F64,
  width: F64,
  height: F64,
  status: Status,
  dead_since: Int? = none,
}

pub data Filter {
  name: Text,
  depth: F64,
  nights: Int,
  max_seeing: F64?,
  min_exposure_depth: F64?,
  max_per_night: Int?,
}

// What's promised is a circle and a box, both around `middle`.
pub data Survey {
  nside: Int,
  longitude: F64,
  filters: List<Filter>,
  seasons: List<Int>,  // The first night of each.
  middle: Place,
  radius: F64,
  layout: List<Rectangle>,
  rows: List<Row>,
}

fn sin(degrees: F64) -> F64 { degrees.to_radians().sin() }
fn cos(degrees: F64) -> F64 { degrees.to_radians().cos() }

// Equations 4 to 9 of Górski et al.
fn cells(nside: Int) -> List<Place> {
  var places = List<Place>()
  for ring in 1..4 * nside {
    (i, n) = (F64(min(ring, 4 * nside - ring)), F64(nside))
    z = if i < n { 1.0 - i * i / (3.0 * n * n) } else { 4.0 / 3.0 - 2.0 * i / (3.0 * n) }
    dec = (if ring > 2 * nside { -z } else { z }).asin().to_degrees()
    count = 4 * min(nside, min(ring, 4 * nside - ring))
    shift = if i < n or (ring - nside) % 2 == 0 { 0.5 } else { 0.0 }
    for j in 0..count {
      places.push(Place { ra: (F64(j) + shift) * 360.0 / F64(count), dec })
    }
  }

  places
}

fn cos_distance(a: Place, b: Place) -> F64 {
  sin(a.dec) * sin(b.dec) + cos(a.dec) * cos(b.dec) * cos(a.ra - b.ra)
}

pub fn Survey.is_in_circle(self, cell: Place) -> Bool { cos_distance(cell, @middle) > cos(@radius) }

pub fn Survey.is_in_box(self, cell: Place) -> Bool {
  (cell.dec - @middle.dec).abs() < @radius and cos(cell.ra - @middle.ra) > cos(@radius)
}

pub fn Survey.promised(self) -> List<Place> {
  cells(@nside).filter(
    cell => (cell.dec - @middle.dec).abs() < @radius and (@is_in_box(cell) or @is_in_circle(cell))
  )
}

// The position of the row's season.
pub fn Survey.season_of(self, row: Row) -> Int {
  @seasons.count(first_night => first_night <= @night_of(row)) - 1
}

fn Survey.night_of(self, row: Row) -> Int {
  local_days = (F64(row.second) + @longitude / 15.0 * 3600.0) / 86400.0
  (local_days - 0.5 + 1e-7).floor().to_int() else panic("it's finite")  // Noon starts a night.
}

fn Survey.saw(self, row: Row, cell: Place) -> Bool {
  ahead = cos_distance(cell, row.place)
  turn = cell.ra - row.place.ra
  east = cos(cell.dec) * sin(turn) / ahead
  north =
    (cos(row.place.dec) * sin(cell.dec) - sin(row.place.dec) * cos(cell.dec) * cos(turn)) / ahead
  bearing = east.atan2(north).to_degrees() - row.rotation
  distance = east.hypot(north).to_degrees()
  under = @layout.filter(
    one => (distance * sin(bearing) - one.x).abs() < one.width / 2.0
      and (distance * cos(bearing) - one.y).abs() < one.height / 2.0
  )
  night = @night_of(row)
  ahead > 0.0
    and under.any(one => one.status != :mask)
    and not under.any(one => one.status != :live and night >= (one.dead_since else night))
}

// The best usable row of each exposure in a filter.
pub fn Survey.counted(self, filter: Filter) -> List<Row> {
  var best_by_id = Map<Int, Row>()
  for row in @rows.sorted_by(row => row.depth) {
    if row.filter != filter.name or row.depth < (filter.min_exposure_depth else 0.0) { continue }
    if filter.max_seeing is some(limit) and (row.seeing else F64.infinity()) > limit { continue }
    if @rows.any(
      other => other.id == row.id and not other.is_accepted and other.version >= row.version
    ) {
      continue
    }

    best_by_id[row.id] = row
  }

  best_by_id.values()
}

pub data Reached { depth: F64, nights: Int }

pub fn Reached.meets(self, filter: Filter) -> Bool {
  @depth >= filter.depth and @nights >= filter.nights
}

fn Survey.stack(self, filter: Filter, rows: [Row]) -> Reached {
  var sum = 0.0, by_night = Map<Int, Int>()
  for row in rows.sorted_by(row => -row.depth) {
    edit taken = by_night.get_or_insert(@night_of(row), 0)
    if taken == filter.max_per_night { continue }
    taken += 1
    sum += F64(10).pow(0.8 * row.depth)
  }

  Reached { depth: 1.25 * sum.log10(), nights: by_night.size }
}

pub data Cell {
  place: Place,
  reached: List<Reached>,      // In each filter.
  is_finished_by: List<Bool>,  // The end of each season.
}

pub fn Cell.is_finished(self) -> Bool { @is_finished_by.last() == true }

pub fn Survey.measure(self) -> List<Cell> {
  counted = @filters.map(filter => @counted(filter))
  @promised().map(place => {
    seen = counted.map(rows => rows.filter(row => @saw(row, place)))
    var is_finished_by = List.filled(@seasons.size, true)
    for season in 0..@seasons.size {
      for at, filter in @filters {
        so_far = seen[at].filter(row => @season_of(row) <= season)
        if not @stack(filter, so_far).meets(filter) { is_finished_by[season] = false }
      }
    }

    reached = List.filled_by(@filters.size, at => @stack(@filters[at], seen[at]))
    Cell { place, reached, is_finished_by }
  })
}

pub data Pick { row: Row, finishes: Int = 0, meets: Int = 0, helps: Int = 0 }

fn Survey.stack_in(self, filter: Filter, rows: [Row]) -> Reached {
  @stack(filter, rows.filter(row => row.filter == filter.name))
}

fn Survey.are_enough(self, rows: [Row]) -> Bool {
  @filters.all(filter => @stack_in(filter, rows).meets(filter))
}

// The rows that count, of those that saw a promised cell.
data History { place: Place, rows: List<Row> }

fn Survey.weigh(self, row: Row, filter: Filter, cells: [History]) -> Pick {
  var pick = Pick { row }
  for cell in cells {
    if not @saw(row, cell.place) { continue }

    rows = cell.rows + [row]
    (before, after) = (@stack_in(filter, cell.rows), @stack_in(filter, rows))
    pick.finishes += Int(not @are_enough(cell.rows) and @are_enough(rows))
    pick.meets += Int(not before.meets(filter) and after.meets(filter))
    pick.helps += Int(
      (before.depth < filter.depth and after.depth > before.depth)
        or (before.nights < filter.nights and after.nights > before.nights)
    )
  }

  pick
}

// The candidates that aren't set aside. Each is an accepted row, on the night that's being planned.
pub fn Survey.usable(self, candidates: [Row]) -> List<(Row, Filter)> {
  offered = Survey { ..self, rows: candidates }
  @filters.flat_map(filter => offered.counted(filter).map(row => (row, filter)))
}

// Weighs every candidate afresh for each pick.
pub fn Survey.pick(self, candidates: [Row], count: Int) -> List<Pick> {
  logged = @filters.flat_map(filter => @counted(filter))
  var cells =
    @promised().map(place => History { place, rows: logged.filter(row => @saw(row, place)) })
  var left = @usable(candidates), picks = List<Pick>()
  for _ in 0..count {
    ranked = left
      .map(((row, filter)) => @weigh(row, filter, cells))
      .filter(pick => pick.helps > 0)
      .sorted_by(
        pick => (-pick.finishes, -pick.meets, -pick.helps, -pick.row.depth, "{pick.row.id}")
      )
    best = ranked.first() else break
    picks.push(best)
    left.retain(((row, _)) => row.id != best.row.id)
    for edit cell in cells {
      if @saw(best.row, cell.place) { cell.rows.push(best.row) }
    }
  }

  picks
}
