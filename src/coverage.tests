import random
import ./camera { Point }
import ./helpers { random_tile }
import ./pointing { Pointing }
import ./regions
import ./stacking { Frame, Goal }

const whole_sky = `{"type": "box", "ra_from": 0, "ra_to": 360, "dec_from": -90, "dec_to": 90}`
const north = `{"type": "box", "ra_from": 0, "ra_to": 360, "dec_from": 0.01, "dec_to": 90}`

// A plan with a region for each shape.
fn plan_of(nside: Int, shapes: [Str]) -> Plan {
  named =
    List.filled_by(shapes.size, at => `{"name": "` + "{at}" + `", "shapes": [` + shapes[at] + "]}")
  plan.parse(
    `{"name": "Test", "longitude": 0, "nside": `
      + "{nside},"
      + `"filters": [{"name": "g", "depth": 24, "nights": 1}],`
      + `"seasons": [{"name": "A", "starts": "1970-01-01"}], "regions": [`
      + named.join(",")
      + "]}"
  )
}

// Measures what one exposure finishes.
fn measure_one(nside: Int, shapes: [Str], sensors: Str, pointing: Pointing) -> Coverage {
  band =
    Band.new(Goal { weight: 1, nights: 1 }, [Frame { axes: pointing.axes(), night: 0, weight: 1 }])
  measure(
    plan_of(nside, shapes),
    camera.parse("x,y,width,height,status\n{sensors}"),
    [band],
    proof_only(Exposures.new()),
  )
}

test "a cell in two regions counts in each, but only once in the whole" {
  nside = each(1, 8, 32)
  found =
    measure_one(nside, [whole_sky, north], "0,0,1,1,live", Pointing.from_degrees(0.0, 0.0, 0.0))
  expect found.whole.cells == 12 * nside * nside
  expect found.by_region[0] == found.whole
  expect found.by_region[1].cells == (12 * nside * nside - 4 * nside) / 2
}

test "an exposure finishes the area of its live sensors, wherever it points" {
  (ra, dec) = each((100.0, 20.0), (0.0, 0.0), (359.9, -41.8), (0.0, 90.0), (200.0, -89.5))
  around = `{"type": "circle", "radius": 2.5, "ra": ` + "{ra}" + `, "dec": ` + "{dec}}"
  sensors = "-0.6,0,1,1,live\n0.6,0,1,1,live\n0,1.1,1,1,dead"
  found = measure_one(1024, [around], sensors, Pointing.from_degrees(ra, dec, 25.0))
  expect (F64(found.whole.finished()) * grid.cell_area(1024)).is_near(2.0, 0.03)
}

// Whether the program counts the ring of cells at `dec` in the box above it, and in the one below.
fn boxes_with_ring(nside: Int, dec: F64) -> (Bool, Bool) {
  boxes = [(dec, dec + 0.001), (dec - 0.001, dec)].map(((from, to)) => """
    \{"type": "box", "ra_from": 0, "ra_to": 360, "dec_from": {from}, "dec_to": {to}}
    """)
  found =
    measure_one(nside, [boxes[0], boxes[1]], "0,0,1,1,live", Pointing.from_degrees(0.0, 0.0, 0.0))
  (found.by_region.has(0), found.by_region.has(1))
}

test "a ring of cells on a box's edge belongs to the box that's north of it" {
  expect boxes_with_ring(each(4, 64), each(-30.0, 0.0, 30.0)) == (true, false)
}

// The sweep drops frames and regions that can't reach a tile. The next test is of cases where it
// has least to spare: the camera is one small sensor at the edge of a field that's far wider than a
// tile, and the region's edge runs through what that sensor sees.
test "the sweep counts what trying every frame on every cell does" (seed: u32, order: Order) {
  var rng = random.new(seed)
  nside = 1 << order
  patch = random_tile(edit rng, nside / 32)
  (target, cell_width) = (patch.center(), grid.cell_area(nside).sqrt())

  // The tile holds the circle of this radius around its center, however it's stretched.
  circle = regions.Circle { ra: target.ra, dec: target.dec, radius: 8.0 * cell_width }
  var promised = plan_of(nside, [whole_sky])
  promised.regions[0].shapes = [:circle(circle)]

  reach = [0.1, 2.0, 30.0][rng.below(3)]
  axes = Pointing.from_degrees(
    target.ra + reach * (rng.float() - 0.5),
    (target.dec + reach * (rng.float() - 0.5)).clamp(-90.0, 90.0),
    360.0 * rng.float(),
  ).axes()
  corner = axes.project(target.direction()) else panic("the target is in front of the camera")
  layout = Camera.new([sensor_ending_at(corner, sky.microdegrees(20.0 * cell_width))])
  band = Band.new(Goal { weight: 1, nights: 1 }, [Frame { axes, night: 0, weight: 1 }])

  centers = patch.split(32)
    .map(cell => cell.center())
    .filter(center => promised.regions[0].contains(center))
  seen = centers.count(center => band.stack_at(center.direction(), layout).nights > 0)
  found = measure(promised, layout, [band], proof_only(Exposures.new())).whole
  expect 0 < seen < centers.size
  expect (found.cells, found.finished()) == (centers.size, seen)
}

type Order = Int where 8 <= it <= 24

// A square sensor that runs from a corner toward the optical axis.
fn sensor_ending_at(corner: Point, side: Int) -> camera.Rectangle {
  low = Point {
    x: if corner.x > 0 { corner.x - side } else { corner.x },
    y: if corner.y > 0 { corner.y - side } else { corner.y },
  }

  camera.Rectangle { low, high: Point { x: low.x + side, y: low.y + side }, kind: :live }
}

test "a circle around the pole holds the whole ring of cells on its edge" {
  cap = """
    \{"type": "circle", "ra": {each(0, 17, 100)}, "dec": -90, "radius": 60}
    """
  found = measure_one(64, [cap], "0,0,1,1,live", Pointing.from_degrees(0.0, 0.0, 0.0))

  // That's a quarter of the sky, and the outer halves of the ring's 256 cells.
  expect found.whole.cells == 3 * 64 * 64 + 128
}

// The grid is the same after a quarter turn. Round numbers put many cells exactly on an edge.
test "a quarter turn of the sky changes no count" (seed: u32) {
  var rng = random.new(seed)
  (ra, dec) = (45 * rng.below(2), 15 * rng.below(13) - 90)
  (radius, rotation) = (15 + 15 * rng.below(12), 45 * rng.below(8))
  counts = [0, 90, 180, 270].map(turn => {
    around = """
      \{"type": "circle", "ra": {ra + turn}, "dec": {dec}, "radius": {radius}}
      """
    pointing = Pointing.from_degrees(F64(ra + turn), F64(dec), F64(rotation))
    measure_one(16, [around], "45,45,90,90,live", pointing).whole
  })

  expect counts.all(count => count == counts[0])
}
