import ./pointing { Pointing }
import ./stacking { Frame, Goal }

const whole_sky = `{"type": "box", "ra_from": 0, "ra_to": 360, "dec_from": -90, "dec_to": 90}`
const north = `{"type": "box", "ra_from": 0, "ra_to": 360, "dec_from": 0.01, "dec_to": 90}`

// Measures what one exposure finishes, with a region for each shape.
fn measure_one(nside: Int, shapes: [Str], sensors: Str, pointing: Pointing) -> Coverage {
  regions =
    List.filled_by(shapes.size, at => `{"name": "` + "{at}" + `", "shapes": [` + shapes[at] + "]}")
  promised = plan.parse(
    `{"name": "Test", "longitude": 0, "nside": `
      + "{nside},"
      + `"filters": [{"name": "g", "depth": 24, "nights": 1}],`
      + `"seasons": [{"name": "A", "starts": "1970-01-01"}], "regions": [`
      + regions.join(",")
      + "]}"
  )
  band =
    Band.new(Goal { weight: 1, nights: 1 }, [Frame { axes: pointing.axes(), night: 0, weight: 1 }])
  measure(promised, camera.parse("x,y,width,height,status\n{sensors}"), [band])
}

test "a cell in two regions counts in each, but only once in the whole" {
  nside = each(1, 8, 32)
  found =
    measure_one(nside, [whole_sky, north], "0,0,1,1,live", Pointing.from_degrees(0.0, 0.0, 0.0))
  expect found.whole.cells == 12 * nside * nside
  expect found.by_region[0] == found.whole
  expect found.by_region[1].cells == (12 * nside * nside - 4 * nside) / 2
}

test "an exposure finishes the area of its live sensors, wherever it points" {
  (ra, dec) = each((100.0, 20.0), (0.0, 0.0), (359.9, -41.8), (0.0, 90.0), (200.0, -89.5))
  around = `{"type": "circle", "radius": 2.5, "ra": ` + "{ra}" + `, "dec": ` + "{dec}}"
  sensors = "-0.6,0,1,1,live\n0.6,0,1,1,live\n0,1.1,1,1,dead"
  found = measure_one(1024, [around], sensors, Pointing.from_degrees(ra, dec, 25.0))
  expect (F64(found.whole.finished()) * grid.cell_area(1024)).is_near(2.0, 0.03)
}

// Whether the program counts the ring of cells at `dec` in the box above it, and in the one below.
fn boxes_with_ring(nside: Int, dec: F64) -> (Bool, Bool) {
  boxes = [(dec, dec + 0.001), (dec - 0.001, dec)].map(((from, to)) => """
    \{"type": "box", "ra_from": 0, "ra_to": 360, "dec_from": {from}, "dec_to": {to}}
    """)
  found =
    measure_one(nside, [boxes[0], boxes[1]], "0,0,1,1,live", Pointing.from_degrees(0.0, 0.0, 0.0))
  (found.by_region.has(0), found.by_region.has(1))
}

test "a ring of cells on a box's edge belongs to the box that's north of it" {
  expect boxes_with_ring(each(4, 64), each(-30.0, 0.0, 30.0)) == (true, false)
}
