import random
import ./helpers { refusal }

const header = "name,x,y,width,height,status,dead_since\n"

const layout = header + """
  west,  -0.55, 0,   1,   1,   live,
  east,   0.55, 0,   1,   1,   live,
  corner, 0.8,  0.25, 0.5, 0.5, dead,
  north,  0,    1.1, 1,   1,   dead,
  south,  0,   -1.1, 1,   1,   dead, 1970-01-11
  """

test "only a working sensor records light" {
  camera = parse(layout)
  expect camera.records(point_at(-0.5, 0.0), 0)
  expect not camera.records(point_at(0.0, 0.0), 0)  // The gap.
  expect not camera.records(point_at(0.0, 1.1), 0)  // The dead sensor.
  expect not camera.records(point_at(50.0, 0.0), 0)
}

test "a dead rectangle blocks part of a live sensor" {
  camera = parse(layout)
  expect not camera.records(point_at(0.8, 0.25), 0)
  expect camera.records(point_at(0.8, -0.25), 0)
}

test "a sensor that died keeps what it recorded before" {
  camera = parse(layout)
  expect camera.records(point_at(0.0, -1.1), 9)
  expect not camera.records(point_at(0.0, -1.1), 10)
}

test "sensors that touch leave no crack" {
  camera = parse(header + "a,0.1,0,0.2,1,live,\nb,0.3,0,0.2,1,live,")
  expect camera.records(Point { x: each(199_999, 200_000, 200_001), y: 0 }, 0)
}

test "the field reaches the sensors' farthest corner, however wide a mask is" {
  camera = parse(header + "a,-0.2,0.3,0.2,0.2,live,\n" + each("", "b,0,0,90,90,mask,2026-01-01"))
  expect camera.field_radius().to_degrees().is_near(0.5, 1e-4)
}

test "a bad layout is refused, with the reason" {
  (rows, message) = each(
    ("", "the camera has no sensors"),
    ("a,0,0,1,1,mask,\nb,2,0,1,1,mask,2026-01-01", "the camera has no sensors"),
    ("a,0,0,1,1,live,2026-01-01", "a live sensor can't have a dead_since date, on line 2"),
    ("a,0,0,0,1,live,", "width: must be above 0 and at most 180 degrees, on line 2"),
    ("a,nan,0,1,1,live,", "x: must be from -90 to 90 degrees, on line 2"),
    (
      "a,0,0,1,1,broken,",
      "status: must be one of the allowed values (live, dead, mask), on line 2",
    ),
  )
  expect refusal(() => parse(header + rows)) == message
}

test "a sensor includes its low edges, and not its high ones" {
  camera = parse(header + "a,0.5,0.5,1,1,live,")
  (offset, is_on) = each((-1, false), (0, true), (999_999, true), (1_000_000, false))
  expect camera.records(Point { x: offset, y: 500_000 }, 0) == is_on
  expect camera.records(Point { x: 500_000, y: offset }, 0) == is_on
}

test "a dead rectangle with a date can't fill the gap between two sensors" {
  rows = "a,-0.6,0,1,2,live,\nb,0.6,0,1,2,live,\nboth,0,0,2.2,2,dead,2027-01-01"
  expect refusal(() => parse(header + rows))
    == "the rectangle at x 0, y 0 has a dead_since date, so it must lie within one sensor or "
      + "clear of the others, or else have the status mask"
}

test "a sensor that died may touch the others, and a dead rectangle with no date may lie anywhere" {
  camera = parse(
    header + """
      live,   -1, 0, 1, 1,   live,
      first,   0, 0, 1, 1,   dead, 1970-01-11
      second,  1, 0, 1, 1,   dead, 1970-01-21
      whole,  -1, 0, 1, 1,   dead, 1970-01-31
      stripe,  0, 0, 9, 0.1, dead,
      """
  )
  (x, last_night) = each((0.0, 9), (1.0, 19), (-1.0, 29))
  expect camera.records(point_at(x, 0.3), last_night)
  expect not camera.records(point_at(x, 0.3), last_night + 1)
  expect not camera.records(point_at(x, 0.0), 0)
}

// Four sensors with gaps between them, of which any may die on night 20.
fn random_mosaic(edit rng: random.Rng) -> List<Text> {
  ["-3,-3", "-3,3", "3,-3", "3,3"].map(center => {
    status = if rng.below(2) == 0 { "live," } else { "dead,1970-01-21" }
    "sensor,{center},4,4,{status}"
  })
}

test "a dead patch only ever takes light away, from its own place and date" (seed: u32) {
  var rng = random.new(seed)
  var rows = random_mosaic(edit rng)
  intact = parse(header + rows.join("\n"))

  // It's smaller than a sensor, and its center is on one.
  (x, y) = ([-4, -3, -2, 2, 3, 4][rng.below(6)], [-4, -3, -2, 2, 3, 4][rng.below(6)])
  (width, height, first_night) = (1 + rng.below(3), 1 + rng.below(3), 9 + rng.below(20))
  rows.push("patch,{x},{y},{width},{height},dead,1970-01-{first_night + 1}")
  rng.shuffle(edit rows)
  damaged = parse(header + rows.join("\n")) catch _ {
    expect (width == 3 and x.abs() != 3) or (height == 3 and y.abs() != 3)  // It overhangs.
    return
  }

  for column in -12..12 {
    for row in -12..12 {
      (at_x, at_y, night) = (F64(column) / 2.0 + 0.25, F64(row) / 2.0 + 0.25, rng.below(30))
      is_under =
        (at_x - F64(x)).abs() < F64(width) / 2.0 and (at_y - F64(y)).abs() < F64(height) / 2.0
      point = point_at(at_x, at_y)
      expect damaged.records(point, night)
        == (intact.records(point, night) and not (is_under and night >= first_night))
    }
  }
}

// A rectangle in whole degrees, so that edges often meet. It may be much larger than the mosaic.
data Drawn { x: Int, y: Int, width: Int, height: Int, first_night: Int? }

fn random_rectangle(edit rng: random.Rng) -> Drawn {
  largest = [3, 12, 180][rng.below(3)]
  Drawn {
    x: rng.below(15) - 7,
    y: rng.below(15) - 7,
    width: 1 + rng.below(largest),
    height: 1 + rng.below(largest),
    first_night: if rng.below(4) == 0 { none } else { 9 + rng.below(20) },
  }
}

fn Drawn.row(self, status: Str) -> Text {
  date = @first_night.map(night => "1970-01-{night + 1}") else ""
  "drawn,{@x},{@y},{@width},{@height},{status},{date}"
}

// The place is in half degrees.
fn Drawn.blocks(self, column: Int, row: Int, night: Int) -> Bool {
  -@width <= column - 2 * @x < @width
    and -@height <= row - 2 * @y < @height
    and night >= (@first_night else night)
}

test "masks take light only from their own places and dates, and add none" (seed: u32) {
  var rng = random.new(seed)
  var rows = random_mosaic(edit rng)
  unmasked = parse(header + rows.join("\n"))
  masks = List.filled_by(1 + rng.below(3), _ => random_rectangle(edit rng))
  rows += masks.map(mask => mask.row("mask"))
  rng.shuffle(edit rows)
  masked = parse(header + rows.join("\n"))

  for column in -14..14 {
    for row in -14..14 {
      (point, night) = (point_at(F64(column) / 2.0, F64(row) / 2.0), rng.below(30))
      expect masked.records(point, night)
        == (unmasked.records(point, night)
          and not masks.any(mask => mask.blocks(column, row, night)))
    }
  }
}

test "masks never change whether a layout is refused, or why" (seed: u32) {
  var rng = random.new(seed)
  var rows = if rng.below(2) == 0 { random_mosaic(edit rng) } else { [] }
  for _ in 0..rng.below(3) { rows.push(random_rectangle(edit rng).row("dead")) }
  unmasked = refusal(() => parse(header + rows.join("\n")))
  for _ in 0..1 + rng.below(3) {
    mask = random_rectangle(edit rng).row("mask")
    rows.insert(rng.below(rows.size + 1), mask)
  }

  expect refusal(() => parse(header + rows.join("\n"))) == unmasked
}

// The field's radius sets how many exposures are tried on each cell, and the bins' width how many
// rectangles are tried for each of those.
test "rectangles that never record light widen neither the field nor the bins" (seed: u32) {
  var rng = random.new(seed)
  var rows = random_mosaic(edit rng)
  before = parse(header + rows.join("\n"))
  for _ in 0..1 + rng.below(3) {
    drawn = random_rectangle(edit rng)
    undated = Drawn { ..drawn, first_night: none }
    rows.push(if rng.below(2) == 0 { undated.row("dead") } else { drawn.row("mask") })
  }

  rng.shuffle(edit rows)
  after = parse(header + rows.join("\n"))
  expect after.field_radius() == before.field_radius()
  expect after.bin_width == before.bin_width
}

test "sensors that touch at half a microdegree leave no crack" {
  camera = parse(header + "a,1.200006,0,0.200001,1,live,\nb,1.400007,0,0.200001,1,live,")
  expect camera.records(Point { x: each(1_300_005..1_300_009), y: 0 }, 0)
}

test "sensors that touch share an edge, however many decimals they have" (seed: u32) {
  var rng = random.new(seed)
  steps_per_degree = 10.pow(1 + rng.below(9))
  pitch = 1 + rng.below(steps_per_degree)
  side = F64(pitch) / F64(steps_per_degree)
  rows = List.filled_by(21, at => {
    center = F64((at - 10) * pitch) / F64(steps_per_degree)
    "{at},{center},{center},{side},{side},live,"
  })

  sensors = parse(header + rows.join("\n")).rectangles
  for at in 1..sensors.size { expect sensors[at].low == sensors[at - 1].high }
}
