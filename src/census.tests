// These try what `has_sound_geometry` supposes, where it has least to spare: the cell is often in a
// corner of its tile, and is only just inside the shape or the camera's field.
import random
import ./camera { Point, Rectangle }
import ./helpers { often_an_end, random_tile }
import ./pointing { Pointing }
import ./regions { Box, Circle }

// A tile of any size, and one of its cells on any finer grid.
fn random_tile_and_cell(edit rng: random.Rng) -> (Tile, Tile) {
  order = rng.below(30)
  (nside, across) = (1 << order, 1 << rng.below(30 - order))
  tile = random_tile(edit rng, nside)
  cell = Tile {
    nside: nside * across,
    face: tile.face,
    x: tile.x * across + often_an_end(edit rng, across),
    y: tile.y * across + often_an_end(edit rng, across),
  }

  (tile, cell)
}

// An angle of either sign, from a millionth of `most` up to it.
fn random_angle(edit rng: random.Rng, most: F64) -> F64 {
  most * F64(10).pow(-6.0 * rng.float()) * F64(2 * rng.below(2) - 1)
}

fn somewhere_near(edit rng: random.Rng, place: sky.Position, most: F64) -> sky.Position {
  sky.Position {
    ra: (place.ra + random_angle(edit rng, most)).floor_mod(360.0),
    dec: (place.dec + random_angle(edit rng, most)).clamp(-90.0, 90.0),
  }
}

test "a tile keeps every frame that saw one of its cells" (seed: u32) {
  var rng = random.new(seed)
  for _ in 0..200 {
    (tile, cell) = random_tile_and_cell(edit rng)
    aim = somewhere_near(edit rng, cell.center(), 40.0)
    axes = Pointing.from_degrees(aim.ra, aim.dec, 360.0 * rng.float()).axes()
    frame = Frame { axes, night: 0, weight: 1 }

    // The camera records nothing but the point where this cell lands.
    low = axes.project(cell.center().direction()) else panic("the cell is in front of the camera")
    layout =
      Camera.new([Rectangle { low, high: Point { x: low.x + 1, y: low.y + 1 }, kind: :live }])
    expect frame.saw(cell.center().direction(), layout)
    expect is_frame_found(frame, layout, layout.field_radius(), tile, cell)
  }
}

test "a tile keeps every circle that holds one of its cells" (seed: u32) {
  var rng = random.new(seed)
  for _ in 0..200 {
    (tile, cell) = random_tile_and_cell(edit rng)
    middle = somewhere_near(edit rng, cell.center(), 180.0)
    radius = cell.center().degrees_from(middle)
    shape = Shape.circle(Circle { ra: middle.ra, dec: middle.dec, radius })
    expect shape.contains(cell.center())
    expect is_shape_found(shape, tile, cell)
  }
}

test "a tile keeps every box that holds one of its cells" (seed: u32) {
  var rng = random.new(seed)
  for _ in 0..200 {
    (tile, cell) = random_tile_and_cell(edit rng)
    center = cell.center()
    (ra_from, ra_to) = range_ending_near(center.ra, random_angle(edit rng, 359.0))
    (dec_from, dec_to) = range_ending_near(center.dec, random_angle(edit rng, 180.0))
    box = Box {
      ra_from: ra_from.floor_mod(360.0),
      ra_to: ra_to.floor_mod(360.0),
      dec_from: max(dec_from, -90.0),
      dec_to: min(dec_to, 90.0),
    }

    shape = Shape.box(box)
    expect shape.contains(center)
    expect is_shape_found(shape, tile, cell)
  }
}

// The range starts at the angle if the length is positive, and otherwise ends just after it.
fn range_ending_near(angle: F64, length: F64) -> (F64, F64) {
  if length > 0.0 { (angle, angle + length) } else { (angle + length, angle + 1e-12) }
}
