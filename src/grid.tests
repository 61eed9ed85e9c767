import ./sky

fn centers(nside: Nside) -> List<Position> {
  faces().flat_map(face => face.split(nside)).map(cell => cell.center())
}

expect (cell_area(1) * 12.0).is_near(41252.96125, 1e-5)
expect cell_area(1024).is_near(0.00327849, 1e-8)

test "the centers at nside 2 are HEALPix's" {
  (number, ra, dec) = each(
    (0, 45.0, 19.471221),
    (1, 67.5, 41.810315),
    (2, 22.5, 41.810315),
    (3, 45.0, 66.443536),
    (16, 0.0, -19.471221),
    (18, 337.5, 0.0),
    (44, 315.0, -66.443536),
  )
  center = centers(2)[number]
  expect center.ra == ra and center.dec.is_near(dec, 1e-6)
}

test "no two cells have the same center" {
  expect Set.of(centers(16).map(center => "{center}")).size == 12 * 16 * 16
}

test "equal areas hold equal numbers of cells, wherever they are" {
  middle = Position { ra: each(0.0, 77.0), dec: each(-90.0, -42.0, 0.0, 65.0, 90.0) }.direction()

  // A chord of 1 takes in a quarter of the sky, which is 3,072 of these cells. A polar cap's edge
  // runs through a ring of 128, so it's off by half of those.
  inside = centers(32).count(center => sky.are_within(center.direction(), middle, 1.0))
  expect (inside - 3072).abs() <= 64
}

fn holds_its_corners(tile: Tile) -> Bool {
  factor = max_nside / tile.nside
  [(0, 0), (0, factor - 1), (factor - 1, 0), (factor - 1, factor - 1)].all(((x, y)) => {
    corner = Tile { ..tile, nside: max_nside, x: tile.x * factor + x, y: tile.y * factor + y }
    chord = (corner.center().direction() - tile.center().direction()).length()
    2.0 * (chord / 2.0).asin() <= tile.radius()
  })
}

test "every large tile lies within its radius" {
  nside = each(1, 2, 4, 16)
  expect faces().all(face => face.split(nside).all(holds_its_corners))
}

test "a small tile lies within its radius, even at a face's edge" (x: u32, y: u32, face: u8) {
  for order in 5..29 {
    nside = 1 << order
    tile = Tile { nside, face: Int(face) % 12, x: Int(x) % nside, y: Int(y) % nside }
    expect holds_its_corners(tile)
    expect holds_its_corners(Tile { ..tile, x: 0 })
    expect holds_its_corners(Tile { ..tile, x: nside - 1 })
  }
}
