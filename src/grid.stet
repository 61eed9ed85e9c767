// The HEALPix equal-area grid (Górski et al. 2005). The sky has twelve faces, and each is cut into
// nside × nside tiles. Doubling nside splits every tile in four. A tile at the survey's own nside
// is called a cell.
import math { pi }
import ./sky { Position }

// HEALPix's own limit, at which the cells can still be counted in 64 bits.
const max_nside = 1 << 29

pub type Nside = Int where 1 <= it <= max_nside

// Faces 0 to 3 meet at the north pole, 4 to 7 lie on the equator, and 8 to 11 meet at the south
// pole. From a face's southern corner, x runs northeast and y runs northwest.
pub data Tile { nside: Nside, face: Int, x: Int, y: Int }

pub fn faces() -> List<Tile> {
  List.filled_by(12, face => Tile { nside: 1, face, x: 0, y: 0 })
}

// In square degrees.
pub fn cell_area(nside: Nside) -> F64 { 360.0 * 360.0 / pi / F64(12 * nside * nside) }

// The tiles that this one is made of, on a grid that's `factor` times finer.
pub fn Tile.split(self, factor: Nside) -> List<Tile> {
  List.filled_by(factor * factor, at => Tile {
    nside: @nside * factor,
    face: @face,
    x: @x * factor + at % factor,
    y: @y * factor + at / factor,
  })
}

// No part of the tile is further than this from its center, in radians. The most stretched tiles
// reach 1.07 / nside, and the rest is a margin for rounding.
pub fn Tile.radius(self) -> F64 { 1.1 / F64(@nside) }

// The right ascension is at least 0 and below 360.
pub fn Tile.center(self) -> Position {
  // Centers lie on rings of equal declination, which are numbered from the north pole.
  ring = (@face / 4 + 2) * @nside - @x - @y - 1
  from_pole = min(ring, 4 * @nside - ring)
  latitude = ring_latitude(from_pole, @nside)

  tiles_per_quadrant = min(from_pole, @nside)
  face_octant = 2 * (@face % 4) + if @face / 4 == 1 { 0 } else { 1 }
  half_steps = (face_octant * tiles_per_quadrant + @x - @y).floor_mod(8 * tiles_per_quadrant)

  Position {
    ra: 45.0 * F64(half_steps) / F64(tiles_per_quadrant),
    dec: if ring <= 2 * @nside { latitude } else { -latitude },
  }
}

// How many degrees a ring is from the equator, given its number counting from the nearer pole.
fn ring_latitude(from_pole: Int, nside: Nside) -> F64 {
  distance = F64(from_pole) / F64(nside)
  if from_pole < nside {
    // This is asin(1 - distance² / 3), in a form that keeps its precision beside the pole.
    90.0 - 2.0 * (distance / F64(6).sqrt()).asin().to_degrees()
  } else if 4 * from_pole == 5 * nside {
    // asin(1/2) comes out a little over 30, which would put this ring on the wrong side of a box's
    // edge at -30. Apart from the equator, no other ring is at a round number of degrees.
    30.0
  } else {
    ((2.0 - distance) * 2.0 / 3.0).asin().to_degrees()
  }
}
