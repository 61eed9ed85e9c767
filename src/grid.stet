// The HEALPix equal-area grid (Górski et al. 2005). The sky has twelve faces, and each is cut into
// nside × nside tiles. Doubling nside splits every tile in four. A tile at the survey's own nside
// is called a cell.
part proofs/grid

import math { pi }
import ./sky { Position }

// HEALPix's own limit, at which the cells can still be counted in 64 bits.
const max_nside = 1 << 29

pub type Nside = Int where 1 <= it <= max_nside

// Faces 0 to 3 meet at the north pole, 4 to 7 lie on the equator, and 8 to 11 meet at the south
// pole. From a face's southern corner, x runs northeast and y runs northwest.
pub data Tile { nside: Nside, face: Int, x: Int, y: Int }
  where 0 <= face < 12, 0 <= x < nside, 0 <= y < nside

// Whether a tile of a finer grid, or of the same one, is part of this one.
pub spec fn Tile.holds(self, part: Tile) -> Bool {
  factor = part.nside / @nside
  part.nside % @nside == 0
    and part.face == @face
    and part.x / factor == @x
    and part.y / factor == @y
}

// The whole sky, with each cell listed once.
pub spec fn cells(nside: Nside) -> [Tile] {
  claim result.size == 12 * nside * nside
  claim every cell: Tile { result.count_of(cell) == Int(cell.nside == nside) }

  all = range_list(0, 12 * nside * nside).map(at => numbered_cell(nside, at))
  prove every cell: Tile { all.count_of(cell) == Int(cell.nside == nside) } by {
    if cell.nside == nside {
      spec number = (cell.face * nside + cell.y) * nside + cell.x
      prove 0 <= number < all.size
      prove every at, other in all { (other == cell) == (at == number) } by {
        has_one_number(cell, at)
      }

      only_match(all, number, other => other == cell)
    }
  }

  all
}

spec fn numbered_cell(nside: Nside, at: Int) -> Tile {
  if at < 0 { return Tile { nside, face: 0, x: 0, y: 0 } }
  Tile { nside, face: at / nside / nside % 12, x: at % nside, y: at / nside % nside }
}

pub fn faces() -> List<Tile> {
  claim every face in result { face.nside == 1 }
  claim every cell: Tile { result.count(face => face.holds(cell)) == 1 }

  List.filled_by(12, face => Tile { nside: 1, face, x: 0, y: 0 })
}

// In square degrees.
pub fn cell_area(nside: Nside) -> F64 { 360.0 * 360.0 / pi / F64(12 * nside * nside) }

// The tiles that this one is made of, on a grid that's `factor` times finer.
pub fn Tile.split(self, factor: Nside) -> List<Tile> {
  claim every part in result { part.nside == @nside * factor }

  // No cell is lost or repeated.
  claim every cell: Tile {
    if cell.nside % (@nside * factor) == 0 {
      result.count(part => part.holds(cell)) == Int(@holds(cell))
    }
  }

  parts = List.filled_by(factor * factor, at => Tile {
    nside: @nside * factor,
    face: @face,
    x: @x * factor + at % factor,
    y: @y * factor + at / factor,
  })

  prove every cell: Tile {
    if cell.nside % (@nside * factor) == 0 {
      parts.count(part => part.holds(cell)) == Int(@holds(cell))
    }
  } by {
    parts_share_out_cells(self, factor, parts, cell)
  }

  parts
}

// No part of the tile is further than this from its center, in radians. The most stretched tiles
// reach 1.07 / nside, and the rest is a margin for rounding.
pub fn Tile.radius(self) -> F64 { 1.1 / F64(@nside) }

// The right ascension is at least 0 and below 360.
pub fn Tile.center(self) -> Position {
  // Centers lie on rings of equal declination, which are numbered from the north pole.
  ring = (@face / 4 + 2) * @nside - @x - @y - 1
  from_pole = min(ring, 4 * @nside - ring)
  latitude = ring_latitude(from_pole, @nside)

  tiles_per_quadrant = min(from_pole, @nside)
  face_octant = 2 * (@face % 4) + if @face / 4 == 1 { 0 } else { 1 }
  half_steps = (face_octant * tiles_per_quadrant + @x - @y).floor_mod(8 * tiles_per_quadrant)

  Position {
    ra: 45.0 * F64(half_steps) / F64(tiles_per_quadrant),
    dec: if ring <= 2 * @nside { latitude } else { -latitude },
  }
}

// How many degrees a ring is from the equator, given its number counting from the nearer pole.
fn ring_latitude(from_pole: Int, nside: Nside) -> F64 {
  distance = F64(from_pole) / F64(nside)
  if from_pole < nside {
    // This is asin(1 - distance² / 3), in a form that keeps its precision beside the pole.
    90.0 - 2.0 * (distance / F64(6).sqrt()).asin().to_degrees()
  } else if 4 * from_pole == 5 * nside {
    // asin(1/2) comes out a little over 30, which would put this ring on the wrong side of a box's
    // edge at -30. Apart from the equator, no other ring is at a round number of degrees.
    30.0
  } else {
    ((2.0 - distance) * 2.0 / 3.0).asin().to_degrees()
  }
}
