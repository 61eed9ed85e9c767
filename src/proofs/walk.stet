// What the claims on a walk's steps mean, and why a tile can always be halved.
part of walk

pub spec fn Parts.tiles(self) -> [Tile] {
  match self {
    :cells(tiles) | :quarters(tiles) => tiles
  }
}

// Whether no tile around the cell would drop a shape that holds it.
pub spec fn Patch.is_found_at(self, cell: Tile) -> Bool {
  every shape in @shapes {
    every tile: Tile {
      if tile.holds(cell) { census.is_shape_found(shape, tile, cell) }
    }
  }
}

pub spec fn count_holding(position: Position, region: Int, patches: [Patch]) -> Int {
  patches.count(patch => patch.region == region and patch.contains(position))
}

// Whether the cell is in the same regions by `kept` as it is by `patches`.
pub spec fn keeps_regions(cell: Tile, patches: [Patch], kept: [Patch]) -> Bool {
  not (every patch in patches { patch.is_found_at(cell) })
    or ((every patch in kept { patch.is_found_at(cell) }) and every at: Int {
      count_holding(cell.center(), at, kept) == count_holding(cell.center(), at, patches)
    })
}

proof fn halves_evenly(tile: Tile, quarters: [Tile], nside: Nside) {
  require can_halve(tile, nside), nside / tile.nside > 1
  require every quarter in quarters { quarter.nside == tile.nside * 2 }
  claim nside % (tile.nside * 2) == 0
  claim every quarter in quarters { can_halve(quarter, nside) }

  spec across = nside / tile.nside
  half_of_a_power_of_two(across)
}

proof fn half_of_a_power_of_two(number: plan.Resolution) {
  require number > 1
  claim number % 2 == 0 and ((number / 2) & (number / 2 - 1)) == 0 by bits
}
