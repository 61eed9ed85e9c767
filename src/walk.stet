// The steps by which coverage.stet and footprints.stet both reach the promised cells.
//
// A walk works down from HEALPix's twelve faces, splitting each tile in four and keeping only the
// frames and shapes that may reach it. So no map of the sky is ever held, unpromised sky costs
// almost nothing, and neither the poles nor right ascension 0 is a special case.
part proofs/walk

import ./census
import ./grid { Nside, Tile }
import ./plan { Plan }
import ./regions { Shape }
import ./sky { Cap, Position }

// A tile that's this many cells across, or fewer, is taken a cell at a time.
const smallest_tile = 8

pub type Parts = cells(List<Tile>) | quarters(List<Tile>)

// What a walk visits next, on its way to the cells of this nside.
pub fn split(tile: Tile, nside: Nside) -> Parts {
  require can_halve(tile, nside)
  claim if result is :cells(cells) {
    every cell in cells { cell.nside == nside }
  }

  // No cell is lost or repeated.
  claim every cell in grid.cells(nside) {
    result.tiles().count(part => part.holds(cell)) == Int(tile.holds(cell))
  }

  cells_across = nside / tile.nside
  if cells_across <= smallest_tile { return :cells(tile.split(cells_across)) }

  quarters = tile.split(2)
  proof halves_evenly(tile, quarters, nside)
  :quarters(quarters)
}

// Whether halving the tile's sides again and again ends at single cells.
fn can_halve(tile: Tile, nside: Nside) -> Bool {
  across = nside / tile.nside
  nside % tile.nside == 0 and (across & (across - 1)) == 0
}

// A frame that points outside this sees none of the tile.
pub fn search_area(tile: Tile, field_radius: F64) -> Cap {
  Cap { center: tile.center().direction(), chord: tile.radius() + field_radius }
}

// The shapes of one region that may reach a tile, with that region's position in the plan.
pub data Patch { region: Int, shapes: List<Shape> }

pub fn all_patches(plan: Plan) -> List<Patch> {
  List.filled_by(plan.regions.size, at => Patch { region: at, shapes: plan.regions[at].shapes })
}

pub fn Patch.contains(self, position: Position) -> Bool {
  @shapes.any(shape => shape.contains(position))
}

pub fn patches_near(tile: Tile, patches: [Patch]) -> List<Patch> {
  claim every cell: Tile {
    if tile.holds(cell) { keeps_regions(cell, patches, result) }
  }

  (center, distance) = (tile.center(), tile.radius().to_degrees())
  var near = List<Patch>()
  for done, patch in patches {
    invariant every cell: Tile {
      if tile.holds(cell) { keeps_regions(cell, patches[..done], near) }
    }

    shapes = patch.shapes.filter(shape => shape.may_be_near(center, distance))
    if not shapes.is_empty() { near.push(Patch { region: patch.region, shapes }) }
  }

  near
}

pub fn regions_at(position: Position, patches: [Patch]) -> List<Int> {
  claim every at: Int { result.count_of(at) == count_holding(position, at, patches) }

  patches.filter_map(patch => if patch.contains(position) { patch.region } else { none })
}
