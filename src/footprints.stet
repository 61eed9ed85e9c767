// Finds the promised cells that each candidate could help, and what those cells need.
//
// It reaches them by walk.stet, and also skips the sky that no candidate reaches. Only the cells
// that can be helped are kept.
import parallel
import ./camera { Camera }
import ./grid { Tile }
import ./needs { Cell, Need }
import ./nights { Night }
import ./picker { Offer }
import ./plan { Plan }
import ./stacking { Band, Frame }
import ./walk { Patch }

// A candidate that isn't set aside. `filter` is a position in the plan.
pub data Candidate { id: Text, filter: Int, frame: Frame }

// There's an offer for each candidate, in the same order.
pub data Footprints { cells: List<Cell>, offers: List<Offer> }

pub fn find(
  plan: Plan,
  camera: Camera,
  bands: [Band],
  candidates: [Candidate],
  night: Night,
) -> Footprints {
  search = Search {
    nside: plan.nside,
    camera,
    field_radius: camera.field_radius(),
    candidates,
    night,
  }

  everyone = List.filled_by(candidates.size, at => at)
  targets = search.in_tiles(grid.faces(), walk.all_patches(plan), bands, everyone)

  var cells = List<Cell>()
  var offers = candidates.map(one => Offer {
    id: one.id,
    filter: one.filter,
    weight: one.frame.weight,
    sees: [],
  })

  for target in take targets {
    for candidate in target.helped_by { offers[candidate].sees.push(cells.size) }
    cells.push(take target.cell)
  }

  Footprints { cells, offers }
}

// A cell, and the positions of the candidates that could help it.
data Target { cell: Cell, helped_by: List<Int> }

// What stays the same from tile to tile.
type Search {
  nside: grid.Nside,
  camera: read Camera,
  field_radius: F64,
  candidates: [Candidate],
  night: Night,
}

// `nearby` has the positions of the candidates that may reach the tiles.
fn Search.in_tiles(
  self,
  tiles: [Tile],
  patches: [Patch],
  bands: [Band],
  nearby: [Int],
) -> List<Target> {
  parts = parallel.map(tiles, tile => @in_tile(tile, patches, bands, nearby))
  var targets = List<Target>()
  for part in take parts { targets.append(part) }
  targets
}

fn Search.in_tile(
  self,
  tile: Tile,
  patches: [Patch],
  bands: [Band],
  nearby: [Int],
) -> List<Target> {
  area = walk.search_area(tile, @field_radius)
  nearer = nearby.filter(at => @candidates[at].frame.points_into(area))
  if nearer.is_empty() { return [] }

  near_patches = walk.patches_near(tile, patches)
  if near_patches.is_empty() { return [] }

  near_bands = bands.map(band => band.within(area))
  match walk.split(tile, @nside) {
    :cells(cells) => cells.filter_map(cell => @at_cell(cell, near_patches, near_bands, nearer))
    :quarters(quarters) => @in_tiles(quarters, near_patches, near_bands, nearer)
  }
}

fn Search.at_cell(self, cell: Tile, patches: [Patch], bands: [Band], nearby: [Int]) -> Target? {
  center = cell.center()
  if not patches.any(patch => patch.contains(center)) { return none }

  // A candidate that doesn't help now won't after any pick, so it's safe to leave out.
  direction = center.direction()
  lacking = bands.map(band => Need.at(direction, band, @camera, @night))
  helped_by = nearby.filter(at => {
    candidate = @candidates[at]
    lacking[candidate.filter].is_helped_by(candidate.frame.weight)
      and candidate.frame.saw(direction, @camera)
  })

  if helped_by.is_empty() { return none }
  Target { cell: Cell { needs: lacking }, helped_by }
}
