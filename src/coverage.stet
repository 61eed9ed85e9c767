// Lays the frames onto the grid, and tallies every promised cell.
//
// It works down from HEALPix's twelve faces, splitting each tile in four and keeping only the
// frames and regions that may reach it. So no map of the sky is ever held, unpromised sky costs
// almost nothing, and neither the poles nor right ascension 0 is a special case.
import parallel
import ./camera { Camera }
import ./grid { Tile }
import ./plan { Plan }
import ./sky { Vector }
import ./stacking { Band }
import ./tally { Outcome, Tally }

// A tile that's this many cells across is measured a cell at a time.
const smallest_tile = 8

pub data Coverage {
  whole: Tally,                // A cell that's in several regions is counted here once.
  by_region: Map<Int, Tally>,  // By position in the plan. A region with no cells is left out.
}

fn empty_tally(plan: Plan) -> Tally { Tally.new(plan.seasons.size, plan.filters.size) }

fn Coverage.empty(plan: Plan) -> Coverage {
  Coverage { whole: empty_tally(plan), by_region: Map() }
}

// What stays the same from tile to tile.
type Sweep { plan: read Plan, camera: read Camera, field_radius: F64 }

pub fn measure(plan: Plan, camera: Camera, bands: [Band]) -> Coverage {
  sweep = Sweep { plan, camera, field_radius: camera.field_radius() }
  sweep.measure_tiles(grid.faces(), List.filled_by(plan.regions.size, at => at), bands)
}

fn Sweep.measure_tiles(self, tiles: [Tile], regions: [Int], bands: [Band]) -> Coverage {
  var total = Coverage.empty(@plan)
  for part in parallel.map(tiles, tile => @measure_tile(tile, regions, bands)) {
    total.whole.merge(part.whole)
    for region, counted in part.by_region {
      total.by_region.get_or_insert_by(region, () => empty_tally(@plan)).merge(counted)
    }
  }

  total
}

fn Sweep.measure_tile(self, tile: Tile, regions: [Int], bands: [Band]) -> Coverage {
  center = tile.center()
  near_regions =
    regions.filter(at => @plan.regions[at].may_be_near(center, tile.radius().to_degrees()))
  if near_regions.is_empty() { return Coverage.empty(@plan) }

  near_bands = bands.map(band => band.near(center.direction(), tile.radius() + @field_radius))
  cells_across = @plan.nside / tile.nside
  if cells_across <= smallest_tile {
    @measure_cells(tile.split(cells_across), near_regions, near_bands)
  } else {
    @measure_tiles(tile.split(2), near_regions, near_bands)
  }
}

fn Sweep.measure_cells(self, cells: [Tile], regions: [Int], bands: [Band]) -> Coverage {
  var total = Coverage.empty(@plan)
  for cell in cells {
    center = cell.center()
    promised_by = regions.filter(at => @plan.regions[at].contains(center))
    if promised_by.is_empty() { continue }

    outcome = @outcome_at(center.direction(), bands)
    total.whole.add(outcome)
    for region in promised_by {
      total.by_region.get_or_insert_by(region, () => empty_tally(@plan)).add(outcome)
    }
  }

  total
}

fn Sweep.outcome_at(self, direction: Vector, bands: [Band]) -> Outcome {
  // A cell is finished exactly when every filter has both its depth and its separate nights.
  claim (result is :finished(_)) == every band in bands { band.is_met_at(direction, @camera) }

  stacks = bands.map(band => band.stack_at(direction, @camera))
  night = stacking.finished_on(stacks) else return :unfinished(tally.lacks_of(stacks, bands))
  :finished(@plan.season_of(night) else panic("a frame from before the first season is refused"))
}
