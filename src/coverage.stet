// Lays the frames onto the grid, and tallies every promised cell. It reaches them by walk.stet.
part proofs/coverage

import parallel
import ./camera { Camera }
import ./census { Scope, Survey }
import ./exposures { Exposures }
import ./grid { Tile }
import ./plan { Plan }
import ./selection
import ./sky { Vector }
import ./stacking { Band, Frame }
import ./tally { Figure, Outcome, Tally }
import ./walk { Patch }

pub data Coverage {
  whole: Tally,                // A cell that's in several regions is counted here once.
  by_region: Map<Int, Tally>,  // By position in the plan. A region with no cells is left out.
}

pub spec fn Coverage.count(self, scope: Scope, figure: Figure) -> Int {
  opaque
  match scope {
    :whole => @whole.count(figure)
    :region(at) => if @by_region.get(at) is some(counted) { counted.count(figure) } else { 0 }
  }
}

fn empty_tally(plan: Plan) -> Tally { Tally.new(plan.seasons.size, plan.filters.size) }

fn Coverage.empty(plan: Plan) -> Coverage {
  claim every scope: Scope {
    every figure: Figure { result.count(scope, figure) == 0 }
  }

  Coverage { whole: empty_tally(plan), by_region: Map() }
}

// Adds a cell to the whole, and to each region that promised it.
fn Coverage.add(edit self, outcome: Outcome, promised_by: [Int], plan: Plan) {
  claim every scope: Scope {
    every figure: Figure {
      @count(scope, figure)
        == (old self).count(scope, figure)
          + outcome.count(figure) * if scope is :region(at) { promised_by.count_of(at) } else { 1 }
    }
  }

  @whole.add(outcome)
  for done, region in promised_by {
    invariant every at: Int {
      every figure: Figure {
        @count(:region(at), figure)
          == (old self).count(:region(at), figure)
            + outcome.count(figure) * promised_by[..done].count_of(at)
      }
    }

    @by_region.get_or_insert_by(region, () => empty_tally(plan)).add(outcome)
  }
}

fn Coverage.merge(edit self, other: Coverage, plan: Plan) {
  claim every scope: Scope {
    every figure: Figure {
      @count(scope, figure) == (old self).count(scope, figure) + other.count(scope, figure)
    }
  }

  @whole.merge(other.whole)
  for region, counted in other.by_region {
    invariant every at: Int {
      every figure: Figure {
        @count(:region(at), figure)
          == (old self).count(:region(at), figure)
            + if _rest.has(at) { 0 } else { other.count(:region(at), figure) }
      }
    }

    @by_region.get_or_insert_by(region, () => empty_tally(plan)).merge(counted)
  }
}

// What stays the same from tile to tile.
type Sweep { plan: read Plan, camera: read Camera, field_radius: F64, logged: ProofOnly<Exposures> }

// Only the claims read `logged`, which has the exposures that the bands were selected from.
pub fn measure(
  plan: Plan,
  camera: Camera,
  bands: [Band],
  logged: ProofOnly<Exposures>,
) -> Coverage {
  spec survey = Survey { plan, camera, exposures: logged.by_id.values() }
  claim result.whole.finished_by_season.size == plan.seasons.size
  claim if plan.is_valid()
      and selection.are_bands_for(bands, survey.exposures, plan)
      and survey.has_sound_geometry(camera.field_radius()) {
    every scope: Scope {
      every figure: Figure { result.count(scope, figure) == survey.count(scope, figure) }
    }
  }

  sweep = Sweep { plan, camera, field_radius: camera.field_radius(), logged }
  faces = grid.faces()
  patches = walk.all_patches(plan)
  proof sweep.starts_ready(faces, patches, bands)
  proof sweep.faces_add_up(faces)
  sweep.measure_tiles(faces, patches, bands)
}

fn Sweep.measure_tiles(self, tiles: [Tile], patches: [Patch], bands: [Band]) -> Coverage {
  claim result.whole.finished_by_season.size == @plan.seasons.size
  claim if every tile in tiles { @is_ready_for(tile, patches, bands) } {
    every scope: Scope {
      every figure: Figure {
        result.count(scope, figure) == tiles.sum(tile => @count_in(tile, scope, figure))
      }
    }
  }

  var total = Coverage.empty(@plan)
  parts = parallel.map(tiles, tile => @measure_tile(tile, patches, bands))

  // Each part has its own tile's counts, so merging the parts adds those up.
  prove every at, part in parts {
    if @is_ready_for(tiles[at], patches, bands) {
      every scope: Scope {
        every figure: Figure {
          part.count(scope, figure) == @count_in(tiles[at], scope, figure)
        }
      }
    }
  }

  for part in parts { total.merge(part, @plan) }

  total
}

fn Sweep.measure_tile(self, tile: Tile, patches: [Patch], bands: [Band]) -> Coverage {
  claim if @is_ready_for(tile, patches, bands) {
    every scope: Scope {
      every figure: Figure {
        result.count(scope, figure) == @count_in(tile, scope, figure)
      }
    }
  }

  near_patches = walk.patches_near(tile, patches)
  prove if @is_ready_for(tile, patches, bands) {
    every cell in @cells() {
      if tile.holds(cell) { @has_patches_for(cell, near_patches) }
    }
  }

  if near_patches.is_empty() {
    proof @unpromised_tile_is_empty(tile, near_patches)
    return Coverage.empty(@plan)
  }

  area = walk.search_area(tile, @field_radius)
  near_bands = bands.map(band => band.within(area))
  prove every cell in @cells() {
    if @is_ready_for(tile, patches, bands) and tile.holds(cell) {
      @has_frames_for(cell.center().direction(), near_bands)
    }
  } by {
    @near_bands_keep_their_frames(tile, cell, bands, near_bands)
  }

  match walk.split(tile, @plan.nside) {
    :cells(cells) => {
      proof @parts_add_up(tile, cells)
      proof @cells_count_themselves(cells)
      @measure_cells(cells, near_patches, near_bands)
    }
    :quarters(quarters) => {
      proof @parts_add_up(tile, quarters)
      @measure_tiles(quarters, near_patches, near_bands)
    }
  }
}

fn Sweep.measure_cells(self, cells: [Tile], patches: [Patch], bands: [Band]) -> Coverage {
  spec is_ready = @plan.is_valid() and every cell in cells {
    @has_patches_for(cell, patches) and @has_frames_for(cell.center().direction(), bands)
  }

  claim if is_ready {
    every scope: Scope {
      every figure: Figure {
        result.count(scope, figure) == cells.count(cell => @survey().counts(scope, figure, cell))
      }
    }
  }

  var total = Coverage.empty(@plan)
  for done, cell in cells {
    invariant if is_ready {
      every scope: Scope {
        every figure: Figure {
          total.count(scope, figure)
            == cells[..done].count(one => @survey().counts(scope, figure, one))
        }
      }
    }

    center = cell.center()
    promised_by = walk.regions_at(center, patches)
    prove if is_ready {
      every at: Int {
        promised_by.count_of(at) == Int(@survey().promises(:region(at), cell))
      }
    }

    prove if is_ready and not promised_by.is_empty() {
      @survey().promises(:region(promised_by[0]), cell)
    }

    prove if is_ready {
      promised_by.is_empty() == not @survey().promises(:whole, cell)
    }

    prove if is_ready and promised_by.is_empty() {
      every scope: Scope {
        every figure: Figure { not @survey().counts(scope, figure, cell) }
      }
    }

    if promised_by.is_empty() { continue }

    total.add(@outcome_at(center.direction(), bands), promised_by, @plan)
  }

  total
}

fn Sweep.outcome_at(self, direction: Vector, bands: [Band]) -> Outcome {
  // A cell is finished exactly when every filter has both its depth and its separate nights.
  claim (result is :finished(_)) == every band in bands { band.is_met_at(direction, @camera) }
  spec is_ready = @plan.is_valid() and @has_frames_for(direction, bands)
  claim if is_ready {
    every figure: Figure {
      result.count(figure) == Int(@survey().is_in(figure, direction))
    }
  }

  stacks = bands.map(band => band.stack_at(direction, @camera))
  spec survey = @survey()
  prove every at, filter in @plan.filters {
    if is_ready {
      (stacks[at].met_on is not none) == survey.is_enough(filter, survey.frames(filter), direction)
        and every night: Int {
          (stacks[at].met_on is some(met) and met < night) == survey.is_enough(
            filter,
            stacking.taken_before(night, survey.frames(filter)),
            direction,
          )
        }
    }
  } by {
    stacking.alike_frames_meet_the_same_goals(
      bands[at].goal,
      bands[at].frames,
      survey.frames(filter),
      direction,
      @camera,
    )
  }

  night = stacking.finished_on(stacks) else return :unfinished(tally.lacks_of(stacks, bands))
  prove if is_ready { survey.is_finished(direction) }
  prove if is_ready {
    every later: Int {
      survey.was_finished_before(later, direction) == (night < later)
    }
  }

  :finished(@plan.season_of(night) else panic("a frame from before the first season is refused"))
}
