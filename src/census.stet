// What the summary's figures mean, for its claims to use. They're counted here a cell at a time,
// straight from the plan and the logs, with every exposure tried on every cell. None of it runs.
part proofs/census

import ./camera { Camera }
import ./copies { Processing }
import ./depth
import ./exposures { Exposure }
import ./grid { Tile }
import ./nights { Night }
import ./plan { Filter, Plan }
import ./regions { Shape }
import ./selection
import ./sky { Vector }
import ./stacking { Frame }
import ./tally { Figure }

pub spec data Survey { plan: Plan, camera: Camera, exposures: List<Exposure> }

pub spec fn Survey.frames(self, filter: Filter) -> [Frame] {
  opaque
  selection.frames_for(filter, @exposures, @plan)
}

pub spec fn Survey.is_enough(self, filter: Filter, frames: [Frame], direction: Vector) -> Bool {
  selection.goal_for(filter).is_met_by(frames, direction, @camera)
}

pub spec fn Survey.is_finished(self, direction: Vector) -> Bool {
  every filter in @plan.filters { @is_enough(filter, @frames(filter), direction) }
}

pub spec fn Survey.was_finished_before(self, night: Night, direction: Vector) -> Bool {
  every filter in @plan.filters {
    @is_enough(filter, stacking.taken_before(night, @frames(filter)), direction)
  }
}

// Whether a promised cell in this direction belongs in the figure.
pub spec fn Survey.is_in(self, figure: Figure, direction: Vector) -> Bool {
  opaque
  match figure {
    :promised => true
    :unfinished => not @is_finished(direction)
    :finished_in(season) => 0 <= season < @plan.seasons.size
      and not @was_finished_before(@plan.first_night(season), direction)
      and if season == @plan.seasons.size - 1 {
        @is_finished(direction)
      } else {
        @was_finished_before(@plan.first_night(season + 1), direction)
      }
    :short_in(at) =>
      @plan.filters.get(at) is some(filter) and not @is_enough(filter, @frames(filter), direction)
  }
}

// All of the promised sky, or the region at one position in the plan.
pub type Scope = whole | region(Int)

pub spec fn Survey.promises(self, scope: Scope, cell: Tile) -> Bool {
  match scope {
    :whole => any region in @plan.regions { region.contains(cell.center()) }
    :region(at) => @plan.regions.get(at) is some(region) and region.contains(cell.center())
  }
}

pub spec fn Survey.counts(self, scope: Scope, figure: Figure, cell: Tile) -> Bool {
  opaque
  @promises(scope, cell) and @is_in(figure, cell.center().direction())
}

pub spec fn Survey.count(self, scope: Scope, figure: Figure) -> Int {
  grid.cells(@plan.nside).count(cell => @counts(scope, figure, cell))
}

// The sweep skips a frame or a shape for a whole tile if it's too far from the tile's center. That
// this loses nothing is a matter of trigonometry in floats, so it's tested, and the claims suppose
// it.
pub spec fn Survey.has_sound_geometry(self, field_radius: F64) -> Bool {
  opaque
  every tile: Tile {
    every cell: Tile {
      if cell.nside == @plan.nside and tile.holds(cell) {
        (every region in @plan.regions {
          every shape in region.shapes { is_shape_found(shape, tile, cell) }
        })
          and every filter in @plan.filters {
            every frame in @frames(filter) {
              is_frame_found(frame, @camera, field_radius, tile, cell)
            }
          }
      }
    }
  }
}

pub fn is_shape_found(shape: Shape, tile: Tile, cell: Tile) -> Bool {
  not shape.contains(cell.center()) or shape.may_be_near(tile.center(), tile.radius().to_degrees())
}

pub fn is_frame_found(
  frame: Frame,
  camera: Camera,
  field_radius: F64,
  tile: Tile,
  cell: Tile,
) -> Bool {
  not frame.saw(cell.center().direction(), camera)
    or sky.are_within(frame.axes.optical, tile.center().direction(), tile.radius() + field_radius)
}
