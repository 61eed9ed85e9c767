// Why working down through the tiles gives the same counts as the census.
part of coverage

spec fn Sweep.survey(self) -> Survey {
  Survey { plan: @plan, camera: @camera, exposures: @logged.by_id.values() }
}

spec fn Sweep.cells(self) -> [Tile] { grid.cells(@plan.nside) }

spec fn Sweep.count_in(self, tile: Tile, scope: Scope, figure: Figure) -> Int {
  opaque
  @cells().count(cell => tile.holds(cell) and @survey().counts(scope, figure, cell))
}

// Whether the bands have the plan's goals, and just once each exposure that saw this direction.
spec fn Sweep.has_frames_for(self, direction: Vector, bands: [Band]) -> Bool {
  opaque
  bands.size == @plan.filters.size and every at, filter in @plan.filters {
    selection.goal_for(filter) == bands[at].goal
      and stacking.are_alike(bands[at].frames, @survey().frames(filter), direction, @camera)
  }
}

// Whether the cell is in one patch of each region that promised it, and in no other.
spec fn Sweep.has_patches_for(self, cell: Tile, patches: [Patch]) -> Bool {
  (every patch in patches { patch.is_found_at(cell) }) and every at: Int {
    walk.count_holding(cell.center(), at, patches) == Int(@survey().promises(:region(at), cell))
  }
}

// Whether nothing that matters to the tile's cells has been dropped on the way down to it.
spec fn Sweep.is_ready_for(self, tile: Tile, patches: [Patch], bands: [Band]) -> Bool {
  opaque
  @plan.is_valid() and @survey().has_sound_geometry(@field_radius) and every cell in @cells() {
    if tile.holds(cell) {
      @has_patches_for(cell, patches) and @has_frames_for(cell.center().direction(), bands)
    }
  }
}

proof fn Sweep.starts_ready(self, faces: [Tile], patches: [Patch], bands: [Band]) {
  require patches.size == @plan.regions.size
  require every at, patch in patches {
    patch.region == at and identical(patch.shapes, @plan.regions[at].shapes)
  }

  claim if @plan.is_valid()
      and selection.are_bands_for(bands, @survey().exposures, @plan)
      and @survey().has_sound_geometry(@field_radius) {
    every face in faces { @is_ready_for(face, patches, bands) }
  }

  prove every cell in @cells() {
    if @survey().has_sound_geometry(@field_radius) { @has_patches_for(cell, patches) }
  } by {
    prove every at, patch in patches { patch.is_found_at(cell) } by {
      shapes_are_found(@survey(), @field_radius, at, patch, cell)
    }
  }
}

proof fn shapes_are_found(
  survey: Survey,
  field_radius: F64,
  region: Int,
  patch: Patch,
  cell: Tile,
) {
  require survey.has_sound_geometry(field_radius), cell.nside == survey.plan.nside
  require 0 <= region < survey.plan.regions.size
  require identical(patch.shapes, survey.plan.regions[region].shapes)
  claim patch.is_found_at(cell) by { unfold survey.has_sound_geometry(field_radius) }
}

proof fn Sweep.faces_add_up(self, faces: [Tile]) {
  require every cell in @cells() { faces.count(face => face.holds(cell)) == 1 }
  claim every scope: Scope {
    every figure: Figure {
      faces.sum(face => @count_in(face, scope, figure)) == @survey().count(scope, figure)
    }
  } by {
    counts_add_up(faces, @cells(), cell => @survey().counts(scope, figure, cell))
    sum_same(
      faces,
      face => @count_in(face, scope, figure),
      face => @cells().count(cell => face.holds(cell) and @survey().counts(scope, figure, cell)),
    )
    sum_same(
      @cells(),
      cell => if @survey().counts(scope, figure, cell) {
        faces.count(face => face.holds(cell))
      } else {
        0
      },
      cell => Int(@survey().counts(scope, figure, cell)),
    )
  }
}

proof fn Sweep.parts_add_up(self, tile: Tile, parts: [Tile]) {
  require every cell in @cells() {
    parts.count(part => part.holds(cell)) == Int(tile.holds(cell))
  }

  claim every part in parts {
    every cell in @cells() {
      if part.holds(cell) { tile.holds(cell) }
    }
  }

  claim every scope: Scope {
    every figure: Figure {
      parts.sum(part => @count_in(part, scope, figure)) == @count_in(tile, scope, figure)
    }
  } by {
    counts_add_up(parts, @cells(), cell => @survey().counts(scope, figure, cell))
  }
}

proof fn counts_add_up(tiles: [Tile], cells: [Tile], is_counted: fn(Tile) -> Bool) {
  claim tiles.sum(tile => cells.count(cell => tile.holds(cell) and is_counted(cell)))
    == cells.sum(cell => if is_counted(cell) { tiles.count(tile => tile.holds(cell)) } else { 0 })

  if tiles.last() is some(last) {
    others = tiles[..tiles.size - 1]
    counts_add_up(others, cells, is_counted)
  }
}

proof fn Sweep.cells_count_themselves(self, cells: [Tile]) {
  require every cell in cells { cell.nside == @plan.nside }
  claim every cell in cells { @cells().has(cell) and cell.holds(cell) }
  claim every scope: Scope {
    every figure: Figure {
      cells.sum(cell => @count_in(cell, scope, figure))
        == cells.count(cell => @survey().counts(scope, figure, cell))
    }
  } by {
    prove every cell in cells {
      @count_in(cell, scope, figure) == Int(@survey().counts(scope, figure, cell))
    } by {
      cell_counts_itself(cell, @cells(), other => @survey().counts(scope, figure, other))
    }
  }
}

proof fn cell_counts_itself(cell: Tile, cells: [Tile], is_counted: fn(Tile) -> Bool) {
  require cells.count_of(cell) == 1, every other in cells { other.nside == cell.nside }
  claim cells.count(other => cell.holds(other) and is_counted(other)) == Int(is_counted(cell))

  prove every other in cells { cell.holds(other) == (other == cell) }
}

proof fn Sweep.near_bands_keep_their_frames(
  self,
  tile: Tile,
  cell: Tile,
  bands: [Band],
  near_bands: [Band],
) {
  require @survey().has_sound_geometry(@field_radius)
  require cell.nside == @plan.nside,
    tile.holds(cell),
    @has_frames_for(cell.center().direction(), bands)
  require near_bands.size == bands.size,
    every at, band in bands {
      near_bands[at].goal == band.goal and every frame: Frame {
        near_bands[at].frames.count_of(frame)
          == if sky.are_within(
            frame.axes.optical,
            tile.center().direction(),
            tile.radius() + @field_radius,
          ) {
            band.frames.count_of(frame)
          } else {
            0
          }
      }
    }

  claim @has_frames_for(cell.center().direction(), near_bands)

  // The goals are untouched, and the only frames dropped are ones that missed this cell.
  direction = cell.center().direction()
  prove every at, filter in @plan.filters {
    stacking.are_alike(near_bands[at].frames, @survey().frames(filter), direction, @camera)
  } by {
    frames = @survey().frames(filter)
    frames_are_found(@survey(), @field_radius, at, tile, cell)
    dropping_misses_keeps_frames_alike(
      near_bands[at].frames,
      bands[at].frames,
      frames,
      direction,
      @camera,
    )
  }
}

proof fn frames_are_found(survey: Survey, field_radius: F64, filter: Int, tile: Tile, cell: Tile) {
  require survey.has_sound_geometry(field_radius), cell.nside == survey.plan.nside, tile.holds(cell)
  require 0 <= filter < survey.plan.filters.size
  claim every frame in survey.frames(survey.plan.filters[filter]) {
    census.is_frame_found(frame, survey.camera, field_radius, tile, cell)
  }
}

proof fn dropping_misses_keeps_frames_alike(
  kept: [Frame],
  had: [Frame],
  all: [Frame],
  direction: Vector,
  camera: Camera,
) {
  require stacking.are_alike(had, all, direction, camera)
  require every frame: Frame { kept.count_of(frame) <= had.count_of(frame) }
  require every frame in all {
    if frame.saw(direction, camera) { kept.count_of(frame) == had.count_of(frame) }
  }

  claim stacking.are_alike(kept, all, direction, camera)

  prove every frame in kept {
    if frame.saw(direction, camera) { kept.count_of(frame) <= all.count_of(frame) }
  }
}

proof fn Sweep.unpromised_tile_is_empty(self, tile: Tile, patches: [Patch]) {
  require patches.is_empty()
  claim if every cell in @cells() {
    if tile.holds(cell) { @has_patches_for(cell, patches) }
  } {
    every scope: Scope {
      every figure: Figure { @count_in(tile, scope, figure) == 0 }
    }
  }
}
