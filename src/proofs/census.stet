// The harms that must never come to a whole survey. Since the summary's counts are the census's,
// these hold of them too.
part of census

// Whether the point has at least the depth and the nights that it had in `before`.
spec fn Survey.has_kept(self, before: Survey, filter: Filter, direction: Vector) -> Bool {
  stacking.total_weight(@frames(filter), filter.max_per_night, direction, @camera)
      >= stacking.total_weight(
        before.frames(filter),
        filter.max_per_night,
        direction,
        before.camera,
      )
    and stacking.separate_nights(@frames(filter), direction, @camera)
      >= stacking.separate_nights(before.frames(filter), direction, before.camera)
}

pub proof fn a_new_exposure_never_reduces_depth(
  before: Survey,
  added: Exposure,
  filter: Filter,
  direction: Vector,
) {
  spec after = Survey { ..before, exposures: before.exposures + [added] }
  claim after.has_kept(before, filter, direction)
}

pub proof fn an_accepted_copy_never_reduces_depth(
  before: Survey,
  at: Size,
  added: Processing,
  reprocessed: Exposure,
  filter: Filter,
  direction: Vector,
) {
  require at < before.exposures.size, added is :accepted(_, _)
  require reprocessed.observation == before.exposures[at].observation
  require identical(reprocessed.copies[..], before.exposures[at].copies + [added])
  require selection.frame_for(filter, reprocessed, before.plan.longitude) returns _

  spec after = Survey { ..before, exposures: before.exposures.with_item_at(at, reprocessed) }
  claim after.has_kept(before, filter, direction)

  spec earlier = selection.frames_for(filter, before.exposures[..at], before.plan)
  spec later = selection.frames_for(filter, before.exposures[at + 1..], before.plan)
  spec had = selection.frame_for(filter, before.exposures[at], before.plan.longitude)
  spec has = selection.frame_for(filter, reprocessed, before.plan.longitude)
  frames_around(before, at, filter)
  frames_around(after, at, filter)
  spec min_depth = if filter.min_exposure_depth is some(least) {
    depth.millimag(least)
  } else {
    none
  }

  spec cuts = copies.Cuts { max_seeing: filter.max_seeing, min_depth }
  if had is not none {
    copies.an_accepted_copy_never_reduces_depth(
      before.exposures[at].copies,
      added,
      reprocessed.copies,
      cuts,
    )
    if copies.counted_depth(before.exposures[at].copies, cuts) is some(was)
        and copies.counted_depth(reprocessed.copies, cuts) is some(now) {
      depth.deeper_never_weighs_less(was, now)
    }
  }

  stacking.a_better_frame_loses_nothing(
    earlier, had, has, later, filter.max_per_night, direction, before.camera,
  )
}

proof fn frames_around(survey: Survey, at: Size, filter: Filter) {
  require at < survey.exposures.size
  claim identical(
    survey.frames(filter),
    selection.frames_for(filter, survey.exposures[..at], survey.plan)
      + stacking.listed(selection.frame_for(filter, survey.exposures[at], survey.plan.longitude))
      + selection.frames_for(filter, survey.exposures[at + 1..], survey.plan),
  )
}

// The mask may be any rectangle, with any date or none, and at any position in the layout.
pub proof fn a_mask_never_adds_depth(
  before: Survey,
  masked: Camera,
  at: Size,
  filter: Filter,
  direction: Vector,
) {
  require at < masked.rectangles.size, masked.rectangles[at].kind is :mask(_)
  require identical(before.camera.rectangles[..], masked.rectangles.without(at))

  spec after = Survey { ..before, camera: masked }
  claim before.has_kept(after, filter, direction)

  if before.frames(filter) returns frames {
    stacking.a_mask_gains_nothing(
      frames, filter.max_per_night, direction, before.camera, masked, at,
    )
  }
}

pub proof fn raising_a_limit_never_reduces_depth(
  survey: Survey,
  filter: Filter,
  raised: nights.Limit?,
  direction: Vector,
) {
  require stacking.is_no_stricter(raised, filter.max_per_night)

  spec after = Filter { ..filter, max_per_night: raised }
  claim stacking.total_weight(survey.frames(after), raised, direction, survey.camera)
    >= stacking.total_weight(survey.frames(filter), filter.max_per_night, direction, survey.camera)

  a_limit_changes_no_frame(survey.exposures, filter, raised, survey.plan)
  if survey.frames(filter) returns frames {
    stacking.a_higher_limit_loses_nothing(
      frames, filter.max_per_night, raised, direction, survey.camera,
    )
  }
}

proof fn a_limit_changes_no_frame(
  exposures: [Exposure],
  filter: Filter,
  limit: nights.Limit?,
  plan: Plan,
) {
  claim identical(
    selection.frames_for(Filter { ..filter, max_per_night: limit }, exposures, plan),
    selection.frames_for(filter, exposures, plan),
  )
}

pub proof fn the_order_of_exposures_changes_no_count(
  a: Survey,
  reordered: List<Exposure>,
  scope: Scope,
  figure: Figure,
) {
  require is_permutation(a.exposures, reordered)

  spec b = Survey { ..a, exposures: reordered }
  claim a.count(scope, figure) == b.count(scope, figure)

  prove every cell in grid.cells(a.plan.nside) {
    a.counts(scope, figure, cell) == b.counts(scope, figure, cell)
  } by {
    order_changes_no_cell(a, reordered, figure, cell.center().direction())
  }
}

proof fn order_changes_no_cell(
  a: Survey,
  reordered: List<Exposure>,
  figure: Figure,
  direction: Vector,
) {
  require is_permutation(a.exposures, reordered)

  spec b = Survey { ..a, exposures: reordered }
  claim a.is_in(figure, direction) == b.is_in(figure, direction)

  prove every filter in a.plan.filters {
    a.is_enough(filter, a.frames(filter), direction)
        == b.is_enough(filter, b.frames(filter), direction)
      and every night: Night {
        a.is_enough(filter, stacking.taken_before(night, a.frames(filter)), direction)
          == b.is_enough(filter, stacking.taken_before(night, b.frames(filter)), direction)
      }
  } by {
    reordering_keeps_the_frames(a.exposures, reordered, filter, a.plan)
    stacking.alike_frames_meet_the_same_goals(
      selection.goal_for(filter),
      a.frames(filter),
      b.frames(filter),
      direction,
      a.camera,
    )
  }
}

proof fn reordering_keeps_the_frames(a: [Exposure], b: [Exposure], filter: Filter, plan: Plan) {
  require is_permutation(a, b)
  claim is_permutation(selection.frames_for(filter, a, plan), selection.frames_for(filter, b, plan))

  prove every frame: Frame {
    selection.frames_for(filter, a, plan).count_of(frame)
      == selection.frames_for(filter, b, plan).count_of(frame)
  } by {
    // Both sides count exposures, and reordering doesn't change a count.
    each_frame_has_an_exposure(a, frame, filter, plan)
    each_frame_has_an_exposure(b, frame, filter, plan)
  }
}

proof fn each_frame_has_an_exposure(
  exposures: [Exposure],
  frame: Frame,
  filter: Filter,
  plan: Plan,
) {
  claim selection.frames_for(filter, exposures, plan).count_of(frame)
    == exposures.count(exposure => {
      selection.frame_for(filter, exposure, plan.longitude) is some(given)
        and identical(given, frame)
    })
}
