// How a point's depth and nights change when its frames do.
part of stacking

// The nights on which the point was seen, each listed once.
spec fn nights_seen(frames: [Frame], direction: Vector, camera: Camera) -> [Night] {
  claim result.size == separate_nights(frames, direction, camera)
  claim result.all_distinct(night => night)
  claim every night in result {
    any frame in frames { frame.night == night and frame.saw(direction, camera) }
  }

  claim every frame in frames {
    if frame.saw(direction, camera) { result.has(frame.night) }
  }

  last = frames.last() else return []
  earlier = nights_seen(frames[..frames.size - 1], direction, camera)
  if last.saw(direction, camera) and not earlier.has(last.night) {
    earlier + [last.night]
  } else {
    earlier
  }
}

pub proof fn alike_frames_meet_the_same_goals(
  goal: Goal,
  a: [Frame],
  b: [Frame],
  direction: Vector,
  camera: Camera,
) {
  require are_alike(a, b, direction, camera)
  claim goal.is_met_by(a, direction, camera) == goal.is_met_by(b, direction, camera)
  claim every night: Night {
    goal.is_met_by(taken_before(night, a), direction, camera)
      == goal.is_met_by(taken_before(night, b), direction, camera)
  }

  prove every night: Night {
    goal.is_met_by(taken_before(night, a), direction, camera)
      == goal.is_met_by(taken_before(night, b), direction, camera)
  } by {
    covering_keeps_a_goal_met(
      goal,
      taken_before(night, a),
      taken_before(night, b),
      direction,
      camera,
    )
    covering_keeps_a_goal_met(
      goal,
      taken_before(night, b),
      taken_before(night, a),
      direction,
      camera,
    )
  }
}

proof fn covering_keeps_the_counts(
  least: Int,
  night: Int,
  frames: [Frame],
  more: [Frame],
  direction: Vector,
  camera: Camera,
) {
  require is_covered(frames, more, direction, camera)
  claim count_seen(least, night, frames, direction, camera)
    <= count_seen(least, night, more, direction, camera)
  decreases frames.size

  if frames.last() is some(last) {
    others = frames[..frames.size - 1]
    if last.saw(direction, camera) {
      if more.find_where(frame => identical(frame, last)) is some(at) {
        covering_keeps_the_counts(least, night, others, more.without(at), direction, camera)
      }
    } else {
      covering_keeps_the_counts(least, night, others, more, direction, camera)
    }
  }
}

// Neither the frames' order nor frames that missed the point matter, and more frames never hurt.
pub proof fn covering_keeps_a_goal_met(
  goal: Goal,
  frames: [Frame],
  more: [Frame],
  direction: Vector,
  camera: Camera,
) {
  require is_covered(frames, more, direction, camera)
  claim if goal.is_met_by(frames, direction, camera) { goal.is_met_by(more, direction, camera) }

  prove every least: Weight {
    every night: Int {
      count_seen(least, night, frames, direction, camera)
        <= count_seen(least, night, more, direction, camera)
    }
  } by {
    covering_keeps_the_counts(least, night, frames, more, direction, camera)
  }

  limit = goal.max_per_night
  seeing_more_weighs_more(frames, limit, camera, more, limit, camera, direction)
  prove every frame in frames {
    if frame.saw(direction, camera) {
      any other in more { identical(other, frame) }
    }
  }

  pigeonhole(
    nights_seen(frames, direction, camera),
    night => night,
    nights_seen(more, direction, camera),
  )
}

// Adding a frame, or making one deeper, takes neither depth nor a night from any point.
pub proof fn a_better_frame_loses_nothing(
  earlier: [Frame],
  had: Frame?,
  has: Frame?,
  later: [Frame],
  limit: Limit?,
  direction: Vector,
  camera: Camera,
) {
  require if had is some(was) {
    has is some(now)
      and identical(now.axes, was.axes)
      and now.night == was.night
      and now.weight >= was.weight
  }

  spec before = earlier + listed(had) + later
  spec after = earlier + listed(has) + later
  claim total_weight(after, limit, direction, camera)
    >= total_weight(before, limit, direction, camera)
  claim separate_nights(after, direction, camera) >= separate_nights(before, direction, camera)

  seeing_more_weighs_more(before, limit, camera, after, limit, camera, direction)
  pigeonhole(
    nights_seen(before, direction, camera),
    night => night,
    nights_seen(after, direction, camera),
  )
}

pub spec fn listed(frame: Frame?) -> [Frame] {
  if frame is some(one) { [one] } else { [] }
}

pub proof fn a_mask_gains_nothing(
  frames: [Frame],
  limit: Limit?,
  direction: Vector,
  camera: Camera,
  masked: Camera,
  at: Size,
) {
  require at < masked.rectangles.size, masked.rectangles[at].kind is :mask(_)
  require identical(camera.rectangles[..], masked.rectangles.without(at))
  claim total_weight(frames, limit, direction, masked)
    <= total_weight(frames, limit, direction, camera)
  claim separate_nights(frames, direction, masked) <= separate_nights(frames, direction, camera)

  seeing_more_weighs_more(frames, limit, masked, frames, limit, camera, direction)
  pigeonhole(
    nights_seen(frames, direction, masked),
    night => night,
    nights_seen(frames, direction, camera),
  )
}
