// Stacks the exposures that saw a point of sky, and decides whether it's finished.
part proofs/limit, proofs/stacking

import ./camera { Camera }
import ./depth { Weight }
import ./nights { Limit, Night }
import ./pointing { Axes }
import ./sky { Cap, Vector }

// An exposure that counts.
pub data Frame { axes: Axes, night: Night, weight: Weight }

// Nearly all of the time goes here, and a report is 8% slower if this is a call.
pub inline fn Frame.saw(self, direction: Vector, camera: Camera) -> Bool {
  @axes.project(direction) is some(point) and camera.records(point, @night)
}

pub fn Frame.points_into(self, area: Cap) -> Bool { area.contains(@axes.optical) }

pub data Goal { weight: Weight, nights: Int, max_per_night: Limit? = none }

// One required filter: its goal, and its frames.
pub type Band { pub readonly goal: Goal, pub readonly frames: List<Frame> }
  claim every later in 0..@frames.size {
    every earlier in 0..later {
      @frames[earlier].may_precede(@frames[later], @goal.max_per_night)
    }
  }

// Frames are in order of night. Under a limit, each night's deepest come first.
spec fn Frame.may_precede(self, other: Frame, limit: Limit?) -> Bool {
  @night < other.night or (@night == other.night and (limit is none or @weight >= other.weight))
}

pub fn Band.new(goal: Goal, take frames: List<Frame>) -> Band {
  claim result.goal == goal and is_permutation(result.frames, old frames)

  // Sorting by depth breaks up runs on one field, which can make a report 10% slower.
  if goal.max_per_night is none {
    frames.sort_by(frame => frame.night)
  } else {
    frames.sort_by(frame => (frame.night, -frame.weight))
  }

  Band { goal, frames }
}

// Keeps just the frames that point into the area.
pub fn Band.within(self, area: Cap) -> Band {
  claim result.goal == @goal
  claim every frame: Frame {
    result.frames.count_of(frame)
      == if frame.points_into(area) { @frames.count_of(frame) } else { 0 }
  }

  Band { goal: @goal, frames: @frames.filter(frame => frame.points_into(area)) }
}

// What one point has in one filter.
pub data Stack {
  weight: i128 = 0,
  nights: Int = 0,
  met_on: Night? = none,  // The night on which it reached the goal.
}

// The frames that give the point its depth. They may come in any order.
spec fn stacked(frames: [Frame], limit: Limit?, direction: Vector, camera: Camera) -> [Frame] {
  claim every frame in result { frame.saw(direction, camera) }
  claim every frame: Frame { result.count_of(frame) <= frames.count_of(frame) }

  last = frames.last() else return []
  others = stacked(frames[..frames.size - 1], limit, direction, camera)
  if last.saw(direction, camera) { stacked_with(others, last, limit) } else { others }
}

// If the new frame gives its night one too many, that night's shallowest is dropped.
spec fn stacked_with(kept: [Frame], added: Frame, limit: Limit?) -> [Frame] {
  opaque
  all = kept + [added]
  is_over = limit is some(most) and all.count(frame => frame.night == added.night) > most
  if is_over and find_shallowest(all, added.night) is some(at) { all.without(at) } else { all }
}

spec fn find_shallowest(frames: [Frame], night: Night) -> Int? {
  claim if result is some(at) { 0 <= at < frames.size and frames[at].night == night }
  claim every frame in frames {
    if frame.night == night { result is some(at) and frames[at].weight <= frame.weight }
  }

  last = try frames.last()
  found = find_shallowest(frames[..frames.size - 1], night)
  is_beaten = found is some(at) and frames[at].weight < last.weight
  if last.night != night or is_beaten { found } else { frames.size - 1 }
}

pub spec fn total_weight(frames: [Frame], limit: Limit?, direction: Vector, camera: Camera) -> Int {
  stacked(frames, limit, direction, camera).sum(frame => frame.weight)
}

// Counts the frames that saw the point on a night when no frame before them in the list did.
pub spec fn separate_nights(frames: [Frame], direction: Vector, camera: Camera) -> Int {
  last = frames.last() else return 0
  others = frames[..frames.size - 1]
  is_repeat = any other in others { other.night == last.night and other.saw(direction, camera) }
  separate_nights(others, direction, camera) + Int(last.saw(direction, camera) and not is_repeat)
}

pub spec fn Goal.is_met_by(self, frames: [Frame], direction: Vector, camera: Camera) -> Bool {
  total_weight(frames, @max_per_night, direction, camera) >= @weight
    and separate_nights(frames, direction, camera) >= @nights
}

pub spec fn Band.is_met_at(self, direction: Vector, camera: Camera) -> Bool {
  @goal.is_met_by(@frames, direction, camera)
}

pub spec fn taken_before(night: Night, frames: [Frame]) -> [Frame] {
  frames.filter(frame => frame.night < night)
}

pub fn Band.stack_at(self, direction: Vector, camera: Camera) -> Stack {
  claim result.weight == total_weight(@frames, @goal.max_per_night, direction, camera)
  claim result.nights == separate_nights(@frames, direction, camera)
  claim (result.met_on is not none)
    == (result.weight >= @goal.weight and result.nights >= @goal.nights)

  // It's dated to the first night that was enough.
  claim every night: Night {
    (result.met_on is some(met) and met < night)
      == @goal.is_met_by(taken_before(night, @frames), direction, camera)
  }

  var stack = Stack {}
  var latest_night: Night? = none, seen_that_night = 0
  for at, frame in @frames {
    invariant stack.weight == total_weight(@frames[..at], @goal.max_per_night, direction, camera)
    invariant stack.nights == separate_nights(@frames[..at], direction, camera)
    invariant every done in @frames[..at] {
      if done.saw(direction, camera) { latest_night is some(latest) and done.night <= latest }
    }

    invariant if latest_night is some(latest) {
      any done in @frames[..at] { done.night == latest and done.saw(direction, camera) }
    }

    invariant if latest_night is some(latest) {
      seen_that_night == count_seen(any_weight, latest, @frames[..at], direction, camera)
    }

    // The goal is met, and dated, just as the frames so far would have it.
    invariant (stack.met_on is not none)
      == (stack.weight >= @goal.weight and stack.nights >= @goal.nights)
    invariant every night: Night {
      (stack.met_on is some(met) and met < night)
        == @goal.is_met_by(taken_before(night, @frames[..at]), direction, camera)
    }

    prove every night: Night {
      identical(
        taken_before(night, @frames[..at + 1]),
        if frame.night < night { @frames[..at + 1] } else { taken_before(night, @frames[..at]) },
      )
    }

    proof next_in_order(@frames, at, @goal.max_per_night, direction, camera)

    if not frame.saw(direction, camera) { continue }
    if latest_night != frame.night {
      stack.nights += 1
      latest_night = frame.night
      seen_that_night = 0
    }

    // Under a limit a night's deepest frames come first, so the rest are the surplus.
    seen_that_night += 1
    if @goal.max_per_night is some(most) and seen_that_night > most { continue }

    stack.weight += frame.weight
    if stack.met_on is none and stack.weight >= @goal.weight and stack.nights >= @goal.nights {
      stack.met_on = frame.night
    }
  }

  stack
}

// The night on which the last of a cell's filters reached its goal, or none if one hasn't yet.
pub fn finished_on(stacks: [Stack]) -> Night? {
  require not stacks.is_empty()
  claim (result is not none) == stacks.all(stack => stack.met_on is not none)
  claim if result is some(night) {
    stacks.any(stack => stack.met_on == night)
      and stacks.all(stack => stack.met_on is some(met) and met <= night)
  }

  var latest = try stacks[0].met_on
  for stack in stacks { latest = max(latest, try stack.met_on) }
  latest
}

pub proof fn unseen_sky_is_never_finished(band: Band, direction: Vector, camera: Camera) {
  require every frame in band.frames { not frame.saw(direction, camera) }
  claim band.stack_at(direction, camera).met_on is none
}

// Whether each frame that saw the point is in `more` at least as often as it's in `frames`.
pub spec fn is_covered(frames: [Frame], more: [Frame], direction: Vector, camera: Camera) -> Bool {
  every frame in frames {
    if frame.saw(direction, camera) { frames.count_of(frame) <= more.count_of(frame) }
  }
}

// Whether the two lists differ only in their order, and in frames that missed the point.
pub spec fn are_alike(a: [Frame], b: [Frame], direction: Vector, camera: Camera) -> Bool {
  opaque
  is_covered(a, b, direction, camera) and is_covered(b, a, direction, camera)
}
