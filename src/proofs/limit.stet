// Why a limit keeps each night's deepest frames, and what follows from that.
//
// The proofs compare lists of frames by counting, for each night and each weight, the frames that
// are at least that deep. A limit just caps those counts, and higher counts mean more weight.
part of stacking

// No frame weighs less than this, so counting from it takes in all of a night's frames.
const any_weight = 1

spec fn count_from(least: Int, night: Int, frames: [Frame]) -> Int {
  frames.count(frame => frame.night == night and frame.weight >= least)
}

// How many of a night's frames saw the point, with at least this weight.
pub spec fn count_seen(
  least: Int,
  night: Int,
  frames: [Frame],
  direction: Vector,
  camera: Camera,
) -> Int {
  frames.count(
    frame => frame.night == night and frame.weight >= least and frame.saw(direction, camera)
  )
}

pub spec fn capped(count: Int, limit: Limit?) -> Int {
  if limit is some(most) { min(count, most) } else { count }
}

pub proof fn the_deepest_are_stacked(
  least: Int,
  night: Int,
  frames: [Frame],
  limit: Limit?,
  direction: Vector,
  camera: Camera,
) {
  claim count_from(least, night, stacked(frames, limit, direction, camera))
    == capped(count_seen(least, night, frames, direction, camera), limit)
  decreases frames.size

  if frames.last() is some(last) {
    others = frames[..frames.size - 1]
    the_deepest_are_stacked(least, night, others, limit, direction, camera)
    the_deepest_are_stacked(any_weight, night, others, limit, direction, camera)
    stacking_one_caps_the_count(
      least,
      night,
      stacked(others, limit, direction, camera),
      last,
      limit,
    )
  }
}

proof fn stacking_one_caps_the_count(
  least: Int,
  night: Int,
  kept: [Frame],
  added: Frame,
  limit: Limit?,
) {
  require if limit is some(most) { count_from(any_weight, night, kept) <= most }
  claim count_from(least, night, stacked_with(kept, added, limit)) == capped(
    count_from(least, night, kept) + Int(added.night == night and added.weight >= least),
    limit,
  )

  all = kept + [added]
  if find_shallowest(all, added.night) is some(at) {
    prove count_from(least, night, all.without(at))
      == count_from(least, night, all) - Int(added.night == night and all[at].weight >= least)
    prove count_from(least, night, all.without(at))
      <= count_from(any_weight, night, all.without(at))
  }
}

spec fn find_deepest(frames: [Frame]) -> Int? {
  claim if result is some(at) { 0 <= at < frames.size } else { frames.is_empty() }
  claim every frame in frames { result is some(at) and frames[at].weight >= frame.weight }

  last = try frames.last()
  found = find_deepest(frames[..frames.size - 1])
  if found is some(at) and frames[at].weight > last.weight { found } else { frames.size - 1 }
}

proof fn higher_counts_weigh_more(a: [Frame], b: [Frame]) {
  require every least: Weight {
    every night: Int { count_from(least, night, a) <= count_from(least, night, b) }
  }

  claim a.sum(frame => frame.weight) <= b.sum(frame => frame.weight)
  decreases a.size

  // Pair off the deepest of `a` with a frame of its night in `b` that's at least as deep.
  if find_deepest(a) is some(deepest) {
    prove count_from(a[deepest].weight, a[deepest].night, a) > 0
    prove count_from(a[deepest].weight, a[deepest].night, b) > 0
    if b.find_where(frame => frame.night == a[deepest].night and frame.weight >= a[deepest].weight)
        is some(paired) {
      prove every least: Weight {
        every night: Int {
          count_from(least, night, a.without(deepest))
            <= count_from(least, night, b.without(paired))
        }
      } by {
        prove count_from(least, night, a) <= count_from(least, night, b)
        prove if least > a[deepest].weight { count_from(least, night, a) == 0 }
      }

      higher_counts_weigh_more(a.without(deepest), b.without(paired))
    }
  }
}

pub proof fn no_night_exceeds_the_limit(
  night: Night,
  frames: [Frame],
  limit: Limit,
  direction: Vector,
  camera: Camera,
) {
  claim stacked(frames, limit, direction, camera).count(frame => frame.night == night) <= limit

  // The limit caps the count from every weight, and so the count of all the night's frames.
  the_deepest_are_stacked(any_weight, night, frames, limit, direction, camera)
}

pub proof fn without_a_limit_every_frame_counts(
  frames: [Frame],
  direction: Vector,
  camera: Camera,
) {
  claim total_weight(frames, none, direction, camera)
    == frames.sum(frame => if frame.saw(direction, camera) { frame.weight } else { 0 })
}

// Whether `raised` allows all that `limit` does.
pub spec fn is_no_stricter(raised: Limit?, limit: Limit?) -> Bool {
  raised is none or (raised is some(high) and limit is some(low) and low <= high)
}

// One lemma for every change that mustn't cost depth: to the frames, the limit or the camera.
proof fn seeing_more_weighs_more(
  frames: [Frame],
  limit: Limit?,
  camera: Camera,
  more: [Frame],
  raised: Limit?,
  clearer: Camera,
  direction: Vector,
) {
  require is_no_stricter(raised, limit)
  require every least: Weight {
    every night: Int {
      count_seen(least, night, frames, direction, camera)
        <= count_seen(least, night, more, direction, clearer)
    }
  }

  claim total_weight(frames, limit, direction, camera)
    <= total_weight(more, raised, direction, clearer)

  before = stacked(frames, limit, direction, camera)
  after = stacked(more, raised, direction, clearer)
  prove every least: Weight {
    every night: Int {
      count_from(least, night, before) <= count_from(least, night, after)
    }
  } by {
    the_deepest_are_stacked(least, night, frames, limit, direction, camera)
    the_deepest_are_stacked(least, night, more, raised, direction, clearer)
  }

  higher_counts_weigh_more(before, after)
}

pub proof fn a_higher_limit_loses_nothing(
  frames: [Frame],
  limit: Limit?,
  raised: Limit?,
  direction: Vector,
  camera: Camera,
) {
  require is_no_stricter(raised, limit)
  claim total_weight(frames, limit, direction, camera)
    <= total_weight(frames, raised, direction, camera)

  seeing_more_weighs_more(frames, limit, camera, frames, raised, camera, direction)
}

// Whether the night's limit is used up by frames with at least this weight.
pub spec fn is_full_from(
  least: Int,
  night: Int,
  frames: [Frame],
  limit: Limit?,
  direction: Vector,
  camera: Camera,
) -> Bool {
  limit is some(most) and count_seen(least, night, frames, direction, camera) >= most
}

// `lost` is the weight of the frame that's dropped, which may be the new one, or 0 if there's room.
pub proof fn a_frame_adds_what_it_does_not_displace(
  frames: [Frame],
  added: Frame,
  lost: Int,
  limit: Limit?,
  direction: Vector,
  camera: Camera,
) {
  require added.saw(direction, camera), 0 <= lost <= added.weight
  require lost == 0 or is_full_from(lost, added.night, frames, limit, direction, camera)
  require lost == added.weight
    or not is_full_from(lost + 1, added.night, frames, limit, direction, camera)
  claim total_weight(frames + [added], limit, direction, camera)
    == total_weight(frames, limit, direction, camera) + added.weight - lost

  kept = stacked(frames, limit, direction, camera)
  the_deepest_are_stacked(any_weight, added.night, frames, limit, direction, camera)
  the_deepest_are_stacked(lost, added.night, frames, limit, direction, camera)
  the_deepest_are_stacked(lost + 1, added.night, frames, limit, direction, camera)
  stacking_one_loses(kept, added, lost, limit)
}

proof fn stacking_one_loses(kept: [Frame], added: Frame, lost: Int, limit: Limit?) {
  require 0 <= lost <= added.weight
  require if limit is some(most) {
    count_from(any_weight, added.night, kept) <= most
      and (lost == 0 or count_from(lost, added.night, kept) == most)
      and (lost == added.weight or count_from(lost + 1, added.night, kept) < most)
  } else {
    lost == 0
  }

  claim stacked_with(kept, added, limit).sum(frame => frame.weight)
    == kept.sum(frame => frame.weight) + added.weight - lost

  all = kept + [added]
  night = added.night
  prove all.count(frame => frame.night == night) == count_from(any_weight, night, kept) + 1

  // On a full night, what's lost is the shallowest frame.
  if limit is some(most)
      and count_from(any_weight, night, kept) == most
      and find_shallowest(all, night) is some(at) {
    prove all[at].weight == lost
  }
}

// In a band's order no frame displaces another, so each adds all of its weight or none.
proof fn next_in_order(frames: [Frame], at: Int, limit: Limit?, direction: Vector, camera: Camera) {
  require 0 <= at < frames.size,
    every earlier in frames[..at] { earlier.may_precede(frames[at], limit) }

  spec next = frames[at]
  spec is_full = is_full_from(any_weight, next.night, frames[..at], limit, direction, camera)
  claim total_weight(frames[..at + 1], limit, direction, camera)
    == total_weight(frames[..at], limit, direction, camera)
      + if next.saw(direction, camera) and not is_full { next.weight } else { 0 }

  if next.saw(direction, camera) {
    lost = if is_full { next.weight } else { 0 }
    a_frame_adds_what_it_does_not_displace(frames[..at], next, lost, limit, direction, camera)
  }
}
