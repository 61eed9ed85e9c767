// Decides which exposures count toward the plan, and makes one frame of each.
import ./copies { Cuts }
import ./depth
import ./exposures { Exposure, Exposures }
import ./input { Invalid }
import ./nights
import ./plan { Filter, Plan }
import ./stacking { Band, Frame, Goal }

// What became of the logs' rows.
pub data Counts {
  counted_by_season: List<Int>,
  extra_copies: Int = 0,
  unusable: Int = 0,  // Exposures that were rejected, or failed the cuts.
  in_other_filters: Map<Text, Int> = Map(),
}

// There's a band for each of the plan's filters, in the same order.
pub data Selection { bands: List<Band>, counts: Counts }

pub type Verdict = counted(filter: Int, Frame) | unusable | other_filter

fn cuts_of(filter: Filter) -> Cuts {
  Cuts { max_seeing: filter.max_seeing, min_depth: filter.min_exposure_depth.map(depth.millimag) }
}

fn goal_of(filter: Filter) -> Goal {
  Goal {
    weight: depth.weight_of(depth.millimag(filter.depth)),
    nights: filter.nights,
    max_per_night: filter.max_per_night,
  }
}

pub fn judge(exposure: Exposure, plan: Plan) -> Verdict {
  claim if plan.is_valid() {
    every at, filter in plan.filters {
      if result is :counted(chosen, frame) and chosen == at {
        frame_for(filter, exposure, plan.longitude) is some(expected) and identical(frame, expected)
      } else {
        frame_for(filter, exposure, plan.longitude) is none
      }
    }
  }

  observation = exposure.observation
  filter = plan.filters.find_where(required => required.name == observation.filter)
    else return :other_filter
  reached =
    copies.counted_depth(exposure.copies, cuts_of(plan.filters[filter])) else return :unusable

  :counted(filter, Frame {
    axes: observation.pointing.axes(),
    night: nights.night_of(observation.time, plan.longitude),
    weight: depth.weight_of(reached),
  })
}

// The frame that an exposure gives to one filter, if any. Only claims call this. They check `judge`
// against it, so the two must stay apart.
pub fn frame_for(filter: Filter, exposure: Exposure, longitude: nights.Longitude) -> Frame? {
  Exposure { observation, copies: all_copies } = exposure
  if observation.filter != filter.name { return none }

  min_depth = if filter.min_exposure_depth is some(least) { depth.millimag(least) } else { none }
  reached = try copies.counted_depth(all_copies, Cuts { max_seeing: filter.max_seeing, min_depth })
  Frame {
    axes: observation.pointing.axes(),
    night: nights.night_of(observation.time, longitude),
    weight: depth.weight_of(reached),
  }
}

pub spec fn frames_for(filter: Filter, exposures: [Exposure], plan: Plan) -> [Frame] {
  exposures.filter_map(exposure => frame_for(filter, exposure, plan.longitude))
}

// What the plan asks of a filter. The claims check `goal_of` against this.
pub spec fn goal_for(filter: Filter) -> Goal {
  Goal {
    weight: depth.weight_of(depth.millimag(filter.depth)),
    nights: filter.nights,
    max_per_night: filter.max_per_night,
  }
}

// Each band asks for just what the plan does, and has one frame for each exposure that counts.
pub spec fn are_bands_for(bands: [Band], exposures: [Exposure], plan: Plan) -> Bool {
  bands.size == plan.filters.size and every at, filter in plan.filters {
    goal_for(filter) == bands[at].goal
      and is_permutation(bands[at].frames, frames_for(filter, exposures, plan))
  }
}

pub fn select(exposures: Exposures, plan: Plan) -> Selection {
  claim if succeeds and plan.is_valid() {
    are_bands_for(result.bands, exposures.by_id.values(), plan)
  }

  // A rejection with no version never leaves a copy of its exposure counted.
  claim if succeeds {
    every _, exposure in exposures.by_id {
      if exposure.copies.has(:rejected(none)) {
        every filter in plan.filters { frame_for(filter, exposure, plan.longitude) is none }
      }
    }
  }

  // Each id gives one frame or is set aside, however many copies it has.
  claim if succeeds {
    result.bands.sum(band => band.frames.size)
        + result.counts.unusable
        + result.counts.in_other_filters.values().sum()
      == exposures.by_id.size
  }

  var frames = List.filled(plan.filters.size, List<Frame>())
  var counts = Counts { counted_by_season: List.filled(plan.seasons.size, 0) }
  for id, exposure in exposures.by_id {
    invariant if plan.is_valid() {
      every at, filter in plan.filters {
        identical(
          frames[at][..],
          frames_for(filter, exposures.by_id.values()[..exposures.by_id.size - _rest.size()], plan),
        )
      }
    }

    invariant every done, checked in exposures.by_id {
      _rest.has(done) or not copies.has_ambiguous_rejection(checked.copies)
    }

    if copies.has_ambiguous_rejection(exposure.copies) {
      fail Invalid {
        message: "a log with no version column rejects exposure {id}, which has an accepted "
          + "version above 1, so the rejection needs a version",
      }
    }

    counts.extra_copies += exposure.copies.size - 1
    match judge(exposure, plan) {
      :other_filter => counts.in_other_filters.increment(exposure.observation.filter)
      :unusable => counts.unusable += 1
      :counted(filter, frame) => {
        season = plan.season_of(frame.night)
          else fail Invalid { message: "exposure {id} was taken before the first season" }
        counts.counted_by_season[season] += 1
        frames[filter].push(frame)
      }
    }
  }

  Selection { bands: bands_of(plan.filters, frames), counts }
}

fn bands_of(filters: [Filter], frames: [List<Frame>]) -> List<Band> {
  require filters.size == frames.size
  claim result.sum(band => band.frames.size) == frames.sum(listed => listed.size)
  claim result.size == filters.size and every at, band in result {
    goal_for(filters[at]) == band.goal and is_permutation(band.frames, frames[at])
  }

  var bands = List<Band>()
  for at, in_filter in frames { bands.push(Band.new(goal_of(filters[at]), in_filter)) }

  bands
}
