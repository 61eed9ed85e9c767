// Everything that the report says. Areas are counts of cells, so they add up exactly.
import json { Json }
import ./camera { Camera }
import ./census
import ./coverage
import ./depth
import ./exposures { Exposures }
import ./forecast { Forecast, Request }
import ./grid
import ./input { Invalid }
import ./plan { Plan }
import ./selection
import ./tally { Lack, Tally }

pub data Summary {
  survey: Text,
  nside: Int,
  cell_area: F64,  // In square degrees.
  promised: Int,
  finished: Int,
  exposures: ExposureCounts,
  filters: List<FilterProgress>,
  seasons: List<SeasonProgress>,
  regions: List<RegionProgress>,  // Those with the most left to do come first.
  forecast: Forecast? = none,     // Only if a night is being planned.
}

pub Summary is Json

pub data ExposureCounts {
  counted: Int,
  unusable: Int,
  in_other_filters: Map<Text, Int>,
  extra_copies: Int,
}

pub data FilterProgress { name: Text, depth: F64, nights: Int, met: Int }

pub data SeasonProgress { name: Text, exposures: Int, newly_finished: Int, finished: Int }

pub data RegionProgress { name: Text, promised: Int, unfinished: Size, lacks: List<FilterLack> }

pub data FilterLack {
  filter: Text,
  short: Int,
  unobserved: Int,
  too_shallow: Int,
  mean_shortfall: F64,  // In magnitudes, as is the worst.
  worst_shortfall: F64,
  too_few_nights: Int,
  most_nights_missing: Int,
}

spec fn RegionProgress.is_count_of(self, survey: census.Survey, region: Int) -> Bool {
  @promised == survey.count(:region(region), :promised)
    and @unfinished == survey.count(:region(region), :unfinished)
    and every at, filter in survey.plan.filters {
      shown_short(filter.name, @lacks) == survey.count(:region(region), :short_in(at))
    }
}

// How many cells a region's list says are short in a filter, which is 0 if it leaves that out.
spec fn shown_short(filter: Str, lacks: [FilterLack]) -> Int {
  lacks.sum(lack => if lack.filter == filter { lack.short } else { 0 })
}

// With a request, it also plans that night.
pub fn summarize(
  plan: Plan,
  camera: Camera,
  exposures: Exposures,
  request: Request? = none,
) -> Summary {
  proved require plan.is_valid()
  spec survey = census.Survey { plan, camera, exposures: exposures.by_id.values() }
  spec is_sound = survey.has_sound_geometry(camera.field_radius())
  claim if succeeds and is_sound {
    result.promised == survey.count(:whole, :promised)
      and result.promised - result.finished == survey.count(:whole, :unfinished)
  }

  claim if succeeds and is_sound {
    result.filters.size == plan.filters.size and every at, filter in plan.filters {
      result.filters[at].name == filter.name
        and result.promised - result.filters[at].met == survey.count(:whole, :short_in(at))
    }
  }

  claim if succeeds and is_sound {
    result.seasons.size == plan.seasons.size and every at, season in plan.seasons {
      result.seasons[at].name == season.name
        and result.seasons[at].newly_finished == survey.count(:whole, :finished_in(at))
    }
  }

  claim if succeeds and is_sound {
    result.regions.size == plan.regions.size and every at, region in plan.regions {
      any shown in result.regions { shown.name == region.name and shown.is_count_of(survey, at) }
    }
  }

  // The seasons add up, row by row, to the headline, and the region with most left comes first.
  claim if succeeds {
    result.seasons.sum(season => season.newly_finished) == result.finished
      and every at, season in result.seasons {
        season.finished == result.seasons[..at + 1].sum(so_far => so_far.newly_finished)
      }
  }

  claim if succeeds {
    result.regions.size == plan.regions.size and every region in plan.regions {
      any shown in result.regions { shown.name == region.name }
    }
  }

  claim if succeeds {
    every at in 1..result.regions.size {
      result.regions[at - 1].unfinished >= result.regions[at].unfinished
    }
  }

  selected = selection.select(exposures, plan)
  found = coverage.measure(plan, camera, selected.bands, proof_only(exposures))

  // Without this step, the seasons' claim takes a long search.
  prove every at, cells in found.whole.finished_by_season {
    cells == found.count(:whole, :finished_in(at))
  }

  var regions = List<RegionProgress>()
  for at, region in plan.regions {
    invariant regions.size == at and every done, shown in regions {
      shown.name == plan.regions[done].name
        and shown.promised == found.count(:region(done), :promised)
        and shown.unfinished == found.count(:region(done), :unfinished)
        and every position, filter in plan.filters {
          shown_short(filter.name, shown.lacks) == found.count(:region(done), :short_in(position))
        }
    }

    // With nothing to fall short, such a region would be called finished.
    counted = found.by_region.get(at)
      else fail Invalid { message: "region {region.name} holds no cell at nside {plan.nside}" }
    regions.push(region_progress(region.name, counted, plan))
  }

  finished = found.whole.finished()
  Summary {
    survey: plan.name,
    nside: plan.nside,
    cell_area: grid.cell_area(plan.nside),
    promised: found.whole.cells,
    finished,
    exposures: exposure_counts(selected.counts),
    filters: filter_progress(plan, found.whole),
    seasons: season_progress(plan, found.whole, selected.counts),
    regions: ranked(regions),
    forecast: request.map(wanted => forecast.make(wanted, plan, camera, selected.bands, finished)),
  }
}

fn exposure_counts(counts: selection.Counts) -> ExposureCounts {
  other_filters = counts.in_other_filters.keys().sorted()
  ExposureCounts {
    counted: counts.counted_by_season.sum(),
    unusable: counts.unusable,
    in_other_filters: Map.of(other_filters, name => (name, counts.in_other_filters[name])),
    extra_copies: counts.extra_copies,
  }
}

fn filter_progress(plan: Plan, whole: Tally) -> List<FilterProgress> {
  List.filled_by(plan.filters.size, at => {
    filter = plan.filters[at]
    met = whole.cells - whole.lacks[at].short
    required = F64(depth.millimag(filter.depth)) / 1000.0
    FilterProgress { name: filter.name, depth: required, nights: filter.nights, met }
  })
}

fn season_progress(plan: Plan, whole: Tally, counts: selection.Counts) -> List<SeasonProgress> {
  claim result.sum(season => season.newly_finished) == whole.cells - whole.unfinished
  claim result.size == whole.finished_by_season.size
  claim every at, season in result {
    season.name == plan.seasons[at].name
      and season.newly_finished == whole.finished_by_season[at]
      and season.finished == result[..at + 1].sum(so_far => so_far.newly_finished)
  }

  // The last row never disagrees with the headline.
  claim if result.last() is some(last) { last.finished == whole.cells - whole.unfinished }

  var seasons = List<SeasonProgress>(), finished = 0
  for at, newly_finished in whole.finished_by_season {
    invariant seasons.sum(season => season.newly_finished) == whole.finished_by_season[..at].sum()

    finished += newly_finished
    seasons.push(SeasonProgress {
      name: plan.seasons[at].name,
      exposures: counts.counted_by_season[at],
      newly_finished,
      finished,
    })
  }

  seasons
}

fn region_progress(name: Str, counted: Tally, plan: Plan) -> RegionProgress {
  claim if plan.is_valid() {
    every at, filter in plan.filters {
      shown_short(filter.name, result.lacks) == counted.count(:short_in(at))
    }
  }

  var lacks = List<FilterLack>()
  for at, lack in counted.lacks {
    invariant if plan.is_valid() {
      every position, filter in plan.filters {
        shown_short(filter.name, lacks)
          == if position < at { counted.count(:short_in(position)) } else { 0 }
      }
    }

    if lack.short != 0 { lacks.push(filter_lack(plan.filters[at].name, lack)) }
  }

  RegionProgress { name, promised: counted.cells, unfinished: counted.unfinished, lacks }
}

fn filter_lack(filter: Str, lack: Lack) -> FilterLack {
  mean = if lack.too_shallow == 0 { 0.0 } else { F64(lack.total_shortfall) / F64(lack.too_shallow) }
  FilterLack {
    filter,
    short: lack.short,
    unobserved: lack.unobserved,
    too_shallow: lack.too_shallow,
    mean_shortfall: mean.round() / 1000.0,
    worst_shortfall: F64(lack.worst_shortfall) / 1000.0,
    too_few_nights: lack.too_few_nights,
    most_nights_missing: lack.most_nights_missing,
  }
}

// Regions that tie keep the plan's order.
fn ranked(regions: [RegionProgress]) -> List<RegionProgress> {
  claim is_permutation(result, regions)
  claim every at in 1..result.size { result[at - 1].unfinished >= result[at].unfinished }

  regions.sorted_by(region => -region.unfinished)
}
