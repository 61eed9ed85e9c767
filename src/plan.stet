// What the survey has promised: which sky, how deep, on how many nights, and in which seasons.
import json { Json }
import time
import ./copies { Seeing }
import ./depth { Magnitude }
import ./grid
import ./input { Invalid }
import ./nights { Night }
import ./regions { Region }

pub type Resolution = grid.Nside where (it & (it - 1)) == 0, "must be a power of two"
pub type NightCount = Int where it >= 1

// What every cell needs in one filter, and how good an exposure has to be to count toward it.
pub data Filter {
  name: Text,
  depth: Magnitude,
  nights: NightCount,
  max_seeing: Seeing? = none,
  min_exposure_depth: Magnitude? = none,
  max_per_night: nights.Limit? = none,
}

// A season lasts until the next one starts, and the last has no end.
pub data Season { name: Text, starts: time.Date }

pub data Plan {
  name: Text,
  nside: Resolution,
  longitude: nights.Longitude,
  filters: List<Filter>,
  seasons: List<Season>,
  regions: List<Region>,
}

Plan is Json

pub spec fn Plan.first_night(self, season: Int) -> Night {
  if @seasons.get(season) is some(found) { nights.starting_on(found.starts) } else { 0 }
}

// What `parse` makes sure of, and the other proofs rely on.
pub spec fn Plan.is_valid(self) -> Bool {
  not @filters.is_empty()
    and not @seasons.is_empty()
    and (every later in 0..@filters.size {
      every earlier in 0..later { @filters[earlier].name != @filters[later].name }
    })
    and every later in 0..@seasons.size {
      every earlier in 0..later { @first_night(earlier) < @first_night(later) }
    }
}

// The position of the season that a night falls in, or none if it's before the first.
pub fn Plan.season_of(self, night: Night) -> Int? {
  claim if @is_valid() {
    every season in 0..@seasons.size {
      (result is some(found) and found >= season) == (night >= @first_night(season))
    }
  }

  claim if result is some(found) { 0 <= found < @seasons.size }

  @seasons.find_last_where(season => nights.starting_on(season.starts) <= night)
}

pub fn parse(text: Str) -> Plan {
  claim if succeeds { result.is_valid() }

  plan = json.decode_strict<Plan>(text) catch e { fail Invalid { message: "{e}" } }
  check_names("filters", plan.filters.map(filter => filter.name))
  check_names("seasons", plan.seasons.map(season => season.name))
  check_names("regions", plan.regions.map(region => region.name))
  for at in 1..plan.seasons.size {
    if nights.starting_on(plan.seasons[at].starts)
        <= nights.starting_on(plan.seasons[at - 1].starts) {
      fail Invalid { message: "season {plan.seasons[at].name} must start after the one before it" }
    }
  }

  plan
}

fn check_names(kind: Str, names: [Text]) {
  claim if succeeds {
    not names.is_empty() and every later in 0..names.size {
      every earlier in 0..later { names[earlier] != names[later] }
    }
  }

  if names.is_empty() { fail Invalid { message: "the plan has no {kind}" } }

  var seen = Set<Text>()
  for name in names {
    if name.is_blank() { fail Invalid { message: "one of the {kind} has no name" } }
    if seen.has(name) { fail Invalid { message: "two {kind} are named {name}" } }
    seen.add(name)
  }
}
