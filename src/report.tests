import time
import ./summary { ExposureCounts, FilterProgress, RegionProgress, SeasonProgress }

// A cell is half a square degree, and neighboring figures differ, so that none can pass for
// another.
fn sample() -> Summary {
  lack = FilterLack {
    filter: "g",
    short: 1,
    unobserved: 0,
    too_shallow: 0,
    mean_shortfall: 0.0,
    worst_shortfall: 0.0,
    too_few_nights: 0,
    most_nights_missing: 0,
  }

  shallow = FilterLack { ..lack, too_shallow: 1, mean_shortfall: 0.001, worst_shortfall: 0.001 }
  Summary {
    survey: "Sample",
    nside: 64,
    cell_area: 0.5,
    promised: 4000,
    finished: 3100,
    exposures: ExposureCounts {
      counted: 1510,
      unusable: 7,
      in_other_filters: Map.of_pairs([("u", 2), ("y", 3)]),
      extra_copies: 11,
    },
    filters: [("g", 3999), ("r", 3998), ("i", 3101), ("z", 4000)].map(((name, met)) => {
      FilterProgress { name, depth: 24.25, nights: 5, met }
    }),
    seasons: List.filled_by(5, at => SeasonProgress {
      name: "Year {at + 1}",
      exposures: 300 + at,
      newly_finished: 100 << at,
      finished: (200 << at) - 100,
    }),
    regions: [
      RegionProgress {
        name: "Wide",
        promised: 3000,
        unfinished: 899,
        lacks: [
          FilterLack { ..lack, filter: "r", too_few_nights: 1, most_nights_missing: 1 },
          FilterLack { ..shallow, filter: "i", short: 899, unobserved: 898 },
        ],
      },
      RegionProgress {
        name: "Last\ncell",
        promised: 2000,
        unfinished: 1,
        lacks: [FilterLack { ..lack, unobserved: 1 }],
      },
      RegionProgress { name: "North", promised: 10, unfinished: 0, lacks: [] },
      RegionProgress { name: "South", promised: 20, unfinished: 0, lacks: [] },
    ],
  }
}

test "every figure is printed in its place, even for a single cell" {
  expect render(sample()) == """
    Sample
    Finished:  1,550.00 deg² of 2,000.00 deg² (77.5%)
    Cells:     3,100 of 4,000, at HEALPix nside 64
    Exposures: 1,510 counted, 7 rejected or below the cuts, 2 in unrequired filter u, 3 in unrequired filter y
    Copies:    11 extra, not counted again

    Filter   Depth  Nights     Meets both   Share
    g       24.250       5  1,999.50 deg²   99.9%
    r       24.250       5  1,999.00 deg²   99.9%
    i       24.250       5  1,550.50 deg²   77.5%
    z       24.250       5  2,000.00 deg²  100.0%

    Season  Exposures  Newly finished       Finished  Share
    Year 1        300      50.00 deg²     50.00 deg²   2.5%
    Year 2        301     100.00 deg²    150.00 deg²   7.5%
    Year 3        302     200.00 deg²    350.00 deg²  17.5%
    Year 4        303     400.00 deg²    750.00 deg²  37.5%
    Year 5        304     800.00 deg²  1,550.00 deg²  77.5%

    Unfinished regions, with the most area left first
    1. Wide: 449.50 deg² left of 1,500.00 deg² (70.0% finished)
       r falls short on 0.50 deg²
         0.50 deg² needs 1 more night
       i falls short on 449.50 deg²
         449.00 deg² has no usable exposure
         0.50 deg² is too shallow, by 0.001 mag on average and 0.001 at worst
    2. Last\u{fffd}cell: 0.50 deg² left of 1,000.00 deg² (99.9% finished)
       g falls short on 0.50 deg²
         0.50 deg² has no usable exposure

    Finished regions: North, South

    """
}

test "a survey with nothing left says so" {
  summary = Summary { ..sample(), regions: sample().regions[2..] }
  expect regions(summary) == "Every region is finished.\n"
}

test "a forecast follows the report, with counts and names written the same way" {
  planned = Forecast {
    night: time.Date { year: 2026, month: 3, day: 1 },
    offered: 20_000,
    set_aside: 1200,
    picks: [
      forecast.Pick { id: "a\nb", filter: "g\u{1b}", finishes: 899, meets: 900, helps: 2001 },
    ],
    finished: 3999,
  }

  expect render(Summary { ..sample(), forecast: planned }) == """
    {render(sample())}
    Picks for the night of 2026-03-01: 1 of 20,000 offered, 1,200 set aside
    1. a\u{fffd}b in g\u{fffd}: finishes 449.50 deg², meets 450.00 deg², helps 1,000.50 deg²
    Forecast:  1,999.50 deg² of 2,000.00 deg² (99.9%)

    """
}
