// Adds up cells: how many were finished in each season, and what the rest lack.
import ./depth
import ./stacking { Band, Goal, Stack }

// The cells that fall short in one filter.
pub data Lack {
  short: Int = 0,
  unobserved: Int = 0,

  // These two count observed cells, and a cell may be in both.
  too_shallow: Int = 0,
  too_few_nights: Int = 0,

  // Of the cells that are too shallow, in thousandths of a magnitude.
  total_shortfall: Int = 0,
  worst_shortfall: Int = 0,

  // Of the cells with too few nights.
  most_nights_missing: Int = 0,
}

// What a single cell lacks.
fn Lack.of(stack: Stack, goal: Goal) -> Lack {
  claim result.short == Int(stack.weight < goal.weight or stack.nights < goal.nights)

  // A cell is never called short without a reason, or given a reason when it isn't.
  claim (result.short > 0) == (result.unobserved + result.too_shallow + result.too_few_nights > 0)

  reached = depth.Weight.of(stack.weight) else return Lack { short: 1, unobserved: 1 }
  is_shallow = reached < goal.weight
  shortfall = if is_shallow { depth.shortfall(reached, goal.weight) } else { 0 }
  nights_missing = max(goal.nights - stack.nights, 0)
  Lack {
    short: Int(is_shallow or nights_missing > 0),
    too_shallow: Int(is_shallow),
    too_few_nights: Int(nights_missing > 0),
    total_shortfall: shortfall,
    worst_shortfall: shortfall,
    most_nights_missing: nights_missing,
  }
}

fn Lack.merge(edit self, other: Lack) {
  @short += other.short
  @unobserved += other.unobserved
  @too_shallow += other.too_shallow
  @too_few_nights += other.too_few_nights
  @total_shortfall += other.total_shortfall
  @worst_shortfall = max(@worst_shortfall, other.worst_shortfall)
  @most_nights_missing = max(@most_nights_missing, other.most_nights_missing)
}

// A cell was finished in one of the plan's seasons, or has a Lack for each of its filters.
pub type Outcome = finished(season: Int) | unfinished(lacks: List<Lack>)

// The counts of cells that the claims follow from a single cell to the summary.
pub type Figure = promised | unfinished | finished_in(season: Int) | short_in(filter: Int)

// What one cell adds to a figure.
pub spec fn Outcome.count(self, figure: Figure) -> Int {
  match figure {
    :promised => 1
    :unfinished => Int(self is :unfinished(_))
    :finished_in(season) => Int(self is :finished(found) and found == season)
    :short_in(filter) => if self is :unfinished(lacks) { short_in(filter, lacks) } else { 0 }
  }
}

spec fn short_in(filter: Int, lacks: [Lack]) -> Int { lacks.get(filter)?.short else 0 }

pub fn lacks_of(stacks: [Stack], bands: [Band]) -> List<Lack> {
  List.filled_by(bands.size, at => Lack.of(stacks[at], bands[at].goal))
}

pub type Tally {
  pub readonly cells: Int,
  pub readonly unfinished: Int,
  pub readonly finished_by_season: List<Int>,
  pub readonly lacks: List<Lack>,
}
  claim @cells == @unfinished + @finished_by_season.sum()

pub spec fn Tally.count(self, figure: Figure) -> Int {
  match figure {
    :promised => @cells
    :unfinished => @unfinished
    :finished_in(season) => @finished_by_season.get(season) else 0
    :short_in(filter) => short_in(filter, @lacks)
  }
}

pub fn Tally.new(seasons: Size, filters: Size) -> Tally {
  claim every figure: Figure { result.count(figure) == 0 }

  Tally {
    cells: 0,
    unfinished: 0,
    finished_by_season: List.filled(seasons, 0),
    lacks: List.filled(filters, Lack {}),
  }
}

pub fn Tally.finished(self) -> Int { @cells - @unfinished }

pub fn Tally.add(edit self, outcome: Outcome) {
  claim @cells == old @cells + 1
  claim @unfinished == old @unfinished + Int(outcome is :unfinished(_))
  claim every figure: Figure {
    @count(figure) == (old self).count(figure) + outcome.count(figure)
  }

  @cells += 1
  match outcome {
    :finished(season) => @finished_by_season[season] += 1
    :unfinished(lacks) => {
      @unfinished += 1
      for filter, lack in lacks { @lacks[filter].merge(lack) }
    }
  }
}

pub fn Tally.merge(edit self, other: Tally) {
  claim @cells == old @cells + other.cells and @unfinished == old @unfinished + other.unfinished
  claim every figure: Figure {
    @count(figure) == (old self).count(figure) + other.count(figure)
  }

  @cells += other.cells
  @unfinished += other.unfinished
  for season, cells in other.finished_by_season { @finished_by_season[season] += cells }
  for filter, lack in other.lacks { @lacks[filter].merge(lack) }
}
