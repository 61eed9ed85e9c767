// Writes the summary for people to read.
import printf
import unicode { Align }
import ./forecast { Forecast }
import ./summary { FilterLack, Summary }

pub fn render(summary: Summary) -> Text {
  var sections: List<Text> = [
    headline(summary),
    filter_table(summary),
    season_table(summary),
    regions(summary),
  ]
  if summary.forecast is some(planned) { sections.push(picks(planned, summary)) }
  sections.join("\n")
}

// Rounds down, so that only a finished area is ever shown as 100%.
fn tenths_of_percent(part: Int, whole: Int) -> Int {
  require 0 <= part <= whole, whole > 0
  claim (result >= 1000) == (part == whole)

  Int(i128(part) * 1000 / whole)
}

fn percent(part: Int, whole: Int) -> Text {
  tenths = tenths_of_percent(part, whole)
  "{tenths / 10}.{tenths % 10}%"
}

// Uses enough decimal places that a single cell doesn't look like nothing.
fn area(cells: Int, cell_area: F64) -> Text {
  var places = 2
  while cell_area * F64(10).powi(places) < 1.0 { places += 1 }
  "{(F64(cells) * cell_area).to_fixed(places).with_commas()} deg²"
}

fn printable(name: Str) -> Text { printf.replace_control_chars(name) }

fn share_of_promised(cells: Int, summary: Summary) -> Text {
  promised = area(summary.promised, summary.cell_area)
  "{area(cells, summary.cell_area)} of {promised} ({percent(cells, summary.promised)})"
}

fn headline(summary: Summary) -> Text {
  counts = summary.exposures
  var exposures = "{counts.counted.with_commas()} counted"
  exposures.add(", {counts.unusable.with_commas()} rejected or below the cuts")
  for filter, count in counts.in_other_filters {
    exposures.add(", {count.with_commas()} in unrequired filter {printable(filter)}")
  }

  """
    {printable(summary.survey)}
    Finished:  {share_of_promised(summary.finished, summary)}
    Cells:     {summary.finished.with_commas()} of {summary.promised.with_commas()}, at HEALPix nside {summary.nside}
    Exposures: {exposures}
    Copies:    {counts.extra_copies.with_commas()} extra, not counted again

    """
}

// The first column holds names, and the others hold numbers.
fn format_table(rows: [List<Text>]) -> Text {
  alignments = List.filled_by(rows[0].size, at => if at == 0 { Align.left } else { Align.right })
  unicode.format_table(rows, alignments)
}

fn filter_table(summary: Summary) -> Text {
  var rows: List<List<Text>> = [["Filter", "Depth", "Nights", "Meets both", "Share"]]
  for filter in summary.filters {
    rows.push([
      filter.name,
      filter.depth.to_fixed(3),
      "{filter.nights}",
      area(filter.met, summary.cell_area),
      percent(filter.met, summary.promised),
    ])
  }

  format_table(rows)
}

fn season_table(summary: Summary) -> Text {
  var rows: List<List<Text>> = [["Season", "Exposures", "Newly finished", "Finished", "Share"]]
  for season in summary.seasons {
    rows.push([
      season.name,
      season.exposures.with_commas(),
      area(season.newly_finished, summary.cell_area),
      area(season.finished, summary.cell_area),
      percent(season.finished, summary.promised),
    ])
  }

  format_table(rows)
}

fn regions(summary: Summary) -> Text {
  unfinished = summary.regions.filter(region => region.unfinished > 0)
  if unfinished.is_empty() { return "Every region is finished.\n" }

  var text = "Unfinished regions, with the most area left first\n"
  for at, region in unfinished {
    left = area(region.unfinished, summary.cell_area)
    promised = area(region.promised, summary.cell_area)
    share = percent(region.promised - region.unfinished, region.promised)
    text.add("{at + 1}. {printable(region.name)}: {left} left of {promised} ({share} finished)\n")
    for lack in region.lacks { text.add(lack_lines(lack, summary.cell_area)) }
  }

  finished = summary.regions.filter(region => region.unfinished == 0)
  if not finished.is_empty() {
    text.add("\nFinished regions: {finished.map(region => printable(region.name)).join(", ")}\n")
  }

  text
}

fn lack_lines(lack: FilterLack, cell_area: F64) -> Text {
  var text = "   {printable(lack.filter)} falls short on {area(lack.short, cell_area)}\n"
  if lack.unobserved > 0 {
    text.add("     {area(lack.unobserved, cell_area)} has no usable exposure\n")
  }

  if lack.too_shallow > 0 {
    text.add("     {area(lack.too_shallow, cell_area)} is too shallow, ")
    text.add("by {lack.mean_shortfall.to_fixed(3)} mag on average ")
    text.add("and {lack.worst_shortfall.to_fixed(3)} at worst\n")
  }

  if lack.too_few_nights > 0 {
    missing = lack.most_nights_missing
    nights = if missing == 1 { "1 more night" } else { "up to {missing} more nights" }
    text.add("     {area(lack.too_few_nights, cell_area)} needs {nights}\n")
  }

  text
}

fn picks(planned: Forecast, summary: Summary) -> Text {
  var text = "Picks for the night of {planned.night}: {planned.picks.size.with_commas()} of "
  text.add("{planned.offered.with_commas()} offered, {planned.set_aside.with_commas()} set aside\n")
  for at, pick in planned.picks {
    text.add("{at + 1}. {printable(pick.id)} in {printable(pick.filter)}: ")
    text.add("finishes {area(pick.finishes, summary.cell_area)}, ")
    text.add("meets {area(pick.meets, summary.cell_area)}, ")
    text.add("helps {area(pick.helps, summary.cell_area)}\n")
  }

  text + "Forecast:  {share_of_promised(planned.finished, summary)}\n"
}

expect percent(99_999, 100_000) == "99.9%"
expect percent(7, 7) == "100.0%"
expect area(1, 0.0002) == "0.0002 deg²"
expect area(2000, 0.8) == "1,600.00 deg²"

test "a filter's lines name only what it lacks" {
  lack = FilterLack {
    filter: "g\u{1b}",
    short: 5,
    unobserved: 0,
    too_shallow: 4,
    mean_shortfall: 0.25,
    worst_shortfall: 0.5,
    too_few_nights: 2,
    most_nights_missing: 3,
  }

  expect lack_lines(lack, 1.0).lines() == [
    "   g\u{fffd} falls short on 5.00 deg²",
    "     4.00 deg² is too shallow, by 0.250 mag on average and 0.500 at worst",
    "     2.00 deg² needs up to 3 more nights",
  ]
}
