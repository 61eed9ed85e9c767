# skydepth

Reports how much of a sky survey's promised area is finished, how that grew season by season, and
what each unfinished region lacks. It can also [pick what to observe](#choosing-what-to-observe).

    stet build
    tmp/main --survey example/survey.json --camera example/camera.csv example/exposures.csv

That prints [example/report.txt](example/report.txt), which begins:

    Example Survey
    Finished:  9.97 deg² of 17.36 deg² (57.4%)

You can name several exposure logs, but giving any option except `--help` twice is a bad command line,
even with the same value. With `--json`, the same figures are printed as JSON, where each area is a count of cells
and `cell_area` is one cell's in square degrees. The exit code is 0 for a report, 1 for bad input,
2 for a bad command line and 3 if the report couldn't be written, or 141 if that was because a pipe
closed.

## Choosing what to observe
Give it the exposures that you could take on a night, the day on which that night starts, and how
many to pick:

    tmp/main --survey example/survey.json --camera example/camera.csv \
      --candidates example/candidates.csv --night 2026-11-09 --picks 5 example/exposures.csv

That prints the same report, and then:

    Picks for the night of 2026-11-09: 5 of 7 offered, 1 set aside
    1. pole-g in g: finishes 0.00 deg², meets 5.35 deg², helps 5.35 deg²
    2. pole-r in r: finishes 4.92 deg², meets 4.92 deg², helps 5.35 deg²
    3. pole-r-turned in r: finishes 0.00 deg², meets 1.78 deg², helps 2.07 deg²
    4. equator-g in g: finishes 0.00 deg², meets 0.25 deg², helps 0.25 deg²
    5. equator-r in r: finishes 0.25 deg², meets 0.25 deg², helps 0.25 deg²
    Forecast:  15.13 deg² of 17.36 deg² (87.1%)

A pick counts as one more accepted exposure on that night, through the camera as it is then. The logs
count in full, even after that night, which can't be before the first season. Given the logs and the
earlier picks, a candidate:
- **finishes** the promised cells that are unfinished before it, and finished after
- **meets** those that are short in its filter before, and have that filter's depth and nights after
- **helps** those to which it gives depth or a new night that they lack in its filter

Picks share a filter's `max_per_night` with that night's logged exposures. Once a cell's night is full,
a candidate gives it depth only by displacing a shallower exposure.

The one that finishes most is picked next. Ties go to the one that meets most, then helps most, then
is deepest, then has the first id in byte order. Depths are compared to 0.001, whatever their filters,
and with or without a limit. Picking stops early if no candidate that's left helps any cell. The
forecast is the whole survey's finished area after the last pick. With `--json`, all of this is under
a last key, `forecast`.

**Limits.** The program doesn't know what's above the horizon or how long a slew takes, so offer only
what you can observe. Picking one at a time may miss the best set of N. When you replan during a
night, log what you've taken and remove it from the candidates, or it may be picked again.

## How it counts
- The grid is HEALPix, and a cell is judged by its center. So choose an `nside` that's fine enough
  for the gaps you care about: a cell is 3.4 arcminutes wide at 1024.
- Depths stack as `1.25 log10(Σ 10^(0.8 m))`, so two equal exposures gain 0.376 magnitude.
- A night runs from noon to noon at the telescope, and has the date on which it starts.
- In a filter with `max_per_night`, each cell stacks only that many of each night's exposures: the
  deepest of those that saw it. With a limit of 2, three exposures of depth 24 in one night reach
  24.376, as two do, and one more on the next night makes 24.596. An exposure can be surplus on one
  cell and count on another, and the report lists it as counted either way.
- Rows with the same id are copies of one exposure. Its deepest usable copy counts, so that adding
  an accepted copy never reduces depth. A rejected copy withdraws its own version and earlier ones.
  To correct a depth downward, mark the old version rejected.
- If a log with no `version` column rejects an id, and any log has an accepted copy of it with a
  version above 1, the logs are refused, since they don't say which version was meant. That holds
  whatever the filter, the cuts, the other copies or the logs' order.
- Copies that differ in time, filter, pointing or rotation are refused. So log the telescope's own
  pointing, and not one that each processing works out anew.
- One camera can't take two exposures in one filter at once, so rows with different ids, the same
  filter and the same instant are refused, whatever their status, pointing or log. Times must be
  precise enough to tell exposures apart. A renamed copy with another time counts as another exposure.

[NOTES.md](NOTES.md) has the finer rules.

## Input
[example/](example) has one of each file. Angles are in degrees, and other CSV columns are ignored.
Columns' names are matched without regard to the case of A to Z, but values are exact, so `g` and
`G` are different filters or ids. A header with two names for one of these columns, such as `depth` and `DEPTH`, is refused.

Comments aren't supported, so a CSV row whose line begins with `#`, after any spaces or tabs, is
refused. If a row's first value really begins with `#`, quote it, as in `"#1"`. A `#` later in a row,
on a later line of a quoted value or in the header is read like any other character.

| Survey (JSON) | |
|-|-|
| `name`, `nside` | The report's title, and the grid's resolution, which is a power of two |
| `longitude` | The telescope's, east of Greenwich, from -180 to 180 |
| `filters` | Each has a `name`, and the `depth` and `nights` that every cell needs. `max_seeing` and `min_exposure_depth` are optional cuts on an exposure's quality, and `null` means no cut. `max_per_night` is an optional whole number from 1: the most exposures from any one night that a cell stacks. Without it, or if it's `null`, there's no limit |
| `seasons` | In order, each with a `name` and the night that it `starts` |
| `regions` | Each has a `name`, and is the union of its `shapes`. A `circle` has `ra`, `dec` and `radius`. A `box` runs east from `ra_from` to `ra_to`, through 0 if need be, and from `dec_from` to `dec_to` |

| Camera (CSV) | |
|-|-|
| `x`, `y`, `width`, `height` | A sensor's or a mask's center and size, on the tangent plane. At rotation 0, x is east and y is north. Whatever no sensor covers is a gap |
| `status` | `live`, `dead` or `mask`. A `dead` rectangle may also be part of a live sensor. A `mask` never records light, and blocks whatever is under it. It may overlap any sensors, gaps and masks, but a camera of masks alone is refused |
| `dead_since` | Optional: the first night on which a `dead` or `mask` rectangle blocks light. Without it, it always does. A `dead` rectangle with this date must lie within one sensor, or clear of the others |

A dated `dead` rectangle that lies within no other is taken for a sensor, which recorded light all
over until its date, even across a gap. So give a fault that spans sensors, such as a failed readout
board, as a `mask`. A mask or an undated `dead` rectangle may overhang the camera by any amount, which
changes neither the report nor, noticeably, its time. A dated `dead` rectangle is part of the camera.
One that hangs off a live sensor is accepted if an undated `dead` rectangle encloses it, and refused
if that strip stops short.

| Exposures (CSV) | |
|-|-|
| `id`, `version` | The exposure, and a whole number for its processing, which is 1 if there's no such column |
| `time` | Such as `2026-09-10T04:00:00Z` |
| `ra`, `dec`, `rotation` | The pointing, and the angle of the camera's y axis east of north |
| `filter` | Exposures in a filter that the survey doesn't require are set aside |
| `status` | `accepted` or `rejected` |
| `depth` | The faintest detectable magnitude |
| `seeing` | In arcseconds. A blank one fails a `max_seeing` cut. A log without this column is refused if it has an accepted row in a filter with `max_seeing` |

| Candidates (CSV) | |
|-|-|
| `id` | Unrelated to the logs' ids. A repeated one is refused |
| `ra`, `dec`, `rotation`, `filter`, `depth`, `seeing` | Read and refused as in a log's accepted row, with the depth and seeing that you expect. A candidate in an unrequired filter, or that fails the cuts, is set aside |

Two million exposures of a 196-sensor camera, over half the sky at nside 1024, took a minute and a
half on four cores, and 1.5 GB. Doubling nside takes about four times as long.

With 100,000 exposures over 5,000 deg² at nside 1024, in four filters and with a camera 2 degrees
wide, 300 picks from 20,000 candidates took 5 seconds and at most 0.7 GB, or 10 seconds when all the
candidates overlapped. Planning holds every cell that a candidate could help, so doubling nside takes
about four times the memory too. With `max_per_night` in every filter, planning took up to twice as
long, and 0.9 GB. `slow/planning.sh` tries these sizes.

## What's proved, and what's only tested
The proofs compare the report with a *census*, in [src/census.stet](src/census.stet), which tries
every exposure on every cell. There a cell is finished when, in each required filter, the exposures
that saw it reach both the depth and the number of separate nights that the survey asks for. Under a
`max_per_night`, only each night's deepest give depth.

**Proved, supposing one fact of geometry.** Whenever there's a report, these figures are the census's:
- the promised cells and the finished ones, in the whole survey and in each region
- the cells that meet each filter, and each region's cells that fall short in it
- the cells that were first finished in each season

The fact is that when the program skips an exposure or a shape for a whole tile of sky, as too far
away, it really reaches none of that tile's cells. That's only tested, at tiles' corners and fields'
edges, on every size of grid.

**Proved, for all inputs.** The rules about points on the sky are proved of the census, so they hold
for the report if that same fact does.
- The census has each cell of the grid once, and each exposure once, however many copies it has.
- No two exposures share a filter and an instant.
- Neither a new exposure nor another accepted copy takes depth or a night from any point on the sky.
  Reordering the exposures changes none of the census's counts.
- Adding a mask to the camera never gives any point on the sky more depth or nights.
- No point on the sky gets depth from more than `max_per_night` exposures of one night in a filter.
  The deepest that saw it count, up to the limit. With no limit, they all count.
- Raising or removing a limit never makes any point shallower.
- An exposure's depth is that of one accepted copy which no rejection withdrew. Repeating or
  reordering its copies doesn't change it, and a copy can't move the exposure.
- A rejection with no version never leaves an accepted copy of its exposure counted.
- A point on the focal plane is recorded exactly when it's on a sensor, and no dead rectangle or
  mask blocks it that night. A point that no exposure saw is never finished.
- A dated `dead` rectangle on a live sensor never fills a gap, since a camera file in which it would
  is refused. One that overlaps no live sensor can fill a gap, since it may be taken for a sensor.
- The exposures that are kept and those that are set aside add up to the number of different ids.
  The counts that the report shows for them are only tested.
- Each season's running total is the sum of the seasons so far, and the last is the finished area.
  The ranking has every region, in order of the area left.

**Where the proofs stop.** They start from the survey, the camera and the rows as they were read, and
end at counts of cells. They don't say that good input is accepted. The census also shares some of
the program's code, so a mistake there would be in both. That leaves these only tested:
- reading the files and matching their columns' names, which other input is refused (such as a log
  that needs a seeing column, or a commented row), the command line, turning cells into square
  degrees, and printing the report
- that a rectangle's overhang costs no time
- the shared code: where a cell's center is, which regions hold it, the projection, the edges of
  sensors and masks and the nights on which they block light, the cuts, the formula for depth, and
  which night a time falls in
- why and by how much a region falls short in a filter, the depth and nights shown as required, all
  of the report's counts of exposures and copies, and ties in the ranking

Besides their own tests, random surveys at both poles and across right ascension 0 are compared with
a separate slow model. They vary the longitude, filters, cuts, nightly limits, seasons, dying sensors
and masks, and are also shuffled, reprocessed, and given extra exposures, extra masks, higher limits
and headers in any case.

**Proved of the picks,** given the cells that each candidate was found to reach, and what they lack:
- Every pick helps some cell, and no candidate left at that point ranks above it. Its figures are
  right for the picks before it, and it finishes exactly as many cells as it says.
- No candidate is picked while a deeper one in the same filter, which reaches all of its cells, is
  left. The proof compares their terms in the formula for depth. That each extra 0.001 gives a larger
  term is only tested, for every depth.
- No candidate is picked twice, and the picks run out only when no candidate that's left helps a cell.
- Which id ranks first doesn't depend on the candidates' order.
- A pick leaves a cell lacking just the depth and nights that it would if the same exposure were
  stacked with the logged ones, under the filter's `max_per_night` if it has one.

Finding those cells and the exposures that saw them is only tested. So are reading candidates and
setting them aside, stopping at `--picks`, listing the picks and adding up the forecast. That leaves
three rules only tested for the command as a whole: the forecast comes true, the candidates' order
doesn't change the output, and no candidate is picked while a deeper usable one with the same filter,
pointing and rotation is left. All are tried on random surveys, whose picks are also compared with
the slow model's, and the first two at full size.

**Checked as it runs:** that a tile lies on the grid and splits evenly into cells, that no cell is
finished before the first season, and that no candidate lists a cell twice. Only a bug could break
those, and the program would stop.
