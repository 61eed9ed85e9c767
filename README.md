# skydepth

A sky survey promises to photograph an area of sky, deeply enough and in several color filters.
skydepth is a command that reads the survey's logs of exposures, and reports how much of that area is
finished, how that grew season by season, and what each unfinished region lacks. It can also
[pick what to observe](#choosing-what-to-observe) on a coming night.

The report uses these words:
- A **cell** is one piece of HEALPix, a standard grid that cuts the sky into pieces of equal area.
- **nside** says how fine that grid is. The whole sky has 12 × nside² cells, and at nside 1024 each
  is 3.4 arcminutes wide.
- **Depth** is the faintest brightness that can be detected, in magnitudes. A larger number is
  fainter, and so deeper. Exposures of the same cell *stack*, to reach deeper than each does alone.
- A cell is **finished** when it has, in every required filter, both the depth and the number of
  separate nights that the survey asks for.

## Getting a report
Build the program, and give it a survey, a camera and one or more logs. From the top of this project,
these commands run it on the files in [example/](example):

    stet build
    tmp/main --survey example/survey.json --camera example/camera.csv example/exposures.csv

That prints this report:

    Example Survey
    Finished:  9.97 deg² of 17.36 deg² (57.4%)
    Cells:     760 of 1,324, at HEALPix nside 512
    Exposures: 14 counted, 2 rejected or below the cuts, 1 in unrequired filter z
    Copies:    1 extra, not counted again

    Filter   Depth  Nights  Meets both  Share
    g       24.300       2   9.97 deg²  57.4%
    r       24.000       2   9.97 deg²  57.4%

    Season  Exposures  Newly finished   Finished  Share
    2025B           9       8.43 deg²  8.43 deg²  48.5%
    2026B           5       1.53 deg²  9.97 deg²  57.4%

    Unfinished regions, with the most area left first
    1. South pole: 7.13 deg² left of 7.13 deg² (0.0% finished)
       g falls short on 7.13 deg²
         0.58 deg² is too shallow, by 0.340 mag on average and 0.340 at worst
         7.13 deg² needs 1 more night
       r falls short on 7.13 deg²
         0.43 deg² has no usable exposure
         6.70 deg² is too shallow, by 0.374 mag on average and 0.650 at worst
         2.37 deg² needs 1 more night
    2. Equator: 0.26 deg² left of 9.42 deg² (97.2% finished)
       g falls short on 0.26 deg²
         0.26 deg² is too shallow, by 0.299 mag on average and 0.320 at worst
         0.26 deg² needs 1 more night
       r falls short on 0.26 deg²
         0.26 deg² is too shallow, by 0.313 mag on average and 0.340 at worst
         0.26 deg² needs 1 more night

    Finished regions: Deep field

With `--json`, the same figures are printed as JSON. There each area is a count of cells, and
`cell_area` is one cell's area in square degrees.

The exit code is 0 for a report, 1 if the input is refused and 2 for a bad command line. It's 3 if the
report couldn't be written, or 141 if that was because a pipe closed. Giving any option except
`--help` twice is a bad command line, even with the same value.

## The input files
Angles are in degrees. `ra` and `dec` are right ascension and declination, which are the sky's
longitude and latitude.

### The survey
The survey is a JSON file that says what was promised.

| Key | Meaning |
|-|-|
| `name` | This is the report's title. |
| `nside` | This must be a power of two. A cell is judged by its center, so choose a grid that's fine enough for the gaps you care about. |
| `longitude` | This is the telescope's longitude east of Greenwich, from -180 to 180. |
| `filters` | Each has a `name`, and the `depth` and `nights` that every cell needs. |
| `seasons` | These come in order, and each has a `name` and the night that it `starts`. |
| `regions` | Each has a `name`, and is the union of its `shapes`. A `circle` has `ra`, `dec` and `radius`. A `box` runs east from `ra_from` to `ra_to`, through 0 if need be, and from `dec_from` to `dec_to`. |

A filter may also have two *cuts* on an exposure's quality, `max_seeing` and `min_exposure_depth`. An
exposure counts only if it's accepted and passes them. A filter may have a `max_per_night` too, which
is a whole number from 1, and is the most exposures from any one night that a cell stacks. Setting
any of these three to `null` is the same as leaving it out.

### The camera
The camera is a CSV file with a row for each rectangle, which is a sensor, a dead patch of one or a
mask. Whatever no sensor covers is a gap.

| Column | Meaning |
|-|-|
| `x`, `y`, `width`, `height` | These give the rectangle's center and size, on the tangent plane. At rotation 0, x is east and y is north. |
| `status` | This is `live`, `dead` or `mask`. |
| `dead_since` | This optional date is the first night on which a `dead` or `mask` rectangle blocks light. Without it, the rectangle always does. |

A mask never records light, and blocks whatever is under it. It may overlap any sensors, gaps and
masks, but a camera of masks alone is refused. A mask or an undated `dead` rectangle may overhang the
camera by any amount, which changes neither the report nor, noticeably, its time.

A dated `dead` rectangle is part of the camera. If it lies within no other, it's taken for a sensor,
which recorded light all over until its date. So give a fault that spans sensors, such as a failed
readout board, as a mask. A dated `dead` rectangle must lie within one sensor, or clear of the live
and dated ones. One that hangs off a live sensor is accepted if an undated `dead` rectangle encloses
it, and refused if that rectangle stops short.

### The logs
A log is a CSV file with a row for each exposure, and another for each time that it was reprocessed.

| Column | Meaning |
|-|-|
| `id` | This names the exposure. Rows with the same id are *copies* of one exposure. |
| `version` | This is a whole number for the copy's processing. It's 1 if there's no such column. |
| `time` | This is when the exposure was taken, as in `2026-09-10T04:00:00Z`. |
| `ra`, `dec`, `rotation` | These give where the telescope pointed, and the angle of the camera's y axis east of north. |
| `filter` | An exposure in a filter that the survey doesn't require is set aside. |
| `status` | This is `accepted` or `rejected`. |
| `depth` | This is the depth of that exposure alone. |
| `seeing` | This is the width of a star's image, in arcseconds. A blank one fails a `max_seeing` cut. A log without this column is refused if it has an accepted row in a filter with `max_seeing`. |

### Rules for every CSV file
Columns' names are matched without regard to the case of A to Z, and a header with two names for one
listed column, such as `depth` and `DEPTH`, is refused. Columns that aren't listed here are ignored.
Values are compared exactly, so `g` and `G` are different filters or ids.

Comments aren't supported, so a row whose line begins with `#`, after any spaces or tabs, is refused.
If a row's first value really begins with `#`, quote it, as in `"#1"`. A `#` later in a row, on a
later line of a quoted value or in the header is read like any other character.

## How it counts
- Depths `m` stack as `1.25 log10(Σ 10^(0.8 m))`, so two equal exposures gain 0.376 magnitude.
- A night runs from noon to noon at the telescope, and has the date on which it starts.
- In a filter with `max_per_night`, each cell stacks only that many of each night's exposures: the
  deepest of those that saw it. With a limit of 2, three exposures of depth 24 in one night reach
  24.376, as two do, and one more on the next night makes 24.596. An exposure can be surplus on one
  cell and count on another, and the report lists it as counted either way.
- Rows with the same id are copies of one exposure. Its deepest usable copy counts, so that adding
  an accepted copy never reduces depth. A rejected copy withdraws its own version and earlier ones.
  To correct a depth downward, mark the old version rejected.
- If a log with no `version` column rejects an id, and any log has an accepted copy of it with a
  version above 1, the logs are refused, since they don't say which version was meant. That holds
  whatever the filter, the cuts, the other copies or the logs' order.
- Copies that differ in time, filter, pointing or rotation are refused. So log the telescope's own
  pointing, and not one that each processing works out anew.
- One camera can't take two exposures in one filter at once, so rows with different ids, the same
  filter and the same instant are refused, whatever their status, pointing or log. Times must be
  precise enough to tell exposures apart. A renamed copy with another time counts as another exposure.

[NOTES.md](NOTES.md) has the finer rules.

## Choosing what to observe
To plan a night, list the exposures that you could take in a CSV file of *candidates*. Each has an
`id`, which is unrelated to the logs' ids and may not be repeated. Its `ra`, `dec`, `rotation`,
`filter`, `depth` and `seeing` are read and refused as in a log's accepted row, so give the depth and
seeing that you expect. A candidate that's in an unrequired filter, or fails the cuts, is set aside.

Then name that file, the day on which the night starts, and how many candidates to pick:

    tmp/main --survey example/survey.json --camera example/camera.csv \
      --candidates example/candidates.csv --night 2026-11-09 --picks 5 example/exposures.csv

That prints the same report, and then this:

    Picks for the night of 2026-11-09: 5 of 7 offered, 1 set aside
    1. pole-g in g: finishes 0.00 deg², meets 5.35 deg², helps 5.35 deg²
    2. pole-r in r: finishes 4.92 deg², meets 4.92 deg², helps 5.35 deg²
    3. pole-r-turned in r: finishes 0.00 deg², meets 1.78 deg², helps 2.07 deg²
    4. equator-g in g: finishes 0.00 deg², meets 0.25 deg², helps 0.25 deg²
    5. equator-r in r: finishes 0.25 deg², meets 0.25 deg², helps 0.25 deg²
    Forecast:  15.13 deg² of 17.36 deg² (87.1%)

A pick counts as one more accepted exposure on that night, through the camera as it is then. The night
can't be before the first season, and the logs count in full, even after it. Given the logs and the
earlier picks, each candidate has three figures:
- It **finishes** the promised cells that are unfinished before it, and finished after.
- It **meets** those that are short in its filter before, and have that filter's depth and nights
  after.
- It **helps** those to which it gives depth or a new night that they lack in its filter.

The one that finishes most is picked next. Ties go to the one that meets most, then helps most, then
is deepest, then has the first id in byte order. Depths are compared to 0.001, whatever their filters,
and with or without a limit. Picking stops early if no candidate that's left helps any cell. The
forecast is the whole survey's finished area after the last pick. With `--json`, all of this is under
a last key, `forecast`.

Picks share a filter's `max_per_night` with that night's logged exposures. Once a cell's night is full,
a candidate gives it depth only by displacing a shallower exposure.

## Limits
The program gives no warning in any of these cases:
- A log that's cut short in its last value is read as whole, as it might be while it's being written.
  A seeing of `1.9` that's cut to `1` would then pass a cut of 1.5.
- Two lone `"` marks, such as ditto marks in a column of notes, swallow the rows between them. They're
  read as one quoted value, so any exposure or rejection after the first and up to the second is lost.
- A misnamed optional column is ignored. Under the heading `ver`, every copy has version 1, and under
  `dead since`, a sensor that died has always been dead.
- A dated `dead` rectangle between two always-dead sensors fills their gap until its date, since it's
  taken for a sensor.
- A shape that holds no cell adds nothing to a region that has other cells, so that region can be
  finished without it. A whole region that holds no cell is refused.
- A `--night` in the past uses the camera as it was then, so a mistyped year may plan with sensors
  that have since died.

The program doesn't know what's above the horizon or how long the telescope takes to move, so offer
only what you can observe. Picking one at a time may miss the best set of picks. When you replan
during a night, log what you've taken and remove it from the candidates, or it may be picked again.

## Time and memory
A report on two million exposures of a 196-sensor camera, over half the sky at nside 1024, has taken
from 90 to 130 seconds on four cores, and 1.5 GB. Doubling nside takes about four times as long.

With 100,000 exposures over 5,000 deg² at nside 1024, in four filters and with a camera 2 degrees
wide, 300 picks from 20,000 candidates took 5 seconds and at most 0.7 GB, or 10 seconds when all the
candidates overlapped. Planning holds every cell that a candidate could help, so doubling nside takes
about four times the memory too. With `max_per_night` in every filter, planning took up to twice as
long, and 0.9 GB. `slow/planning.sh` tries these sizes.

## What's proved
The proofs compare the report with a *census*, in [src/census.stet](src/census.stet), which tries
every exposure once on every cell, and calls a cell finished by the rule at the top of this page.
They start from the files as they were read, and end at counts of cells. They rely on some code that
is [only tested](#whats-only-tested), and they don't say that good input is accepted.

Whenever there's a report, these things hold:
- It has the census's counts of the promised and finished cells, in the whole survey and in each
  region. The same goes for the cells that meet each filter, each region's cells that fall short in
  it, and the cells that were first finished in each season.
- Each season's running total is the sum of the seasons so far, and the last is the finished area.
- The ranking has every region, in order of the area left.
- Each id is kept once or set aside, and no two exposures share a filter and an instant.
- An exposure's depth is that of one accepted copy which no rejection withdrew. Repeating or
  reordering its copies doesn't change it, and a copy can't move the exposure.
- A rejection with no version never leaves an accepted copy of its exposure counted.
- Reordering the exposures changes none of the census's counts.
- Neither a new exposure nor another accepted copy takes depth or a night from any point on the sky.
- No point gets depth from more than `max_per_night` exposures of one night in a filter. The deepest
  that saw it count, up to the limit, and with no limit they all count.
- Raising or removing a limit never makes any point shallower.
- A point on the camera records light exactly when it's on a sensor, and no dead rectangle or mask
  blocks it that night. A point on the sky that no exposure saw is never finished.
- Adding a mask never gives any point more depth or nights.
- A dated `dead` rectangle that overlaps a live sensor never fills a gap.

Given the cells that each candidate was found to reach, and what they lack, these hold of the picks:
- Every pick helps some cell, and no candidate left at that point ranks above it. Its figures are
  right for the picks before it, and it finishes exactly as many cells as it says.
- No candidate is picked while another is left that has the same filter, reaches all of its cells
  and has a larger term in the formula for depth.
- No candidate is picked twice, and the picks run out only when no candidate that's left helps a cell.
- Which id ranks first doesn't depend on the candidates' order.
- A pick leaves a cell lacking just the depth and nights that it would if the same exposure were
  stacked with the logged ones, under the filter's `max_per_night` if it has one.

## What's only tested
The proofs about the report take two things on trust, which are only tested:
- For speed, the program skips an exposure or a shape for a whole tile of cells if it's too far away.
  The proofs suppose that it really reaches none of those cells. That's tested at tiles' corners and
  at the edge of the camera's field, on every size of grid.
- The census shares some of the program's code, so a mistake there would be in both. That code says
  where a cell's center is, which regions hold it, where it falls on the camera, where a rectangle's
  edges are and on which nights it blocks light. It also has the cuts, the formula for depth and the
  night that a time falls in.

These jobs lie outside the proofs, and are only tested too:
- Tests alone cover the command line, reading the files and matching their columns' names, and any
  refusal that isn't needed for a rule above, such as that of a commented row.
- They cover turning cells into square degrees, printing the report, and the report's other details.
  Those are why and by how much a region falls short, the depth and nights shown as required, the
  counts of exposures and copies, and ties in the ranking.
- They cover reading candidates and setting them aside, finding the cells that each reaches and the
  exposures that saw those, stopping at `--picks`, listing the picks and adding up the forecast. They
  also show that each extra 0.001 of depth gives a larger term in the formula.
- So three rules are only tested for the command as a whole. The forecast comes true, the candidates'
  order doesn't change the output, and no candidate is picked while a deeper usable one with the same
  filter, pointing and rotation is left.
- Speed is only tested, including that a rectangle's overhang costs no time.

Besides each part's own tests, the reports and picks of random surveys are compared with a separate
slow model, at both poles and across right ascension 0. These surveys vary the longitude, filters,
cuts, nightly limits, seasons, dying sensors and masks. They're also shuffled, reprocessed, and given
extra exposures, extra masks, higher limits and headers in any case. The three rules on picks are
tried on them, and the first two at full size as well.

The program also checks, as it runs, that a tile lies on the grid and splits evenly into cells, that no
cell is finished before the first season, and that no candidate lists a cell twice. Only a bug could
break those, and the program would stop.

To run all of the proofs and tests, use `stet prove --thorough` and `stet test --thorough --scripts`.
Each module's tests are beside it, and [src/end_to_end/](src/end_to_end) tests the whole command, with
a file for each topic.
