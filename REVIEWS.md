# Reviews

## 2027-01-08, of 5a3bcae: no bug found

### What was tried
- **3,000 random surveys against a new model in Python,** which isn't committed. They took in both
  poles, right ascension 0, local noon, copies, cuts, dying sensors, masks, nightly limits and tied
  candidates, at nside 1 to 64. Every count and pick agreed, as did the shortfalls to within
  rounding. In 464 a region held no cell, and those were rightly refused.
- **Odd input:** byte-order marks, line endings, quotes, control characters, NaN, edge dates, bad
  limits, misspelled and repeated keys, and nside 2^29. Also a log that was given twice, joined to
  itself, cut short, piped or reached by a link, the report fed back as a log, and a full disk.
- **Large input:** README.md's planning sizes took 4 to 13 s and at most 0.9 GB, with and without
  limits. The whole sky in 2,592 regions, 3,360 seasons, 19,921 picks, and a limit of 100,000 on a
  night of 200,000 exposures each took 20 s or less. 100,000 dated dead patches take 7 s if they're
  listed before their dying sensor, and 0.3 s if they're after it.

### Gaps for the owner to decide
None of these is clearly against the documents, but each could hurt a user, and each exits with 0.
The survey is a circle of radius 0.5 at (10, 0), which is 241 cells at nside 1024. It needs g to 24.3
on one night. Exposures point at its center on 2026-03-01, through one live sensor 2 degrees wide.

1. **A log that's cut short in its last value is read as whole,** as it might be while it's being
   written. With `max_seeing` 1.5, an exposure of depth 25 and seeing `1.9` finishes nothing. If the
   file ends after the `1`, it finishes all 241 cells. Should a missing last newline get a warning?
2. **Under a limit, later picks can make earlier ones useless.** With `max_per_night` 1 and an empty
   log, offer `a` at depth 23, `b` at 23.5 and `c` at 24. All three are picked, though `c` displaces
   the others on every cell. With the ids reversed, only the deepest is picked. That follows the rule
   for ties, but wastes two exposures. Should depth break a tie before the id does?
3. **A dated `dead` rectangle can fill the gap between two sensors that were always dead.** This
   camera has no working sensor, yet an exposure of depth 25 finishes the 27 cells in its gap:

       x,y,width,height,status,dead_since
       -0.55,0,1,2,dead,
       0.55,0,1,2,dead,
       0,0,0.5,2,dead,2026-06-01

   README.md says that such a rectangle is taken for a sensor, but also that it "must lie within one
   sensor, or clear of the others". It's refused if the two sensors are live or have dates. Should
   it be refused here too?
4. **A misnamed optional column is silently ignored.** A rejected version 1 and an accepted version 2
   of depth 25 finish 241 cells, but none if the column is headed `ver`. A sensor that died after the
   exposure loses them in the same way, if its column is headed `dead since`.
5. **A candidate that's marked `rejected` is still picked,** as NOTES.md says. One of depth 25 makes
   the forecast 100%.
6. **A repeated option drops its first file.** With `--candidates a.csv --candidates b.csv`, only
   b.csv is offered. Since several logs are allowed, a user might expect both to be.

The limits that the owner has already accepted are as documented: a renamed copy with another time
counts twice, an exposure dated 2206 counts, and a poorer reprocessing leaves the deeper copy in use.
So is README.md's warning about a candidate that's been taken and is still offered: at depth 24,
it's picked again and the forecast is 100%.

## 2027-01-08, of 707b41a: one bug of speed, and no wrong answer
This review looked where the one above didn't.

### Bug: a `dead` strip that overhangs the camera turns seconds into minutes
**Input.** Take survey.json, camera.csv and log.csv as test/planning.sh first writes them: 100,000
exposures over 5,000 deg², through a camera 2 degrees wide. Add one row to the camera, for a strip
that has always been dead right across it, and ask for a plain report.

| Added row | Time on four cores |
|-|-|
| `0,0.3,2,0.01,dead` | 2.7 s |
| `0,0.3,10,0.01,dead` | 14 s |
| `0,0.3,20,0.01,dead` | 39 s |
| `0,0.3,90,0.01,dead` | 274 s |
| `0,0.3,180,0.01,mask` | 2.5 s |

**The right answer** is about 3 s for each. All five rows block the same light and record none, and a
generous width is a natural way to say "all the way across". Widths up to 180 are accepted.

**The program** printed the same report each time, but took up to 100 times as long, with no warning.
It's a minor bug, since `mask` avoids it. README.md does advise a mask for a fault that spans
sensors, but the reason that it gives applies only to a dated one.

### What else was tried
- **1,500 random surveys, most on fine grids, against another Python model,** which isn't committed.
  They ran from nside 16 to 2^29, at the poles, right ascension 0 and the corners of HEALPix's faces.
  The finished, shallow and unobserved cells all agreed, as did the text headline's areas and share.
- **One area written four ways:** as one box, 12,000 strips of declination, 10,000 strips of right
  ascension and 4,800 regions. The totals were the same, in under 3 s. One core gave the same report.
- **Odd input:** spellings of numbers and times, leap seconds, times before 1970, nights in the years
  0 and 9999, `nights` and limits of 2^63 - 1, ragged rows, other encodings and odd file names.
- **Large input:** 60,000 logs took 1 s, and 20,000 masked columns 11 s. On one deep field at nside
  4096, 20,000 exposures took 5 s, or 40 s with 300 picks from 2,000 candidates. README.md's two
  million exposures took 1.5 GB as it says, but 127 s in one run here, against its minute and a half.

### More gaps for the owner to decide
These use the survey and camera of the gaps above, and each exits with 0.

7. **Ditto marks in an ignored column swallow rows.** A lone `"` opens a quoted value and the next one
   closes it, so this is valid CSV with one row. The rejection is lost, and all 241 cells are
   finished, where none should be. Should a value that spans lines get a warning?

       id,version,time,ra,dec,rotation,filter,status,depth,seeing,note
       1,1,2026-03-01T23:00:00Z,10,0,0,g,accepted,25,1,"
       1,2,2026-03-01T23:00:00Z,10,0,0,g,rejected,25,1,"

8. **A rejection in a log with no `version` column misses a reprocessed exposure.** Log an accepted
   version 2 of depth 25, and reject that id in a second log without the column. It still finishes
   241 cells, since the rejection is read as version 1. Should it withdraw every version?
9. **A row that's commented out still counts.** `#1,1,2026-03-01T23:00:00Z,10,0,0,g,accepted,25,1` is
   an exposure with the id `#1`, and finishes 241 cells.
10. **A shape that holds no cell is dropped, if its region has another that does.** Add a circle of
    radius 0.01 at (50, 5) to the region, and observe only (10, 0), to depth 25. The report says
    "Every region is finished." As a region of its own, that circle is refused. Should it be here too?
11. **A `--night` with last year's date plans with sensors that have since died.** Add the camera row
    `0.5,0,1,2,dead,2026-06-01`, log one exposure of depth 24, and offer one of 25. The forecast is 120
    cells for 2027-01-08, but 241 for 2026-01-08. Should a night before the logs' last get a warning?
