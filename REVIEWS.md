# Reviews

## 2027-01-08, of 5a3bcae: no bug found

### What was tried
- **3,000 random surveys against a new model in Python,** which isn't committed. They took in both
  poles, right ascension 0, local noon, copies, cuts, dying sensors, masks, nightly limits and tied
  candidates, at nside 1 to 64. Every count and pick agreed, as did the shortfalls to within
  rounding. In 464 a region held no cell, and those were rightly refused.
- **Odd input:** byte-order marks, line endings, quotes, control characters, NaN, edge dates, bad
  limits, misspelled and repeated keys, and nside 2^29. Also a log that was given twice, joined to
  itself, cut short, piped or reached by a link, the report fed back as a log, and a full disk.
- **Large input:** README.md's planning sizes took 4 to 13 s and at most 0.9 GB, with and without
  limits. The whole sky in 2,592 regions, 3,360 seasons, 19,921 picks, and a limit of 100,000 on a
  night of 200,000 exposures each took 20 s or less. 100,000 dated dead patches take 7 s if they're
  listed before their dying sensor, and 0.3 s if they're after it.

### Gaps for the owner to decide
None of these is clearly against the documents, but each could hurt a user, and each exits with 0.
The survey is a circle of radius 0.5 at (10, 0), which is 241 cells at nside 1024. It needs g to 24.3
on one night. Exposures point at its center on 2026-03-01, through one live sensor 2 degrees wide.

1. **A log that's cut short in its last value is read as whole,** as it might be while it's being
   written. With `max_seeing` 1.5, an exposure of depth 25 and seeing `1.9` finishes nothing. If the
   file ends after the `1`, it finishes all 241 cells. Should a missing last newline get a warning?
2. **Under a limit, later picks can make earlier ones useless.** With `max_per_night` 1 and an empty
   log, offer `a` at depth 23, `b` at 23.5 and `c` at 24. All three are picked, though `c` displaces
   the others on every cell. With the ids reversed, only the deepest is picked. That follows the rule
   for ties, but wastes two exposures. Should depth break a tie before the id does?
3. **A dated `dead` rectangle can fill the gap between two sensors that were always dead.** This
   camera has no working sensor, yet an exposure of depth 25 finishes the 27 cells in its gap:

       x,y,width,height,status,dead_since
       -0.55,0,1,2,dead,
       0.55,0,1,2,dead,
       0,0,0.5,2,dead,2026-06-01

   README.md says that such a rectangle is taken for a sensor, but also that it "must lie within one
   sensor, or clear of the others". It's refused if the two sensors are live or have dates. Should
   it be refused here too?
4. **A misnamed optional column is silently ignored.** A rejected version 1 and an accepted version 2
   of depth 25 finish 241 cells, but none if the column is headed `ver`. A sensor that died after the
   exposure loses them in the same way, if its column is headed `dead since`.
5. **A candidate that's marked `rejected` is still picked,** as NOTES.md says. One of depth 25 makes
   the forecast 100%.
6. **A repeated option drops its first file.** With `--candidates a.csv --candidates b.csv`, only
   b.csv is offered. Since several logs are allowed, a user might expect both to be.

The limits that the owner has already accepted are as documented: a renamed copy with another time
counts twice, an exposure dated 2206 counts, and a poorer reprocessing leaves the deeper copy in use.
So is README.md's warning about a candidate that's been taken and is still offered: at depth 24,
it's picked again and the forecast is 100%.
