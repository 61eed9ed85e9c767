# Notes

## Rules that must always hold
1. A cell is finished exactly when every required filter has both its depth and its number of
   separate nights.
2. An exposure counts once, however many reprocessed copies of it there are, and no two exposures in
   a report share a filter and an instant.
3. Adding an accepted exposure never reduces depth, even near a pole or where right ascension wraps.
4. Sky that fell in a gap, on a dead sensor or under a mask gets no credit, and adding a mask never
   gives any cell more depth or nights.
5. A rejected exposure gives no credit, and a rejection with no version never leaves an accepted copy
   of its exposure counted.
6. No cell gets depth from more than `max_per_night` exposures of one night in that filter, and
   raising or removing that limit never makes any cell shallower.
7. Every promised cell is counted once, as finished or unfinished, and the seasons add up to the
   finished area.
8. The output never depends on the order of the exposures or of the candidates, or on the case of a
   column's name.
9. The forecast comes true. If the picks are logged as accepted exposures on their night, with new
   ids and times, the report's finished area is exactly the forecast, which is today's plus what
   each pick finishes.
10. Every pick helps some cell, and no candidate left at that point ranked above it. In particular,
    none is picked while a deeper usable one with the same filter, pointing and rotation is left.
11. How far an undated dead rectangle overhangs the camera changes neither the report nor,
    noticeably, its time. The camera includes its dated dead rectangles.

## Other rules that a user would notice
- Depths are rounded to 0.001 magnitude as they're read, and pointings, rotations and the edges of
  the camera's rectangles to 0.000001 degree. A stack that's exactly as deep as required meets the
  requirement.
- Times are rounded down to the microsecond before they're compared, and a leap second is read as
  the second after it.
- A depth outside 5 to 35 is refused, since it's a placeholder such as 0 or 99. In a rejected row,
  the depth and the seeing may be any number, or blank.
- An ignored column's name may be repeated, even in the same case.
- A copy that fails the survey's cuts is left out, but withdraws no other copy.
- A copy is credited to the night when the exposure was taken, so reprocessing can change a past
  season's figures.
- An exposure that would count, but was taken before the first season, is refused. The last season
  has no end, so one that's dated in the future counts.
- A circle includes its edge. A box includes its western and southern edges, and a rectangle of the
  camera those at low x and y, but neither includes its other two.
- A box with no width is refused, and that includes one from 360 to 0.
- Regions with the same area left are ranked in the survey file's order.
- Percentages are rounded down, and a shortfall in depth is never shown as less than 0.001.
- In a file of candidates, `time`, `status` and `version` are ignored like any other column, so a
  row that's marked `rejected` there is still offered.
- A candidate's id may not be repeated even by an identical row, or by one that would be set aside.
  Candidates that differ only in their ids are separate exposures, and each may be picked.
- A candidate that reaches no promised cell isn't counted as set aside. It's just never picked.
- `--picks` is read as a 64-bit integer, so a number above 2^63 - 1 is a bad command line.
