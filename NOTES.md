# Notes

## Open questions
1. **Which reprocessed copy counts?** If the newest always did, adding an accepted but shallower copy
   would reduce depth, which the spec forbids. So the deepest accepted copy counts, and a rejected
   copy withdraws those of its own and earlier versions. To correct a depth downward, mark the old
   version rejected.
2. **May reprocessing move an exposure?** It could then take depth from cells at a sensor's edge. So
   copies that differ in time, filter, pointing or rotation are refused.
3. **What is an exposure's "quality"?** It's taken to be its depth, its seeing, and whether the
   pipeline accepted it.

## Rules that must always hold
1. A cell is finished exactly when every required filter has both its depth and its number of
   separate nights.
2. An exposure counts once, however many reprocessed copies of it there are.
3. Adding an accepted exposure never reduces depth, even near a pole or where right ascension wraps.
4. Sky that fell in a gap, on a dead sensor or in a rejected exposure gets no credit.
5. Every promised cell is counted once, as finished or unfinished, and the seasons add up to the
   finished area.
6. The order of the exposures doesn't change the report.
