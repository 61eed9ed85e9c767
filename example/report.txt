Example Survey
Finished:  9.97 deg² of 17.36 deg² (57.4%)
Cells:     760 of 1,324, at HEALPix nside 512
Exposures: 14 counted, 2 rejected or below the cuts, 1 in unrequired filter z
Copies:    1 extra, not counted again

Filter   Depth  Nights  Meets both  Share
g       24.300       2   9.97 deg²  57.4%
r       24.000       2   9.97 deg²  57.4%

Season  Exposures  Newly finished   Finished  Share
2025B           9       8.43 deg²  8.43 deg²  48.5%
2026B           5       1.53 deg²  9.97 deg²  57.4%

Unfinished regions, with the most area left first
1. South pole: 7.13 deg² left of 7.13 deg² (0.0% finished)
   g falls short on 7.13 deg²
     0.58 deg² is too shallow, by 0.340 mag on average and 0.340 at worst
     7.13 deg² needs 1 more night
   r falls short on 7.13 deg²
     0.43 deg² has no usable exposure
     6.70 deg² is too shallow, by 0.374 mag on average and 0.650 at worst
     2.37 deg² needs 1 more night
2. Equator: 0.26 deg² left of 9.42 deg² (97.2% finished)
   g falls short on 0.26 deg²
     0.26 deg² is too shallow, by 0.299 mag on average and 0.320 at worst
     0.26 deg² needs 1 more night
   r falls short on 0.26 deg²
     0.26 deg² is too shallow, by 0.313 mag on average and 0.340 at worst
     0.26 deg² needs 1 more night

Finished regions: Deep field
