4 stations, and about 313 riders a morning.
Every rule met the same 64 mornings. Times are in seconds for the average rider.

Rule                        Waiting  Extra aboard  Total         Saved  Left behind  Holds at
keep to the timetable          65.2           8.1   73.3  14.94 ± 2.31         0.0%  A, B, C
leave midway between buses     65.2           8.5   73.6  14.63 ± 2.41         0.0%  A, B, C
keep the full headway          67.4           7.9   75.4  12.88 ± 2.15         0.0%  A, B
keep 80% of the headway        67.0           8.7   75.7  12.53 ± 2.35         0.0%  A, B, C
keep 60% of the headway        71.3           8.6   79.9   8.36 ± 1.76         0.0%  A, B, C
no holding                     79.5           8.7   88.2             -         0.0%  -

Best: keep to the timetable. It makes 14.2 holds a morning, which average 14.3 seconds.

Add station  Saves a further
A                9.94 ± 1.54
B                3.40 ± 1.08
C                1.59 ± 0.49

Every rider was delivered. Fullest bus: 135 of 200. Longest hold: 30s of 30s.
