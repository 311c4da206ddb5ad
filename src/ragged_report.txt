4 stations, and about 313 riders a morning.
Every rule met the same 64 mornings. Times are in seconds for the average rider.

Rule                        Waiting  Extra aboard  Total         Saved  Left behind  Holds at
keep to the timetable          65.2           8.1   73.3  14.95 ± 2.31         0.0%  A, B, C
leave midway between buses     64.9           8.5   73.4  14.88 ± 2.43         0.0%  A, B, C
keep the full headway          67.3           7.9   75.2  13.06 ± 2.21         0.0%  A, B
keep 80% of the headway        66.7           8.8   75.5  12.76 ± 2.37         0.0%  A, B, C
keep 60% of the headway        70.8           8.6   79.4   8.87 ± 1.79         0.0%  A, B, C
no holding                     79.5           8.7   88.2             -         0.0%  -

Best: keep to the timetable. It makes 14.3 holds a morning, which average 14.3 seconds.

Add station  Saves a further
A               10.00 ± 1.53
C                3.50 ± 0.94
B                1.45 ± 0.48

Every rider was delivered. Fullest bus: 135 of 200. Longest hold: 30s of 30s.
