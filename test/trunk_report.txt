40 stations, and about 54,018 riders a morning.
Every rule met the same 600 mornings. Times are in seconds for the average rider.

Rule                        Waiting  Extra aboard  Total         Saved  Left behind  Holds at
keep the full headway         123.6         238.9  362.6  13.38 ± 0.73        12.5%  Station 1, Station 27, Station 28, Station 29, Station 30
keep 80% of the headway       126.6         238.0  364.6  11.33 ± 0.23        13.6%  Station 28, Station 29, Station 30, Station 32, Station 33
leave midway between buses    129.0         238.0  367.1   8.88 ± 0.75        12.6%  Station 1, Station 5, Station 6, Station 7, Station 33
keep 60% of the headway       129.5         238.1  367.7   8.29 ± 0.19        14.0%  Station 28, Station 29, Station 30, Station 32, Station 33
keep to the timetable         131.9         238.5  370.5   5.51 ± 0.85        13.2%  Station 1, Station 5, Station 6
no holding                    137.5         238.4  376.0             -        14.8%  -

Best: keep the full headway. It makes 483.8 holds a morning, which average 25.5 seconds.

Add station  Saves a further
Station 1        2.48 ± 0.73
Station 30       2.72 ± 0.10
Station 28       2.76 ± 0.10
Station 29       3.00 ± 0.11
Station 27       2.42 ± 0.11

Every rider was delivered. Fullest bus: 160 of 160. Longest hold: 45s of 45s.
