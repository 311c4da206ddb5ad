40 stations, and about 54,018 riders a morning.
Every rule met the same 600 mornings. Times are in seconds for the average rider.

Rule                        Waiting  Extra aboard  Total         Saved  Left behind  Holds at
keep 80% of the headway       102.3         244.6  346.9  29.04 ± 0.84         9.5%  Station 1, Station 6, Station 25, Station 27, Station 32
keep the full headway          99.1         255.4  354.6  21.38 ± 0.99         8.9%  Station 1, Station 5, Station 26, Station 32, Station 35
keep 60% of the headway       115.1         241.3  356.5  19.46 ± 0.51        12.0%  Station 19, Station 25, Station 27, Station 32, Station 35
leave midway between buses    127.4         237.2  364.6  11.34 ± 0.73        12.5%  Station 1, Station 5, Station 19, Station 27, Station 32
keep to the timetable         131.9         238.5  370.4   5.55 ± 0.85        13.2%  Station 1, Station 5, Station 6
no holding                    137.5         238.4  376.0             -        14.8%  -

Best: keep 80% of the headway. It makes 674.6 holds a morning, which average 28.5 seconds.

Add station  Saves a further
Station 32      19.04 ± 0.41
Station 25       4.65 ± 0.32
Station 1        1.92 ± 0.50
Station 27       1.95 ± 0.18
Station 6        1.48 ± 0.32

Every rider was delivered. Fullest bus: 160 of 160. Longest hold: 45s of 45s.
