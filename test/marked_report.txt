6 stations, and about 5,401 riders a morning.
Every rule met the same 4,000 mornings. Times are in seconds for the average rider.
Never at: Álamos.
Always at: Centro.

Rule                        Waiting  Extra aboard  Total         Saved  Left behind  Holds at
plan "Mixed"                  112.9          65.3  178.2  27.92 ± 0.23         0.3%  Norte (headway), Centro (midway)
leave midway between buses    113.1          65.5  178.5  27.57 ± 0.23         0.3%  Norte, Centro
keep the full headway         112.7          67.0  179.6  26.48 ± 0.23         0.3%  Norte, Centro
keep to the timetable         114.9          65.3  180.2  25.86 ± 0.22         0.2%  Norte, Centro
keep 80% of the headway       118.8          66.4  185.2  20.95 ± 0.21         0.5%  Norte, Centro
plan "Today"                  118.3          67.0  185.3  20.80 ± 0.20         0.3%  Norte (timetable), Parque (timetable)
keep 60% of the headway       123.0          68.9  191.8  14.27 ± 0.17         0.7%  Norte, Centro, Museo
no holding                    136.4          69.7  206.1             -         0.7%  -

Best: plan "Mixed". It makes 45.8 holds a morning, which average 42.2 seconds.

Add station  Saves a further
Norte           21.94 ± 0.21
Centro           5.98 ± 0.08

Your plan  Saved against leave midway between buses
Today                                  -6.77 ± 0.11
Mixed                                   0.34 ± 0.04

Every rider was delivered. Fullest bus: 160 of 160. Longest hold: 60s of 60s.
