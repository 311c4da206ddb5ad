Holds are in steps of 10s.

Rule                        Waiting  Extra aboard  Total         Saved  Left behind  Holds at
leave midway between buses    108.5         203.0  311.5  18.77 ± 0.28         6.1%  Portal Norte, Toberín, Mazurén
keep the full headway         108.0         204.1  312.1  18.22 ± 0.29         5.9%  Portal Norte, Toberín, Mazurén
keep to the timetable         110.1         203.6  313.7  16.59 ± 0.28         6.3%  Portal Norte, Toberín, Mazurén
keep 80% of the headway       111.5         204.3  315.8  14.55 ± 0.27         7.0%  Portal Norte, Toberín, Mazurén
keep 60% of the headway       115.4         205.8  321.2   9.14 ± 0.21         8.2%  Portal Norte, Mazurén, Alcalá
no holding                    123.1         207.3  330.3             -         9.9%  -

Best: leave midway between buses. It makes 121.3 holds a morning, which average 28.7 seconds.
