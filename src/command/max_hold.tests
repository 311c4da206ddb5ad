// What uses up --max-hold.
import server/scenarios
import ../main { bunching, printed }
import ../samples { stations_csv }

test "time in line for a berth uses up the maximum hold" with scenarios {
  rows = "Norte,1,200,80,60,0\nPrado,1,60,5,100,0\nFlores,2,60,5,1500,50\nCentro,2,60,5,0,100"
  options = "--capacity 160 --headway 90s --max-hold 30s --mornings 100 --stations 2"
  expect bunching("line.csv {options}", stations_csv(rows)) == printed("""
    4 stations, and about 3,325 riders a morning.
    Every rule met the same 100 mornings. Times are in seconds for the average rider.

    Rule                        Waiting  Extra aboard  Total         Saved  Left behind  Holds at
    keep the full headway          99.0           5.7  104.7  22.19 ± 1.08         0.5%  Norte, Prado
    leave midway between buses     99.8           6.2  106.0  20.92 ± 0.90         0.3%  Prado, Flores
    keep to the timetable         101.5           6.3  107.9  19.07 ± 0.85         0.3%  Prado, Flores
    keep 80% of the headway       102.4           6.1  108.5  18.37 ± 0.89         0.7%  Prado, Flores
    keep 60% of the headway       106.6           6.3  112.9  14.06 ± 0.79         0.8%  Prado, Flores
    no holding                    120.2           6.8  126.9             -         0.4%  -

    Best: keep the full headway. It makes 82.8 holds a morning, which average 22.2 seconds.

    Add station  Saves a further
    Prado           11.74 ± 0.66
    Norte           10.44 ± 0.64

    Every rider was delivered. Fullest bus: 160 of 160. Longest hold: 30s of 30s.
    """)
}

test "time stuck behind a slower bus uses up the maximum, though berths are free" with scenarios {
  rows = "Norte,100,300,150,60,0\nPrado,100,60,5,1500,50\nCentro,100,60,5,0,100"
  options = "--capacity 160 --headway 120s --max-hold 60s --mornings 100 --stations 1"
  expect bunching("line.csv {options}", stations_csv(rows)) == printed("""
    3 stations, and about 3,121 riders a morning.
    Every rule met the same 100 mornings. Times are in seconds for the average rider.

    Rule                        Waiting  Extra aboard  Total         Saved  Left behind  Holds at
    keep the full headway         176.9           2.0  178.9  19.18 ± 1.41         3.6%  Norte
    keep to the timetable         177.9           2.0  179.9  18.12 ± 1.45         3.3%  Norte
    leave midway between buses    179.1           2.2  181.3  16.79 ± 1.10         3.9%  Prado
    keep 80% of the headway       181.9           2.2  184.1  13.99 ± 1.10         6.1%  Prado
    keep 60% of the headway       184.1           2.2  186.2  11.81 ± 1.02         6.2%  Prado
    no holding                    195.8           2.2  198.0             -         4.3%  -

    Best: keep the full headway. It makes 23.4 holds a morning, which average 40.8 seconds.

    Add station  Saves a further
    Norte           19.18 ± 1.41

    Every rider was delivered. Fullest bus: 160 of 160. Longest hold: 60s of 60s.
    """)
}

test "buses that are far apart get the whole maximum" with scenarios {
  rows = "Norte,1,100,25,60,0\nPrado,1,60,5,900,50\nCentro,1,60,5,0,100"
  options = "--capacity 160 --headway 300s --max-hold 30s --mornings 100 --stations 1"
  expect bunching("line.csv {options}", stations_csv(rows)) == printed("""
    3 stations, and about 1,919 riders a morning.
    Every rule met the same 100 mornings. Times are in seconds for the average rider.

    Rule                        Waiting  Extra aboard  Total        Saved  Left behind  Holds at
    leave midway between buses    153.7           2.3  156.0  2.67 ± 0.39         0.0%  Norte
    keep the full headway         153.8           2.3  156.1  2.64 ± 0.39         0.0%  Norte
    keep to the timetable         153.8           2.5  156.3  2.37 ± 0.31         0.0%  Prado
    keep 80% of the headway       155.3           2.3  157.6  1.05 ± 0.23         0.0%  Prado
    no holding                    156.4           2.3  158.7            -         0.0%  -
    keep 60% of the headway       156.4           2.3  158.7            -         0.0%  -

    Best: leave midway between buses. It makes 13.9 holds a morning, which average 19.0 seconds.

    Add station  Saves a further
    Norte            2.67 ± 0.39

    Every rider was delivered. Fullest bus: 148 of 160. Longest hold: 30s of 30s.
    """)
}
