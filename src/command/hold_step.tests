// Holds in whole steps, from --hold-step.
import server/scenarios
import ../main { bunching, printed }
import ../samples {
  marked_stations, plans_csv, ragged_buses, ragged_stations, six_buses, six_stations, stations_csv,
  three_buses, three_stations, two_plans,
}

test "with a step, the stations are chosen and the rules ranked on rounded holds" with scenarios {
  options = "{six_buses} --max-hold 15m --rush 60m --mornings 100 --hold-step 10s"
  expect bunching("line.csv {options}", six_stations) == printed("""
    6 stations, and about 2,701 riders a morning.
    Every rule met the same 100 mornings. Times are in seconds for the average rider.
    Holds are in steps of 10s.

    Rule                        Waiting  Extra aboard  Total         Saved  Left behind  Holds at
    leave midway between buses    105.3          66.2  171.6  33.60 ± 3.06         0.2%  Norte, Álamos, Centro
    keep the full headway         112.5          59.9  172.3  32.86 ± 3.58         0.2%  Norte
    keep to the timetable         111.1          64.7  175.8  29.40 ± 2.57         0.1%  Norte, Álamos, Centro
    keep 80% of the headway       112.0          64.9  176.9  28.29 ± 3.03         0.4%  Norte, Álamos
    keep 60% of the headway       117.7          66.4  184.2  21.02 ± 2.30         0.7%  Norte, Álamos, Centro
    no holding                    136.0          69.1  205.2             -         0.6%  -

    Best: leave midway between buses. It makes 33.1 holds a morning, which average 46.3 seconds.

    Add station  Saves a further
    Norte           28.29 ± 2.72
    Centro           5.05 ± 0.96
    Álamos           0.26 ± 0.36

    Every rider was delivered. Fullest bus: 160 of 160. Longest hold: 180s of 900s.
    """)
}

test "the step applies to a planner's plans, and comes last in the heading" with scenarios {
  options = "{six_buses} --max-hold 15m --rush 60m --mornings 100 --hold-step 30s --plans plans.csv"
  expect bunching("line.csv {options}", marked_stations, two_plans) == printed("""
    6 stations, and about 2,701 riders a morning.
    Every rule met the same 100 mornings. Times are in seconds for the average rider.
    Never at: Álamos.
    Always at: Centro.
    Holds are in steps of 30s.

    Rule                        Waiting  Extra aboard  Total         Saved  Left behind  Holds at
    leave midway between buses    105.2          66.9  172.1  33.11 ± 3.13         0.2%  Norte, Centro
    plan "Mixed"                  107.6          65.7  173.2  31.94 ± 3.57         0.2%  Norte (headway), Centro (midway)
    keep to the timetable         110.7          64.1  174.7  30.46 ± 2.71         0.1%  Norte, Centro
    keep 80% of the headway       106.9          69.7  176.6  28.58 ± 3.29         0.3%  Norte, Centro
    plan "Today"                  113.2          66.5  179.7  25.48 ± 2.56         0.1%  Norte (timetable), Parque (timetable)
    keep 60% of the headway       116.8          66.4  183.2  22.03 ± 2.38         0.6%  Norte, Centro
    keep the full headway         106.1          87.9  194.0  11.19 ± 3.93         0.2%  Norte, Centro
    no holding                    136.0          69.1  205.2             -         0.6%  -

    Best: leave midway between buses. It makes 26.2 holds a morning, which average 72.1 seconds.

    Add station  Saves a further
    Centro          17.20 ± 1.84
    Norte           15.91 ± 1.71

    Your plan  Saved against leave midway between buses
    Today                                  -7.63 ± 1.58
    Mixed                                  -1.17 ± 1.27

    Every rider was delivered. Fullest bus: 160 of 160. Longest hold: 180s of 900s.
    """)
}

test "a step needn't be whole seconds" with scenarios {
  options = "{three_buses} --hold-step 2.5s"
  expect bunching("line.csv {options}", three_stations) == printed("""
    3 stations, and about 1,106 riders a morning.
    Every rule met the same 50 mornings. Times are in seconds for the average rider.
    Holds are in steps of 2.5s.

    Rule                        Waiting  Extra aboard  Total        Saved  Left behind  Holds at
    leave midway between buses    127.8          17.6  145.4  9.46 ± 1.61         0.2%  Norte
    keep the full headway         128.7          17.6  146.3  8.51 ± 1.96         0.1%  Norte
    keep to the timetable         129.1          17.8  147.0  7.86 ± 1.37         0.1%  Norte
    keep 80% of the headway       130.8          17.8  148.7  6.16 ± 1.40         0.3%  Norte
    keep 60% of the headway       134.4          18.2  152.6  2.28 ± 0.77         0.3%  Norte
    no holding                    136.4          18.5  154.8            -         0.2%  -

    Best: leave midway between buses. It makes 9.5 holds a morning, which average 45.9 seconds.

    Add station  Saves a further
    Norte            9.46 ± 1.61

    Every rider was delivered. Fullest bus: 120 of 120. Longest hold: 240s of 600s.
    """)
}

test "a long step can leave a rule with no station that pays" with scenarios {
  plan_rows = "Today,Norte,timetable\nToday,Centro,80%"
  options = "{three_buses} --seed 7 --hold-step 60s --plans plans.csv"
  expect bunching("line.csv {options}", three_stations, plans_csv(plan_rows)) == printed("""
    3 stations, and about 1,098 riders a morning.
    Every rule met the same 50 mornings. Times are in seconds for the average rider.
    Holds are in steps of 60s.

    Rule                        Waiting  Extra aboard  Total         Saved  Left behind  Holds at
    leave midway between buses    128.4          17.4  145.8   7.71 ± 2.42         0.0%  Norte
    keep to the timetable         128.4          17.5  145.9   7.67 ± 2.14         0.0%  Norte
    keep 80% of the headway       128.8          17.5  146.3   7.27 ± 1.92         0.0%  Norte
    keep 60% of the headway       132.3          17.9  150.2   3.38 ± 1.26         0.0%  Norte
    no holding                    135.3          18.2  153.6             -         0.0%  -
    keep the full headway         135.3          18.2  153.6             -         0.0%  -
    plan "Today"                  126.5          27.2  153.6  -0.09 ± 3.95         0.0%  Norte (timetable), Centro (80%)

    Best: leave midway between buses. It makes 11.0 holds a morning, which average 85.7 seconds.

    Add station  Saves a further
    Norte            7.71 ± 2.42

    Your plan  Saved against leave midway between buses
    Today                                  -7.81 ± 3.48

    Every rider was delivered. Fullest bus: 120 of 120. Longest hold: 240s of 600s.
    """)
}

test "a step doesn't hold buses that are on time" with scenarios {
  stations = stations_csv("Norte,2,60,0,0,0\nCentro,2,60,0,0,0\nSur,2,60,0,0,100")
  plan_rows = "Today,Norte,timetable\nToday,Centro,headway"
  options =
    "--capacity 80 --headway 120s --max-hold 60s --mornings 20 --hold-step 15s --plans plans.csv"
  expect bunching("line.csv {options}", stations, plans_csv(plan_rows)) == printed("""
    3 stations, and about 0 riders a morning.
    Every rule met the same 20 mornings. Times are in seconds for the average rider.
    Holds are in steps of 15s.

    Rule                        Waiting  Extra aboard  Total        Saved  Left behind  Holds at
    no holding                      0.0           0.0    0.0            -         0.0%  -
    keep to the timetable           0.0           0.0    0.0            -         0.0%  -
    keep 60% of the headway         0.0           0.0    0.0            -         0.0%  -
    keep 80% of the headway         0.0           0.0    0.0            -         0.0%  -
    keep the full headway           0.0           0.0    0.0            -         0.0%  -
    leave midway between buses      0.0           0.0    0.0            -         0.0%  -
    plan "Today"                    0.0           0.0    0.0  0.00 ± 0.00         0.0%  Norte (timetable), Centro (headway)

    No allowed station clearly saves more than 500ms a rider (--least-saving).

    Your plan  Saved against no holding
    Today                   0.00 ± 0.00

    Every rider was delivered. Fullest bus: 0 of 80. Longest hold: 0s of 60s.
    """)
}

test "the longest hold is the whole steps that fit in the maximum" with scenarios {
  (step, shown, longest) = each(
    ("1s", "1s", "30s"),
    ("7s", "7s", "28s"),
    ("30s", "30s", "30s"),
    ("1m", "60s", "0s"),
    ("10m", "600s", "0s"),
  )
  text = bunching("line.csv {ragged_buses} --hold-step {step}", ragged_stations).stdout
  expect text.lines()[2] == "Holds are in steps of {shown}."
  expect text.ends_with("Longest hold: {longest} of 30s.\n")
}
