// A planner's own plans, from --plans.
import server/scenarios
import ../main { bunching, printed, refusal }
import ../samples {
  caracas, five_buses, five_stations, plans_csv, ragged_buses, ragged_stations, six_buses,
  six_stations, with_marks,
}

test "a planner's plans are ranked, and set against the advice" with scenarios {
  plan_rows = """
    Today,Portal Norte,timetable
    Today,Calle 100,timetable
    Today,Héroes,timetable
    Mixed,Mazurén,midway
    Mixed,Portal Norte,timetable
    Mixed,Toberín,headway
    """
  options = "--capacity 160 --headway 90s --max-hold 45s --mornings 64 --plans plans.csv"
  expect bunching("line.csv {options}", caracas, plans_csv(plan_rows)) == printed("""
    24 stations, and about 17,968 riders a morning.
    Every rule met the same 64 mornings. Times are in seconds for the average rider.

    Rule                        Waiting  Extra aboard  Total         Saved  Left behind  Holds at
    keep the full headway         107.5         204.7  312.2  20.04 ± 2.55         5.7%  Portal Norte, Toberín, Mazurén
    plan "Mixed"                  108.5         204.3  312.8  19.47 ± 2.47         6.0%  Portal Norte (timetable), Toberín (headway), Mazurén (midway)
    leave midway between buses    109.4         204.5  313.9  18.39 ± 2.48         6.3%  Portal Norte, Toberín, Mazurén
    keep to the timetable         111.4         205.5  316.9  15.33 ± 2.26         6.7%  Portal Norte, Toberín, Mazurén
    keep 80% of the headway       112.8         205.7  318.5  13.78 ± 2.35         7.2%  Portal Norte, Toberín, Calle 161
    plan "Today"                  114.8         206.8  321.6  10.66 ± 1.94         7.8%  Portal Norte (timetable), Calle 100 (timetable), Héroes (timetable)
    keep 60% of the headway       116.1         206.7  322.8   9.47 ± 1.72         8.5%  Portal Norte, Toberín, Alcalá
    no holding                    124.0         208.2  332.3             -        10.2%  -

    Best: keep the full headway. It makes 146.9 holds a morning, which average 31.5 seconds.

    Add station   Saves a further
    Portal Norte      8.30 ± 2.08
    Toberín           5.73 ± 1.57
    Mazurén           6.01 ± 1.64

    Your plan  Saved against keep the full headway
    Today                             -9.38 ± 2.05
    Mixed                             -0.57 ± 1.12

    Every rider was delivered. Fullest bus: 160 of 160. Longest hold: 45s of 45s.
    """)
}

test "a planner's plan can be best, with more stations than --stations" with scenarios {
  plan_rows = """
    Everywhere,Parque,60%
    Same,NORTE,Timetable
    everywhere,ÁLAMOS,midway
    Late,Parque,headway
    EVERYWHERE,norte,timetable
    Everywhere,Museo,midway
    Everywhere,Centro,80%
    """
  options = "{six_buses} --max-hold 60s --mornings 100 --stations 1 --plans plans.csv"
  expect bunching("line.csv {options}", six_stations, plans_csv(plan_rows)) == printed("""
    6 stations, and about 5,403 riders a morning.
    Every rule met the same 100 mornings. Times are in seconds for the average rider.

    Rule                        Waiting  Extra aboard  Total         Saved  Left behind  Holds at
    plan "Everywhere"             105.0          72.0  177.0  27.81 ± 1.50         0.2%  Norte (timetable), Álamos (midway), Centro (80%), Museo (midway), Parque (60%)
    keep the full headway         119.4          63.2  182.5  22.26 ± 1.28         0.2%  Norte
    leave midway between buses    119.7          63.4  183.1  21.70 ± 1.26         0.2%  Norte
    keep to the timetable         120.3          63.8  184.1  20.75 ± 1.17         0.2%  Norte
    plan "Same"                   120.3          63.8  184.1  20.75 ± 1.17         0.2%  Norte (timetable)
    keep 80% of the headway       124.9          65.2  190.1  14.71 ± 1.04         0.3%  Norte
    keep 60% of the headway       130.1          67.4  197.5   7.25 ± 0.82         0.5%  Norte
    no holding                    135.6          69.2  204.8             -         0.5%  -
    plan "Late"                   131.8          73.1  204.9  -0.12 ± 0.27         0.6%  Parque (headway)

    Best: plan "Everywhere". It makes 91.0 holds a morning, which average 34.7 seconds.

    Add station  Saves a further
    Norte           20.75 ± 1.17
    Álamos           6.92 ± 0.62
    Centro           2.68 ± 0.35
    Museo           -2.01 ± 0.27
    Parque          -0.53 ± 0.10

    Your plan   Saved against keep the full headway
    Everywhere                          5.56 ± 1.02
    Same                               -1.51 ± 0.79
    Late                              -22.38 ± 1.19

    Every rider was delivered. Fullest bus: 160 of 160. Longest hold: 60s of 60s.
    """)
}

test "a plan counts for the advice and the last line, when no rule holds anywhere" with scenarios {
  options = "{ragged_buses} --least-saving 1h"
  expect bunching("line.csv {options}", ragged_stations).stdout
    .ends_with("Longest hold: 0s of 30s.\n")

  own_plans = plans_csv("Mine,A,timetable")
  text = bunching("line.csv {options} --plans plans.csv", ragged_stations, own_plans).stdout
  expect text.contains(`Best: plan "Mine".`) and text.contains("Saved against no holding\n")
  expect text.ends_with("Longest hold: 30s of 30s.\n")
}

test "a plan that holds at a never station is refused" with scenarios {
  stations = with_marks(six_stations, [("Museo", "never")])
  plan_rows = "Today,Norte,timetable\nToday,Museo,timetable"
  options = "{six_buses} --max-hold 60s --mornings 20 --plans plans.csv"
  expect bunching("line.csv {options}", stations, plans_csv(plan_rows))
    == refusal(`plans.csv: plan "Today": Museo: a plan can't hold at a station that's marked never`)
}

test "a plan that holds at the last station is refused, though its other rows are good"
    with scenarios {
  own_plans = plans_csv("Today,Norte,timetable\nToday,sur,midway")
  options = "{five_buses} --max-hold 40s --plans plans.csv"
  expect bunching("line.csv {options}", five_stations, own_plans)
    == refusal(`plans.csv: plan "Today": Sur: a plan can't hold at the last station`)
}

test "a bad plans file is refused, with any plan and station at fault" with scenarios {
  (plan_rows, reason) = each(
    (
      "Today,Centro,timetable\nOther,Centro,midway\ntoday,CENTRO,headway",
      `plan "Today": Centro: the plan has this station twice`,
    ),
    ("Today,Nowhere,60%", `plan "Today": Nowhere: the stations file has no such station`),
    ("Today,sur,60%", `plan "Today": Sur: a plan can't hold at the last station`),
    (",Norte,60%", "Norte: the plan has no name"),
    ("Today,Norte", "a row has a different number of cells than the header, on line 2"),
    ("", "the file has no plans"),
  )
  options = "{six_buses} --max-hold 60s --mornings 20 --plans plans.csv"
  expect bunching("line.csv {options}", six_stations, plans_csv(plan_rows))
    == refusal("plans.csv: {reason}")
}

test "a plans file that's missing is refused" with scenarios {
  expect bunching("line.csv {ragged_buses} --plans x.csv", ragged_stations)
    == refusal("x.csv: no such file or folder")
}
