// Stations that are marked never or always.
import server/scenarios { CommandResult }
import ../main { bunching, printed, refusal }
import ../samples {
  caracas, marked_stations, plans_csv, ragged_buses, ragged_report, ragged_stations, six_buses,
  six_stations, with_marks,
}

test "stations that are ruled out give way to the next best advice" with scenarios {
  stations = with_marks(caracas, [("Toberín", "never"), ("Mazurén", "never")])
  options = "--capacity 160 --headway 90s --max-hold 45s --mornings 48"
  expect bunching("line.csv {options}", stations) == printed("""
    24 stations, and about 17,994 riders a morning.
    Every rule met the same 48 mornings. Times are in seconds for the average rider.
    Never at: Toberín, Mazurén.

    Rule                        Waiting  Extra aboard  Total         Saved  Left behind  Holds at
    leave midway between buses    108.8         203.6  312.4  17.70 ± 2.84         6.3%  Portal Norte, Calle 161, Calle 146
    keep the full headway         107.9         205.6  313.5  16.63 ± 2.86         5.8%  Portal Norte, Calle 161, Calle 146
    keep to the timetable         110.8         204.7  315.5  14.64 ± 2.66         6.5%  Portal Norte, Calle 161, Calle 146
    keep 80% of the headway       111.0         205.8  316.8  13.26 ± 2.66         7.0%  Portal Norte, Calle 161, Alcalá
    keep 60% of the headway       114.0         205.8  319.7  10.37 ± 2.02         8.0%  Portal Norte, Calle 146, Alcalá
    no holding                    122.4         207.7  330.1             -         9.7%  -

    Best: leave midway between buses. It makes 120.7 holds a morning, which average 27.0 seconds.

    Add station   Saves a further
    Portal Norte      7.43 ± 2.50
    Calle 161         5.65 ± 1.46
    Calle 146         4.62 ± 1.45

    Every rider was delivered. Fullest bus: 160 of 160. Longest hold: 45s of 45s.
    """)
}

test "always stations come first, and a planner's plan needn't use them" with scenarios {
  stations = with_marks(six_stations, [
    ("Álamos", "Never"),
    ("Centro", "always"),
    ("Parque", "ALWAYS"),
    ("Sur", "never"),
  ])
  plan_rows = "Depot only,Norte,80%"
  options = "{six_buses} --max-hold 60s --mornings 100 --plans plans.csv"
  expect bunching("line.csv {options}", stations, plans_csv(plan_rows)) == printed("""
    6 stations, and about 5,403 riders a morning.
    Every rule met the same 100 mornings. Times are in seconds for the average rider.
    Never at: Álamos, Sur.
    Always at: Centro, Parque.

    Rule                        Waiting  Extra aboard  Total         Saved  Left behind  Holds at
    leave midway between buses    109.3          69.3  178.6  26.21 ± 1.37         0.3%  Norte, Centro, Parque
    keep to the timetable         112.2          67.1  179.3  25.50 ± 1.28         0.1%  Norte, Centro, Parque
    keep the full headway         109.0          72.8  181.8  22.99 ± 1.44         0.2%  Norte, Centro, Parque
    keep 80% of the headway       115.1          69.8  184.9  19.92 ± 1.25         0.4%  Norte, Centro, Parque
    plan "Depot only"             124.9          65.2  190.1  14.71 ± 1.04         0.3%  Norte (80%)
    keep 60% of the headway       122.1          69.0  191.1  13.65 ± 0.97         0.6%  Norte, Centro, Parque
    no holding                    135.6          69.2  204.8             -         0.5%  -

    Best: leave midway between buses. It makes 65.4 holds a morning, which average 39.7 seconds.

    Add station  Saves a further
    Centro           9.25 ± 0.52
    Parque           0.07 ± 0.24
    Norte           16.89 ± 1.02

    Your plan   Saved against leave midway between buses
    Depot only                             -11.49 ± 0.84

    Every rider was delivered. Fullest bus: 160 of 160. Longest hold: 60s of 60s.
    """)
}

test "a holding column with no marks changes nothing" with scenarios {
  expect bunching("line.csv {ragged_buses}", with_marks(ragged_stations, []))
    == CommandResult { stdout: ragged_report }
}

test "more always stations than --stations allows are refused" with scenarios {
  stations = with_marks(six_stations, [("Norte", "always"), ("Centro", "always")])
  expect bunching("line.csv {six_buses} --max-hold 60s --mornings 20 --stations 1", stations)
    == refusal("line.csv: --stations allows 1, but holding is always at 2: Norte, Centro")
}

test "a bad mark is refused, with its file and station" with scenarios {
  (station, word, reason) = each(
    ("Museo", "seldom", "holding has to be never, always or blank"),
    ("Sur", "always", "holding can't be always at the last station"),
  )
  expect bunching("line.csv {ragged_buses}", with_marks(six_stations, [(station, word)]))
    == refusal("line.csv: {station}: {reason}")
}

test "marks under a slip in the heading are refused, and not dropped" with scenarios {
  (heading, named) = each(("holdings", "holdings"), ("", "column 7"))
  stations = marked_stations.replace("holding", heading)
  expect bunching("line.csv {six_buses} --max-hold 60s --mornings 20", stations) == refusal(
    "line.csv: {named}: has a never or always mark, but marks go under the heading holding"
  )
}
