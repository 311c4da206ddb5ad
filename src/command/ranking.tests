// The report's figures, the order of its rows, and the stations and names in it.
import server/scenarios { CommandResult }
import ../main { bunching, printed }
import ../samples {
  caracas, five_buses, five_stations, four_stations, plans_csv, ragged_buses, ragged_report,
  ragged_stations, six_buses, six_stations, stations_csv, with_marks,
}

test "the report ranks the rules and names the stations" with scenarios {
  expect bunching("line.csv {ragged_buses}", ragged_stations)
    == CommandResult { stdout: ragged_report }
}

test "the example's advice doesn't favor its one-berth stations" with scenarios {
  options = "--capacity 160 --headway 90s --max-hold 45s --mornings 48"
  expect bunching("line.csv {options}", caracas) == printed("""
    24 stations, and about 17,994 riders a morning.
    Every rule met the same 48 mornings. Times are in seconds for the average rider.

    Rule                        Waiting  Extra aboard  Total         Saved  Left behind  Holds at
    leave midway between buses    108.5         203.6  312.1  18.04 ± 3.01         6.1%  Portal Norte, Toberín, Mazurén
    keep the full headway         107.4         204.8  312.2  17.88 ± 3.23         5.6%  Portal Norte, Toberín, Mazurén
    keep to the timetable         110.1         204.5  314.5  15.57 ± 2.64         6.3%  Portal Norte, Toberín, Calle 146
    keep 80% of the headway       111.7         205.0  316.7  13.40 ± 2.88         6.9%  Portal Norte, Toberín, Calle 161
    keep 60% of the headway       114.3         206.3  320.5   9.56 ± 2.13         8.1%  Portal Norte, Mazurén, Alcalá
    no holding                    122.4         207.7  330.1             -         9.7%  -

    Best: leave midway between buses. It makes 124.0 holds a morning, which average 27.1 seconds.

    Add station   Saves a further
    Portal Norte      7.43 ± 2.50
    Mazurén           6.00 ± 1.51
    Toberín           4.61 ± 1.60

    Every rider was delivered. Fullest bus: 160 of 160. Longest hold: 45s of 45s.
    """)
}

test "the example's advice is the same with a second berth at those stations" with scenarios {
  stations = caracas.replace(",1,", ",2,")
  options = "--capacity 160 --headway 90s --max-hold 45s --mornings 48"
  expect bunching("line.csv {options}", stations) == printed("""
    24 stations, and about 17,994 riders a morning.
    Every rule met the same 48 mornings. Times are in seconds for the average rider.

    Rule                        Waiting  Extra aboard  Total         Saved  Left behind  Holds at
    leave midway between buses    109.6         202.9  312.4  19.11 ± 3.05         5.8%  Portal Norte, Toberín, Mazurén
    keep the full headway         108.7         204.2  312.9  18.65 ± 3.20         5.4%  Portal Norte, Toberín, Mazurén
    keep to the timetable         111.5         203.8  315.3  16.24 ± 2.60         6.0%  Portal Norte, Toberín, Calle 146
    keep 80% of the headway       113.0         204.3  317.3  14.27 ± 2.90         6.6%  Portal Norte, Toberín, Calle 161
    keep 60% of the headway       115.3         205.3  320.7  10.88 ± 2.06         7.8%  Portal Norte, Calle 142, Alcalá
    no holding                    124.5         207.1  331.6             -         9.5%  -

    Best: leave midway between buses. It makes 123.4 holds a morning, which average 27.1 seconds.

    Add station   Saves a further
    Portal Norte      7.85 ± 2.61
    Toberín           5.86 ± 1.44
    Mazurén           5.40 ± 1.67

    Every rider was delivered. Fullest bus: 160 of 160. Longest hold: 45s of 45s.
    """)
}

test "the report follows the options for the rush, the doors and each rider" with scenarios {
  times = "--max-hold 40s --rush 90m --doors 20s --boarding 2.5s --alighting 1.2s"
  options = "{five_buses} {times} --stations 2 --seed 11"
  expect bunching("line.csv {options}", five_stations) == printed("""
    5 stations, and about 2,609 riders a morning.
    Every rule met the same 40 mornings. Times are in seconds for the average rider.

    Rule                        Waiting  Extra aboard  Total         Saved  Left behind  Holds at
    keep to the timetable         143.8         145.8  289.6  34.41 ± 5.11         2.4%  Norte, Prado
    keep the full headway         147.7         147.0  294.7  29.28 ± 4.56         2.9%  Norte, Prado
    leave midway between buses    147.8         147.1  294.9  29.10 ± 4.35         2.8%  Norte, Prado
    keep 80% of the headway       152.4         150.6  303.0  21.04 ± 4.51         3.1%  Norte, Prado
    keep 60% of the headway       158.6         153.0  311.6  12.43 ± 3.80         4.0%  Norte, Flores
    no holding                    168.4         155.6  324.0             -         4.3%  -

    Best: keep to the timetable. It makes 28.4 holds a morning, which average 28.4 seconds.

    Add station  Saves a further
    Norte           25.02 ± 4.33
    Prado            9.40 ± 1.85

    Every rider was delivered. Fullest bus: 120 of 120. Longest hold: 40s of 40s.
    """)
}

test "a station has to save as much as --least-saving" with scenarios {
  // By default the best plan also has C, which saves 1.59 seconds.
  text = bunching("line.csv {ragged_buses} --least-saving 2s", ragged_stations).stdout
  expect text.lines()[4].ends_with("  A, B")
}

test "ties go to no holding, the rules, and then plans in the file's order" with scenarios {
  stations = with_marks(six_stations, [("Centro", "always")])
  plan_rows = "Zeta,Norte,midway\nAlfa,Museo,80%"
  options = "{six_buses} --max-hold 0s --mornings 20 --stations 1 --plans plans.csv"
  expect bunching("line.csv {options}", stations, plans_csv(plan_rows)) == printed("""
    6 stations, and about 5,402 riders a morning.
    Every rule met the same 20 mornings. Times are in seconds for the average rider.
    Always at: Centro.

    Rule                        Waiting  Extra aboard  Total        Saved  Left behind  Holds at
    no holding                    131.4          68.6  200.0            -         0.4%  -
    keep to the timetable         131.4          68.6  200.0  0.00 ± 0.00         0.4%  Centro
    keep 60% of the headway       131.4          68.6  200.0  0.00 ± 0.00         0.4%  Centro
    keep 80% of the headway       131.4          68.6  200.0  0.00 ± 0.00         0.4%  Centro
    keep the full headway         131.4          68.6  200.0  0.00 ± 0.00         0.4%  Centro
    leave midway between buses    131.4          68.6  200.0  0.00 ± 0.00         0.4%  Centro
    plan "Zeta"                   131.4          68.6  200.0  0.00 ± 0.00         0.4%  Norte (midway)
    plan "Alfa"                   131.4          68.6  200.0  0.00 ± 0.00         0.4%  Museo (80%)

    No bus can be held, because --max-hold is 0s.

    Your plan  Saved against no holding
    Zeta                    0.00 ± 0.00
    Alfa                    0.00 ± 0.00

    Every rider was delivered. Fullest bus: 160 of 160. Longest hold: 0s of 0s.
    """)
}

test "riders who pull out together with a full bus aren't reported as left behind" with scenarios {
  rows = "Norte,3,200,120,2000,0\nPrado,3,90,40,600,20\nCentro,3,90,30,0,100"
  options = "--capacity 50 --headway 60s --max-hold 0s --mornings 50"
  expect bunching("line.csv {options}", stations_csv(rows)) == printed("""
    3 stations, and about 5,212 riders a morning.
    Every rule met the same 50 mornings. Times are in seconds for the average rider.

    Rule                        Waiting  Extra aboard  Total  Saved  Left behind  Holds at
    no holding                    158.4          37.3  195.7      -        35.7%  -
    keep to the timetable         158.4          37.3  195.7      -        35.7%  -
    keep 60% of the headway       158.4          37.3  195.7      -        35.7%  -
    keep 80% of the headway       158.4          37.3  195.7      -        35.7%  -
    keep the full headway         158.4          37.3  195.7      -        35.7%  -
    leave midway between buses    158.4          37.3  195.7      -        35.7%  -

    No bus can be held, because --max-hold is 0s.

    Every rider was delivered. Fullest bus: 50 of 50. Longest hold: 0s of 0s.
    """)
}

test "with one berth, all who miss a full bus are reported as left behind" with scenarios {
  rows = "Norte,1,200,120,2000,0\nPrado,1,90,40,600,20\nCentro,1,90,30,0,100"
  options = "--capacity 50 --headway 60s --max-hold 0s --mornings 50"
  expect bunching("line.csv {options}", stations_csv(rows)) == printed("""
    3 stations, and about 5,212 riders a morning.
    Every rule met the same 50 mornings. Times are in seconds for the average rider.

    Rule                        Waiting  Extra aboard  Total  Saved  Left behind  Holds at
    no holding                    165.5          46.5  212.0      -        58.7%  -
    keep to the timetable         165.5          46.5  212.0      -        58.7%  -
    keep 60% of the headway       165.5          46.5  212.0      -        58.7%  -
    keep 80% of the headway       165.5          46.5  212.0      -        58.7%  -
    keep the full headway         165.5          46.5  212.0      -        58.7%  -
    leave midway between buses    165.5          46.5  212.0      -        58.7%  -

    No bus can be held, because --max-hold is 0s.

    Every rider was delivered. Fullest bus: 50 of 50. Longest hold: 0s of 0s.
    """)
}

test "a line break in a name can't forge a line of the report" with scenarios {
  stations = with_marks(ragged_stations, [("D", "never")]).replace("\nD,", "\n\"D\nAlways at: A\",")
  own_plans = plans_csv("\"Mine\nBest: me\",A,timetable")
  options = "{ragged_buses} --least-saving 1h --plans plans.csv"
  lines = bunching("line.csv {options}", stations, own_plans).stdout.lines()
  expect lines[2] == "Never at: D\u{fffd}Always at: A."
  expect lines.filter(line => line.starts_with("Best: ")).map(line => line.cut('.').0)
    == ["Best: plan \"Mine\u{fffd}Best: me\""]
}

test "a line break in an always station's name can't forge the advice" with scenarios {
  stations = with_marks(four_stations, [("C", "always")]).replace("\nC,", "\n\"C\nBest: me\",")
  text = bunching("line.csv {six_buses} --max-hold 60s --mornings 100", stations).stdout
  expect text.contains("hold at C\u{fffd}Best: me. Try without") and not text.contains("\nBest: ")
}
