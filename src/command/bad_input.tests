// Options and stations files that are refused, and the help that lists the options.
import server/scenarios
import ../main { bunching, refusal }
import ../samples { five_buses, five_stations, ragged_buses, ragged_stations, stations_csv }

test "an option outside its range is refused by name" with scenarios {
  (option, value) = each(
    ("--capacity", "0"),
    ("--headway", "9s"),
    ("--max-hold", "61m"),
    ("--hold-step", "0s"),
    ("--hold-step", "999ms"),
    ("--hold-step", "600.001s"),
    ("--hold-step", "601s"),
    ("--hold-step", "-10s"),
    ("--hold-step", "10"),
    ("--hold-step", "soon"),
    ("--rush", "13h"),
    ("--boarding", "61s"),
    ("--mornings", "1"),
    ("--stations", "0"),
  )
  result = bunching("line.csv {ragged_buses} {option} {value}", ragged_stations)
  expect result.exit_code == 2 and result.stdout == "" and result.stderr.contains("{option}")
}

test "the help has --plans and --hold-step" with scenarios {
  help = bunching("--help", ragged_stations).stdout
  expect help.contains(each("--plans PLANS.csv", "--hold-step TIME"))
}

test "a file that's missing or wrong is refused, and the message says where" with scenarios {
  stations = stations_csv("A,1,60,0,9,0\nB,1,60,0,5,100")
  expect bunching("x.csv {ragged_buses}", stations) == refusal("x.csv: no such file or folder")
  expect bunching("line.csv {ragged_buses}", stations)
    == refusal("line.csv: B: riders_per_hour has to be 0 at the last station")
}

test "a bad row is refused with its line, and a short corridor as a whole" with scenarios {
  (rows, detail) = each(
    ("A,0,60,0,9,0\nB,1,60,0,0,100", "line 2"),
    ("A,1,60,0,9,0\nB,1,60", "line 3"),
    ("A,1,60,0,0,100", "line.csv: a corridor needs at least two stations"),
  )
  result = bunching("line.csv {ragged_buses}", stations_csv(rows))
  expect result.exit_code == 2 and result.stdout == "" and result.stderr.contains(detail)
}

test "a number with too many decimal places is refused, and not rounded" with scenarios {
  (row, reason) = each(
    (
      "Flores,2,95.3333,30,500,25",
      "travel_seconds: must be a number with at most 3 decimal places",
    ),
    (
      "Flores,2,95,30.0001,500,25",
      "travel_spread_seconds: must be a number with at most 3 decimal places",
    ),
    ("Flores,2,95,30,500.5,25", "riders_per_hour: must be a whole number"),
    ("Flores,2,95,30,500,25.001", "alight_percent: must be a number with at most 2 decimal places"),
  )
  stations = five_stations.replace("Flores,2,95,30,500,25", row)
  expect bunching("line.csv {five_buses} --max-hold 40s", stations)
    == refusal("line.csv: {reason}, on line 4")
}
