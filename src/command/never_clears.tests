// Buses that can't deliver a morning's riders within 24 hours.
import server/scenarios { CommandResult }
import ../main { bunching }
import ../samples { plans_csv, stations_csv }

const never_clears = CommandResult {
  exit_code: 1,
  stderr: "bunching: these buses can't deliver a morning's riders within 24 hours\n",
}

test "a corridor that never clears has no report" with scenarios {
  stations = stations_csv("A,1,60,0,9000,0\nB,1,60,0,0,100")
  expect bunching("line.csv --capacity 1 --headway 1h --max-hold 0s", stations) == never_clears
}

test "nor has one whose small buses come too seldom" with scenarios {
  stations = stations_csv("Norte,1,60,10,3000,0\nSur,1,60,10,0,100")
  options = "--capacity 20 --headway 10m --max-hold 30s --mornings 2"
  expect bunching("line.csv {options}", stations) == never_clears
}

test "a morning that's no part of the study can't stop its report" with scenarios {
  // This seed's morning 8 has a drive so slow that it never clears.
  stations = stations_csv("A,1,3600,3600,5,0\nB,1,3600,3600,0,100")
  options = "--capacity 40 --headway 30m --max-hold 0s --rush 12h --seed 27"
  expect bunching("line.csv {options} --mornings 4", stations).exit_code == 0  // Mornings 0 to 7.
  expect bunching("line.csv {options} --mornings 5", stations).exit_code == 1  // Mornings 0 to 9.
}

test "a plan that keeps riders past 24 hours stops the report" with scenarios {
  // The drives take most of the day, and the search only adds one station's holds to them.
  rows = List.filled_by(10, at => "S{at},1,3000,600,10,0").join("\n")
  stations = stations_csv("{rows}\nEnd,1,3000,0,0,100")
  own_plans = plans_csv(List.filled_by(10, at => "Slow,S{at},headway").join("\n"))
  options = "--capacity 5000 --headway 1h --rush 12h --max-hold 1h --mornings 16 --stations 1"
  expect bunching("line.csv {options}", stations).exit_code == 0
  expect bunching("line.csv {options} --plans plans.csv", stations, own_plans) == never_clears
}
