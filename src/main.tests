// These tests run the real main on a simulated machine.
import server/scenarios { CommandResult, run_command }
import ./corridor { Mark }
import ./samples {
  caracas, four_stations, marked_stations, plans_csv, ragged_buses, ragged_report, ragged_stations,
  six_buses, six_stations, stations_csv, with_marks,
}

// Runs the command on a new machine, where line.csv has these stations and plans.csv has any plans.
pub fn bunching(arguments: Str, stations: Str, own_plans: Str? = none) -> CommandResult {
  var files: List<(Str, [u8])> = [("line.csv", stations.bytes)], result = CommandResult {}
  if own_plans is some(text) { files.push(("plans.csv", text.bytes)) }
  scenarios.run(main, autostart: false, files: files, () => { result = run_command(arguments) })
  result
}

pub fn printed(report: Str) -> CommandResult { CommandResult { stdout: "{report}\n" } }

pub fn refusal(message: Str) -> CommandResult {
  CommandResult { exit_code: 2, stderr: "bunching: {message}\n" }
}

test "the report ranks the rules and names the stations" with scenarios {
  expect bunching("line.csv {ragged_buses}", ragged_stations)
    == CommandResult { stdout: ragged_report }
}

test "the example's advice doesn't favor its one-berth stations" with scenarios {
  options = "--capacity 160 --headway 90s --max-hold 45s --mornings 48"
  expect bunching("line.csv {options}", caracas) == printed("""
    24 stations, and about 17,994 riders a morning.
    Every rule met the same 48 mornings. Times are in seconds for the average rider.

    Rule                        Waiting  Extra aboard  Total         Saved  Left behind  Holds at
    leave midway between buses    108.5         203.6  312.1  18.04 ± 3.01         6.1%  Portal Norte, Toberín, Mazurén
    keep the full headway         107.4         204.8  312.2  17.88 ± 3.23         5.6%  Portal Norte, Toberín, Mazurén
    keep to the timetable         110.1         204.5  314.5  15.57 ± 2.64         6.3%  Portal Norte, Toberín, Calle 146
    keep 80% of the headway       111.7         205.0  316.7  13.40 ± 2.88         6.9%  Portal Norte, Toberín, Calle 161
    keep 60% of the headway       114.3         206.3  320.5   9.56 ± 2.13         8.1%  Portal Norte, Mazurén, Alcalá
    no holding                    122.4         207.7  330.1             -         9.7%  -

    Best: leave midway between buses. It makes 124.0 holds a morning, which average 27.1 seconds.

    Add station   Saves a further
    Portal Norte      7.43 ± 2.50
    Mazurén           6.00 ± 1.51
    Toberín           4.61 ± 1.60

    Every rider was delivered. Fullest bus: 160 of 160. Longest hold: 45s of 45s.
    """)
}

test "the example's advice is the same with a second berth at those stations" with scenarios {
  stations = caracas.replace(",1,", ",2,")
  options = "--capacity 160 --headway 90s --max-hold 45s --mornings 48"
  expect bunching("line.csv {options}", stations) == printed("""
    24 stations, and about 17,994 riders a morning.
    Every rule met the same 48 mornings. Times are in seconds for the average rider.

    Rule                        Waiting  Extra aboard  Total         Saved  Left behind  Holds at
    leave midway between buses    109.6         202.9  312.4  19.11 ± 3.05         5.8%  Portal Norte, Toberín, Mazurén
    keep the full headway         108.7         204.2  312.9  18.65 ± 3.20         5.4%  Portal Norte, Toberín, Mazurén
    keep to the timetable         111.5         203.8  315.3  16.24 ± 2.60         6.0%  Portal Norte, Toberín, Calle 146
    keep 80% of the headway       113.0         204.3  317.3  14.27 ± 2.90         6.6%  Portal Norte, Toberín, Calle 161
    keep 60% of the headway       115.3         205.3  320.7  10.88 ± 2.06         7.8%  Portal Norte, Calle 142, Alcalá
    no holding                    124.5         207.1  331.6             -         9.5%  -

    Best: leave midway between buses. It makes 123.4 holds a morning, which average 27.1 seconds.

    Add station   Saves a further
    Portal Norte      7.85 ± 2.61
    Toberín           5.86 ± 1.44
    Mazurén           5.40 ± 1.67

    Every rider was delivered. Fullest bus: 160 of 160. Longest hold: 45s of 45s.
    """)
}

test "riders who pull out together with a full bus aren't reported as left behind" with scenarios {
  rows = "Norte,3,200,120,2000,0\nPrado,3,90,40,600,20\nCentro,3,90,30,0,100"
  options = "--capacity 50 --headway 60s --max-hold 0s --mornings 50"
  expect bunching("line.csv {options}", stations_csv(rows)) == printed("""
    3 stations, and about 5,212 riders a morning.
    Every rule met the same 50 mornings. Times are in seconds for the average rider.

    Rule                        Waiting  Extra aboard  Total  Saved  Left behind  Holds at
    no holding                    158.4          37.3  195.7      -        35.7%  -
    keep to the timetable         158.4          37.3  195.7      -        35.7%  -
    keep 60% of the headway       158.4          37.3  195.7      -        35.7%  -
    keep 80% of the headway       158.4          37.3  195.7      -        35.7%  -
    keep the full headway         158.4          37.3  195.7      -        35.7%  -
    leave midway between buses    158.4          37.3  195.7      -        35.7%  -

    No bus can be held, because --max-hold is 0s.

    Every rider was delivered. Fullest bus: 50 of 50. Longest hold: 0s of 0s.
    """)
}

test "with one berth, all who miss a full bus are reported as left behind" with scenarios {
  rows = "Norte,1,200,120,2000,0\nPrado,1,90,40,600,20\nCentro,1,90,30,0,100"
  options = "--capacity 50 --headway 60s --max-hold 0s --mornings 50"
  expect bunching("line.csv {options}", stations_csv(rows)) == printed("""
    3 stations, and about 5,212 riders a morning.
    Every rule met the same 50 mornings. Times are in seconds for the average rider.

    Rule                        Waiting  Extra aboard  Total  Saved  Left behind  Holds at
    no holding                    165.5          46.5  212.0      -        58.7%  -
    keep to the timetable         165.5          46.5  212.0      -        58.7%  -
    keep 60% of the headway       165.5          46.5  212.0      -        58.7%  -
    keep 80% of the headway       165.5          46.5  212.0      -        58.7%  -
    keep the full headway         165.5          46.5  212.0      -        58.7%  -
    leave midway between buses    165.5          46.5  212.0      -        58.7%  -

    No bus can be held, because --max-hold is 0s.

    Every rider was delivered. Fullest bus: 50 of 50. Longest hold: 0s of 0s.
    """)
}

test "a station has to save as much as --least-saving" with scenarios {
  // By default the best plan also has C, which saves 1.59 seconds.
  text = bunching("line.csv {ragged_buses} --least-saving 2s", ragged_stations).stdout
  expect text.lines()[4].ends_with("  A, B")
}

test "a corridor with no riders has nothing to gain" with scenarios {
  result = bunching("line.csv {ragged_buses}", stations_csv("A,1,60,30,0,0\nB,1,60,0,0,100"))
  expect result.exit_code == 0
  expect result.stdout.lines()[4].words().list().join(" ") == "no holding 0.0 0.0 0.0 - 0.0% -"
  expect result.stdout.contains(
    "No allowed station clearly saves more than 500ms a rider (--least-saving)."
  )
}

test "the advice doesn't deny a saving that the table shows to be clear" with scenarios {
  // The timetable comes first with 4.88 ± 5.11, and the 80% rule third with 3.07 ± 2.99.
  stations = stations_csv("A,2,100,45,20,0\nB,2,60,0,0,100")
  lines = bunching("line.csv {ragged_buses} --seed 100", stations).stdout.lines()
  expect lines[4].contains("4.88 ± 5.11") and lines[6].contains("3.07 ± 2.99")
  expect lines[11]
    == "Holding pays off, but the top rule's saving is within its margin. Try more --mornings."
}

const never_clears = CommandResult {
  exit_code: 1,
  stderr: "bunching: these buses can't deliver a morning's riders within 24 hours\n",
}

test "a corridor that never clears has no report" with scenarios {
  stations = stations_csv("A,1,60,0,9000,0\nB,1,60,0,0,100")
  expect bunching("line.csv --capacity 1 --headway 1h --max-hold 0s", stations) == never_clears
}

test "a morning that's no part of the study can't stop its report" with scenarios {
  // This seed's morning 8 has a drive so slow that it never clears.
  stations = stations_csv("A,1,3600,3600,5,0\nB,1,3600,3600,0,100")
  options = "--capacity 40 --headway 30m --max-hold 0s --rush 12h --seed 27"
  expect bunching("line.csv {options} --mornings 4", stations).exit_code == 0  // Mornings 0 to 7.
  expect bunching("line.csv {options} --mornings 5", stations).exit_code == 1  // Mornings 0 to 9.
}

test "an option outside its range is refused by name" with scenarios {
  (option, value) = each(
    ("--capacity", "0"),
    ("--headway", "9s"),
    ("--max-hold", "61m"),
    ("--hold-step", "0s"),
    ("--hold-step", "999ms"),
    ("--hold-step", "600.001s"),
    ("--hold-step", "601s"),
    ("--hold-step", "-10s"),
    ("--hold-step", "10"),
    ("--hold-step", "soon"),
    ("--rush", "13h"),
    ("--boarding", "61s"),
    ("--mornings", "1"),
    ("--stations", "0"),
  )
  result = bunching("line.csv {ragged_buses} {option} {value}", ragged_stations)
  expect result.exit_code == 2 and result.stdout == "" and result.stderr.contains("{option}")
}

test "a file that's missing or wrong is refused, and the message says where" with scenarios {
  stations = stations_csv("A,1,60,0,9,0\nB,1,60,0,5,100")
  expect bunching("x.csv {ragged_buses}", stations) == refusal("x.csv: no such file or folder")
  expect bunching("line.csv {ragged_buses}", stations)
    == refusal("line.csv: B: riders_per_hour has to be 0 at the last station")
}

test "a bad row is refused with its line, and a short corridor as a whole" with scenarios {
  (rows, detail) = each(
    ("A,0,60,0,9,0\nB,1,60,0,0,100", "line 2"),
    ("A,1,60,0,9,0\nB,1,60", "line 3"),
    ("A,1,60,0,0,100", "line.csv: a corridor needs at least two stations"),
  )
  result = bunching("line.csv {ragged_buses}", stations_csv(rows))
  expect result.exit_code == 2 and result.stdout == "" and result.stderr.contains(detail)
}

test "ties go to no holding, the rules, and then plans in the file's order" with scenarios {
  stations = with_marks(six_stations, [("Centro", "always")])
  plan_rows = "Zeta,Norte,midway\nAlfa,Museo,80%"
  options = "{six_buses} --max-hold 0s --mornings 20 --stations 1 --plans plans.csv"
  expect bunching("line.csv {options}", stations, plans_csv(plan_rows)) == printed("""
    6 stations, and about 5,402 riders a morning.
    Every rule met the same 20 mornings. Times are in seconds for the average rider.
    Always at: Centro.

    Rule                        Waiting  Extra aboard  Total        Saved  Left behind  Holds at
    no holding                    131.4          68.6  200.0            -         0.4%  -
    keep to the timetable         131.4          68.6  200.0  0.00 ± 0.00         0.4%  Centro
    keep 60% of the headway       131.4          68.6  200.0  0.00 ± 0.00         0.4%  Centro
    keep 80% of the headway       131.4          68.6  200.0  0.00 ± 0.00         0.4%  Centro
    keep the full headway         131.4          68.6  200.0  0.00 ± 0.00         0.4%  Centro
    leave midway between buses    131.4          68.6  200.0  0.00 ± 0.00         0.4%  Centro
    plan "Zeta"                   131.4          68.6  200.0  0.00 ± 0.00         0.4%  Norte (midway)
    plan "Alfa"                   131.4          68.6  200.0  0.00 ± 0.00         0.4%  Museo (80%)

    No bus can be held, because --max-hold is 0s.

    Your plan  Saved against no holding
    Zeta                    0.00 ± 0.00
    Alfa                    0.00 ± 0.00

    Every rider was delivered. Fullest bus: 160 of 160. Longest hold: 0s of 0s.
    """)
}

test "the help has --plans and --hold-step" with scenarios {
  help = bunching("--help", ragged_stations).stdout
  expect help.contains(each("--plans PLANS.csv", "--hold-step TIME"))
}

test "a plan that keeps riders past 24 hours stops the report" with scenarios {
  // The drives take most of the day, and the search only adds one station's holds to them.
  rows = List.filled_by(10, at => "S{at},1,3000,600,10,0").join("\n")
  stations = stations_csv("{rows}\nEnd,1,3000,0,0,100")
  own_plans = plans_csv(List.filled_by(10, at => "Slow,S{at},headway").join("\n"))
  options = "--capacity 5000 --headway 1h --rush 12h --max-hold 1h --mornings 16 --stations 1"
  expect bunching("line.csv {options}", stations).exit_code == 0
  expect bunching("line.csv {options} --plans plans.csv", stations, own_plans) == never_clears
}

test "a line break in a name can't forge a line of the report" with scenarios {
  stations = with_marks(ragged_stations, [("D", "never")]).replace("\nD,", "\n\"D\nAlways at: A\",")
  own_plans = plans_csv("\"Mine\nBest: me\",A,timetable")
  options = "{ragged_buses} --least-saving 1h --plans plans.csv"
  lines = bunching("line.csv {options}", stations, own_plans).stdout.lines()
  expect lines[2] == "Never at: D\u{fffd}Always at: A."
  expect lines.filter(line => line.starts_with("Best: ")).map(line => line.cut('.').0)
    == ["Best: plan \"Mine\u{fffd}Best: me\""]
}

test "a line break in an always station's name can't forge the advice" with scenarios {
  stations = with_marks(four_stations, [("C", "always")]).replace("\nC,", "\n\"C\nBest: me\",")
  text = bunching("line.csv {six_buses} --max-hold 60s --mornings 100", stations).stdout
  expect text.contains("hold at C\u{fffd}Best: me. Try without") and not text.contains("\nBest: ")
}

test "if an always station makes every rule lose, the advice says so" with scenarios {
  stations = with_marks(four_stations, [("C", "always")])
  options = "{six_buses} --max-hold 60s --mornings 100"
  expect bunching("line.csv {options}", stations) == printed("""
    4 stations, and about 2,599 riders a morning.
    Every rule met the same 100 mornings. Times are in seconds for the average rider.
    Always at: C.

    Rule                        Waiting  Extra aboard  Total         Saved  Left behind  Holds at
    no holding                    106.5          36.0  142.5             -         0.0%  -
    keep 60% of the headway       102.8          40.6  143.3  -0.79 ± 0.55         0.0%  A, C
    keep to the timetable          98.3          45.3  143.6  -1.11 ± 0.73         0.0%  A, C
    keep 80% of the headway       100.2          45.6  145.8  -3.26 ± 0.71         0.0%  A, C
    leave midway between buses     97.3          49.3  146.6  -4.10 ± 0.77         0.0%  A, C
    keep the full headway          97.1          55.0  152.1  -9.57 ± 0.99         0.0%  A, C

    No rule clearly pays off while it has to hold at C. Try without the always marks.

    Every rider was delivered. Fullest bus: 155 of 160. Longest hold: 60s of 60s.
    """)
}

test "if no step fits in the maximum, the advice says so" with scenarios {
  options = "{six_buses} --max-hold 45s --mornings 20 --hold-step 1m"
  expect bunching("line.csv {options}", marked_stations) == printed("""
    6 stations, and about 5,402 riders a morning.
    Every rule met the same 20 mornings. Times are in seconds for the average rider.
    Never at: Álamos.
    Always at: Centro.
    Holds are in steps of 60s.

    Rule                        Waiting  Extra aboard  Total        Saved  Left behind  Holds at
    no holding                    131.4          68.6  200.0            -         0.4%  -
    keep to the timetable         131.4          68.6  200.0  0.00 ± 0.00         0.4%  Centro
    keep 60% of the headway       131.4          68.6  200.0  0.00 ± 0.00         0.4%  Centro
    keep 80% of the headway       131.4          68.6  200.0  0.00 ± 0.00         0.4%  Centro
    keep the full headway         131.4          68.6  200.0  0.00 ± 0.00         0.4%  Centro
    leave midway between buses    131.4          68.6  200.0  0.00 ± 0.00         0.4%  Centro

    No bus can be held, because --hold-step is longer than --max-hold.

    Every rider was delivered. Fullest bus: 160 of 160. Longest hold: 0s of 45s.
    """)
}

test "if no station saves as much as --least-saving, the advice says so" with scenarios {
  stations = with_marks(six_stations, [("Álamos", "never")])
  options = "{six_buses} --max-hold 60s --mornings 50 --least-saving 30s"
  expect bunching("line.csv {options}", stations) == printed("""
    6 stations, and about 5,402 riders a morning.
    Every rule met the same 50 mornings. Times are in seconds for the average rider.
    Never at: Álamos.

    Rule                        Waiting  Extra aboard  Total  Saved  Left behind  Holds at
    no holding                    137.9          70.5  208.3      -         0.7%  -
    keep to the timetable         137.9          70.5  208.3      -         0.7%  -
    keep 60% of the headway       137.9          70.5  208.3      -         0.7%  -
    keep 80% of the headway       137.9          70.5  208.3      -         0.7%  -
    keep the full headway         137.9          70.5  208.3      -         0.7%  -
    leave midway between buses    137.9          70.5  208.3      -         0.7%  -

    No allowed station clearly saves more than 30s a rider (--least-saving).

    Every rider was delivered. Fullest bus: 160 of 160. Longest hold: 0s of 60s.
    """)
}

table Amount | seconds: Int {
  zero       | 0
  some_time  | 30
  plenty     | 60
}

// What a planner can set to limit holding at A, B and C. A step of zero stands for none.
data Limits { marks: [Mark; 3], max_hold: Amount, step: Amount, least_saving: Amount }

fn Limits.report(self) -> Text {
  marks = [("A", @marks[0].word), ("B", @marks[1].word), ("C", @marks[2].word)]
  var options = "--max-hold {@max_hold.seconds}s --least-saving {@least_saving.seconds}s"
  if @step is not :zero { options.add(" --hold-step {@step.seconds}s") }
  bunching("line.csv {six_buses} --mornings 48 {options}", with_marks(four_stations, marks)).stdout
}

// Lifts each limit that the advice names, if what it says of that limit is true.
fn Limits.lift(edit self, advice: Str) {
  if advice.contains("--hold-step is longer") and @step.seconds > @max_hold.seconds {
    @step = :zero
  }

  if advice.contains("--max-hold is {@max_hold.seconds}s") { @max_hold = :plenty }
  if advice.contains("saves more than {@least_saving.seconds}s") { @least_saving = :zero }
  for edit mark in @marks {
    if mark is :staffed and advice.contains("always marks") { mark = :unmarked }
    if mark is :barred and advice.contains("allowed station") { mark = :unmarked }
  }
}

test "lifting the limits that the advice names leads to the saving" (drawn: Limits) with scenarios {
  var limits = copy drawn
  loop {
    text = limits.report()
    advice = text.split_text("\n\n").get(2) else panic("the advice follows the ranking")
    if advice.starts_with("Best: ") or advice.starts_with("Holding pays off") { break }
    if advice.starts_with("No bus can be held") { expect text.contains("Longest hold: 0s of") }

    tried = copy limits
    limits.lift(advice)
    expect limits != tried
  }
}
