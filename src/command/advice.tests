// What the report says when no rule is clearly best.
import server/scenarios
import ../corridor { Mark }
import ../main { bunching, printed }
import ../samples {
  five_buses, five_stations, four_stations, marked_stations, ragged_buses, six_buses, six_stations,
  stations_csv, with_marks,
}

test "a corridor with no riders has nothing to gain" with scenarios {
  result = bunching("line.csv {ragged_buses}", stations_csv("A,1,60,30,0,0\nB,1,60,0,0,100"))
  expect result.exit_code == 0
  expect result.stdout.lines()[4].words().list().join(" ") == "no holding 0.0 0.0 0.0 - 0.0% -"
  expect result.stdout.contains(
    "No allowed station clearly saves more than 500ms a rider (--least-saving)."
  )
}

test "the advice doesn't deny a saving that the table shows to be clear" with scenarios {
  stations = stations_csv("A,2,100,45,20,0\nB,2,60,0,0,100")
  expect bunching("line.csv {ragged_buses} --seed 100", stations) == printed("""
    2 stations, and about 5 riders a morning.
    Every rule met the same 64 mornings. Times are in seconds for the average rider.

    Rule                        Waiting  Extra aboard  Total        Saved  Left behind  Holds at
    keep to the timetable          59.3           0.0   59.3  4.88 ± 5.11         0.0%  A
    leave midway between buses     60.4           0.0   60.4  3.77 ± 4.03         0.0%  A
    keep 80% of the headway        61.1           0.0   61.1  3.07 ± 2.99         0.0%  A
    keep the full headway          61.3           0.0   61.3  2.88 ± 4.07         0.0%  A
    keep 60% of the headway        61.8           0.0   61.8  2.44 ± 2.42         0.0%  A
    no holding                     64.2           0.0   64.2            -         0.0%  -

    Holding pays off, but the top rule's saving is within its margin. Try more --mornings.

    Every rider was delivered. Fullest bus: 6 of 200. Longest hold: 30s of 30s.
    """)
}

test "if an always station makes every rule lose, the advice says so" with scenarios {
  stations = with_marks(four_stations, [("C", "always")])
  options = "{six_buses} --max-hold 60s --mornings 100"
  expect bunching("line.csv {options}", stations) == printed("""
    4 stations, and about 2,599 riders a morning.
    Every rule met the same 100 mornings. Times are in seconds for the average rider.
    Always at: C.

    Rule                        Waiting  Extra aboard  Total         Saved  Left behind  Holds at
    no holding                    106.5          36.0  142.5             -         0.0%  -
    keep 60% of the headway       102.8          40.6  143.3  -0.79 ± 0.55         0.0%  A, C
    keep to the timetable          98.3          45.3  143.6  -1.11 ± 0.73         0.0%  A, C
    keep 80% of the headway       100.2          45.6  145.8  -3.26 ± 0.71         0.0%  A, C
    leave midway between buses     97.3          49.3  146.6  -4.10 ± 0.77         0.0%  A, C
    keep the full headway          97.1          55.0  152.1  -9.57 ± 0.99         0.0%  A, C

    No rule clearly pays off while it has to hold at C. Try without the always marks.

    Every rider was delivered. Fullest bus: 155 of 160. Longest hold: 60s of 60s.
    """)
}

test "if no step fits in the maximum, the advice says so" with scenarios {
  options = "{six_buses} --max-hold 45s --mornings 20 --hold-step 1m"
  expect bunching("line.csv {options}", marked_stations) == printed("""
    6 stations, and about 5,402 riders a morning.
    Every rule met the same 20 mornings. Times are in seconds for the average rider.
    Never at: Álamos.
    Always at: Centro.
    Holds are in steps of 60s.

    Rule                        Waiting  Extra aboard  Total        Saved  Left behind  Holds at
    no holding                    131.4          68.6  200.0            -         0.4%  -
    keep to the timetable         131.4          68.6  200.0  0.00 ± 0.00         0.4%  Centro
    keep 60% of the headway       131.4          68.6  200.0  0.00 ± 0.00         0.4%  Centro
    keep 80% of the headway       131.4          68.6  200.0  0.00 ± 0.00         0.4%  Centro
    keep the full headway         131.4          68.6  200.0  0.00 ± 0.00         0.4%  Centro
    leave midway between buses    131.4          68.6  200.0  0.00 ± 0.00         0.4%  Centro

    No bus can be held, because --hold-step is longer than --max-hold.

    Every rider was delivered. Fullest bus: 160 of 160. Longest hold: 0s of 45s.
    """)
}

test "if no station saves as much as --least-saving, the advice says so" with scenarios {
  stations = with_marks(six_stations, [("Álamos", "never")])
  options = "{six_buses} --max-hold 60s --mornings 50 --least-saving 30s"
  expect bunching("line.csv {options}", stations) == printed("""
    6 stations, and about 5,402 riders a morning.
    Every rule met the same 50 mornings. Times are in seconds for the average rider.
    Never at: Álamos.

    Rule                        Waiting  Extra aboard  Total  Saved  Left behind  Holds at
    no holding                    137.9          70.5  208.3      -         0.7%  -
    keep to the timetable         137.9          70.5  208.3      -         0.7%  -
    keep 60% of the headway       137.9          70.5  208.3      -         0.7%  -
    keep 80% of the headway       137.9          70.5  208.3      -         0.7%  -
    keep the full headway         137.9          70.5  208.3      -         0.7%  -
    leave midway between buses    137.9          70.5  208.3      -         0.7%  -

    No allowed station clearly saves more than 30s a rider (--least-saving).

    Every rider was delivered. Fullest bus: 160 of 160. Longest hold: 0s of 60s.
    """)
}

test "a very short maximum gets the advice that names --least-saving" with scenarios {
  expect bunching("line.csv {five_buses} --max-hold 100ms", five_stations) == printed("""
    5 stations, and about 3,508 riders a morning.
    Every rule met the same 40 mornings. Times are in seconds for the average rider.

    Rule                        Waiting  Extra aboard  Total  Saved  Left behind  Holds at
    no holding                    106.9          45.8  152.7      -         0.2%  -
    keep to the timetable         106.9          45.8  152.7      -         0.2%  -
    keep 60% of the headway       106.9          45.8  152.7      -         0.2%  -
    keep 80% of the headway       106.9          45.8  152.7      -         0.2%  -
    keep the full headway         106.9          45.8  152.7      -         0.2%  -
    leave midway between buses    106.9          45.8  152.7      -         0.2%  -

    No allowed station clearly saves more than 500ms a rider (--least-saving).

    Every rider was delivered. Fullest bus: 120 of 120. Longest hold: 0s of 100ms.
    """)
}

table Amount | seconds: Int {
  zero       | 0
  some_time  | 30
  plenty     | 60
}

// What a planner can set to limit holding at A, B and C. A step of zero stands for none.
data Limits { marks: [Mark; 3], max_hold: Amount, step: Amount, least_saving: Amount }

fn Limits.report(self) -> Text {
  marks = [("A", @marks[0].word), ("B", @marks[1].word), ("C", @marks[2].word)]
  var options = "--max-hold {@max_hold.seconds}s --least-saving {@least_saving.seconds}s"
  if @step is not :zero { options.add(" --hold-step {@step.seconds}s") }
  bunching("line.csv {six_buses} --mornings 48 {options}", with_marks(four_stations, marks)).stdout
}

// Lifts each limit that the advice names, if what it says of that limit is true.
fn Limits.lift(edit self, advice: Str) {
  if advice.contains("--hold-step is longer") and @step.seconds > @max_hold.seconds {
    @step = :zero
  }

  if advice.contains("--max-hold is {@max_hold.seconds}s") { @max_hold = :plenty }
  if advice.contains("saves more than {@least_saving.seconds}s") { @least_saving = :zero }
  for edit mark in @marks {
    if mark is :always and advice.contains("always marks") { mark = :unmarked }
    if mark is :never and advice.contains("allowed station") { mark = :unmarked }
  }
}

test "lifting the limits that the advice names leads to the saving" (drawn: Limits) with scenarios {
  var limits = copy drawn
  loop {
    text = limits.report()
    advice = text.split_text("\n\n").get(2) else panic("the advice follows the ranking")
    if advice.starts_with("Best: ") or advice.starts_with("Holding pays off") { break }
    if advice.starts_with("No bus can be held") { expect text.contains("Longest hold: 0s of") }

    tried = copy limits
    limits.lift(advice)
    expect limits != tried
  }
}
