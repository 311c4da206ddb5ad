import ./comparison { ranked }
import ./holding { Rule, no_holding }
import ./samples { corridor_of, round_service, stations_csv, with_marks }
import ./service { Span, Step }

// What a rule saves a lone rider on each of two mornings, in seconds.
type Seconds = Int where -3 <= it <= 9
type Savings = (Seconds, Seconds)

// With no holding, the rider waits a minute each morning.
fn score_of(plan: Plan, savings: Savings) -> Score {
  (first, second) = (savings.0 * 1000, savings.1 * 1000)
  saved = first + second
  saved_squares = F64(first * first + second * second)
  Score {
    plan,
    gain: Gain { mornings: 2, riders: 2, saved, saved_squares },
    waiting: 120_000 - saved,
  }
}

fn report_of(by_rule: [Savings]) -> Text {
  unheld = score_of(no_holding, (0, 0))
  var scores: List<Score> = [unheld]
  for at, savings in by_rule { scores.push(score_of(Plan.of(Rule.all[at], [0]), savings)) }

  ranking = ranked(scores)
  study = Study { unheld, ranking, station_gains: [ranking[0].gain] }
  report(corridor_of("A,1,60,0,9,0\nB,1,60,0,0,100"), round_service, 500ms, study)
}

// Whether a row of the printed table has a saving above its margin.
fn shows_clear_saving(row: Str) -> Bool {
  words = row.words().list()
  at = words.find("±") else return false
  saved = words[at - 1].to_float() else panic("a saving comes before the ±")
  margin = words[at + 1].to_float() else panic("a margin comes after the ±")
  saved > margin
}

test "the advice agrees with the table above it" (by_rule: [Savings; 3]) {
  lines = report_of(by_rule).lines()
  (rows, verdict) = (lines[4..8], lines[9])
  expect verdict.starts_with("Best: ") == shows_clear_saving(rows[0])
  expect verdict.starts_with("No allowed station") == not rows.any(row => shows_clear_saving(row))
  if verdict.strip_prefix("Best: ") is some(rest) { expect rows[0].starts_with(rest.cut('.').0) }
}

// What the report shows if a lone rider saves these milliseconds on each of two mornings.
fn shown(ms: Int) -> Text {
  saving(Gain { mornings: 2, riders: 2, saved: 2 * ms, saved_squares: F64(2 * ms * ms) })
}

test shown {
  -1250 => "-1.25 ± 0.00"
  -5    => "-0.01 ± 0.00"
  -4    => "0.00 ± 0.00"
  0     => "0.00 ± 0.00"
  5     => "0.01 ± 0.00"
}

// The reason for a corridor of A, B and C, with these marks at A and B. Times are in milliseconds.
fn reason(at_a: Str, at_b: Str, max_hold: Span, hold_step: Step?, least_saving: Duration) -> Text {
  rows = "A,1,60,0,9,0\nB,1,60,0,9,0\nC,1,60,0,0,100"
  stations = with_marks(stations_csv(rows), [("A", at_a), ("B", at_b)])
  service = Service { ..round_service, max_hold, hold_step }
  why_nothing_pays(Corridor.parse(stations), service, least_saving)
}

test "the first reason that fits is given" {
  expect reason("always", "", 0, 1000, 1s) == "No bus can be held, because --max-hold is 0s."
  expect reason("always", "", 999, 1000, 1s)
    == "No bus can be held, because --hold-step is longer than --max-hold."
  expect reason("always", "always", 1000, 1000, 1s)
    == "No rule clearly pays off while it has to hold at A, B. Try without the always marks."
  expect reason("never", "", 1, none, 1s)
    == "No allowed station clearly saves more than 1s a rider (--least-saving)."
}

test "--least-saving is written like the times in the last line" {
  (least, written) = each((0s, "0s"), (1500us, "1ms"), (2500ms, "2.5s"), (1h, "3600s"))
  expect reason("", "", 1000, none, least).contains(" more than {written} a rider")
}
