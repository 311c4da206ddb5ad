// Writes a study up for a planner.
import unicode
import ./comparison { Gain, Score }
import ./corridor { Corridor, Mark }
import ./holding { Plan }
import ./service { Service }
import ./study { Contest, Study }

pub fn report(corridor: Corridor, service: Service, least_saving: Duration, study: Study) -> Text {
  // No row has a rule at a `never` station, and the reference only holds a bus where there's one.
  proved require every score in study.ranking {
    every at, station in corridor.stations {
      if station.mark is :never { score.plan.rule_for(at) is none }
    }
  }

  var parts: List<Text> = [
    heading(corridor, service, study),
    ranking_table(corridor, study),
    advice(corridor, service, least_saving, study),
  ]
  if study.contest is some(contest) { parts.push(contest_table(contest)) }
  parts.push(limits(service, study))
  parts.join("\n")
}

fn heading(corridor: Corridor, service: Service, study: Study) -> Text {
  riders = Int(study.unheld.gain.riders / study.unheld.gain.mornings).with_commas()
  mornings = study.unheld.gain.mornings.with_commas()
  var text = """
    {corridor.stations.size} stations, and about {riders} riders a morning.
    Every rule met the same {mornings} mornings. Times are in seconds for the average rider.

    """
  for mark in Mark.all {
    label = mark.label else continue
    marked = corridor.marked(mark)
    if not marked.is_empty() { text.add(safe_line("{label}: {corridor.names(marked)}.")) }
  }

  if service.hold_step is some(step) {
    text.add("Holds are in steps of {Duration.from_ms(step)}.\n")
  }

  text
}

fn ranking_table(corridor: Corridor, study: Study) -> Text {
  var rows: List<List<Text>> = [
    ["Rule", "Waiting", "Extra aboard", "Total", "Saved", "Left behind", "Holds at"],
  ]
  for score in study.ranking {
    rows.push([
      title(score.plan),
      seconds_each(score, score.waiting),
      seconds_each(score, score.extra_aboard),
      seconds_each(score, score.cost()),
      if score.plan.posts.is_empty() { "-" } else { saving(score.gain) },
      "{(100.0 * ratio(score.left_behind, score.gain.riders)).to_fixed(1)}%",
      station_names(corridor, score.plan),
    ])
  }

  unicode.format_table(rows, [:left, :right, :right, :right, :right, :right, :left])
}

fn advice(corridor: Corridor, service: Service, least_saving: Duration, study: Study) -> Text {
  if not study.ranking.any(score => score.gain.is_clear()) {
    return safe_line(why_nothing_pays(corridor, service, least_saving))
  }

  best = study.ranking[0]
  if not best.gain.is_clear() {
    return "Holding pays off, but the top rule's saving is within its margin. Try more --mornings.\n"
  }

  var rows: List<List<Text>> = [["Add station", "Saves a further"]]
  for place, added in best.plan.stations() {
    rows.push([corridor.stations[added].name, saving(study.station_gains[place])])
  }

  holds = ratio(best.holds, best.gain.mornings).to_fixed(1)
  length = (ratio(best.held, best.holds) / 1000.0).to_fixed(1)
  summary = "It makes {holds} holds a morning, which average {length} seconds."
  safe_line("Best: {title(best.plan)}. {summary}")
    + "\n"
    + unicode.format_table(rows, [:left, :right])
}

// The study only tried what the planner's marks and options allow, so it can't say that holding
// pays off nowhere.
fn why_nothing_pays(corridor: Corridor, service: Service, least_saving: Duration) -> Text {
  if service.max_hold == 0 { return "No bus can be held, because --max-hold is 0s." }
  if service.hold_step is some(step) and step > service.max_hold {
    return "No bus can be held, because --hold-step is longer than --max-hold."
  }

  always_at = corridor.marked(:always)
  if not always_at.is_empty() {
    names = corridor.names(always_at)
    return "No rule clearly pays off while it has to hold at {names}. Try without the always marks."
  }

  // This drops any part of a millisecond, so that it's written like the report's other times.
  least = Duration.from_ms(least_saving.ms())
  "No allowed station clearly saves more than {least} a rider (--least-saving)."
}

fn contest_table(contest: Contest) -> Text {
  var rows: List<List<Text>> = [["Your plan", "Saved against {title(contest.rival)}"]]
  for (plan, gain) in contest.entries {
    :given(name) = plan.origin else panic("only given plans are entered")
    rows.push([name, saving(gain)])
  }

  unicode.format_table(rows, [:left, :right])
}

fn limits(service: Service, study: Study) -> Text {
  var fullest = 0, longest = 0
  for score in study.ranking {
    fullest = max(fullest, score.fullest)
    longest = max(longest, score.longest_hold)
  }

  bus = "Fullest bus: {fullest} of {service.capacity}."
  hold = "Longest hold: {Duration.from_ms(longest)} of {Duration.from_ms(service.max_hold)}."
  "Every rider was delivered. {bus} {hold}\n"
}

fn title(plan: Plan) -> Text {
  match plan.origin {
    :unheld => "no holding"
    :found(rule) => rule.title
    :given(name) => "plan \"{name}\""
  }
}

fn station_names(corridor: Corridor, plan: Plan) -> Text {
  names = plan.posts.sorted_by(post => post.station).map(post => {
    name = corridor.stations[post.station].name
    if plan.origin is :given(_) { "{name} ({post.rule.word})" } else { name }
  })

  if names.is_empty() { "-" } else { names.join(", ") }
}

fn seconds_each(score: Score, total: i128) -> Text {
  score.gain.seconds_each(F64(total)).to_fixed(1)
}

fn saving(gain: Gain) -> Text {
  rounded = gain.saving().to_fixed(2)
  seconds = if rounded == "-0.00" { "0.00" } else { rounded }
  "{seconds} ± {gain.margin().to_fixed(2)}"
}

// Ends a line that has names in it, and shows any control characters in them as a table does.
fn safe_line(text: Str) -> Text { unicode.format_table([[text]], []) }

// An average over nothing is shown as 0.
fn ratio(total: i128, count: i128) -> F64 {
  if count == 0 { 0.0 } else { F64(total) / F64(count) }
}
