// Finds the stations where each rule pays off, and then ranks the rules.
import ./comparison { Gain, MorningCount, Sample, Score, Trial, compare, gains, ranked }
import ./holding { Plan, Post, Rule, no_holding }
import ./line { Line }

pub data Settings {
  seed: Int,
  mornings: MorningCount,
  most_stations: Size,
  least_saving: Duration,  // What a station has to save the average rider, to be worth staffing.
  never_at: List<Size> = [],  // The stations that the search mustn't try.
  always_at: List<Size> = [],  // Those that every rule starts with, whether they pay or not.
}

spec fn Settings.agree(self) -> Bool {
  every station in @always_at { not @never_at.has(station) }
}

// What each of the planner's plans saves against the best plan that isn't theirs.
pub data Contest { rival: Plan, entries: List<(Plan, Gain)> }

pub data Study {
  unheld: Score,
  ranking: List<Score>,       // Every plan, found or given, best first and against no holding.
  station_gains: List<Gain>,  // What each of the best plan's stations adds to those before it.
  contest: Contest? = none,
} where ranking.size > 0

// The best of many candidates owes some of its lead to luck. So the stations are chosen on one
// sample of mornings, and everything that's reported is measured on another.
pub fn Study.of(line: Line, settings: Settings, given: [Plan] = []) -> Study {
  proved require settings.agree(), every plan in given { plan.avoids(settings.never_at) }
  claim if succeeds {
    every score in result.ranking { score.plan.avoids(settings.never_at) }
  }

  search = Sample { seed: settings.seed, first: 0, count: settings.mornings }
  fresh = Sample { ..search, first: settings.mornings }

  // Plans that tie stay in this order.
  plans = [no_holding] + choose_plans(line, search, settings) + given
  scores = compare(line, fresh, plans.map(plan => Trial { plan, baseline: 0 }))
  ranking = ranked(scores)
  Study {
    unheld: scores[0],
    ranking,
    station_gains: gains_by_station(ranking[0].plan, line, fresh),
    contest: contest_of(given, ranking, line, fresh),
  }
}

// Returns a plan for each rule. Each round gives every rule the one station that helps it most,
// until it has enough or none pays off.
fn choose_plans(line: Line, sample: Sample, settings: Settings) -> List<Plan> {
  proved require settings.agree()
  claim if succeeds {
    every plan in result { plan.avoids(settings.never_at) }
  }

  var plans = Rule.all.map(rule => Plan.of(rule, settings.always_at))
  for size in settings.always_at.size..settings.most_stations {
    invariant every plan in plans { plan.avoids(settings.never_at) }

    var trials = List<Trial>()
    for at, plan in plans {
      if plan.posts.size == size {
        add_candidates(edit trials, plan, Rule.all[at], line, settings.never_at)
      }
    }

    if trials.is_empty() { break }
    results = gains(line, sample, trials)
    for edit plan in plans {
      var most_saved = i128(0)
      for at, gain in results {
        is_rival = trials[at].plan.origin == plan.origin and pays_off(gain, settings.least_saving)
        if is_rival and gain.saved > most_saved {
          (plan, most_saved) = (copy trials[at].plan, gain.saved)
        }
      }
    }
  }

  plans
}

// Adds the plan as a baseline, and then the plan with each station that it lacks and may have.
// Everyone gets off at the last station, so there's no point in holding there.
fn add_candidates(edit trials: List<Trial>, plan: Plan, rule: Rule, line: Line, never_at: [Size]) {
  proved require plan.avoids(never_at), every trial in trials { trial.plan.avoids(never_at) }
  claim every trial in trials { trial.plan.avoids(never_at) }

  baseline = trials.size
  trials.push(Trial { plan, baseline })

  // Of two stations that tie, the later one comes first, and is chosen.
  for station in reverse 0..line.stations.size - 1 {
    if plan.rule_at(station) is not none or never_at.has(station) { continue }
    posts = plan.posts + [Post { station, rule }]
    trials.push(Trial { plan: Plan { ..plan, posts }, baseline })
  }
}

fn pays_off(gain: Gain, least_saving: Duration) -> Bool {
  gain.is_clear() and gain.saving() >= least_saving.float_seconds()
}

fn gains_by_station(plan: Plan, line: Line, sample: Sample) -> List<Gain> {
  if plan.posts.is_empty() { return [] }

  var trials: List<Trial> = [Trial { plan: no_holding, baseline: 0 }]
  for last in 0..plan.posts.size {
    trials.push(Trial { plan: Plan { ..plan, posts: plan.posts[..last + 1] }, baseline: last })
  }

  gains(line, sample, trials)[1..]
}

// The rival is only known once the plans are ranked, so the mornings are run again for the margins.
fn contest_of(given: [Plan], ranking: [Score], line: Line, sample: Sample) -> Contest? {
  if given.is_empty() { return none }

  rival = ranking.first_where(score => score.plan.origin is not :given(_))?.plan
    else panic("no holding is always ranked")
  results = gains(line, sample, ([rival] + given).map(plan => Trial { plan, baseline: 0 }))
  Contest { rival, entries: List.filled_by(given.size, at => (given[at], results[at + 1])) }
}
