// Scores rival plans on the same mornings, on all cores, and ranks them.
import parallel
import ./branching { Branching }
import ./holding { Plan }
import ./line { Line }
import ./mornings { lanes }
import ./simulator { Outcome, Simulator }

// It takes two mornings to see how much they vary.
pub type MorningCount = Int where 2 <= it <= 1_000_000_000

// A run of a seed's numbered mornings.
pub data Sample { seed: Int, first: Size, count: MorningCount }

// A plan, and the position in the same list of the one whose cost it should be compared with.
pub data Trial { plan: Plan, baseline: Size }

// A plan's outcomes, added up over a sample. Times are in rider-milliseconds.
pub data Score {
  plan: Plan,
  mornings: Int = 0,
  riders: i128 = 0,
  waiting: i128 = 0,
  extra_aboard: i128 = 0,
  left_behind: i128 = 0,
  holds: i128 = 0,
  held: i128 = 0,
  longest_hold: Int = 0,
  fullest: Int = 0,
  saved: i128 = 0,           // How much less it cost than its baseline.
  saved_squares: F64 = 0.0,  // The sum of the squares of each morning's saving.
}

// This is fixed, so that sums of floats come out the same on any number of cores.
const max_parts = 64

// Returns the trials' scores, in order. Each batch is drawn once, and every plan is run on it.
pub fn compare(line: Line, sample: Sample, trials: [Trial]) -> List<Score> {
  require trials.size > 0, trials.all(trial => trial.baseline < trials.size)

  plans = trials.map(trial => trial.plan)
  branching = Branching.of(plans, line.stops.size)
  spare = simulator.spare_buses_for(line, sample.seed, sample.first, plans[0])
  batches = sample.count.ceil_div(lanes)
  parts = min(batches, max_parts)
  by_part = parallel.filled_by(parts, part => {
    var scores = plans.map(plan => Score { plan })
    var rivals = Simulator.new(line, plans, branching, spare)
    for batch in batches * part / parts..batches * (part + 1) / parts {
      rivals.run(sample.seed, sample.first + batch * lanes)
      for at, trial in trials {
        for lane in 0..min(lanes, sample.count - batch * lanes) {
          scores[at].add_morning(rivals.outcome(at, lane), rivals.outcome(trial.baseline, lane))
        }
      }
    }

    scores
  })

  var scores = plans.map(plan => Score { plan })
  for part in by_part {
    for at, score in part { scores[at].merge(score) }
  }

  scores
}

// Returns the scores from best to worst. Those that tie stay in order.
pub fn ranked(scores: [Score]) -> List<Score> {
  claim is_permutation(result, scores)

  // No plan comes before one that costs riders less, on the platform and aboard together.
  claim every later in 0..result.size {
    every earlier in 0..later {
      result[earlier].waiting + result[earlier].extra_aboard
        <= result[later].waiting + result[later].extra_aboard
    }
  }

  scores.sorted_by(score => score.cost())
}

pub fn Score.cost(self) -> i128 { @waiting + @extra_aboard }

// Turns a total in rider-milliseconds into seconds for the average rider.
pub fn Score.seconds_each(self, total: F64) -> F64 {
  if @riders == 0 { 0.0 } else { total / F64(@riders) / 1000.0 }
}

// The seconds that the average rider saves, against the trial's baseline.
pub fn Score.saving(self) -> F64 { @seconds_each(F64(@saved)) }

// Two standard errors of that saving. It's small because the plans are compared morning by morning.
pub fn Score.margin(self) -> F64 {
  mornings = F64(@mornings)

  // Rounding can take this just below 0, if every morning saved the same.
  scatter = max(@saved_squares - F64(@saved).powi(2) / mornings, 0.0)
  @seconds_each(2.0 * (scatter * mornings / (mornings - 1.0)).sqrt())
}

// Whether the plan beat its baseline by more than luck would explain.
pub fn Score.is_clear_gain(self) -> Bool { @saving() > @margin() }

fn Score.add_morning(edit self, outcome: Outcome, baseline: Outcome) {
  if outcome.riders != baseline.riders { panic("rival plans met different riders") }

  saved = baseline.waiting + baseline.extra_aboard - outcome.waiting - outcome.extra_aboard
  @mornings += 1
  @riders += outcome.riders
  @waiting += outcome.waiting
  @extra_aboard += outcome.extra_aboard
  @left_behind += outcome.left_behind
  @holds += outcome.holds
  @held += outcome.held
  @longest_hold = max(@longest_hold, outcome.longest_hold)
  @fullest = max(@fullest, outcome.fullest)
  @saved += saved
  @saved_squares += F64(saved) * F64(saved)
}

fn Score.merge(edit self, other: Score) {
  @mornings += other.mornings
  @riders += other.riders
  @waiting += other.waiting
  @extra_aboard += other.extra_aboard
  @left_behind += other.left_behind
  @holds += other.holds
  @held += other.held
  @longest_hold = max(@longest_hold, other.longest_hold)
  @fullest = max(@fullest, other.fullest)
  @saved += other.saved
  @saved_squares += other.saved_squares
}
