// Scores rival plans on the same mornings, on all cores, and ranks them.
import parallel
import ./branching { Branching }
import ./holding { Plan }
import ./line { Line }
import ./mornings { Lane, Selection, lanes }
import ./simulator { Difference, Outcome, Simulator }
import ./station { Detail }

// It takes two mornings to see how much they vary.
pub type MorningCount = Int where 2 <= it <= 1_000_000_000

// A run of a seed's numbered mornings.
pub data Sample { seed: Int, first: Size, count: MorningCount }

// Only the last batch can have fewer mornings than lanes.
fn Sample.batch(self, number: Size) -> Selection {
  before = number * lanes
  Selection { seed: @seed, first: @first + before, count: min(@count - before, lanes) }
}

// A plan, and the position in the same list of the one whose cost it should be compared with.
pub data Trial { plan: Plan, baseline: Size }

// How much less a plan cost than its baseline, added up over a sample, in rider-milliseconds.
pub data Gain {
  mornings: Int = 0,
  riders: i128 = 0,
  saved: i128 = 0,
  saved_squares: F64 = 0.0,  // The sum of the squares of each morning's saving.
}

// A plan's outcomes, added up over a sample. Times are in rider-milliseconds.
pub data Score {
  plan: Plan,
  gain: Gain = Gain {},
  waiting: i128 = 0,
  extra_aboard: i128 = 0,
  left_behind: i128 = 0,
  holds: i128 = 0,
  held: i128 = 0,
  longest_hold: Int = 0,
  fullest: Int = 0,
}

// This is fixed, so that sums of floats come out the same on any number of cores.
const max_parts = 64

// Returns the trials' scores, in order.
pub fn compare(line: Line, sample: Sample, trials: [Trial]) -> List<Score> {
  claim if succeeds {
    result.size == trials.size and every at, score in result { score.plan == trials[at].plan }
  }

  add_up(
    line,
    sample,
    trials,
    :full,
    trials.map(trial => Score { plan: trial.plan }),
    (edit score, rivals, at, lane) => {
      score.add_morning(rivals.outcome(at, lane))
      score.gain.add_morning(rivals.difference(at, trials[at].baseline, lane))
    },
    (edit score, later) => score.merge(later),
  )
}

// Returns just the scores' gains, which is about twice as fast.
pub fn gains(line: Line, sample: Sample, trials: [Trial]) -> List<Gain> {
  add_up(
    line,
    sample,
    trials,
    :cost_only,
    List.filled(trials.size, Gain {}),
    (edit gain, rivals, at, lane) => gain.add_morning(
      rivals.difference(at, trials[at].baseline, lane)
    ),
    (edit gain, later) => gain.merge(later),
  )
}

// Adds each morning to a total for each trial. Each batch is drawn once, and every plan is run on
// it.
inline fn add_up<T: Copy + Owned>(
  line: Line,
  sample: Sample,
  trials: [Trial],
  detail: Detail,
  zeros: List<T>,
  add: pure fn(edit T, Simulator, Size, Lane),
  merge: fn(edit T, T),
) -> List<T> {
  require trials.size > 0, trials.all(trial => trial.baseline < trials.size)

  plans = trials.map(trial => trial.plan)
  branching = Branching.of(plans, line.stations.size)
  spare = simulator.spare_buses_for(line, sample.batch(0), plans[0])
  batches = sample.count.ceil_div(lanes)
  parts = min(batches, max_parts)
  by_part = parallel.filled_by(parts, part => {
    var totals = copy zeros, rivals = Simulator.new(line, plans, branching, detail, spare)
    for batch in batches * part / parts..batches * (part + 1) / parts {
      selection = sample.batch(batch)
      rivals.run(selection)
      for at, edit total in totals {
        for lane in 0..selection.count { add(edit total, rivals, at, lane) }
      }
    }

    totals
  })

  var totals = copy zeros
  for part in by_part {
    for at, later in part { merge(edit totals[at], later) }
  }

  totals
}

// Returns the scores from best to worst. Those that tie stay in order.
pub fn ranked(scores: [Score]) -> List<Score> {
  claim is_permutation(result, scores)

  // No plan comes before one that costs riders less, on the platform and aboard together.
  claim every later in 0..result.size {
    every earlier in 0..later {
      result[earlier].waiting + result[earlier].extra_aboard
        <= result[later].waiting + result[later].extra_aboard
    }
  }

  scores.sorted_by(score => score.cost())
}

pub fn Score.cost(self) -> i128 { @waiting + @extra_aboard }

// Turns a total in rider-milliseconds into seconds for the average rider.
pub fn Gain.seconds_each(self, total: F64) -> F64 {
  if @riders == 0 { 0.0 } else { total / F64(@riders) / 1000.0 }
}

// The seconds that the average rider saves, against the trial's baseline.
pub fn Gain.saving(self) -> F64 { @seconds_each(F64(@saved)) }

// Two standard errors of that saving. It's small because the plans are compared morning by morning.
pub fn Gain.margin(self) -> F64 {
  mornings = F64(@mornings)

  // Rounding can take this just below 0, if every morning saved the same.
  scatter = max(@saved_squares - F64(@saved).powi(2) / mornings, 0.0)
  @seconds_each(2.0 * (scatter * mornings / (mornings - 1.0)).sqrt())
}

// Whether the plan beat its baseline by more than luck would explain.
pub fn Gain.is_clear(self) -> Bool { @saving() > @margin() }

fn Gain.add_morning(edit self, difference: Difference) {
  @mornings += 1
  @riders += difference.riders
  @saved += difference.saved
  @saved_squares += F64(difference.saved) * F64(difference.saved)
}

fn Gain.merge(edit self, other: Gain) {
  @mornings += other.mornings
  @riders += other.riders
  @saved += other.saved
  @saved_squares += other.saved_squares
}

fn Score.add_morning(edit self, outcome: Outcome) {
  @waiting += outcome.waiting
  @extra_aboard += outcome.extra_aboard
  @left_behind += outcome.left_behind
  @holds += outcome.holds
  @held += outcome.held
  @longest_hold = max(@longest_hold, outcome.longest_hold)
  @fullest = max(@fullest, outcome.fullest)
}

fn Score.merge(edit self, other: Score) {
  @gain.merge(other.gain)
  @waiting += other.waiting
  @extra_aboard += other.extra_aboard
  @left_behind += other.left_behind
  @holds += other.holds
  @held += other.held
  @longest_hold = max(@longest_hold, other.longest_hold)
  @fullest = max(@fullest, other.fullest)
}
