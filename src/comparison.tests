import random
import ./batch { Batch }
import ./holding { no_holding }
import ./model
import ./samples { corridor_of, round_service }
import ./service { NeverClears, Service, hour }

fn short_line() -> Line {
  Line.of(corridor_of("A,1,60,40,900,0\nB,2,50,20,900,30\nC,1,40,9,0,100"), round_service)
}

const gap_at_a = Plan.of(:gap_80, [0])

test "a score adds up exactly the sample's mornings, as the model sees them" {
  line = short_line()
  count = each(2, 16, 19)
  trials = [Trial { plan: no_holding, baseline: 0 }, Trial { plan: gap_at_a, baseline: 0 }]
  score = compare(line, Sample { seed: 4, first: 7, count }, trials)[1]

  var held = List<Outcome>(), savings = List<Int>()
  for morning in 7..7 + count {
    batch = Batch.draw(line, 4, morning, 30)
    before = model.plain_morning(line, batch, 0, no_holding) else panic("30 buses are enough")
    after = model.plain_morning(line, batch, 0, gap_at_a) else panic("30 buses are enough")
    held.push(after)
    savings.push(before.waiting - after.waiting + before.extra_aboard - after.extra_aboard)
  }

  expect Score { ..score, gain: Gain { ..score.gain, saved_squares: 0.0 } } == Score {
    plan: gap_at_a,
    gain: Gain { mornings: count, riders: held.sum(it => it.riders), saved: savings.sum() },
    waiting: held.sum(it => it.waiting),
    extra_aboard: held.sum(it => it.extra_aboard),
    left_behind: held.sum(it => it.left_behind),
    holds: held.sum(it => it.holds),
    held: held.sum(it => it.held),
    longest_hold: held.map(it => it.longest_hold).max() else 0,
    fullest: held.map(it => it.fullest).max() else 0,
  }

  expect (score.gain.saved_squares / F64(savings.sum(it => it * it))).is_near(1.0, 1e-12)
  expect gains(line, Sample { seed: 4, first: 7, count }, trials)[1] == score.gain
}

test "a sample is refused just when one of its own mornings can't clear" (seed: u32) {
  // The drives are so long and ragged that about one morning in thirty runs past 24 hours.
  rows = List.filled_by(4, at => "S{at},1,3600,3600,1,0").join("\n")
  service = Service { ..round_service, headway: hour, rush: 12 * hour }
  line = Line.of(corridor_of("{rows}\nEnd,1,3600,0,0,100"), service)
  var rng = random.new(seed)
  sample = Sample { seed, first: rng.below(100), count: rng.between(2, 20) }

  plans = [no_holding, gap_at_a]
  clears = List.filled_by(sample.count, number => {
    batch = Batch.draw(line, seed, sample.first + number, service.buses_in_a_day())
    plans.all(plan => model.plain_morning(line, batch, 0, plan) is not none)
  })

  trials = plans.map(plan => Trial { plan, baseline: 0 })
  if clears.has(false) {
    expect compare(line, sample, trials) fails NeverClears {}
    expect gains(line, sample, trials) fails NeverClears {}
  } else {
    expect compare(line, sample, trials)[1].gain == gains(line, sample, trials)[1]
  }
}

test "a sample with more batches than parts counts each morning once" {
  line = Line.of(corridor_of("A,1,60,40,900,0\nB,1,40,9,0,100"), round_service)
  trials = [Trial { plan: no_holding, baseline: 0 }, Trial { plan: gap_at_a, baseline: 0 }]
  count = (max_parts + 3) * lanes + 5
  whole = compare(line, Sample { seed: 2, first: 0, count }, trials)[1]
  early = compare(line, Sample { seed: 2, first: 0, count: 500 }, trials)[1]
  late = compare(line, Sample { seed: 2, first: 500, count: count - 500 }, trials)[1]
  expect whole.gain.mornings == count
  expect whole.gain.riders == early.gain.riders + late.gain.riders
  expect whole.gain.saved == early.gain.saved + late.gain.saved
  expect whole.waiting == early.waiting + late.waiting
  expect whole.extra_aboard == early.extra_aboard + late.extra_aboard
}

test "a plan's score doesn't depend on its rivals, and it ties exactly with itself" {
  line = short_line()
  sample = Sample { seed: 1, first: 0, count: 40 }
  trial = Trial { plan: gap_at_a, baseline: 0 }
  rival = Trial { plan: Plan.of(:midway, [0, 1]), baseline: 0 }
  alone = compare(line, sample, [trial])[0]
  expect compare(line, sample, [trial, rival, trial])[2] == alone
  expect (alone.gain.saving(), alone.gain.margin(), alone.gain.is_clear()) == (0.0, 0.0, false)
}

test "the margin is two standard errors" {
  // One rider saves 1, 2 and 6 seconds, whose mean is 3 and whose variance is 7.
  var gain = Gain {}
  for saved in [1000, 2000, 6000] { gain.add_morning(Difference { riders: 1, saved }) }

  expect gain.saving() == 3.0
  expect gain.margin().is_near(2.0 * F64(7.0 / 3.0).sqrt(), 1e-12)
  expect not gain.is_clear()
}

test "a plan that cuts waiting loses if it costs seated riders more, and a tie keeps its order" {
  free = Score { plan: no_holding, waiting: 100, extra_aboard: 50 }
  costly = Score { plan: gap_at_a, waiting: 60, extra_aboard: 91 }
  tied = Score { plan: gap_at_a, waiting: 60, extra_aboard: 90 }
  expect ranked([costly, free, tied]) == [free, tied, costly]
}
