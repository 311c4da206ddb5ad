import random
import ./corridor { Mark }
import ./samples { corridor_of, plan_with, ragged_rows, random_line, round_service }
import ./service { Service }

const settings = Settings { seed: 1, mornings: 64, most_stations: 3, least_saving: 500ms }
const roomy = Service { ..round_service, capacity: 200 }

fn study_of(rows: Str, service: Service, chosen: Settings) -> Study {
  Study.of(Line.of(corridor_of(rows), service), chosen)
}

test "ragged buses are held while they're still empty" {
  study = study_of(ragged_rows, roomy, settings)
  best = study.ranking[0]
  expect best.plan.stations()[0] == 0 and best.gain.is_clear()
  expect best.waiting < study.unheld.waiting and best.cost() < study.unheld.cost()
  expect study.ranking.size == Rule.all.size + 1
  expect study.ranking.all(score => score.gain.riders == study.unheld.gain.riders)
  expect study.station_gains.size == best.plan.posts.size
  expect study.station_gains.sum(gain => gain.saved) == best.gain.saved
}

test "each of the best plan's stations has the gain that it adds, in the order that they were chosen" {
  line = Line.of(corridor_of(ragged_rows), Service { ..roomy, doors: 12_000, boarding: 800 })
  study = Study.of(line, Settings { ..settings, seed: 3 })
  best = study.ranking[0].plan
  expect best.stations() == [0, 2, 1]

  fresh = Sample { seed: 3, first: 64, count: 64 }
  expect study.station_gains == List.filled_by(3, place => {
    trials = [best.posts[..place], best.posts[..place + 1]].map(posts => Trial {
      plan: Plan { ..best, posts },
      baseline: 0,
    })

    compare(line, fresh, trials)[1].gain
  })
}

test "a station isn't chosen if holding there cuts waiting but costs seated riders more" {
  // Full buses get ragged on the way to B, and a few riders wait at C.
  rows = "A,2,60,0,3000,0\nB,2,100,45,0,0\nC,2,60,0,100,0\nD,2,60,0,0,100"
  line = Line.of(corridor_of(rows), Service { ..roomy, boarding: 0 })
  trials = [no_holding, Plan.of(:gap_80, [1])].map(plan => Trial { plan, baseline: 0 })
  scores = compare(line, Sample { seed: 1, first: 0, count: 64 }, trials)
  expect scores[1].waiting < scores[0].waiting and scores[1].gain.saved < 0

  study = Study.of(line, Settings { ..settings, least_saving: 0s })
  expect study.ranking.all(score => score.plan.posts.is_empty())
  expect study.ranking[0].plan == no_holding and study.station_gains.is_empty()
}

test "the first station is the best of all single stations" {
  line = Line.of(corridor_of(ragged_rows), roomy)
  sample = Sample { seed: 1, first: 0, count: 64 }
  for at, plan in choose_plans(line, sample, Settings { ..settings, most_stations: 1 }) {
    costs = List.filled_by(4, station => {
      trial = Trial { plan: Plan.of(Rule.all[at], [station]), baseline: 0 }
      compare(line, sample, [trial])[0].cost()
    })

    expect plan.stations().map(station => costs[station]) == [costs.min() else 0]
  }
}

test "no plan has more stations than were allowed" {
  most = each(0, 1, 2)
  few = study_of(ragged_rows, roomy, Settings { ..settings, most_stations: most, least_saving: 0s })
  expect few.ranking.map(score => score.plan.posts.size).max() == most
}

test "nothing is chosen if it can't save enough, can't hold, or has no riders to help" {
  for study in [
    study_of(ragged_rows, roomy, Settings { ..settings, least_saving: 1m }),
    study_of(
      ragged_rows,
      Service { ..roomy, max_hold: 0 },
      Settings { ..settings, least_saving: 0s },
    ),
    study_of("A,1,100,45,0,0\nB,1,60,0,0,100", roomy, Settings { ..settings, least_saving: 0s }),
  ] {
    expect study.ranking.all(score => score.plan.posts.is_empty())
  }
}

test "the results come from mornings that the search didn't see" {
  line = Line.of(corridor_of(ragged_rows), roomy)
  later = Sample { seed: 1, first: 64, count: 64 }
  expect Study.of(line, settings).unheld
    == compare(line, later, [Trial { plan: no_holding, baseline: 0 }])[0]
}

test "a never station gives way to the next best" {
  line = Line.of(corridor_of(ragged_rows), roomy)
  sample = Sample { seed: 1, first: 0, count: 64 }
  one = Settings { ..settings, most_stations: 1 }
  expect choose_plans(line, sample, one)[0].stations() == [0]
  expect choose_plans(line, sample, Settings { ..one, never_at: [0] })[0].stations() == [1]
  expect choose_plans(line, sample, Settings { ..one, never_at: [0, 1, 2] })[0].stations() == []
}

test "every rule starts with the always stations, and keeps away from the never ones" {
  marks = [each(Mark.all), each(Mark.all), each(Mark.all)]
  never_at = [Size(0), 1, 2].filter(at => marks[at] is :never)
  always_at = [Size(0), 1, 2].filter(at => marks[at] is :always)
  most_stations = always_at.size + each(0, 1)
  study = study_of(ragged_rows, roomy, Settings { ..settings, most_stations, never_at, always_at })
  expect study.unheld.plan == no_holding and study.unheld.holds == 0
  for score in study.ranking {
    if score.plan == no_holding { continue }
    stations = score.plan.stations()
    expect stations[..always_at.size] == always_at and stations.size <= most_stations
    expect Set.of(stations).size == stations.size and not stations.any(at => never_at.has(at))
  }
}

test "an always station is kept even if it costs riders time" {
  rows = "A,2,60,0,3000,0\nB,2,100,45,0,0\nC,2,60,0,100,0\nD,2,60,0,0,100"
  study = study_of(rows, Service { ..roomy, boarding: 0 }, Settings { ..settings, always_at: [1] })
  expect study.ranking[0].plan == no_holding
  expect study.ranking[1..].all(score => score.plan.stations()[0] == 1 and score.gain.saved < 0)
}

fn Study.row_of(self, plan: Plan) -> Score {
  @ranking.first_where(score => score.plan == plan) else panic("every plan is ranked")
}

test "a row's figures are the same found or given, whatever else is given" (seed: u32) {
  var rng = random.new(seed)
  line = random_line(edit rng)
  eager = Settings { ..settings, seed, mornings: 18, least_saving: 0s }
  alone = Study.of(line, eager)

  // Each row is given back with its posts in another order, among plans that may need more buses.
  copies =
    alone.ranking.map(score => Plan { origin: :given("Copy"), posts: score.plan.posts.reversed() })
  others = List.filled_by(rng.between(1, 20), _ => {
    plan_with(List.filled_by(line.stations.size - 1, _ => Rule.all.get(rng.below(7))))
  })

  crowded = Study.of(line, eager, others + copies)
  for at, score in alone.ranking {
    expect crowded.row_of(score.plan) == score
    expect crowded.row_of(copies[at]) == Score { ..score, plan: copies[at] }
  }

  expect Study.of(line, eager, others[..1]).row_of(others[0]) == crowded.row_of(others[0])
}

test "given plans are set against the best that isn't theirs, though one of them wins" {
  line = Line.of(corridor_of(ragged_rows), roomy)
  given = [plan_with([none, none, :gap_60]), plan_with([:timetable, :midway, :timetable])]
  study = Study.of(line, Settings { ..settings, most_stations: 1 }, given)
  expect study.ranking[0].plan == given[1]
  expect study.station_gains.size == 3
    and study.station_gains.sum(gain => gain.saved) == study.ranking[0].gain.saved

  rival = study.ranking[1].plan
  entries = given.map(plan => {
    trials = [Trial { plan: rival, baseline: 0 }, Trial { plan, baseline: 0 }]
    (plan, compare(line, Sample { seed: 1, first: 64, count: 64 }, trials)[1].gain)
  })

  expect study.contest == Contest { rival, entries }
  expect entries[0].1.saved < 0 < entries[1].1.saved
}
