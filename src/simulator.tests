import random
import ./holding { Rule, no_holding }
import ./model
import ./samples { corridor_of, random_line, round_service }
import ./service { Service }

// A simulator with no traffic, whose only riders are these crowds in the first station's slots.
fn with_crowds(line: Line, crowds: [Int]) -> Simulator {
  var simulator = Simulator.new(line, 1, 0), riders = 0, time_sum = 0
  edit arrivals = simulator.batch.arrivals[0]
  for at, edit slot in arrivals.slots {
    crowd = crowds.get(at) else 0
    slot = [i32(riders * 1024 + crowd); lanes]
    riders += crowd
    time_sum += crowd * (line.stops[0].opens + at * 16_384 + 8192)
  }

  arrivals.riders = [i32(riders); lanes]
  arrivals.time_sum = [time_sum; lanes]
  simulator
}

const three_stations = "A,1,60,0,0,0\nB,1,30,0,0,0\nC,1,40,0,0,100"

test "four riders, worked by hand" {
  // A opens at 70 s, and they come at 78.192 s on average. Bus 0 docks at 160 s, and leaves after
  // 10 s for its doors and 4 s of boarding. At B they stand for 10 s.
  line = Line.of(corridor_of(three_stations), round_service)
  var simulator = with_crowds(line, [4])
  expect simulator.run(no_holding)[0]
    == Outcome { riders: 4, waiting: 4 * 95_808, extra_aboard: 4 * 10_000, fullest: 4 }
}

test "a rider who is left behind twice counts once" {
  // Buses of 3 leave A at 173 s, 273 s and 372 s.
  line = Line.of(corridor_of(three_stations), Service { ..round_service, capacity: 3 })
  var simulator = with_crowds(line, [8])
  expect simulator.run(no_holding)[0] == Outcome {
    riders: 8,
    waiting: 3 * 173_000 + 3 * 273_000 + 2 * 372_000 - 8 * 78_192,
    extra_aboard: 8 * 10_000,
    left_behind: 5,
    fullest: 3,
  }
}

test "a late bus collects more riders, until the next one catches it" {
  rows = List.filled_by(12, at => "S{at},2,60,0,720,50").join("\n")
  line =
    Line.of(corridor_of("{rows}\nEnd,2,60,0,0,100"), Service { ..round_service, capacity: 200 })
  var simulator = Simulator.new(line, 1, 0)
  for edit drive in simulator.batch.legs[0][3].drive { drive += 30_000 }
  _ = simulator.run(no_holding)

  gaps = simulator.departures.map(
    buses => buses[4].time.sum(t => Int(t)) - buses[3].time.sum(t => Int(t))
  )
  expect gaps[1] / lanes > 50_000
  expect gaps[12] / lanes < 5000
}

test "buses keep coming until a crowded corridor is empty" {
  line = Line.of(corridor_of("A,1,60,20,9000,0\nB,1,30,0,0,100"), round_service)
  var simulator = Simulator.new(line, 1, 0)
  for lane, outcome in simulator.run(no_holding) {
    expect outcome.riders == simulator.batch.arrivals[0].riders[lane]
    expect outcome.riders > 2300 and outcome.left_behind >= outcome.riders - 50
  }
}

test "a corridor that can't be emptied in a day is a failure" {
  // The first runs out of buses, and the second's buses take too long to load.
  service =
    each(Service { ..round_service, capacity: 1 }, Service { ..round_service, boarding: 60_000 })
  line = Line.of(corridor_of("A,1,60,20,9000,0\nB,1,30,0,0,100"), service)
  var simulator = Simulator.new(line, 1, 0)
  expect simulator.run(no_holding) fails NeverClears {}
}

// Two riders, whose bus would be ready to leave B at 212 s, which is 2 s behind the timetable.
fn hold_at_b(rule: Rule, bus: Size, first_drive: i32) -> Outcome {
  line = Line.of(corridor_of(three_stations), round_service)
  var simulator = with_crowds(line, [2])
  simulator.batch.legs[0][bus].drive = [first_drive; lanes]
  simulator.run(Plan { rule, stations: [1] })[0]
}

test "holding an early bus costs the riders aboard, up to the maximum" {
  expect hold_at_b(:timetable, 0, 60_000).holds == 0
  expect hold_at_b(:timetable, 0, 50_000)
    is Outcome { holds: 1, held: 8000, extra_aboard: 36_000, .. }
  expect hold_at_b(:timetable, 0, 5000)
    is Outcome { holds: 1, held: 30_000, extra_aboard: 80_000, .. }
}

test "the gap rules hold the bus behind a late one" {
  // Bus 8 is 45 s late, so bus 9 follows it by 55 s. That's the last bus of the rush.
  expect hold_at_b(:gap_60, 8, 105_000).held == 5000
  expect hold_at_b(:gap_80, 8, 105_000).held == 25_000
  expect hold_at_b(:gap_100, 8, 105_000).longest_hold == 30_000
}

test "the midway rule can't see a delay that hasn't been reported" {
  line = Line.of(corridor_of(three_stations), round_service)
  var simulator = with_crowds(line, [])

  // Bus 4 is ready at B at 590 s, which is 20 s early. Bus 5 hasn't left the depot by then.
  simulator.batch.legs[0][4].drive = [40_000; lanes]
  simulator.batch.legs[0][5].drive = [each(i32(0), 60_000, 900_000); lanes]
  _ = simulator.run(Plan { rule: :midway, stations: [1] })
  expect simulator.departures[2][4].time[0] == 610_000
}

fn random_plan(edit rng: random.Rng, line: Line) -> Plan {
  var stations = List<Size>()
  for at in 0..line.stops.size {
    if rng.chance(0.5) { stations.push(at) }
  }

  Plan { rule: Rule.all[rng.below(Rule.all.size)], stations }
}

test "every lane matches the model that follows each rider" (seed: u32) {
  var rng = random.new(seed)
  line = random_line(edit rng)
  var simulator = Simulator.new(line, seed, 0)
  for _ in 0..3 {
    plan = random_plan(edit rng, line)
    outcomes = simulator.run(plan)

    // The model gets extra buses, which mustn't matter.
    batch = Batch.draw(line, seed, 0, simulator.batch.buses + 2)
    for lane, outcome in outcomes {
      expect outcome == model.plain_morning(line, batch, lane, plan)
    }
  }
}

test "a run doesn't depend on the one before it" (seed: u32) {
  var rng = random.new(seed)
  line = random_line(edit rng)
  var reused = Simulator.new(line, seed, 0), plan = random_plan(edit rng, line)
  for _ in 0..6 {
    var fresh = Simulator.new(line, seed, 0)
    expect reused.run(plan) == fresh.run(plan)

    // Change one station, as the search does, or else just the rule.
    station = rng.below(line.stops.size + 1)
    if station == line.stops.size {
      plan.rule = rng.choice(Rule.all)
    } else if plan.stations.has(station) {
      plan.stations.retain(each => each != station)
    } else {
      plan.stations.push(station)
    }
  }
}

test "no plan loses a rider, overfills a bus or holds one too long" (seed: u32) {
  var rng = random.new(seed)
  line = random_line(edit rng)
  var simulator = Simulator.new(line, seed, 0)
  for lane, outcome in simulator.run(random_plan(edit rng, line)) {
    expect outcome.riders == simulator.batch.arrivals.sum(at => Int(at.riders[lane]))
    expect outcome.longest_hold <= line.service.max_hold
    for buses in simulator.departures {
      expect buses.all(bus => bus.load[lane] <= line.service.capacity)
      expect buses.map(bus => bus.time[lane]).is_sorted()
    }
  }
}

test "with evenly spaced buses, riders wait half a headway" {
  line =
    Line.of(corridor_of("A,1,60,0,900,0\nB,1,60,0,0,100"), Service { ..round_service, boarding: 0 })
  var simulator = Simulator.new(line, 1, 0)
  outcomes = simulator.run(no_holding)
  wait = outcomes.sum(outcome => outcome.waiting) / outcomes.sum(outcome => outcome.riders)
  expect (wait - 50_000).abs() < 1400  // That's three standard errors, for 4,000 riders.
}
