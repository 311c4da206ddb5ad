import random
import ./model
import ./samples { corridor_of, random_line, round_service }
import ./service { Service }

// A simulator with no traffic, whose only riders are these crowds in the first station's slots.
fn with_crowds(line: Line, crowds: [Int]) -> Simulator {
  var simulator = Simulator.new(line, 1, 0), riders = 0, time_sum = 0
  edit arrivals = simulator.batch.arrivals[0]
  for at, edit slot in arrivals.slots {
    crowd = crowds.get(at) else 0
    slot = [i32(riders * 1024 + crowd); lanes]
    riders += crowd
    time_sum += crowd * (line.stops[0].opens + at * 16_384 + 8192)
  }

  arrivals.riders = [i32(riders); lanes]
  arrivals.time_sum = [time_sum; lanes]
  simulator
}

const three_stations = "A,1,60,0,0,0\nB,1,30,0,0,0\nC,1,40,0,0,100"

test "four riders, worked by hand" {
  // A opens at 70 s, and they come at 78.192 s on average. Bus 0 docks at 160 s, and leaves after
  // 10 s for its doors and 4 s of boarding. At B they stand for 10 s.
  line = Line.of(corridor_of(three_stations), round_service)
  var simulator = with_crowds(line, [4])
  expect simulator.run()[0] == Outcome { riders: 4, waiting: 4 * 95_808, extra_aboard: 4 * 10_000 }
}

test "a rider who is left behind twice counts once" {
  // Buses of 3 leave A at 173 s, 273 s and 372 s.
  line = Line.of(corridor_of(three_stations), Service { ..round_service, capacity: 3 })
  var simulator = with_crowds(line, [8])
  expect simulator.run()[0] == Outcome {
    riders: 8,
    waiting: 3 * 173_000 + 3 * 273_000 + 2 * 372_000 - 8 * 78_192,
    extra_aboard: 8 * 10_000,
    left_behind: 5,
  }
}

test "a late bus collects more riders, until the next one catches it" {
  rows = List.filled_by(12, at => "S{at},2,60,0,720,50").join("\n")
  line =
    Line.of(corridor_of("{rows}\nEnd,2,60,0,0,100"), Service { ..round_service, capacity: 200 })
  var simulator = Simulator.new(line, 1, 0)
  for edit drive in simulator.batch.legs[0][3].drive { drive += 30_000 }
  _ = simulator.run()

  gaps = simulator.departures.map(
    buses => buses[4].time.sum(t => Int(t)) - buses[3].time.sum(t => Int(t))
  )
  expect gaps[1] / lanes > 50_000
  expect gaps[12] / lanes < 5000
}

test "buses keep coming until a crowded corridor is empty" {
  line = Line.of(corridor_of("A,1,60,20,9000,0\nB,1,30,0,0,100"), round_service)
  var simulator = Simulator.new(line, 1, 0)
  for lane, outcome in simulator.run() {
    expect outcome.riders == simulator.batch.arrivals[0].riders[lane]
    expect outcome.riders > 2300 and outcome.left_behind >= outcome.riders - 50
  }
}

test "a corridor that can't be emptied in a day is a failure" {
  // The first runs out of buses, and the second's buses take too long to load.
  service =
    each(Service { ..round_service, capacity: 1 }, Service { ..round_service, boarding: 60_000 })
  line = Line.of(corridor_of("A,1,60,20,9000,0\nB,1,30,0,0,100"), service)
  var simulator = Simulator.new(line, 1, 0)
  expect simulator.run() fails NeverClears {}
}

test "every lane matches the model that follows each rider" (seed: u32) {
  var rng = random.new(seed)
  line = random_line(edit rng)
  var simulator = Simulator.new(line, seed, 0)
  outcomes = simulator.run()

  // The model gets extra buses, which mustn't matter.
  batch = Batch.draw(line, seed, 0, simulator.batch.buses + 2)
  for lane, outcome in outcomes { expect outcome == model.plain_morning(line, batch, lane) }
}
