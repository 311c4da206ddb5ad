import random
import ./batch { Batch }
import ./corridor { Corridor }
import ./holding { Post, Rule, no_holding }
import ./model
import ./plain_station
import ./samples { corridor_of, plan_with, random_line, random_step, round_service }
import ./service { Service, Step, day, hour }

// A batch with no traffic, whose only riders are these crowds in the first station's slots.
fn with_crowds(line: Line, crowds: [Int]) -> Batch {
  var batch = Batch.draw(line, 1, 0, 13), riders = 0
  edit arrivals = batch.arrivals[0]
  for at, edit slot in arrivals.slots {
    crowd = crowds.get(at) else 0
    slot = [i32(riders * 1024 + crowd); lanes]
    riders += crowd
  }

  arrivals.riders = [i32(riders); lanes]
  arrivals.largest_crowd = i32(crowds.max() else 0)
  batch
}

// One plan's outcomes by lane, and its departures from the depot and then each station, by bus.
data Trace { outcomes: List<Outcome>, departures: List<List<Departure>> }

fn follow(line: Line, batch: Batch, plan: Plan) -> Trace {
  plans = [plan]
  branching = Branching.of(plans, line.stations.size)
  var simulator = Simulator.new(line, plans, branching, :full, 0)
  var departures = List<List<Departure>>()
  simulator.leave_depot(batch.buses)
  departures.push(simulator.departures)
  for at, arrivals in batch.arrivals {
    simulator.pass_station(at, arrivals, batch.legs[at])
    departures.push(simulator.departures)
  }

  expect simulator.has_delivered_everyone(0)
  Trace { outcomes: List.filled_by(lanes, lane => simulator.outcome(0, lane)), departures }
}

// Each plan's outcomes by lane, and the buses that it took to deliver everyone.
data Run { outcomes: List<List<Outcome>>, buses: Size }

fn run(line: Line, seed: Int, plans: [Plan]) -> Run {
  branching = Branching.of(plans, line.stations.size)
  var simulator = Simulator.new(line, plans, branching, :full, 1)
  simulator.run(Selection { seed, first: 0 })
  outcomes = simulator.outcomes()

  // Counting only the cost takes shortcuts, so every run in these tests checks that too.
  var quick = Simulator.new(line, plans, branching, :cost_only, simulator.spare_buses)
  quick.run(Selection { seed, first: 0 })
  expect quick.tallies.map(tally => tally.delivery_time_sum)
    == simulator.tallies.map(tally => tally.delivery_time_sum)
  expect quick.departures == simulator.departures
  Run { outcomes, buses: simulator.buses }
}

fn Simulator.outcomes(self) -> List<List<Outcome>> {
  List.filled_by(@plans.size, plan => List.filled_by(lanes, lane => @outcome(plan, lane)))
}

const three_stations = "A,1,60,0,0,0\nB,1,30,0,0,0\nC,1,40,0,0,100"

test "four riders, worked by hand" {
  // A opens at 70 s, and they come at 78.192 s on average. Bus 0 docks at 160 s, and leaves after
  // 10 s for its doors and 4 s of boarding. At B they stand for 10 s.
  line = Line.of(corridor_of(three_stations), round_service)
  expect follow(line, with_crowds(line, [4]), no_holding).outcomes[0]
    == Outcome { riders: 4, waiting: 4 * 95_808, extra_aboard: 4 * 10_000, fullest: 4 }
}

test "a rider who is left behind twice counts once" {
  // Buses of 3 leave A at 173 s, 273 s and 372 s.
  line = Line.of(corridor_of(three_stations), Service { ..round_service, capacity: 3 })
  expect follow(line, with_crowds(line, [8]), no_holding).outcomes[0] == Outcome {
    riders: 8,
    waiting: 3 * 173_000 + 3 * 273_000 + 2 * 372_000 - 8 * 78_192,
    extra_aboard: 8 * 10_000,
    left_behind: 5,
    fullest: 3,
  }
}

// A has three berths, and a bus takes 3 riders. With a drive of 60 s, bus 0 would leave it full at
// 173 s, bus 1 at 273 s, and so on.
fn left_behind_at_a(crowds: [Int], drives: [i32]) -> Int {
  line =
    Line.of(corridor_of("A,3,60,0,0,0\nB,1,30,0,0,100"), Service { ..round_service, capacity: 3 })
  var batch = with_crowds(line, crowds)
  for bus, drive in drives { batch.legs[0][bus].drive = [drive; lanes] }
  follow(line, batch, no_holding).outcomes[0].left_behind
}

test "a rider isn't left behind by a bus that leaves in the same millisecond as their own" {
  expect left_behind_at_a([6], [160_000, 60_000]) == 0
  expect left_behind_at_a([6], [160_000, 60_001]) == 3
  expect left_behind_at_a([8], [160_000, 60_000]) == 2
  expect left_behind_at_a([8], [260_000, 160_000, 60_000]) == 0
}

test "a rider who missed an earlier bus counts, whichever of three they then take" {
  // Bus 0 leaves 7 riders at 173 s, and 2 more come after that. Buses 1 to 3 all leave at 473 s.
  expect left_behind_at_a([10, 0, 0, 0, 0, 0, 0, 2], [60_000, 260_000, 160_000, 60_000]) == 7
}

test "a rider is left behind by a full bus that leaves just as they come, and no sooner" {
  // The fourth rider comes at 176.496 s.
  expect left_behind_at_a([3, 0, 0, 0, 0, 0, 1], [63_496]) == 1
  expect left_behind_at_a([3, 0, 0, 0, 0, 0, 1], [63_495]) == 0
}

test "a late bus collects more riders, until the next one catches it" {
  rows = List.filled_by(12, at => "S{at},2,60,0,720,50").join("\n")
  line =
    Line.of(corridor_of("{rows}\nEnd,2,60,0,0,100"), Service { ..round_service, capacity: 200 })
  var batch = Batch.draw(line, 1, 0, 13)
  for edit drive in batch.legs[0][3].drive { drive += 30_000 }

  gaps = follow(line, batch, no_holding).departures
    .map(buses => buses[4].time[0].sum(t => Int(t)) - buses[3].time[0].sum(t => Int(t)))
  expect gaps[1] / lanes > 50_000
  expect gaps[12] / lanes < 5000
}

test "buses keep coming until a crowded corridor is empty" {
  line = Line.of(corridor_of("A,1,60,20,9000,0\nB,1,30,0,0,100"), round_service)
  for lane, outcome in run(line, 1, [no_holding]).outcomes[0] {
    expect outcome.riders == Batch.draw(line, 1, 0, 1).arrivals[0].riders[lane]
    expect outcome.riders > 2300 and outcome.left_behind >= outcome.riders - 50
  }
}

test "a corridor that can't be emptied in a day is a failure" {
  // The first runs out of buses, and the second's buses take too long to load.
  service =
    each(Service { ..round_service, capacity: 1 }, Service { ..round_service, boarding: 60_000 })
  line = Line.of(corridor_of("A,1,60,20,9000,0\nB,1,30,0,0,100"), service)
  expect run(line, 1, [no_holding]) fails NeverClears {}
}

// Two riders, whose bus would be ready to leave B at 212 s, which is 2 s behind the timetable.
fn hold_at_b(rule: Rule, bus: Size, first_drive: i32, hold_step: Step? = none) -> Outcome {
  line = Line.of(corridor_of(three_stations), Service { ..round_service, hold_step })
  var batch = with_crowds(line, [2])
  batch.legs[0][bus].drive = [first_drive; lanes]
  follow(line, batch, Plan.of(rule, [1])).outcomes[0]
}

test "holding an early bus costs the riders aboard, up to the maximum" {
  expect hold_at_b(:timetable, 0, 60_000).holds == 0
  expect hold_at_b(:timetable, 0, 50_000)
    is Outcome { holds: 1, held: 8000, extra_aboard: 36_000, .. }
  expect hold_at_b(:timetable, 0, 5000)
    is Outcome { holds: 1, held: 30_000, extra_aboard: 80_000, .. }
}

test "the gap rules hold the bus behind a late one" {
  // Bus 8 is 45 s late, so bus 9 follows it by 55 s. That's the last bus of the rush.
  expect hold_at_b(:gap_60, 8, 105_000).held == 5000
  expect hold_at_b(:gap_80, 8, 105_000).held == 25_000
  expect hold_at_b(:gap_100, 8, 105_000).longest_hold == 30_000
}

// The rush has two buses, which may be held for 45 s, and whose doors take 20 s. Bus 0 docks at A
// at 330 s and boards its `riders`. Bus 1 has caught up with it, so the rule asks for a long hold.
fn catch_up(
  berths: Int,
  riders: Int,
  reached: i32,
  stations: List<Size>,
  hold_step: Step? = none,
) -> Trace {
  service = Service { ..round_service, rush: 200_000, doors: 20_000, max_hold: 45_000, hold_step }
  line = Line.of(corridor_of("A,{berths},60,0,0,0\nB,2,30,0,0,0\nC,2,40,0,0,100"), service)
  var batch = with_crowds(line, [riders])
  batch.legs[0][0].drive = [230_000; lanes]
  batch.legs[0][1].drive = [reached - 200_000; lanes]
  follow(line, batch, Plan.of(:gap_100, stations))
}

test "time in line and time blocked both use up the maximum, and neither is a hold" {
  // Bus 1 docks with bus 0 and is ready at 350 s. Bus 0 leaves at 360 s, or else at 370 s.
  (riders, leaves, held) = each((10, 365_000, 5000), (20, 370_000, 0))
  followed = catch_up(2, riders, 300_000, [0])
  expect followed.departures[1][1].time[0][0] == leaves
  expect followed.outcomes[0].held == held
}

test "a bus that stood in line for the maximum or longer isn't held" {
  // With one berth, bus 1 docks when bus 0 leaves at 350 s, and is ready at 370 s.
  (reached, held) =
    each((350_000, 45_000), (320_000, 15_000), (305_001, 1), (305_000, 0), (200_000, 0))
  followed = catch_up(1, 0, i32(reached), [0])
  expect followed.departures[1][1].time[0][0] == 370_000 + held
  expect followed.outcomes[0].held == held
}

test "time in line at one station doesn't shorten the hold at the next" {
  expect catch_up(1, 0, 200_000, [0, 1]).outcomes[0] is Outcome { holds: 1, held: 45_000, .. }
}

test "a rule's wait is rounded up to whole steps, and no wait stays none" {
  (wait, held) = each((12_000, 20_000), (20_000, 20_000), (1, 10_000), (0, 0), (-1, 0))
  expect hold_at_b(:timetable, 0, i32(58_000 - wait)).held == max(wait, 0)
  expect hold_at_b(:timetable, 0, i32(58_000 - wait), 10_000).held == held
}

test "rounding up never takes a hold past the maximum" {
  // The rule asks for 29 s, and the maximum is 30 s.
  (step, held) =
    each((10_000, 30_000), (10_001, 20_002), (7000, 28_000), (30_000, 30_000), (30_001, 0))
  expect hold_at_b(:timetable, 0, 29_000, Step(step)).held == held
}

test "time in line leaves a bus only the whole steps that still fit" {
  (reached, held) = each((350_000, 40_000), (325_000, 20_000), (324_999, 10_000), (314_999, 0))
  followed = catch_up(1, 0, i32(reached), [0], 10_000)
  expect followed.departures[1][1].time[0][0] == 370_000 + held
  expect followed.outcomes[0].held == held
}

test "steps are counted from when the bus ahead has left" {
  // Bus 1 is ready at 350 s and blocked until 353 s, which leaves 42 s of the maximum.
  (step, held) = each((10_000, 40_000), (14_000, 42_000), (15_000, 30_000))
  followed = catch_up(2, 3, 330_000, [0], Step(step))
  expect followed.departures[1][1].time[0][0] == 353_000 + held
  expect followed.outcomes[0].held == held
}

test "a rider who comes in the rounded part of a hold steps on without delaying it" {
  // Bus 0 is ready at A a second early, at 169 s. The rider comes at 176.496 s.
  line = Line.of(corridor_of(three_stations), Service { ..round_service, hold_step: 10_000 })
  var batch = with_crowds(line, [0, 0, 0, 0, 0, 0, 1])
  batch.legs[0][0].drive = [59_000; lanes]
  expect follow(line, batch, Plan.of(:timetable, [0])).outcomes[0]
    is Outcome { waiting: 2504, holds: 1, held: 10_000, .. }
}

test "the end of the day doesn't leave part of a step" {
  // The rush's two buses are empty, and are ready at A together, 25 s before the day ends.
  service = Service { ..round_service, rush: 200_000, hold_step: 10_000 }
  line = Line.of(corridor_of("A,2,60,0,0,0\nB,2,30,0,0,100"), service)
  var batch = with_crowds(line, [])
  batch.legs[0][0].drive = [day - 135_000; lanes]
  batch.legs[0][1].drive = [day - 235_000; lanes]
  expect follow(line, batch, Plan.of(:gap_100, [0])).outcomes[0]
    == Outcome { holds: 1, held: 20_000, longest_hold: 20_000 }
}

test "the midway rule can't see a delay that hasn't been reported" {
  line = Line.of(corridor_of(three_stations), round_service)
  var batch = with_crowds(line, [])

  // Bus 4 is ready at B at 590 s, which is 20 s early. Bus 5 hasn't left the depot by then.
  batch.legs[0][4].drive = [40_000; lanes]
  batch.legs[0][5].drive = [each(i32(0), 60_000, 900_000); lanes]
  departures = follow(line, batch, Plan.of(:midway, [1])).departures
  expect departures[2][4].time[0][0] == 610_000
}

test "the midway rule hears of a departure in that millisecond, and not before" {
  line = Line.of(corridor_of(three_stations), round_service)
  var batch = with_crowds(line, [])

  // Bus 3 leaves B at 570 s, and bus 4 is ready there at 610 s. Bus 5 leaves A a minute early, at
  // 610 s or just after. Until that's known, it's expected to leave B at 710 s.
  (drive, leaves) = each((i32(0), 610_000), (i32(1), 640_000))
  batch.legs[1][3].drive = [90_000; lanes]
  batch.legs[0][5].drive = [drive; lanes]
  departures = follow(line, batch, Plan.of(:midway, [1])).departures
  expect departures[1][5].time[0][0] == 610_000 + drive
  expect departures[2][4].time[0][0] == leaves
}

fn random_rule(edit rng: random.Rng) -> Rule { Rule.all[rng.below(Rule.all.size)] }

// Half of these plans keep to one rule, and the others draw one for each station.
fn random_plan(edit rng: random.Rng, line: Line) -> Plan {
  var rules = List<Rule?>(), rule = random_rule(edit rng)
  is_mixed = rng.chance(0.5)
  for _ in 0..line.stations.size {
    if is_mixed { rule = random_rule(edit rng) }
    rules.push(if rng.chance(0.5) { rule } else { none })
  }

  plan_with(rules)
}

test "every lane matches the model that follows each rider" (seed: u32) {
  var rng = random.new(seed)
  line = random_line(edit rng)
  plans = List.filled_by(3, _ => random_plan(edit rng, line))
  result = run(line, seed, plans)

  // The model gets extra buses, which mustn't matter.
  batch = Batch.draw(line, seed, 0, result.buses + 2)
  for at, plan in plans {
    for lane, outcome in result.outcomes[at] {
      expect outcome == model.plain_morning(line, batch, lane, plan)
    }
  }
}

fn expect_same_as_plain(line: Line, seed: Int, plans: [Plan]) {
  result = run(line, seed, plans)
  batch = Batch.draw(line, seed, 0, result.buses)
  for at, plan in plans {
    expect result.outcomes[at] == plain_station.run(line, batch, plan)
  }
}

test "a plan doesn't depend on those beside it" (seed: u32) {
  var rng = random.new(seed)
  line = random_line(edit rng)
  var plans = List<Plan>(), plan = random_plan(edit rng, line)
  for _ in 0..rng.between(1, 3 * group_size) {
    plans.push(plan)

    // Change one station, as the search does, or else just the rule.
    station = rng.below(line.stations.size + 1)
    if station == line.stations.size {
      plan = Plan.of(random_rule(edit rng), plan.stations())
    } else if plan.stations().has(station) {
      plan.posts.retain(post => post.station != station)
    } else {
      plan.posts.push(Post { station, rule: random_rule(edit rng) })
    }
  }

  expect_same_as_plain(line, seed, plans)
}

test "a run doesn't depend on the one before it" (seed: u32) {
  var rng = random.new(seed)
  line = random_line(edit rng)
  plans = List.filled_by(6, _ => random_plan(edit rng, line))
  branching = Branching.of(plans, line.stations.size)
  var reused = Simulator.new(line, plans, branching, :full, 1)
  reused.run(Selection { seed, first: 100 })
  reused.run(Selection { seed, first: 0 })
  expect reused.outcomes() == run(line, seed, plans).outcomes
}

const trunk: Str = embed "../examples/trunk.csv"

test "a whole rush on the trunk corridor matches the plain version" {
  line = Line.of(Corridor.parse(trunk), Service {
    capacity: 160,
    headway: 60_000,
    rush: 10_800_000,
    doors: 12_000,
    boarding: 800,
    alighting: 500,
    max_hold: 45_000,
    hold_step: each<Step?>(none, 10_000),
  })

  plans = Rule.all.map(rule => Plan.of(rule, [0, 18, 24, 31]))
  mixed = plan_with(List.filled_by(39, at => Rule.all.get(at % 7)))
  expect_same_as_plain(line, 1, plans + [Plan.of(:midway, [0, 18, 20]), mixed])
}

test "a rider can be delivered in the day's last millisecond, and no later" {
  // The rush's last bus leaves the depot at 12 hours, and has twelve drives of about an hour.
  service = Service { ..round_service, headway: hour, rush: 12 * hour, doors: 0, boarding: 0 }
  rows = List.filled_by(11, at => "S{at},1,3600,0,1,0").join("\n")
  in_time = Line.of(corridor_of("{rows}\nEnd,1,3599.999,0,0,100"), service)
  expect_same_as_plain(in_time, 1, [no_holding])

  too_late = Line.of(corridor_of("{rows}\nEnd,1,3600,0,0,100"), service)
  expect run(too_late, 1, [no_holding]) fails NeverClears {}
}

fn expect_same_end_of_day(seed: u32) {
  // The rush's last bus reaches the end at about 24 hours, and may or may not have riders.
  var rng = random.new(seed)
  rows = List.filled_by(10, at => "S{at},2,3600,{rng.below(100)},{rng.below(2)},30").join("\n")
  service = Service {
    ..round_service,
    headway: 3_600_000,
    rush: i32(rng.between(36_000_000, 43_200_000)),
    doors: i32(rng.between(300_000, 420_000)),
    max_hold: 200_000,
    hold_step: random_step(edit rng),
  }

  line = Line.of(corridor_of("{rows}\nEnd,1,3600,100,0,100"), service)
  plan = random_plan(edit rng, line)
  expected = plain_station.run(line, Batch.draw(line, seed, 0, 24), plan)
  if expected is some(outcomes) {
    expect run(line, seed, [plan]).outcomes[0] == outcomes
  } else {
    expect run(line, seed, [plan]) fails NeverClears {}
  }
}

test "the day ends at the same moment as in the plain version" (seed: u32) {
  expect_same_end_of_day(seed)
}

test "it does so when a hold would be rounded up past the end" {
  expect_same_end_of_day(2_962_139_969)
}

test "no plan loses a rider, overfills a bus, or holds one too long or for part of a step" (
  seed: u32,
) {
  var rng = random.new(seed)
  line = random_line(edit rng)
  plan = random_plan(edit rng, line)
  batch = Batch.draw(line, seed, 0, run(line, seed, [plan]).buses)
  followed = follow(line, batch, plan)
  for lane, outcome in followed.outcomes {
    expect outcome.riders == batch.arrivals.sum(at => Int(at.riders[lane]))
    expect outcome.longest_hold <= line.service.max_hold
    if line.service.hold_step is some(step) {
      expect outcome.held % step == 0 and outcome.longest_hold % step == 0
      expect outcome.held >= outcome.holds * step
    }

    for buses in followed.departures {
      expect buses.all(bus => i32(bus.load[0][lane]) <= line.service.capacity)
      expect buses.map(bus => bus.time[0][lane]).is_sorted()
    }
  }
}

test "with evenly spaced buses, riders wait half a headway" {
  line =
    Line.of(corridor_of("A,1,60,0,900,0\nB,1,60,0,0,100"), Service { ..round_service, boarding: 0 })
  outcomes = run(line, 1, [no_holding]).outcomes[0]
  wait = outcomes.sum(outcome => outcome.waiting) / outcomes.sum(outcome => outcome.riders)
  expect (wait - 50_000).abs() < 1400  // That's three standard errors, for 4,000 riders.
}
