// What happens on one morning under one plan, a bus at a time and in exact arithmetic.
//
// None of this is compiled. The simulator is proved to do just what it says, so the spec's rules
// are proved here, where there are no lanes, tables or rival plans.
//
// A proof can't show that this is the morning that NOTES.md means. So tests compare the simulator
// with two more descriptions, model.tests and plain_station.tests. Don't merge any of the three
// with another or with the simulator, since one slip would then change both sides of a check.
part proofs/reference

import ./holding { Rule }
import ./line { Line, LineStation }
import ./mornings { Arrivals, Lane, Leg }
import ./service { Load, Service, Step, Time, day, max_capacity }

// A bus as it pulls out of a station or the depot.
pub data Bus { time: Time = 0, load: Load = 0 }

// When each bus left an earlier station, and when the timetable has bus 0 leave it.
pub spec data Report { planned: Int, left: List<Int> }

// What has happened so far. Sums of times are in rider-milliseconds.
pub spec data Sums {
  boarded: Int = 0,
  delivered: Int = 0,
  boarding_time_sum: Int = 0,  // The times at which riders' buses pulled out with them.
  delivery_time_sum: Int = 0,  // The times at which they got off, less all their time driving.
  extra_aboard: Int = 0,
  left_behind: Int = 0,
  holds: Int = 0,
  held: Int = 0,
  longest_hold: Int = 0,
  fullest: Int = 0,
}

pub spec fn Sums.are_in_steps(self, service: Service) -> Bool {
  step = service.hold_step else return true
  @held % step == 0 and @longest_hold % step == 0
}

// A morning, after every bus has passed some of the stations.
pub spec data Progress {
  buses: List<Bus> = [],
  reports: List<Report> = [],  // By station.
  came: Int = 0,
  stranded: Int = 0,  // Riders who were still waiting when the last bus left.
  sums: Sums = Sums {},
}

// The riders and the traffic at one station, on a batch of mornings.
pub spec data Draw { arrivals: Arrivals, legs: List<Leg> }

// The next station of a morning.
pub spec data Scene {
  service: Service,
  station: LineStation,
  draw: Draw,
  lane: Lane,
  rule: Rule?,
  past: Progress,
}

// One bus at one station. The default stands for the bus before the first, which is in nobody's
// way.
pub spec data Visit {
  aboard: Int = 0,  // The riders that it came with.
  drive: Int = 0,
  reached: Int = 0,
  docked: Int = 0,
  off: Int = 0,
  unloaded: Int = 0,
  queued: Int = 0,  // The riders who got on before it was ready.
  ready: Int = 0,
  free: Int = 0,  // When nothing but a hold could keep it any longer.
  left: Int = 0,
  on: Int = 0,       // All the riders who got on.
  boarded: Int = 0,  // Those who got on this bus or one ahead of it.
}

pub spec fn Visit.staying(self) -> Int { @aboard - @off }

pub spec fn Visit.load(self) -> Int { @aboard - @off + @on }

// For a berth, or behind a slower bus.
pub spec fn Visit.in_line(self) -> Int { @docked - @reached }

pub spec fn Visit.hold(self) -> Int { @left - @free }

// The time that its riders lose in line for a berth, standing at the platform, and being held.
pub spec fn Visit.delay(self) -> Int {
  @aboard * @in_line() + @staying() * (@free - @docked) + @staying() * @hold()
}

pub spec fn Progress.bus(self, number: Int) -> Bus { @buses.get(number) else Bus {} }

pub spec fn Report.time(self, bus: Int) -> Int { @left.get(bus) else 0 }

pub spec fn Scene.come_by(self, time: Int) -> Int {
  @draw.arrivals.come_by(@lane, time - @station.opens)
}

// Lets riders on one at a time from `now`, until the bus is full or the next hasn't come.
pub spec fn Scene.boarders(self, now: Int, boarded: Int, room: Int) -> Int {
  decreases room
  claim 0 <= result <= max(room, 0)

  if room <= 0 or @come_by(now) <= boarded { return 0 }
  1 + @boarders(now + @service.boarding, boarded + 1, room - 1)
}

// How late a bus was at the last station that it has left by `now`.
pub spec fn known_lateness(reports: [Report], headway: Int, bus: Int, now: Int) -> Int {
  last = reports.last() else return 0
  if last.time(bus) <= now { return last.time(bus) - (last.planned + bus * headway) }
  known_lateness(reports[..reports.size - 1], headway, bus, now)
}

// When a rule would like a bus to leave, if it's asked at `now`.
pub spec fn Scene.wanted(self, rule: Rule, bus: Int, ahead_left: Int, now: Int) -> Int {
  headway = Int(@service.headway)
  planned = @station.planned + bus * headway
  next_leaves = planned + headway + known_lateness(@past.reports, headway, bus + 1, now)
  match rule {
    :timetable => planned
    :gap_60 => ahead_left + headway * 60 / 100
    :gap_80 => ahead_left + headway * 80 / 100
    :gap_100 => ahead_left + headway
    :midway => min((ahead_left + next_leaves).floor_div(2), ahead_left + headway)
  }
}

// Only the rush's buses are held.
pub spec fn Scene.holds(self, bus: Int) -> Bool {
  @rule is not none and bus * @service.headway < @service.rush
}

// How long a bus is held if its rule asks for this `wait`, and it's `allowed` to stay that long.
// With a step, the wait is rounded up, and then cut to the whole steps that are allowed.
pub spec fn hold_for(wait: Int, allowed: Int, hold_step: Step?) -> Int {
  opaque

  claim 0 <= result <= max(allowed, 0)
  claim if hold_step is none { result == max(min(wait, allowed), 0) }

  step = hold_step else return max(min(wait, allowed), 0)
  max(min(wait.ceil_div(step), allowed.floor_div(step)), 0) * step
}

// Time stops at the end of the day, and nobody gets off after that.
pub spec fn Scene.visit(self, number: Int) -> Visit {
  decreases number + 1
  claim result.is_in_range()

  leg = @draw.legs.get(number) else return Visit {}
  bus = @past.bus(number)
  ahead = @visit(number - 1)
  berth_free = @visit(max(number - @station.berths, -1)).left

  (aboard, drive) = (Int(bus.load), Int(leg.drive[@lane]))
  reached = bus.time + drive
  docked = max(max(reached, ahead.docked), berth_free)
  off = if docked < day { (aboard * @station.alighting + leg.rounding[@lane]) / 65_536 } else { 0 }
  prove 0 <= aboard * @station.alighting <= aboard * 65_536
  unloaded = docked + @service.doors + off * @service.alighting

  room = @service.capacity - (aboard - off)
  queued = @boarders(unloaded, ahead.boarded, room)
  ready = unloaded + queued * @service.boarding
  free = min(max(ready, ahead.left), day)
  left = if @holds(number) and @rule is some(rule) {
    latest = min(ready + @service.max_hold - (docked - reached), day)
    wait = @wanted(rule, number, ahead.left, free) - free
    free + hold_for(wait, latest - free, @service.hold_step)
  } else {
    free
  }

  // Those who come while it's held or blocked step on without delaying it.
  on = max(min(@come_by(left) - ahead.boarded, room), queued)
  boarded = ahead.boarded + on
  Visit { aboard, drive, reached, docked, off, unloaded, queued, ready, free, left, on, boarded }
}

// Whether a full bus left once this rider had come, and their own `bus` left later than it. A
// station's riders are numbered from 0, in the order that they came.
pub spec fn Scene.is_left_behind(self, rider: Int, bus: Int) -> Bool {
  any other in 0..@draw.legs.size {
    full = @visit(other)
    full.load() >= @service.capacity
      and rider < @come_by(full.left)
      and full.left < @visit(bus).left
  }
}

// How many of those who get on this bus were left behind. A rider only gets on one.
pub spec fn Scene.left_behind(self, bus: Int) -> Int {
  claim 0 <= result <= @visit(bus).on

  first = @visit(bus - 1).boarded
  range_list(first, first + @visit(bus).on).count(rider => @is_left_behind(rider, bus))
}

// The sums once this many buses have left.
pub spec fn Scene.sums(self, buses: Int) -> Sums {
  decreases buses

  if buses <= 0 { return @past.sums }
  (sums, visit) = (@sums(buses - 1), @visit(buses - 1))
  Sums {
    boarded: sums.boarded + visit.on,
    delivered: sums.delivered + visit.off,
    boarding_time_sum: sums.boarding_time_sum + visit.on * visit.left,
    delivery_time_sum: sums.delivery_time_sum
      + visit.off * visit.docked
      - visit.aboard * visit.drive,
    extra_aboard: sums.extra_aboard + visit.delay(),
    left_behind: sums.left_behind + @left_behind(buses - 1),
    holds: sums.holds + min(visit.hold(), 1),
    held: sums.held + visit.hold(),
    longest_hold: max(sums.longest_hold, visit.hold()),
    fullest: max(sums.fullest, visit.load()),
  }
}

// The morning once every bus has left this station.
pub spec fn Scene.after(self) -> Progress {
  count = @draw.legs.size
  numbers = range_list(0, count)
  riders = @draw.arrivals.riders[@lane]
  report = Report { planned: @station.planned, left: numbers.map(number => @visit(number).left) }
  Progress {
    buses: numbers.map(number => Bus {
      time: i32(@visit(number).left),
      load: i32(@visit(number).load()),
    }),
    reports: @past.reports + [report],
    came: @past.came + riders,
    stranded: @past.stranded + riders - @visit(count - 1).boarded,
    sums: @sums(count),
  }
}

// A batch of mornings, as far as the stations that have been drawn. It has no rules in it.
pub spec data DrawnBatch { line: Line, buses: Int, draws: List<Draw> }

pub spec fn DrawnBatch.is_whole(self) -> Bool {
  @buses >= 0
    and @draws.size <= @line.stations.size
    and every draw in @draws { draw.legs.size == @buses and draw.arrivals.add_up() }
}

// One of those mornings, after as many stations as there are `rules`. Each station has its own.
pub spec fn DrawnBatch.progress(self, lane: Lane, rules: [Rule?]) -> Progress {
  decreases rules.size

  at = rules.size - 1
  if not (0 <= at < min(@draws.size, @line.stations.size)) {
    return Progress { buses: range_list(0, @buses).map(number => at_depot(@line.service, number)) }
  }

  past = @progress(lane, rules[..at])
  Scene {
    service: @line.service,
    station: @line.stations[at],
    draw: @draws[at],
    lane,
    rule: rules[at],
    past,
  }.after()
}

pub spec fn at_depot(service: Service, number: Int) -> Bus {
  Bus { time: i32(min(max(number + 1, 0) * service.headway, day)) }
}

pub spec fn Progress.aboard(self) -> Int { @buses.sum(bus => Int(bus.load)) }

// The spec's rules, after any number of stations, whichever rules hold buses there.
pub proof fn every_morning_keeps_the_rules(batch: DrawnBatch, lane: Lane, rules: [Rule?]) {
  spec service = batch.line.service
  spec morning = batch.progress(lane, rules)
  spec sums = morning.sums

  require batch.is_whole(), rules.size <= batch.draws.size
  decreases rules.size

  // Those who have come equal those waiting, aboard and delivered.
  claim morning.came == batch.draws[..rules.size].sum(draw => Int(draw.arrivals.riders[lane]))
  claim morning.came == morning.stranded + morning.aboard() + sums.delivered
  claim morning.came == morning.stranded + sums.boarded, morning.stranded >= 0

  claim morning.buses.size == batch.buses
  claim every bus in morning.buses { bus.load <= service.capacity }
  claim sums.fullest <= service.capacity, sums.longest_hold <= service.max_hold

  // With a step, the longest hold and the holds' total length are whole numbers of steps.
  claim sums.are_in_steps(service)

  // No more riders are left behind than got on, and none unless some bus was full.
  claim 0 <= sums.left_behind <= sums.boarded
  claim sums.left_behind == 0 or sums.fullest >= service.capacity

  // The simulator only adds up when riders got on and off. Once they're all off, the difference
  // is exactly the time that they lost aboard, in holds and otherwise.
  claim sums.extra_aboard
    == sums.delivery_time_sum - sums.boarding_time_sum + morning.riding_since()

  at = rules.size - 1
  if at >= 0 {
    every_morning_keeps_the_rules(batch, lane, rules[..at])
    past = batch.progress(lane, rules[..at])
    station_keeps_the_rules(Scene {
      service,
      station: batch.line.stations[at],
      draw: batch.draws[at],
      lane,
      rule: rules[at],
      past,
    })
  }
}

// The spec's rules, for one bus at one station.
pub proof fn every_visit_keeps_the_rules(scene: Scene, number: Int) {
  spec visit = scene.visit(number)
  spec ahead = scene.visit(number - 1)

  require scene.draw.arrivals.add_up(), 0 <= number < scene.draw.legs.size
  decreases number

  // Only those who are aboard get off, and only those who have come get on.
  claim visit.aboard == scene.past.bus(number).load and 0 <= visit.off <= visit.aboard
  claim visit.on >= 0 and visit.boarded == ahead.boarded + visit.on
  claim 0 <= visit.boarded <= scene.draw.arrivals.riders[scene.lane]
  claim if visit.left < day { visit.boarded <= scene.come_by(visit.left) }

  // Time stops at the end of the day, so whoever is aboard then is never delivered.
  claim if scene.past.bus(number).time == day { visit.off == 0 and visit.left == day }

  // It isn't overfilled, and it only leaves someone behind if it's full.
  claim visit.load() <= max(scene.service.capacity, visit.staying())
  claim visit.boarded >= scene.come_by(visit.left) or visit.load() >= scene.service.capacity

  // It never passes the bus ahead, and only that bus can keep it past the maximum hold.
  claim 0 <= ahead.left <= visit.free <= visit.left <= day
  claim visit.left <= visit.ready + scene.service.max_hold or visit.left == ahead.left
  claim visit.hold() <= if scene.holds(number) { Int(scene.service.max_hold) } else { 0 }

  // When a hold ends, its time in line, blocked and held adds up to no more than the maximum.
  spec blocked = max(ahead.left - visit.ready, 0)
  claim visit.hold() == 0 or visit.in_line() + blocked + visit.hold() <= scene.service.max_hold

  // So a bus that has used up the maximum goes as soon as it's ready and the bus ahead has gone.
  spec latest = visit.ready + max(scene.service.max_hold - visit.in_line(), 0)
  claim visit.left <= max(latest, ahead.left)

  if number > 0 { every_visit_keeps_the_rules(scene, number - 1) }
  room = scene.service.capacity - visit.staying()
  boarders_have_come(scene, visit.unloaded, ahead.boarded, room)
  only_more_come(scene, min(visit.ready, visit.left), visit.left)
  only_more_come(scene, ahead.left, visit.left)
}

// With a step, every hold lasts a whole number of steps.
pub proof fn every_hold_is_whole_steps(scene: Scene, number: Int, step: Step) {
  require scene.service.hold_step == step
  claim scene.visit(number).hold() % step == 0
}

// A bus is held for the fewest steps that cover its rule's wait, unless there's no time for them.
pub proof fn waits_are_rounded_up(scene: Scene, number: Int, rule: Rule, step: Step) {
  spec visit = scene.visit(number)
  spec wait = scene.wanted(rule, number, scene.visit(number - 1).left, visit.free) - visit.free

  require scene.service.hold_step == step, scene.rule == rule
  require 0 <= number < scene.draw.legs.size, scene.holds(number)

  claim if wait <= 0 { visit.hold() == 0 } else { visit.hold() < wait + step }

  // It only leaves sooner than its rule asks if one more step would pass the maximum, or the day.
  spec later = visit.left + step
  claim visit.hold() >= wait
    or visit.in_line() + (later - visit.ready) > scene.service.max_hold
    or later > day
}

// A rule only uses what a dispatcher could know when a bus is free to go. So the bus leaves at the
// same time on any other morning that has looked the same until then, whatever comes later.
pub proof fn rules_cannot_see_ahead(one: Scene, other: Scene, number: Int) {
  spec visit = one.visit(number)
  spec twin = other.visit(number)

  require one.service == other.service, one.station == other.station, one.rule == other.rule
  require 0 <= number < min(one.draw.legs.size, other.draw.legs.size)
  require visit.in_line() == twin.in_line()
  require visit.ready == twin.ready, one.visit(number - 1).left == other.visit(number - 1).left
  require agree_until(one.past.reports, other.past.reports, visit.free)

  claim visit.left == twin.left

  lateness_is_known(
    one.past.reports,
    other.past.reports,
    one.service.headway,
    number + 1,
    visit.free,
  )
}

// Whether the only departures that differ are after `now` in both.
pub spec fn agree_until(one: [Report], other: [Report], now: Int) -> Bool {
  one.size == other.size and every at in 0..one.size {
    one[at].planned == other[at].planned
      and every bus in 0..max(one[at].left.size, other[at].left.size) {
        one[at].time(bus) == other[at].time(bus)
          or min(one[at].time(bus), other[at].time(bus)) > now
      }
  }
}
