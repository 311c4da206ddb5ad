// A slow and obvious simulation of one morning, which follows every rider.
//
// The simulator and reference.stet both work with counts and sums of riders, so the proofs would
// miss a mistake that they share. This model gives each rider their own wait, and so checks what
// those sums mean. It shares the random draws with the real one, and none of its code. It's slow,
// so the tests only run it on short corridors.
import ./batch { Batch }
import ./holding { Plan, Rule }
import ./line { Line }
import ./service { day }
import ./simulator { Outcome }

data Rider { came: Int }
data Bus { left: Int, riders: List<Rider> = [], departures: List<Int> = [] }

// Everyone who comes to a station, in order.
fn riders_of(line: Line, batch: Batch, at: Int, lane: Int) -> Deque<Rider> {
  var riders = Deque<Rider>()
  for slot, row in batch.arrivals[at].slots {
    crowd = Int(row[lane]) % 1024
    for n in 0..crowd {
      elapsed = slot * 16_384 + ((2 * n + 1) * 8192).ceil_div(crowd)
      if elapsed <= line.service.rush {
        riders.push_back(Rider { came: line.stations[at].opens + elapsed })
      }
    }
  }

  riders
}

// Moves the first rider from the platform to the bus, if they've come and there's room.
fn board_one(edit platform: Deque<Rider>, edit bus: Bus, capacity: Int, now: Int) -> Bool {
  next = platform.first() else return false
  if next.came > now or bus.riders.size == capacity { return false }
  bus.riders.push(platform.pop_front() else panic("it has a first rider"))
  true
}

fn planned_time(line: Line, at: Int, bus: Int) -> Int {
  line.stations[at].planned + bus * Int(line.service.headway)
}

// When the dispatcher at a station would like bus n to leave, knowing only what's happened by now.
fn wanted_time(rule: Rule, line: Line, buses: [Bus], at: Int, n: Int, now: Int) -> Int {
  headway = Int(line.service.headway)
  if rule is :timetable { return planned_time(line, at, n) }
  if n == 0 { return now }

  ahead_left = buses[n - 1].left
  reports = buses[n + 1].departures.filter(time => time <= now)
  lateness = reports.last().map(time => time - planned_time(line, reports.size - 1, n + 1)) else 0
  next_leaves = planned_time(line, at, n + 1) + lateness
  match rule {
    :gap_60 => ahead_left + headway * 6 / 10
    :gap_80 => ahead_left + headway * 8 / 10
    :midway => min((ahead_left + next_leaves) / 2, ahead_left + headway)
    else => ahead_left + headway
  }
}

// Returns none if the batch's buses don't deliver everyone within the day.
pub fn plain_morning(line: Line, batch: Batch, lane: Int, plan: Plan) -> Outcome? {
  service = line.service
  rules = Map.of(plan.posts, post => (Int(post.station), post.rule))
  var outcome = Outcome {}
  var buses = List.filled_by(batch.buses, n => Bus { left: (n + 1) * Int(service.headway) })
  for at, station in line.stations {
    var platform = riders_of(line, batch, at, lane), last_docking = 0
    var full_departures = List<Int>()
    for n in 0..buses.size {
      ahead_left = if n > 0 { buses[n - 1].left } else { 0 }
      berth_free = if n >= station.berths { buses[n - station.berths].left } else { 0 }
      leg = batch.legs[at][n]
      var bus = buses[n]

      reached = bus.left + leg.drive[lane]
      docked = [reached, berth_free, last_docking].max() else 0
      if docked >= day and not bus.riders.is_empty() { return none }
      last_docking = docked
      outcome.extra_aboard += bus.riders.size * (docked - reached)

      var now = docked + service.doors
      for _ in 0..(bus.riders.size * station.alighting + leg.rounding[lane]) / 65_536 {
        _ = bus.riders.pop() else panic("only those aboard can get off")
        outcome.riders += 1
        now += service.alighting
      }

      seated = bus.riders.size
      while board_one(edit platform, edit bus, service.capacity, now) { now += service.boarding }

      ready = now
      now = max(now, ahead_left)
      if rules.get(at) is some(rule) and n * Int(service.headway) < service.rush {
        idle = (docked - reached) + (now - ready)
        wait = wanted_time(rule, line, buses, at, n, now) - now
        var hold = min(wait, service.max_hold - idle)
        if service.hold_step is some(step) {
          // The driver is told one more step while the rule wants more, and there's time for it.
          hold = 0
          while hold < wait
              and idle + hold + step <= service.max_hold
              and now + hold + step <= day {
            hold += step
          }
        }

        if hold > 0 {
          now += hold
          outcome.holds += 1
          outcome.held += hold
          outcome.longest_hold = max(outcome.longest_hold, hold)
        }
      }

      while board_one(edit platform, edit bus, service.capacity, now) {}
      bus.left = now
      bus.departures.push(now)

      outcome.fullest = max(outcome.fullest, bus.riders.size)
      outcome.extra_aboard += seated * (now - docked)
      for rider in bus.riders[seated..] {
        outcome.waiting += now - rider.came
        if full_departures.any(time => rider.came <= time < now) { outcome.left_behind += 1 }
      }

      if bus.riders.size == service.capacity { full_departures.push(now) }
      buses[n] = bus
    }

    if platform.size > 0 { return none }
  }

  if buses.all(bus => bus.riders.is_empty()) { outcome } else { none }
}
