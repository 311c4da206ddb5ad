// The plain version of station.stet, which runs one plan at a time through every station.
//
// It checks the simulator's shortcuts, since it has no groups of plans, branches or boarding table,
// and forgets no departure. Unlike reference.stet it can be run, and it's quicker than model.tests.
// So the tests use it for many rival plans, the whole trunk corridor and the end of the day.
//
// It calls the real `leaving_time`, `arrived_by` and `time_sums`, so a slip in those is left for
// model.tests to catch. Its other helpers look like the simulator's, but are copies on purpose.
import ./batch { Batch }
import ./holding { Plan, Rule, leaving_time }
import ./line { Line, Share, share_bits, slot_bits }
import ./mornings { Arrivals, Leg, Riders, Rounding, Slot, arrived_by, lanes }
import ./service { Load, Service, Time, day, max_capacity }
import ./simulator { Outcome }

// A bus as it pulls out of a station or the depot.
data Departure { time: [Time; lanes] = [0; lanes], load: [Load; lanes] = [0; lanes] }

// What happened at one station. Sums of times are in rider-milliseconds.
data Tally {
  boarded: [Riders; lanes] = [0; lanes],
  delivered: [i32; lanes] = [0; lanes],
  left_behind: [i32; lanes] = [0; lanes],        // Riders who saw a full bus leave before theirs.
  boarding_time_sum: [Int; lanes] = [0; lanes],  // The sum of the times at which riders left.
  extra_aboard: [Int; lanes] = [0; lanes],       // Time on a bus that's standing or stuck in line.
  last_delivery: [Time; lanes] = [0; lanes],
  holds: [i32; lanes] = [0; lanes],
  held: [i32; lanes] = [0; lanes],  // The holds' total length.
  longest_hold: [Time; lanes] = [0; lanes],
  fullest: [Load; lanes] = [0; lanes],
}

// A station's arrivals, and the time that they cover.
data Platform { slots: [[Slot; lanes]], opens: Time, rush: Time }

// A bus that has docked and let its riders off.
data Docking {
  queued: [Time; lanes] = [0; lanes],  // How long it was kept from its berth.
  time: [Time; lanes] = [0; lanes],
  unloaded: [Time; lanes] = [0; lanes],  // When boarding starts.
  off: [Load; lanes] = [0; lanes],
  staying: [Load; lanes] = [0; lanes],
}

// Time stops at the end of the day. The caller fails if a rider was still traveling then.
fn within_day(time: i32) -> Time {
  require time >= 0

  min(time, day)
}

fn alighters(load: Load, share: Share, rounding: Rounding) -> Load {
  (load * share + rounding) >> share_bits
}

// Riders board in the order that they came. A bus ahead that's still at the platform may already
// count on riders who have yet to come, so `boarded` can be above `arrived`.
fn boarders(arrived: Riders, boarded: Riders, room: i32) -> Load {
  require room <= max_capacity

  max(min(arrived - boarded, room), 0)
}

// Returns how many riders have come to the station by `now`.
fn Platform.arrived(self, now: [Time; lanes]) -> [Riders; lanes] {
  require (@rush >> slot_bits) < @slots.size

  var arrived: [Riders; lanes] = [0; lanes]
  for lane in 0..lanes {
    elapsed = min(max(now[lane] - @opens, 0), @rush)
    arrived[lane] = arrived_by(@slots[Int(elapsed >> slot_bits)][lane], elapsed)
  }

  arrived
}

// Returns how late a bus was at the last station that it has left by `now`. `upstream` has its
// later departures too, but a dispatcher couldn't know those yet.
fn known_lateness(
  line: Line,
  upstream: [List<Departure>],
  bus: Size,
  now: [Time; lanes],
) -> [i32; lanes] {
  offset = line.service.dispatch_time(bus) - line.service.headway
  var lateness = [i32(0); lanes], is_known = [i32(0); lanes]
  for row in reverse 1..upstream.size {
    planned = line.stations[row - 1].planned + offset
    left = upstream[row][bus].time
    var all_known: i32 = 1
    for lane in 0..lanes {
      has_left = if left[lane] <= now[lane] { i32(1) } else { 0 }
      lateness[lane] = if has_left > is_known[lane] { left[lane] - planned } else { lateness[lane] }
      is_known[lane] |= has_left
      all_known &= is_known[lane]
    }

    if all_known == 1 { break }
  }

  lateness
}

// Returns when a rule would like a bus to leave the station that follows those in `upstream`.
fn wanted_times(
  rule: Rule,
  line: Line,
  upstream: [List<Departure>],
  bus: Size,
  ready: [Time; lanes],
  ahead_left: [Time; lanes],
) -> [i32; lanes] {
  headway = line.service.headway
  planned = line.stations[upstream.size - 1].planned + line.service.dispatch_time(bus) - headway
  gap = i32(Int(headway) * rule.gap / 100)
  var wanted = [planned; lanes]
  match rule {
    :timetable => {}
    :gap_60 | :gap_80 | :gap_100 => for lane in 0..lanes { wanted[lane] = ahead_left[lane] + gap }
    :midway => {
      var now: [Time; lanes] = [0; lanes]
      for lane in 0..lanes { now[lane] = max(ready[lane], ahead_left[lane]) }
      lateness = known_lateness(line, upstream, bus + 1, now)
      for lane in 0..lanes {
        next_leaves = planned + headway + lateness[lane]
        wanted[lane] = min((ahead_left[lane] + next_leaves) >> 1, ahead_left[lane] + gap)
      }
    }
  }

  wanted
}

// Docks a bus once the one ahead has docked and a berth is free, and lets its riders off.
fn dock(
  service: Service,
  share: Share,
  incoming: Departure,
  leg: Leg,
  earliest: [Time; lanes],
) -> Docking {
  var docking = Docking {}
  for lane in 0..lanes {
    reached = within_day(incoming.time[lane] + leg.drive[lane])
    docked = max(reached, earliest[lane])
    off = alighters(incoming.load[lane], share, leg.rounding[lane])
    docking.queued[lane] = docked - reached
    docking.time[lane] = docked
    docking.off[lane] = off
    docking.staying[lane] = incoming.load[lane] - off
    docking.unloaded[lane] = within_day(docked + service.doors + off * service.alighting)
  }

  docking
}

// Returns when the bus has taken everyone that it can. More riders come while the first ones board,
// which is what makes a late bus later, so it goes on until no lane has changed.
fn ready_times(
  service: Service,
  platform: Platform,
  docking: Docking,
  boarded: [Riders; lanes],
) -> [Time; lanes] {
  require (platform.rush >> slot_bits) < platform.slots.size

  var ready = docking.unloaded
  loop {
    arrived = platform.arrived(ready)
    var moved: i32 = 0
    for lane in 0..lanes {
      on = boarders(arrived[lane], boarded[lane], service.capacity - docking.staying[lane])
      loaded = within_day(docking.unloaded[lane] + on * service.boarding)
      moved |= loaded ^ ready[lane]
      ready[lane] = loaded
    }

    if moved == 0 { return ready }
  }
}

// Returns when the bus leaves, and counts its hold.
fn Tally.release(
  edit self,
  ready: [Time; lanes],
  queued: [Time; lanes],
  ahead_left: [Time; lanes],
  wanted: [i32; lanes],
  service: Service,
) -> [Time; lanes] {
  var left: [Time; lanes] = [0; lanes]
  for lane in 0..lanes {
    free = max(ready[lane], ahead_left[lane])
    left[lane] =
      leaving_time(ready[lane], queued[lane], ahead_left[lane], wanted[lane], service.max_hold)
    if service.hold_step is some(step) {
      latest = leaving_time(ready[lane], queued[lane], ahead_left[lane], day, service.max_hold)
      rounded = free + i32(Int(left[lane] - free).round_up(step))
      left[lane] = if rounded > latest { rounded - step } else { rounded }
    }

    hold = left[lane] - free
    @holds[lane] += min(hold, 1)
    @held[lane] += hold
    @longest_hold[lane] = max(@longest_hold[lane], hold)
  }

  left
}

// Returns when the last full bus left that did so before `now`. If none did, it's 0, when nobody
// has come.
fn last_full_before(now: [Time; lanes], buses: [Departure], capacity: Load) -> [Time; lanes] {
  var times: [Time; lanes] = [0; lanes]
  for lane in 0..lanes {
    full = buses.last_where(bus => bus.load[lane] == capacity and bus.time[lane] < now[lane])
    if full is some(bus) { times[lane] = bus.time[lane] }
  }

  times
}

// Boards those who have `arrived` and fit, and returns the bus's load. `passed` is how many had
// come when a full bus last left, at an earlier time than this one.
fn Tally.count_riders(
  edit self,
  capacity: Load,
  docking: Docking,
  arrived: [Riders; lanes],
  passed: [Riders; lanes],
) -> [Load; lanes] {
  var load: [Load; lanes] = [0; lanes]
  for lane in 0..lanes {
    on = boarders(arrived[lane], @boarded[lane], capacity - docking.staying[lane])
    load[lane] = docking.staying[lane] + on
    @left_behind[lane] += (passed[lane] - @boarded[lane]).clamp(0, on)
    @boarded[lane] += on
    @delivered[lane] += docking.off[lane]
    @fullest[lane] = max(@fullest[lane], load[lane])
  }

  load
}

fn Tally.count_times(edit self, docking: Docking, left: [Time; lanes], load: [Load; lanes]) {
  for lane in 0..lanes {
    @last_delivery[lane] = if docking.off[lane] > 0 {
      docking.time[lane]
    } else {
      @last_delivery[lane]
    }
  }

  for lane in 0..lanes {
    staying = docking.staying[lane]
    @boarding_time_sum[lane] += Int(load[lane] - staying) * Int(left[lane])
    @extra_aboard[lane] += Int(staying + docking.off[lane]) * Int(docking.queued[lane])
      + Int(staying) * Int(left[lane] - docking.time[lane])
  }
}

// Works out the buses' departures from a station. `upstream` has those from the depot and from each
// station before it.
fn serve(
  line: Line,
  rule: Rule?,
  arrivals: Arrivals,
  legs: [Leg],
  upstream: [List<Departure>],
  edit outgoing: [Departure],
) -> Tally {
  require 1 <= upstream.size <= line.stations.size
  require upstream[upstream.size - 1].size == legs.size, outgoing.size == legs.size
  require (line.service.rush >> slot_bits) < arrivals.slots.size

  service = line.service
  station = line.stations[upstream.size - 1]
  incoming = upstream[upstream.size - 1]
  platform = Platform { slots: arrivals.slots, opens: station.opens, rush: service.rush }
  rush_buses = service.rush_buses()
  var tally = Tally {}
  var docked: [Time; lanes] = [0; lanes], left: [Time; lanes] = [0; lanes]
  for bus, leg in legs {
    if bus >= station.berths {
      berth_free = outgoing[bus - station.berths].time
      for lane in 0..lanes { docked[lane] = max(docked[lane], berth_free[lane]) }
    }

    docking = dock(service, station.alighting, incoming[bus], leg, docked)
    docked = copy docking.time
    ready = ready_times(service, platform, docking, tally.boarded)

    // Only the rush's buses are held, so that the number that come after them changes nothing.
    var wanted = [i32(0); lanes]
    if rule is some(holding) and bus < rush_buses {
      wanted = wanted_times(holding, line, upstream, bus, ready, left)
    }

    left = tally.release(ready, docking.queued, left, wanted, service)

    // Anyone who comes while it's held or blocked steps on without delaying it.
    arrived = platform.arrived(left)
    passed = platform.arrived(last_full_before(left, outgoing[..bus], service.capacity))
    load = tally.count_riders(service.capacity, docking, arrived, passed)
    tally.count_times(docking, left, load)

    outgoing[bus] = Departure { time: left, load }
  }

  tally
}

// Returns each lane's outcome, or none if the batch's buses don't deliver everyone within the day.
pub fn run(line: Line, batch: Batch, plan: Plan) -> List<Outcome>? {
  depot =
    List.filled_by(batch.buses, bus => Departure { time: [line.service.dispatch_time(bus); lanes] })
  var departures = List.filled(line.stations.size + 1, depot)
  var outcomes = List.filled(lanes, Outcome {})
  for at, arrivals in batch.arrivals {
    rule = plan.rule_at(at)
    tally =
      serve(line, rule, arrivals, batch.legs[at], departures[..at + 1], edit departures[at + 1])
    if tally.boarded != arrivals.riders or tally.last_delivery.has(day) { return none }
    time_sums = arrivals.time_sums(line.stations[at].opens)
    for lane, edit outcome in outcomes {
      outcome.riders += tally.delivered[lane]
      outcome.waiting += tally.boarding_time_sum[lane] - time_sums[lane]
      outcome.extra_aboard += tally.extra_aboard[lane]
      outcome.left_behind += tally.left_behind[lane]
      outcome.holds += tally.holds[lane]
      outcome.held += tally.held[lane]
      outcome.longest_hold = max(outcome.longest_hold, tally.longest_hold[lane])
      outcome.fullest = max(outcome.fullest, tally.fullest[lane])
    }
  }

  outcomes
}
