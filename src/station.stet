// The hot loop: runs every bus through one station, on a whole batch of mornings at once.
//
// Buses never pass each other, so a bus's stop depends only on its own departure from the station
// before and on the buses ahead of it here. Each `for lane` is one vector operation.
import cpu/simd
import ./holding { Rule, leaving_time }
import ./line { Line, Share, share_bits, slot_bits }
import ./mornings { Arrivals, Lane, Leg, Riders, Rounding, arrived_by, lanes }
import ./service { Load, Time, day }

// A bus as it pulls out of a station or the depot.
pub data Departure { time: [Time; lanes] = [0; lanes], load: [Load; lanes] = [0; lanes] }

// What happened at one station. Sums of times are in rider-milliseconds.
pub data Tally {
  boarded: [Riders; lanes] = [0; lanes],
  delivered: [i32; lanes] = [0; lanes],
  left_behind: [Riders; lanes] = [0; lanes],     // Riders who saw at least one full bus leave.
  boarding_time_sum: [Int; lanes] = [0; lanes],  // The sum of the times at which riders left.
  extra_aboard: [Int; lanes] = [0; lanes],       // Time on a bus that's standing or stuck in line.
  last_delivery: [Time; lanes] = [0; lanes],
  holds: [i32; lanes] = [0; lanes],
  held: [Time; lanes] = [0; lanes],  // The holds' total length.
  longest_hold: [Time; lanes] = [0; lanes],
  fullest: [Load; lanes] = [0; lanes],
}

// Time stops at the end of the day. The caller fails if a rider was still traveling then.
inline fn within_day(time: i32) -> Time {
  require time >= 0

  min(time, day)
}

inline fn alighters(load: Load, share: Share, rounding: Rounding) -> Load {
  (load * share + rounding) >> share_bits
}

// Riders board in the order that they came. A bus ahead that's still at the platform may already
// count on riders who have yet to come, so `boarded` can be above `arrived`.
inline fn boarders(arrived: Riders, boarded: Riders, room: Load) -> Load {
  min(max(arrived - boarded, 0), room)
}

inline fn arrived_at(arrivals: Arrivals, lane: Lane, opens: Time, rush: Time, now: Time) -> Riders {
  require (rush >> slot_bits) < arrivals.slots.size

  elapsed = min(max(now - opens, 0), rush)
  arrived_by(arrivals.slots[Int(elapsed >> slot_bits)][lane], elapsed)
}

// Returns how late a bus was at the last station that it has left by `now`. `upstream` has its
// later departures too, but a dispatcher couldn't know those yet.
inline fn known_lateness(
  line: Line,
  upstream: [List<Departure>],
  bus: Size,
  now: [Time; lanes],
) -> [i32; lanes] {
  offset = line.service.dispatch_time(bus) - line.service.headway
  var lateness = [i32(0); lanes], is_known = [i32(0); lanes]
  for row in reverse 1..upstream.size {
    planned = line.stops[row - 1].planned + offset
    left = upstream[row][bus].time
    var all_known: i32 = 1
    for lane in 0..lanes {
      has_left = if left[lane] <= now[lane] { i32(1) } else { 0 }
      lateness[lane] = if has_left > is_known[lane] { left[lane] - planned } else { lateness[lane] }
      is_known[lane] |= has_left
      all_known &= is_known[lane]
    }

    if all_known == 1 { break }
  }

  lateness
}

// Returns when a rule would like a bus to leave the station that follows those in `upstream`.
inline fn wanted_times(
  rule: Rule,
  line: Line,
  upstream: [List<Departure>],
  bus: Size,
  ready: [Time; lanes],
  ahead_left: [Time; lanes],
) -> [i32; lanes] {
  headway = line.service.headway
  planned = line.stops[upstream.size - 1].planned + line.service.dispatch_time(bus) - headway
  gap = i32(Int(headway) * rule.gap / 100)
  var wanted = [planned; lanes]
  match rule {
    :timetable => {}
    :gap_60 | :gap_80 | :gap_100 => for lane in 0..lanes { wanted[lane] = ahead_left[lane] + gap }
    :midway => {
      var now: [Time; lanes] = [0; lanes]
      for lane in 0..lanes { now[lane] = max(ready[lane], ahead_left[lane]) }
      lateness = known_lateness(line, upstream, bus + 1, now)
      for lane in 0..lanes {
        next_leaves = planned + headway + lateness[lane]
        wanted[lane] = min((ahead_left[lane] + next_leaves) >> 1, ahead_left[lane] + gap)
      }
    }
  }

  wanted
}

// Works out the buses' departures from a station. `upstream` has those from the depot and from each
// station before it.
pub simd fn serve(
  line: Line,
  rule: Rule?,
  arrivals: Arrivals,
  legs: [Leg],
  upstream: [List<Departure>],
  edit outgoing: [Departure],
) -> Tally {
  require 1 <= upstream.size <= line.stops.size
  require upstream[upstream.size - 1].size == legs.size, outgoing.size == legs.size
  require (line.service.rush >> slot_bits) < arrivals.slots.size

  simd.enable_gathers()
  service = line.service
  stop = line.stops[upstream.size - 1]
  incoming = upstream[upstream.size - 1]
  rush_buses = service.rush_buses()
  var tally = Tally {}
  var docked: [Time; lanes] = [0; lanes], left: [Time; lanes] = [0; lanes]
  var seen: [Riders; lanes] = [0; lanes]  // The riders who had come when the last bus left.
  for bus, leg in legs {
    // The bus docks when the one ahead has, and a berth is free.
    var berth_free: [Time; lanes] = [0; lanes]
    if bus >= stop.berths { berth_free = outgoing[bus - stop.berths].time }
    var staying: [Load; lanes] = [0; lanes], room: [Load; lanes] = [0; lanes]
    var unloaded: [Time; lanes] = [0; lanes]
    for lane in 0..lanes {
      load = incoming[bus].load[lane]
      reached = within_day(incoming[bus].time[lane] + leg.drive[lane])
      docked[lane] = max(max(reached, berth_free[lane]), docked[lane])
      off = alighters(load, stop.alighting, leg.rounding[lane])
      staying[lane] = load - off
      room[lane] = service.capacity - staying[lane]
      unloaded[lane] = within_day(docked[lane] + service.doors + off * service.alighting)
      tally.delivered[lane] += off
      tally.last_delivery[lane] = if off > 0 { docked[lane] } else { tally.last_delivery[lane] }
      tally.extra_aboard[lane] += Int(load) * Int(docked[lane] - reached)
    }

    // More riders come while the first ones board, which is what makes a late bus later. Go on
    // until every lane's platform is empty or its bus is full.
    var ready = copy unloaded
    loop {
      var moved: i32 = 0
      for lane in 0..lanes {
        arrived = arrived_at(arrivals, lane, stop.opens, service.rush, ready[lane])
        on = boarders(arrived, tally.boarded[lane], room[lane])
        loaded = within_day(unloaded[lane] + on * service.boarding)
        moved |= loaded ^ ready[lane]
        ready[lane] = loaded
      }

      if moved == 0 { break }
    }

    // Only the rush's buses are held, so that the number that come after them changes nothing.
    var wanted = [i32(0); lanes]
    if rule is some(holding) and bus < rush_buses {
      wanted = wanted_times(holding, line, upstream, bus, ready, left)
    }

    // Anyone who comes while it's held or blocked steps on without delaying it.
    var leaving = Departure {}
    for lane in 0..lanes {
      free_to_go = max(ready[lane], left[lane])
      left[lane] = leaving_time(ready[lane], left[lane], wanted[lane], service.max_hold)
      hold = left[lane] - free_to_go
      tally.holds[lane] += min(hold, 1)
      tally.held[lane] += hold
      tally.longest_hold[lane] = max(tally.longest_hold[lane], hold)

      arrived = arrived_at(arrivals, lane, stop.opens, service.rush, left[lane])
      on = boarders(arrived, tally.boarded[lane], room[lane])
      leaving.time[lane] = left[lane]
      leaving.load[lane] = staying[lane] + on
      tally.fullest[lane] = max(tally.fullest[lane], leaving.load[lane])
      tally.boarded[lane] += on
      tally.left_behind[lane] += arrived - max(tally.boarded[lane], seen[lane])
      seen[lane] = arrived
      tally.boarding_time_sum[lane] += Int(on) * Int(left[lane])
      tally.extra_aboard[lane] += Int(staying[lane]) * Int(left[lane] - docked[lane])
    }

    outgoing[bus] = leaving
  }

  tally
}
