// The hot loop: runs every bus through one station, on a batch of mornings and a group of plans.
//
// Buses never pass each other, so a bus's visit depends only on its own departure from the station
// before and on the buses ahead of it here. Each `for lane` is one vector operation. A visit is a
// long chain of those, so it's cut into short stages, and each stage is done for every plan in the
// group before the next begins. That gives the processor plenty that doesn't have to wait.
//
// Each stage claims that it has done its part of a visit in reference.stet, in terms that are
// defined in proofs/station.stet. `stet doc src/station.stet --code` prints just the code.
part proofs/station

import masks
import cpu/simd
import ./boarding { Scratch, Table, Unloaded, Wanting }
import ./dispatcher { Dispatcher }
import ./holding { Rule, leaving_time, leaving_time_in_steps }
import ./line { Line, Share, LineStation, share_bits, slot_bits }
import ./mornings { Arrivals, Lane, Leg, Riders, Rounding, Slot, arrived_by, lanes }
import ./reference { Draw, Progress, Scene, Sums, Visit }
import ./rider_time { RiderTime }
import ./service { Late, Load, Service, Time, day, max_capacity }

pub const group_size = 16
pub type Member = Int where 0 <= it < group_size
pub type Members = Int where 1 <= it <= group_size

// A Load, in half the room.
type ShortLoad = u16 where it <= max_capacity

// One bus as it pulls out of a station or the depot, under each of a group's plans.
pub data Departure {
  time: [[Time; lanes]; group_size] = [[0; lanes]; group_size],
  load: [[ShortLoad; lanes]; group_size] = [[0; lanes]; group_size],
}

const no_bus = Departure {}

// Before the first bus, there's none in the way.
inline fn departure_of(buses: [Departure], number: Int) -> read Departure {
  if number >= 0 { buses[number] } else { no_bus }
}

// What has happened under one plan, at the stations so far. Sums of times are in
// rider-milliseconds.
pub data Tally {
  boarded: [Int; lanes] = [0; lanes],
  stranded: [Int; lanes] = [0; lanes],  // Riders who were still waiting when the last bus left.
  delivered: [Int; lanes] = [0; lanes],
  delivery_time_sum: [Int; lanes] = [0; lanes],  // When they got off, less their time driving.

  // The rest are only counted in full detail.
  boarding_time_sum: [Int; lanes] = [0; lanes],  // The sum of the times at which riders left.
  left_behind: [Int; lanes] = [0; lanes],        // Riders who saw a full bus leave before theirs.
  holds: [Int; lanes] = [0; lanes],
  held: [Int; lanes] = [0; lanes],  // The holds' total length.
  longest_hold: [Time; lanes] = [0; lanes],
  fullest: [Load; lanes] = [0; lanes],
}

// Choosing stations only takes each plan's cost. The other sums are nearly half of the work.
pub type Detail = cost_only | full

// A member of the group whose plan holds buses at this station.
pub data Holder { member: Member, dispatcher: Dispatcher }

// A station's arrivals, and the time that they cover.
data Platform { slots: [[Slot; lanes]], opens: Time, rush: Time }

// When a bus has taken all the riders that it can. Like an Unloaded, it can be past the day's end.
type Ready = i32 where 0 <= it <= 10 * day

// The station under each of a group's plans, and the bus that's visiting it.
data Stand {
  group: ProofOnly<Group>,
  number: ProofOnly<Int> = proof_only(0),  // The bus's.

  reached: [[Late; lanes]; group_size] = [[0; lanes]; group_size],  // Only kept for holders.
  docked: [[Late; lanes]; group_size] = [[0; lanes]; group_size],
  unloaded: [[Unloaded; lanes]; group_size] = [[0; lanes]; group_size],  // When boarding starts.
  staying: [[Load; lanes]; group_size] = [[0; lanes]; group_size],

  // The riders who will have come when the platform is first empty, or enough to fill the bus.
  wanting: [[Wanting; lanes]; group_size] = [[0; lanes]; group_size],
  ready: [[Ready; lanes]; group_size] = [[0; lanes]; group_size],
  boarded: [[Riders; lanes]; group_size] = [[0; lanes]; group_size],

  // Both are kept to count the riders left behind. A bus that leaves later than the one ahead goes
  // by `seen`, the riders who had come when that one left. But a bus that leaves in the same
  // millisecond as a rider's own doesn't count, so one that leaves with the bus ahead goes by
  // `passed`, the riders who had come at the last departure before that millisecond.
  seen: [[Riders; lanes]; group_size] = [[0; lanes]; group_size],
  passed: [[Riders; lanes]; group_size] = [[0; lanes]; group_size],

  scratch: Scratch<group_size> = Scratch.new(),

  overflowed: [u16; group_size] = [0; group_size],  // The lanes where the last bus left riders.

  // These two are moved to the tallies before they can outgrow their lanes.
  delivered: [[i32; lanes]; group_size] = [[0; lanes]; group_size],
  delivery_time: [RiderTime; group_size] = [rider_time.zero; group_size],
}

inline fn alighters(load: Load, share: Share, rounding: Rounding) -> Load {
  (load * share + rounding) >> share_bits
}

// Riders board in the order that they came. A bus ahead that's still at the platform may already
// count on riders who have yet to come, so `boarded` can be above `arrived`.
inline fn boarders(arrived: Wanting, boarded: Riders, room: i32) -> Load {
  require room <= max_capacity

  max(min(arrived - boarded, room), 0)
}

// Returns how many riders have come to the station by `now`.
inline fn Platform.arrived(self, now: [Ready; lanes]) -> [Riders; lanes] {
  require (@rush >> slot_bits) < @slots.size
  claim every lane in 0..lanes { result[lane] == @arrived_in(lane, now[lane]) }

  var elapsed = [Time(0); lanes], slots = [Slot(0); lanes], arrived = [Riders(0); lanes]
  for lane in 0..lanes { elapsed[lane] = min(max(now[lane] - @opens, 0), @rush) }
  for lane in 0..lanes { slots[lane] = @slots[Int(elapsed[lane] >> slot_bits)][lane] }
  for lane in 0..lanes { arrived[lane] = arrived_by(slots[lane], elapsed[lane]) }
  arrived
}

// Notes when each holder's bus joins the line. Doing this in `dock`, for every member, is slower.
inline fn Stand.reach(edit self, holders: [Holder], leg: Leg, bus: Departure) {
  proved require @group.draw.legs.get(@number) == leg, @group.has_holders(holders)
  proved require every member in 0..@group.rules.size { @is_waiting(member, bus) }
  claim every holder in holders { @has_reached(holder.member) }

  for holder in holders {
    var reached = [Late(0); lanes]
    for lane in 0..lanes {
      reached[lane] = bus.time[holder.member][lane] + leg.drive[lane]
    }

    @reached[holder.member] = reached
  }
}

// Docks a bus once the one ahead has docked and a berth is free, and lets its riders off.
inline fn Stand.dock(
  edit self,
  member: Member,
  service: Service,
  share: Share,
  leg: Leg,
  bus: Departure,
  berth_free: [Time; lanes],
) {
  proved require @is_waiting(member, bus), @is_cleared(member, @number % rider_time.max_buses)
  proved require service == @group.service, share == @group.station.alighting
  proved require @group.draw.legs.get(@number) == leg
  proved require @are_departures(berth_free, member, @number - @group.station.berths)
  claim @is_docked(member), @docks_only(old self, member)

  // Those who stay and those who get off add up to the load.
  claim every lane in 0..lanes {
    off = @delivered[member][lane] - (old @delivered)[member][lane]
    off >= 0 and @staying[member][lane] + off == i32(bus.load[member][lane])
  }

  for lane in 0..lanes {
    invariant every other in 0..lanes {
      if other < lane {
        @is_docked_in(member, other)
      } else {
        @docking(member, other) == (old self).docking(member, other)
      }
    }

    proof next_docking(@scene(member, lane), @number)
    load: Load = i32(bus.load[member][lane])
    reached = bus.time[member][lane] + leg.drive[lane]
    docked = max(max(reached, @docked[member][lane]), berth_free[lane])
    off = if docked < day { alighters(load, share, leg.rounding[lane]) } else { 0 }
    @docked[member][lane] = docked
    @unloaded[member][lane] = docked + service.doors + off * service.alighting
    @staying[member][lane] = load - off
    @delivered[member][lane] +%= off
    @delivery_time[member].add(lane, off, docked, load, leg.drive[lane])
  }
}

// Finds who wants each bus. More riders come while the first ones board, which is what makes a late
// bus later, so it goes on until no lane has changed.
inline fn Stand.count_riders(edit self, members: Members, service: Service, platform: Platform) {
  require (platform.rush >> slot_bits) < platform.slots.size
  proved require service == @group.service, @group.has_platform(platform)
  proved require every member in 0..members { @is_docked(member) and @is_behind(member) }
  claim every member in 0..members { @is_wanted(member) }

  for member in 0..members {
    invariant every done in 0..member { @ready[done] == @unloaded[done] }

    for lane in 0..lanes { @ready[member][lane] = @unloaded[member][lane] }
  }

  var unsettled = (u64(1) << members) - 1
  while unsettled != 0 {
    invariant @is_counting(members, unsettled)

    var rest = unsettled
    while rest != 0 {
      invariant @is_counting(members, unsettled)
      invariant every k in 0..64 {
        if has_bit(rest, k) { has_bit(unsettled, k) }
      }

      member = Member(masks.first_set_bit(rest))
      rest = masks.clear_first_set_bit(rest)
      before = copy @ready[member]
      arrived = platform.arrived(before)
      spec was = self
      for lane in 0..lanes {
        invariant @counts_only(was, member)
        invariant every done in 0..lane { @has_counted(member, done, before[done]) }

        proof one_more_count(was, platform, member, lane)
        @wanting[member][lane] = arrived[lane]
        room = service.capacity - @staying[member][lane]
        on = boarders(arrived[lane], @boarded[member][lane], room)
        @ready[member][lane] = @unloaded[member][lane] + on * service.boarding
      }

      moved = masks.bitmask_x16(lane => @ready[member][lane] != before[lane])
      proof flipping_a_bit(unsettled, member, moved == 0)
      unsettled ^= u64(Int(moved == 0)) << member
    }
  }
}

// Boards those who want the bus and fit, and lets it go once the bus ahead has. Returns whether it
// may have had room for riders who came while it was blocked.
inline fn Stand.board(
  edit self,
  member: Member,
  service: Service,
  ahead_left: [Time; lanes],
  edit bus: Departure,
) -> Bool {
  proved require service == @group.service, @are_departures(ahead_left, member, @number - 1)
  proved require @is_docked(member), @is_behind(member), @is_wanted(member)
  claim @is_loaded(member, bus), @loads_only(old self, bus, old bus, member)
  claim @group.holds(member, @number) or @is_leaving(member, bus)
  claim @group.holds(member, @number) or result or @has_left(member, bus)
  claim every lane in 0..lanes {
    i32(bus.load[member][lane]) - @staying[member][lane]
        == @boarded[member][lane] - (old @boarded)[member][lane]
      and i32(bus.load[member][lane]) <= max(service.capacity, @staying[member][lane])
  }

  var load = [Load(0); lanes], ready = [Ready(0); lanes]
  overflowed = masks.bitmask_x16(lane => {
    @wanting[member][lane] - @boarded[member][lane] > service.capacity - @staying[member][lane]
  })

  for lane in 0..lanes {
    invariant @loads_only(old self, bus, old bus, member)
    invariant every other in 0..lanes {
      visit = @visit(member, other)
      if other < lane {
        ready[other] == visit.ready
          and load[other] == visit.staying() + visit.queued
          and @boarded[member][other] == @ahead(member, other).boarded + visit.queued
          and bus.time[member][other] == visit.free
      } else {
        @boarded[member][other] == (old @boarded)[member][other]
      }
    }

    proof next_boarding(@scene(member, lane), @number)
    room = service.capacity - @staying[member][lane]
    on = boarders(@wanting[member][lane], @boarded[member][lane], room)
    ready[lane] = @unloaded[member][lane] + on * service.boarding
    load[lane] = @staying[member][lane] + on
    @boarded[member][lane] += on
    bus.time[member][lane] = min(max(ready[lane], ahead_left[lane]), day)
  }

  for lane in 0..lanes { bus.load[member][lane] = u16(load[lane]) }
  @ready[member] = ready

  // A blocked bus leaves with the one ahead, so it finds nobody more unless that one overflowed.
  blocked = masks.bitmask_x16(lane => ready[lane] < ahead_left[lane])
  in_doubt = blocked & @overflowed[member] & ~overflowed
  @overflowed[member] = overflowed
  prove every lane in 0..lanes {
    has_bit(u64(overflowed), lane) == (old self).overflows(member, lane)
      and has_bit(u64(blocked), lane) == (@visit(member, lane).ready < @ahead(member, lane).left)
  }

  prove if in_doubt == 0 and not @group.holds(member, @number) { @has_left(member, bus) } by {
    prove every lane in 0..lanes { @has_left_in(member, lane, bus) } by {
      no_doubt(blocked, (old @overflowed)[member], overflowed, lane)
      no_latecomers(old self, member, lane)
    }
  }

  prove every lane in 0..lanes {
    @group.holds(member, @number) or @visit(member, lane).hold() == 0
  }

  in_doubt != 0
}

// Keeps a bus for as long as its rule asks and the maximum allows, in whole steps if it has to.
inline fn Stand.hold(
  self,
  holder: Holder,
  service: Service,
  number: Size,
  ahead_left: [Time; lanes],
  edit bus: Departure,
) {
  proved require service == @group.service, number == @number
  proved require @are_departures(ahead_left, holder.member, @number - 1)
  proved require @group.has_holder(holder), @group.holds(holder.member, number)
  proved require @has_reached(holder.member),
    @is_docked(holder.member),
    @is_loaded(holder.member, bus)
  claim @is_leaving(holder.member, bus), bus.load == old bus.load
  claim are_same_but(bus.time, old bus.time, holder.member)

  max_hold = service.max_hold
  var ready = [Time(0); lanes]
  for lane in 0..lanes { ready[lane] = min(@ready[holder.member][lane], day) }
  wanted = holder.dispatcher.wanted_times(number, ready, ahead_left)
  for lane in 0..lanes {
    invariant every done in 0..lane {
      bus.time[holder.member][done] == @visit(holder.member, done).left
    }

    proof next_hold(@scene(holder.member, lane), number, holder.dispatcher)
    in_line = @docked[holder.member][lane] - @reached[holder.member][lane]
    bus.time[holder.member][lane] = if service.hold_step is some(step) {
      leaving_time_in_steps(ready[lane], in_line, ahead_left[lane], wanted[lane], max_hold, step)
    } else {
      leaving_time(ready[lane], in_line, ahead_left[lane], wanted[lane], max_hold)
    }
  }
}

// Anyone who comes while a bus is held or blocked steps on without delaying it. Returns how many
// riders have come when it leaves.
inline fn Stand.board_latecomers(
  edit self,
  member: Member,
  capacity: Load,
  platform: Platform,
  edit bus: Departure,
) -> [Riders; lanes] {
  require (platform.rush >> slot_bits) < platform.slots.size
  proved require capacity == @group.service.capacity, @group.has_platform(platform)
  proved require @is_loaded(member, bus), @is_leaving(member, bus)
  claim @has_left(member, bus), @loads_only(old self, bus, old bus, member)
  claim @have_come(result, member)
  claim every lane in 0..lanes {
    i32(bus.load[member][lane]) - i32((old bus).load[member][lane])
        == @boarded[member][lane] - (old @boarded)[member][lane]
      and i32(bus.load[member][lane]) <= max(capacity, i32((old bus).load[member][lane]))
  }

  var left = [Ready(0); lanes], load = [Load(0); lanes]
  for lane in 0..lanes { left[lane] = bus.time[member][lane] }
  arrived = platform.arrived(left)
  prove every lane in 0..lanes { arrived[lane] == @scene(member, lane).come_by(left[lane]) } by {
    platform_is_right(@group, platform, member, lane, left[lane])
  }

  for lane in 0..lanes {
    invariant are_same_but(@boarded, old @boarded, member)
    invariant every other in 0..lanes {
      visit = @visit(member, other)
      if other < lane {
        load[other] == visit.load() and @boarded[member][other] == visit.boarded
      } else {
        @boarded[member][other] == (old @boarded)[member][other]
      }
    }

    aboard: Load = i32(bus.load[member][lane])
    on = boarders(arrived[lane], @boarded[member][lane], capacity - aboard)
    load[lane] = aboard + on
    @boarded[member][lane] += on
  }

  for lane in 0..lanes {
    // Without this, the prover's search is a long one.
    invariant are_same_but(bus.load, (old bus).load, member)
      and every done in 0..lane { i32(bus.load[member][done]) == load[done] }

    bus.load[member][lane] = u16(load[lane])
  }

  @overflowed[member] = masks.bitmask_x16(lane => arrived[lane] > @boarded[member][lane])

  // A lane is marked if anyone is still waiting.
  prove every lane in 0..lanes {
    has_bit(u64(@overflowed[member]), lane) == (arrived[lane] > @visit(member, lane).boarded)
  }

  arrived
}

// Counts what only the report needs. A rider counts as left behind when they get on, if they had
// come when an earlier bus left, since they would have taken that one if it had room.
inline fn Stand.count_details(
  edit self,
  member: Member,
  arrived: [Riders; lanes],
  ahead_left: [Time; lanes],
  bus: Departure,
  edit tally: Tally,
) {
  proved require @is_docked(member), @has_left(member, bus), @have_come(arrived, member)
  proved require @are_departures(ahead_left, member, @number - 1)
  proved require @has_details(member, tally, @number)
  proved require @group.draw.arrivals.add_up()
  claim @has_details(member, tally, @number + 1)
  claim are_same_but(@seen, old @seen, member), are_same_but(@passed, old @passed, member)

  left = bus.time[member]
  var passed = [Riders(0); lanes]
  for lane in 0..lanes {
    passed[lane] = if left[lane] > ahead_left[lane] {
      @seen[member][lane]
    } else {
      @passed[member][lane]
    }
  }

  var on = [i32(0); lanes], missed = [i32(0); lanes], hold = [i32(0); lanes]
  for lane in 0..lanes {
    invariant every other in 0..lanes {
      (scene, visit) = (@scene(member, other), @visit(member, other))
      sums = scene.sums(if other < lane { @number + 1 } else { @number })
      tally.has_peaks(other, sums)
        and (other >= lane
          or (on[other] == visit.on
            and hold[other] == visit.hold()
            and missed[other] == sums.left_behind - scene.sums(@number).left_behind))
    }

    proof next_boarding(@scene(member, lane), @number)
    proof passed_riders_are_counted(@scene(member, lane), @number)
    load: Load = i32(bus.load[member][lane])
    on[lane] = load - @staying[member][lane]
    came_since = max(@boarded[member][lane] - passed[lane], 0)
    missed[lane] = max(on[lane] - came_since, 0)
    hold[lane] = left[lane] - max(min(@ready[member][lane], day), ahead_left[lane])
    tally.longest_hold[lane] = max(tally.longest_hold[lane], hold[lane])
    tally.fullest[lane] = max(tally.fullest[lane], load)
  }

  @seen[member] = arrived
  @passed[member] = passed
  for lane in 0..lanes {
    tally.boarding_time_sum[lane] += Int(on[lane]) * Int(left[lane])
    tally.left_behind[lane] += missed[lane]
    tally.holds[lane] += min(hold[lane], 1)
    tally.held[lane] += hold[lane]
  }
}

// Returns a bit for each member whose bus may have latecomers.
inline fn Stand.board_all(
  edit self,
  members: Members,
  service: Service,
  ahead: Departure,
  edit bus: Departure,
) -> u64 {
  proved require members == @group.rules.size, service == @group.service, @is_ahead(ahead)
  proved require every member in 0..members {
    @is_docked(member) and @is_behind(member) and @is_wanted(member)
  }

  claim has_only(result, members), bus.is_same_from(old bus, members)
  claim every member in 0..members { @has_boarded(member, bus, has_bit(result, member)) }

  var lingering = u64(0)
  for member in 0..members {
    invariant every other in 0..members {
      if other < member {
        @has_boarded(other, bus, has_bit(lingering, other))
      } else {
        @is_behind(other)
      }
    }

    lingers = @board(member, service, ahead.time[member], edit bus)
    lingering |= u64(Int(lingers)) << member
  }

  lingering
}

// Holds each holder's bus, which may then have latecomers.
inline fn Stand.hold_all(
  self,
  holders: [Holder],
  service: Service,
  number: Size,
  ahead: Departure,
  edit bus: Departure,
  edit lingering: u64,
) {
  spec members = @group.rules.size
  proved require service == @group.service, number == @number, @is_ahead(ahead)
  proved require number * @group.service.headway < @group.service.rush, @group.has_holders(holders)
  proved require has_only(lingering, members),
    every holder in holders { @has_reached(holder.member) }
  proved require every member in 0..members {
    @is_docked(member) and @has_boarded(member, bus, has_bit(lingering, member))
  }

  claim @are_leaving(members, bus, lingering), bus.is_same_from(old bus, members)

  for at, holder in holders {
    invariant has_only(lingering, members), bus.is_same_from(old bus, members)
    invariant every member in 0..members { @has_boarded(member, bus, has_bit(lingering, member)) }
    invariant every done in 0..at {
      @is_leaving(holders[done].member, bus) and has_bit(lingering, holders[done].member)
    }

    @hold(holder, service, number, ahead.time[holder.member], edit bus)
    lingering |= u64(1) << holder.member
  }
}

// Looks for latecomers for every member, since the details need to know who has come.
inline fn Stand.finish_in_detail(
  edit self,
  capacity: Load,
  platform: Platform,
  ahead: Departure,
  edit bus: Departure,
  edit tallies: [Tally],
) {
  require tallies.size <= group_size, (platform.rush >> slot_bits) < platform.slots.size
  proved require tallies.size == @group.rules.size, capacity == @group.service.capacity
  proved require @group.has_platform(platform), @is_ahead(ahead)
  proved require every member in 0..tallies.size {
    @is_docked(member)
      and @is_going(member, bus, true)
      and @has_details(member, tallies[member], @number)
  }

  claim bus.is_same_from(old bus, tallies.size), have_same_totals(tallies, old tallies)
  claim every member in 0..tallies.size {
    @has_left(member, bus) and @has_details(member, tallies[member], @number + 1)
  }

  for member in 0..tallies.size {
    invariant every other in 0..tallies.size {
      @is_going(other, bus, other >= member)
        and @has_details(other, tallies[other], if other < member { @number + 1 } else { @number })
    }

    arrived = @board_latecomers(member, capacity, platform, edit bus)
    @count_details(member, arrived, ahead.time[member], bus, edit tallies[member])
  }
}

// Only looks for latecomers where there may be some.
inline fn Stand.finish_quickly(
  edit self,
  lingering: u64,
  capacity: Load,
  platform: Platform,
  edit bus: Departure,
) {
  require (platform.rush >> slot_bits) < platform.slots.size
  spec members = (old @group).rules.size
  proved require capacity == @group.service.capacity, @group.has_platform(platform)
  proved require @are_leaving(members, bus, lingering)
  claim bus.is_same_from(old bus, members)
  claim every member in 0..members { @has_left(member, bus) }

  var rest = lingering
  while rest != 0 {
    invariant @are_leaving(members, bus, rest), bus.is_same_from(old bus, members)

    _ = @board_latecomers(Member(masks.first_set_bit(rest)), capacity, platform, edit bus)
    rest = masks.clear_first_set_bit(rest)
  }
}

// Takes the bus that follows the `earlier` ones through each stage of its visit.
inline fn Stand.serve_bus(
  edit self,
  line: Line,
  at: Size,
  arrivals: Arrivals,
  table: read Table?,
  leg: Leg,
  holders: [Holder],
  detail: Detail,
  earlier: [Departure],
  edit bus: Departure,
  edit tallies: [Tally],
) {
  require 1 <= tallies.size <= group_size, (line.service.rush >> slot_bits) < arrivals.slots.size
  spec pending = old @number % rider_time.max_buses
  proved require @group.is_station(line, at, arrivals, table, holders, tallies.size)
  proved require earlier.size == @number, @group.draw.legs.get(@number) == leg
  proved require @group.have_left(earlier, tallies.size),
    @group.is_coming(bus, @number, tallies.size)
  proved require @is_between_buses(tallies, detail, pending), table is not none or @is_quiet()
  claim @number == old @number + 1, @group.has_left(bus, old @number, tallies.size)
  claim @is_between_buses(tallies, detail, pending + 1), table is not none or @is_quiet()
  claim bus.is_same_from(old bus, tallies.size)

  service = line.service
  station = line.stations[at]
  (members, number) = (tallies.size, earlier.size)
  platform = Platform { slots: arrivals.slots, opens: station.opens, rush: service.rush }
  ahead = departure_of(earlier, number - 1)
  in_berth = departure_of(earlier, number - station.berths)
  @reach(holders, leg, bus)
  for member in 0..members {
    invariant every other in 0..members {
      if other < member { @is_docked(other) } else { @is_cleared(other, pending) }
    }

    @dock(member, service, station.alighting, leg, bus, in_berth.time[member])
  }

  if table is some(lines) {
    lines.look_up(members, @unloaded, @boarded, edit @scratch, edit @wanting)
    prove every member in 0..members { @is_wanted(member) } by {
      table_is_enough(self, lines, member)
    }
  } else if arrivals.largest_crowd > 0 {
    @count_riders(members, service, platform)
  } else {
    prove every member in 0..members { @is_wanted(member) } by { nobody_wants_it(self, member) }
  }

  var lingering = @board_all(members, service, ahead, edit bus)

  // Only the rush's buses are held, so that the number that come after them changes nothing.
  if number * service.headway < service.rush {
    @hold_all(holders, service, number, ahead, edit bus, edit lingering)
  }

  prove @are_leaving(members, bus, lingering)
  if detail is :full {
    @finish_in_detail(service.capacity, platform, ahead, edit bus, edit tallies)
  } else {
    @finish_quickly(lingering, service.capacity, platform, edit bus)
  }

  prove every member in 0..members { @has_left(member, bus) and @is_docked(member) }
  @number = proof_only(@number + 1)
}

inline fn Stand.move_sums(edit self, member: Member, edit tally: Tally) {
  spec pending = (old @delivery_time)[member].buses[0]
  proved require @is_cleared(member, pending), @group.has_totals(member, tally, @number - pending)
  claim @is_cleared(member, 0),
    @group.has_totals(member, tally, @number),
    @docks_only(old self, member)

  var time = [0; lanes]
  for lane in 0..lanes { time[lane] = @delivery_time[member].total(lane) }
  for lane in 0..lanes {
    tally.delivered[lane] += @delivered[member][lane]
    tally.delivery_time_sum[lane] += time[lane]
  }

  @delivered[member] = [0; lanes]
  @delivery_time[member] = rider_time.zero
}

// Adds up who got on and who didn't, once the last bus has left.
inline fn Stand.close(self, member: Member, arrivals: Arrivals, edit tally: Tally) {
  claim every lane in 0..lanes {
    tally.boarded[lane] == (old tally).boarded[lane] + @boarded[member][lane]
      and tally.stranded[lane]
        == (old tally).stranded[lane] + arrivals.riders[lane] - @boarded[member][lane]
  }

  for lane in 0..lanes {
    tally.boarded[lane] += @boarded[member][lane]
    tally.stranded[lane] += Riders(arrivals.riders[lane] - @boarded[member][lane])
  }
}

// Turns the buses' departures from the station before `at` into their departures from it, and adds
// to a tally for each member of the group.
pub simd fn serve(
  line: Line,
  at: Size,
  arrivals: Arrivals,
  table: read Table?,
  legs: [Leg],
  holders: [Holder],
  detail: Detail,
  edit buses: [Departure],
  edit tallies: [Tally],
  group: ProofOnly<Group>,
) {
  require at < line.stations.size, buses.size == legs.size, 1 <= tallies.size <= group_size
  require (line.service.rush >> slot_bits) < arrivals.slots.size
  proved require group.is_station(line, at, arrivals, table, holders, tallies.size),
    group.draw.legs == legs
  proved require group.is_before(buses, tallies, detail)

  // Each member does just what the reference does, whatever the others do, and in either detail.
  // So the rules that reference.stet proves of riders, loads and holds are true here too.
  claim group.is_after(buses, tallies, detail)

  // No bus leaves with more than its capacity, if none came with more. The Simulator's own claim
  // needs this, since the one above says nothing of the places in a Departure that no member uses.
  claim if are_within(old buses, line.service.capacity) { are_within(buses, line.service.capacity) }

  simd.enable_gathers()
  members = tallies.size
  var stand = Stand { group }
  proof starting_out(stand, buses, tallies, detail)
  for number, leg in legs {
    spec pending = if number == legs.size { 0 } else { number % rider_time.max_buses }

    invariant stand.number == number, stand.is_between_buses(tallies, detail, pending)

    // The earlier buses have left as they do in the reference, and the rest are untouched.
    invariant group.have_left(buses[..number], members)
    invariant every later in number..buses.size { buses[later] == (old buses)[later] }

    stand.serve_bus(
      line,
      at,
      arrivals,
      table,
      leg,
      holders,
      detail,
      buses[..number],
      edit buses[number],
      edit tallies,
    )
    if (number + 1) % rider_time.max_buses == 0 or number + 1 == legs.size {
      for member in 0..members {
        invariant every other in 0..members {
          stand.is_between(
            other,
            tallies[other],
            detail,
            if other < member { 0 } else { number % rider_time.max_buses + 1 },
          )
        }

        stand.move_sums(member, edit tallies[member])
      }
    }
  }

  spec counted = tallies
  for member, edit tally in tallies {
    stand.close(member, arrivals, edit tally)
    prove stand.is_closed(member, tally, detail) by {
      closing(stand, member, counted[member], tally, detail)
    }
  }

  proof all_have_left(stand, old buses, buses, old tallies, tallies, detail)
}
