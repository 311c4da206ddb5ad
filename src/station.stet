// The hot loop: runs every bus through one station, on a batch of mornings and a group of plans.
//
// Buses never pass each other, so a bus's stop depends only on its own departure from the station
// before and on the buses ahead of it here. Each `for lane` is one vector operation. A stop is a
// long chain of those, so it's cut into short stages, and each stage is done for every plan in the
// group before the next begins. That gives the processor plenty that doesn't have to wait.
import masks
import cpu/simd
import ./boarding { Scratch, Table, Unloaded, Wanting }
import ./dispatcher { Dispatcher }
import ./holding { leaving_time }
import ./line { Line, Share, share_bits, slot_bits }
import ./mornings { Arrivals, Lane, Leg, Riders, Rounding, Slot, arrived_by, lanes }
import ./rider_time { RiderTime }
import ./service { Late, Load, Service, Span, Time, day, max_capacity }

pub const group_size = 16
pub type Member = Int where 0 <= it < group_size
pub type Members = Int where 1 <= it <= group_size

// A Load, in half the room.
type ShortLoad = u16 where it <= max_capacity

// One bus as it pulls out of a station or the depot, under each of a group's plans.
pub data Departure {
  time: [[Time; lanes]; group_size] = [[0; lanes]; group_size],
  load: [[ShortLoad; lanes]; group_size] = [[0; lanes]; group_size],
}

const no_bus = Departure {}

// Before the first bus, there's none in the way.
inline fn departure_of(buses: [Departure], number: Int) -> read Departure {
  if number >= 0 { buses[number] } else { no_bus }
}

// What has happened under one plan, at the stations so far. Sums of times are in
// rider-milliseconds.
pub data Tally {
  boarded: [Int; lanes] = [0; lanes],
  stranded: [Int; lanes] = [0; lanes],  // Riders who were still waiting when the last bus left.
  delivered: [Int; lanes] = [0; lanes],
  delivery_time_sum: [Int; lanes] = [0; lanes],  // When they got off, less their time driving.

  // The rest are only counted in full detail.
  boarding_time_sum: [Int; lanes] = [0; lanes],  // The sum of the times at which riders left.
  left_behind: [Int; lanes] = [0; lanes],        // Riders who saw at least one full bus leave.
  holds: [Int; lanes] = [0; lanes],
  held: [Int; lanes] = [0; lanes],  // The holds' total length.
  longest_hold: [Time; lanes] = [0; lanes],
  fullest: [Load; lanes] = [0; lanes],
}

// Choosing stations only takes each plan's cost. The other sums are nearly half of the work.
pub type Detail = cost_only | full

// A member of the group whose plan holds buses at this station.
pub data Holder { member: Member, dispatcher: Dispatcher }

// A station's arrivals, and the time that they cover.
data Platform { slots: [[Slot; lanes]], opens: Time, rush: Time }

// When a bus has taken all the riders that it can. Like an Unloaded, it can be past the day's end.
type Ready = i32 where 0 <= it <= 10 * day

// The station under each of a group's plans, and the bus that's stopping there.
data Stand {
  docked: [[Late; lanes]; group_size] = [[0; lanes]; group_size],
  unloaded: [[Unloaded; lanes]; group_size] = [[0; lanes]; group_size],  // When boarding starts.
  staying: [[Load; lanes]; group_size] = [[0; lanes]; group_size],

  // The riders who will have come when the platform is first empty, or enough to fill the bus.
  wanting: [[Wanting; lanes]; group_size] = [[0; lanes]; group_size],
  ready: [[Ready; lanes]; group_size] = [[0; lanes]; group_size],
  boarded: [[Riders; lanes]; group_size] = [[0; lanes]; group_size],
  seen: [[Riders; lanes]; group_size] = [[0; lanes]; group_size],  // Come, when the last bus left.

  scratch: Scratch<group_size> = Scratch.new(),

  overflowed: [u16; group_size] = [0; group_size],  // The lanes where the last bus left riders.

  // These two are moved to the tallies before they can outgrow their lanes.
  delivered: [[i32; lanes]; group_size] = [[0; lanes]; group_size],
  delivery_time: [RiderTime; group_size] = [rider_time.zero; group_size],
}

inline fn alighters(load: Load, share: Share, rounding: Rounding) -> Load {
  (load * share + rounding) >> share_bits
}

// Riders board in the order that they came. A bus ahead that's still at the platform may already
// count on riders who have yet to come, so `boarded` can be above `arrived`.
inline fn boarders(arrived: Wanting, boarded: Riders, room: i32) -> Load {
  require room <= max_capacity

  max(min(arrived - boarded, room), 0)
}

// Returns how many riders have come to the station by `now`.
inline fn Platform.arrived(self, now: [Ready; lanes]) -> [Riders; lanes] {
  require (@rush >> slot_bits) < @slots.size

  var elapsed = [Time(0); lanes], slots = [Slot(0); lanes], arrived = [Riders(0); lanes]
  for lane in 0..lanes { elapsed[lane] = min(max(now[lane] - @opens, 0), @rush) }
  for lane in 0..lanes { slots[lane] = @slots[Int(elapsed[lane] >> slot_bits)][lane] }
  for lane in 0..lanes { arrived[lane] = arrived_by(slots[lane], elapsed[lane]) }
  arrived
}

// Docks a bus once the one ahead has docked and a berth is free, and lets its riders off.
inline fn Stand.dock(
  edit self,
  member: Member,
  service: Service,
  share: Share,
  leg: Leg,
  bus: Departure,
  berth_free: [Time; lanes],
) {
  for lane in 0..lanes {
    load: Load = i32(bus.load[member][lane])
    reached = bus.time[member][lane] + leg.drive[lane]
    docked = max(max(reached, @docked[member][lane]), berth_free[lane])
    off = if docked < day { alighters(load, share, leg.rounding[lane]) } else { 0 }
    @docked[member][lane] = docked
    @unloaded[member][lane] = docked + service.doors + off * service.alighting
    @staying[member][lane] = load - off
    @delivered[member][lane] +%= off
    @delivery_time[member].add(lane, off, docked, load, leg.drive[lane])
  }
}

// Finds who wants each bus. More riders come while the first ones board, which is what makes a late
// bus later, so it goes on until no lane has changed.
inline fn Stand.count_riders(edit self, members: Members, service: Service, platform: Platform) {
  require (platform.rush >> slot_bits) < platform.slots.size

  for member in 0..members {
    for lane in 0..lanes { @ready[member][lane] = @unloaded[member][lane] }
  }

  var unsettled = (u64(1) << members) - 1
  while unsettled != 0 {
    var rest = unsettled
    while rest != 0 {
      member = Member(masks.first_set_bit(rest))
      rest = masks.clear_first_set_bit(rest)
      before = copy @ready[member]
      arrived = platform.arrived(before)
      for lane in 0..lanes {
        @wanting[member][lane] = arrived[lane]
        room = service.capacity - @staying[member][lane]
        on = boarders(arrived[lane], @boarded[member][lane], room)
        @ready[member][lane] = @unloaded[member][lane] + on * service.boarding
      }

      moved = masks.bitmask_x16(lane => @ready[member][lane] != before[lane])
      unsettled ^= u64(Int(moved == 0)) << member
    }
  }
}

// Boards those who want the bus and fit, and lets it go once the bus ahead has. Returns whether it
// may have had room for riders who came while it was blocked.
inline fn Stand.board(
  edit self,
  member: Member,
  service: Service,
  ahead_left: [Time; lanes],
  edit bus: Departure,
) -> Bool {
  claim every lane in 0..lanes {
    i32(bus.load[member][lane]) - @staying[member][lane]
        == @boarded[member][lane] - (old @boarded)[member][lane]
      and i32(bus.load[member][lane]) <= max(service.capacity, @staying[member][lane])
  }

  var load = [Load(0); lanes], ready = [Ready(0); lanes]
  overflowed = masks.bitmask_x16(lane => {
    @wanting[member][lane] - @boarded[member][lane] > service.capacity - @staying[member][lane]
  })

  for lane in 0..lanes {
    room = service.capacity - @staying[member][lane]
    on = boarders(@wanting[member][lane], @boarded[member][lane], room)
    ready[lane] = @unloaded[member][lane] + on * service.boarding
    load[lane] = @staying[member][lane] + on
    @boarded[member][lane] += on
    bus.time[member][lane] = min(max(ready[lane], ahead_left[lane]), day)
  }

  for lane in 0..lanes { bus.load[member][lane] = u16(load[lane]) }
  @ready[member] = ready

  // A blocked bus leaves with the one ahead, so it finds nobody more unless that one overflowed.
  blocked = masks.bitmask_x16(lane => ready[lane] < ahead_left[lane])
  in_doubt = blocked & @overflowed[member] & ~overflowed
  @overflowed[member] = overflowed
  in_doubt != 0
}

// Keeps a bus for as long as its rule asks and the maximum allows.
inline fn Stand.hold(
  self,
  holder: Holder,
  max_hold: Span,
  number: Size,
  ahead_left: [Time; lanes],
  edit bus: Departure,
) {
  var ready = [Time(0); lanes]
  for lane in 0..lanes { ready[lane] = min(@ready[holder.member][lane], day) }
  wanted = holder.dispatcher.wanted_times(number, ready, ahead_left)
  for lane in 0..lanes {
    bus.time[holder.member][lane] =
      leaving_time(ready[lane], ahead_left[lane], wanted[lane], max_hold)
  }
}

// Anyone who comes while a bus is held or blocked steps on without delaying it. Returns how many
// riders have come when it leaves.
inline fn Stand.board_latecomers(
  edit self,
  member: Member,
  capacity: Load,
  platform: Platform,
  edit bus: Departure,
) -> [Riders; lanes] {
  require (platform.rush >> slot_bits) < platform.slots.size

  claim every lane in 0..lanes {
    i32(bus.load[member][lane]) - i32((old bus).load[member][lane])
        == @boarded[member][lane] - (old @boarded)[member][lane]
      and i32(bus.load[member][lane]) <= max(capacity, i32((old bus).load[member][lane]))
  }

  var left = [Ready(0); lanes], load = [Load(0); lanes]
  for lane in 0..lanes { left[lane] = bus.time[member][lane] }
  arrived = platform.arrived(left)
  for lane in 0..lanes {
    aboard: Load = i32(bus.load[member][lane])
    on = boarders(arrived[lane], @boarded[member][lane], capacity - aboard)
    load[lane] = aboard + on
    @boarded[member][lane] += on
  }

  for lane in 0..lanes { bus.load[member][lane] = u16(load[lane]) }
  @overflowed[member] = masks.bitmask_x16(lane => arrived[lane] > @boarded[member][lane])
  arrived
}

// Counts what only the report needs. Nobody is counted as left behind twice.
inline fn Stand.count_details(
  edit self,
  member: Member,
  arrived: [Riders; lanes],
  ahead_left: [Time; lanes],
  bus: Departure,
  edit tally: Tally,
) {
  var on = [i32(0); lanes], missed = [i32(0); lanes], hold = [i32(0); lanes]
  left = bus.time[member]
  for lane in 0..lanes {
    load: Load = i32(bus.load[member][lane])
    on[lane] = load - @staying[member][lane]
    missed[lane] = arrived[lane] - max(@boarded[member][lane], @seen[member][lane])
    hold[lane] = left[lane] - max(min(@ready[member][lane], day), ahead_left[lane])
    tally.longest_hold[lane] = max(tally.longest_hold[lane], hold[lane])
    tally.fullest[lane] = max(tally.fullest[lane], load)
  }

  @seen[member] = arrived
  for lane in 0..lanes {
    tally.boarding_time_sum[lane] += Int(on[lane]) * Int(left[lane])
    tally.left_behind[lane] += missed[lane]
    tally.holds[lane] += min(hold[lane], 1)
    tally.held[lane] += hold[lane]
  }
}

// Takes the bus that follows the `earlier` ones through each stage of its stop.
inline fn Stand.serve_bus(
  edit self,
  line: Line,
  at: Size,
  arrivals: Arrivals,
  table: read Table?,
  leg: Leg,
  holders: [Holder],
  detail: Detail,
  earlier: [Departure],
  edit bus: Departure,
  edit tallies: [Tally],
) {
  require 1 <= tallies.size <= group_size, (line.service.rush >> slot_bits) < arrivals.slots.size

  service = line.service
  stop = line.stops[at]
  (members, number) = (tallies.size, earlier.size)
  platform = Platform { slots: arrivals.slots, opens: stop.opens, rush: service.rush }
  ahead = departure_of(earlier, number - 1)
  in_berth = departure_of(earlier, number - stop.berths)
  for member in 0..members {
    @dock(member, service, stop.alighting, leg, bus, in_berth.time[member])
  }

  if table is some(lines) {
    lines.look_up(members, @unloaded, @boarded, edit @scratch, edit @wanting)
  } else if arrivals.largest_crowd > 0 {
    @count_riders(members, service, platform)
  }

  var lingering = u64(0)  // A bit for each member whose bus may have latecomers.
  for member in 0..members {
    lingering |= u64(Int(@board(member, service, ahead.time[member], edit bus))) << member
  }

  // Only the rush's buses are held, so that the number that come after them changes nothing.
  if number * service.headway < service.rush {
    for holder in holders {
      @hold(holder, service.max_hold, number, ahead.time[holder.member], edit bus)
      lingering |= u64(1) << holder.member
    }
  }

  if detail is :full {
    for member in 0..members {
      arrived = @board_latecomers(member, service.capacity, platform, edit bus)
      @count_details(member, arrived, ahead.time[member], bus, edit tallies[member])
    }

    return
  }

  while lingering != 0 {
    _ = @board_latecomers(
      Member(masks.first_set_bit(lingering)),
      service.capacity,
      platform,
      edit bus,
    )
    lingering = masks.clear_first_set_bit(lingering)
  }
}

inline fn Stand.move_sums(edit self, member: Member, edit tally: Tally) {
  var time = [0; lanes]
  for lane in 0..lanes { time[lane] = @delivery_time[member].total(lane) }
  for lane in 0..lanes {
    tally.delivered[lane] += @delivered[member][lane]
    tally.delivery_time_sum[lane] += time[lane]
  }

  @delivered[member] = [0; lanes]
  @delivery_time[member] = rider_time.zero
}

pub spec fn are_within(buses: [Departure], capacity: Int) -> Bool {
  every bus in buses {
    every load in bus.load {
      every lane in 0..lanes { load[lane] <= capacity }
    }
  }
}

pub spec fn aboard(buses: [Departure], member: Member, lane: Lane) -> Int {
  buses.sum(bus => Int(bus.load[member][lane]))
}

// Turns the buses' departures from the station before `at` into their departures from it, and adds
// to a tally for each member of the group.
pub simd fn serve(
  line: Line,
  at: Size,
  arrivals: Arrivals,
  table: read Table?,
  legs: [Leg],
  holders: [Holder],
  detail: Detail,
  edit buses: [Departure],
  edit tallies: [Tally],
) {
  require at < line.stops.size, buses.size == legs.size, 1 <= tallies.size <= group_size
  require (line.service.rush >> slot_bits) < arrivals.slots.size

  // No bus leaves with more than its capacity, if none came with more.
  tested claim if are_within(old buses, line.service.capacity) {
    are_within(buses, line.service.capacity)
  }

  // Everyone who rode in or got on here either got off or rides on.
  tested claim every member in 0..tallies.size {
    every lane in 0..lanes {
      aboard(old buses, member, lane)
          + tallies[member].boarded[lane]
          - (old tallies)[member].boarded[lane]
        == aboard(buses, member, lane)
          + tallies[member].delivered[lane]
          - (old tallies)[member].delivered[lane]
    }
  }

  tested claim every member in 0..tallies.size {
    every lane in 0..lanes {
      tallies[member].longest_hold[lane]
        <= max((old tallies)[member].longest_hold[lane], line.service.max_hold)
    }
  }

  simd.enable_gathers()
  members = tallies.size
  var stand = Stand {}
  for number, leg in legs {
    stand.serve_bus(
      line,
      at,
      arrivals,
      table,
      leg,
      holders,
      detail,
      buses[..number],
      edit buses[number],
      edit tallies,
    )
    if (number + 1) % rider_time.max_buses == 0 or number + 1 == legs.size {
      for member in 0..members { stand.move_sums(member, edit tallies[member]) }
    }
  }

  for member, edit tally in tallies {
    for lane in 0..lanes {
      tally.boarded[lane] += stand.boarded[member][lane]
      tally.stranded[lane] += Riders(arrivals.riders[lane] - stand.boarded[member][lane])
    }
  }
}
