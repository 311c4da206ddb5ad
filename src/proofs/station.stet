// The terms of station.stet's claims, and the lemmas that prove them. Those of `serve` come first,
// and then what each stage of a visit has done.
part of station

// A station on a batch of mornings, and each member's rule there and its progress in each lane.
pub spec data Group {
  service: Service,
  station: LineStation,
  draw: Draw,
  rules: List<Rule?>,
  pasts: List<List<Progress>>,
}

pub spec fn Group.scene(self, member: Int, lane: Lane) -> Scene {
  opaque

  claim result.service == @service, result.station == @station, result.draw == @draw
  claim result.lane == lane, result.rule == @rule(member)

  past = if 0 <= member < @pasts.size and lane < @pasts[member].size {
    @pasts[member][lane]
  } else {
    Progress {}
  }

  Scene { service: @service, station: @station, draw: @draw, lane, rule: @rule(member), past }
}

pub spec fn Group.rule(self, member: Int) -> Rule? {
  if 0 <= member < @rules.size { @rules[member] } else { none }
}

// Whether one lane of a member's buses and tally has this morning of the reference in it.
pub spec fn shows(
  buses: [Departure],
  tally: Tally,
  detail: Detail,
  member: Member,
  lane: Lane,
  morning: Progress,
) -> Bool {
  buses.size == morning.buses.size
    and (every number in 0..buses.size {
      buses[number].is_bus(member, lane, morning.buses[number])
    })
    and tally.shows(detail, lane, morning)
}

pub spec fn Tally.shows(self, detail: Detail, lane: Lane, morning: Progress) -> Bool {
  details = if detail is :full { morning.sums } else { Sums {} }
  @boarded[lane] == morning.sums.boarded
    and @stranded[lane] == morning.stranded
    and @delivered[lane] == morning.sums.delivered
    and @delivery_time_sum[lane] == morning.sums.delivery_time_sum
    and @has_counts(lane, details)
    and @has_peaks(lane, details)
}

// Whether the buses and tallies have each member's mornings in them, up to this station.
pub spec fn Group.is_before(self, buses: [Departure], tallies: [Tally], detail: Detail) -> Bool {
  tallies.size <= group_size and every member in 0..tallies.size {
    every lane in 0..lanes {
      shows(buses, tallies[member], detail, member, lane, @scene(member, lane).past)
    }
  }
}

// The same, once the reference has taken every bus through this station.
pub spec fn Group.is_after(self, buses: [Departure], tallies: [Tally], detail: Detail) -> Bool {
  tallies.size <= group_size and every member in 0..tallies.size {
    every lane in 0..lanes {
      shows(buses, tallies[member], detail, member, lane, @scene(member, lane).after())
    }
  }
}

pub spec fn are_within(buses: [Departure], capacity: Int) -> Bool {
  every bus in buses {
    every load in bus.load {
      every lane in 0..lanes { load[lane] <= capacity }
    }
  }
}

spec fn Group.holds(self, member: Int, number: Int) -> Bool {
  @rule(member) is not none and number * @service.headway < @service.rush
}

pub spec fn Group.has_holder(self, holder: Holder) -> Bool {
  @rule(holder.member) is not none
    and every lane in 0..lanes { holder.dispatcher.obeys(@scene(holder.member, lane)) }
}

pub spec fn Group.has_holders(self, holders: [Holder]) -> Bool {
  @rules.size <= group_size
    and (every holder in holders { @has_holder(holder) })
    and every member in 0..@rules.size {
      @rules[member] is none or any holder in holders { holder.member == member }
    }
}

pub spec fn Group.is_at(self, line: Line, at: Int) -> Bool {
  0 <= at < line.stations.size
    and @service == line.service
    and @station == line.stations[at]
    and every member in 0..@rules.size {
      every lane in 0..lanes {
        past = @scene(member, lane).past
        past.reports.size == at and past.is_on(line)
      }
    }
}

// Whether this is the group that the code was given.
pub spec fn Group.is_station(
  self,
  line: Line,
  at: Size,
  arrivals: Arrivals,
  table: read Table?,
  holders: [Holder],
  members: Int,
) -> Bool {
  at < line.stations.size
    and @service == line.service
    and @station == line.stations[at]
    and @draw.arrivals == arrivals
    and arrivals.cover(@service.rush)
    and (if table is some(lines) {
      lines.is_for(arrivals, @station.opens, @service.boarding)
    } else {
      true
    })
    and @rules.size == members
    and @has_holders(holders)
}

spec fn Group.is_coming(self, bus: Departure, number: Int, members: Members) -> Bool {
  every member in 0..members {
    every lane in 0..lanes {
      bus.is_bus(member, lane, @scene(member, lane).past.bus(number))
    }
  }
}

spec fn Group.has_left(self, bus: Departure, number: Int, members: Members) -> Bool {
  every member in 0..members {
    every lane in 0..lanes {
      visit = @scene(member, lane).visit(number)
      bus.time[member][lane] == visit.left and i32(bus.load[member][lane]) == visit.load()
    }
  }
}

spec fn Group.have_left(self, buses: [Departure], members: Members) -> Bool {
  every number in 0..buses.size { @has_left(buses[number], number, members) }
}

// Whether this many buses' deliveries have been moved to the tally.
spec fn Group.has_totals(self, member: Member, tally: Tally, count: Int) -> Bool {
  every lane in 0..lanes {
    scene = @scene(member, lane)
    tally.boarded[lane] == scene.past.sums.boarded
      and tally.stranded[lane] == scene.past.stranded
      and tally.delivered[lane] == scene.sums(count).delivered
      and tally.delivery_time_sum[lane] == scene.sums(count).delivery_time_sum
  }
}

spec fn have_same_totals(tallies: [Tally], earlier: [Tally]) -> Bool {
  tallies.size == earlier.size and every member in 0..tallies.size {
    (tally, was) = (tallies[member], earlier[member])
    tally.boarded == was.boarded
      and tally.stranded == was.stranded
      and tally.delivered == was.delivered
      and tally.delivery_time_sum == was.delivery_time_sum
  }
}

// Whether the places that no member uses are as they were.
spec fn Departure.is_same_from(self, earlier: Departure, members: Int) -> Bool {
  every unused in max(members, 0)..group_size { @load[unused] == earlier.load[unused] }
}

spec fn has_only(mask: u64, members: Int) -> Bool {
  every k in members..64 { not has_bit(mask, k) }
}

spec fn Group.has_platform(self, platform: Platform) -> Bool {
  @draw.arrivals.cover(@service.rush)
    and platform.slots == @draw.arrivals.slots
    and platform.opens == @station.opens
    and platform.rush == @service.rush
}

spec fn Platform.arrived_in(self, lane: Lane, now: Int) -> Int {
  elapsed = min(max(now - @opens, 0), @rush)
  at = elapsed / line.slot_length
  if at < @slots.size { arrived_by(@slots[at][lane], i32(elapsed)) } else { 0 }
}

spec fn are_same_but<T: Exact>(rows: [T], earlier: [T], member: Int) -> Bool {
  rows.size == earlier.size
    and every other in 0..rows.size { other == member or identical(rows[other], earlier[other]) }
}

spec fn Stand.scene(self, member: Int, lane: Lane) -> Scene { @group.scene(member, lane) }

spec fn Stand.visit(self, member: Int, lane: Lane) -> Visit { @scene(member, lane).visit(@number) }

spec fn Stand.ahead(self, member: Int, lane: Lane) -> Visit {
  @scene(member, lane).visit(@number - 1)
}

// Whether there is such a bus.
spec fn Stand.has_bus(self) -> Bool { 0 <= @number < @group.draw.legs.size }

spec fn Stand.are_departures(self, times: [Time; lanes], member: Member, number: Int) -> Bool {
  every lane in 0..lanes {
    times[lane] == @scene(member, lane).visit(max(number, -1)).left
  }
}

spec fn Stand.have_come(self, arrived: [Riders; lanes], member: Member) -> Bool {
  every lane in 0..lanes {
    arrived[lane] == @scene(member, lane).come_by(@visit(member, lane).left)
  }
}

spec fn Stand.has_reached(self, member: Member) -> Bool {
  every lane in 0..lanes { @reached[member][lane] == @visit(member, lane).reached }
}

// All that docking changes in one lane.
spec data Docking {
  docked: Int,
  unloaded: Int,
  staying: Int,
  delivered: Int,
  time: Int,
  buses: Int,
}

spec fn Stand.docking(self, member: Member, lane: Lane) -> Docking {
  Docking {
    docked: @docked[member][lane],
    unloaded: @unloaded[member][lane],
    staying: @staying[member][lane],
    delivered: @delivered[member][lane],
    time: @delivery_time[member].exact[lane],
    buses: @delivery_time[member].buses[lane],
  }
}

// Whether `count` buses have docked, and the last `pending` have yet to be moved to the tally.
spec fn Docking.follows(self, scene: Scene, count: Int, pending: Int) -> Bool {
  (sums, moved) = (scene.sums(count), scene.sums(count - pending))
  @docked == scene.visit(count - 1).docked
    and @buses == pending
    and 0 <= @delivered <= pending * max_capacity
    and @delivered == sums.delivered - moved.delivered
    and @time == sums.delivery_time_sum - moved.delivery_time_sum
}

// Before a bus docks.
spec fn Stand.is_cleared(self, member: Member, pending: Int) -> Bool {
  every lane in 0..lanes {
    @docking(member, lane).follows(@scene(member, lane), @number, pending)
  }
}

spec fn Stand.is_waiting(self, member: Member, bus: Departure) -> Bool {
  every lane in 0..lanes {
    bus.is_bus(member, lane, @scene(member, lane).past.bus(@number))
  }
}

pub spec fn Departure.is_bus(self, member: Member, lane: Lane, bus: reference.Bus) -> Bool {
  @time[member][lane] == bus.time and i32(@load[member][lane]) == bus.load
}

spec fn Stand.is_docked_in(self, member: Member, lane: Lane) -> Bool {
  (docking, visit) = (@docking(member, lane), @visit(member, lane))
  docking.follows(@scene(member, lane), @number + 1, @number % rider_time.max_buses + 1)
    and docking.unloaded == visit.unloaded
    and docking.staying == visit.staying()
}

spec fn Stand.is_docked(self, member: Member) -> Bool {
  @has_bus() and every lane in 0..lanes { @is_docked_in(member, lane) }
}

spec fn Stand.docks_only(self, earlier: Stand, member: Member) -> Bool {
  are_same_but(@docked, earlier.docked, member)
    and are_same_but(@unloaded, earlier.unloaded, member)
    and are_same_but(@staying, earlier.staying, member)
    and are_same_but(@delivered, earlier.delivered, member)
    and are_same_but(@delivery_time, earlier.delivery_time, member)
}

// Whether the platform is as this bus left it. Someone is only waiting if the lane is marked.
spec fn Stand.is_after(self, member: Member, lane: Lane, number: Int) -> Bool {
  scene = @scene(member, lane)
  visit = scene.visit(number)
  @boarded[member][lane] == visit.boarded
    and (has_bit(u64(@overflowed[member]), lane) or scene.come_by(visit.left) <= visit.boarded)
}

spec fn Stand.is_behind(self, member: Member) -> Bool {
  @group.draw.arrivals.add_up() and every lane in 0..lanes { @is_after(member, lane, @number - 1) }
}

spec fn room_in(scene: Scene, number: Int) -> Int {
  scene.service.capacity - scene.visit(number).staying()
}

// Whether this count of riders boards the right ones, and is above the room if any are left.
spec fn is_wanting(scene: Scene, number: Int, wanting: Int) -> Bool {
  (visit, boarded) = (scene.visit(number), scene.visit(number - 1).boarded)
  room = room_in(scene, number)
  max(min(wanting - boarded, room), 0) == visit.queued
    and (wanting - boarded > room or scene.come_by(visit.ready) <= boarded + visit.queued)
}

spec fn Stand.is_wanted(self, member: Member) -> Bool {
  every lane in 0..lanes {
    is_wanting(@scene(member, lane), @number, @wanting[member][lane])
  }
}

spec fn Stand.overflows(self, member: Member, lane: Lane) -> Bool {
  @wanting[member][lane] - @boarded[member][lane] > @group.service.capacity - @staying[member][lane]
}

// Once those who came in time have got on.
spec fn Stand.is_loaded(self, member: Member, bus: Departure) -> Bool {
  @has_bus() and every lane in 0..lanes {
    visit = @visit(member, lane)
    @ready[member][lane] == visit.ready
      and @boarded[member][lane] == @ahead(member, lane).boarded + visit.queued
      and i32(bus.load[member][lane]) == visit.staying() + visit.queued
  }
}

spec fn Stand.is_leaving(self, member: Member, bus: Departure) -> Bool {
  every lane in 0..lanes { bus.time[member][lane] == @visit(member, lane).left }
}

spec fn Stand.has_left_in(self, member: Member, lane: Lane, bus: Departure) -> Bool {
  visit = @visit(member, lane)
  @ready[member][lane] == visit.ready
    and @is_after(member, lane, @number)
    and bus.time[member][lane] == visit.left
    and i32(bus.load[member][lane]) == visit.load()
}

spec fn Stand.has_left(self, member: Member, bus: Departure) -> Bool {
  every lane in 0..lanes { @has_left_in(member, lane, bus) }
}

spec fn Stand.loads_only(
  self,
  earlier: Stand,
  bus: Departure,
  was: Departure,
  member: Member,
) -> Bool {
  are_same_but(@ready, earlier.ready, member)
    and are_same_but(@boarded, earlier.boarded, member)
    and are_same_but(@overflowed, earlier.overflowed, member)
    and are_same_but(bus.time, was.time, member)
    and are_same_but(bus.load, was.load, member)
}

spec fn Tally.has_peaks(self, lane: Lane, sums: Sums) -> Bool {
  @longest_hold[lane] == sums.longest_hold and @fullest[lane] == sums.fullest
}

spec fn Tally.has_counts(self, lane: Lane, sums: Sums) -> Bool {
  @boarding_time_sum[lane] == sums.boarding_time_sum
    and @left_behind[lane] == sums.left_behind
    and @holds[lane] == sums.holds
    and @held[lane] == sums.held
}

// The riders who had come when a bus last left at an earlier time than this one.
spec fn passed_before(scene: Scene, number: Int) -> Int {
  decreases number

  if number <= 0 { return 0 }
  ahead_left = scene.visit(number - 1).left
  if scene.visit(number).left > ahead_left {
    scene.come_by(ahead_left)
  } else {
    passed_before(scene, number - 1)
  }
}

// Whether this many buses have been counted in full detail.
spec fn Stand.has_details(self, member: Member, tally: Tally, count: Int) -> Bool {
  every lane in 0..lanes {
    scene = @scene(member, lane)
    tally.has_peaks(lane, scene.sums(count))
      and tally.has_counts(lane, scene.sums(count))
      and @seen[member][lane]
        == if count == 0 { 0 } else { scene.come_by(scene.visit(count - 1).left) }
      and @passed[member][lane] == passed_before(scene, count - 1)
  }
}

spec fn Stand.is_ahead(self, ahead: Departure) -> Bool {
  @group.rules.size <= group_size and every member in 0..@group.rules.size {
    @are_departures(ahead.time[member], member, @number - 1)
  }
}

// Whether its departure is set, and it has left unless it `lingers` for latecomers.
spec fn Stand.is_going(self, member: Member, bus: Departure, lingers: Bool) -> Bool {
  if lingers {
    @is_loaded(member, bus) and @is_leaving(member, bus)
  } else {
    @has_left(member, bus)
  }
}

spec fn Stand.has_boarded(self, member: Member, bus: Departure, lingers: Bool) -> Bool {
  @is_loaded(member, bus) and (@group.holds(member, @number) or @is_going(member, bus, lingers))
}

spec fn Stand.are_leaving(self, members: Int, bus: Departure, lingering: u64) -> Bool {
  members <= group_size
    and has_only(lingering, members)
    and every member in 0..members { @is_going(member, bus, has_bit(lingering, member)) }
}

// At a station where nobody comes, nothing ever writes `wanting`.
spec fn Stand.is_quiet(self) -> Bool {
  @group.draw.arrivals.largest_crowd > 0 or every member in 0..group_size {
    every lane in 0..lanes { @wanting[member][lane] == 0 }
  }
}

spec fn Tally.has_no_details(self) -> Bool {
  every lane in 0..lanes { @has_peaks(lane, Sums {}) and @has_counts(lane, Sums {}) }
}

spec fn Stand.is_between(self, member: Member, tally: Tally, detail: Detail, pending: Int) -> Bool {
  @is_cleared(member, pending)
    and @is_behind(member)
    and @group.has_totals(member, tally, @number - pending)
    and if detail is :full { @has_details(member, tally, @number) } else { tally.has_no_details() }
}

spec fn Stand.is_between_buses(self, tallies: [Tally], detail: Detail, pending: Int) -> Bool {
  tallies.size <= group_size
    and every member in 0..tallies.size { @is_between(member, tallies[member], detail, pending) }
}

spec fn Stand.is_closed(self, member: Member, tally: Tally, detail: Detail) -> Bool {
  every lane in 0..lanes { tally.shows(detail, lane, @scene(member, lane).after()) }
}

// The counting loop's guess at when a bus is ready only has riders in it who do get on.
spec fn is_guess(scene: Scene, number: Int, ready: Int) -> Bool {
  scene.visit(number).unloaded <= ready <= scene.visit(number).ready
}

spec fn Stand.is_counting(self, members: Members, unsettled: u64) -> Bool {
  has_only(unsettled, members) and every member in 0..members {
    (has_bit(unsettled, member) or @is_wanted(member)) and every lane in 0..lanes {
      is_guess(@scene(member, lane), @number, @ready[member][lane])
    }
  }
}

spec fn Stand.counts_only(self, earlier: Stand, member: Member) -> Bool {
  are_same_but(@ready, earlier.ready, member) and are_same_but(@wanting, earlier.wanting, member)
}

spec fn Stand.has_counted(self, member: Member, lane: Lane, before: Int) -> Bool {
  scene = @scene(member, lane)
  is_guess(scene, @number, @ready[member][lane])
    and (@ready[member][lane] != before or is_wanting(scene, @number, @wanting[member][lane]))
}

proof fn next_docking(scene: Scene, number: Int) {
  require 0 <= number < scene.draw.legs.size

  spec visit = scene.visit(number)
  spec leg = scene.draw.legs[number]
  spec berth_free = scene.visit(max(number - scene.station.berths, -1)).left
  spec before = scene.sums(number)
  spec sums = scene.sums(number + 1)
  claim visit.aboard == scene.past.bus(number).load, visit.drive == leg.drive[scene.lane]
  claim visit.reached == scene.past.bus(number).time + visit.drive
  claim visit.docked == max(max(visit.reached, scene.visit(number - 1).docked), berth_free)
  claim visit.off
    == if visit.docked < day {
      (visit.aboard * scene.station.alighting + leg.rounding[scene.lane]) / 65_536
    } else {
      0
    }

  claim visit.unloaded == visit.docked + scene.service.doors + visit.off * scene.service.alighting
  claim sums.delivered == before.delivered + visit.off
  claim sums.delivery_time_sum
    == before.delivery_time_sum + visit.off * visit.docked - visit.aboard * visit.drive
}

proof fn next_boarding(scene: Scene, number: Int) {
  require 0 <= number < scene.draw.legs.size

  spec visit = scene.visit(number)
  spec ahead = scene.visit(number - 1)
  spec room = room_in(scene, number)
  claim visit.queued == scene.boarders(visit.unloaded, ahead.boarded, room)
  claim visit.ready == visit.unloaded + visit.queued * scene.service.boarding
  claim visit.free == min(max(visit.ready, ahead.left), day)
  claim scene.holds(number) or visit.left == visit.free
  claim visit.on == max(min(scene.come_by(visit.left) - ahead.boarded, room), visit.queued)
  claim visit.boarded == ahead.boarded + visit.on
}

proof fn next_hold(scene: Scene, number: Int, dispatcher: Dispatcher) {
  require 0 <= number < scene.draw.legs.size, scene.holds(number), dispatcher.obeys(scene)

  spec visit = scene.visit(number)
  spec ahead = scene.visit(number - 1)
  spec wanted = dispatcher.wanted(number, ahead.left, visit.free, scene.lane)
  spec latest = min(visit.ready + scene.service.max_hold - visit.in_line(), day)
  claim visit.free == min(max(visit.ready, ahead.left), day)
  claim visit.hold()
    == reference.hold_for(wanted - visit.free, latest - visit.free, scene.service.hold_step)
}

// A rider who isn't on a bus ahead was left behind just if they had come before an earlier
// departure.
proof fn passed_is_left_behind(scene: Scene, number: Int, rider: Int) {
  require scene.draw.arrivals.add_up(), 0 <= number < scene.draw.legs.size
  require rider >= scene.visit(number - 1).boarded
  decreases number
  claim scene.is_left_behind(rider, number) == (rider < passed_before(scene, number))

  reference.buses_leave_in_order(scene, number)
  if number > 0 {
    ahead = scene.visit(number - 1)

    // If the bus ahead left without a rider who had come, it was full.
    reference.every_visit_keeps_the_rules(scene, number - 1)
    passed_is_left_behind(scene, number - 1, rider)
    prove every other in 0..number {
      scene.come_by(scene.visit(other).left) <= scene.come_by(ahead.left)
    } by {
      reference.buses_leave_in_order(scene, number - 1)
      reference.only_more_come(scene, scene.visit(other).left, ahead.left)
    }
  }
}

proof fn first_riders_are_counted(scene: Scene, number: Int, count: Int) {
  spec first = scene.visit(number - 1).boarded

  require scene.draw.arrivals.add_up(), 0 <= number < scene.draw.legs.size, count >= 0
  decreases count

  claim range_list(first, first + count).count(rider => scene.is_left_behind(rider, number))
    == max(min(passed_before(scene, number) - first, count), 0)

  if count > 0 {
    first_riders_are_counted(scene, number, count - 1)
    passed_is_left_behind(scene, number, first + count - 1)
  }
}

proof fn passed_riders_are_counted(scene: Scene, number: Int) {
  spec visit = scene.visit(number)

  require scene.draw.arrivals.add_up(), 0 <= number < scene.draw.legs.size

  claim scene.left_behind(number)
    == max(visit.on - max(visit.boarded - passed_before(scene, number), 0), 0)

  first_riders_are_counted(scene, number, visit.on)
}

proof fn platform_is_right(group: Group, platform: Platform, member: Int, lane: Lane, now: Int) {
  require group.has_platform(platform)
  claim platform.arrived_in(lane, now) == group.scene(member, lane).come_by(now)

  elapsed = now - platform.opens
  mornings.only_in_the_rush(group.draw.arrivals, platform.rush, lane, elapsed)
  mornings.arrived_by_is_spread(group.draw.arrivals, lane, i32(min(max(elapsed, 0), platform.rush)))
}

// Boarding goes on at least as long as each rider is there on their turn.
proof fn boarding_stops(scene: Scene, now: Int, boarded: Int, room: Int, count: Int) {
  require count >= 0, scene.come_by(now + count * scene.service.boarding) <= boarded + count
  decreases count
  claim scene.boarders(now, boarded, room) <= count

  if count > 0 {
    boarding_stops(scene, now + scene.service.boarding, boarded + 1, room - 1, count - 1)
  }
}

proof fn next_guess(scene: Scene, number: Int, guess: Int) {
  spec visit = scene.visit(number)
  spec boarded = scene.visit(number - 1).boarded
  spec on = max(min(scene.come_by(guess) - boarded, room_in(scene, number)), 0)
  spec ready = visit.unloaded + on * scene.service.boarding

  require scene.draw.arrivals.add_up(),
    0 <= number < scene.draw.legs.size,
    is_guess(scene, number, guess)

  claim is_guess(scene, number, ready)
  claim ready != guess or is_wanting(scene, number, scene.come_by(guess))

  room = room_in(scene, number)
  reference.boarders_have_come(scene, visit.unloaded, boarded, room)
  reference.only_more_come(scene, guess, visit.ready)
  if ready == guess and scene.come_by(guess) - boarded <= on {
    boarding_stops(scene, visit.unloaded, boarded, room, on)
  }
}

proof fn one_more_count(stand: Stand, platform: Platform, member: Member, lane: Lane) {
  spec scene = stand.scene(member, lane)
  spec guess = stand.ready[member][lane]
  spec wanting = platform.arrived_in(lane, guess)
  spec on = max(
    min(
      wanting - stand.boarded[member][lane],
      stand.group.service.capacity - stand.staying[member][lane],
    ),
    0,
  )
  spec ready = stand.unloaded[member][lane] + on * stand.group.service.boarding

  require stand.group.has_platform(platform), stand.is_docked(member), stand.is_behind(member)
  require is_guess(scene, stand.number, guess)

  claim is_guess(scene, stand.number, ready),
    ready != guess or is_wanting(scene, stand.number, wanting)

  platform_is_right(stand.group, platform, member, lane, guess)
  next_guess(scene, stand.number, guess)
}

proof fn flipping_a_bit(mask: u64, bit: Member, flips: Bool) {
  claim every k in 0..64 {
    has_bit(mask ^ (u64(Int(flips)) << bit), k) == (has_bit(mask, k) != (flips and k == bit))
  }
}

proof fn no_doubt(blocked: u16, before: u16, after: u16, lane: Lane) {
  require blocked & before & ~after == 0
  claim not has_bit(u64(blocked), lane)
    or not has_bit(u64(before), lane)
    or has_bit(u64(after), lane)
}

// A bus that isn't held finds nobody more, unless it's blocked by one that left riders behind.
proof fn no_latecomers(stand: Stand, member: Member, lane: Lane) {
  spec scene = stand.scene(member, lane)
  spec visit = stand.visit(member, lane)
  spec is_blocked = visit.ready < stand.ahead(member, lane).left

  require stand.is_docked(member), stand.is_behind(member), stand.is_wanted(member)
  require not stand.group.holds(member, stand.number)
  require not is_blocked
    or not has_bit(u64(stand.overflowed[member]), lane)
    or stand.overflows(member, lane)

  claim visit.on == visit.queued, visit.left == visit.free
  claim visit.boarded == stand.ahead(member, lane).boarded + visit.queued
  claim stand.overflows(member, lane) or scene.come_by(visit.left) <= visit.boarded

  next_boarding(scene, stand.number)
  if not is_blocked { reference.only_more_come(scene, visit.left, visit.ready) }
}

proof fn table_boards(scene: Scene, key: Int, count: Int, boarded: Int, room: Int) {
  spec pace = Int(scene.service.boarding)
  spec now = key + scene.station.opens + boarded * pace

  require boarding.are_in_time(scene.draw.arrivals, scene.lane, pace, key, count)
  require boarded >= 0, boarded + max(room, 0) < 1 << 23
  decreases room

  claim scene.boarders(now, boarded, room) == max(min(count - boarded, room), 0)
  claim (scene.come_by(now) > boarded) == (boarded < count)

  if room > 0 { table_boards(scene, key, count, boarded + 1, room - 1) }
}

proof fn table_is_wanting(scene: Scene, number: Int, table: Table, start: Unloaded, boarded: Int) {
  require table.is_for(scene.draw.arrivals, scene.station.opens, scene.service.boarding)
  require 0 <= number < scene.draw.legs.size, 0 <= boarded < 1 << 16
  require start == scene.visit(number).unloaded, boarded == scene.visit(number - 1).boarded
  claim is_wanting(scene, number, table.answer(scene.lane, start, boarded))

  key = start - scene.station.opens - boarded * scene.service.boarding
  count = table.answer(scene.lane, start, boarded)
  table_boards(scene, key, count, boarded, room_in(scene, number))
  table_boards(scene, key, count, boarded + scene.visit(number).queued, 0)
}

proof fn table_is_enough(stand: Stand, table: Table, member: Member) {
  spec group = stand.group

  require table.is_for(group.draw.arrivals, group.station.opens, group.service.boarding)
  require stand.is_docked(member), stand.is_behind(member)
  require every lane in 0..lanes {
    boarded = stand.boarded[member][lane]
    boarded < 1 << 16
      and stand.wanting[member][lane] == table.answer(lane, stand.unloaded[member][lane], boarded)
  }

  claim stand.is_wanted(member)

  prove every lane in 0..lanes {
    is_wanting(stand.scene(member, lane), stand.number, stand.wanting[member][lane])
  } by {
    table_is_wanting(
      stand.scene(member, lane),
      stand.number,
      table,
      stand.unloaded[member][lane],
      stand.boarded[member][lane],
    )
  }
}

proof fn nobody_wants_it(stand: Stand, member: Member) {
  spec arrivals = stand.group.draw.arrivals

  require arrivals.add_up(), arrivals.largest_crowd == 0, stand.has_bus(), stand.is_quiet()

  claim stand.is_wanted(member)

  prove every lane in 0..lanes { is_wanting(stand.scene(member, lane), stand.number, 0) } by {
    (scene, visit) = (stand.scene(member, lane), stand.visit(member, lane))
    mornings.empty_station(arrivals, lane, visit.unloaded - scene.station.opens)
  }
}

proof fn starting_out(stand: Stand, buses: [Departure], tallies: [Tally], detail: Detail) {
  spec group = stand.group

  require identical(stand, Stand { group }), group.draw.arrivals.cover(group.service.rush)
  require group.is_before(buses, tallies, detail), 1 <= tallies.size

  claim stand.is_between_buses(tallies, detail, 0), stand.is_quiet()
  claim every number in 0..buses.size { group.is_coming(buses[number], number, tallies.size) }

  prove every member in 0..tallies.size {
    every lane in 0..lanes { stand.is_after(member, lane, -1) }
  }
}

proof fn boarded_adds_up(scene: Scene, count: Int) {
  require 0 <= count <= scene.draw.legs.size
  decreases count
  claim scene.sums(count).boarded == scene.past.sums.boarded + scene.visit(count - 1).boarded

  if count > 0 { boarded_adds_up(scene, count - 1) }
}

proof fn closing(stand: Stand, member: Member, was: Tally, tally: Tally, detail: Detail) {
  spec boarded = stand.boarded[member]

  require stand.number == stand.group.draw.legs.size, stand.is_between(member, was, detail, 0)
  require tally == Tally { ..was, boarded: tally.boarded, stranded: tally.stranded }
  require every lane in 0..lanes {
    tally.boarded[lane] == was.boarded[lane] + boarded[lane]
      and tally.stranded[lane]
        == was.stranded[lane] + stand.group.draw.arrivals.riders[lane] - boarded[lane]
  }

  claim stand.is_closed(member, tally, detail)

  prove every lane in 0..lanes { tally.shows(detail, lane, stand.scene(member, lane).after()) } by {
    boarded_adds_up(stand.scene(member, lane), stand.number)
  }
}

proof fn all_have_left(
  stand: Stand,
  came: [Departure],
  went: [Departure],
  were: [Tally],
  tallies: [Tally],
  detail: Detail,
) {
  spec group = stand.group
  spec members = tallies.size

  require 1 <= members <= group_size, were.size == members, group.draw.arrivals.add_up()
  require came.size == group.draw.legs.size, went.size == came.size
  require group.is_before(came, were, detail), group.have_left(went, members)
  require every number in 0..went.size { went[number].is_same_from(came[number], members) }
  require every member in 0..members { stand.is_closed(member, tallies[member], detail) }

  claim group.is_after(went, tallies, detail)
  claim every member in 0..members {
    every lane in 0..lanes {
      every number in 0..went.size {
        went[number].load[member][lane]
          <= max(group.service.capacity, came[number].load[member][lane])
      }
    }
  } by {
    reference.every_visit_keeps_the_rules(group.scene(member, lane), number)
  }

  claim if are_within(came, group.service.capacity) { are_within(went, group.service.capacity) }
}
