// Lemmas about the reference.
part of reference

pub spec fn Visit.is_in_range(self) -> Bool {
  0 <= @off <= @aboard <= max_capacity
    and 0 <= @queued <= @on <= @boarded
    and @load() <= max_capacity
    and 0 <= @free <= @left <= day
    and 0 <= @reached <= @docked <= @unloaded <= @ready
}

pub proof fn only_more_come(scene: Scene, early: Int, late: Int) {
  require scene.draw.arrivals.add_up(), early <= late
  claim 0 <= scene.come_by(early) <= scene.come_by(late)

  opens = scene.station.opens
  mornings.riders_only_come(scene.draw.arrivals, scene.lane, early - opens, late - opens)
}

pub proof fn boarders_have_come(scene: Scene, now: Int, boarded: Int, room: Int) {
  spec count = scene.boarders(now, boarded, room)
  spec come = scene.come_by(now + count * scene.service.boarding)

  require scene.draw.arrivals.add_up()
  decreases room

  claim count == 0 or boarded + count <= come
  claim count >= room or come <= boarded + count

  if count > 0 {
    boarders_have_come(scene, now + scene.service.boarding, boarded + 1, room - 1)
    only_more_come(scene, now, now + count * scene.service.boarding)
  }
}

pub proof fn buses_leave_in_order(scene: Scene, number: Int) {
  require 0 <= number < scene.draw.legs.size
  claim every other in 0..number { scene.visit(other).left <= scene.visit(number).left }
  claim every other in number..scene.draw.legs.size {
    scene.visit(number).left <= scene.visit(other).left
  }
}

proof fn lateness_is_known(one: [Report], other: [Report], headway: Int, bus: Int, now: Int) {
  require agree_until(one, other, now)
  claim known_lateness(one, headway, bus, now) == known_lateness(other, headway, bus, now)

  if one.size > 0 {
    lateness_is_known(one[..one.size - 1], other[..one.size - 1], headway, bus, now)
  }
}

// The sum of the times at which the riders who are aboard left their last station.
pub spec fn Progress.riding_since(self) -> Int { riding_since(@buses) }

spec fn riding_since(buses: [Bus]) -> Int { buses.sum(bus => Int(bus.load) * Int(bus.time)) }

spec fn aboard(buses: [Bus]) -> Int { buses.sum(bus => Int(bus.load)) }

// Whether its reports are from this line's first stations.
pub spec fn Progress.is_on(self, line: Line) -> Bool {
  @reports.size <= line.stations.size
    and every at in 0..@reports.size { @reports[at].planned == line.stations[at].planned }
}

pub proof fn each_bus_after(scene: Scene, number: Int) {
  require 0 <= number < scene.draw.legs.size
  claim scene.after().buses.size == scene.draw.legs.size
  claim scene.after().bus(number).time == scene.visit(number).left
  claim scene.after().bus(number).load == scene.visit(number).load()
  claim scene.after().bus(number).time >= scene.past.bus(number).time
}

proof fn delay_is_the_rest(visit: Visit, left_before: Int) {
  require visit.reached == left_before + visit.drive
  claim visit.delay()
    == visit.off * visit.docked
      - visit.aboard * visit.drive
      - visit.on * visit.left
      + visit.load() * visit.left
      - visit.aboard * left_before
}

// It's true partway through a station too, when only `count` buses have left it.
proof fn sums_keep_the_rules(scene: Scene, count: Int) {
  spec service = scene.service
  spec came = scene.past.buses[..count]
  spec went = scene.after().buses[..count]
  spec was = scene.past.sums
  spec sums = scene.sums(count)

  require scene.draw.arrivals.add_up(), scene.past.buses.size == scene.draw.legs.size
  require 0 <= count <= scene.draw.legs.size
  decreases count

  claim sums.boarded == was.boarded + scene.visit(count - 1).boarded
  claim aboard(came) + sums.boarded - was.boarded == aboard(went) + sums.delivered - was.delivered
  claim if every bus in scene.past.buses { bus.load <= service.capacity } {
    sums.fullest <= max(was.fullest, service.capacity)
      and every number in 0..count { scene.visit(number).load() <= service.capacity }
  }

  claim 0 <= sums.left_behind - was.left_behind <= sums.boarded - was.boarded
  claim sums.longest_hold <= max(was.longest_hold, service.max_hold)
  claim sums.extra_aboard - sums.delivery_time_sum + sums.boarding_time_sum - riding_since(went)
    == was.extra_aboard - was.delivery_time_sum + was.boarding_time_sum - riding_since(came)

  if count > 0 {
    last = count - 1
    sums_keep_the_rules(scene, last)
    each_bus_after(scene, last)
    delay_is_the_rest(scene.visit(last), scene.past.bus(last).time)
  }
}

proof fn only_full_buses_leave_riders(scene: Scene, count: Int) {
  spec was = scene.past.sums
  spec sums = scene.sums(count)

  require 0 <= count <= scene.draw.legs.size
  decreases count

  claim sums.fullest >= was.fullest
  claim every number in 0..count { scene.visit(number).load() <= sums.fullest }
  claim sums.left_behind == was.left_behind or any number in 0..scene.draw.legs.size {
    scene.visit(number).load() >= scene.service.capacity
  }

  if count > 0 { only_full_buses_leave_riders(scene, count - 1) }
}

proof fn sums_stay_in_steps(scene: Scene, count: Int) {
  require scene.past.sums.are_in_steps(scene.service)
  decreases count
  claim scene.sums(count).are_in_steps(scene.service)

  if count > 0 and scene.service.hold_step is some(step) {
    sums_stay_in_steps(scene, count - 1)
    every_hold_is_whole_steps(scene, count - 1, step)
  }
}

pub proof fn station_keeps_the_rules(scene: Scene) {
  spec service = scene.service
  spec past = scene.past
  spec next = scene.after()

  require scene.draw.arrivals.add_up(), past.buses.size == scene.draw.legs.size

  claim next.buses.size == past.buses.size, next.stranded >= past.stranded
  claim next.came == past.came + scene.draw.arrivals.riders[scene.lane]
  claim next.came - next.stranded - next.sums.boarded
    == past.came - past.stranded - past.sums.boarded
  claim next.sums.boarded - next.aboard() - next.sums.delivered
    == past.sums.boarded - past.aboard() - past.sums.delivered
  claim if every bus in past.buses { bus.load <= service.capacity } {
    next.sums.fullest <= max(past.sums.fullest, service.capacity)
      and every bus in next.buses { bus.load <= service.capacity }
  }

  claim 0 <= next.sums.left_behind - past.sums.left_behind <= next.sums.boarded - past.sums.boarded
  claim next.sums.fullest >= past.sums.fullest
  claim next.sums.left_behind == past.sums.left_behind or next.sums.fullest >= service.capacity
  claim next.sums.longest_hold <= max(past.sums.longest_hold, service.max_hold)
  claim if past.sums.are_in_steps(service) { next.sums.are_in_steps(service) }
  claim next.sums.extra_aboard
      - next.sums.delivery_time_sum
      + next.sums.boarding_time_sum
      - next.riding_since()
    == past.sums.extra_aboard
      - past.sums.delivery_time_sum
      + past.sums.boarding_time_sum
      - past.riding_since()

  count = scene.draw.legs.size
  sums_keep_the_rules(scene, count)
  only_full_buses_leave_riders(scene, count)
  if past.sums.are_in_steps(service) { sums_stay_in_steps(scene, count) }
  if count > 0 { every_visit_keeps_the_rules(scene, count - 1) }
}

pub proof fn reports_are_on_the_line(batch: DrawnBatch, lane: Lane, rules: [Rule?]) {
  require batch.is_whole(), rules.size <= batch.draws.size
  claim batch.progress(lane, rules).reports.size == rules.size,
    batch.progress(lane, rules).is_on(batch.line)

  if rules.size > 0 {
    reports_are_on_the_line(batch, lane, rules[..rules.size - 1])
  }
}

pub proof fn later_draws_change_nothing(batch: DrawnBatch, draw: Draw, lane: Lane, rules: [Rule?]) {
  require rules.size <= batch.draws.size
  claim DrawnBatch { ..batch, draws: batch.draws + [draw] }.progress(lane, rules)
    == batch.progress(lane, rules)

  if rules.size > 0 {
    later_draws_change_nothing(batch, draw, lane, rules[..rules.size - 1])
  }
}
