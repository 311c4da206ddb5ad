// Why each branch has the reference's morning in it, station after station.
part of simulator

// The stations that have been passed, and how the plans branch.
spec data Course { batch: DrawnBatch, junctions: List<Junction> }

spec fn Simulator.course(self) -> Course {
  Course { batch: @batch(), junctions: @branching.junctions }
}

spec fn Course.passed(self) -> List<Junction> {
  @junctions[..min(@batch.draws.size, @junctions.size)]
}

spec fn Course.morning(self, branch: Int, lane: Lane) -> Progress {
  opaque
  @batch.progress(lane, rules_of(@passed(), branch))
}

spec fn Course.has_next(self) -> Bool {
  @batch.draws.size < min(@junctions.size, @batch.line.stations.size)
}

spec fn Course.next(self) -> Junction {
  require @has_next()

  @junctions[@batch.draws.size]
}

// A branch of the next junction, at its station.
spec fn Course.scene(self, draw: Draw, branch: Int, lane: Lane) -> Scene {
  require @has_next()

  Scene {
    service: @batch.line.service,
    station: @batch.line.stations[@batch.draws.size],
    draw,
    lane,
    rule: @next().branch(branch).rule,
    past: @morning(@next().source(branch), lane),
  }
}

spec fn Course.group(self, draw: Draw, group: Int) -> Group {
  opaque

  require @has_next()

  first = group * group_size
  branches = range_list(first, min(first + group_size, @next().branches.size))
  Group {
    service: @batch.line.service,
    station: @batch.line.stations[@batch.draws.size],
    draw,
    rules: branches.map(branch => @next().branch(branch).rule),
    pasts: branches.map(branch => @lanes_of(@next().source(branch))),
  }
}

spec fn Course.lanes_of(self, branch: Int) -> List<Progress> {
  range_list(0, lanes).map(lane => @morning(branch, lane))
}

spec fn place(group: Int, buses: Int, number: Int) -> Int {
  opaque
  group * buses + number
}

// One bus of one branch.
spec fn row_of(
  departures: [Departure],
  buses: Int,
  branch: Int,
  number: Int,
  lane: Lane,
) -> reference.Bus? {
  at = place(branch.floor_div(group_size), buses, number)
  member = branch.floor_mod(group_size)
  if not (0 <= at < departures.size) { return none }
  reference.Bus {
    time: departures[at].time[member][lane],
    load: i32(departures[at].load[member][lane]),
  }
}

spec fn Simulator.shows(
  self,
  branch: Int,
  lane: Lane,
  morning: Progress,
  has_its_trail: Bool,
) -> Bool {
  0 <= branch < min(@tallies.size, @trails.size)
    and morning.buses.size == @buses
    and (every number in 0..@buses {
      row_of(@departures, @buses, branch, number, lane) == morning.buses[number]
    })
    and @tallies[branch].shows(@detail, lane, morning)
    and (not has_its_trail or @trails[branch].recalls(morning, lane))
}

spec fn Simulator.is_at(self, at: Int, branches: Int) -> Bool {
  @draws.size == at
    and @batch().is_whole()
    and @tallies.size == branches
    and @trails.size == branches
}

spec fn Simulator.has_passed(self, stations: Int) -> Bool {
  passed = @course().passed()
  @is_at(stations, count_after(passed))
    and (every lane in 0..lanes {
      @came[lane] == @draws.sum(draw => Int(draw.arrivals.riders[lane]))
    })
    and every branch in 0..@tallies.size {
      every lane in 0..lanes {
        @shows(branch, lane, @course().morning(branch, lane), has_trail(passed, branch))
      }
    }
}

spec fn Simulator.has_driven(self) -> Bool { @has_passed(@line.stations.size) }

// Whether a branch of the next junction is about to be served.
spec fn Simulator.is_coming(self, branch: Int, lane: Lane) -> Bool {
  if not @course().has_next() { return false }
  junction = @course().next()
  @shows(
    branch,
    lane,
    @course().morning(junction.source(branch), lane),
    junction.branch(branch).needs_trail(),
  )
}

spec fn Simulator.is_served(self, draw: Draw, branch: Int, lane: Lane) -> Bool {
  @course().has_next()
    and @shows(
      branch,
      lane,
      @course().scene(draw, branch, lane).after(),
      @course().next().branch(branch).is_remembered,
    )
}

spec fn Simulator.is_split(self, at: Int, branches: Int) -> Bool {
  @course().has_next() and @is_at(at, branches) and every branch in 0..branches {
    source = @course().next().source(branch)
    every lane in 0..lanes {
      @shows(branch, lane, @course().morning(source, lane), has_trail(@course().passed(), source))
    }
  }
}

// Whether this many groups have been served.
spec fn Simulator.is_passing(self, at: Int, draw: Draw, groups: Int) -> Bool {
  @course().has_next()
    and @is_at(at, @course().next().branches.size)
    and every branch in 0..@tallies.size {
      every lane in 0..lanes {
        if branch < groups * group_size {
          @is_served(draw, branch, lane)
        } else {
          @is_coming(branch, lane)
        }
      }
    }
}

// Whether the new branch has its parent's first `count` buses, and the others are as they were.
spec fn are_copied(
  departures: [Departure],
  earlier: [Departure],
  buses: Int,
  parent: Int,
  child: Int,
  count: Int,
) -> Bool {
  every branch in 0..=child {
    every number in 0..if branch < child { buses } else { count } {
      every lane in 0..lanes {
        row_of(departures, buses, branch, number, lane)
          == row_of(earlier, buses, if branch < child { branch } else { parent }, number, lane)
      }
    }
  }
}

spec fn Simulator.has_copied(self, earlier: Simulator, parent: Int, count: Int) -> Bool {
  are_copied(@departures, earlier.departures, @buses, parent, earlier.tallies.size, count)
}

spec fn is_at_depot(bus: Departure, service: service.Service, number: Int) -> Bool {
  every lane in 0..lanes { bus.is_bus(0, lane, reference.at_depot(service, number)) }
}

// Whether these are the group's branches, with the trails that they need.
spec fn fit(branches: [Branch], trails: [Trail], group: Group) -> Bool {
  branches.size <= group_size
    and trails.size == branches.size
    and group.rules.size == branches.size
    and every member in 0..branches.size {
      group.rules[member] == branches[member].rule and every lane in 0..lanes {
        past = group.scene(member, lane).past
        past.buses.size == group.draw.legs.size
          and (not branches[member].needs_trail() or trails[member].recalls(past, lane))
      }
    }
}

spec fn are_times_of(buses: [Departure], group: Group) -> Bool {
  buses.size == group.draw.legs.size and every member in 0..min(group.rules.size, group_size) {
    every lane in 0..lanes {
      every number in 0..buses.size {
        buses[number].time[member][lane] == group.scene(member, lane).visit(number).left
      }
    }
  }
}

spec fn is_remembered(branch: Branch, trail: Trail, group: Group, member: Int) -> Bool {
  not branch.is_remembered
    or every lane in 0..lanes { trail.recalls(group.scene(member, lane).after(), lane) }
}

proof fn one_more_copy(
  first: [Departure],
  before: [Departure],
  after: [Departure],
  buses: Int,
  parent: Int,
  child: Int,
  count: Int,
) {
  spec source = parent / group_size * buses + count
  spec target = child / group_size * buses + count

  require 0 <= parent < child,
    0 <= count < buses,
    0 <= source < before.size,
    0 <= target < before.size
  require are_copied(before, first, buses, parent, child, count), after.size == before.size
  require every at in 0..after.size { at == target or after[at] == before[at] }
  require every member in 0..group_size {
    (origin, copied) = if member == child % group_size {
      (source, parent % group_size)
    } else {
      (target, member)
    }

    after[target].time[member] == before[origin].time[copied]
      and after[target].load[member] == before[origin].load[copied]
  }

  claim are_copied(after, first, buses, parent, child, count + 1)
}

proof fn at_the_depot(simulator: Simulator) {
  spec buses = simulator.buses

  require simulator.draws.is_empty(), simulator.came == [0; lanes]
  require simulator.tallies == [Tally {}],
    simulator.trails.size == 1,
    identical(simulator.trails[0], Trail.new())
  require buses <= simulator.departures.size
  require every number in 0..buses {
    is_at_depot(simulator.departures[number], simulator.line.service, number)
  }

  claim simulator.has_passed(0)
}

proof fn before_splitting(simulator: Simulator, at: Int) {
  require 0 <= at < simulator.line.stations.size, simulator.has_passed(at)

  spec junction = simulator.branching.junctions[at]
  claim junction.follows(simulator.course().passed()), simulator.is_split(at, junction.inherited())
}

proof fn one_more_branch(before: Simulator, after: Simulator, at: Int, parent: Int) {
  spec child = before.tallies.size

  require before.is_split(at, child),
    before.course() == after.course(),
    before.detail == after.detail
  require 0 <= parent < child,
    before.course().next().source(child) == parent,
    before.course().next().source(parent) == parent
  require after.tallies == before.tallies + [before.tallies[parent]],
    after.has_copied(before, parent, after.buses)
  require after.trails.size == child + 1,
    identical(after.trails[..child], before.trails),
    identical(after.trails[child], before.trails[parent])

  claim after.is_split(at, child + 1)
}

proof fn member_is_branch(course: Course, draw: Draw, group: Int, member: Int, lane: Lane) {
  spec branch = group * group_size + member

  require course.has_next(), 0 <= member < group_size, branch < course.next().branches.size

  claim course.group(draw, group).scene(member, lane) == course.scene(draw, branch, lane)
}

// A group's part of the departures has its branches' rows.
proof fn rows_are_in_chunk(
  departures: [Departure],
  buses: Int,
  group: Int,
  member: station.Member,
  lane: Lane,
  morning: Progress,
) {
  require group >= 0,
    buses >= 0,
    (group + 1) * buses <= departures.size,
    morning.buses.size == buses

  spec chunk = departures[group * buses..(group + 1) * buses]
  claim every number in 0..buses {
    chunk[number].is_bus(member, lane, morning.buses[number])
      == (row_of(departures, buses, group * group_size + member, number, lane)
        == morning.buses[number])
  }
}

proof fn group_is_ready(simulator: Simulator, at: Size, draw: Draw, group: Size) {
  spec course = simulator.course()
  spec first = group * group_size
  spec end = min(first + group_size, simulator.tallies.size)
  spec buses = simulator.buses

  require simulator.is_passing(at, draw, group), first < end, draw.legs.size == buses

  spec members = course.group(draw, group)
  claim members.is_at(simulator.line, at), members.draw == draw
  claim fit(course.next().branches[first..end], simulator.trails[first..end], members)
  claim if (group + 1) * buses <= simulator.departures.size {
    members.is_before(
      simulator.departures[group * buses..(group + 1) * buses],
      simulator.tallies[first..end],
      simulator.detail,
    )
  }

  prove every member in 0..end - first {
    every lane in 0..lanes {
      past = members.scene(member, lane).past
      simulator.shows(
        first + member,
        lane,
        past,
        course.next().branch(first + member).needs_trail(),
      )
        and past.reports.size == at
        and past.is_on(simulator.line)
    }
  } by {
    source = course.next().source(first + member)
    reference.reports_are_on_the_line(course.batch, lane, rules_of(course.passed(), source))
  }

  if (group + 1) * buses <= simulator.departures.size {
    chunk = simulator.departures[group * buses..(group + 1) * buses]
    prove every member in 0..end - first {
      every lane in 0..lanes {
        station.shows(
          chunk,
          simulator.tallies[first + member],
          simulator.detail,
          member,
          lane,
          members.scene(member, lane).past,
        )
      }
    } by {
      rows_are_in_chunk(
        simulator.departures,
        buses,
        group,
        member,
        lane,
        members.scene(member, lane).past,
      )
    }
  }
}

proof fn every_time_is_known(buses: [Departure], tallies: [Tally], detail: Detail, group: Group) {
  require 1 <= tallies.size == group.rules.size,
    group.is_after(buses, tallies, detail),
    buses.size == group.draw.legs.size
  claim are_times_of(buses, group)
}

proof fn group_is_served(before: Simulator, after: Simulator, at: Size, draw: Draw, group: Size) {
  spec course = before.course()
  spec first = group * group_size
  spec end = min(first + group_size, before.tallies.size)
  spec buses = before.buses

  require before.is_passing(at, draw, group),
    first < end,
    after.course() == course,
    after.detail == before.detail
  require after.tallies.size == before.tallies.size, after.trails.size == before.trails.size
  require after.departures.size == before.departures.size,
    (group + 1) * buses <= after.departures.size
  require every other in 0..after.departures.size {
    group * buses <= other < (group + 1) * buses
      or after.departures[other] == before.departures[other]
  }

  require every other in 0..after.tallies.size {
    first <= other < end
      or (after.tallies[other] == before.tallies[other]
        and identical(after.trails[other], before.trails[other]))
  }

  spec members = course.group(draw, group)
  spec chunk = after.departures[group * buses..(group + 1) * buses]

  require members.is_after(chunk, after.tallies[first..end], after.detail)
  require every member in 0..end - first {
    is_remembered(
      course.next().branches[first + member],
      after.trails[first + member],
      members,
      member,
    )
  }

  claim after.is_passing(at, draw, group + 1)

  prove every branch in 0..after.tallies.size {
    every lane in 0..lanes {
      if branch < (group + 1) * group_size {
        after.is_served(draw, branch, lane)
      } else {
        after.is_coming(branch, lane)
      }
    }
  } by {
    if first <= branch < end {
      member = branch - first
      morning = members.scene(member, lane).after()
      member_is_branch(course, draw, group, member, lane)
      prove station.shows(
        chunk,
        after.tallies[first..end][member],
        after.detail,
        member,
        lane,
        morning,
      )
      prove is_remembered(
        course.next().branches[first + member],
        after.trails[first + member],
        members,
        member,
      )
      rows_are_in_chunk(after.departures, buses, group, member, lane, morning)
    } else {
      prove every number in 0..buses {
        row_of(after.departures, buses, branch, number, lane)
          == row_of(before.departures, buses, branch, number, lane)
      }

      prove if branch < first {
        before.is_served(draw, branch, lane)
      } else {
        before.is_coming(branch, lane)
      }
    }
  }
}

proof fn one_more_station(course: Course, draw: Draw, branch: Int, lane: Lane) {
  spec later = Course {
    ..course,
    batch: DrawnBatch { ..course.batch, draws: course.batch.draws + [draw] },
  }

  require course.has_next()

  claim later.morning(branch, lane) == course.scene(draw, branch, lane).after()

  source = course.next().source(branch)
  rules = rules_of(course.passed(), source)
  unfold later.morning(branch, lane)
  unfold course.morning(source, lane)
  prove later.passed()[..course.passed().size] == course.passed()
  prove rules_of(later.passed(), branch)[..rules.size] == rules
  reference.later_draws_change_nothing(course.batch, draw, lane, rules)
}

proof fn station_is_passed(
  before: Simulator,
  served: Simulator,
  after: Simulator,
  at: Size,
  draw: Draw,
) {
  spec course = before.course()

  require before.has_passed(at),
    served.course() == course,
    served.is_passing(at, draw, served.tallies.size.ceil_div(group_size))
  require draw.arrivals.add_up(), draw.legs.size == before.buses
  require after.course()
    == Course { ..course, batch: DrawnBatch { ..course.batch, draws: course.batch.draws + [draw] } }
  require after.departures == served.departures,
    after.tallies == served.tallies,
    identical(after.trails, served.trails),
    after.detail == served.detail
  require every lane in 0..lanes {
    after.came[lane] == before.came[lane] + draw.arrivals.riders[lane]
  }

  claim after.has_passed(at + 1)

  prove every branch in 0..after.tallies.size {
    every lane in 0..lanes {
      after.shows(
        branch,
        lane,
        after.course().morning(branch, lane),
        has_trail(after.course().passed(), branch),
      )
    }
  } by {
    one_more_station(course, draw, branch, lane)
  }
}

proof fn after_a_drive(simulator: Simulator, plan: Size, lane: Lane) {
  require simulator.has_driven(), plan < simulator.plans.size

  spec branch = simulator.branching.branch_of[plan]
  spec morning = simulator.morning(simulator.plans[plan], lane)
  claim simulator.shows(branch, lane, morning, false), simulator.came[lane] == morning.came

  stations = simulator.line.stations.size
  reference.every_morning_keeps_the_rules(
    simulator.batch(),
    lane,
    simulator.plans[plan].rules(stations),
  )
}

proof fn after_a_run(simulator: Simulator, plan: Size, lane: Lane) {
  require simulator.has_run(), plan < simulator.plans.size

  spec branch = simulator.branching.branch_of[plan]
  spec morning = simulator.morning(simulator.plans[plan], lane)
  spec sums = morning.sums
  claim branch < simulator.tallies.size
    and simulator.tallies[branch].shows(simulator.detail, lane, morning)
  claim sums.boarded == morning.came,
    sums.extra_aboard == sums.delivery_time_sum - sums.boarding_time_sum
  claim sums.fullest <= simulator.line.service.capacity,
    sums.longest_hold <= simulator.line.service.max_hold
  claim sums.are_in_steps(simulator.line.service)

  rules = simulator.plans[plan].rules(simulator.line.stations.size)
  reference.every_morning_keeps_the_rules(simulator.batch(), lane, rules)
}
