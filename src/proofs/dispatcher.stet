// Why a dispatcher wants what the reference's rules do, though its trail forgets old stations.
part of dispatcher

spec fn time_of(times: [[Time; lanes]], bus: Int, lane: Lane) -> Int {
  if 0 <= bus < times.size { times[bus][lane] } else { 0 }
}

spec fn had_left(earlier: [[Time; lanes]], latest: [[Time; lanes]], lane: Lane) -> Bool {
  earlier.size == latest.size
    and every bus in 1..earlier.size { earlier[bus][lane] <= latest[bus - 1][lane] }
}

// Whether this is the `earlier` trail with one more station, and perhaps without some old news.
pub spec fn Trail.follows(self, earlier: Trail, times: [[Time; lanes]]) -> Bool {
  kept = @records.size - 1
  forgotten = earlier.records.size - kept
  kept >= 0
    and forgotten >= 0
    and @records[kept].value == times
    and (every at in 0..kept { @records[at].value == earlier.records[forgotten + at].value })
    and (forgotten == 0 or every lane in 0..lanes { had_left(@records[0].value, times, lane) })
}

// Whether it has a morning's latest reports, back to one that every dispatcher will have heard.
pub spec fn Trail.recalls(self, past: Progress, lane: Lane) -> Bool {
  opaque
  forgotten = past.reports.size - @records.size
  forgotten >= 0
    and (every at in 0..@records.size { is_report(@records[at].value, past, forgotten + at, lane) })
    and (forgotten == 0 or (@records.size > 0 and is_heard(past, forgotten)))
}

spec fn is_report(times: [[Time; lanes]], past: Progress, at: Int, lane: Lane) -> Bool {
  0 <= at < past.reports.size
    and times.size == past.reports[at].left.size
    and every bus in 0..times.size { times[bus][lane] == past.reports[at].left[bus] }
}

spec fn is_heard(past: Progress, at: Int) -> Bool {
  0 <= at < past.reports.size and every bus in 1..past.reports[at].left.size {
    past.reports[at].left[bus] <= past.bus(bus - 1).time
  }
}

pub proof fn trail_goes_on(trail: Trail, earlier: Trail, times: [[Time; lanes]], scene: Scene) {
  require trail.follows(earlier, times), earlier.recalls(scene.past, scene.lane)
  require times.size == scene.draw.legs.size, scene.past.buses.size == times.size
  require every bus in 0..times.size { times[bus][scene.lane] == scene.visit(bus).left }
  claim trail.recalls(scene.after(), scene.lane)

  (past, next, lane) = (scene.past, scene.after(), scene.lane)
  unfold earlier.recalls(past, lane)
  prove every bus in 0..times.size {
    next.bus(bus).time == times[bus][lane] and next.bus(bus).time >= past.bus(bus).time
  }

  prove next.reports.size == past.reports.size + 1
    and next.reports[..past.reports.size] == past.reports
  forgotten = next.reports.size - trail.records.size
  prove every at in 0..trail.records.size {
    is_report(trail.records[at].value, next, forgotten + at, lane)
  }

  prove forgotten == 0 or is_heard(next, forgotten)
}

spec fn are_read_from(reports: [Report], line: Line, at: Int, trail: Trail) -> Bool {
  reports.size <= trail.records.size and every back in 0..reports.size {
    0 <= at - 1 - back < line.stations.size
      and reports[back].planned == line.stations[at - 1 - back].planned
      and reports[back].left == trail.records[trail.records.size - 1 - back].value
  }
}

pub spec fn Dispatcher.is_made_from(self, rule: Rule, line: Line, at: Int, trail: Trail) -> Bool {
  0 <= at < line.stations.size
    and @rule == rule
    and @planned == line.stations[at].planned
    and @headway == line.service.headway
    and @gap == Int(@headway) * rule.gap / 100
    and @reports.size == trail.records.size
    and are_read_from(@reports, line, at, trail)
}

// The lateness that's known from the reports that are at least this far back.
spec fn Dispatcher.lateness_from(self, back: Int, bus: Int, now: Int, lane: Lane) -> Int {
  decreases @reports.size - back

  report = @reports.get(back) else return 0
  left = time_of(report.left, bus, lane)
  if left <= now { return left - (report.planned + bus * @headway) }
  @lateness_from(back + 1, bus, now, lane)
}

// What `wanted_times` works out for one lane.
pub spec fn Dispatcher.wanted(self, bus: Int, ahead_left: Int, now: Int, lane: Lane) -> Int {
  planned = @planned + bus * @headway
  if @rule is :timetable { return planned }
  if @rule is not :midway { return ahead_left + @gap }
  next_leaves = planned + @headway + @lateness_from(0, bus + 1, now, lane)
  min((ahead_left + next_leaves).floor_div(2), ahead_left + @gap)
}

// Whether it wants what the scene's rule does, for every bus.
pub spec fn Dispatcher.obeys(self, scene: Scene) -> Bool {
  opaque
  scene.rule is some(rule) and every bus in 0..scene.draw.legs.size {
    (ahead_left, now) = (scene.visit(bus - 1).left, scene.visit(bus).free)
    @wanted(bus, ahead_left, now, scene.lane) == scene.wanted(rule, bus, ahead_left, now)
  }
}

proof fn same_lateness(
  dispatcher: Dispatcher,
  line: Line,
  trail: Trail,
  past: Progress,
  lane: Lane,
  back: Int,
  bus: Int,
  now: Int,
) {
  spec at = past.reports.size

  require dispatcher.is_made_from(dispatcher.rule, line, at, trail), trail.recalls(past, lane)
  require past.is_on(line), bus >= 0, now >= past.bus(bus).time
  require 0 <= back <= trail.records.size, back < trail.records.size or back == at
  decreases trail.records.size - back

  claim dispatcher.lateness_from(back, bus + 1, now, lane) == reference.known_lateness(
    past.reports[..max(at - back, 0)],
    line.service.headway,
    bus + 1,
    now,
  )

  if back < trail.records.size {
    report = past.reports[at - back - 1]
    if report.time(bus + 1) > now {
      same_lateness(dispatcher, line, trail, past, lane, back + 1, bus, now)
    }
  }
}

pub proof fn dispatcher_obeys(
  dispatcher: Dispatcher,
  rule: Rule,
  line: Line,
  trail: Trail,
  scene: Scene,
) {
  spec at = scene.past.reports.size

  require dispatcher.is_made_from(rule, line, at, trail), scene.past.is_on(line)
  require scene.rule == rule,
    scene.service == line.service,
    scene.station.planned == line.stations[at].planned
  require rule is not :midway or trail.recalls(scene.past, scene.lane)

  claim dispatcher.obeys(scene)

  prove every bus in 0..scene.draw.legs.size {
    (ahead_left, now) = (scene.visit(bus - 1).left, scene.visit(bus).free)
    dispatcher.wanted(bus, ahead_left, now, scene.lane) == scene.wanted(rule, bus, ahead_left, now)
  } by {
    if rule is :midway {
      same_lateness(dispatcher, line, trail, scene.past, scene.lane, 0, bus, scene.visit(bus).free)
    }
  }
}
