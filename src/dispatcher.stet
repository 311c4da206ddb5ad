// When each rule would like a bus to leave, knowing only what has already happened.
part proofs/dispatcher

import masks
import ./holding { Rule }
import ./line { Line }
import ./mornings { Lane, lanes }
import ./reference { Progress, Scene }
import ./service { Span, Time, day }

// When each bus left one station. Branches that split further on share it.
pub type Record = Frozen<List<[Time; lanes]>>

// The departures from the last few stations, oldest first, for the midway rule to look back on.
pub type Trail { records: List<Record> = [] }

pub fn Trail.new() -> Trail { Trail {} }

pub fn Trail.clear(edit self) { @records.clear() }

// Adds the next station's departures, and forgets those that no dispatcher will need again.
pub fn Trail.add(edit self, take times: List<[Time; lanes]>) {
  claim @follows(old self, times)

  @records.push(Frozen.of(times))
  while @records.size > 1 and is_old_news(@records[1].value, @records[@records.size - 1].value) {
    _ = @records.remove(0)
  }
}

// Whether each bus had left the `earlier` station by the time that the bus ahead left the `latest`.
simd fn is_old_news(earlier: [[Time; lanes]], latest: [[Time; lanes]]) -> Bool {
  require earlier.size == latest.size
  claim if result {
    every lane in 0..lanes { had_left(earlier, latest, lane) }
  }

  for bus in 1..earlier.size {
    if masks.bitmask_x16(lane => earlier[bus][lane] > latest[bus - 1][lane]) != 0 { return false }
  }

  true
}

// A station's rule, with all that it needs worked out before the first bus.
pub type Dispatcher {
  rule: Rule,
  planned: Time,  // When the timetable has bus 0 leave.
  headway: Span,
  gap: Span,
  reports: List<Report>,  // From the stations before, nearest first.
}

data Report { planned: Time, left: [[Time; lanes]] }

// Makes the dispatcher for the station `at`. The trail ends at the one before it.
pub fn Dispatcher.new(rule: Rule, line: Line, at: Size, trail: Trail) -> Dispatcher {
  from trail
  claim result.is_made_from(rule, line, at, trail)

  var reports = List<Report>()
  for back in 1..trail.records.size + 1 {
    left = trail.records[trail.records.size - back].value[..]
    reports.push(Report { planned: line.stations[at - back].planned, left })
  }

  headway = line.service.headway
  gap = Span(Int(headway) * rule.gap / 100)
  Dispatcher { rule, planned: line.stations[at].planned, headway, gap, reports }
}

// Returns when the rule would like a bus to leave.
pub inline fn Dispatcher.wanted_times(
  self,
  bus: Size,
  ready: [Time; lanes],
  ahead_left: [Time; lanes],
) -> [i32; lanes] {
  claim every lane in 0..lanes {
    now = max(ready[lane], ahead_left[lane])
    result[lane] == @wanted(bus, ahead_left[lane], now, lane)
  }

  planned = @planned + Time(bus * @headway)
  var wanted = [planned; lanes]
  match @rule {
    :timetable => {}
    :gap_60 | :gap_80 | :gap_100 => for lane in 0..lanes { wanted[lane] = ahead_left[lane] + @gap }
    :midway => {
      var now: [Time; lanes] = [0; lanes]
      for lane in 0..lanes { now[lane] = max(ready[lane], ahead_left[lane]) }
      lateness = @known_lateness(bus + 1, now)
      for lane in 0..lanes {
        next_leaves = planned + @headway + lateness[lane]
        wanted[lane] = min((ahead_left[lane] + next_leaves) >> 1, ahead_left[lane] + @gap)
      }
    }
  }

  wanted
}

// Returns how late a bus was at the last station that it has left by `now`. The reports have its
// later departures too, but a dispatcher couldn't know those yet.
inline fn Dispatcher.known_lateness(self, bus: Size, now: [Time; lanes]) -> [Lateness; lanes] {
  claim every lane in 0..lanes { result[lane] == @lateness_from(0, bus, now[lane], lane) }

  offset = Time(bus * @headway)
  var lateness = [Lateness(0); lanes]
  for back, report in reverse @reports {
    // A nearer report replaces a farther one, if it's known.
    invariant every lane in 0..lanes {
      lateness[lane] == @lateness_from(back, bus, now[lane], lane)
    }

    planned = report.planned + offset
    left = report.left[bus]
    for lane in 0..lanes {
      lateness[lane] = if left[lane] <= now[lane] { left[lane] - planned } else { lateness[lane] }
    }
  }

  lateness
}

type Lateness = i32 where -2 * day <= it <= day
