// When each rule would like a bus to leave, knowing only what has already happened.
import masks
import ./holding { Rule }
import ./line { Line }
import ./mornings { lanes }
import ./service { Time }

// When each bus left one station. Branches that split further on share it.
pub type Record = Frozen<List<[Time; lanes]>>

// The departures from the last few stations, oldest first, for the midway rule to look back on.
pub type Trail { records: List<Record> = [] }

pub fn Trail.new() -> Trail { Trail {} }

pub fn Trail.clear(edit self) { @records.clear() }

// Adds the next station's departures, and forgets those that no dispatcher will need again.
pub fn Trail.add(edit self, take times: List<[Time; lanes]>) {
  @records.push(Frozen.of(times))
  while @records.size > 1 and is_old_news(@records[1].value, @records[@records.size - 1].value) {
    _ = @records.remove(0)
  }
}

// Whether each bus had left the `earlier` station by the time that the bus ahead left the `latest`.
simd fn is_old_news(earlier: [[Time; lanes]], latest: [[Time; lanes]]) -> Bool {
  require earlier.size == latest.size

  for bus in 1..earlier.size {
    if masks.bitmask_x16(lane => earlier[bus][lane] > latest[bus - 1][lane]) != 0 { return false }
  }

  true
}

// Returns how late a bus was at the last station before `at` that it has left by `now`. The trail
// has its later departures too, but a dispatcher couldn't know those yet.
inline fn Trail.known_lateness(
  self,
  line: Line,
  at: Size,
  bus: Size,
  now: [Time; lanes],
) -> [i32; lanes] {
  offset = line.service.dispatch_time(bus) - line.service.headway
  stops = line.stops[at - @records.size..at]
  var lateness = [i32(0); lanes]
  for row, record in @records {
    planned = stops[row].planned + offset
    left = record.value[bus]
    for lane in 0..lanes {
      lateness[lane] = if left[lane] <= now[lane] { left[lane] - planned } else { lateness[lane] }
    }
  }

  lateness
}

// Returns when a rule would like a bus to leave the station `at`.
pub inline fn wanted_times(
  rule: Rule,
  line: Line,
  at: Size,
  trail: Trail,
  bus: Size,
  ready: [Time; lanes],
  ahead_left: [Time; lanes],
) -> [i32; lanes] {
  headway = line.service.headway
  planned = line.stops[at].planned + line.service.dispatch_time(bus) - headway
  gap = i32(Int(headway) * rule.gap / 100)
  var wanted = [planned; lanes]
  match rule {
    :timetable => {}
    :gap_60 | :gap_80 | :gap_100 => for lane in 0..lanes { wanted[lane] = ahead_left[lane] + gap }
    :midway => {
      var now: [Time; lanes] = [0; lanes]
      for lane in 0..lanes { now[lane] = max(ready[lane], ahead_left[lane]) }
      lateness = trail.known_lateness(line, at, bus + 1, now)
      for lane in 0..lanes {
        next_leaves = planned + headway + lateness[lane]
        wanted[lane] = min((ahead_left[lane] + next_leaves) >> 1, ahead_left[lane] + gap)
      }
    }
  }

  wanted
}
