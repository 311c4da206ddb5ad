// The holding rules: when a bus that's ready to go should leave.
import ./reference
import ./service { Late, Span, Step, Time, day }

// A rule's `gap` is the most room that it asks for behind the bus ahead, in percent of the headway.
// Its `word` is what a plans file calls it.
pub table Rule | title: Str                   | word: Str   | gap: Int {
  timetable    | "keep to the timetable"      | "timetable" | 0
  gap_60       | "keep 60% of the headway"    | "60%"       | 60
  gap_80       | "keep 80% of the headway"    | "80%"       | 80
  gap_100      | "keep the full headway"      | "headway"   | 100
  midway       | "leave midway between buses" | "midway"    | 100
}

// A station where a plan holds buses, by its position, and the rule that applies there.
pub data Post { station: Size, rule: Rule }

// Where a plan came from. It names the plan's row in the report, and has no part in a morning.
pub type Origin = unheld | found(Rule) | given(Text)

// The posts are in the order that the report adds them.
pub data Plan { origin: Origin, posts: List<Post> }

pub const no_holding = Plan { origin: :unheld, posts: [] }

// The plan that applies one rule at all of these stations.
pub fn Plan.of(rule: Rule, stations: [Size]) -> Plan {
  Plan { origin: :found(rule), posts: stations.map(station => Post { station, rule }) }
}

pub fn Plan.stations(self) -> List<Size> { @posts.map(post => post.station) }

pub fn Plan.rule_at(self, station: Size) -> Rule? {
  claim result == @rule_for(station)

  @posts.first_where(post => post.station == station)?.rule
}

pub spec fn Plan.rule_for(self, at: Int) -> Rule? {
  // A plan holds at its own stations and no others, each with that station's rule.
  claim (result is none) == every post in @posts { post.station != at }
  claim if result is some(rule) {
    any post in @posts { post.station == at and post.rule == rule }
  }

  @posts.first_where(post => post.station == at)?.rule
}

pub spec fn Plan.avoids(self, stations: [Size]) -> Bool {
  every post in @posts { not stations.has(post.station) }
}

// Its rule at each of the first stations.
pub spec fn Plan.rules(self, stations: Int) -> List<Rule?> {
  decreases stations
  claim result.size == max(stations, 0)
  claim every at in 0..stations { result[at] == @rule_for(at) }

  if stations <= 0 { [] } else { @rules(stations - 1) + [@rule_for(stations - 1)] }
}

// Returns when a bus leaves, if it's `ready` to and a rule would like it to wait until `wanted`.
// A bus that no rule holds gets its time from `Stand.board` instead. Its time `in_line` and all its
// time since `ready` use up the maximum, so that holds don't pile up behind a held bus.
pub inline fn leaving_time(
  ready: Time,
  in_line: Late,
  ahead_left: Time,
  wanted: i32,
  max_hold: Span,
) -> Time {
  // It never leaves before it's ready, or passes the bus ahead.
  claim result >= ready and result >= ahead_left

  // It's never held past the maximum.
  claim in_line + (result - ready) <= max_hold or result == ready or result == ahead_left

  // It waits no longer than the rule asks, and that long if the maximum allows.
  claim result <= wanted or result == ready or result == ahead_left
  claim if in_line + (wanted - ready) <= max_hold and wanted <= day { result >= wanted }

  max(max(ready, ahead_left), min(min(wanted, day), ready + max_hold - in_line))
}

// The same, for a driver who is told to wait a whole number of steps. The rule's wait is rounded
// up, but the maximum comes first, so the bus only gets the steps that fit.
pub inline fn leaving_time_in_steps(
  ready: Time,
  in_line: Late,
  ahead_left: Time,
  wanted: i32,
  max_hold: Span,
  step: Step,
) -> Time {
  spec hold = result - max(ready, ahead_left)
  spec wait = wanted - max(ready, ahead_left)
  spec allowed = min(ready + max_hold - in_line, day) - max(ready, ahead_left)
  claim hold == reference.hold_for(wait, allowed, step)

  free = max(ready, ahead_left)

  // Rounding up is adding just under a step and rounding down, so one division does for both.
  latest = leaving_time(ready, in_line, ahead_left, min(wanted, day) + step - 1, max_hold)
  free + (latest - free) / step * step
}
