// Runs a batch of mornings down the whole corridor under rival plans, and says how each went.
//
// All the plans pass one station before any goes on to the next, so they share its riders and
// traffic while those are in the cache.
import ./boarding { Table }
import ./branching { Branching, Junction }
import ./dispatcher { Dispatcher, Trail }
import ./holding { Plan }
import ./line { Line }
import ./mornings { Arrivals, Lane, Leg, Mornings, lanes }
import ./reference
import ./service { NeverClears }
import ./station { Departure, Detail, Holder, Tally, are_within, group_size }

// How one morning went. Times are in rider-milliseconds.
pub data Outcome {
  riders: Int = 0,
  waiting: Int = 0,       // From reaching the platform until the rider's bus pulls out.
  extra_aboard: Int = 0,  // On a bus that's standing at a station or stuck behind another.
  left_behind: Int = 0,
  holds: Int = 0,
  held: Int = 0,  // The holds' total length, in milliseconds.
  longest_hold: Int = 0,
  fullest: Int = 0,  // The most riders on one bus.
}

// The waiting and extra time aboard that a plan saved a morning's riders.
pub data Difference { riders: Int, saved: Int }

// This is only a first guess. Buses keep coming after the rush until everyone is delivered.
const first_spare_buses = 4

pub type Simulator {
  line: read Line,
  plans: [Plan],
  branching: read Branching,
  detail: Detail,
  spare_buses: Size,
  mornings: Mornings,
  buses: Size = 0,
  departures: List<Departure> = [],  // The latest ones, by group of branches and then by bus.
  tallies: List<Tally> = [],         // By branch.
  trails: List<Trail> = [],          // By branch.
  table: Table = Table.new(),
  came: [Int; lanes] = [0; lanes],
  arrival_time_sum: [Int; lanes] = [0; lanes],
}
  claim @mornings.line == @line

  // No bus ever leaves a station with more than its capacity.
  tested claim are_within(@departures, @line.service.capacity)

pub fn Simulator.new(
  line: Line,
  plans: [Plan],
  branching: Branching,
  detail: Detail,
  spare_buses: Size,
) -> Simulator {
  Simulator { line, plans, branching, detail, spare_buses, mornings: Mornings.new(line) }
}

// Returns how many buses should follow the rush's, to deliver everyone under this plan on the
// mornings whose numbers start at `first`. It has some to spare, for other plans and mornings.
pub fn spare_buses_for(
  line: Line,
  seed: Int,
  first: Int,
  plan: Plan,
  at_least: Size = first_spare_buses,
) -> Size {
  plans = [plan]
  branching = Branching.of(plans, line.stops.size)
  var alone = Simulator.new(line, plans, branching, :cost_only, at_least)
  loop {
    alone.drive(seed, first)
    if alone.has_delivered_everyone(0) { return alone.spare_buses + alone.spare_buses / 4 }
    if alone.buses == line.service.buses_in_a_day() { fail NeverClears {} }
    alone.spare_buses += alone.spare_buses / 2 + 1
  }
}

// Runs every plan on the mornings whose numbers start at `first`, until all riders are delivered.
pub fn Simulator.run(edit self, seed: Int, first: Int) {
  loop {
    @drive(seed, first)
    plan = @first_unfinished_plan() else return

    // It's far quicker to try more and more buses on one plan than on all of them.
    @spare_buses = spare_buses_for(@line, seed, first, @plans[plan], @spare_buses + 1)
  }
}

// Returns how a morning of the last run went, for the plan at this position.
pub fn Simulator.outcome(self, plan: Size, lane: Lane) -> Outcome {
  require @detail is :full

  tally = @tallies[@branching.branch_of[plan]]
  Outcome {
    riders: tally.boarded[lane],
    waiting: tally.boarding_time_sum[lane] - @arrival_time_sum[lane],
    extra_aboard: tally.delivery_time_sum[lane] - tally.boarding_time_sum[lane],
    left_behind: tally.left_behind[lane],
    holds: tally.holds[lane],
    held: tally.held[lane],
    longest_hold: tally.longest_hold[lane],
    fullest: tally.fullest[lane],
  }
}

// Returns how a plan did against a baseline, on a morning of the last run.
pub fn Simulator.difference(self, plan: Size, baseline: Size, lane: Lane) -> Difference {
  tally = @tallies[@branching.branch_of[plan]]
  rival = @tallies[@branching.branch_of[baseline]]
  if tally.boarded[lane] != rival.boarded[lane] { panic("rival plans met different riders") }

  // They came at the same times, so the riders save as much as they arrive sooner.
  Difference {
    riders: tally.boarded[lane],
    saved: rival.delivery_time_sum[lane] - tally.delivery_time_sum[lane],
  }
}

fn Simulator.buses_to_run(self) -> Size {
  min(@line.service.rush_buses() + @spare_buses, @line.service.buses_in_a_day())
}

fn Simulator.drive(edit self, seed: Int, first: Int) {
  @mornings.draw(seed, first, @buses_to_run())
  @leave_depot(@mornings.buses)
  var arrivals = Arrivals {}, legs = List<Leg>()
  for at in 0..@line.stops.size {
    @mornings.fill_arrivals(at, edit arrivals)
    @mornings.fill_legs(at, edit legs)
    @pass_station(at, arrivals, legs)
  }
}

// Every plan starts on branch 0.
fn Simulator.leave_depot(edit self, buses: Size) {
  if buses != @buses {
    @buses = buses
    @departures = []
    @departures = List.filled(@branching.count().ceil_div(group_size) * buses, Departure {})
  }

  for number, edit bus in @departures[..buses] {
    bus.time[0] = [@line.service.dispatch_time(number); lanes]
    bus.load[0] = [0; lanes]
  }

  @tallies.clear()
  @tallies.push(Tally {})
  @trails = [Trail.new()]
  @came = [0; lanes]
  @arrival_time_sum = [0; lanes]
}

fn Simulator.pass_station(edit self, at: Size, arrivals: Arrivals, legs: [Leg]) {
  proved require arrivals.cover(@line.service.rush)

  junction = @branching.junctions[at]
  for parent in junction.parents { @split(parent) }
  for lane in 0..lanes { @came[lane] += arrivals.riders[lane] }
  if @detail is :full {
    for lane, sum in arrivals.time_sums(@line.stops[at].opens) { @arrival_time_sum[lane] += sum }
  }

  has_table = boarding.suits(arrivals, @line.service.boarding)
  if has_table {
    @table.fill(arrivals, @line.stops[at].opens, @line.service.boarding)
  }

  table: read Table? = if has_table { @table } else { none }
  for first in 0..@tallies.size by group_size {
    end = min(first + group_size, @tallies.size)
    edit buses = @departures.chunk(first / group_size, @buses)
    var holders = List<Holder>()
    for member, branch in junction.branches[first..end] {
      if branch.rule is some(rule) {
        holders.push(Holder {
          member,
          dispatcher: Dispatcher.new(rule, @line, at, @trails[first + member]),
        })
      }
    }

    station.serve(
      @line,
      at,
      arrivals,
      table,
      legs,
      holders,
      @detail,
      edit buses,
      edit @tallies[first..end],
      proof_only(
        station.Group {
          service: @line.service,
          stop: @line.stops[at],
          draw: reference.Draw { arrivals, legs },
          rules: [],
          pasts: [],
        }
      ),
    )
    for member, branch in junction.branches[first..end] {
      edit trail = @trails[first + member]
      if branch.is_remembered {
        trail.add(buses.map(bus => bus.time[member]))
      } else {
        trail.clear()
      }
    }
  }
}

// Adds a branch that's a copy of this one.
fn Simulator.split(edit self, parent: Size) {
  child = @tallies.size
  (source, target) = (parent / group_size * @buses, child / group_size * @buses)
  for number in 0..@buses {
    time = copy @departures[source + number].time[parent % group_size]
    load = copy @departures[source + number].load[parent % group_size]
    @departures[target + number].time[child % group_size] = time
    @departures[target + number].load[child % group_size] = load
  }

  @tallies.push(@tallies[parent])
  @trails.push(@trails[parent])
}

fn Simulator.first_unfinished_plan(self) -> Size? {
  for plan in 0..@plans.size {
    if not @has_delivered_everyone(plan) { return plan }
  }

  none
}

fn Simulator.has_delivered_everyone(self, plan: Size) -> Bool {
  branch = @branching.branch_of[plan]
  tally = @tallies[branch]
  var aboard = [0; lanes]
  for bus in @departures.chunk(branch / group_size, @buses) {
    for lane in 0..lanes { aboard[lane] += bus.load[branch % group_size][lane] }
  }

  for lane in 0..lanes {
    if @came[lane] != tally.stranded[lane] + aboard[lane] + tally.delivered[lane] {
      panic("riders were lost or made up")
    }
  }

  tally.delivered == @came
}
