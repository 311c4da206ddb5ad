// Runs a batch of mornings down the whole corridor under rival plans, and says how each went.
//
// All the plans pass one station before any goes on to the next, so they share its riders and
// traffic while those are in the cache.
part proofs/simulator

import ./boarding { Table }
import ./branching { Branch, Branching, Junction, count_after, has_trail, rules_of }
import ./dispatcher { Dispatcher, Trail }
import ./holding { Plan }
import ./line { Line }
import ./mornings { Arrivals, Lane, Leg, Mornings, Selection, lanes }
import ./reference { Draw, DrawnBatch, Progress, Scene }
import ./service { NeverClears }
import ./station { Departure, Detail, Group, Holder, Tally, are_within, group_size }

// How one morning went. Times are in rider-milliseconds.
pub data Outcome {
  riders: Int = 0,
  waiting: Int = 0,       // From reaching the platform until the rider's bus pulls out.
  extra_aboard: Int = 0,  // On a bus that's standing at a station or stuck behind another.
  left_behind: Int = 0,
  holds: Int = 0,
  held: Int = 0,  // The holds' total length, in milliseconds.
  longest_hold: Int = 0,
  fullest: Int = 0,  // The most riders on one bus.
}

// The waiting and extra time aboard that a plan saved a morning's riders.
pub data Difference { riders: Int, saved: Int }

// This is only a first guess. Buses keep coming after the rush until everyone is delivered.
const first_spare_buses = 4

pub type Simulator {
  line: read Line,
  plans: [Plan],
  branching: read Branching,
  detail: Detail,
  spare_buses: Size,
  mornings: Mornings,
  buses: Size = 0,
  departures: List<Departure> = [],  // The latest ones, by group of branches and then by bus.
  tallies: List<Tally> = [],         // By branch.
  trails: List<Trail> = [],          // By branch.
  table: Table = Table.new(),
  came: [Int; lanes] = [0; lanes],
  arrival_time_sum: [Int; lanes] = [0; lanes],
  draws: ProofOnly<List<Draw>> = proof_only([]),  // What every plan met at each station so far.
}
  claim @mornings.line == @line, @branching.is_for(@plans, @line.stations.size)

  // No bus ever leaves a station with more than its capacity.
  claim are_within(@departures, @line.service.capacity)

spec fn Simulator.batch(self) -> DrawnBatch {
  DrawnBatch { line: @line, buses: @buses, draws: @draws }
}

// What the reference says of a plan on one of these mornings. The other plans have no part in it,
// and nor does the detail. Every plan gets the same draws.
pub spec fn Simulator.morning(self, plan: Plan, lane: Lane) -> Progress {
  @batch().progress(lane, plan.rules(@line.stations.size))
}

// Plans that hold in the same places by the same rules have the same morning, whatever their
// origins, the order of their posts and the plans that run beside them.
pub proof fn only_where_and_how_matter(
  one: Simulator,
  plan: Plan,
  other: Simulator,
  twin: Plan,
  lane: Lane,
) {
  require one.batch() == other.batch()
  require every at in 0..one.line.stations.size { plan.rule_for(at) == twin.rule_for(at) }
  claim one.morning(plan, lane) == other.morning(twin, lane)
}

// The time that a morning's riders spend waiting, and lose aboard.
spec fn Simulator.cost(self, plan: Plan, lane: Lane) -> Int {
  sums = @morning(plan, lane).sums
  sums.boarding_time_sum - @arrival_time_sum[lane] + sums.extra_aboard
}

// Whether every plan has done just what the reference does, and has delivered everyone.
pub spec fn Simulator.has_run(self) -> Bool {
  @has_driven() and every plan in @plans { @delivers(plan) }
}

spec fn Simulator.delivers(self, plan: Plan) -> Bool {
  every lane in 0..lanes {
    @morning(plan, lane).sums.delivered == @morning(plan, lane).came
  }
}

pub fn Simulator.new(
  line: Line,
  plans: [Plan],
  branching: Branching,
  detail: Detail,
  spare_buses: Size,
) -> Simulator {
  proved require branching.is_for(plans, line.stations.size)

  Simulator { line, plans, branching, detail, spare_buses, mornings: Mornings.new(line) }
}

// Returns how many buses should follow the rush's, to deliver everyone under this plan on these
// mornings. It has some to spare, for other plans and mornings.
pub fn spare_buses_for(
  line: Line,
  selection: Selection,
  plan: Plan,
  at_least: Size = first_spare_buses,
) -> Size {
  plans = [plan]
  branching = Branching.of(plans, line.stations.size)
  var alone = Simulator.new(line, plans, branching, :cost_only, at_least)
  loop {
    alone.drive(selection)
    if alone.has_delivered_everyone(0) { return alone.spare_buses + alone.spare_buses / 4 }
    if alone.buses == line.service.buses_in_a_day() { fail NeverClears {} }
    alone.spare_buses += alone.spare_buses / 2 + 1
  }
}

// Runs every plan on these mornings, until all riders are delivered.
pub fn Simulator.run(edit self, selection: Selection) {
  claim if succeeds { @has_run() }

  loop {
    @drive(selection)
    plan = @first_unfinished_plan() else return

    // It's far quicker to try more and more buses on one plan than on all of them.
    @spare_buses = spare_buses_for(@line, selection, @plans[plan], @spare_buses + 1)
  }
}

// Returns how a morning of the last run went, for the plan at this position.
pub fn Simulator.outcome(self, plan: Size, lane: Lane) -> Outcome {
  require @detail is :full, plan < @plans.size
  proved require @has_run()
  spec morning = @morning(@plans[plan], lane)
  spec sums = morning.sums
  claim result.riders == morning.came, result.extra_aboard == sums.extra_aboard
  claim result.waiting + result.extra_aboard == @cost(@plans[plan], lane)
  claim result.left_behind == sums.left_behind, result.holds == sums.holds, result.held == sums.held
  claim result.longest_hold == sums.longest_hold, result.fullest == sums.fullest
  claim result.longest_hold <= @line.service.max_hold, result.fullest <= @line.service.capacity
  claim if @line.service.hold_step is some(step) {
    result.held % step == 0 and result.longest_hold % step == 0
  }

  proof after_a_run(self, plan, lane)
  tally = @tallies[@branching.branch_of[plan]]
  Outcome {
    riders: tally.boarded[lane],
    waiting: tally.boarding_time_sum[lane] - @arrival_time_sum[lane],
    extra_aboard: tally.delivery_time_sum[lane] - tally.boarding_time_sum[lane],
    left_behind: tally.left_behind[lane],
    holds: tally.holds[lane],
    held: tally.held[lane],
    longest_hold: tally.longest_hold[lane],
    fullest: tally.fullest[lane],
  }
}

// Returns how a plan did against a baseline, on a morning of the last run.
pub fn Simulator.difference(self, plan: Size, baseline: Size, lane: Lane) -> Difference {
  require plan < @plans.size, baseline < @plans.size
  proved require @has_run()

  // The search goes by the same cost as the ranking, though it doesn't count the details.
  claim result.saved == @cost(@plans[baseline], lane) - @cost(@plans[plan], lane)
  claim result.riders == @morning(@plans[plan], lane).came

  proof after_a_run(self, plan, lane)
  proof after_a_run(self, baseline, lane)
  tally = @tallies[@branching.branch_of[plan]]
  rival = @tallies[@branching.branch_of[baseline]]
  if tally.boarded[lane] != rival.boarded[lane] { panic("rival plans met different riders") }

  // They came at the same times, so the riders save as much as they arrive sooner.
  Difference {
    riders: tally.boarded[lane],
    saved: rival.delivery_time_sum[lane] - tally.delivery_time_sum[lane],
  }
}

fn Simulator.buses_to_run(self) -> Size {
  min(@line.service.rush_buses() + @spare_buses, @line.service.buses_in_a_day())
}

fn Simulator.drive(edit self, selection: Selection) {
  claim @has_driven()

  @mornings.draw(selection, @buses_to_run())
  @leave_depot(@mornings.buses)
  var arrivals = Arrivals {}, legs = List<Leg>()
  for at in 0..@line.stations.size {
    // Each branch has the reference's morning in it, as far as this station.
    invariant @has_passed(at)

    @mornings.fill_arrivals(at, edit arrivals)
    @mornings.fill_legs(at, edit legs)
    @pass_station(at, arrivals, legs)
  }
}

// Every plan starts on branch 0.
fn Simulator.leave_depot(edit self, buses: Size) {
  claim @has_passed(0)

  if buses != @buses {
    @buses = buses
    @departures = []
    @departures = List.filled(@branching.count().ceil_div(group_size) * buses, Departure {})
  }

  for number, edit bus in @departures[..buses] {
    bus.time[0] = [@line.service.dispatch_time(number); lanes]
    bus.load[0] = [0; lanes]
  }

  @tallies.clear()
  @tallies.push(Tally {})
  @trails = [Trail.new()]
  @came = [0; lanes]
  @arrival_time_sum = [0; lanes]
  @draws = proof_only([])
  proof at_the_depot(self)
}

fn Simulator.pass_station(edit self, at: Size, arrivals: Arrivals, legs: [Leg]) {
  require at < @line.stations.size, legs.size == @buses
  spec draw = Draw { arrivals, legs }
  proved require arrivals.cover(@line.service.rush), @has_passed(at)
  claim @has_passed(at + 1), @draws == old @draws + [draw]

  @split_branches(at)
  has_table = boarding.suits(arrivals, @line.service.boarding)
  if has_table {
    @table.fill(arrivals, @line.stations[at].opens, @line.service.boarding)
  }

  for group in 0..@tallies.size.ceil_div(group_size) {
    // The groups before this one have been served, and the rest are still to come.
    invariant @is_passing(at, draw, group)

    @serve_group(at, arrivals, legs, has_table, group)
  }

  spec served = self
  for lane in 0..lanes { @came[lane] += arrivals.riders[lane] }
  if @detail is :full {
    for lane, sum in arrivals.time_sums(@line.stations[at].opens) { @arrival_time_sum[lane] += sum }
  }

  @draws = proof_only(@draws + [draw])
  proof station_is_passed(old self, served, self, at, draw)
}

fn Simulator.serve_group(
  edit self,
  at: Size,
  arrivals: Arrivals,
  legs: [Leg],
  has_table: Bool,
  group: Size,
) {
  require at < @line.stations.size, legs.size == @buses, group * group_size < @tallies.size
  spec draw = Draw { arrivals, legs }
  proved require arrivals.cover(@line.service.rush), @is_passing(at, draw, group)
  proved require not has_table
    or @table.is_for(arrivals, @line.stations[at].opens, @line.service.boarding)
  claim @is_passing(at, draw, group + 1), @tallies.size == old @tallies.size

  first = group * group_size
  end = min(first + group_size, @tallies.size)
  branches = @branching.junctions[at].branches[first..end]
  table: read Table? = if has_table { @table } else { none }
  spec members = @course().group(draw, group)
  proof group_is_ready(self, at, draw, group)
  holders = holders_of(branches, @trails[first..end], @line, at, proof_only(members))
  edit buses = @departures.chunk(group, @buses)
  station.serve(
    @line,
    at,
    arrivals,
    table,
    legs,
    holders,
    @detail,
    edit buses,
    edit @tallies[first..end],
    proof_only(members),
  )
  proof every_time_is_known(buses, @tallies[first..end], @detail, members)
  remember(branches, buses, edit @trails[first..end], proof_only(members))
  proof group_is_served(old self, self, at, draw, group)
}

// Returns a dispatcher for each of a group's branches that holds buses at this station.
fn holders_of(
  branches: [Branch],
  trails: [Trail],
  line: Line,
  at: Size,
  group: ProofOnly<Group>,
) -> List<Holder> {
  from trails
  proved require group.is_at(line, at), fit(branches, trails, group)
  claim group.has_holders(result)

  var holders = List<Holder>()
  for member, branch in branches {
    if branch.rule is some(rule) {
      holder = Holder { member, dispatcher: Dispatcher.new(rule, line, at, trails[member]) }
      prove every lane in 0..lanes { holder.dispatcher.obeys(group.scene(member, lane)) } by {
        dispatcher.dispatcher_obeys(
          holder.dispatcher,
          rule,
          line,
          trails[member],
          group.scene(member, lane),
        )
      }

      holders.push(holder)
    }
  }

  holders
}

// Adds the departures to the trails that the midway rule will look back on.
fn remember(branches: [Branch], buses: [Departure], edit trails: [Trail], group: ProofOnly<Group>) {
  proved require fit(branches, trails, group), are_times_of(buses, group)
  claim every member in 0..branches.size {
    is_remembered(branches[member], trails[member], group, member)
  }

  for member, branch in branches {
    edit trail = trails[member]
    if branch.is_remembered {
      times = buses.map(bus => bus.time[member])
      spec added = times
      trail.add(times)
      prove every lane in 0..lanes { trail.recalls(group.scene(member, lane).after(), lane) } by {
        dispatcher.trail_goes_on(trail, (old trails)[member], added, group.scene(member, lane))
      }
    } else {
      trail.clear()
    }
  }
}

fn Simulator.split_branches(edit self, at: Size) {
  require at < @line.stations.size
  proved require @has_passed(at)
  claim @is_split(at, @branching.junctions[at].branches.size)

  junction = @branching.junctions[at]
  proof before_splitting(self, at)
  for new, parent in junction.parents {
    invariant @is_split(at, junction.inherited() + new)

    spec unsplit = self
    @split(parent)
    proof one_more_branch(unsplit, self, at, parent)
  }
}

// Adds a branch that's a copy of this one.
fn Simulator.split(edit self, parent: Size) {
  require parent < @tallies.size
  claim @tallies == old @tallies + [(old @tallies)[parent]]
  claim @trails.size == old @trails.size + 1, identical(@trails[..old @trails.size], old @trails)
  claim parent < old @trails.size and identical(@trails[old @trails.size], (old @trails)[parent])
  claim @has_copied(old self, parent, @buses)

  child = @tallies.size
  (source, target) = (parent / group_size * @buses, child / group_size * @buses)
  for number in 0..@buses {
    spec before = @departures
    time = copy @departures[source + number].time[parent % group_size]
    load = copy @departures[source + number].load[parent % group_size]
    @departures[target + number].time[child % group_size] = time
    @departures[target + number].load[child % group_size] = load
    proof one_more_copy(old @departures, before, @departures, @buses, parent, child, number)
  }

  @tallies.push(@tallies[parent])
  @trails.push(@trails[parent])
}

fn Simulator.first_unfinished_plan(self) -> Size? {
  proved require @has_driven()
  claim if result is none { @has_run() }

  for plan in 0..@plans.size {
    if not @has_delivered_everyone(plan) { return plan }
    prove @delivers(@plans[plan]) by {
      prove every lane in 0..lanes {
        @morning(@plans[plan], lane).sums.delivered == @morning(@plans[plan], lane).came
      } by {
        after_a_drive(self, plan, lane)
      }
    }
  }

  none
}

fn Simulator.has_delivered_everyone(self, plan: Size) -> Bool {
  claim result == (@tallies[@branching.branch_of[plan]].delivered == @came)

  branch = @branching.branch_of[plan]
  tally = @tallies[branch]
  var aboard = [0; lanes]
  for bus in @departures.chunk(branch / group_size, @buses) {
    for lane in 0..lanes { aboard[lane] += bus.load[branch % group_size][lane] }
  }

  for lane in 0..lanes {
    if @came[lane] != tally.stranded[lane] + aboard[lane] + tally.delivered[lane] {
      panic("riders were lost or made up")
    }
  }

  tally.delivered == @came
}
