// Runs a batch of mornings down the whole corridor, and says how each went for its riders.
import ./holding { Plan }
import ./line { Line }
import ./mornings { Batch, Lane, lanes }
import ./service { NeverClears, day }
import ./station { Departure, Tally, are_within }

// How one morning went. Times are in rider-milliseconds.
pub data Outcome {
  riders: Int = 0,
  waiting: Int = 0,       // From reaching the platform until the rider's bus pulls out.
  extra_aboard: Int = 0,  // On a bus that's standing at a station or stuck behind another.
  left_behind: Int = 0,
  holds: Int = 0,
  held: Int = 0,  // The holds' total length, in milliseconds.
  longest_hold: Int = 0,
  fullest: Int = 0,  // The most riders on one bus.
}

// Where a morning's riders are once its last bus has run.
data Census { came: Int, waiting: Int, aboard: Int, delivered: Int }

// This is only a first guess. Buses keep coming after the rush until everyone is delivered.
const first_spare_buses = 3

pub type Simulator {
  line: read Line,
  seed: Int,
  first: Int,
  batch: Batch,
  last_plan: Plan? = none,            // The plan that the departures and tallies come from.
  departures: List<List<Departure>>,  // From the depot and then from each station, by bus.
  tallies: List<Tally>,               // By station.
}
  // No bus ever leaves a station with more than its capacity.
  claim every buses in @departures { are_within(buses, @line.service.capacity) }

// Makes a simulator for the mornings whose numbers start at `first`.
pub fn Simulator.new(line: Line, seed: Int, first: Int) -> Simulator {
  Simulator.with_spare_buses(line, seed, first, first_spare_buses)
}

fn Simulator.with_spare_buses(line: Line, seed: Int, first: Int, spare: Size) -> Simulator {
  buses = min(line.service.rush_buses() + spare, line.service.buses_in_a_day())
  depot = List.filled_by(buses, bus => Departure { time: [line.service.dispatch_time(bus); lanes] })
  Simulator {
    line,
    seed,
    first,
    batch: Batch.draw(line, seed, first, buses),
    departures: List.filled(line.stops.size + 1, depot),
    tallies: List.filled(line.stops.size, Tally {}),
  }
}

// Returns each lane's outcome, with all of its riders delivered.
pub fn Simulator.run(edit self, plan: Plan) -> List<Outcome> {
  loop {
    @drive(plan)
    if @has_delivered_everyone() { return List.filled_by(lanes, lane => @outcome(lane)) }
    if @batch.buses == @line.service.buses_in_a_day() { fail NeverClears {} }

    spare = @batch.buses - @line.service.rush_buses()
    self = Simulator.with_spare_buses(@line, @seed, @first, 2 * spare)
  }
}

// A hold changes nothing upstream, so this starts at the first station where the plan differs from
// the last one.
fn Simulator.drive(edit self, plan: Plan) {
  var start = 0
  if @last_plan is some(last) {
    while start < @line.stops.size and plan.rule_at(start) == last.rule_at(start) { start += 1 }
  }

  @last_plan = plan
  for at in start..@line.stops.size {
    @tallies[at] = station.serve(
      @line,
      plan.rule_at(at),
      @batch.arrivals[at],
      @batch.legs[at],
      @departures[..at + 1],
      edit @departures[at + 1],
    )
  }
}

fn Simulator.has_delivered_everyone(self) -> Bool {
  for lane in 0..lanes {
    census = @census(lane)
    if census.came != census.waiting + census.aboard + census.delivered {
      panic("riders were lost or made up")
    }

    if census.delivered < census.came { return false }
  }

  @tallies.all(tally => tally.last_delivery.all(time => time < day))
}

fn Simulator.census(self, lane: Lane) -> Census {
  var came = 0, waiting = 0, delivered = 0
  for at, tally in @tallies {
    came += @batch.arrivals[at].riders[lane]
    waiting += Size(@batch.arrivals[at].riders[lane] - tally.boarded[lane])
    delivered += tally.delivered[lane]
  }

  aboard = @departures[@tallies.size].sum(bus => Int(bus.load[lane]))
  Census { came, waiting, aboard, delivered }
}

fn Simulator.outcome(self, lane: Lane) -> Outcome {
  var outcome = Outcome {}
  for at, tally in @tallies {
    outcome.riders += tally.boarded[lane]
    outcome.waiting += tally.boarding_time_sum[lane] - @batch.arrivals[at].time_sum[lane]
    outcome.extra_aboard += tally.extra_aboard[lane]
    outcome.left_behind += tally.left_behind[lane]
    outcome.holds += tally.holds[lane]
    outcome.held += tally.held[lane]
    outcome.longest_hold = max(outcome.longest_hold, tally.longest_hold[lane])
    outcome.fullest = max(outcome.fullest, tally.fullest[lane])
  }

  outcome
}
