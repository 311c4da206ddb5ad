// Everything that's random about a batch of mornings, with one morning in each SIMD lane.
//
// It's all drawn before any bus moves, and without knowing the holding rule. That's what lets rival
// rules meet the same riders at the same moments, and the same traffic.
import random { Rng }
import ./line { Crowd, Line, Stop, share_bits, slot_bits, slot_length }
import ./quantiles
import ./service { Time }

pub const lanes = 16
pub type Lane = Int where 0 <= it < lanes

// A number of riders at one station.
pub type Riders = i32 where 0 <= it < 1 << 22

// One slot's crowd in the low bits, and above them all the riders who came before it. They share a
// word so that one gather instruction fetches both.
pub type Slot = i32 where it >= 0
pub const crowd_bits = 10

// What's added to a fraction of a rider before it's rounded down, so that shares are right on
// average.
pub type Rounding = i32 where 0 <= it < 1 << share_bits

// What one bus meets on its way to one station.
pub data Leg { drive: [Time; lanes], rounding: [Rounding; lanes] }

// The riders who come to one station. Those of a slot are evenly spaced across it.
pub data Arrivals {
  slots: List<[Slot; lanes]>,
  riders: [Riders; lanes],
  time_sum: [Int; lanes],  // The sum of the times at which they come.
}

pub data Batch {
  buses: Size,
  arrivals: List<Arrivals>,  // By station.
  legs: List<List<Leg>>,     // By station, and then by bus.
}

// Draws the mornings whose numbers start at `first`. Each depends only on the seed and its own
// number, and drawing it again with more buses only adds to it.
pub fn Batch.draw(line: Line, seed: Int, first: Int, buses: Size) -> Batch {
  var rngs = List.filled_by(lanes, lane => random.stream(seed, first + lane))
  var arrivals = List<Arrivals>(), legs = List.filled(line.stops.size, List<Leg>())
  for stop in line.stops {
    arrivals.push(draw_arrivals(stop, line.service.rush, edit rngs))
  }

  for _ in 0..buses {
    for at, stop in line.stops { legs[at].push(draw_leg(stop, edit rngs)) }
  }

  Batch { buses, arrivals, legs }
}

// Returns how many riders have come by `elapsed` into the rush, given the slot which that falls in.
pub inline fn arrived_by(slot: Slot, elapsed: Time) -> Riders {
  crowd = slot & ((1 << crowd_bits) - 1)
  (slot >> crowd_bits) + ((crowd * (elapsed & (slot_length - 1)) + slot_length / 2) >> slot_bits)
}

// The sum of the offsets into a slot at which the first `riders` of its crowd come.
fn offset_sum(crowd: Int, riders: Int) -> Int {
  var sum = 0
  for rider in 0..riders { sum += ((2 * rider + 1) * slot_length).ceil_div(2 * crowd) }
  sum
}

const whole_offset_sums: List<Int> = List.filled_by(1 << crowd_bits, n => offset_sum(n, n))

inline fn quantile_of(bits: u64) -> Int { Int(bits >> (64 - quantiles.bits)) }

fn draw_arrivals(stop: Stop, rush: Time, edit rngs: [Rng]) -> Arrivals {
  require rngs.size == lanes

  last = Int(rush >> slot_bits)
  var slots = List.filled(last + 1, [Slot(0); lanes])
  var riders = [Riders(0); lanes], time_sum = [0; lanes]
  for at, edit row in slots {
    start = stop.opens + at * slot_length
    for lane in 0..lanes {
      crowd = stop.crowds[quantile_of(rngs[lane].next())]
      row[lane] = (riders[lane] << crowd_bits) | crowd

      // The end of the rush cuts its last slot short.
      comers = if at < last { crowd } else { arrived_by(crowd, rush) }
      offsets = if at < last { whole_offset_sums[crowd] } else { offset_sum(crowd, comers) }
      riders[lane] += comers
      time_sum[lane] += comers * start + offsets
    }
  }

  Arrivals { slots, riders, time_sum }
}

fn draw_leg(stop: Stop, edit rngs: [Rng]) -> Leg {
  require rngs.size == lanes

  var leg = Leg { drive: [0; lanes], rounding: [0; lanes] }
  for lane in 0..lanes {
    bits = rngs[lane].next()
    leg.drive[lane] = stop.drives[quantile_of(bits)]
    leg.rounding[lane] = i32(bits & ((1 << share_bits) - 1))
  }

  leg
}
