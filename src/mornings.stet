// Everything that's random about a batch of mornings, with one morning in each SIMD lane.
//
// It's all drawn before any bus moves, and without knowing the holding rule. That's what lets rival
// rules meet the same riders at the same moments, and the same traffic.
import cpu/simd
import ./dice { Dice }
import ./line { Crowd, Line, Stop, share_bits, slot_bits, slot_length }
import ./quantiles
import ./service { Time }

pub const lanes = dice.lanes
pub type Lane = Int where 0 <= it < lanes

// A number of riders at one station.
pub type Riders = i32 where 0 <= it < 1 << 22

// One slot's crowd in the low bits, and above them all the riders who came before it. They share a
// word so that one gather instruction fetches both.
pub type Slot = i32 where it >= 0
pub const crowd_bits = 10

// What's added to a fraction of a rider before it's rounded down, so that shares are right on
// average.
pub type Rounding = i32 where 0 <= it < 1 << share_bits

// What one bus meets on its way to one station.
pub data Leg { drive: [Time; lanes], rounding: [Rounding; lanes] }

// The riders who come to one station. Those of a slot are evenly spaced across it.
pub data Arrivals { slots: List<[Slot; lanes]>, riders: [Riders; lanes], largest_crowd: Crowd }

pub data Batch {
  buses: Size,
  arrivals: List<Arrivals>,  // By station.
  legs: List<List<Leg>>,     // By station, and then by bus.
}

// Draws the mornings whose numbers start at `first`. Each depends only on the seed and its own
// number, and drawing it again with more buses only adds to it.
pub fn Batch.draw(line: Line, seed: Int, first: Int, buses: Size) -> Batch {
  var source = Dice.new(seed, first)
  var arrivals = List<Arrivals>()
  for stop in line.stops {
    arrivals.push(draw_arrivals(stop, line.service.rush, edit source))
  }

  Batch { buses, arrivals, legs: draw_legs(line, buses, edit source) }
}

pub inline fn crowd_of(slot: Slot) -> i32 { slot & ((1 << crowd_bits) - 1) }

// Returns how many riders have come by `elapsed` into the rush, given the slot which that falls in.
pub inline fn arrived_by(slot: Slot, elapsed: Time) -> Riders {
  crowd = crowd_of(slot)
  (slot >> crowd_bits) + ((crowd * (elapsed & (slot_length - 1)) + slot_length / 2) >> slot_bits)
}

// The sum of the offsets into a slot at which the first `riders` of its crowd come.
fn offset_sum(crowd: Int, riders: Int) -> Int {
  var sum = 0
  for rider in 0..riders { sum += ((2 * rider + 1) * slot_length).ceil_div(2 * crowd) }
  sum
}

const whole_offset_sums: List<i32> = List.filled_by(1 << crowd_bits, n => i32(offset_sum(n, n)))

type Quantile = i32 where 0 <= it < quantiles.count

inline fn quantiles_of(bits: [u64; lanes]) -> [Quantile; lanes] {
  var picks = [Quantile(0); lanes]
  for lane in 0..lanes { picks[lane] = i32(bits[lane] >> (64 - quantiles.bits)) }
  picks
}

simd fn draw_arrivals(stop: Stop, rush: Time, edit source: Dice) -> Arrivals {
  simd.enable_gathers()
  var slots = List.filled(Int(rush >> slot_bits) + 1, [Slot(0); lanes])
  var rolling = source, before = [Riders(0); lanes], largest = [Crowd(0); lanes]
  for edit row in slots {
    picks = quantiles_of(rolling.roll())
    var crowds = [Crowd(0); lanes]
    for lane in 0..lanes { crowds[lane] = stop.crowds[Int(picks[lane])] }
    for lane in 0..lanes {
      row[lane] = (before[lane] << crowd_bits) | crowds[lane]
      before[lane] += crowds[lane]
      largest[lane] = max(largest[lane], crowds[lane])
    }
  }

  source = rolling

  // The end of the rush cuts its last slot short.
  var riders = [Riders(0); lanes]
  for lane in 0..lanes { riders[lane] = arrived_by(slots[slots.size - 1][lane], rush) }
  Arrivals { slots, riders, largest_crowd: largest.max() else 0 }
}

// Returns the sum of the times at which the riders come, if the rush starts at `opens`.
pub simd fn Arrivals.time_sums(self, opens: Time) -> [Int; lanes] {
  require @slots.size > 0

  simd.enable_gathers()
  last = @slots.size - 1
  var sums = [0; lanes]
  for at, row in @slots[..last] {
    start = Time(at * slot_length)
    var offsets = [i32(0); lanes]
    for lane in 0..lanes { offsets[lane] = whole_offset_sums[Int(crowd_of(row[lane]))] }
    for lane in 0..lanes {
      sums[lane] += Int(crowd_of(row[lane])) * Int(start) + offsets[lane]
    }
  }

  for lane, slot in @slots[last] {
    comers = Int(@riders[lane] - (slot >> crowd_bits))
    sums[lane] += comers * last * slot_length + offset_sum(crowd_of(slot), comers)
    sums[lane] += Int(@riders[lane]) * opens
  }

  sums
}

simd fn draw_legs(line: Line, buses: Size, edit source: Dice) -> List<List<Leg>> {
  simd.enable_gathers()
  var legs = List.filled(line.stops.size, List<Leg>())
  for _ in 0..buses {
    for at, stop in line.stops {
      bits = source.roll()
      picks = quantiles_of(bits)
      var leg = Leg { drive: [0; lanes], rounding: [0; lanes] }
      for lane in 0..lanes { leg.drive[lane] = stop.drives[Int(picks[lane])] }
      for lane in 0..lanes {
        leg.rounding[lane] = i32(bits[lane] & ((1 << share_bits) - 1))
      }

      legs[at].push(leg)
    }
  }

  legs
}
