// Everything that's random about a batch of mornings, with one morning in each SIMD lane.
//
// It's all settled before any bus moves, and without knowing the holding rule. That's what lets
// rival rules meet the same riders at the same moments, and the same traffic.
part proofs/mornings

import cpu/simd
import ./dice { Dice }
import ./line { Crowd, Line, share_bits, slot_bits, slot_length }
import ./quantiles
import ./service { Time }

pub const lanes = dice.lanes
pub type Lane = Int where 0 <= it < lanes

// A number of riders at one station.
pub type Riders = i32 where 0 <= it < 1 << 22

// One slot's crowd in the low bits, and above them all the riders who came before it. They share a
// word so that one gather instruction fetches both.
pub type Slot = i32 where it >= 0
pub const crowd_bits = 10

// What's added to a fraction of a rider before it's rounded down, so that shares are right on
// average.
pub type Rounding = i32 where 0 <= it < 1 << share_bits

// What one bus meets on its way to one station.
pub data Leg { drive: [Time; lanes], rounding: [Rounding; lanes] }

// The riders who come to one station. Those of a slot are evenly spaced across it.
pub data Arrivals {
  slots: List<[Slot; lanes]> = [],
  riders: [Riders; lanes] = [0; lanes],
  largest_crowd: Crowd = 0,
}

// The riders of a slot. Those before and after the rush are empty.
pub spec fn Arrivals.crowd(self, lane: Lane, slot: Int) -> Int {
  if 0 <= slot < @slots.size { Int(@slots[slot][lane]) % (1 << crowd_bits) } else { 0 }
}

// The riders of all earlier slots.
pub spec fn Arrivals.before(self, lane: Lane, slot: Int) -> Int {
  known = min(slot, @slots.size - 1)
  if known < 0 { return 0 }
  Int(@slots[known][lane]) / (1 << crowd_bits) + if known < slot { @crowd(lane, known) } else { 0 }
}

// The riders who would have come by `elapsed` into the rush, if its end didn't cut a slot short.
pub spec fn Arrivals.spread(self, lane: Lane, elapsed: Int) -> Int {
  opaque
  slot = elapsed.floor_div(slot_length)
  into = elapsed - slot * slot_length
  @before(lane, slot) + (@crowd(lane, slot) * into + slot_length / 2) / slot_length
}

// The riders who have come by `elapsed` into the rush.
pub spec fn Arrivals.come_by(self, lane: Lane, elapsed: Int) -> Int {
  min(@spread(lane, elapsed), @riders[lane])
}

// Whether the running totals agree with the crowds.
pub spec fn Arrivals.add_up(self) -> Bool {
  every lane in 0..lanes {
    @before(lane, 0) == 0 and every slot in 0..@slots.size {
      @before(lane, slot + 1) == @before(lane, slot) + @crowd(lane, slot)
        and @crowd(lane, slot) <= @largest_crowd
    }
  }
}

// Whether they add up, and end with the rush.
pub spec fn Arrivals.cover(self, rush: Time) -> Bool {
  @add_up()
    and @slots.size == rush / slot_length + 1
    and every lane in 0..lanes { @riders[lane] == @spread(lane, rush) }
}

// A roll's top bits pick a quantile, and its bottom bits are a Rounding.
type Quantile = i32 where 0 <= it < quantiles.count
const quantile_shift = 64 - quantiles.bits
type LegBits = u32 where it < 1 << (quantiles.bits + share_bits)
const rounding_mask: u64 = (1 << share_bits) - 1

// Which of a seed's numbered mornings are in a batch.
pub data Selection { seed: Int, first: Int, count: Int where 1 <= it <= lanes = lanes }

// Spare lanes repeat the last morning. Any other might not clear, and that would fail the batch.
fn Selection.by_lane(self) -> [Int; lanes] {
  var numbers = [0; lanes]
  for lane in 0..lanes { numbers[lane] = @first + min(lane, @count - 1) }
  numbers
}

// A batch of mornings, kept small. A station's riders and traffic are only filled in on request.
pub type Mornings {
  pub readonly line: read Line,
  pub readonly buses: Size = 0,
  crowd_dice: List<Dice> = [],  // By station, as they are before its first slot.
  // By station, and then by bus: a quantile, and a rounding.
  leg_bits: List<[LegBits; lanes]> = [],
}

pub fn Mornings.new(line: Line) -> Mornings { Mornings { line } }

// Each morning depends only on the seed and its own number, and drawing it again with more buses
// only adds to it.
pub simd fn Mornings.draw(edit self, selection: Selection, buses: Size) {
  stations = @line.stations.size
  var source = Dice.new(selection.seed, selection.by_lane())
  @crowd_dice.clear()
  for _ in 0..stations {
    @crowd_dice.push(source)
    source = source.after(slot_count(@line.service.rush))
  }

  @buses = buses
  @leg_bits.grow_to(stations * buses, [0; lanes])
  for bus in 0..buses {
    for at in 0..stations {
      bits = source.roll()
      var packed = [LegBits(0); lanes]
      for lane in 0..lanes {
        packed[lane] =
          u32(((bits[lane] >> quantile_shift) << share_bits) | (bits[lane] & rounding_mask))
      }

      @leg_bits[at * buses + bus] = packed
    }
  }
}

// Replaces `arrivals` with a station's.
pub simd fn Mornings.fill_arrivals(self, at: Size, edit arrivals: Arrivals) {
  claim arrivals.cover(@line.service.rush)

  simd.enable_gathers()
  rush = @line.service.rush
  table = @line.stations[at].crowds[..quantiles.count]
  arrivals.slots.grow_to(slot_count(rush), [0; lanes])
  arrivals.slots.truncate(slot_count(rush))
  var source = copy @crowd_dice[at], before = [Riders(0); lanes], largest = [Crowd(0); lanes]
  for number, edit row in arrivals.slots {
    invariant every lane in 0..lanes {
      are_chained(arrivals.slots, number, lane, before[lane], largest[lane])
    }

    bits = source.roll()
    var picks = [Quantile(0); lanes], crowds = [Crowd(0); lanes]
    for lane in 0..lanes { picks[lane] = i32(bits[lane] >> quantile_shift) }
    for lane in 0..lanes { crowds[lane] = table[Int(picks[lane])] }
    for lane in 0..lanes {
      row[lane] = (before[lane] << crowd_bits) | crowds[lane]
      before[lane] += crowds[lane]
      largest[lane] = max(largest[lane], crowds[lane])
    }
  }

  // The end of the rush cuts its last slot short.
  last = copy arrivals.slots[arrivals.slots.size - 1]
  for lane in 0..lanes { arrivals.riders[lane] = arrived_by(last[lane], rush) }
  arrivals.largest_crowd = largest.max() else 0
  prove every lane in 0..lanes { arrivals.riders[lane] == arrivals.spread(lane, rush) } by {
    arrived_by_is_spread(arrivals, lane, rush)
  }
}

// Replaces `legs` with those that end at a station, by bus.
pub simd fn Mornings.fill_legs(self, at: Size, edit legs: List<Leg>) {
  simd.enable_gathers()
  table = @line.stations[at].drives[..quantiles.count]
  legs.clear()
  for packed in @leg_bits[at * @buses..(at + 1) * @buses] {
    var leg = Leg { drive: [0; lanes], rounding: [0; lanes] }
    for lane in 0..lanes { leg.drive[lane] = table[Int(packed[lane] >> share_bits)] }
    for lane in 0..lanes { leg.rounding[lane] = i32(packed[lane] & u32(rounding_mask)) }
    legs.push(leg)
  }
}

inline fn slot_count(rush: Time) -> Size { Int(rush >> slot_bits) + 1 }

pub inline fn crowd_of(slot: Slot) -> i32 { slot & ((1 << crowd_bits) - 1) }

// Returns how many riders have come by `elapsed` into the rush, given the slot which that falls in.
pub inline fn arrived_by(slot: Slot, elapsed: Time) -> Riders {
  crowd = crowd_of(slot)
  (slot >> crowd_bits) + ((crowd * (elapsed & (slot_length - 1)) + slot_length / 2) >> slot_bits)
}

// The sum of the offsets into a slot at which the first `riders` of its crowd come.
fn offset_sum(crowd: Int, riders: Int) -> Int {
  var sum = 0
  for rider in 0..riders { sum += ((2 * rider + 1) * slot_length).ceil_div(2 * crowd) }
  sum
}

const whole_offset_sums: List<i32> = List.filled_by(1 << crowd_bits, n => i32(offset_sum(n, n)))

// Returns the sum of the times at which the riders come, if the rush starts at `opens`.
pub simd fn Arrivals.time_sums(self, opens: Time) -> [Int; lanes] {
  require @slots.size > 0

  simd.enable_gathers()
  last = @slots.size - 1
  var sums = [0; lanes]
  for at, row in @slots[..last] {
    start = Time(at * slot_length)
    var offsets = [i32(0); lanes]
    for lane in 0..lanes { offsets[lane] = whole_offset_sums[Int(crowd_of(row[lane]))] }
    for lane in 0..lanes {
      sums[lane] += Int(crowd_of(row[lane])) * Int(start) + offsets[lane]
    }
  }

  for lane, slot in @slots[last] {
    comers = Int(@riders[lane] - (slot >> crowd_bits))
    sums[lane] += comers * last * slot_length + offset_sum(crowd_of(slot), comers)
    sums[lane] += Int(@riders[lane]) * opens
  }

  sums
}
