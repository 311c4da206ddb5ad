// Adds up riders times milliseconds exactly, in 32-bit lanes, though the sums need 46 bits.
//
// An integer that wraps keeps a sum's low 32 bits, and a float is near enough to give the rest.
import ./mornings { Lane, lanes }
import ./service { Late, Load, Time, day, max_capacity }

// A sum of this many buses is under 2^46, so the estimate stays well within the 2^31 that the low
// bits can correct.
pub const max_buses = 64
const most_per_bus = max_capacity * 2 * Int(day)
const error_per_bus = 1e7

pub type RiderTime {
  low_bits: [u32; lanes] = [0; lanes],
  estimate: [F32; lanes] = [0.0; lanes],
  pub readonly exact: ProofOnly<[Int; lanes]> = proof_only([0; lanes]),
  pub readonly buses: ProofOnly<[Int; lanes]> = proof_only([0; lanes]),  // How many were added.
}
  claim every lane in 0..lanes {
    stand_for(@low_bits[lane], @estimate[lane], @exact[lane], @buses[lane])
  }

spec fn stand_for(low_bits: u32, estimate: F32, exact: Int, buses: Int) -> Bool {
  0 <= buses <= max_buses
    and exact.abs() <= buses * most_per_bus
    and low_bits == exact.floor_mod(1 << 32)
    and (F64(estimate) - F64(exact)).abs() <= F64(buses) * error_per_bus
}

pub const zero = RiderTime {}

// Counts the time until some riders got off, less the drive that all those aboard have just made.
// Over a whole corridor, that leaves the times at which riders would have arrived with no driving.
pub inline fn RiderTime.add(
  edit self,
  lane: Lane,
  off: Load,
  docked: Late,
  aboard: Load,
  drive: Time,
) {
  proved require @buses[lane] < max_buses
  spec added = Int(off) * Int(docked) - Int(aboard) * Int(drive)
  claim @exact == (old @exact).with_item_at(lane, (old @exact)[lane] + added)
  claim @buses == (old @buses).with_item_at(lane, (old @buses)[lane] + 1)

  proof error_grows_slowly(@estimate[lane], @exact[lane], @buses[lane], off, docked, aboard, drive)
  @low_bits[lane] = add_low_bits(@low_bits[lane], off, docked, aboard, drive)
  @estimate[lane] = add_estimate(@estimate[lane], off, docked, aboard, drive)
  @exact = proof_only(@exact.with_item_at(lane, @exact[lane] + added))
  @buses = proof_only(@buses.with_item_at(lane, @buses[lane] + 1))
}

pub inline fn RiderTime.total(self, lane: Lane) -> Int {
  claim result == @exact[lane]

  estimate = whole_number_near(@estimate[lane])
  prove (estimate - @exact[lane]).abs() < 1_000_000_000 by {
    is_near(@estimate[lane], @exact[lane])
  }

  estimate + i32.wrap(@low_bits[lane] -% u32.wrap(estimate))
}

inline fn add_low_bits(bits: u32, off: Load, docked: Late, aboard: Load, drive: Time) -> u32 {
  claim result == (bits + Int(off) * Int(docked) - Int(aboard) * Int(drive)).floor_mod(1 << 32)

  bits +% u32(off) *% u32(docked) -% u32(aboard) *% u32(drive)
}

inline fn add_estimate(sum: F32, off: Load, docked: Late, aboard: Load, drive: Time) -> F32 {
  F32(off).mul_add(F32(docked), F32(aboard).mul_add(-F32(drive), sum))
}

// It goes by way of 32 bits, which vectors can convert.
inline fn whole_number_near(estimate: F32) -> Int {
  (estimate * (1.0 / 131_072.0)).to_int_clamped(-(1 << 30), 1 << 30) * 131_072
}

proof fn error_grows_slowly(
  sum: F32,
  exact: Int,
  buses: Int,
  off: Load,
  docked: Late,
  aboard: Load,
  drive: Time,
) {
  require 0 <= buses < max_buses, -buses * most_per_bus <= exact <= buses * most_per_bus
  require (F64(sum) - F64(exact)).abs() <= F64(buses) * error_per_bus

  spec next = exact + Int(off) * Int(docked) - Int(aboard) * Int(drive)
  claim (F64(add_estimate(sum, off, docked, aboard, drive)) - F64(next)).abs()
    <= F64(buses + 1) * error_per_bus
}

proof fn is_near(estimate: F32, exact: Int) {
  require -max_buses * most_per_bus <= exact <= max_buses * most_per_bus
  require (F64(estimate) - F64(exact)).abs() <= F64(max_buses) * error_per_bus
  claim (whole_number_near(estimate) - exact).abs() < 1_000_000_000
}
