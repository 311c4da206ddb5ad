// Adds up riders times milliseconds exactly, in 32-bit lanes, though the sums need 46 bits.
//
// An integer that wraps keeps a sum's low 32 bits, and a float is near enough to give the rest.
import ./mornings { Lane, lanes }
import ./service { Late, Load, Time }

// A sum of this many buses is under 2^46, so each of its 128 roundings is off by at most 2^21, and
// the estimate is well within the 2^31 that the low bits can correct.
pub const max_buses = 64

pub type RiderTime { low_bits: [u32; lanes] = [0; lanes], estimate: [F32; lanes] = [0.0; lanes] }

pub const zero = RiderTime {}

// Counts the time until some riders got off, less the drive that all those aboard have just made.
// Over a whole corridor, that leaves the times at which riders would have arrived with no driving.
pub inline fn RiderTime.add(
  edit self,
  lane: Lane,
  off: Load,
  docked: Late,
  aboard: Load,
  drive: Time,
) {
  @low_bits[lane] = @low_bits[lane] +% u32(off) *% u32(docked) -% u32(aboard) *% u32(drive)
  @estimate[lane] = F32(off).mul_add(F32(docked), F32(aboard).mul_add(-F32(drive), @estimate[lane]))
}

pub inline fn RiderTime.total(self, lane: Lane) -> Int {
  // It goes by way of 32 bits, which vectors can convert.
  estimate = (@estimate[lane] * (1.0 / 131_072.0)).to_int_clamped(-(1 << 30), 1 << 30) * 131_072
  estimate + i32.wrap(@low_bits[lane] -% u32.wrap(estimate))
}
