// Sixteen of the library's random generators, side by side in SIMD lanes.
//
// The library keeps its state private, so this repeats its two algorithms: SplitMix64 for the
// seeding, and xoshiro256** for the numbers.

pub const lanes = 16

// The step between SplitMix64's states.
const golden_gamma: u64 = 0x9e37_79b9_7f4a_7c15

pub type Dice { a: [u64; lanes], b: [u64; lanes], c: [u64; lanes], d: [u64; lanes] }

// Lane k gives the numbers of `random.stream(seed, streams[k])`.
pub fn Dice.new(seed: Int, streams: [Int; lanes]) -> Dice {
  Dice {
    a: seed_words(seed, streams, 1),
    b: seed_words(seed, streams, 2),
    c: seed_words(seed, streams, 3),
    d: seed_words(seed, streams, 4),
  }
}

// Each stream takes the next four numbers of SplitMix64.
fn seed_words(seed: Int, streams: [Int; lanes], word: Int) -> [u64; lanes] {
  var words = [u64(0); lanes]
  for lane in 0..lanes {
    var bits = u64.wrap(seed) +% u64.wrap(4 * streams[lane] + word) *% golden_gamma
    bits = (bits ^ (bits >> 30)) *% 0xbf58_476d_1ce4_e5b9
    bits = (bits ^ (bits >> 27)) *% 0x94d0_49bb_1331_11eb
    words[lane] = bits ^ (bits >> 31)
  }

  words
}

// Returns 64 random bits for each lane.
pub inline fn Dice.roll(edit self) -> [u64; lanes] {
  var bits = [u64(0); lanes]
  for lane in 0..lanes {
    (a, b, c, d) = (@a[lane], @b[lane], @c[lane], @d[lane])
    bits[lane] = (b *% 5).rotate_left(7) *% 9
    @a[lane] = a ^ b ^ d
    @b[lane] = a ^ b ^ c
    @c[lane] = a ^ c ^ (b <<% 17)
    @d[lane] = (b ^ d).rotate_left(45)
  }

  bits
}

// Returns the dice as they'll be after this many rolls.
pub simd fn Dice.after(self, rolls: Size) -> Dice {
  var later = copy self
  for _ in 0..rolls { _ = later.roll() }
  later
}
