import random

test "each lane gives the numbers of the library's stream" (seed: Int, first: u32) {
  var dice = Dice.new(seed, first)
  var rngs = List.filled_by(lanes, lane => random.stream(seed, Int(first) + lane))
  for _ in 0..20 {
    for lane, bits in dice.roll() { expect bits == rngs[lane].next() }
  }
}
