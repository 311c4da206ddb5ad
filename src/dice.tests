import random

test "each lane gives the numbers of the library's stream" (seed: Int, first: u32) {
  var streams = [0; lanes]
  for lane in 0..lanes { streams[lane] = Int(first) + lane }
  var dice = Dice.new(seed, streams)
  var rngs = List.filled_by(lanes, lane => random.stream(seed, streams[lane]))
  for _ in 0..20 {
    for lane, bits in dice.roll() { expect bits == rngs[lane].next() }
  }
}
