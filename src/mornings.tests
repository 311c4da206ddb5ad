import random
import ./batch { Batch }
import ./plain_mornings
import ./samples { corridor_of, random_line, round_service }
import ./service { Service }

fn short_line() -> Line {
  Line.of(corridor_of("A,1,60,20,1800,0\nB,1,30,0,360,50\nC,1,40,9,0,100"), round_service)
}

test "the lanes draw what the plain version does" (seed: i32, first: u16) {
  var rng = random.new(seed)
  line = random_line(edit rng)
  expect Batch.draw(line, seed, first, 5) == plain_mornings.draw(line, seed, first, 5)
}

test "a morning depends on its seed and its number, and not on its lane" {
  line = short_line()
  batch = Batch.draw(line, 7, 0, 3)
  shifted = Batch.draw(line, 7, 5, 3)
  expect batch.arrivals[0].slots.map(row => row[5]) == shifted.arrivals[0].slots.map(row => row[0])
  expect batch.legs[2].map(leg => leg.drive[5]) == shifted.legs[2].map(leg => leg.drive[0])
  expect batch.arrivals[0].time_sums(0)[0] != batch.arrivals[0].time_sums(0)[1]
  expect batch.arrivals != Batch.draw(line, 8, 0, 3).arrivals
}

test "more buses only add to a morning" {
  line = short_line()
  few = Batch.draw(line, 7, 0, 3)
  many = Batch.draw(line, 7, 0, 9)
  expect many.arrivals == few.arrivals
  for at in 0..3 { expect many.legs[at][..3] == few.legs[at][..] }
}

test "riders and drives average what the planner gave" {
  line = short_line()
  var riders = 0, drives = 0
  for first in 0..1024 by lanes {
    batch = Batch.draw(line, 1, first, 10)
    for lane in 0..lanes {
      riders += batch.arrivals[0].riders[lane]
      for leg in batch.legs[0] { drives += leg.drive[lane] }
      expect batch.arrivals[2].riders[lane] == 0
    }
  }

  // Each margin is three standard errors.
  expect (F64(riders) / 1024.0 - 500.0).abs() < 2.1
  expect (F64(drives) / 10_240.0 - 60_000.0).abs() < 600.0
}

test "the totals agree with watching the platform each millisecond" {
  rush = Time(each(1, slot_length - 1, slot_length, 40_000))
  line = Line.of(corridor_of("A,1,60,0,9000,0\nB,1,0,0,0,100"), Service { ..round_service, rush })
  arrivals = Batch.draw(line, 3, 0, 1).arrivals[0]
  var seen = 0, time_sum = 0
  for elapsed in 0..=Int(rush) {
    now = Int(arrived_by(arrivals.slots[elapsed / slot_length][4], Time(elapsed)))
    expect now >= seen
    time_sum += (now - seen) * (line.stations[0].opens + elapsed)
    seen = now
  }

  expect (Int(arrivals.riders[4]), arrivals.time_sums(line.stations[0].opens)[4])
    == (seen, time_sum)
}

test "the busiest station and the slowest drive fit their lanes" {
  service = Service { ..round_service, rush: 43_200_000 }
  line = Line.of(corridor_of("A,1,3600,3600,100000,0\nB,1,0,0,0,100"), service)
  expect Batch.draw(line, 1, 0, 1).arrivals[0].riders.all(n => 1_195_000 < n < 1_205_000)
}
