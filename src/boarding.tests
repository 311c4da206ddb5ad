import ./batch { Batch }
import ./line { Line }
import ./quantiles
import ./samples { corridor_of, round_service }
import ./service { Service }

// A station whose crowds are anything up to the largest that a table allows at this pace.
fn line_at(pace: Pace, rush: Time) -> Line {
  service = Service { ..round_service, boarding: pace, rush }
  var line = Line.of(corridor_of("A,1,60,0,0,0\nB,1,60,0,0,100"), service)
  crowds = min(max_slot_boarding / max(Int(pace), 1), max_crowd) + 1
  line.stations[0].crowds =
    List.filled_by(quantiles.count, at => i32(at * crowds / quantiles.count))
  line
}

fn arrival_times(line: Line, arrivals: Arrivals, lane: Int) -> List<Int> {
  var times = List<Int>()
  for at, slot in arrivals.slots {
    crowd = Int(slot[lane]) % 1024
    for rider in 0..crowd {
      times.push(at * 16_384 + ((2 * rider + 1) * 8192).ceil_div(crowd))
    }
  }

  times.filter(time => time <= line.service.rush).map(time => time + line.stations[0].opens)
}

// Lets riders on one at a time, until the next hasn't come.
fn plain_wanting(times: [Int], pace: Int, start: Int, boarded: Int) -> Int {
  var count = boarded
  while count < times.size and times[count] <= start + (count - boarded) * pace { count += 1 }
  count
}

fn Table.wanting(self, lane: Int, start: Int, boarded: Int) -> Int {
  var scratch: Scratch<1> = Scratch.new()
  var wanting = [[Wanting(0); lanes]]
  @look_up(1, [[Unloaded(start); lanes]], [[Riders(boarded); lanes]], edit scratch, edit wanting)
  max(Int(wanting[0][lane]), boarded)
}

fn expect_exact(pace: Pace, rush: Time, seed: Int, lane: Int) {
  line = line_at(pace, rush)
  arrivals = Batch.draw(line, seed, 0, 1).arrivals[0]
  if arrivals.largest_crowd == 0 { return }
  times = arrival_times(line, arrivals, lane)
  var table = Table.new()
  table.fill(arrivals, line.stations[0].opens, pace)
  expect table.wanting(lane, 0, 0) == 0 and table.wanting(lane, 6 * day, 0) == times.size

  // Each bus just catches a rider, or just misses them.
  for rider in max(times.size - 150, 0)..times.size {
    boarded = max(rider - rider % 7, 0)
    catches = times[rider] - (rider - boarded) * pace
    for start in [catches - 1, catches] {
      expect table.wanting(lane, start, boarded) == plain_wanting(times, pace, start, boarded)
    }
  }
}

test "the table is right to the millisecond" (pace: Pace, rush: u16, seed: u16) {
  expect_exact(pace, Time(1 + 5 * Int(rush)), seed, Int(seed) % lanes)
}

test "it's right at the limits of the pace and the rush" {
  pace = Pace(each(0, 1, 800, 819, 820, 6144, max_slot_boarding))
  expect_exact(pace, Time(each(16_384, 12 * hour)), 1, lanes - 1)
}

test "a station whose riders come too fast gets no table" {
  arrivals = Batch.draw(line_at(819, hour), 1, 0, 1).arrivals[0]
  expect suits(arrivals, 819) and not suits(arrivals, 820)
  expect not suits(Arrivals { ..arrivals, largest_crowd: max_crowd + 1 }, 0)
}
