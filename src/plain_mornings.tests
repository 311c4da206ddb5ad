// Draws mornings one number at a time, with the library's generator.
import random { Rng }
import ./batch { Batch }
import ./line { Crowd, Line, LineStation }
import ./mornings { Arrivals, Leg, Riders, Slot, lanes }
import ./service { Time }

pub fn draw(line: Line, seed: Int, first: Int, buses: Size) -> Batch {
  var rngs = List.filled_by(lanes, lane => random.stream(seed, first + lane))
  var arrivals = List<Arrivals>(), legs = List.filled(line.stations.size, List<Leg>())
  for station in line.stations {
    arrivals.push(draw_arrivals(station, line.service.rush, edit rngs))
  }

  for _ in 0..buses {
    for at, station in line.stations { legs[at].push(draw_leg(station, edit rngs)) }
  }

  Batch { buses, arrivals, legs }
}

fn draw_arrivals(station: LineStation, rush: Time, edit rngs: [Rng]) -> Arrivals {
  var slots = List.filled(Int(rush) / 16_384 + 1, [Slot(0); lanes])
  var riders = [Riders(0); lanes], largest_crowd = Crowd(0)
  for at, edit row in slots {
    for lane in 0..lanes {
      crowd = station.crowds[Int(rngs[lane].next() >> 52)]
      row[lane] = riders[lane] * 1024 + crowd
      largest_crowd = max(largest_crowd, crowd)
      for rider in 0..Int(crowd) {
        elapsed = at * 16_384 + ((2 * rider + 1) * 8192).ceil_div(crowd)
        if elapsed > rush { break }
        riders[lane] += 1
      }
    }
  }

  Arrivals { slots, riders, largest_crowd }
}

fn draw_leg(station: LineStation, edit rngs: [Rng]) -> Leg {
  var leg = Leg { drive: [0; lanes], rounding: [0; lanes] }
  for lane in 0..lanes {
    bits = rngs[lane].next()
    leg.drive[lane] = station.drives[Int(bits >> 52)]
    leg.rounding[lane] = i32(bits % 65_536)
  }

  leg
}
