// A batch of mornings with every station filled in, for tests to read and change.
import ./line { Line }
import ./mornings { Arrivals, Leg, Mornings, Selection }

pub data Batch {
  buses: Size,
  arrivals: List<Arrivals>,  // By station.
  legs: List<List<Leg>>,     // By station, and then by bus.
}

pub fn Batch.draw(line: Line, seed: Int, first: Int, buses: Size) -> Batch {
  var drawn = Mornings.new(line)
  drawn.draw(Selection { seed, first }, buses)
  var arrivals = List.filled(line.stations.size, Arrivals {})
  var legs = List.filled(line.stations.size, List<Leg>())
  for at in 0..line.stations.size {
    drawn.fill_arrivals(at, edit arrivals[at])
    drawn.fill_legs(at, edit legs[at])
  }

  Batch { buses, arrivals, legs }
}
