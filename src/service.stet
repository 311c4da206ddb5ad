// The buses that serve a corridor, and the timetable that they would keep on a calm morning.
import ./corridor { Corridor }

pub const hour = 3_600_000
pub const day = 24 * hour
pub const max_capacity = 5000

// Every time is in milliseconds. A morning starts at 0, and has to be over within a day.
pub type Time = i32 where 0 <= it <= day
pub type Late = i32 where 0 <= it <= 2 * day  // A Time, or the end of a drive that began at one.
pub type Span = i32 where 0 <= it <= hour
pub type Step = i32 where 1000 <= it <= 600_000
pub type TimePerRider = i32 where 0 <= it <= 60_000
pub type Load = i32 where 0 <= it <= max_capacity

pub data Service {
  capacity: Load where it >= 1,
  headway: Span where it >= 10_000,       // The planned gap between buses.
  rush: Time where 1 <= it <= 12 * hour,  // How long riders keep coming to each station.
  doors: Span,                            // What a visit takes even if nobody gets on or off.
  boarding: TimePerRider,
  alighting: TimePerRider,
  max_hold: Span,
  hold_step: Step? = none,  // If there is one, every hold is a whole number of these.
}

// The failure of a morning that would still have riders or buses on the corridor a day later.
pub data NeverClears {}

// The number of buses that the timetable gives to the rush.
pub fn Service.rush_buses(self) -> Size { Int(@rush).ceil_div(@headway) }

pub fn Service.buses_in_a_day(self) -> Size { day / Int(@headway) }

// Bus 0 leaves one headway into the morning, so that it finds as many riders as any other.
pub fn Service.dispatch_time(self, bus: Size) -> Time {
  require bus < @buses_in_a_day()

  Time((bus + 1) * Int(@headway))
}

// Returns when bus 0 would leave each station, if every drive and every crowd were the average.
pub fn timetable(corridor: Corridor, service: Service) -> List<Time> {
  var departures = List<Time>(), now = F64(service.headway), load = 0.0
  for station in corridor.stations {
    off = load * F64(station.alighting.units) / 10_000.0
    crowd = F64(station.riders_per_hour) * F64(service.headway) / F64(hour)
    on = min(crowd, F64(service.capacity) - (load - off))
    load += on - off
    now += F64(station.travel.units + service.doors)
      + off * F64(service.alighting)
      + on * F64(service.boarding)
    departures.push(Time(now.round().to_int(service.headway, day) else fail NeverClears {}))
  }

  departures
}
