// A corridor and its service, in the form that the simulation reads.
import ./corridor { Berths, Corridor }
import ./quantiles
import ./service { Service, Time, hour, timetable }

// Riders are drawn for one slot of time after another. Its length, about 16 seconds, is a power of
// two so that finding a moment's slot is a shift.
pub const slot_bits = 14
pub const slot_length = 1 << slot_bits

// The riders who come in one slot. The busiest station that a file can describe draws under 550.
pub type Crowd = i32 where 0 <= it <= 700

// A share of a bus's riders, in 65,536ths.
pub const share_bits = 16
pub type Share = i32 where 0 <= it <= 1 << share_bits

// A corridor's station, with its timetable and the tables that its riders and traffic come from.
pub data LineStation {
  berths: Berths,
  alighting: Share,
  planned: Time,       // When the timetable has bus 0 leave.
  opens: Time,         // When the rush starts here, which is one headway before that.
  drives: List<Time>,  // These two are tables of quantiles.
  crowds: List<Crowd>,
} where drives.size == quantiles.count, crowds.size == quantiles.count

pub data Line { service: Service, stations: List<LineStation> }

pub fn Line.of(corridor: Corridor, service: Service) -> Line {
  var stations = List<LineStation>()
  for at, planned in timetable(corridor, service) {
    station = corridor.stations[at]
    drives = quantiles.lognormal(station.travel.units, station.travel_spread.units)
    crowds = quantiles.poisson(F64(station.riders_per_hour * slot_length) / F64(hour))
    stations.push(LineStation {
      berths: station.berths,
      alighting: Share((station.alighting.units << share_bits) / 10_000),
      planned,
      opens: planned - service.headway,
      drives: drives.map(drive => Time(drive)),
      crowds: crowds.map(crowd => Crowd(crowd)),
    })
  }

  Line { service, stations }
}
