// Corridors and services that several modules' tests share.
import ./corridor { Corridor }
import ./service { Service }

pub const header =
  "station,berths,travel_seconds,travel_spread_seconds,riders_per_hour,alight_percent"

pub fn corridor_of(rows: Str) -> Corridor { Corridor.parse("{header}\n{rows}") }

// A bus of 50 every 100 seconds, with round numbers that are easy to follow by hand.
pub const round_service = Service {
  capacity: 50,
  headway: 100_000,
  rush: 1_000_000,
  doors: 10_000,
  boarding: 1000,
  alighting: 500,
  max_hold: 30_000,
}
