// The stations of a corridor, in the order that buses reach them, and the CSV file that lists them.
import csv
import format { Flat }
import unicode
import ./sheet

// The simulation keeps times and counts in 32-bit lanes, and these ranges make them fit.
pub type Berths = Int where 1 <= it <= 100
pub type Seconds = Decimal(3) where 0 <= it <= 3600
pub type HourlyRiders = Int where 0 <= it <= 100_000
pub type Percent = Decimal(2) where 0 <= it <= 100

// Whether the planner has ruled holding at a station out or in. The `word` is what the file says,
// and the report lists the marked stations after the `label`.
pub table Mark | word: Str | label: Str? {
  unmarked     | ""        | none
  never        | "never"   | "Never at"
  always       | "always"  | "Always at"
}

fn Mark.read(cell: Str) -> Mark? {
  word = unicode.name_key(cell)
  Mark.all.first_where(mark => mark.word == word)
}

pub data Station {
  name: Text,
  berths: Berths,
  travel: Seconds,         // The mean drive from the station before, or else from the depot.
  travel_spread: Seconds,  // That drive's standard deviation.
  riders_per_hour: HourlyRiders,
  alighting: Percent,  // The share of a bus's riders who get off here.
  mark: Mark = :unmarked,
}

pub Station is csv.Csv {
  name as "station"
  travel as "travel_seconds"
  travel_spread as "travel_spread_seconds"
  alighting as "alight_percent"
  skip mark
}

// The mark is read as text, so that the message for an unknown one can name its station.
data StationRecord { station: Flat<Station>, holding: Text = "" }
StationRecord is csv.Csv

pub type Corridor { pub readonly stations: List<Station> } where stations.size >= 2

pub table Flaw        | message: Str {
  too_few_stations    | "a corridor needs at least two stations"
  blank_name          | "a station has no name"
  repeated_name       | "two stations have this name"
  spread_above_travel | "travel_spread_seconds can't be more than travel_seconds"
  boarding_at_the_end | "riders_per_hour has to be 0 at the last station"
  riding_past_the_end | "alight_percent has to be 100 at the last station"
  unknown_mark        | "holding has to be never, always or blank"
  always_at_the_end   | "holding can't be always at the last station"
}

pub data InvalidCorridor { flaw: Flaw, station: Text = "" }

pub InvalidCorridor is Shown {
  fn text(self) -> Text {
    if @station.is_blank() { "{@flaw.message}" } else { "{@station}: {@flaw.message}" }
  }
}

// The failure of a file that has marks in another column, and no `holding` column.
pub data StrayMarks { column: Text }

pub StrayMarks is Shown {
  fn text(self) -> Text {
    "{@column}: has a never or always mark, but marks go under the heading holding"
  }
}

pub fn Corridor.of(take stations: List<Station>) -> Corridor {
  if stations.size < 2 { fail InvalidCorridor { flaw: :too_few_stations } }

  var names = Set<Text>()
  for at, station in stations {
    if flaw_of(station, names, at == stations.size - 1) is some(flaw) {
      fail InvalidCorridor { flaw, station: station.name }
    }

    names.add(unicode.name_key(station.name))
  }

  Corridor { stations }
}

pub fn Corridor.parse(text: Str) -> Corridor {
  file = sheet.decode<StationRecord>(text, optional: ["holding"])
  if not file.columns.has("holding") {
    for column in file.skipped {
      if column.cells.any(cell => Mark.read(cell) is some(:never | :always)) {
        fail StrayMarks { column: column.title() }
      }
    }
  }

  var stations = List<Station>()
  for record in file.records {
    station = record.station.value
    mark = Mark.read(record.holding)
      else fail InvalidCorridor { flaw: :unknown_mark, station: station.name }
    stations.push(Station { ..station, mark })
  }

  Corridor.of(stations)
}

// Returns the positions of the stations with this mark, down the line.
pub fn Corridor.marked(self, mark: Mark) -> List<Size> {
  claim every at in result { at < @stations.size and @stations[at].mark == mark }
  claim every at, station in @stations {
    if station.mark == mark { result.has(at) }
  }

  var positions = List<Size>()
  for at, station in @stations {
    if station.mark == mark { positions.push(at) }
  }

  positions
}

pub fn Corridor.names(self, positions: [Size]) -> Text {
  positions.map(at => @stations[at].name).join(", ")
}

fn flaw_of(station: Station, earlier_names: Set<Text>, is_last: Bool) -> Flaw? {
  if station.name.is_blank() { return :blank_name }
  if earlier_names.has(unicode.name_key(station.name)) { return :repeated_name }
  if station.travel_spread > station.travel { return :spread_above_travel }
  if is_last and station.riders_per_hour > 0 { return :boarding_at_the_end }
  if is_last and station.alighting < 100 { return :riding_past_the_end }
  if is_last and station.mark is :always { return :always_at_the_end }
  none
}
