// Files, corridors and services that several modules' tests share.
import random
import ./corridor { Corridor }
import ./holding { Plan, Post, Rule }
import ./line { Line }
import ./service { Service, Step }

pub const header =
  "station,berths,travel_seconds,travel_spread_seconds,riders_per_hour,alight_percent"

pub fn stations_csv(rows: Str) -> Text { "{header}\n{rows}" }

pub fn plans_csv(rows: Str) -> Text { "plan,station,rule\n{rows}\n" }

pub fn corridor_of(rows: Str) -> Corridor { Corridor.parse(stations_csv(rows)) }

// Buses reach A at ragged times and nearly empty, and most riders wait at C. Holding at A is cheap.
pub const ragged_rows = "A,2,100,45,20,0\nB,2,60,0,200,0\nC,2,60,0,900,0\nD,2,60,0,0,100"
pub const ragged_stations = stations_csv(ragged_rows)
pub const ragged_buses = "--capacity 200 --headway 100s --max-hold 30s --rush 1000s --mornings 64"
pub const ragged_report: Str = embed "ragged_report.txt"

pub const three_stations =
  stations_csv("Norte,2,120,40,600,0\nCentro,2,80,25,500,30\nSur,2,100,30,0,100")

pub const three_buses = "--capacity 120 --headway 240s --max-hold 10m --rush 60m --mornings 50"

// With `six_buses`, holding at A saves about 10 seconds a rider, and holding at C loses more.
pub const four_stations =
  stations_csv("A,2,120,30,900,0\nB,2,120,40,300,0\nC,2,120,40,100,10\nD,2,120,30,0,100")

pub const five_stations = stations_csv("""
  Norte,2,110,45,700,0
  Prado,1,80,25,350,10
  Flores,2,95,30,500,25
  Museo,1,70,20,200,35
  Sur,2,90,30,0,100
  """)
pub const five_buses = "--capacity 120 --headway 150s --mornings 40"

// Álamos is marked never, and Centro always.
pub const marked_stations: Str = embed "../examples/marked.csv"
pub const two_plans: Str = embed "../examples/plans.csv"

// The same stations, without their last column, which has the marks.
pub const six_stations = marked_stations.lines().map(line => "{line.cut_last(',').0}\n").join("")
pub const six_buses = "--capacity 160 --headway 180s"

pub const caracas: Str = embed "../examples/caracas.csv"

// A column to add to a CSV file. Its first cell is its heading, and any that it lacks are empty.
pub data Column {
  cells: List<Text>,  // As they're typed, with any quotes.
  place: u8? = none,  // It goes last if it has none. A place that's past the end wraps around.
}

// Adds columns to a file that has no quotes. It returns the rows, since a new cell may span lines.
pub fn with_columns(file: Str, columns: [Column]) -> List<Text> {
  var rows = List<Text>()
  for at, line in file.lines() {
    var cells = line.split(',').map(cell => "{cell}")
    for column in columns {
      place = column.place.map(drawn => Int(drawn) % (cells.size + 1)) else cells.size
      cells.insert(place, column.cells.get(at) else "")
    }

    rows.push(cells.join(","))
  }

  rows
}

// Gives a stations file the column `holding`, with these words at the named stations.
pub fn with_marks(stations: Str, marks: [(Str, Str)]) -> Text {
  var cells: List<Text> = ["holding"]
  for row in stations.lines()[1..] {
    cells.push(marks.first_where(mark => row.starts_with("{mark.0},"))?.1 else "")
  }

  with_columns(stations, [Column { cells }]).join("\n")
}

// A plan with these rules, by station.
pub fn plan_with(rules: [Rule?]) -> Plan {
  var posts = List<Post>()
  for station, choice in rules {
    if choice is some(rule) { posts.push(Post { station, rule }) }
  }

  Plan { origin: :given("Mixed"), posts }
}

// A bus of 50 every 100 seconds, with round numbers that are easy to follow by hand.
pub const round_service = Service {
  capacity: 50,
  headway: 100_000,
  rush: 1_000_000,
  doors: 10_000,
  boarding: 1000,
  alighting: 500,
  max_hold: 30_000,
}

// A short corridor with anything from no traffic to gridlock, and from empty to overflowing buses.
pub fn random_line(edit rng: random.Rng) -> Line {
  count = rng.between(2, 6)
  var rows = ""
  for at in 0..count {
    is_last = at == count - 1
    travel = one_of(edit rng, [0, 5, 60, 200])
    spread = travel * one_of(edit rng, [0, 1, 4]) / 4
    riders = if is_last { 0 } else { one_of(edit rng, [0, 30, 400, 1500]) }
    alighting = if is_last { 100 } else { one_of(edit rng, [0, 13, 50, 100]) }
    rows.add("S{at},{rng.between(1, 3)},{travel},{spread},{riders},{alighting}\n")
  }

  Line.of(corridor_of(rows), Service {
    capacity: i32(one_of(edit rng, [7, 20, 60, 5000])),
    headway: i32(one_of(edit rng, [10_000, 45_000, 120_000])),
    rush: i32(one_of(edit rng, [1, 16_384, 200_000, 400_001])),
    doors: i32(one_of(edit rng, [0, 12_000])),
    boarding: i32(one_of(edit rng, [0, 700, 3000])),
    alighting: i32(one_of(edit rng, [0, 400])),
    max_hold: i32(one_of(edit rng, [0, 1, 20_000, 3_600_000])),
    hold_step: random_step(edit rng),
  })
}

// Half of the time, there's none.
pub fn random_step(edit rng: random.Rng) -> Step? {
  if rng.chance(0.5) { return none }
  Step(one_of(edit rng, [1000, 2501, 10_000, 15_000, 600_000]))
}

fn one_of(edit rng: random.Rng, choices: [Int]) -> Int { choices[rng.below(choices.size)] }
