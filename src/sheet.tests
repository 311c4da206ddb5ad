// How both files are read: blank rows, columns that are unknown, repeated or missing, and stray
// quotes. What a row has to say is tested in corridor.tests and plans.tests.
import server/scenarios
import ./corridor { Corridor }
import ./holding { Plan, Post }
import ./main { bunching, printed, refusal }
import ./plans
import ./samples {
  Column, corridor_of, five_buses, five_stations, header, marked_stations, ragged_buses,
  ragged_stations, six_buses, two_plans, with_columns,
}

// What the command prints for the tidy example files.
const marked_options = "{six_buses} --max-hold 60s --mornings 50 --plans plans.csv"
const marked_report = """
  6 stations, and about 5,402 riders a morning.
  Every rule met the same 50 mornings. Times are in seconds for the average rider.
  Never at: Álamos.
  Always at: Centro.

  Rule                        Waiting  Extra aboard  Total         Saved  Left behind  Holds at
  plan "Mixed"                  114.6          66.0  180.6  27.73 ± 2.17         0.4%  Norte (headway), Centro (midway)
  leave midway between buses    114.6          66.2  180.8  27.49 ± 2.08         0.4%  Norte, Centro
  keep the full headway         114.4          67.6  182.0  26.31 ± 2.12         0.4%  Norte, Centro
  keep to the timetable         116.1          66.0  182.1  26.26 ± 1.91         0.2%  Norte, Centro
  plan "Today"                  119.5          67.6  187.1  21.23 ± 1.77         0.3%  Norte (timetable), Parque (timetable)
  keep 80% of the headway       121.1          67.4  188.4  19.89 ± 1.80         0.6%  Norte, Centro
  keep 60% of the headway       125.1          70.1  195.2  13.16 ± 1.25         0.8%  Norte, Centro, Museo
  no holding                    137.9          70.5  208.3             -         0.7%  -

  Best: plan "Mixed". It makes 45.1 holds a morning, which average 42.7 seconds.

  Add station  Saves a further
  Norte           22.12 ± 1.93
  Centro           5.61 ± 0.70

  Your plan  Saved against leave midway between buses
  Today                                  -6.27 ± 0.96
  Mixed                                   0.24 ± 0.33

  Every rider was delivered. Fullest bus: 160 of 160. Longest hold: 60s of 60s.
  """

fn plans_in(text: Str) -> List<Plan> { plans.parse(text, Corridor.parse(marked_stations)) }

type File = stations_file | plans_file

fn File.tidy(self) -> Str {
  if self is :stations_file { marked_stations } else { two_plans }
}

fn File.lines(self) -> List<Text> { @tidy().lines().map(line => "{line}") }

// Whether the command gets the same from these lines as from the tidy file.
fn File.reads_the_same(self, lines: [Text]) -> Bool {
  text = lines.join("\n")
  match self {
    :stations_file => Corridor.parse(text).stations == Corridor.parse(marked_stations).stations
    :plans_file => plans_in(text) == plans_in(two_plans)
  }
}

// Returns why the command refuses these lines, or nothing if it takes them.
fn File.refusal(self, lines: [Text]) -> Text {
  _ = @reads_the_same(lines) catch e { return "{e}" }
  ""
}

// Blank rows.

table Space | typed: Str {
  nothing   | ""
  one       | " "
  several   | "  \t"
  no_break  | "\u{a0}"
  quoted    | "\" \""
}

data BlankRow { place: u8, cells: List<Space> }

fn with_blank_rows(take lines: List<Text>, blanks: [BlankRow]) -> List<Text> {
  for blank in blanks {
    lines.insert(Int(blank.place) % (lines.size + 1), blank.cells.map(cell => cell.typed).join(","))
  }

  lines
}

test "blank rows change nothing" (file: File, blanks: List<BlankRow>) {
  expect file.reads_the_same(with_blank_rows(file.lines(), blanks))
}

test "a message's line counts the blank rows" (blanks: List<BlankRow>) {
  (good, bad) = each(("berths", "berth"), ("Museo,1,", "Museo,0,"), ("Museo,1,", "Museo,"))
  faulty = File.stations_file.lines().map(line => line.replace(good, bad))
  lines = with_blank_rows(faulty, blanks)
  at = lines.find_where(line => line.contains(bad)) else panic("one line has the fault")
  expect File.stations_file.refusal(lines).ends_with(", on line {at + 1}")
}

test "blank rows of any length are skipped, anywhere in both files" with scenarios {
  stations = marked_stations.replace("Centro,", ", , , , , ,\nCentro,")
  own_plans = two_plans.replace("Mixed,Norte", ", ,\nMixed,Norte")
  expect bunching(
    "line.csv {marked_options}",
    ",,,,,,\n{stations},,\n \n",
    ",,\n{own_plans},,,,,\n",
  ) == printed(marked_report)
}

// Unknown columns.

table Heading | typed: Str {
  untitled    | ""
  source      | "source"
  spaced      | " source "
  capital     | "Source"
  mark        | "mark"
}

table Note  | typed: Str {
  nothing   | ""
  word      | "survey"
  mark      | "never"
  ditto     | "\"\"\"\""
  two_lines | "\"in May,\nand in June\""
  commas    | "\",,,,,,,,,,,,,,,,,,,,\""
}

// A column that the command doesn't know. Its notes repeat down the file.
data Extra { place: u8, heading: Heading, notes: [Note; 3] }

fn Extra.column(self) -> Column {
  cells =
    List.filled_by(8, at => if at == 0 { "{@heading.typed}" } else { "{@notes[at % 3].typed}" })
  Column { cells, place: @place }
}

test "unknown columns change nothing" (file: File, extras: List<Extra>, blanks: List<BlankRow>) {
  lines = with_columns(file.tidy(), extras.map(extra => extra.column()))
  expect file.reads_the_same(with_blank_rows(lines, blanks))
}

test "a note beside a blank row changes nothing" (file: File, extras: List<Extra>, place: u8) {
  var lines = file.lines()
  lines.insert(1 + Int(place) % lines.size, ",".repeat(lines[0].count(",")))
  expect file.reads_the_same(with_columns(lines.join("\n"), extras.map(extra => extra.column())))
}

test "blank rows and unknown columns are skipped" {
  rows = "A,1,60,0,9,0,x,y\n,,,,,,,\n\nB,1,60,0,0,100,,\n,,,,,,,"
  expect Corridor.parse("{header},note,Note\n{rows}").stations
    == corridor_of("A,1,60,0,9,0\nB,1,60,0,0,100").stations
}

test "unknown columns may share a heading, span lines or look like marks" with scenarios {
  stations = """
    station,berths,travel_seconds,travel_spread_seconds,riders_per_hour,alight_percent,holding,source,source,guard
    Norte,3,120,50,900,0,,survey,GPS,always
    Álamos,2,90,30,400,5,never,"counted in May,
    and again in June",GPS,never
    Centro,2,80,25,600,30,always,survey,GPS,
    Museo,1,70,20,300,20,,survey,GPS,never
    Parque,2,90,30,500,40,,survey,GPS,
    Sur,3,100,30,0,100,,survey,GPS,
    """
  own_plans = """
    plan,station,rule,note,note
    Today,Norte,timetable,a,b
    Today,Parque,timetable,a,b
    Mixed,Norte,headway,always,
    Mixed,Centro,midway,never,
    """
  expect bunching("line.csv {marked_options}", stations, own_plans) == printed(marked_report)
}

test "a row whose only text is in unknown columns is skipped" with scenarios {
  stations = """
    Note,ALIGHT_PERCENT,riders_per_hour,Station,berths,travel_spread_seconds,travel_seconds
    survey,0,700,"Norte, Portal",2,45.5,110.125
    ,12.25,350,Prado,1,25,80
    ,100,0,Sur,2,30,90
    Counted in May,,,,,,
    """
  own_plans = """
    rule,plan,station,why
    80%,Today,"norte, portal",
    ,,,Agreed with the depot
    """
  options = "{five_buses} --max-hold 40s --plans plans.csv"
  expect bunching("line.csv {options}", stations, own_plans) == printed("""
    3 stations, and about 2,109 riders a morning.
    Every rule met the same 40 mornings. Times are in seconds for the average rider.

    Rule                        Waiting  Extra aboard  Total         Saved  Left behind  Holds at
    leave midway between buses     88.4          16.5  104.8  10.79 ± 0.87         0.0%  Norte, Portal
    keep the full headway          88.5          16.5  105.0  10.60 ± 0.82         0.0%  Norte, Portal
    keep to the timetable          88.7          16.5  105.2  10.40 ± 0.81         0.0%  Norte, Portal
    keep 80% of the headway        90.6          16.8  107.4   8.20 ± 0.89         0.0%  Norte, Portal
    plan "Today"                   90.6          16.8  107.4   8.20 ± 0.89         0.0%  Norte, Portal (80%)
    keep 60% of the headway        93.2          17.2  110.4   5.26 ± 0.84         0.0%  Norte, Portal
    no holding                     98.0          17.7  115.6             -         0.0%  -

    Best: leave midway between buses. It makes 27.4 holds a morning, which average 29.9 seconds.

    Add station    Saves a further
    Norte, Portal     10.79 ± 0.87

    Your plan  Saved against leave midway between buses
    Today                                  -2.59 ± 0.45

    Every rider was delivered. Fullest bus: 120 of 120. Longest hold: 40s of 40s.
    """)
}

// Known columns that are out of order, repeated or missing.

test "the columns may be in any order and capitals" {
  expect plans_in("Rule,note,STATION,Plan\nheadway,since May,Norte,A")
    == [Plan { origin: :given("A"), posts: [Post { station: 0, rule: :gap_100 }] }]
}

test "any known column that's there twice is refused by name" {
  file = each(File.all)
  names = file.lines()[0].split(',').map(name => "{name}")
  name = names[each(0..names.size)]
  lines = with_columns(file.tidy(), [Column { cells: [each(name, " {name.upper_ascii()} ")] }])
  expect file.refusal([","] + lines) == "{name}: two columns have this name, on line 2"
}

test "a known column that's there twice is refused by name" with scenarios {
  column = Column { cells: ["berths", "2", "2", "2", "2", "2", "2"] }
  stations = with_columns(marked_stations, [column]).join("\n")
  expect bunching("line.csv {six_buses} --max-hold 60s --mornings 20", stations)
    == refusal("line.csv: berths: two columns have this name, on line 1")
}

test "a missing column is refused on the header's line, even with no rows" {
  text = each("", "berths", "berths\n1")
  expect Corridor.parse(text) fails csv.RecordError { column: "station", line: 1, .. }
}

test "a plans file that lacks a column is refused" {
  expect plans_in("") fails csv.RecordError { column: "plan", .. }
  expect plans_in("station,rule\nNorte,60%") fails csv.RecordError { column: "plan", .. }
  expect plans_in("plan,rule\nA,60%") fails csv.RecordError { column: "station", .. }
  expect plans_in("plan,station") fails csv.RecordError { column: "rule", .. }
}

test "the command names the file, the missing column and the header's line" with scenarios {
  own_plans = "plan,station\nToday,A\n"
  expect bunching("line.csv {ragged_buses} --plans plans.csv", ragged_stations, own_plans)
    == refusal("plans.csv: rule: there's no column with this name, on line 1")
}

test "a missing column is blamed on the header, even below blank rows" with scenarios {
  stations = ",,,,,\n\n" + five_stations.replace("berths", "berth")
  reason = "berths: there's no column with this name (no field matches 'berth')"
  expect bunching("line.csv {five_buses} --max-hold 40s", stations)
    == refusal("line.csv: {reason}, on line 3")
}

test "the message for a missing column lists the unknown headings, as they were typed" {
  text = "plan,Stop,rule,Stop,notes"
  expect plans_in(text) fails csv.RecordError {
    column: "station",
    hint: "no field matches 'Stop' or 'notes'",
    ..,
  }
}

// Stray quotes.

// A column that has a ditto mark on these lines, counted from 0, and is otherwise empty.
fn ditto_column(place: u8, dittos: [Bool; 8]) -> Column {
  Column { cells: dittos.map(is_ditto => if is_ditto { "\"" } else { "" }), place }
}

test "a column of ditto marks never loses a row" (
  file: File,
  place: u8,
  dittos: [Bool; 8],
  blanks: List<BlankRow>,
) {
  lines = with_blank_rows(with_columns(file.tidy(), [ditto_column(place, dittos)]), blanks)
  expect file.refusal(lines) != "" or file.reads_the_same(lines)
}

test "two or more ditto marks are refused at the first" (file: File, place: u8, dittos: [Bool; 8]) {
  lines = with_columns(file.tidy(), [ditto_column(place, dittos)])
  if dittos[..lines.size].count(is_ditto => is_ditto) >= 2 and dittos.find(true) is some(first) {
    expect file.refusal(lines)
      .ends_with("swallowed a row, in the cell that begins on line {first + 1}")
  }
}

// The line that's blamed for swallowing a row, in a plans file with five columns.
fn swallowed_on(row: Str) -> Int? {
  text = "plan,station,rule,note,note\r\n{row}\r\n"
  _ = plans_in(text) catch SwallowedRow(cell) { return cell.line }

  none
}

test swallowed_on {
  "A,Norte,60%,,\"a,b,c\nd,e\""           => none
  "A,Norte,60%,,\"a,b,c\nd,e,f\""         => 2
  "A,Norte,60%,,\"a,b,c\rd,e,f\""         => 2
  "A,Norte,60%,,\"a,b,c,d,e,f\""          => none
  "A,Norte,60%,\"a,b\nc,d\",\"a,b\nc,d\"" => none
  "A,Norte,60%,\"a\r\nb\nc\",\",,\n,,\""  => 4
  ",\n\n\"A,,\n,,\",Norte,60%,,"          => 4
  "A,Norte,60%,\",\nA,Museo,60%,,\""      => 2
}

const swallowed = "a quote may have swallowed a row, in the cell that begins on line"

test "ditto marks that would drop a station are refused" with scenarios {
  column = Column { cells: ["source", "survey", `"`, `"`, "GPS", "GPS", "GPS"] }
  stations = with_columns(marked_stations, [column]).join("\n")
  expect bunching("line.csv {six_buses} --max-hold 60s --mornings 20", stations)
    == refusal("line.csv: {swallowed} 3")
}

test "ditto marks that would drop a plan's station are refused" with scenarios {
  own_plans = """
    plan,station,rule,since
    Today,Norte,timetable,May
    Today,Centro,timetable,"
    Today,Parque,timetable,"
    """
  expect bunching("line.csv {marked_options}", marked_stations, own_plans)
    == refusal("plans.csv: {swallowed} 3")
}
