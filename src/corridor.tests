import ./samples { Column, corridor_of, stations_csv, with_columns, with_marks }

test "a row becomes a station" {
  corridor = corridor_of("Héroes, 2, 80.5, 30, 480, 12.25\nEnd,1,60,0,0,100\n")
  expect corridor.stations.size == 2
  expect corridor.stations[0] == Station {
    name: "Héroes",
    berths: 2,
    travel: 80.5,
    travel_spread: 30,
    riders_per_hour: 480,
    alighting: 12.25,
  }
}

fn flaw_in(rows: Str) -> Flaw? {
  _ = corridor_of(rows) catch InvalidCorridor(invalid) { return invalid.flaw }
  none
}

test flaw_in {
  ""                                  => :too_few_stations
  "A,1,60,0,0,100"                    => :too_few_stations
  " ,1,60,0,9,0\nB,1,60,0,0,100"      => :blank_name
  "A,1,60,0,9,0\nA,1,60,0,0,100"      => :repeated_name
  "A,1,60,60.001,9,0\nB,1,60,0,0,100" => :spread_above_travel
  "A,1,60,60,9,0\nB,1,60,0,0,100"     => none
  "A,1,60,0,9,0\nB,1,60,0,1,100"      => :boarding_at_the_end
  "A,1,60,0,9,0\nB,1,60,0,0,99.99"    => :riding_past_the_end
}

test "a name is repeated even if it's typed another way" {
  // These have a separate accent, a no-break space at the end, and capitals.
  again = each("He\u{301}roes", "Héroes\u{a0}", "HÉROES")
  expect flaw_in("Héroes,1,60,0,9,0\n{again},1,60,0,0,100") == :repeated_name
  expect flaw_in("Heroes,1,60,0,9,0\n{again},1,60,0,0,100") is none
}

test "a number outside its range is refused, with its line" {
  row = each(
    "A,0,60,0,9,0",
    "A,1,-1,0,9,0",
    "A,1,3601,0,9,0",
    "A,1,60,0,100001,0",
    "A,1,60,0,9,101",
  )
  expect corridor_of("{row}\nB,1,60,0,0,100") fails csv.RecordError { line: 2, .. }
}

const a_to_c = stations_csv("A,1,60,0,9,0\nB,1,60,0,9,0\nC,1,60,0,0,100")

test "a station is marked whatever the capitals and spaces, in its word or the heading" {
  heading = each("holding", "Holding", " HOLDING ")
  stations = stations_csv(List.filled_by(6, at => "S{at},1,60,0,0,100").join("\n"))
  marks = Column { cells: [heading, "ALWAYS", "", " Never ", "always\u{a0}", " ", "never"] }
  corridor = Corridor.parse(with_columns(stations, [marks]).join("\n"))
  expect corridor.marked(:always) == [0, 3]
  expect corridor.marked(:never) == [2, 5]
  expect corridor.marked(:unmarked) == [1, 4]
}

test "an unknown mark, or always at the last station, is refused with its station" {
  word = each("sometimes", "no", "barred", "unmarked", "never always")
  expect Corridor.parse(with_marks(a_to_c, [("B", word)])) fails InvalidCorridor {
    flaw: :unknown_mark,
    station: "B",
  }

  expect Corridor.parse(with_marks(a_to_c, [("C", "always")])) fails InvalidCorridor {
    flaw: :always_at_the_end,
    station: "C",
  }
}

table Heading | typed: Str | named: Str? {
  proper      | " Holding" | "holding"
  plural      | "holdings" | "holdings"
  spaced      | " Hold At" | "Hold At"
  untitled    | ""         | none
  just_spaces | "  "       | none
}

table Cell   | typed: Str      | mark: Mark? {
  empty      | ""              | :unmarked
  never      | "never"         | :never
  loud_never | " NEVER\u{a0}"  | :never
  always     | "Always "       | :always
  remark     | "never on time" | none
}

// A column after the usual six, with cells for the first two of three stations.
data Extra { heading: Heading, cells: [Cell; 2] }

fn Extra.has_mark(self) -> Bool { @cells.any(cell => cell.mark is some(:never | :always)) }

fn Extra.column(self) -> Column {
  Column { cells: [@heading.typed, @cells[0].typed, @cells[1].typed] }
}

test "a mark is followed, or else the file is refused" (drawn: [Extra; 3], count: u8) {
  columns = drawn[..Int(count) % 4]
  holding = columns.filter(column => column.heading is :proper)
  stray = if holding.is_empty() { columns.find_where(column => column.has_mark()) } else { none }
  rows = with_columns(a_to_c, columns.map(extra => extra.column()))
  corridor = Corridor.parse(rows.join("\n")) catch e {
    if stray is some(at) {
      expect "{e}".starts_with("{columns[at].heading.named else "column {7 + at}"}: ")
    } else {
      expect holding.size > 1 or holding.any(column => column.cells.has(:remark))
    }

    return
  }

  expect stray is none
  for at in 0..2 {
    expect corridor.stations[at].mark
      == if holding is [column] { column.cells[at].mark } else { Mark.unmarked }
  }
}
