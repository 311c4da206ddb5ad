// These tests clutter the example files, and read them as the command does.
import ./corridor { Corridor }
import ./plans
import ./samples { Column, marked_stations, two_plans, with_columns }

type File = stations_file | plans_file

fn File.tidy(self) -> Str {
  if self is :stations_file { marked_stations } else { two_plans }
}

fn File.lines(self) -> List<Text> { @tidy().lines().map(line => "{line}") }

// Whether the command gets the same from these lines as from the tidy file.
fn File.reads_the_same(self, lines: [Text]) -> Bool {
  (text, corridor) = (lines.join("\n"), Corridor.parse(marked_stations))
  match self {
    :stations_file => Corridor.parse(text).stations == corridor.stations
    :plans_file => plans.parse(text, corridor) == plans.parse(two_plans, corridor)
  }
}

// Returns why the command refuses these lines, or nothing if it takes them.
fn File.refusal(self, lines: [Text]) -> Text {
  _ = @reads_the_same(lines) catch e { return "{e}" }
  ""
}

table Space | typed: Str {
  nothing   | ""
  one       | " "
  several   | "  \t"
  no_break  | "\u{a0}"
  quoted    | "\" \""
}

data BlankRow { place: u8, cells: List<Space> }

fn with_blank_rows(take lines: List<Text>, blanks: [BlankRow]) -> List<Text> {
  for blank in blanks {
    lines.insert(Int(blank.place) % (lines.size + 1), blank.cells.map(cell => cell.typed).join(","))
  }

  lines
}

test "blank rows change nothing" (file: File, blanks: List<BlankRow>) {
  expect file.reads_the_same(with_blank_rows(file.lines(), blanks))
}

test "a message's line counts the blank rows" (blanks: List<BlankRow>) {
  (good, bad) = each(("berths", "berth"), ("Museo,1,", "Museo,0,"), ("Museo,1,", "Museo,"))
  faulty = File.stations_file.lines().map(line => line.replace(good, bad))
  lines = with_blank_rows(faulty, blanks)
  at = lines.find_where(line => line.contains(bad)) else panic("one line has the fault")
  expect File.stations_file.refusal(lines).ends_with(", on line {at + 1}")
}

table Heading | typed: Str {
  untitled    | ""
  source      | "source"
  spaced      | " source "
  capital     | "Source"
  mark        | "mark"
}

table Note  | typed: Str {
  nothing   | ""
  word      | "survey"
  mark      | "never"
  ditto     | "\"\"\"\""
  two_lines | "\"in May,\nand in June\""
  commas    | "\",,,,,,,,,,,,,,,,,,,,\""
}

// A column that the command doesn't know. Its notes repeat down the file.
data Extra { place: u8, heading: Heading, notes: [Note; 3] }

fn Extra.column(self) -> Column {
  cells =
    List.filled_by(8, at => if at == 0 { "{@heading.typed}" } else { "{@notes[at % 3].typed}" })
  Column { cells, place: @place }
}

test "unknown columns change nothing" (file: File, extras: List<Extra>, blanks: List<BlankRow>) {
  lines = with_columns(file.tidy(), extras.map(extra => extra.column()))
  expect file.reads_the_same(with_blank_rows(lines, blanks))
}

test "a note beside a blank row changes nothing" (file: File, extras: List<Extra>, place: u8) {
  var lines = file.lines()
  lines.insert(1 + Int(place) % lines.size, ",".repeat(lines[0].count(",")))
  expect file.reads_the_same(with_columns(lines.join("\n"), extras.map(extra => extra.column())))
}

test "any known column that's there twice is refused by name" {
  file = each(File.all)
  names = file.lines()[0].split(',').map(name => "{name}")
  name = names[each(0..names.size)]
  lines = with_columns(file.tidy(), [Column { cells: [each(name, " {name.upper_ascii()} ")] }])
  expect file.refusal([","] + lines) == "{name}: two columns have this name, on line 2"
}

test "the message for a missing column lists the unknown headings, as they were typed" {
  text = "plan,Stop,rule,Stop,notes"
  expect plans.parse(text, Corridor.parse(marked_stations)) fails csv.RecordError {
    column: "station",
    hint: "no field matches 'Stop' or 'notes'",
    ..,
  }
}

// A column that has a ditto mark on these lines, counted from 0, and is otherwise empty.
fn ditto_column(place: u8, dittos: [Bool; 8]) -> Column {
  Column { cells: dittos.map(is_ditto => if is_ditto { "\"" } else { "" }), place }
}

test "a column of ditto marks never loses a row" (
  file: File,
  place: u8,
  dittos: [Bool; 8],
  blanks: List<BlankRow>,
) {
  lines = with_blank_rows(with_columns(file.tidy(), [ditto_column(place, dittos)]), blanks)
  expect file.refusal(lines) != "" or file.reads_the_same(lines)
}

test "two or more ditto marks are refused at the first" (file: File, place: u8, dittos: [Bool; 8]) {
  lines = with_columns(file.tidy(), [ditto_column(place, dittos)])
  if dittos[..lines.size].count(is_ditto => is_ditto) >= 2 and dittos.find(true) is some(first) {
    expect file.refusal(lines)
      .ends_with("swallowed a row, in the cell that begins on line {first + 1}")
  }
}

// The line that's blamed for swallowing a row, in a plans file with five columns.
fn swallowed_on(row: Str) -> Int? {
  text = "plan,station,rule,note,note\r\n{row}\r\n"
  _ = plans.parse(text, Corridor.parse(marked_stations)) catch SwallowedRow(cell) {
    return cell.line
  }

  none
}

test swallowed_on {
  "A,Norte,60%,,\"a,b,c\nd,e\""           => none
  "A,Norte,60%,,\"a,b,c\nd,e,f\""         => 2
  "A,Norte,60%,,\"a,b,c\rd,e,f\""         => 2
  "A,Norte,60%,,\"a,b,c,d,e,f\""          => none
  "A,Norte,60%,\"a,b\nc,d\",\"a,b\nc,d\"" => none
  "A,Norte,60%,\"a\r\nb\nc\",\",,\n,,\""  => 4
  ",\n\n\"A,,\n,,\",Norte,60%,,"          => 4
  "A,Norte,60%,\",\nA,Museo,60%,,\""      => 2
}
