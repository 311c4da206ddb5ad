// These tests clutter the example files, and read them as the command does.
import ./corridor { Corridor }
import ./plans

const stations_text: Str = embed "../examples/marked.csv"
const plans_text: Str = embed "../examples/plans.csv"

type File = stations_file | plans_file

fn File.lines(self) -> List<Text> {
  text = if self is :stations_file { stations_text } else { plans_text }
  text.lines().map(line => "{line}")
}

// Whether the command gets the same from these lines as from the tidy file.
fn File.reads_the_same(self, lines: [Text]) -> Bool {
  (text, corridor) = (lines.join("\n"), Corridor.parse(stations_text))
  match self {
    :stations_file => Corridor.parse(text).stations == corridor.stations
    :plans_file => plans.parse(text, corridor) == plans.parse(plans_text, corridor)
  }
}

table Space | typed: Str {
  nothing   | ""
  one       | " "
  several   | "  \t"
  no_break  | "\u{a0}"
  quoted    | "\" \""
}

data BlankRow { place: u8, cells: List<Space> }

fn with_blank_rows(take lines: List<Text>, blanks: [BlankRow]) -> List<Text> {
  for blank in blanks {
    lines.insert(Int(blank.place) % (lines.size + 1), blank.cells.map(cell => cell.typed).join(","))
  }

  lines
}

test "blank rows change nothing" (file: File, blanks: List<BlankRow>) {
  expect file.reads_the_same(with_blank_rows(file.lines(), blanks))
}

test "a message's line counts the blank rows" (blanks: List<BlankRow>) {
  (good, bad) = each(("berths", "berth"), ("Museo,1,", "Museo,0,"), ("Museo,1,", "Museo,"))
  faulty = File.stations_file.lines().map(line => line.replace(good, bad))
  lines = with_blank_rows(faulty, blanks)
  at = lines.find_where(line => line.contains(bad)) else panic("one line has the fault")
  var message = ""
  _ = Corridor.parse(lines.join("\n")) catch e { message = "{e}" }
  expect message.ends_with(", on line {at + 1}")
}
