// Reads the CSV files that a planner types, or saves from a spreadsheet.
import csv
import unicode { name_key }

// A row's cells, and the line of the file where it begins.
data Row { line: Size, cells: List<Text> }

// A column that the command doesn't know, with its heading as it was typed.
pub data Skipped { position: Size, heading: Text, cells: List<Text> = [] }

// What a message calls it.
pub fn Skipped.title(self) -> Text {
  if @heading.is_blank() { "column {@position + 1}" } else { unicode.trim(@heading) }
}

pub data Sheet<T> {
  records: List<T>,        // One for each row that has something in a column that T knows.
  columns: List<Text>,     // Those of T's columns that the file has.
  skipped: List<Skipped>,  // The file's other columns, from left to right.
}

// The failure of a cell that looks as if it has a row inside it, with the line where it begins.
pub data SwallowedRow { line: Size }

pub SwallowedRow is Shown {
  fn text(self) -> LogLine {
    "a quote may have swallowed a row, in the cell that begins on line {@line}"
  }
}

// A file's columns, sorted into those that the command knows and those that it skips.
data Columns {
  known: Map<Text, Size>,  // Each one's position, by its name.
  known_header: Text,      // Their names as a line of CSV, which every row is decoded under.
  skipped: List<Skipped>,
}

// Blank rows are skipped, even above the header. The file may lack the `optional` columns.
pub fn decode<T: csv.Csv + Owned>(text: Str, optional: [Str] = []) -> Sheet<T> {
  var reader = csv.reader(text, ','), records = List<T>()
  header = next_row(edit reader) else Row { line: 1, cells: [] }
  header.check_quotes(header.cells.size)
  var columns = Columns.of(header, csv.column_names<T>())
  check_none_missing<T>(header, columns, optional)

  while next_row(edit reader) is some(row) {
    row.check_quotes(header.cells.size)
    row.check_width(header.cells.size)
    columns.keep_skipped_cells(row)
    if record_of<T>(row, columns, optional) is some(record) { records.push(record) }
  }

  Sheet { records, columns: columns.known.keys(), skipped: take columns.skipped }
}

// Returns the next row that isn't blank.
fn next_row(edit reader: csv.Reader) -> Row? {
  while reader.next() {
    if not are_blank(reader.row) { return Row { line: reader.line, cells: reader.row } }
  }

  none
}

fn are_blank(cells: [Text]) -> Bool { cells.all(cell => cell.is_blank()) }

// To CSV, all that's between two ditto marks is one cell. If one is below the other, that cell has
// a line break and a whole row's commas.
fn Row.check_quotes(self, width: Size) {
  var line = @line
  for cell in @cells {
    has_line_break = cell.has('\n') or cell.has('\r')
    if has_line_break and cell.count(",") >= width - 1 { fail SwallowedRow { line } }
    line += cell.count("\n")
  }
}

fn Row.check_width(self, width: Size) {
  if @cells.size != width { fail csv.ParseError { line: @line, kind: :wrong_cell_count } }
}

// A column is known if its heading is one of the `names`. Headings match as station names do, or
// else an optional column with a capital letter would be ignored without a word.
fn Columns.of(header: Row, names: [Text]) -> Columns {
  var known = Map<Text, Size>(), skipped = List<Skipped>()
  for position, heading in header.cells {
    name = name_key(heading)
    if known.has(name) {
      fail csv.RecordError {
        column: name,
        line: header.line,
        message: "two columns have this name",
      }
    }

    if names.has(name) {
      known[name] = position
    } else {
      skipped.push(Skipped { position, heading })
    }
  }

  Columns { known_header: csv_line(known.keys()), known, skipped }
}

fn Columns.keep_skipped_cells(edit self, row: Row) {
  for edit column in @skipped { column.cells.push(row.cells[column.position]) }
}

// The header is decoded alone, so that a missing column isn't blamed on the first row. It keeps its
// unknown headings, which the message lists as likely slips.
fn check_none_missing<T: csv.Csv + Owned>(header: Row, columns: Columns, optional: [Str]) {
  var headings = Set.of(columns.known.keys())
  for column in columns.skipped { headings.add(column.heading) }

  _ = decode_excerpt<T>(csv_line(headings.keys()), header.line, optional)
}

// Returns none if the row's only text is in skipped columns.
fn record_of<T: csv.Csv + Owned>(row: Row, columns: Columns, optional: [Str]) -> T? {
  cells = columns.known.map((_, position) => row.cells[position])
  if are_blank(cells) { return none }

  var records = decode_excerpt<T>(columns.known_header + csv_line(cells), row.line, optional)
  records.pop()
}

// Decodes a header and any row under it as a file of their own, and blames a fault on this line.
//
// csv only makes records from text, and not from cells. It can't be given the whole file, since it
// refuses blank rows of another width and any heading that's repeated. So the cells that it needs
// are written back as CSV.
fn decode_excerpt<T: csv.Csv + Owned>(text: Str, line: Size, optional: [Str]) -> List<T> {
  options = csv.RecordOptions { allow_missing: optional, trim_cells: true }
  csv.decode<T>(text, ',', options) catch csv.RecordError(error) {
    fail csv.RecordError { ..error, line }
  }
}

fn csv_line(cells: [Text]) -> Text {
  var line = ""
  csv.add_exact_row(edit line, cells, ',')
  line
}
