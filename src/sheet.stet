// Reads the CSV files that a planner types, or saves from a spreadsheet.
import csv
import unicode { name_key }

// A row's cells, and the line of the file where it begins.
data Row { line: Size, cells: List<Text> }

// A column that was skipped. Its title is its heading, or its place if it has none.
pub data Skipped { title: Text, cells: List<Text> = [] }

pub data Sheet<T> {
  records: List<T>,        // One for each row that has something in a column that T knows.
  columns: List<Text>,     // Those of T's columns that the file has.
  skipped: List<Skipped>,  // The file's other columns, from left to right.
}

// The failure of a cell that looks as if it has a row inside it, with the line where it begins.
pub data SwallowedRow { line: Size }

pub SwallowedRow is Shown {
  fn text(self) -> LogLine {
    "a quote may have swallowed a row, in the cell that begins on line {@line}"
  }
}

// Blank rows are skipped, even above the header. The file may lack the `optional` columns.
pub fn decode<T: csv.Csv + Owned>(text: Str, optional: [Str] = []) -> Sheet<T> {
  var reader = csv.reader(text, ','), records = List<T>()
  header = next_row(edit reader) else Row { line: 1, cells: [] }
  header.check_quotes(header.cells.size)
  known = known_columns(header, csv.column_names<T>())
  top = csv_line(known.keys())
  var skipped = other_columns(header, known)

  // The header is decoded alone, so that a missing column isn't blamed on the first row. It keeps
  // its unknown headings, which the message lists as likely slips.
  unknown = Set.of(header.cells.filter(heading => not known.has(name_key(heading))))
  _ = decode_at<T>(header.line, csv_line(known.keys() + unknown.keys()), optional)

  while next_row(edit reader) is some(row) {
    row.check_quotes(header.cells.size)
    if row.cells.size != header.cells.size {
      fail csv.ParseError { line: row.line, kind: :wrong_cell_count }
    }

    for at, edit column in skipped { column.cells.push(row.cells[at]) }
    cells = known.map((_, at) => row.cells[at])
    if not are_blank(cells) {
      records.append(decode_at<T>(row.line, top + csv_line(cells), optional))
    }
  }

  Sheet { records, columns: known.keys(), skipped: skipped.values() }
}

// Returns the position of each of these columns that the header has. Headings match as names do,
// or else an optional column with a capital letter would be ignored without a word.
fn known_columns(header: Row, names: [Text]) -> Map<Text, Size> {
  var known = Map<Text, Size>()
  for at, heading in header.cells {
    name = name_key(heading)
    if known.has(name) {
      fail csv.RecordError {
        column: name,
        line: header.line,
        message: "two columns have this name",
      }
    }

    if names.has(name) { known[name] = at }
  }

  known
}

// Returns the rest of the columns by their positions, with no cells yet.
fn other_columns(header: Row, known: Map<Text, Size>) -> Map<Size, Skipped> {
  var others = Map<Size, Skipped>()
  for at, heading in header.cells {
    title: Text = if heading.is_blank() { "column {at + 1}" } else { unicode.trim(heading) }
    if not known.has(name_key(heading)) { others[at] = Skipped { title } }
  }

  others
}

// To CSV, all that's between two ditto marks is one cell. If one is below the other, that cell has
// a line break and a whole row's commas.
fn Row.check_quotes(self, columns: Size) {
  var line = @line
  for cell in @cells {
    has_line_break = cell.has('\n') or cell.has('\r')
    if has_line_break and cell.count(",") >= columns - 1 { fail SwallowedRow { line } }
    line += cell.count("\n")
  }
}

fn are_blank(cells: [Text]) -> Bool { cells.all(cell => cell.is_blank()) }

// Returns the next row that isn't blank.
fn next_row(edit reader: csv.Reader) -> Row? {
  while reader.next() {
    if not are_blank(reader.row) { return Row { line: reader.line, cells: reader.row } }
  }

  none
}

// Decodes a header and any row under it as a file of their own, and blames a fault on this line.
// csv's named reader can't be given the whole file, since it refuses blank rows of another width
// and any heading that's repeated.
fn decode_at<T: csv.Csv + Owned>(line: Size, text: Str, optional: [Str]) -> List<T> {
  options = csv.RecordOptions { allow_missing: optional, trim_cells: true }
  csv.decode<T>(text, ',', options) catch csv.RecordError(error) {
    fail csv.RecordError { ..error, line }
  }
}

fn csv_line(cells: [Text]) -> Text {
  var line = ""
  csv.add_exact_row(edit line, cells, ',')
  line
}
