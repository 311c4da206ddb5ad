// Reads the CSV files that a planner types, or saves from a spreadsheet.
import csv
import unicode

// A row's cells, and the line of the file where it begins.
data Row { line: Size, cells: List<Text> }

// Returns the rows that aren't blank. Headings match as names do, or else an `optional` column
// with a capital letter would be ignored without a word.
pub fn decode<T: csv.Csv + Owned>(text: Str, optional: [Str] = []) -> List<T> {
  columns = csv.column_names<T>()
  var reader = csv.reader(text, ','), records = List<T>()
  header = next_row(edit reader) else Row { line: 1, cells: [] }
  names = header.cells.map(heading => {
    key = unicode.name_key(heading)
    if columns.has(key) { key } else { heading }
  })

  // The header is decoded alone, so that a missing column isn't blamed on the first row.
  top = csv_line(names)
  _ = decode_at<T>(header.line, top, optional)

  while next_row(edit reader) is some(row) {
    if row.cells.size != names.size {
      fail csv.ParseError { line: row.line, kind: :wrong_cell_count }
    }

    records.append(decode_at<T>(row.line, top + csv_line(row.cells), optional))
  }

  records
}

// Returns the next row that isn't blank.
fn next_row(edit reader: csv.Reader) -> Row? {
  while reader.next() {
    if not reader.row.all(cell => cell.is_blank()) {
      return Row { line: reader.line, cells: reader.row }
    }
  }

  none
}

// Decodes a header and any row under it as a file of their own, and blames a fault on this line.
// csv's named reader can't be given the whole file, since it refuses blank rows of another width.
fn decode_at<T: csv.Csv + Owned>(line: Size, text: Str, optional: [Str]) -> List<T> {
  options = csv.RecordOptions { allow_missing: optional, trim_cells: true }
  csv.decode<T>(text, ',', options) catch e {
    match e {
      csv.ParseError(error) => fail csv.ParseError { ..error, line }
      csv.RecordError(error) => fail csv.RecordError { ..error, line }
    }
  }
}

fn csv_line(cells: [Text]) -> Text {
  var line = ""
  csv.add_exact_row(edit line, cells, ',')
  line
}
