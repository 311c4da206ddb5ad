// Reads the CSV files that a planner types, or saves from a spreadsheet.
import csv
import unicode

// Returns the rows that aren't blank. Headings match as names do, or else an `optional` column
// with a capital letter would be ignored without a word.
pub fn decode<T: csv.Csv + Owned>(text: Str, optional: [Str] = []) -> List<T> {
  columns = csv.column_names<T>()
  var reader = csv.named_reader(text, ','), rows = List<T>()
  reader.rename_columns(heading => {
    key = unicode.name_key(heading)
    if columns.has(key) { key } else { heading }
  })

  // The header is decoded alone, so that a missing column isn't blamed on the first row.
  options = csv.RecordOptions { allow_missing: optional, trim_cells: true }
  var header = ""
  csv.add_exact_row(edit header, reader.names, ',')
  _ = csv.decode<T>(header, ',', options)

  while reader.next() {
    if not reader.row.all(cell => cell.is_empty()) { rows.push(reader.decode<T>(options)) }
  }

  rows
}
