// Reads a CSV file a row at a time, and finds its columns by name.
import csv

pub data BadInput { message: Text }

pub fn bad_line(line: Int, message: Str) -> BadInput {
  BadInput { message: "line {line}: {message}" }
}

// csv's own named reader won't do, as it refuses any name that's repeated.
pub type Sheet { reader: csv.Reader, names: List<Text> }

// Reads the header. Only a column that isn't used may be there twice.
pub fn Sheet.new(text: Str, used_columns: [Text]) -> Sheet {
  var reader = csv.reader(text, csv.guess_separator(text))
  names = if read_row(edit reader) { reader.row.map(name => name.trim().lower_ascii()) } else { [] }
  if used_columns.any(column => names.count(name => name == column) > 1) {
    fail malformed(reader.line, :duplicate_column)
  }

  Sheet { reader, names }
}

// Moves to the next row, or returns false if there's none.
pub fn Sheet.next(edit self) -> Bool {
  if not read_row(edit @reader) { return false }
  if @reader.row.size != @names.size { fail malformed(@line(), :wrong_cell_count) }
  true
}

pub fn Sheet.line(self) -> Int { @reader.line }

pub fn Sheet.has(self, column: Str) -> Bool { @names.any(name => name == column) }

// This row's value in the column, if there's such a column.
pub fn Sheet.get(self, column: Str) -> Str? {
  @reader.row[try @names.find_where(name => name == column)].trim()
}

fn read_row(edit reader: csv.Reader) -> Bool {
  reader.next() catch e { fail malformed(e.line, e.kind) }
}

fn malformed(line: Int, kind: csv.ErrorKind) -> BadInput { bad_line(line, "{kind.message()}") }
