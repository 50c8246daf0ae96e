// Reads the rows of any of the CSV files, so that each one counts or the file is refused.
import csv

pub data Invalid { message: Text }

pub fn Invalid.new(message: Str) -> Invalid { Invalid { message } }

fn invalid_at(line: Int, problem: Str) -> Invalid { Invalid("line {line}: {problem}") }

// CSV lets a quoted cell run over several lines, but then two stray quotes, such as ditto marks,
// would swallow the rows between them. So each row has to be on one line.
fn next_row(edit reader: csv.Reader) -> Bool {
  problem = "a quoted cell holds a line break"
  has_row = reader.next() catch e {
    if e.line > reader.line { fail invalid_at(reader.line, problem) }
    fail Invalid("{e}")
  }

  if has_row and reader.row.any(cell => cell.has('\n') or cell.has('\r')) {
    fail invalid_at(reader.line, problem)
  }

  has_row
}

fn read_header(text: Str) -> csv.Reader {
  // A line with a stray quote could mislead the guess, and then a sound header would be blamed.
  separator = csv.guess_separator(text.lines().filter(line => line.count("\"") % 2 == 0).join("\n"))

  // The header is held to one line too, so it's first read as a plain row.
  var plain = csv.reader(text, separator)
  _ = next_row(edit plain)

  var reader = csv.named_reader(text, separator) catch e { fail Invalid("{e}") }

  reader.rename_columns(name => name.trim().lower_ascii()) catch e { fail Invalid("{e}") }

  reader
}

pub fn require_columns(text: Str, columns: [Text]) {
  header = read_header(text)
  for column in columns {
    if not header.names.has(column) {
      fail invalid_at(header.line, "the header has no column {column}")
    }
  }
}

// Passes each row to `handle`. If that refuses one, the message gets the number of its line.
pub fn each_row<T: csv.Csv + Owned>(text: Str, handle: fn(T) fails Invalid) fails Invalid {
  var reader = read_header(text)
  while next_row(edit reader) {
    if reader.row.all(cell => cell.is_blank()) { continue }
    row = reader.decode<T>(csv.RecordOptions { trim_cells: true }) catch e { fail Invalid("{e}") }

    handle(row) catch e { fail invalid_at(reader.line, e.message) }
  }
}
