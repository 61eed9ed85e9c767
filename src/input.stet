// What the readers of the input files share.
import csv

// What's wrong with a file, in words for the user.
pub data Invalid { message: Text }

const padding = ascii_set(" \t")

// Decodes each row of a CSV file and passes it on, with the optional columns that the file lacks.
// Any failure is given the row's line number.
pub fn each_row<Row: csv.Csv + Owned>(
  text: Str,
  optional_columns: [Str],
  handle: fn(Row, [Str]) fails Invalid,
) {
  if text.is_blank() { fail Invalid { message: "the file is empty" } }

  // A comment may not be valid CSV, so only what comes before one is parsed.
  comment = find_comment(text)
  rows = text[..(comment else text.size)]

  options = csv.RecordOptions { allow_missing: optional_columns, trim_cells: true }
  columns = csv.column_names<Row>()
  renamed = with_exact_names(rows, columns) catch csv.ParseError(e) {
    fail Invalid { message: "{e}" }
  }

  var reader = csv.named_reader(renamed, ',') catch e { fail Invalid { message: "{e}" } }

  // Without this, any file of one line would pass for a header with no rows.
  for column in columns {
    if optional_columns.has(column) or reader.names.has(column) { continue }
    fail Invalid { message: "the header has no column named {column}" }
  }

  missing = optional_columns.filter(column => not reader.names.has(column))
  while (reader.next() catch e { fail Invalid { message: "{e}" } }) {
    row = reader.decode<Row>(options) catch e { fail Invalid { message: "{e}" } }
    handle(row, missing) catch e {
      fail Invalid { message: "{e.message}, on line {reader.line}" }
    }
  }

  if comment is not none {
    fail Invalid { message: "comments aren't supported, on line {rows.count("\n") + 1}" }
  }
}

// Where the first row starts whose line begins with #, after any spaces or tabs. The header isn't a
// row, and a line that follows an odd number of quotes is inside a value.
fn find_comment(text: Str) -> Int? {
  from_header = text.trim_prefix("\u{FEFF}").trim_start()
  header_start = text.size - from_header.size
  var start = header_start, quotes = 0
  for line in from_header.split('\n') {
    starts_row = start > header_start and quotes % 2 == 0
    if starts_row and line.get(line.skip(0, padding)) == '#' { return start }
    start += line.size + 1
    quotes += line.count("\"")
  }

  none
}

// Rewrites the header so that each of `columns` has just that name, whatever its case was. The
// other names are numbered, since the CSV reader would refuse `b` and `b`, though not `b` and `B`.
fn with_exact_names(text: Str, columns: [Text]) -> Text {
  var header = csv.reader(text, ',')
  if not header.next() { return text }

  var found = Set<Text>(), changes = List<csv.Change>()
  for at, written in header.row {
    name = written.trim_chars(padding).lower_ascii()
    if columns.has(name) {
      if found.has(name) {
        fail Invalid { message: "the header has two columns named {name}" }
      }

      found.add(name)
    }

    changes.push(:set(header.row_number, at, if columns.has(name) { name } else { "{at} {name}" }))
  }

  csv.with_changes(text, csv.Writer.for_programs(','), changes) catch csv.MissingRow(_) {
    panic("the header was just read")
  }
}
