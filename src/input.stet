// What the readers of the input files share.
import csv

// What's wrong with a file, in words for the user.
pub data Invalid { message: Text }

// Decodes each row of a CSV file and passes it on. Any failure is given the row's line number.
pub fn each_row<Row: csv.Csv + Owned>(
  text: Str,
  optional_columns: [Str],
  handle: fn(Row) fails Invalid,
) {
  if text.is_blank() { fail Invalid { message: "the file is empty" } }

  options = csv.RecordOptions { allow_missing: optional_columns, trim_cells: true }
  var reader = csv.named_reader(text, ',') catch e { fail Invalid { message: "{e}" } }

  // Without this, any file of one line would pass for a header with no rows.
  for column in csv.column_names<Row>() {
    if optional_columns.has(column) or reader.names.any(name => name.trim() == column) { continue }
    fail Invalid { message: "the header has no column named {column}" }
  }

  while (reader.next() catch e { fail Invalid { message: "{e}" } }) {
    row = reader.decode<Row>(options) catch e { fail Invalid { message: "{e}" } }
    handle(row) catch e {
      fail Invalid { message: "{e.message}, on line {reader.line}" }
    }
  }
}
