// What the readers of the input files share.
import csv

// What's wrong with a file, in words for the user.
pub data Invalid { message: Text }

const padding = ascii_set(" \t")

// A CSV file whose header has the columns that a Row needs.
pub type CsvFile<Row> {
  text: Text,  // Up to any comment, and with the header rewritten.
  columns: Set<Text>,
  options: csv.RecordOptions,
  comment_line: Int?,
}

pub fn open_csv<Row: csv.Csv>(text: Str, optional_columns: [Str] = []) -> CsvFile<Row> {
  if text.is_blank() { fail Invalid { message: "the file is empty" } }

  (uncommented, comment_line) = cut_at_comment(text)
  wanted = csv.column_names<Row>()
  (renamed, columns) = refusing_bad_csv(() => with_exact_names(uncommented, wanted))

  // Without this, any file of one line would pass for a header with no rows.
  for column in wanted {
    if optional_columns.has(column) or columns.has(column) { continue }
    fail Invalid { message: "the header has no column named {column}" }
  }

  options = csv.RecordOptions { allow_missing: optional_columns, trim_cells: true }
  CsvFile { text: renamed, columns, options, comment_line }
}

pub fn CsvFile.has_column(self, name: Str) -> Bool { @columns.has(name) }

// Decodes each row and passes it on. Any failure is given the row's line number, and the file's
// first mistake is the one that's reported.
pub fn CsvFile.each_row<Row: csv.Csv + Owned>(self, handle: fn(Row) fails Invalid) {
  refusing_bad_csv(() => {
    var reader = csv.named_reader(@text, ',')
    while reader.next() {
      row = reader.decode<Row>(@options)
      handle(row) catch e { fail on_line(reader.line, e.message) }
    }
  })

  if @comment_line is some(line) { fail on_line(line, "comments aren't supported") }
}

fn on_line(line: Int, message: Str) -> Invalid { Invalid { message: "{message}, on line {line}" } }

// Turns the CSV library's failures into refusals, in its own words.
fn refusing_bad_csv<T>(read: fn() -> T fails Invalid | csv.ParseError | csv.RecordError) -> T {
  read() catch e {
    match e {
      Invalid(refusal) => fail refusal
      csv.ParseError(_) | csv.RecordError(_) => fail Invalid { message: "{e}" }
    }
  }
}

// The text before the first comment, and that comment's line. What follows may not be valid CSV.
fn cut_at_comment(text: Str) -> (Str, Int?) {
  start = find_comment(text) else return (text, none)
  (text[..start], text[..start].count("\n") + 1)
}

// Where the first row starts whose line begins with #, after any spaces or tabs. The header isn't a
// row, and a line that follows an odd number of quotes is inside a value.
fn find_comment(text: Str) -> Int? {
  from_header = text.trim_prefix("\u{FEFF}").trim_start()
  header_start = text.size - from_header.size
  var start = header_start, quotes = 0
  for line in from_header.split('\n') {
    starts_row = start > header_start and quotes % 2 == 0
    if starts_row and line.get(line.skip(0, padding)) == '#' { return start }
    start += line.size + 1
    quotes += line.count("\"")
  }

  none
}

// Rewrites the header so that each of `columns` has just that name, whatever its case was. The
// other names are numbered, since the CSV reader would refuse `b` and `b`, though not `b` and `B`.
// It also returns those of `columns` that it found.
fn with_exact_names(text: Str, columns: [Text]) -> (Text, Set<Text>) {
  var header = csv.reader(text, ',')
  if not header.next() { return (text, Set()) }

  var found = Set<Text>(), changes = List<csv.Change>()
  for at, written in header.row {
    name = written.trim_chars(padding).lower_ascii()
    if columns.has(name) {
      if found.has(name) {
        fail Invalid { message: "the header has two columns named {name}" }
      }

      found.add(name)
    }

    changes.push(:set(header.row_number, at, if columns.has(name) { name } else { "{at} {name}" }))
  }

  renamed = csv.with_changes(text, csv.Writer.for_programs(','), changes) catch csv.MissingRow(_) {
    panic("the header was just read")
  }

  (renamed, found)
}
