// Reads one of the user's CSV files into rows, as a spreadsheet saves it or a person types it.
import csv
import ./input { Mistake }

// A row of a CSV file, with its cells by column name.
pub type Row { pub readonly line: Int, cells: Map<Text, Text> }

// Reads these columns of a CSV file, in any order and in either case, and leaves out the rest.
// `looks_real` tells the file's rows from the lines of a note or a heading.
pub fn rows(text: Str, required: [Str], optional: [Str], looks_real: fn(Row) -> Bool) -> List<Row> {
  read_rows(
    with_blank_lines_emptied(text),
    required,
    optional,
    looks_real,
  ) catch csv.ParseError(e) {
    fail Mistake { line: e.line, message: "{e.kind.message()}" }
  }
}

const spaces_and_tabs = ascii_set(" \t")

// The CSV reader skips a line only if it's empty. Each line keeps its ending, so that it's still
// counted, and one inside a quoted cell is left alone.
fn with_blank_lines_emptied(text: Str) -> Text {
  body = text.trim_prefix("\u{feff}")
  var kept = copy text[..text.size - body.size], quotes = 0
  for line in body.split_inclusive('\n') {
    rest = line.trim_start_chars(spaces_and_tabs)
    kept.add(if quotes % 2 == 0 and rest is "" | "\n" | "\r\n" { rest } else { line })
    quotes += line.count("\"")
  }

  kept
}

fn read_rows(
  text: Str,
  required: [Str],
  optional: [Str],
  looks_real: fn(Row) -> Bool,
) -> List<Row> {
  separator = separator_of(text, required)
  var reader = csv.reader(text, separator)
  names = next_names(edit reader)
  var places = Map<Text, Int>()
  for at, name in names {
    if not required.has(name) and not optional.has(name) { continue }
    if places.has(name) {
      fail Mistake { line: reader.line, message: "two columns are called {name}" }
    }

    places[name] = at
  }

  if required.first_where(column => not places.has(column)) is some(column) {
    fail Mistake { line: none, message: "there's no column called {column}" }
  }

  layout = Layout { separator, column_count: names.size, places }
  if layout.rows_within(reader).any(looks_real) { fail swallowed(reader.line) }

  var found = List<Row>()
  while reader.next() {
    if reader.row.any(cell => layout.could_hold_a_row(cell))
        or layout.rows_within(reader).count(looks_real) > 1 {
      fail swallowed(reader.line)
    }

    if reader.row.size != names.size {
      fail csv.ParseError { line: reader.line, kind: :wrong_cell_count }
    }

    // A spreadsheet writes its empty rows as commas.
    if reader.row.all(cell => cell.is_blank()) { continue }
    found.push(layout.row(reader.line, reader.row))
  }

  found
}

// The one that finds the most of these columns in the header. Notes can mislead the library's
// guess, so that only settles a tie.
fn separator_of(text: Str, columns: [Str]) -> csv.Separator {
  choices: [csv.Separator; 5] = [csv.guess_separator(text), ',', ';', '\t', '|']
  choices.max_by(separator => {
    var reader = csv.reader(text, separator)
    names = next_names(edit reader) catch _ { return 0 }
    columns.count(column => names.any(name => name == column))
  }) else panic("there are choices")
}

fn next_names(edit reader: csv.Reader) -> List<Text> {
  if reader.next() { reader.row.map(name => name.trim().lower_ascii()) } else { [] }
}

// `places` has the position of each column that's read.
type Layout { separator: csv.Separator, column_count: Int, places: Map<Text, Int> }

fn Layout.row(self, line: Int, cells: [Text]) -> Row {
  var by_name = Map<Text, Text>()
  for name, at in @places { by_name[name] = cells[at].trim() }
  Row { line, cells: by_name }
}

// Two stray quotes in one column make a single cell of the end of one row and the start of another.
fn Layout.could_hold_a_row(self, cell: Str) -> Bool {
  (cell.has('\n') or cell.has('\r'))
    and cell.bytes.count(byte => byte == @separator) >= @column_count - 1
}

// The rows that the reader's current one would be, if its quotes meant nothing. That shows what's
// swallowed by stray quotes in the header, or in several columns so that no cell holds it all.
fn Layout.rows_within(self, reader: csv.Reader) -> List<Row> {
  unquoted = reader.row.join("{Char(@separator)}")
  unquoted.lines()
    .map(line => line.split(@separator).map(cell => copy cell))
    .filter(cells => cells.size >= @column_count)
    .map(cells => @row(reader.line, cells))
}

fn swallowed(line: Int) -> Mistake {
  Mistake { line, message: "a stray quote may have swallowed a row" }
}

// A column that the file doesn't have, or that wasn't asked for, reads as empty.
pub fn Row.cell(self, column: Str) -> Str {
  if @cells.get(column) is some(cell) { cell } else { "" }
}

pub fn Row.mistake(self, message: Str) -> Mistake { Mistake { line: @line, message } }

pub fn Row.number(self, column: Str, low: F64, high: F64) -> F64 {
  if @cell(column).to_float() is some(number) and low <= number <= high { return number }
  fail @mistake("{column} has to be a number from {low} to {high}, not \"{@cell(column)}\"")
}
