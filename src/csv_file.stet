// Reads one of the user's CSV files into rows, as a spreadsheet saves it or a person types it.
part stray_quotes

import csv
import ./input { Mistake }

// A row of a CSV file, with its cells by column name.
pub type Row { pub readonly line: Int, cells: Map<Text, Text> }

// A column that the file doesn't have, or that wasn't asked for, reads as empty.
pub fn Row.cell(self, column: Str) -> Str {
  if @cells.get(column) is some(cell) { cell } else { "" }
}

pub fn Row.mistake(self, message: Str) -> Mistake { Mistake { line: @line, message } }

pub fn Row.number(self, column: Str, low: F64, high: F64) -> F64 {
  if @cell(column).to_float() is some(number) and low <= number <= high { return number }
  fail @mistake("{column} has to be a number from {low} to {high}, not \"{@cell(column)}\"")
}

// `places` has the position of each column that's read.
type Header { separator: csv.Separator, column_count: Int, places: Map<Text, Int> }

fn Header.row(self, line: Int, cells: [Text]) -> Row {
  var by_name = Map<Text, Text>()
  for name, at in @places { by_name[name] = cells[at].trim() }
  Row { line, cells: by_name }
}

// Reads these columns of a CSV file, in any order and in either case, and leaves out the rest.
// `looks_real` tells the file's rows from the lines of a note or a heading.
pub fn rows(text: Str, required: [Str], optional: [Str], looks_real: fn(Row) -> Bool) -> List<Row> {
  tidied = with_blank_lines_emptied(text)
  separator = separator_of(tidied, required)
  var reader = csv.reader(tidied, separator)
  names = next_names(edit reader)
  places = places_of(names, required, optional, reader.line)
  header = Header { separator, column_count: names.size, places }
  check_quotes_in_header(reader, header, looks_real)

  var found = List<Row>()
  while next_row(edit reader) {
    check_quotes_in_row(reader, header, looks_real)
    if reader.row.size != header.column_count {
      fail Mistake {
        line: reader.line,
        message: "a row has a different number of cells than the header",
      }
    }

    // A spreadsheet writes its empty rows as commas.
    if reader.row.all(cell => cell.is_blank()) { continue }
    found.push(header.row(reader.line, reader.row))
  }

  found
}

// Finds the columns that are read among the header's names. Only the others may be repeated.
fn places_of(names: [Text], required: [Str], optional: [Str], line: Int) -> Map<Text, Int> {
  var places = Map<Text, Int>()
  for at, name in names {
    if not required.has(name) and not optional.has(name) { continue }
    if places.has(name) {
      fail Mistake { line, message: "two columns are called {name}" }
    }

    places[name] = at
  }

  if required.first_where(column => not places.has(column)) is some(column) {
    fail Mistake { line: none, message: "there's no column called {column}" }
  }

  places
}

// Returns false at the end of the file.
fn next_row(edit reader: csv.Reader) -> Bool {
  reader.next() catch e { fail Mistake { line: e.line, message: "{e.kind.message()}" } }
}

fn next_names(edit reader: csv.Reader) -> List<Text> {
  if next_row(edit reader) { reader.row.map(name => name.trim().lower_ascii()) } else { [] }
}

// The one that finds the most of these columns in the header. Notes can mislead the library's
// guess, so that only settles a tie.
fn separator_of(text: Str, columns: [Str]) -> csv.Separator {
  choices: [csv.Separator; 5] = [csv.guess_separator(text), ',', ';', '\t', '|']
  choices.max_by(separator => {
    var reader = csv.reader(text, separator)
    names = next_names(edit reader) catch _ { return 0 }
    columns.count(column => names.any(name => name == column))
  }) else panic("there are choices")
}

const spaces_and_tabs = ascii_set(" \t")

// The CSV reader skips a line only if it's empty. Each line keeps its ending, so that it's still
// counted, and one inside a quoted cell is left alone.
fn with_blank_lines_emptied(text: Str) -> Text {
  body = text.trim_prefix("\u{feff}")
  var kept = copy text[..text.size - body.size], quotes = 0
  for line in body.split_inclusive('\n') {
    rest = line.trim_start_chars(spaces_and_tabs)
    kept.add(if quotes % 2 == 0 and rest is "" | "\n" | "\r\n" { rest } else { line })
    quotes += line.count("\"")
  }

  kept
}
