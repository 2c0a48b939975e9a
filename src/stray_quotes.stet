// Refuses a CSV file in which stray quotes may have swallowed a row.
//
// A stray quote, such as a ditto mark, opens a cell that runs on to the next quote. That's valid
// CSV, so the rows in between would vanish without a word. But a sound note or heading may have
// several lines too, so a line break alone isn't refused. It takes one of these signs:
//
// 1. A cell below the header could hold a whole row, as when two stray quotes are in one column.
// 2. There would be more real rows without the quotes. That shows what's swallowed by quotes in the
//    header, or in several columns side by side, where no one cell need hold it all.
//
// The price is that a sound file with either sign is refused too.
part of csv_file

// The header isn't a row, so even one real row within it has been swallowed.
fn check_quotes_in_header(reader: csv.Reader, header: Header, looks_real: fn(Row) -> Bool) {
  if unquoted_rows(reader, header).any(looks_real) { fail swallowed(reader.line) }
}

// One real row within a row is just the row itself, so here it takes two.
fn check_quotes_in_row(reader: csv.Reader, header: Header, looks_real: fn(Row) -> Bool) {
  if reader.row.any(cell => could_hold_a_row(cell, header))
      or unquoted_rows(reader, header).count(looks_real) > 1 {
    fail swallowed(reader.line)
  }
}

// Two stray quotes in one column make a single cell of the end of one row and the start of another,
// which between them have as many separators as a whole row.
fn could_hold_a_row(cell: Str, header: Header) -> Bool {
  (cell.has('\n') or cell.has('\r'))
    and cell.bytes.count(byte => byte == header.separator) >= header.column_count - 1
}

// The rows that the reader's current one would be, if its quotes meant nothing.
fn unquoted_rows(reader: csv.Reader, header: Header) -> List<Row> {
  unquoted = reader.row.join("{Char(header.separator)}")
  unquoted.lines()
    .map(line => line.split(header.separator).map(cell => copy cell))
    .filter(cells => cells.size >= header.column_count)
    .map(cells => header.row(reader.line, cells))
}

fn swallowed(line: Int) -> Mistake {
  Mistake { line, message: "a stray quote may have swallowed a row" }
}
