import random

fn rows_of(text: Str, columns: [Str]) -> List<Row> {
  rows(text, columns, optional: [], row => row.cell("size").to_float() is not none)
}

test "columns are found by name, in a file from a spreadsheet" {
  found = rows_of("\u{feff}Note; Size \r\nfirst; 2.5\r\n;\r\nsecond;1e3\r\n", ["size"])
  expect found.map(row => (row.line, row.number("size", 0.0, 1000.0))) == [(2, 2.5), (4, 1000.0)]
  expect found[0].cell("color") == ""
}

test "a missing column or cell is a mistake" {
  expect rows_of("", ["size"]) fails Mistake {
    line: none,
    message: "there's no column called size",
  }

  expect rows_of("a,size\n1,2\n3\n", ["size"]) fails Mistake {
    line: some(3),
    message: "a row has a different number of cells than the header",
  }
}

test "the column that's named is the one that's missing, whatever the notes hold" {
  text = "name,note\n" + "a,\"b; c\nd; e\"\n".repeat(6)
  expect rows_of(text, ["name", "size"]) fails Mistake {
    message: "there's no column called size",
    ..,
  }
}

test "a mistake's line counts the blank ones, and a bare CR isn't blank" {
  expect rows_of(" \na,size\n\t\n3\n", ["size"]) fails Mistake { line: some(4), .. }
  expect rows_of("a,size\n \n \r \n1,2\n", ["size"]) fails Mistake {
    line: some(3),
    message: "a CR isn't followed by an LF",
  }
}

test "a cell with a line break may hold fewer separators than a row, and no more" {
  (separator, line_break) = (each(",", ";", "\t", "|"), each("\n", "\r\n", "\r"))
  opening = "name,note,size\n\"a\nb\",,1\n".replace(",", separator)
  for note in ["x,y{line_break}z", "x,y,z,", "x{line_break}y{line_break}z/,/"] {
    expect rows_of(opening + "c,\"{note}\",2".replace(",", separator), ["size"]).size == 2
  }

  // The line is the one where the row begins, and the row needn't have the right number of cells.
  for rest in [`"x,y⏎z,",2`, `",,⏎"`, `"⏎,,,",2,3`] {
    row = "\"c\nd\",{rest}".replace(",", separator).replace("⏎", line_break)
    expect rows_of(opening + row, ["size"]) fails Mistake {
      line: some(4),
      message: "a stray quote may have swallowed a row",
    }
  }
}

test "a number has to be in its range" {
  cell = each("", "ten", "-1", "10.5", "nan", "inf")
  row = rows_of("name,size\nx,{cell}\n", ["size"])[0]
  expect row.number("size", 0.0, 10.0) fails Mistake { line: some(2), .. }
}

// Adds up to two lines that look empty.
fn add_blank_lines(edit text: Text, edit rng: random.Rng, ending: Str) {
  for _ in 0..rng.below(3) {
    text.add(["", " ", "\t", "\t\t", " \t  "][rng.below(5)] + ending)
  }
}

test "lines that look empty change only the line numbers, wherever they are" (seed: u32) {
  var rng = random.new(seed)
  (separator, ending) = (each(",", ";", "\t", "|"), each("\n", "\r\n"))
  var text: Text = each("", "\u{feff}")
  add_blank_lines(edit text, edit rng, ending)
  text.add("name{separator}size{separator}note{ending}")

  var written = List<(Int, Text, Text)>()
  for size in 0..rng.below(4) {
    add_blank_lines(edit text, edit rng, ending)

    // Between quotes, such a line is part of its cell.
    name = ["a", "5\" b", "c\n \t\nd", "\"e\"\n  \nf"][rng.below(4)]
    cell = if name == "a" { "a" } else { "\"{name.replace("\"", "\"\"")}\"" }
    written.push((text.count("\n") + 1, name, "{size}"))
    text.add("{cell}{separator}{size}{separator}{ending}")
  }

  add_blank_lines(edit text, edit rng, ending)
  if rng.chance(0.5) { text.truncate(text.size - ending.size) }
  expect rows_of(text, ["name", "size"])
      .map(row => (row.line, "{row.cell("name")}", "{row.cell("size")}"))
    == written
}
