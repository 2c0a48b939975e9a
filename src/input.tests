import random

test "columns are found by name, in a file from a spreadsheet" {
  found = rows("\u{feff}Note; Size \r\nfirst; 2.5\r\n;\r\nsecond;1e3\r\n", ["size"])
  expect found.map(row => (row.line, row.number("size", 0.0, 1000.0))) == [(2, 2.5), (4, 1000.0)]
  expect found[0].cell("color") == ""
}

test "a missing column or cell is a mistake" {
  expect rows("", ["size"]) fails Mistake { line: none, message: "there's no column called size" }
  expect rows("a,size\n1,2\n3\n", ["size"]) fails Mistake { line: some(3), .. }
}

test "a mistake's line counts the blank ones, and a bare CR isn't blank" {
  expect rows(" \na,size\n\t\n3\n", ["size"]) fails Mistake { line: some(4), .. }
  expect rows("a,size\n \n \r \n1,2\n", ["size"]) fails Mistake {
    line: some(3),
    message: "a CR isn't followed by an LF",
  }
}

test "a number has to be in its range" {
  cell = each("", "ten", "-1", "10.5", "nan", "inf")
  row = rows("name,size\nx,{cell}\n", ["size"])[0]
  expect row.number("size", 0.0, 10.0) fails Mistake { line: some(2), .. }
}

// Adds up to two lines that look empty.
fn add_blank_lines(edit text: Text, edit rng: random.Rng, ending: Str) {
  for _ in 0..rng.below(3) {
    text.add(["", " ", "\t", "\t\t", " \t  "][rng.below(5)] + ending)
  }
}

test "lines that look empty change only the line numbers, wherever they are" (seed: u32) {
  var rng = random.new(seed)
  (separator, ending) = (each(",", ";", "\t", "|"), each("\n", "\r\n"))
  var text: Text = each("", "\u{feff}")
  add_blank_lines(edit text, edit rng, ending)
  text.add("name{separator}size{ending}")

  var written = List<(Int, Text, Text)>()
  for size in 0..rng.below(4) {
    add_blank_lines(edit text, edit rng, ending)

    // Between quotes, such a line is part of its cell.
    name = ["a", "5\" b", "c\n \t\nd", "\"e\"\n  \nf"][rng.below(4)]
    cell = if name == "a" { "a" } else { "\"{name.replace("\"", "\"\"")}\"" }
    written.push((text.count("\n") + 1, name, "{size}"))
    text.add("{cell}{separator}{size}{ending}")
  }

  add_blank_lines(edit text, edit rng, ending)
  if rng.chance(0.5) { text.truncate(text.size - ending.size) }
  expect rows(text, ["name", "size"])
      .map(row => (row.line, "{row.cell("name")}", "{row.cell("size")}"))
    == written
}
