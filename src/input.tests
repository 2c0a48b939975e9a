test "columns are found by name, in a file from a spreadsheet" {
  found = rows("\u{feff}Note; Size \r\nfirst; 2.5\r\n;\r\nsecond;1e3\r\n", ["size"])
  expect found.map(row => (row.line, row.number("size", 0.0, 1000.0))) == [(2, 2.5), (4, 1000.0)]
  expect found[0].cell("color") == ""
}

test "a missing column or cell is a mistake" {
  expect rows("", ["size"]) fails Mistake { line: none, message: "there's no column called size" }
  expect rows("a,size\n1,2\n3\n", ["size"]) fails Mistake { line: some(3), .. }
}

test "a number has to be in its range" {
  cell = each("", "ten", "-1", "10.5", "nan", "inf")
  row = rows("name,size\nx,{cell}\n", ["size"])[0]
  expect row.number("size", 0.0, 10.0) fails Mistake { line: some(2), .. }
}
