// Reads the example's two CSV files with spare columns added, as people write and mistype them.
import random
import ./energies { Energies }
import ./input { Mistake }
import ./panel { Panel }
import ./samples
import ./targets { Target }

const pairs_file: [u8] = embed "../example/mixed.csv"
const targets_file: [u8] = embed "../example/targets.fasta"

type File = pairs | energies
type Answer = pairs(Panel) | energies(Energies)

// The cells of each line, as they're written.
type Sheet { file: File, lines: List<List<Text>>, target_list: List<Target>, table: Energies }

// The energies have no notes, and begin with rows that wouldn't be missed if they were lost.
fn Sheet.new(file: File) -> Sheet {
  lines = match file {
    :pairs => cells_of(pairs_file.utf8_lossy())[..4].map(cells => copy cells)
    :energies => {
      all = cells_of(samples.energies_text()).map(cells => copy cells[..3])
      all[..1] + all[13..16] + all[1..13]
    }
  }

  target_list = targets.read(targets_file.utf8_lossy())
  Sheet { file, lines, target_list, table: samples.energies_at(60.0) }
}

fn cells_of(text: Str) -> List<List<Text>> {
  text.lines().map(line => line.split(',').map(cell => copy cell))
}

fn Sheet.add_column(edit self, at: Int, cell_on: fn(Int) -> Text) {
  for line in 0..@lines.size { @lines[line].insert(at, cell_on(line)) }
}

fn Sheet.read(self, separator: Str) -> Answer {
  text = @lines.map(cells => cells.join(separator)).join("\n")
  match @file {
    :pairs => :pairs(panel.read(text, @target_list, @table, tubes: 1, keep: false))
    :energies => :energies(energies.read(text, 60.0))
  }
}

// It takes two quotes to swallow a row. So this marks any of three spare cells on two lines, of
// which the first may be the header.
test "stray quotes leave the answer as it was, or else are refused" {
  plain = Sheet(each(File.all))
  separator = each(",", "\t")
  width = plain.lines[0].size
  places = each([0, 1, 2], [1, 2, 3], [0, 2, width + 2], [width, width + 1, width + 2])
  (opening, closing) = each((`"`, `"`), (`"lot`, `5"`))
  (first, second) = each((0, 1), (1, 2), (1, 3))
  expected = plain.read(separator)
  for marks in 0..64 {
    var sheet = copy plain
    for column, at in places {
      sheet.add_column(at, line => {
        if line == first and (marks >> column) % 2 == 1 { return opening }
        if line == second and (marks >> (3 + column)) % 2 == 1 { return closing }
        "note {column}"
      })
    }

    answer = sheet.read(separator) catch Mistake(_) { continue }
    expect answer == expected
  }
}

const separators = [",", ";", "\t", "|"]

fn draw_text(edit rng: random.Rng) -> Text {
  pieces = ["lot", "58", "5", " ", "\"", "\n", "\n", "\r\n", "µ"][..] + separators
  var text = ""
  for _ in 0..rng.below(9) {
    text.add(pieces[rng.below(pieces.size)].repeat(rng.between(1, 4)))
  }

  text
}

// The cell as a spreadsheet would save it.
fn saved(cell: Str, separator: Str) -> Text {
  needs_quotes = [separator, "\"", "\n"].any(special => cell.contains(special))
  if needs_quotes { "\"{cell.replace("\"", "\"\"")}\"" } else { cell }
}

// Each column has the same note on every row, or else one of its own on each.
test "a spare column changes nothing, unless a cell could hold a row" (seed: u32, file: File) {
  var rng = random.new(seed)
  (plain, separator) = (Sheet(file), separators[rng.below(4)])
  spare_count = rng.between(1, 3)
  gaps = plain.lines[0].size + spare_count - 1
  var sheet = copy plain, is_over_the_limit = false
  for column in 0..spare_count {
    var cells: List<Text> = ["{column}{draw_text(edit rng)}", draw_text(edit rng)]
    is_repeated = rng.chance(0.7)
    while cells.size < sheet.lines.size {
      cells.push(if is_repeated { cells[1] } else { draw_text(edit rng) })
    }

    if cells[1..].any(cell => cell.has('\n') and cell.count(separator) >= gaps) {
      is_over_the_limit = true
    }

    sheet.add_column(rng.between(0, sheet.lines[0].size), line => saved(cells[line], separator))
  }

  if is_over_the_limit {
    expect sheet.read(separator) fails Mistake(mistake) and mistake.message.contains("stray quote")
  } else {
    expect sheet.read(separator) == plain.read(separator)
  }
}

test "two more columns of one name are refused exactly when it's a name that's read" {
  plain = Sheet(each(File.all))
  (pair_names, energy_names) = (
    [
      "pair", "target", "forward", "reverse", "forward_nm", "reverse_nm", "target_nm", "start",
      "end",
    ],
    ["step", "dh", "ds"],
  )
  for name in pair_names[..] + energy_names + ["tube", "tm", " ", ""] {
    var sheet = copy plain
    sheet.add_column(0, line => if line == 0 { name.upper_ascii() } else { "1" })
    sheet.add_column(2, line => if line == 0 { " {name}" } else { "2" })
    if (if plain.file is :pairs { pair_names.has(name) } else { energy_names.has(name) }) {
      expect sheet.read(",") fails Mistake(mistake)
        and mistake == Mistake { line: 1, message: "two columns are called {name}" }
    } else {
      expect sheet.read(",") == plain.read(",")
    }
  }
}
