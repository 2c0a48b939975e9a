// Runs the real main on drawn panels, and compares all that it prints with model.tests.
import random
import server/scenarios { run_command, write_file }
import ./command { inputs, refused, with_files }
import ./match_model { other_strand }
import ./model { Listed, Table, number }
import ./samples

data Drawn { name: Text, start: Int, end: Int, primers: [Listed; 2] }

// The two files, and what they should be taken to mean.
data Panel { csv: Text, fasta: Text, pairs: List<Drawn>, mistakes: List<Text> }

fn letters(edit rng: random.Rng, length: Int) -> Text {
  var written = ""
  for _ in 0..length { written.add(["A", "C", "G", "T"][rng.below(4)]) }
  written
}

// A new primer, or else one that repeats an earlier one, fits its site, clings to it or clings to
// itself.
fn draw_primer(edit rng: random.Rng, earlier: [Text]) -> Text {
  length = rng.between(10, 12)
  fresh = letters(edit rng, length)
  other = rng.choice(earlier) else return fresh
  match rng.below(8) {
    0 | 1 => other
    2 => other[..9] + fresh[9..]
    3 | 4 => other_strand(other)[..9] + fresh[9..]
    5 => fresh[..5] + other_strand(fresh[..5])
    else => fresh
  }
}

fn draw_between(edit rng: random.Rng, low: F64, high: F64) -> F64 {
  low * (high / low).pow(rng.float())
}

// Each pair has 60 bases of the target. Its stretch ends at the 30th, or runs on into the next
// pair's.
fn draw_panel(edit rng: random.Rng, count: Int, table: Table) -> Panel {
  var target = letters(edit rng, 60 * count + 45).into_bytes()
  var planted = List<Text>()
  var ends = List<Int>()
  for at in 0..count {
    end = 60 * at + if rng.chance(0.2) { 105 } else { 30 }
    first = draw_primer(edit rng, planted)
    last = draw_primer(edit rng, planted + [first])
    target[60 * at..60 * at + first.size].copy_from(first)
    target[end - last.size..end].copy_from(other_strand(last))
    if rng.chance(0.2) { target[60 * at + 5] = 'T' }  // which is usually a mismatch
    planted += [first, last]
    ends.push(end)
  }

  genome = target.utf8_lossy()
  var csv = "{samples.pairs_header_with_ends}\n"
  var pairs = List<Drawn>(), mistakes = List<Text>()
  for at, end in ends {
    (name, start) = ("p{at}", 60 * at + 1)
    copied = genome[start - 1..end]
    is_turned = rng.chance(0.5)
    (forward, backward) = (planted[2 * at + Int(is_turned)], planted[2 * at + 1 - Int(is_turned)])
    can_be_found = copied.starts_with(planted[2 * at])
      and [forward, backward].all(primer => match_model.match_count(primer, genome) == 1)

    // A primer with a mismatch at its own site may still match at another pair's.
    for (side, primer) in [("F", forward), ("R", backward)] {
      if match_model.contradiction("{name}/{side}", primer, genome, start, end) is some(detail) {
        mistakes.push("line {at + 2}: {match_model.refusal(detail, forward, backward, genome)}")
      }
    }

    as_listed = [other_strand(copied[..forward.size]), copy copied[copied.size - backward.size..]]
    turned = [copy copied[copied.size - forward.size..], other_strand(copied[..backward.size])]
    binds_better_turned = table.strongest(forward, turned[0])
        + table.strongest(backward, turned[1])
        + 1e-9
      < table.strongest(forward, as_listed[0]) + table.strongest(backward, as_listed[1])
    sites = if (if can_be_found { is_turned } else { binds_better_turned }) {
      turned
    } else {
      as_listed
    }

    // The target may be scarce, or more plentiful than its primers.
    site_nanomolar = draw_between(edit rng, 0.01, 10_000.0)
    amounts = [draw_between(edit rng, 20.0, 2000.0), draw_between(edit rng, 20.0, 2000.0)]
    given = if can_be_found { "," } else { "{start},{end}" }
    csv.add("{name},t,{forward},{backward},{amounts[0]},{amounts[1]},{site_nanomolar},{given}\n")
    pairs.push(Drawn {
      name,
      start,
      end,
      primers: [
        Listed {
          name: "{name}/F",
          letters: forward,
          nanomolar: amounts[0],
          site: sites[0],
          site_nanomolar,
        },
        Listed {
          name: "{name}/R",
          letters: backward,
          nanomolar: amounts[1],
          site: sites[1],
          site_nanomolar,
        },
      ],
    })
  }

  Panel { csv, fasta: ">spare\nACGT\n>t\n{genome}\n", pairs, mistakes }
}

// Whether a number is printed right to its one decimal place.
fn shows(printed: Str, exact: F64) -> Bool {
  if printed == "-" { return exact == F64.infinity() }
  scale = if printed.ends_with("%") { 100.0 } else { 1.0 }
  number(printed.trim_suffix("%")).is_near(scale * exact, 0.05001)
}

fn has_overlap(pairs: [Drawn]) -> Bool {
  pairs.any(a => pairs.any(b => a.start < b.start <= a.end))
}

fn expect_row(row: [Str], outcome: model.Outcome) {
  expect shows(row[3], outcome.energy)
  expect shows(row[4], outcome.bound)
  expect shows(row[5], outcome.stuck)

  most = outcome.competitors.map(each => each.share).max() else panic("it meets itself")
  expect (row[6] == "none") == (most == 0.0)
  if most == 0.0 { return }

  // Any competitor that ties for the most will do.
  name = row[6..row.size - 2].join(" ")
  expect outcome.competitors
    .filter(each => each.share >= most * (1.0 - 1e-6))
    .map(each => each.name)
    .has(name)
  expect outcome.competitors.any(
    each => each.name == name and shows(row[row.size - 2], each.energy)
  )
  expect shows(row[row.size - 1], most)
}

fn expect_report(report: Str, pairs: [Drawn], tubes: Int, table: Table) {
  lines = report.lines().filter(line => not line.is_empty())
  rows = lines[1..lines.size - 1].map(line => line.words().list())
  expect rows.size == 2 * pairs.size

  var bound = Map<Text, F64>()
  for tube in 1..=tubes {
    listed = rows.filter(row => row[0] == "{tube}")
    here = pairs.filter(pair => listed.any(row => row[1] == "{pair.name}/F"))
    expect not has_overlap(here)

    primers = here.flat_map(pair => copy pair.primers[..])
    expect listed.map(row => "{row[1]}") == primers.map(primer => primer.name)
    mixture = model.Tube(primers, table)
    for at, primer in primers {
      expect listed[at][2] == "t:{here[at / 2].start}-{here[at / 2].end}"
      outcome = mixture.outcome(primer)
      expect_row(listed[at], outcome)
      bound[primer.name] = outcome.bound
    }
  }

  expect bound.size == 2 * pairs.size
  least = bound.values().min() else panic("there are primers")
  [_, _, _, _, weakest, _, share, _] =
    lines[lines.size - 1].words().list() else panic("it has eight words")
  expect bound[weakest.trim_suffix(",")].is_near(least, 1e-7) and shows(share, least)
}

fn expect_agreement(seed: u32) {
  var rng = random.new(seed)
  (count, tubes, celsius) = (rng.between(1, 5), rng.between(1, 3), rng.between(35, 60))
  table = Table(samples.energies_text(), F64(celsius))
  panel = draw_panel(edit rng, count, table)
  with_files(panel.csv, panel.fasta, () => {
    result = run_command("{inputs} --temperature {celsius} --tubes {tubes}")
    if panel.mistakes.first() is some(mistake) {
      expect result == refused(2, "pairs.csv: {mistake}")
    } else if tubes == 1 and has_overlap(panel.pairs) {
      expect result.exit_code == 1 and result.stderr.contains("needs at least 2 tubes")
    } else {
      expect (result.exit_code, result.stderr) == (0, "")
      expect_report(result.stdout, panel.pairs, tubes, table)
    }
  })
}

test "the report agrees with a plain model" (seed: u32) with scenarios { expect_agreement(seed) }

test "it agrees on a primer that's listed twice, and on one with no competitor" with scenarios {
  expect_agreement(each(0, 300))
}

// The words of the row that a report's table has for this primer.
fn row_of(name: Str, report: Str) -> List<Text> {
  line = report.lines().first_where(line => line.words().get(1) == name) else panic("it's listed")
  line.words().map(word => "{word}")
}

fn tube_in(report: Str, pair: Drawn) -> Int {
  row_of("{pair.name}/F", report)[0].to_int() else panic("a tube is a whole number")
}

data Expected { heading: Text, primer: Text, template: Text }

// The dimers that the model finds in a report's tubes, in order.
fn dimers_of(report: Str, pairs: [Drawn], limit: F64, table: Table) -> List<Expected> {
  var expected = List<Expected>()
  for tube in Set.of(pairs.map(pair => tube_in(report, pair))).keys().sorted() {
    here = pairs.filter(pair => tube_in(report, pair) == tube)
    primers = here.flat_map(pair => copy pair.primers[..])
    for dimer in table.dimers(primers.map(primer => primer.letters), limit) {
      (a, b) = (primers[dimer.extending], primers[dimer.template])
      var heading = "tube {tube}: {a.name} extends on "
      heading += if a.name == b.name { "itself" } else { b.name }
      heading += ", ΔG {dimer.energy.to_fixed(1)}"
      listings = here.map(pair => (pair.primers[0].letters, pair.primers[1].letters))
      if a.name == b.name
          or listings.has((a.letters, b.letters))
          or listings.has((b.letters, a.letters)) {
        heading += ", within a pair"
      }

      expected.push(Expected { heading, primer: a.letters, template: b.letters })
    }
  }

  expected
}

fn without_filling(drawn: Str) -> Text { drawn.trim_start().replace("-", "") }

// Reads the base pairs back from a drawing, and checks that they're a strongest extension.
fn expect_drawing(lines: [Str], dimer: Expected, table: Table) {
  expect lines.map(line => line[..3]) == ["5' ", "   ", "3' "]
  expect lines.all(line => not line.ends_with(" ") and not line.ends_with("-"))
  (top, bars, bottom) = (lines[0][3..], lines[1][3..], lines[2][3..])
  expect without_filling(top) == dimer.primer
  expect without_filling(bottom).bytes.reversed() == dimer.template.bytes
  expect top[0] != ' ' or bottom[0] != ' '

  var base_pairs = List<(Int, Int)>()
  for at, mark in bars.bytes {
    if mark == '|' {
      expect top[at].is_letter() and bottom[at].is_letter()
      base_pairs.push((without_filling(top[..at]).size, without_filling(bottom[..at]).size))
    } else {
      // Only a loop is filled out, on one side, and after that side's bases.
      expect mark == ' ' and (top[at].is_letter() or bottom[at].is_letter())
      for side in [top, bottom] {
        if side[at] == '-' {
          expect base_pairs.size > 0 and (side[at + 1] == '-' or bars[at + 1] == '|')
        }
      }
    }
  }

  expect table.extension_with(dimer.primer, dimer.template, base_pairs) is some(energy)
    and energy.is_near(table.extension(dimer.primer, dimer.template), 1e-9)
}

fn expect_parted(report: Str, usual: Str, pairs: [Drawn], limit: F64, slack: F64, table: Table) {
  (shares, some(listing)) = report.cut_text("\nDimers: ") else panic("it counts the dimers")
  expect_report(shares, pairs, pairs.size, table)

  var tubes_seen = 0.0
  for primer in pairs.flat_map(pair => copy pair.primers[..]) {
    (was, now) = (row_of(primer.name, usual), row_of(primer.name, shares))
    expect number(now[0]) <= tubes_seen + 1.0
    tubes_seen = max(tubes_seen, number(now[0]))
    expect percent(was[4]) - percent(now[4]) < slack + 0.05
    expect percent(now[5]) - percent(was[5]) < slack + 0.05
  }

  (left, before) = (dimers_of(shares, pairs, limit, table), dimers_of(usual, pairs, limit, table))
  expect left.size <= before.size
  expect_listing(listing, left, before.size, table)
}

// `listing` is what follows "Dimers: ".
fn expect_listing(listing: Str, left: [Expected], usual_count: Int, table: Table) {
  lines = listing.lines()
  expect lines[0] == "{left.size} ({usual_count} without --dimers)."
  expect lines.size == 1 + 5 * left.size
  for at, dimer in left {
    expect (lines[5 * at + 1], lines[5 * at + 2]) == ("", dimer.heading)
    expect_drawing(lines[5 * at + 3..5 * at + 6], dimer, table)
  }
}

fn percent(printed: Str) -> F64 { number(printed.trim_suffix("%")) }

test "with --dimers, the report and its drawings agree with a plain model" (seed: u32)
    with scenarios {
  var rng = random.new(seed)
  (count, tubes, celsius) = (rng.between(1, 5), rng.between(1, 3), rng.between(35, 50))
  (limit, slack) = (F64(-rng.between(1, 30)) / 10.0, [0.0, 0.3, 1.0, 20.0, 100.0][rng.below(5)])
  table = Table(samples.energies_text(), F64(celsius))
  panel = draw_panel(edit rng, count, table)
  with_files(panel.csv, panel.fasta, () => {
    command = "{inputs} --temperature {celsius} --tubes {tubes}"
    slack_option = if slack == 1.0 { "" } else { " --slack {slack}" }
    (usual, result) =
      (run_command(command), run_command("{command} --dimers {limit}{slack_option}"))
    expect (result.exit_code, result.stderr) == (usual.exit_code, usual.stderr)
    if usual.exit_code == 0 {
      expect_parted(result.stdout, usual.stdout, panel.pairs, limit, slack, table)
    }
  })
}

// The pairs file, with these numbers in one more column.
fn Panel.in_tubes(self, given: [Int]) -> Text {
  lines = @csv.lines()
  "{lines[0]},tube\n" + List.filled_by(given.size, at => "{lines[at + 1]},{given[at]}\n").join("")
}

fn expect_kept(report: Str, pairs: [Drawn], given: [Int], tubes: Int, table: Table) {
  expect_report(report, pairs, tubes, table)
  expect pairs.map(pair => tube_in(report, pair)) == given
  expect report.lines().filter_map(line => (try line.words().first()).to_int()).is_sorted()
}

test "with --keep, the report and its dimers agree with a plain model" (seed: u32) with scenarios {
  var rng = random.new(seed)
  (count, tubes, celsius) = (rng.between(1, 5), rng.between(1, 12), rng.between(35, 50))
  limit = F64(-rng.between(1, 30)) / 10.0
  table = Table(samples.energies_text(), F64(celsius))
  panel = draw_panel(edit rng, count, table)
  numbers = [rng.between(1, tubes), rng.between(1, tubes), rng.between(1, tubes)]
  var given = List<Int>()
  for _ in 0..count { given.push(numbers[rng.below(3)]) }
  tube_of = Map.of_pairs(List.filled_by(count, at => (panel.pairs[at].name, given[at])))

  with_files(panel.csv, panel.fasta, () => {
    write_file("pairs.csv", panel.in_tubes(given))
    command = "{inputs} --temperature {celsius} --tubes {tubes} --keep"
    (result, with_dimers) = (run_command(command), run_command("{command} --dimers {limit}"))
    expect (with_dimers.exit_code, with_dimers.stderr) == (result.exit_code, result.stderr)
    if panel.mistakes.first() is some(mistake) {
      expect result == refused(2, "pairs.csv: {mistake}")
    } else if given.any(
      tube => has_overlap(panel.pairs.filter(pair => tube_of[pair.name] == tube))
    ) {
      expect (result.exit_code, result.stdout) == (1, "")
      expect result.stderr.contains(
        if tubes == 1 { "needs at least 2" } else { "can't share tube" }
      )
    } else {
      expect (result.exit_code, result.stderr) == (0, "")
      expect_kept(result.stdout, panel.pairs, given, tubes, table)
      listing = with_dimers.stdout.strip_prefix("{result.stdout}\nDimers: ")
        else panic("the table comes first, and is the same")
      found = dimers_of(result.stdout, panel.pairs, limit, table)
      expect_listing(listing, found, found.size, table)
    }
  })
}

fn without_counts(report: Str) -> List<Str> {
  report.lines().filter(line => not line.starts_with("Dimers: "))
}

test "keeping the tubes that the command chose gives the same report" (seed: u32, has_dimers: Bool)
    with scenarios {
  var rng = random.new(seed)
  (count, tubes, celsius) = (rng.between(1, 5), rng.between(1, 3), rng.between(35, 50))
  dimers_option = if has_dimers { " --dimers {F64(-rng.between(1, 30)) / 10.0}" } else { "" }
  panel = draw_panel(edit rng, count, Table(samples.energies_text(), F64(celsius)))
  with_files(panel.csv, panel.fasta, () => {
    command = "{inputs} --temperature {celsius} --tubes {tubes}{dimers_option}"
    chosen = run_command(command)
    if chosen.exit_code == 0 {
      write_file("pairs.csv", panel.in_tubes(panel.pairs.map(pair => tube_in(chosen.stdout, pair))))
      kept = run_command("{command} --keep")
      expect without_counts(kept.stdout) == without_counts(chosen.stdout)
    }
  })
}
