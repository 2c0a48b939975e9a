// What the command prints.
import printf
import unicode
import ./alignment { BasePair }
import ./dna
import ./listing { DimerEntry, Entry, Parted }
import ./panel { Pair, numbered_primer }
import ./plan { Clash, Crowd }
import ./stretch { Stretch }
import ./targets { Target }
import ./tube { per_mille }

table Column        | title: Str        | alignment: unicode.Align {
  tube              | "tube"            | :right
  primer            | "primer"          | :left
  stretch           | "stretch"         | :left
  energy            | "ΔG"              | :right
  bound             | "bound"           | :right
  stuck             | "stuck"           | :right
  competitor        | "main competitor" | :left
  competitor_energy | "ΔG"              | :right
  takes             | "takes"           | :right
}

// A table with a row for each primer, and then a line about the weakest.
pub fn division(entries: [Entry], targets: [Target]) -> Text {
  header = Column.all.map(column => "{column.title}")
  weakest = entries.min_by(entry => entry.shares.bound) else panic("a panel has a pair")
  name = printf.replace_control_chars(weakest.name)
  unicode.format_table(
    [header] + rows(entries, targets),
    Column.all.map(column => column.alignment),
  ) + "\nThe weakest primer is {name}, with {percent(weakest.shares.bound)} bound.\n"
}

// The row begins with the entry's tube and name.
spec fn shows(row: [Text], entry: Entry) -> Bool {
  row.size >= 2 and row[0] == signed_decimal(entry.tube) and row[1] == entry.name
}

// A row for each entry, with a blank one between tubes.
fn rows(entries: [Entry], targets: [Target]) -> List<List<Text>> {
  spec written = result.filter(row => row.size > 0)
  claim written.size == entries.size and every at, row in written { shows(row, entries[at]) }

  var lines = List<List<Text>>()
  for at, entry in entries {
    if at > 0 and entry.tube != entries[at - 1].tube { lines.push([]) }
    lines.push(cells(entry, targets))
  }

  lines
}

fn cells(entry: Entry, targets: [Target]) -> List<Text> {
  claim shows(result, entry)

  own: List<Text> = [
    "{entry.tube}",
    entry.name,
    stretch_text(entry.stretch, targets),
    energy_text(entry.energy),
    percent(entry.shares.bound),
    percent(entry.shares.stuck),
  ]
  rival = entry.competitor else return own + ["none"]
  own + [rival.name, energy_text(rival.energy), percent(rival.share)]
}

fn stretch_text(stretch: Stretch, targets: [Target]) -> Text {
  "{targets[stretch.target].name}:{stretch.start}-{stretch.end}"
}

fn energy_text(energy: F64) -> Text {
  if energy.is_finite() { energy.to_fixed(1) } else { "-" }
}

fn percent(share: F64) -> Text { "{per_mille(share) / 10}.{per_mille(share) % 10}%" }

// The table, the counts of dimers, and then each dimer.
pub fn with_dimers(parted: Parted, pairs: [Pair], targets: [Target]) -> Text {
  var text = division(parted.entries, targets)
  text.add("\nDimers: {parted.dimers.size} ({parted.usual_count} without --dimers).\n")
  for entry in parted.dimers { text.add("\n{dimer_text(entry, pairs)}") }
  text
}

fn dimer_text(entry: DimerEntry, pairs: [Pair]) -> Text {
  dimer = entry.dimer
  top = numbered_primer(pairs, dimer.extending)
  bottom = numbered_primer(pairs, dimer.template)
  other = if dimer.template == dimer.extending { "itself" } else { bottom.name }
  names = printf.replace_control_chars("{top.name} extends on {other}")
  note = if entry.is_within_pair { ", within a pair" } else { "" }
  "tube {entry.tube}: {names}, ΔG {energy_text(F64(dimer.energy) / 10.0)}{note}\n"
    + drawing(dna.text(top.bases), dna.text(bottom.bases.reversed()), entry.base_pairs)
}

// Both strands whole, with a bar for each base pair. `bottom` is written from its 3' end.
fn drawing(top: Str, bottom: Str, base_pairs: [BasePair]) -> Text {
  var upper = "", bars = "", lower = "", next = BasePair { top: 0, bottom: 0 }
  for at, pair in base_pairs {
    (above, below) = (top[next.top..pair.top], bottom[next.bottom..pair.bottom])
    width = max(above.size, below.size)
    upper.add(unpaired_text(above, width, is_loop: at > 0) + top[pair.top..=pair.top])
    bars.add(" ".repeat(width) + "|")
    lower.add(unpaired_text(below, width, is_loop: at > 0) + bottom[pair.bottom..=pair.bottom])
    next = BasePair { top: pair.top + 1, bottom: pair.bottom + 1 }
  }

  "5' {upper}{top[next.top..]}\n   {bars}\n3' {lower}{bottom[next.bottom..]}\n"
}

// The bases before the first pair are indented, and those in a loop are filled out.
fn unpaired_text(letters: Str, width: Int, is_loop: Bool) -> Text {
  if is_loop { letters.pad_end(width, '-') } else { letters.pad_start(width) }
}

pub fn refusal(crowd: Crowd, pairs: [Pair], targets: [Target]) -> Text {
  names = crowd.pairs.map(pair => pairs[pair].name).join(", ")
  place = "position {crowd.position} of {targets[crowd.target].name}"
  "this needs at least {crowd.pairs.size} tubes, since these pairs all cover {place}: {names}"
}

pub fn clash(found: Clash, pairs: [Pair], targets: [Target]) -> Text {
  (a, b) = (pairs[found.earlier], pairs[found.later])
  stretches = "{stretch_text(a.stretch, targets)} and {stretch_text(b.stretch, targets)}"
  "{a.name} and {b.name} can't share tube {found.tube}, since their stretches overlap: {stretches}"
}
